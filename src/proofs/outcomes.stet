part of outcomes

// Any lawful grant lies within one piece, so that piece is large enough.
proof fn a_lawful_part_needs_a_piece(
  pieces: [Set<Block>],
  remainder: Set<Block>,
  terms: Terms,
  holding: Holding,
) {
  require every piece in pieces { grid.is_clean_cut(remainder, piece) }
  require every block in remainder {
    any piece in pieces { piece.has(block) }
  }

  claim if has_a_lawful_part(remainder, terms, holding) {
    holding.held + terms.min_blocks <= holding.limit
      and any piece in pieces { piece.size >= terms.min_blocks }
  }

  prove every blocks: Set<Block> {
    if remainder.has_all(blocks) and blocks.size > 0 and grid.is_connected(blocks) {
      any piece in pieces { piece.size >= blocks.size }
    }
  } by {
    spec first = blocks.key_at(0)
    if pieces.first_where(each => each.has(first)) is some(piece) {
      prove grid.is_clean_cut(blocks, piece)
      pigeonhole(blocks.keys(), block => block, piece.keys())
    }
  }
}
