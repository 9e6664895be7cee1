// Which piece of a remainder an applicant would keep, and around which block.
import ./grid { Block }

// Of the pieces that are large enough, returns the one with the most wanted target, or else the
// first of the largest.
pub fn best_piece(pieces: [Set<Block>], targets: Set<Block>, min_blocks: Size) -> read Set<Block>? {
  best = try pieces.min_by(piece => {
    (piece.size < min_blocks, best_target_place(piece, targets) else targets.size, -piece.size)
  })

  if best.size < min_blocks { none } else { best }
}

// Returns the piece's most wanted target, or else its first block.
pub fn start_in(piece: Set<Block>, targets: Set<Block>) -> Block {
  place = best_target_place(piece, targets) else return piece.key_at(0)
  targets.key_at(place)
}

// Going through the targets for each piece would be slow when there are many of both.
fn best_target_place(piece: Set<Block>, targets: Set<Block>) -> Int? {
  piece.filter_map(block => targets.position(block)).min()
}
