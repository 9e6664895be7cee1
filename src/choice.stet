// Which piece of a remainder an applicant would keep, and around which block.
import ./grid { Block }

// The list mentions no block of `other` until it has mentioned one of `piece`.
spec fn is_mentioned_first(piece: Set<Block>, other: Set<Block>, list: Set<Block>) -> Bool {
  every block in other {
    if list.has(block) {
      any own in piece { own == block or grid.comes_before(list, own, block) }
    }
  }
}

spec fn is_preferred(
  piece: Set<Block>,
  other: Set<Block>,
  is_other_earlier: Bool,
  targets: Set<Block>,
) -> Bool {
  is_mentioned_first(piece, other, targets)
    and (piece.has_any(targets)
      or piece.size > other.size
      or (piece.size == other.size and not is_other_earlier))
}

// The piece at this position is large enough, and is preferred to every other that is.
pub spec fn is_best(best: Int, pieces: [Set<Block>], targets: Set<Block>, min_blocks: Int) -> Bool {
  piece = pieces.get(best) else return false
  piece.size >= min_blocks and every at, other in pieces {
    if other.size >= min_blocks { is_preferred(piece, other, at < best, targets) }
  }
}

pub spec fn is_start(start: Block, piece: Set<Block>, targets: Set<Block>) -> Bool {
  list = if piece.has_any(targets) { targets } else { piece }
  piece.has(start)
    and list.has(start)
    and every block in piece { not grid.comes_before(list, block, start) }
}

// Of the pieces that are large enough, returns the one with the most wanted target, or else the
// first of the largest.
pub fn best_piece(pieces: [Set<Block>], targets: Set<Block>, min_blocks: Size) -> read Set<Block>? {
  claim (result is none) == every piece in pieces { piece.size < min_blocks }
  claim if result is some(chosen) {
    any at, piece in pieces {
      identical(piece, chosen) and is_best(at, pieces, targets, min_blocks)
    }
  }

  best = try pieces.min_by(piece => {
    (piece.size < min_blocks, best_target_place(piece, targets) else targets.size, -piece.size)
  })

  if best.size < min_blocks { none } else { best }
}

// Returns the piece's most wanted target, or else its first block.
pub fn start_in(piece: Set<Block>, targets: Set<Block>) -> Block {
  proved require not piece.is_empty()
  claim is_start(result, piece, targets)

  place = best_target_place(piece, targets) else return piece.key_at(0)
  targets.key_at(place)
}

// Going through the targets for each piece would be slow when there are many of both.
fn best_target_place(piece: Set<Block>, targets: Set<Block>) -> Int? {
  claim (result is none) == not piece.has_any(targets)
  claim if result is some(place) {
    0 <= place < targets.size
      and piece.has(targets.key_at(place))
      and every block in piece { place <= (targets.position(block) else place) }
  }

  piece.filter_map(block => targets.position(block)).min()
}
