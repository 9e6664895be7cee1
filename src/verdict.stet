// Whether an applicant can keep what's left of its application.
import json { Json }
import ./grid { Block, is_connected }
import ./release { Terms }

// Why a remainder can't be kept. If several reasons apply, the first in this list is recorded.
// A partial grant's cuts have the same form.
pub type Refusal =
  | nothing_left
  | split(Split)
  | too_small(TooSmall)
  | too_large(TooLarge)
  | over_holding_limit(OverHoldingLimit)

pub Refusal is Json { tag = :member("reason") }

pub data Split { pieces: List<Set<Block>> }
pub data TooSmall { blocks_left: Size, min_blocks: Size }
pub data TooLarge { blocks_left: Size, max_blocks: Size }
pub data OverHoldingLimit { blocks_left: Size, held: Size, holding_limit: Size }

// A verdict is right if it grants a remainder that meets every condition, or else gives the first
// reason that's true. `held` is the number of blocks that the company holds when its turn comes.
pub spec fn is_right(
  verdict: Refusal?,
  terms: Terms,
  remainder: Set<Block>,
  held: Int,
  holding_limit: Int,
) -> Bool {
  size = remainder.size
  is_one_piece = size > 0 and is_connected(remainder)
  is_of_legal_size = terms.min_blocks <= size <= terms.max_blocks
  match verdict {
    none => is_one_piece and is_of_legal_size and held + size <= holding_limit
    some(:nothing_left) => size == 0
    some(:split(why)) => size > 0
      and not is_connected(remainder)
      and grid.are_pieces_of(why.pieces, remainder)
      and grid.are_in_order_of(why.pieces, remainder)
    some(:too_small(why)) =>
      is_one_piece and why.blocks_left == size < terms.min_blocks == why.min_blocks
    some(:too_large(why)) =>
      is_one_piece and why.blocks_left == size > terms.max_blocks == why.max_blocks
    some(:over_holding_limit(why)) => is_one_piece
      and is_of_legal_size
      and held + size > holding_limit
      and why.blocks_left == size
      and why.held == held
      and why.holding_limit == holding_limit
  }
}

// Returns none if the whole remainder can be granted.
pub fn refusal_for(
  terms: Terms,
  remainder: Set<Block>,
  held: Size,
  holding_limit: Size,
) -> Refusal? {
  claim is_right(result, terms, remainder, held, holding_limit)

  blocks_left = remainder.size
  if blocks_left == 0 { return :nothing_left }

  pieces = grid.pieces(remainder)
  if pieces.size > 1 { return :split(Split { pieces }) }
  if blocks_left < terms.min_blocks {
    return :too_small(TooSmall { blocks_left, min_blocks: terms.min_blocks })
  }

  if blocks_left > terms.max_blocks {
    return :too_large(TooLarge { blocks_left, max_blocks: terms.max_blocks })
  }

  if held + blocks_left > holding_limit {
    return :over_holding_limit(OverHoldingLimit { blocks_left, held, holding_limit })
  }

  none
}
