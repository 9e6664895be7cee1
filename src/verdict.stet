// Whether an applicant can keep what's left of its application.
import json { Json }
import ./grid { Block, is_connected }
import ./release { Terms }

// Why a remainder can't be kept whole: the reason for a refusal, or for one of a partial grant's
// cuts. If several reasons apply to a refusal, the first in this list is recorded.
pub type Refusal =
  | nothing_left
  | split(Split)
  | too_small(TooSmall)
  | too_large(TooLarge)
  | over_holding_limit(OverHoldingLimit)

pub Refusal is Json { tag = :member("reason") }

pub data Split { pieces: List<Set<Block>> }
pub data TooSmall { blocks_left: Size, min_blocks: Size }
pub data TooLarge { blocks_left: Size, max_blocks: Size }
pub data OverHoldingLimit { blocks_left: Size, held: Size, holding_limit: Size }

// Where a company stands when one of its applications has its turn. `held` counts the blocks that
// it held before the release, and those that it has been granted since.
pub data Holding { held: Size, limit: Size }

// It's negative if the company is already over its limit.
pub fn Holding.room_left(self) -> Int { @limit - @held }

pub fn Holding.too_full_for(self, blocks_left: Size) -> Refusal {
  :over_holding_limit(OverHoldingLimit { blocks_left, held: @held, holding_limit: @limit })
}

// A verdict is right if it grants a remainder that meets every condition, or else gives the first
// reason that's true.
pub spec fn is_right(
  verdict: Refusal?,
  terms: Terms,
  remainder: Set<Block>,
  holding: Holding,
) -> Bool {
  size = remainder.size
  is_one_piece = size > 0 and is_connected(remainder)
  is_of_legal_size = terms.min_blocks <= size <= terms.max_blocks
  match verdict {
    none => is_one_piece and is_of_legal_size and holding.held + size <= holding.limit
    some(:nothing_left) => size == 0
    some(:split(why)) => size > 0
      and not is_connected(remainder)
      and grid.are_pieces_of(why.pieces, remainder)
      and grid.are_in_order_of(why.pieces, remainder)
    some(:too_small(why)) =>
      is_one_piece and why.blocks_left == size < terms.min_blocks == why.min_blocks
    some(:too_large(why)) =>
      is_one_piece and why.blocks_left == size > terms.max_blocks == why.max_blocks
    some(:over_holding_limit(why)) => is_one_piece
      and is_of_legal_size
      and holding.held + size > holding.limit
      and why.blocks_left == size
      and why.held == holding.held
      and why.holding_limit == holding.limit
  }
}

// Returns none if the whole remainder can be granted.
pub fn reason_against(terms: Terms, remainder: Set<Block>, holding: Holding) -> Refusal? {
  claim is_right(result, terms, remainder, holding)

  blocks_left = remainder.size
  if blocks_left == 0 { return :nothing_left }

  pieces = grid.pieces(remainder)
  if pieces.size > 1 { return :split(Split { pieces }) }
  if blocks_left < terms.min_blocks {
    return :too_small(TooSmall { blocks_left, min_blocks: terms.min_blocks })
  }

  if blocks_left > terms.max_blocks {
    return :too_large(TooLarge { blocks_left, max_blocks: terms.max_blocks })
  }

  if blocks_left > holding.room_left() { return holding.too_full_for(blocks_left) }
  none
}
