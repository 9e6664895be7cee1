// What an application gets of its remainder: all of it, part of it or nothing.
part proofs/outcomes

import ./choice
import ./grid { Block }
import ./release { Application, Terms }
import ./trim
import ./verdict { Holding, Refusal, TooLarge }

// A refusal grants nothing. A partial grant has cuts, which say why it couldn't be whole.
pub data Outcome { granted: Set<Block> = Set(), refusal: Refusal? = none, cuts: List<Refusal> = [] }

pub spec fn Outcome.reasons(self) -> [Refusal] {
  if @refusal is some(refusal) { [refusal] } else { @cuts[..] }
}

pub spec fn Outcome.is_held_to_limit(self) -> Bool {
  any reason in @reasons() { reason is :over_holding_limit(_) }
}

// A partial grant meets the same conditions as a whole one, and has a reason for not being whole.
pub spec fn is_lawful(
  outcome: Outcome,
  terms: Terms,
  remainder: Set<Block>,
  holding: Holding,
) -> Bool {
  Outcome { granted, refusal, cuts } = outcome
  if refusal is not none { return granted.size == 0 and cuts.size == 0 }
  verdict.is_right(none, terms, granted, holding)
    and remainder.has_all(granted)
    and granted.size <= remainder.size
    and (cuts.size == 0) == granted.has_all(remainder)
}

pub spec fn is_in_order_of(outcome: Outcome, list: Set<Block>) -> Bool {
  grid.is_in_order_of(outcome.granted.keys(), list) and every reason in outcome.reasons() {
    if reason is :split(split) { grid.are_in_order_of(split.pieces, list) }
  }
}

pub proof fn order_carries_over(outcome: Outcome, remainder: Set<Block>, list: Set<Block>) {
  require is_in_order_of(outcome, remainder), grid.is_in_order_of(remainder.keys(), list)
  claim is_in_order_of(outcome, list)

  prove every reason in outcome.reasons() {
    if reason is :split(split) { grid.are_in_order_of(split.pieces, list) }
  } by {
    if reason is :split(split) { grid.order_carries_over(split.pieces, remainder, list) }
  }
}

// Some of the remainder could be granted, however it was chosen.
pub spec fn has_a_lawful_part(remainder: Set<Block>, terms: Terms, holding: Holding) -> Bool {
  opaque
  any blocks: Set<Block> {
    remainder.has_all(blocks) and verdict.is_right(none, terms, blocks, holding)
  }
}

// The outcome is the one that the rules give.
pub spec fn is_right(
  outcome: Outcome,
  terms: Terms,
  application: Application,
  remainder: Set<Block>,
  holding: Holding,
) -> Bool {
  opaque
  any whole: Refusal? {
    verdict.is_right(whole, terms, remainder, holding)
      and follows_from(whole, outcome, terms, application, remainder, holding)
  }
}

// `whole` is the verdict on the whole remainder.
spec fn follows_from(
  whole: Refusal?,
  outcome: Outcome,
  terms: Terms,
  application: Application,
  remainder: Set<Block>,
  holding: Holding,
) -> Bool {
  reason = whole else return outcome.refusal is none and identical(outcome.granted, remainder)
  pieces = if reason is :split(split) { split.pieces[..] } else { [remainder] }
  if not application.accept_part or every piece in pieces { piece.size < terms.min_blocks } {
    return identical(outcome.refusal, whole)
  }

  is_cut_as_split = reason is :split(_) and outcome.refusal is none
  if is_cut_as_split and not identical(outcome.cuts.first(), whole) { return false }
  limit_cuts = outcome.cuts[if is_cut_as_split { 1 } else { 0 }..]
  any at, piece in pieces {
    choice.is_best(at, pieces, application.targets, terms.min_blocks)
      and is_fitted(
        outcome.granted, outcome.refusal, limit_cuts, terms, piece, application.targets, holding,
      )
  }
}

// The grant has as much of the piece as the limits allow, and a true reason if that isn't all.
spec fn is_fitted(
  granted: Set<Block>,
  refusal: Refusal?,
  cuts: [Refusal],
  terms: Terms,
  piece: Set<Block>,
  targets: Set<Block>,
  holding: Holding,
) -> Bool {
  room_left = holding.limit - holding.held
  if room_left < terms.min_blocks {
    return refusal is some(reason) and is_the_limit(reason, terms, piece.size, holding)
  }

  refusal is none
    and piece.has_all(granted)
    and granted.size == min(piece.size, min(terms.max_blocks, room_left))
    and if granted.size == piece.size {
      cuts.size == 0
    } else {
      cuts.size == 1
        and is_the_limit(cuts[0], terms, piece.size, holding)
        and trim.is_trim_of(granted, piece, targets)
    }
}

// The reason names the tighter of the two limits, and a piece of this size is over it.
spec fn is_the_limit(reason: Refusal, terms: Terms, size: Int, holding: Holding) -> Bool {
  is_short_of_room = holding.held + terms.max_blocks > holding.limit
  match reason {
    :too_large(why) =>
      not is_short_of_room and why.blocks_left == size > terms.max_blocks == why.max_blocks
    :over_holding_limit(why) => is_short_of_room
      and holding.held + size > holding.limit
      and why.blocks_left == size
      and why.held == holding.held
      and why.holding_limit == holding.limit
    else => false
  }
}

pub fn outcome_for(
  terms: Terms,
  application: Application,
  take remainder: Set<Block>,
  holding: Holding,
) -> Outcome {
  claim is_right(result, terms, application, remainder, holding)
  claim is_lawful(result, terms, remainder, holding)
  claim is_in_order_of(result, remainder)
  claim if result.is_held_to_limit() { holding.held + remainder.size > holding.limit }

  // Nobody gets a part that they didn't agree to, or goes without one that they could have had.
  claim application.accept_part or result.cuts.size == 0
  claim if application.accept_part and result.refusal is not none {
    not has_a_lawful_part(remainder, terms, holding)
  }

  // The reason becomes the refusal if nothing is granted. Otherwise a split becomes the first cut.
  reason = verdict.reason_against(terms, remainder, holding)
    else return Outcome { granted: remainder }
  if not application.accept_part { return Outcome { refusal: reason } }

  spec ground = remainder
  pieces = if reason is :split(split) { split.pieces[..] } else { [remainder][..] }
  proof a_lawful_part_needs_a_piece(pieces, ground, terms, holding)
  piece = choice.best_piece(pieces, application.targets, terms.min_blocks)
    else return Outcome { refusal: reason }
  prove grid.is_piece_of(piece, ground) and grid.is_in_order_of(piece.keys(), ground)
  proof pigeonhole(piece.keys(), block => block, ground.keys())
  prove if reason is :split(_) { not piece.has_all(ground) }
  var outcome = fit_to_limits(terms, piece, application.targets, holding)
  proof grid.order_is_kept(outcome.granted, piece, ground)
  if outcome.refusal is none and reason is :split(_) { outcome.cuts.insert(0, reason) }
  outcome
}

// Grants as much of the piece as the limits allow.
fn fit_to_limits(
  terms: Terms,
  piece: Set<Block>,
  targets: Set<Block>,
  holding: Holding,
) -> Outcome {
  proved require grid.is_connected(piece), piece.size >= terms.min_blocks
  claim is_fitted(result.granted, result.refusal, result.cuts, terms, piece, targets, holding)
  claim is_lawful(result, terms, piece, holding)
  claim grid.is_in_order_of(result.granted.keys(), piece)

  blocks_left = piece.size
  over_limit = holding.too_full_for(blocks_left)
  too_large = Refusal.too_large(TooLarge { blocks_left, max_blocks: terms.max_blocks })

  allowance = min(terms.max_blocks, holding.room_left())
  if allowance < terms.min_blocks { return Outcome { refusal: over_limit } }
  if blocks_left <= allowance { return Outcome { granted: piece } }

  granted = trim.trimmed(piece, targets, allowance)
  proof if granted.has_all(piece) { pigeonhole(piece.keys(), block => block, granted.keys()) }
  Outcome { granted, cuts: [if allowance < terms.max_blocks { over_limit } else { too_large }] }
}
