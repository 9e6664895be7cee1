// What an application gets of its remainder: all of it, part of it or nothing.
import ./choice
import ./grid { Block }
import ./release { Application, Terms }
import ./trim
import ./verdict { OverHoldingLimit, Refusal, TooLarge }

// A refusal grants nothing. A partial grant has cuts, which say why it couldn't be whole.
pub data Outcome { granted: Set<Block> = Set(), refusal: Refusal? = none, cuts: List<Refusal> = [] }

// `held` is the number of blocks that the company holds when the application's turn comes.
pub fn outcome_for(
  terms: Terms,
  application: Application,
  take remainder: Set<Block>,
  held: Size,
  holding_limit: Size,
) -> Outcome {
  refusal = verdict.refusal_for(terms, remainder, held, holding_limit)
    else return Outcome { granted: remainder }
  if not application.accept_part { return Outcome { refusal } }

  pieces = if refusal is :split(split) { split.pieces[..] } else { [remainder][..] }
  piece = choice.best_piece(pieces, application.targets, terms.min_blocks)
    else return Outcome { refusal }
  var outcome = fit_to_limits(terms, piece, application.targets, held, holding_limit)
  if outcome.refusal is none and refusal is :split(_) { outcome.cuts.insert(0, refusal) }
  outcome
}

// Grants as much of the piece as the limits allow.
fn fit_to_limits(
  terms: Terms,
  piece: Set<Block>,
  targets: Set<Block>,
  held: Size,
  holding_limit: Size,
) -> Outcome {
  blocks_left = piece.size
  over_limit = Refusal.over_holding_limit(OverHoldingLimit { blocks_left, held, holding_limit })
  too_large = Refusal.too_large(TooLarge { blocks_left, max_blocks: terms.max_blocks })

  room = holding_limit - held
  allowance = min(terms.max_blocks, room)
  if allowance < terms.min_blocks { return Outcome { refusal: over_limit } }
  if blocks_left <= allowance { return Outcome { granted: piece } }
  Outcome {
    granted: trim.nearest(piece, choice.start_in(piece, targets), allowance),
    cuts: [if room < terms.max_blocks { over_limit } else { too_large }],
  }
}
