// A slow, plain model of `award`. It shares only types with the code that it checks, so that one
// slip can't change both.
import ../awards { Awards, Grant }
import ../grid { Block }
import ../notices { Fate, Holder, Miss, Notice }
import ../outcomes { Outcome }
import ../release { Application, Terms }
import ../verdict { OverHoldingLimit, Refusal, Split, TooLarge, TooSmall }

fn are_beside(a: Block, b: Block) -> Bool {
  (a.column - b.column).abs() + (a.row - b.row).abs() == 1
}

// Each block takes the lowest label of those beside it, until the labels have settled.
fn model_pieces(blocks: [Block]) -> List<Set<Block>> {
  var labels = List.filled_by(blocks.size, at => at)
  for _ in blocks {
    for i, a in blocks {
      for j, b in blocks {
        if are_beside(a, b) { labels[i] = min(labels[i], labels[j]) }
      }
    }
  }

  var pieces = Map<Int, Set<Block>>()
  for at, block in blocks { pieces.get_or_insert(labels[at], Set()).add(block) }
  pieces.values()
}

fn model_refusal(terms: Terms, company: Text, left: [Block], held: Size) -> Refusal? {
  Terms { min_blocks, max_blocks, companies, .. } = terms
  holding_limit = companies[company].holding_limit
  pieces = model_pieces(left)
  blocks_left = left.size
  if pieces.is_empty() { return :nothing_left }
  if pieces.size > 1 { return :split(Split { pieces }) }
  if blocks_left < min_blocks { return :too_small(TooSmall { blocks_left, min_blocks }) }
  if blocks_left > max_blocks { return :too_large(TooLarge { blocks_left, max_blocks }) }
  if held + blocks_left <= holding_limit { return none }
  :over_holding_limit(OverHoldingLimit { blocks_left, held, holding_limit })
}

fn model_route(from: Block, kept: [Block], ranked: [Block], steps: Map<Block, Int>) -> List<Block> {
  var route: List<Block> = [from]
  if kept.any(block => are_beside(from, block)) { return route }
  next = ranked.first_where(block => are_beside(from, block) and steps[block] == steps[from] - 1)
  route + model_route(next else panic("the piece is connected"), kept, ranked, steps)
}

// Each block is a step further than the nearest beside it, until the distances have settled.
fn model_trim(piece: [Block], start: Block, targets: [Block], allowance: Size) -> List<Block> {
  var steps = Map.of(piece, block => (block, if block == start { 0 } else { piece.size }))
  for _ in piece {
    for a in piece {
      for b in piece {
        if are_beside(a, b) { steps[a] = min(steps[a], steps[b] + 1) }
      }
    }
  }

  by_distance = piece.sorted_by(block => steps[block])
  ranked =
    targets.filter(block => piece.has(block)) + by_distance.filter(block => not targets.has(block))
  var kept = copy ranked[..allowance]
  if model_pieces(kept).size > 1 {
    kept = [start]
    for target in targets.filter(block => piece.has(block)) {
      if kept.has(target) { continue }
      route = model_route(target, kept, ranked, steps)
      if route.size > allowance - kept.size { break }
      kept.append(route)
    }

    while kept.size < allowance {
      next = ranked.first_where(a => not kept.has(a) and kept.any(b => are_beside(a, b)))
      kept.push(next else panic("the piece is connected"))
    }
  }

  piece.filter(block => kept.has(block))
}

fn model_outcome(terms: Terms, application: Application, left: [Block], held: Size) -> Outcome {
  refusal = model_refusal(terms, application.company, left, held)
  if refusal is none { return Outcome { granted: Set.of(left) } }

  pieces = model_pieces(left)
  large_enough = pieces.filter(piece => piece.size >= terms.min_blocks)
  if not application.accept_part or large_enough.is_empty() { return Outcome { refusal } }

  var chosen = large_enough.sorted_by(piece => -piece.size)[0].keys(), start = chosen[0]
  for target in application.targets.keys().reversed() {
    chosen = (large_enough.first_where(piece => piece.has(target)) else continue).keys()
    start = target
  }

  blocks_left = chosen.size
  holding_limit = terms.companies[application.company].holding_limit
  var allowance: Int = terms.max_blocks
  var reason = Refusal.too_large(TooLarge { blocks_left, max_blocks: terms.max_blocks })
  if held + allowance > holding_limit {
    allowance = holding_limit - held
    reason = :over_holding_limit(OverHoldingLimit { blocks_left, held, holding_limit })
  }

  if allowance < terms.min_blocks { return Outcome { refusal: reason } }

  var cuts = List<Refusal>()
  if pieces.size > 1 { cuts.push(:split(Split { pieces })) }
  if blocks_left > allowance {
    chosen = model_trim(chosen, start, application.targets.keys(), allowance)
    cuts.push(reason)
  }

  Outcome { granted: Set.of(chosen), cuts }
}

fn model_fate(
  terms: Terms,
  queue: [Application],
  grants: [Grant],
  turn: Size,
  block: Block,
) -> Fate {
  if terms.excluded.has(block) { return :excluded }
  grant = grants.first_where(each => each.blocks.has(block)) else return :freed_and_vacant
  holder = Holder { application: grant.application, company: grant.company }
  earlier = queue[..turn].first_where(each => each.id == grant.application)
    else return :freed_and_taken(holder)
  if earlier.filed_at < queue[turn].filed_at {
    :lost_to_earlier_filing(holder)
  } else {
    :lost_in_ballot(holder)
  }
}

// `queue` has the applications in priority order.
pub fn model_awards(terms: Terms, queue: [Application]) -> Awards {
  var grants = List<Grant>(), results = List<Outcome>()
  for each in queue {
    left = each.blocks.keys().filter(block => {
      not terms.excluded.has(block) and not grants.any(grant => grant.blocks.has(block))
    })

    held = terms.companies[each.company].already_held
      + grants.filter(grant => grant.company == each.company).sum(grant => grant.blocks.size)
    outcome = model_outcome(terms, each, left, held)
    if outcome.refusal is none {
      grants.push(Grant { application: each.id, company: each.company, blocks: outcome.granted })
    }

    results.push(outcome)
  }

  var told = Map<Text, List<Notice>>()
  for turn, each in queue {
    Outcome { granted, refusal, cuts } = results[turn]
    missed = each.blocks.keys().filter(block => not granted.has(block)).map(block => {
      Miss { block, fate: model_fate(terms, queue, grants, turn, block) }
    })

    told.get_or_insert(each.company, [])
      .push(Notice { application: each.id, granted, refusal, cuts, missed })
  }

  Awards { grants, notices: told }
}
