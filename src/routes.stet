// Joins a piece's other targets to its start, each by a shortest way back.
part of trim

// `to` is a neighbor in the piece that's a step nearer to the start.
spec fn leads_back(from: Block, to: Block, start: Block, piece: Set<Block>) -> Bool {
  piece.has(to) and touches(from, to) and any steps: Size {
    is_within(steps, to, start, piece) and not is_within(steps, from, start, piece)
  }
}

// Of the neighbors that lead back, `to` is the best ranked.
spec fn is_step(
  from: Block,
  to: Block,
  start: Block,
  piece: Set<Block>,
  targets: Set<Block>,
) -> Bool {
  leads_back(from, to, start, piece) and every other in piece {
    if other != to and leads_back(from, other, start, piece) {
      outranks(to, other, start, piece, targets)
    }
  }
}

// The route steps back from the target, and ends at its first block that borders what's kept.
spec fn is_route(
  route: [Block],
  target: Block,
  kept: [Block],
  start: Block,
  piece: Set<Block>,
  targets: Set<Block>,
) -> Bool {
  opaque
  route.size > 0
    and route[0] == target
    and (every at in 1..route.size { is_step(route[at - 1], route[at], start, piece, targets) })
    and every at, block in route {
      not kept.has(block) and borders(block, kept) == (at == route.size - 1)
    }
}

// `kept` is the start, and then a route for each of the first `count` targets that needed one.
spec fn has_routes(
  kept: [Block],
  count: Int,
  start: Block,
  piece: Set<Block>,
  targets: Set<Block>,
) -> Bool {
  decreases count

  if count <= 0 { return kept == [start] }
  target = targets.keys().get(count - 1) else return false
  any from in 0..=kept.size {
    has_routes(kept[..from], count - 1, start, piece, targets)
      and if kept[..from].has(target) or not piece.has(target) {
        from == kept.size
      } else {
        is_route(kept[from..], target, kept[..from], start, piece, targets)
      }
  }
}

// `kept` has every route, up to the first that would take it over the allowance.
spec fn is_routed(
  kept: [Block],
  allowance: Int,
  start: Block,
  piece: Set<Block>,
  targets: Set<Block>,
) -> Bool {
  opaque
  has_routes(kept, targets.size, start, piece, targets) or any place, target in targets.keys() {
    has_routes(kept, place, start, piece, targets)
      and piece.has(target)
      and any route: List<Block> {
        is_route(route, target, kept, start, piece, targets) and kept.size + route.size > allowance
      }
  }
}

// Returns the start and then the targets' routes, most wanted first, as far as they fit in `count`.
fn routed(piece: Set<Block>, start: Block, targets: Set<Block>, count: Size) -> Set<Block> {
  proved require is_connected(piece), choice.is_start(start, piece, targets), count >= 1
  claim result.size <= count and result.has(start)
  claim piece.has_all(result) and is_connected(result)
  claim is_routed(result.keys(), count, start, piece, targets)
  claim every block in piece {
    if is_second(block, start, piece, targets) and can_hold_both(start, block, piece, count) {
      result.has(block)
    }
  }

  claim terminates

  by_distance = nearest(piece, start, piece.size)
  proof pigeonhole(by_distance.keys(), block => block, piece.keys())
  prove is_by_distance(by_distance, start, piece)
  var kept = Set.of([start])
  for place, target in targets.keys() {
    invariant kept.size <= count and kept.has(start)
    invariant piece.has_all(kept) and is_connected(kept)
    invariant has_routes(kept.keys(), place, start, piece, targets)
    invariant every done in targets.keys()[..place] { kept.has(done) or not piece.has(done) }
    invariant kept.size == 1
      or any done in targets.keys()[..place] { done != start and piece.has(done) }

    spec inner = kept
    if kept.has(target) or not piece.has(target) {
      proof needs_no_route(kept.keys(), place, start, piece, targets)
      continue
    }

    route = route_from(target, kept, by_distance, start, piece, targets)
    if kept.size + route.size > count {
      proof if can_hold_both(start, target, piece, count) {
        route_fits(route, target, kept.keys(), count, start, piece, targets)
      }

      prove if is_second(target, start, piece, targets) { kept.size == 1 } by {
        prove every done in targets.keys()[..place] { grid.comes_before(targets, done, target) }
      }

      prove every block in piece {
        if is_second(block, start, piece, targets) {
          not grid.comes_before(targets, target, block) and (block == target or kept.has(block))
        }
      }

      prove is_routed(kept.keys(), count, start, piece, targets)
      return kept
    }

    add_in_order(edit kept, route)
    proof gains_a_route(inner, route, kept, place, start, piece, targets)
  }

  kept
}

// Returns the blocks from the target back toward the start, up to the first that touches `kept`.
fn route_from(
  target: Block,
  kept: Set<Block>,
  by_distance: Set<Block>,
  start: Block,
  piece: Set<Block>,
  targets: Set<Block>,
) -> List<Block> {
  proved require is_by_distance(by_distance, start, piece)
  proved require kept.has(start), piece.has(target), not kept.has(target)
  claim is_route(result, target, kept.keys(), start, piece, targets)
  claim every at, block in result {
    piece.has(block) and not kept.has(block) and not result[..at].has(block)
  }

  claim terminates

  var route: List<Block> = [target], block = target
  while not block.neighbors().any(next => kept.has(next)) {
    decreases by_distance.position(block) else 0
    invariant route.size > 0 and route[0] == target and route[route.size - 1] == block
    invariant every at in 1..route.size { is_step(route[at - 1], route[at], start, piece, targets) }
    invariant every at, done in route {
      piece.has(done) and not kept.has(done) and not route[..at].has(done)
    }

    invariant every done in route[..route.size - 1] { not borders(done, kept.keys()) }
    invariant every done in route { done == block or grid.comes_before(by_distance, block, done) }

    prove every other in kept {
      not block.neighbors().has(other) and not touches(other, block)
    }

    block = step_back(block, by_distance, start, piece, targets)
    route.push(block)
  }

  prove borders(block, kept.keys())
  route
}

// Returns the best ranked neighbor that's a step nearer to the start. Blocks that touch are never
// equally near, so those are the neighbors that come earlier in `by_distance`.
fn step_back(
  block: Block,
  by_distance: Set<Block>,
  start: Block,
  piece: Set<Block>,
  targets: Set<Block>,
) -> Block {
  proved require is_by_distance(by_distance, start, piece), piece.has(block), block != start
  claim is_step(block, result, start, piece, targets)
  claim grid.comes_before(by_distance, result, block)

  here = by_distance.position(block) else panic("the piece has the block")
  nearer = block.neighbors().filter(next => by_distance.position(next) is some(at) and at < here)
  proof earlier_leads_back(by_distance, block, start, piece)
  best = nearer.min_by(
    next => (targets.position(next) else targets.size, by_distance.position(next) else here)
  ) else panic("only the start has no nearer neighbor")
  prove every other in nearer {
    other == best or outranks(best, other, start, piece, targets)
  } by {
    if grid.comes_before(by_distance, best, other) {
      earlier_is_nearer(by_distance, best, other, start, piece)
    }
  }

  best
}
