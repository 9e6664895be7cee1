part of trim

// The order has just the piece's blocks, nearest first.
spec fn is_by_distance(order: Set<Block>, start: Block, piece: Set<Block>) -> Bool {
  order.has_all(piece) and piece.has_all(order) and is_nearest_first(order, start, piece)
}

proof fn earlier_is_nearer(order: Set<Block>, a: Block, b: Block, start: Block, piece: Set<Block>) {
  require is_by_distance(order, start, piece), grid.comes_before(order, a, b)
  claim is_nearer(a, b, start, piece)

  if order.position(a) is some(at) {
    prove order.keys()[at] == a and not order.keys()[..at].has(b)
  }
}

// The grid is a chessboard, on which every step changes color.
proof fn steps_alternate(steps: Int, block: Block, start: Block, piece: Set<Block>) {
  require is_within(steps, block, start, piece), not is_within(steps - 1, block, start, piece)
  claim (block.column + block.row - start.column - start.row - steps).floor_mod(2) == 0
  decreases steps

  if steps <= 0 { return }
  prove every other in piece {
    if touches(other, block) and is_within(steps - 1, other, start, piece) {
      (block.column + block.row - start.column - start.row - steps).floor_mod(2) == 0
    }
  } by {
    steps_alternate(steps - 1, other, start, piece)
  }
}

proof fn nearer_leads_back(from: Block, to: Block, start: Block, piece: Set<Block>) {
  require piece.has(to), touches(from, to), is_nearer(to, from, start, piece)
  claim leads_back(from, to, start, piece)

  prove every steps: Size {
    if is_within(steps, to, start, piece) and not is_within(steps - 1, from, start, piece) {
      leads_back(from, to, start, piece)
    }
  } by {
    if is_within(steps, from, start, piece) and not is_within(steps - 1, to, start, piece) {
      steps_alternate(steps, from, start, piece)
      steps_alternate(steps, to, start, piece)
    }
  }
}

proof fn earlier_leads_back(order: Set<Block>, from: Block, start: Block, piece: Set<Block>) {
  require is_by_distance(order, start, piece), piece.has(from), from != start
  claim every to: Block {
    leads_back(from, to, start, piece) == (touches(from, to) and grid.comes_before(order, to, from))
  }

  claim any to in piece { touches(from, to) and grid.comes_before(order, to, from) }

  prove every to in piece {
    if touches(from, to) and grid.comes_before(order, to, from) {
      leads_back(from, to, start, piece)
    }
  } by {
    earlier_is_nearer(order, to, from, start, piece)
    nearer_leads_back(from, to, start, piece)
  }

  prove every to in piece {
    if leads_back(from, to, start, piece) { not grid.comes_before(order, from, to) }
  } by {
    if grid.comes_before(order, from, to) {
      earlier_is_nearer(order, from, to, start, piece)
      prove every steps: Size {
        every more: Size {
          if is_within(steps, from, start, piece)
              and not is_within(steps - 1, to, start, piece)
              and is_within(more, to, start, piece) {
            is_within(more, from, start, piece)
          }
        }
      } by {
        if steps <= more {
          stays_within(steps, more, from, start, piece)
        } else {
          stays_within(more, steps - 1, to, start, piece)
        }
      }
    }
  }

  if order.position(from) is some(at) { prove order.keys()[at] == from }
}

proof fn needs_no_route(
  kept: [Block],
  place: Int,
  start: Block,
  piece: Set<Block>,
  targets: Set<Block>,
) {
  require 0 <= place < targets.size, has_routes(kept, place, start, piece, targets)
  require kept.has(targets.key_at(place)) or not piece.has(targets.key_at(place))
  claim has_routes(kept, place + 1, start, piece, targets)
}

proof fn gains_a_route(
  inner: Set<Block>,
  route: [Block],
  outer: Set<Block>,
  place: Int,
  start: Block,
  piece: Set<Block>,
  targets: Set<Block>,
) {
  require 0 <= place < targets.size, has_routes(inner.keys(), place, start, piece, targets)
  require piece.has(targets.key_at(place)), is_connected(inner)
  require is_route(route, targets.key_at(place), inner.keys(), start, piece, targets)
  require outer.keys() == inner.keys() + route
  claim has_routes(outer.keys(), place + 1, start, piece, targets)
  claim is_connected(outer) and outer.has_all(inner) and outer.has(targets.key_at(place))

  prove outer.keys()[..inner.size] == inner.keys() and outer.keys()[inner.size..] == route
  prove has_routes(outer.keys()[..inner.size], place, start, piece, targets)
  prove not inner.has(targets.key_at(place))
  prove every block: Block { outer.has(block) == (inner.has(block) or route.has(block)) }
  prove every at in 1..route.size { touches(route[at - 1], route[at]) }
  prove borders(route[route.size - 1], inner.keys())
  prove every side: Set<Block> {
    if grid.is_clean_cut(outer, side) {
      every block in outer { side.has(block) == side.has(route[route.size - 1]) }
    }
  } by {
    prove grid.is_clean_cut(inner, side)
    prove every at in 1..route.size { side.has(route[at - 1]) == side.has(route[at]) }
    stays_on_one_side(route, side)
  }
}

proof fn stays_on_one_side(path: [Block], side: Set<Block>) {
  require every at in 1..path.size { side.has(path[at - 1]) == side.has(path[at]) }
  claim every block in path { side.has(block) == side.has(path[0]) }
  decreases path.size

  if path.size > 1 { stays_on_one_side(path[..path.size - 1], side) }
}

spec fn those_within(
  steps: Int,
  ground: Set<Block>,
  start: Block,
  piece: Set<Block>,
) -> Set<Block> {
  claim every block: Block {
    result.has(block) == (ground.has(block) and is_within(steps, block, start, piece))
  }

  var found = ground
  found.retain(block => is_within(steps, block, start, piece))
  found
}

// Each further step reaches another block of connected ground, until it has reached them all.
proof fn each_step_reaches_more(steps: Int, ground: Set<Block>, start: Block, piece: Set<Block>) {
  require 0 <= steps < ground.size, ground.has(start), piece.has_all(ground), is_connected(ground)
  claim those_within(steps, ground, start, piece).size > steps
  decreases steps

  spec reached = those_within(steps, ground, start, piece)
  stays_within(0, steps, start, start, piece)
  if steps == 0 { return }
  each_step_reaches_more(steps - 1, ground, start, piece)
  spec inner = those_within(steps - 1, ground, start, piece)
  prove reached.has_all(inner)
  pigeonhole(inner.keys(), block => block, reached.keys())
  if inner.size < ground.size {
    has_a_way_out(ground, inner, start)
    prove any block in reached { not inner.has(block) }
  }
}

proof fn route_closes_in(route: [Block], at: Int, steps: Int, start: Block, piece: Set<Block>) {
  require 0 <= at < route.size, is_within(steps, route[0], start, piece)
  require every next in 1..route.size { leads_back(route[next - 1], route[next], start, piece) }
  claim is_within(steps - at, route[at], start, piece)
  decreases at

  if at == 0 { return }
  route_closes_in(route, at - 1, steps, start, piece)
  prove every fewer: Size {
    if is_within(fewer, route[at], start, piece)
        and not is_within(fewer, route[at - 1], start, piece) {
      is_within(steps - at, route[at], start, piece)
    }
  } by {
    if fewer <= steps - at { stays_within(fewer, steps - at, route[at], start, piece) }
  }
}

// A route is a shortest way, so it's smaller than any ground that joins its target to the start.
proof fn route_fits(
  route: [Block],
  target: Block,
  kept: [Block],
  count: Int,
  start: Block,
  piece: Set<Block>,
  targets: Set<Block>,
) {
  require is_route(route, target, kept, start, piece, targets), kept.has(start)
  require can_hold_both(start, target, piece, count)
  claim route.size < count

  prove every ground: Set<Block> {
    if ground.has(start) and ground.has(target) and piece.has_all(ground) and is_connected(ground) {
      route.size < ground.size
    }
  } by {
    each_step_reaches_more(ground.size - 1, ground, start, piece)
    route_closes_in(route, route.size - 1, ground.size - 1, start, piece)
  }
}
