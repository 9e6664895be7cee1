part of trim

// The order has just the piece's blocks, nearest first.
spec fn Trim.is_all_by_distance(self, order: Set<Block>) -> Bool {
  order.has_all(@piece) and @piece.has_all(order) and @is_nearest_first(order)
}

proof fn Trim.earlier_is_nearer(self, order: Set<Block>, a: Block, b: Block) {
  require @is_all_by_distance(order), grid.comes_before(order, a, b)
  claim @is_nearer(a, b)
}

// The grid is a chessboard, on which every step changes color.
proof fn Trim.steps_alternate(self, steps: Int, block: Block) {
  require @is_within(steps, block), not @is_within(steps - 1, block)
  claim (block.column + block.row - @start.column - @start.row - steps).floor_mod(2) == 0
  decreases steps

  if steps <= 0 { return }
  prove every other in @piece {
    if touches(other, block) and @is_within(steps - 1, other) {
      (block.column + block.row - @start.column - @start.row - steps).floor_mod(2) == 0
    }
  } by {
    @steps_alternate(steps - 1, other)
  }
}

proof fn Trim.nearer_leads_back(self, from: Block, to: Block) {
  require @piece.has(to), touches(from, to), @is_nearer(to, from)
  claim @leads_back(from, to)

  prove every steps: Size {
    if @is_within(steps, to) and not @is_within(steps - 1, from) { @leads_back(from, to) }
  } by {
    if @is_within(steps, from) and not @is_within(steps - 1, to) {
      @steps_alternate(steps, from)
      @steps_alternate(steps, to)
    }
  }
}

proof fn Trim.earlier_leads_back(self, order: Set<Block>, from: Block) {
  require @is_all_by_distance(order), @piece.has(from), from != @start
  claim every to: Block {
    @leads_back(from, to) == (touches(from, to) and grid.comes_before(order, to, from))
  }

  claim any to in @piece { touches(from, to) and grid.comes_before(order, to, from) }

  prove every to in @piece {
    if touches(from, to) and grid.comes_before(order, to, from) { @leads_back(from, to) }
  } by {
    @nearer_leads_back(from, to)
  }

  prove every to in @piece {
    if @leads_back(from, to) { not grid.comes_before(order, from, to) }
  } by {
    if grid.comes_before(order, from, to) {
      @earlier_is_nearer(order, from, to)
      prove every steps: Size { @is_within(steps, from) or not @is_within(steps, to) } by {
        @fewer_steps_are_nearer(steps, to, from)
      }
    }
  }
}

proof fn Trim.needs_no_route(self, kept: [Block], place: Int) {
  require 0 <= place < @targets.size, @has_routes(kept, place)
  require kept.has(@targets.key_at(place)) or not @piece.has(@targets.key_at(place))
  claim @has_routes(kept, place + 1)
}

proof fn Trim.gains_a_route(
  self,
  inner: Set<Block>,
  route: [Block],
  outer: Set<Block>,
  place: Int,
) {
  require 0 <= place < @targets.size, @has_routes(inner.keys(), place)
  require @piece.has(@targets.key_at(place)), is_connected(inner)
  require @is_route(route, @targets.key_at(place), inner.keys())
  require outer.keys() == inner.keys() + route
  claim @has_routes(outer.keys(), place + 1)
  claim is_connected(outer) and outer.has_all(inner) and outer.has(@targets.key_at(place))

  prove outer.keys()[..inner.size] == inner.keys() and outer.keys()[inner.size..] == route
  prove @has_routes(outer.keys()[..inner.size], place)
  prove not inner.has(@targets.key_at(place))
  prove every block: Block { outer.has(block) == (inner.has(block) or route.has(block)) }
  prove every at in 1..route.size { touches(route[at - 1], route[at]) }
  prove borders(route[route.size - 1], inner.keys())
  prove every side: Set<Block> {
    if grid.is_clean_cut(outer, side) {
      every block in outer { side.has(block) == side.has(route[route.size - 1]) }
    }
  } by {
    prove grid.is_clean_cut(inner, side)
    prove every at in 1..route.size { side.has(route[at - 1]) == side.has(route[at]) }
    stays_on_one_side(route, side)
  }
}

proof fn stays_on_one_side(path: [Block], side: Set<Block>) {
  require every at in 1..path.size { side.has(path[at - 1]) == side.has(path[at]) }
  claim every block in path { side.has(block) == side.has(path[0]) }
  decreases path.size

  if path.size > 1 { stays_on_one_side(path[..path.size - 1], side) }
}

proof fn Trim.route_closes_in(self, route: [Block], at: Int, steps: Int) {
  require 0 <= at < route.size, @is_within(steps, route[0])
  require every next in 1..route.size { @leads_back(route[next - 1], route[next]) }
  claim @is_within(steps - at, route[at])
  decreases at

  if at == 0 { return }
  @route_closes_in(route, at - 1, steps)
  prove every fewer: Size {
    if @is_within(fewer, route[at]) and not @is_within(fewer, route[at - 1]) {
      @is_within(steps - at, route[at])
    }
  } by {
    if fewer <= steps - at { @stays_within(fewer, steps - at, route[at]) }
  }
}

// A route is a shortest way, so it's smaller than any ground that joins its target to the start.
proof fn Trim.route_fits(self, route: [Block], target: Block, kept: [Block]) {
  require @is_route(route, target, kept), kept.has(@start)
  require @can_join(target)
  claim route.size < @allowance

  prove every ground: Set<Block> {
    if ground.has(@start)
        and ground.has(target)
        and @piece.has_all(ground)
        and is_connected(ground) {
      route.size < ground.size
    }
  } by {
    @each_step_reaches_more(ground.size - 1, ground)
    @route_closes_in(route, route.size - 1, ground.size - 1)
  }
}

// When the second target's turn comes, only the start is kept. So if its route doesn't fit, no
// grant could have held it.
proof fn Trim.misfit_spares_second(self, route: [Block], place: Int, kept: Set<Block>) {
  require 0 <= place < @targets.size, @piece.has(@targets.key_at(place))

  spec target = @targets.key_at(place)

  require @is_route(route, target, kept.keys()), kept.size + route.size > @allowance
  require kept.has(@start), not kept.has(target)
  require every done in @targets.keys()[..place] { kept.has(done) or not @piece.has(done) }
  require kept.size == 1
    or any done in @targets.keys()[..place] { done != @start and @piece.has(done) }

  claim every block in @piece {
    if @is_second(block) and @can_join(block) { kept.has(block) }
  }

  if @can_join(target) { @route_fits(route, target, kept.keys()) }
  prove if @is_second(target) { kept.size == 1 }

  prove every block in @piece {
    if @is_second(block) {
      not grid.comes_before(@targets, target, block) and (block == target or kept.has(block))
    }
  }
}
