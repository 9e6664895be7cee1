// Joins a piece's other targets to its start, each by a shortest way back.
part of trim

// `to` is a neighbor in the piece that's a step nearer to the start.
spec fn Trim.leads_back(self, from: Block, to: Block) -> Bool {
  @piece.has(to)
    and touches(from, to)
    and any steps: Size { @is_within(steps, to) and not @is_within(steps, from) }
}

// Of the neighbors that lead back, `to` is the best ranked.
spec fn Trim.is_step(self, from: Block, to: Block) -> Bool {
  @leads_back(from, to) and every other in @piece {
    if other != to and @leads_back(from, other) { @outranks(to, other) }
  }
}

// The route steps back from the target, and ends at its first block that borders what's kept.
spec fn Trim.is_route(self, route: [Block], target: Block, kept: [Block]) -> Bool {
  opaque
  route.size > 0
    and route[0] == target
    and (every at in 1..route.size { @is_step(route[at - 1], route[at]) })
    and every at, block in route {
      not kept.has(block) and borders(block, kept) == (at == route.size - 1)
    }
}

// `kept` is the start, and then a route for each of the targets so far that needed one.
spec fn Trim.has_routes(self, kept: [Block], targets_done: Int) -> Bool {
  decreases targets_done

  if targets_done <= 0 { return kept == [@start] }
  target = @targets.keys().get(targets_done - 1) else return false
  any from in 0..=kept.size {
    @has_routes(kept[..from], targets_done - 1)
      and if kept[..from].has(target) or not @piece.has(target) {
        from == kept.size
      } else {
        @is_route(kept[from..], target, kept[..from])
      }
  }
}

// `kept` has every route, up to the first that would take it over the allowance.
spec fn Trim.is_routed(self, kept: [Block]) -> Bool {
  opaque
  @has_routes(kept, @targets.size) or any place, target in @targets.keys() {
    @has_routes(kept, place) and @piece.has(target) and any route: List<Block> {
      @is_route(route, target, kept) and kept.size + route.size > @allowance
    }
  }
}

// Returns the start and then the targets' routes, most wanted first, as far as they fit.
fn Trim.routed(self) -> Set<Block> {
  proved require @is_sound()
  claim result.size <= @allowance and result.has(@start)
  claim @piece.has_all(result) and is_connected(result)
  claim @is_routed(result.keys())
  claim every block in @piece {
    if @is_second(block) and @can_join(block) { result.has(block) }
  }

  claim terminates

  by_distance = @nearest(@piece.size)
  proof pigeonhole(by_distance.keys(), block => block, @piece.keys())
  prove @is_all_by_distance(by_distance)
  var kept = Set.of([@start])
  for place, target in @targets.keys() {
    invariant kept.size <= @allowance and kept.has(@start)
    invariant @piece.has_all(kept) and is_connected(kept)
    invariant @has_routes(kept.keys(), place)
    invariant every done in @targets.keys()[..place] { kept.has(done) or not @piece.has(done) }
    invariant kept.size == 1
      or any done in @targets.keys()[..place] { done != @start and @piece.has(done) }

    spec inner = kept
    if kept.has(target) or not @piece.has(target) {
      proof @needs_no_route(kept.keys(), place)
      continue
    }

    route = @route_from(target, kept, by_distance)
    if kept.size + route.size > @allowance {
      proof @misfit_spares_second(route, place, kept)
      prove @is_routed(kept.keys())
      return kept
    }

    add_in_order(edit kept, route)
    proof @gains_a_route(inner, route, kept, place)
  }

  prove every target in @targets { kept.has(target) or not @piece.has(target) }
  kept
}

// Returns the blocks from the target back toward the start, up to the first that touches `kept`.
fn Trim.route_from(self, target: Block, kept: Set<Block>, by_distance: Set<Block>) -> List<Block> {
  proved require @is_all_by_distance(by_distance)
  proved require kept.has(@start), @piece.has(target), not kept.has(target)
  claim @is_route(result, target, kept.keys())
  claim every at, block in result {
    @piece.has(block) and not kept.has(block) and not result[..at].has(block)
  }

  claim terminates

  var route: List<Block> = [target], block = target
  while not block.neighbors().any(next => kept.has(next)) {
    decreases by_distance.position(block) else 0

    // What's been walked so far is a route in all but its ending.
    invariant route.size > 0 and route[0] == target and route[route.size - 1] == block
    invariant every at in 1..route.size { @is_step(route[at - 1], route[at]) }
    invariant every at, done in route {
      @piece.has(done) and not kept.has(done) and not route[..at].has(done)
    }

    invariant every done in route[..route.size - 1] { not borders(done, kept.keys()) }
    invariant every done in route { done == block or grid.comes_before(by_distance, block, done) }

    prove every other in kept {
      not block.neighbors().has(other) and not touches(other, block)
    }

    block = @step_back(block, by_distance)
    route.push(block)
  }

  prove borders(block, kept.keys())
  route
}

// Returns the best ranked neighbor that's a step nearer to the start. Blocks that touch are never
// equally near, so those are the neighbors that come earlier in `by_distance`.
fn Trim.step_back(self, block: Block, by_distance: Set<Block>) -> Block {
  proved require @is_all_by_distance(by_distance), @piece.has(block), block != @start
  claim @is_step(block, result)
  claim grid.comes_before(by_distance, result, block)

  here = by_distance.position(block) else panic("the piece has the block")
  nearer = block.neighbors().filter(next => by_distance.position(next) is some(at) and at < here)
  proof @earlier_leads_back(by_distance, block)
  best = nearer.min_by(
    next => (@targets.position(next) else @targets.size, by_distance.position(next) else here)
  ) else panic("only the start has no nearer neighbor")
  prove every other in nearer { other == best or @outranks(best, other) } by {
    if grid.comes_before(by_distance, best, other) { @earlier_is_nearer(by_distance, best, other) }
  }

  best
}
