part of trim

// The ring has the piece's blocks that are just this many steps away.
spec fn is_ring(ring: [Block], steps: Int, start: Block, piece: Set<Block>) -> Bool {
  every block: Block {
    ring.has(block)
      == (piece.has(block)
        and is_within(steps, block, start, piece)
        and not is_within(steps - 1, block, start, piece))
  }
}

// The search has found just the blocks within this many steps, and the ring is the furthest of
// them.
spec fn has_searched(
  kept: Set<Block>,
  ring: [Block],
  steps: Int,
  start: Block,
  piece: Set<Block>,
) -> Bool {
  is_ring(ring, steps, start, piece)
    and every block in piece { kept.has(block) == is_within(steps, block, start, piece) }
}

spec fn is_next_ring(next: [Block], piece: Set<Block>, kept: Set<Block>, ring: [Block]) -> Bool {
  every block: Block {
    next.has(block)
      == (piece.has(block) and not kept.has(block) and any other in ring { touches(other, block) })
  }
}

// Only the last ring has to be searched, since the blocks inside it lead nowhere new.
proof fn next_ring_is_further(
  piece: Set<Block>,
  start: Block,
  steps: Int,
  kept: Set<Block>,
  ring: [Block],
  next: [Block],
) {
  require steps >= 0, piece.has_all(kept), has_searched(kept, ring, steps, start, piece)
  require is_next_ring(next, piece, kept, ring)
  claim is_ring(next, steps + 1, start, piece)
  claim every a in kept {
    every b in piece {
      if touches(a, b) { kept.has(b) or next.has(b) }
    }
  }
}

// A smaller part of a connected piece touches some of the rest.
proof fn has_a_way_out(piece: Set<Block>, kept: Set<Block>, start: Block) {
  require is_connected(piece), piece.has(start), kept.has(start), kept.size < piece.size
  claim any a in kept {
    any b in piece { touches(a, b) and not kept.has(b) }
  }

  if piece.keys().all(block => kept.has(block)) {
    pigeonhole(piece.keys(), block => block, kept.keys())
  }
}

// Ground stays connected when it gains only blocks that touch it.
proof fn stays_connected(inner: Set<Block>, outer: Set<Block>) {
  require is_connected(inner), outer.has_all(inner)
  require every block in outer {
    inner.has(block) or any other in inner { touches(other, block) }
  }

  claim is_connected(outer)
}

// The start is first. Each later block touches an earlier one, and is nearer than all the rest.
spec fn is_nearest_first(order: Set<Block>, start: Block, piece: Set<Block>) -> Bool {
  every at, block in order.keys() {
    if at == 0 {
      block == start
    } else {
      (any other in order.keys()[..at] { touches(other, block) }) and every other in piece {
        other == block or order.keys()[..at].has(other) or is_nearer(block, other, start, piece)
      }
    }
  }
}

proof fn stays_nearest_first(
  inner: Set<Block>,
  ring: [Block],
  count: Int,
  outer: Set<Block>,
  steps: Int,
  start: Block,
  piece: Set<Block>,
) {
  require 0 <= steps < inner.size, 0 <= count <= ring.size
  require outer.keys() == inner.keys() + ring[..count]
  require is_nearest_first(inner, start, piece)
  require is_ring(ring, steps + 1, start, piece), grid.is_in_order_of(ring, piece)
  require every block in piece {
    inner.has(block) or not is_within(steps, block, start, piece)
  }

  require every block in ring {
    any other in inner { touches(other, block) }
  }

  claim is_nearest_first(outer, start, piece)

  prove every at, block in ring {
    every other in piece {
      if other != block and not inner.has(other) and not ring[..at].has(other) {
        is_nearer(block, other, start, piece)
      }
    }
  } by {
    spec further: Size = steps + 1
    prove is_within(further, block, start, piece)
  }

  prove every at in 0..inner.size { outer.keys()[..at] == inner.keys()[..at] }
  prove every at in inner.size..outer.size {
    outer.keys()[..at] == inner.keys() + ring[..at - inner.size]
  }
}

proof fn nearer_than_the_rest(order: Set<Block>, start: Block, piece: Set<Block>) {
  require is_nearest_first(order, start, piece)
  claim every at, block in order.keys() {
    every other in piece {
      other == block or order.keys()[..at].has(other) or is_nearer(block, other, start, piece)
    }
  }
}

proof fn nearest_are_best(order: Set<Block>, start: Block, piece: Set<Block>, targets: Set<Block>) {
  require is_nearest_first(order, start, piece), piece.has_all(order)
  require every target in targets { order.has(target) or not piece.has(target) }
  claim are_best(order, start, piece, targets)

  nearer_than_the_rest(order, start, piece)
}

// Each place is that of a target in the piece which touches what's kept.
spec fn are_in_reach(
  places: [Int],
  kept: Set<Block>,
  piece: Set<Block>,
  targets: Set<Block>,
) -> Bool {
  every place in places {
    0 <= place < targets.size
      and piece.has(targets.key_at(place))
      and any other in kept { touches(other, targets.key_at(place)) }
  }
}

spec fn has_all_in_reach(
  places: [Int],
  kept: Set<Block>,
  piece: Set<Block>,
  targets: Set<Block>,
) -> Bool {
  every place, target in targets.keys() {
    if piece.has(target) and borders(target, kept.keys()) { places.has(place) }
  }
}

proof fn target_is_next(
  place: Int,
  places: [Int],
  kept: Set<Block>,
  start: Block,
  piece: Set<Block>,
  targets: Set<Block>,
) {
  require are_in_reach(places, kept, piece, targets), has_all_in_reach(places, kept, piece, targets)
  require places.has(place), every other in places { place <= other }
  claim 0 <= place < targets.size
  claim kept.has(targets.key_at(place))
    or is_next(targets.key_at(place), kept.keys(), start, piece, targets)
}

proof fn fill_is_next(
  fill: Set<Block>,
  at: Int,
  kept: Set<Block>,
  start: Block,
  piece: Set<Block>,
  targets: Set<Block>,
) {
  require 0 <= at < fill.size, piece.has_all(fill), is_nearest_first(fill, start, piece)
  require every done in fill.keys()[..at] { kept.has(done) }
  require kept.has(start), has_all_in_reach([], kept, piece, targets)
  claim kept.has(fill.key_at(at)) or is_next(fill.key_at(at), kept.keys(), start, piece, targets)
}

proof fn grows_by_one(
  inner: Set<Block>,
  block: Block,
  outer: Set<Block>,
  from: Int,
  start: Block,
  piece: Set<Block>,
  targets: Set<Block>,
) {
  require is_grown(inner.keys(), from, start, piece, targets), is_connected(inner)
  require is_next(block, inner.keys(), start, piece, targets),
    outer.keys() == inner.keys() + [block]
  claim is_grown(outer.keys(), from, start, piece, targets) and is_connected(outer)

  stays_connected(inner, outer)
}

proof fn stays_within(steps: Int, more: Int, block: Block, start: Block, piece: Set<Block>) {
  require steps <= more, is_within(steps, block, start, piece)
  claim is_within(more, block, start, piece)
}

proof fn ranks_never_tie(a: Block, b: Block, start: Block, piece: Set<Block>, targets: Set<Block>) {
  claim not (outranks(a, b, start, piece, targets) and outranks(b, a, start, piece, targets))

  prove every steps: Size {
    every more: Size {
      every block: Block {
        if steps < more and is_within(steps, block, start, piece) {
          is_within(more - 1, block, start, piece) and is_within(more, block, start, piece)
        }
      }
    }
  }
}

proof fn best_has_start(best: Set<Block>, start: Block, piece: Set<Block>, targets: Set<Block>) {
  require best.size > 0,
    are_best(best, start, piece, targets),
    choice.is_start(start, piece, targets)
  claim best.has(start)

  spec other = best.key_at(0)
  ranks_never_tie(start, other, start, piece, targets)
}

// For each size, just one selection of the piece's blocks is the best.
proof fn best_are_unique(
  one: Set<Block>,
  other: Set<Block>,
  start: Block,
  piece: Set<Block>,
  targets: Set<Block>,
) {
  require one.size == other.size
  require are_best(one, start, piece, targets), are_best(other, start, piece, targets)
  claim one == other

  prove every a in one {
    every b in other { other.has(a) or one.has(b) }
  } by {
    ranks_never_tie(a, b, start, piece, targets)
  }

  if one.has_all(other) { pigeonhole(other.keys(), block => block, one.keys()) }
}

proof fn best_are_right(kept: Set<Block>, start: Block, piece: Set<Block>, targets: Set<Block>) {
  require are_best(kept, start, piece, targets)
  claim is_right(kept, start, piece, targets)
  claim spares_second(kept, start, piece, targets)

  prove every best: Set<Block> {
    if best.size == kept.size and are_best(best, start, piece, targets) { best == kept }
  } by {
    best_are_unique(best, kept, start, piece, targets)
  }

  prove if kept.size >= 2 { kept.key_at(0) != start or kept.key_at(1) != start }
}

proof fn routes_are_right(
  kept: Set<Block>,
  best: Set<Block>,
  start: Block,
  piece: Set<Block>,
  targets: Set<Block>,
) {
  require best.size == kept.size, are_best(best, start, piece, targets), not is_connected(best)
  require is_routed_and_grown(kept, start, piece, targets)
  claim is_right(kept, start, piece, targets)

  prove every other: Set<Block> {
    if other.size == kept.size and are_best(other, start, piece, targets) {
      not is_connected(other)
    }
  } by {
    best_are_unique(other, best, start, piece, targets)
    if is_connected(other) { stays_connected(other, best) }
  }
}

proof fn is_right_in_any_order(
  order: Set<Block>,
  kept: Set<Block>,
  start: Block,
  piece: Set<Block>,
  targets: Set<Block>,
) {
  require is_right(order, start, piece, targets), spares_second(order, start, piece, targets)
  require kept.size == order.size, every block: Block { kept.has(block) == order.has(block) }
  claim is_right(kept, start, piece, targets) and spares_second(kept, start, piece, targets)

  prove order == kept
}
