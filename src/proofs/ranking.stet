part of trim

proof fn Trim.stays_within(self, steps: Int, more: Int, block: Block) {
  require steps <= more, @is_within(steps, block)
  claim @is_within(more, block)
}

proof fn Trim.fewer_steps_are_nearer(self, steps: Int, a: Block, b: Block) {
  require @is_within(steps, a), not @is_within(steps, b)
  claim not @is_nearer(b, a)

  prove every more: Size {
    if @is_within(more, b) { @is_within(more - 1, a) }
  }
}

spec fn Trim.those_within(self, steps: Int, ground: Set<Block>) -> Set<Block> {
  claim every block: Block {
    result.has(block) == (ground.has(block) and @is_within(steps, block))
  }

  var found = ground
  found.retain(block => @is_within(steps, block))
  found
}

// Each further step reaches another block of connected ground, until it has reached them all.
proof fn Trim.each_step_reaches_more(self, steps: Int, ground: Set<Block>) {
  require 0 <= steps < ground.size, ground.has(@start), @piece.has_all(ground), is_connected(ground)
  claim @those_within(steps, ground).size > steps
  decreases steps

  spec reached = @those_within(steps, ground)
  @stays_within(0, steps, @start)
  if steps == 0 { return }
  @each_step_reaches_more(steps - 1, ground)
  spec inner = @those_within(steps - 1, ground)
  prove reached.has_all(inner)
  pigeonhole(inner.keys(), block => block, reached.keys())
  if inner.size < ground.size {
    has_a_way_out(ground, inner, @start)
    prove any block in reached { not inner.has(block) }
  }
}

// The ring has the piece's blocks that are just this many steps away.
spec fn Trim.is_ring(self, ring: [Block], steps: Int) -> Bool {
  every block: Block {
    ring.has(block)
      == (@piece.has(block) and @is_within(steps, block) and not @is_within(steps - 1, block))
  }
}

// The search has found just the blocks within this many steps, and the ring is the furthest of
// them.
spec fn Trim.has_searched(self, kept: Set<Block>, ring: [Block], steps: Int) -> Bool {
  @is_ring(ring, steps) and every block in @piece { kept.has(block) == @is_within(steps, block) }
}

spec fn Trim.is_next_ring(self, next: [Block], kept: Set<Block>, ring: [Block]) -> Bool {
  every block: Block {
    next.has(block)
      == (@piece.has(block) and not kept.has(block) and any other in ring { touches(other, block) })
  }
}

// Only the last ring has to be searched, since the blocks inside it lead nowhere new.
proof fn Trim.next_ring_is_further(
  self,
  steps: Int,
  kept: Set<Block>,
  ring: [Block],
  next: [Block],
) {
  require steps >= 0, @piece.has_all(kept), @has_searched(kept, ring, steps)
  require @is_next_ring(next, kept, ring)
  claim @is_ring(next, steps + 1)
  claim every block in next {
    any other in kept { touches(other, block) }
  }

  claim every a in kept {
    every b in @piece {
      if touches(a, b) { kept.has(b) or next.has(b) }
    }
  }
}

// The start is first. Each later block touches an earlier one, and is nearer than all the rest.
spec fn Trim.is_nearest_first(self, order: Set<Block>) -> Bool {
  every at, block in order.keys() {
    if at == 0 {
      block == @start
    } else {
      (any other in order.keys()[..at] { touches(other, block) }) and every other in @piece {
        other == block or order.keys()[..at].has(other) or @is_nearer(block, other)
      }
    }
  }
}

proof fn Trim.stays_nearest_first(
  self,
  inner: Set<Block>,
  ring: [Block],
  count: Int,
  outer: Set<Block>,
  steps: Int,
) {
  require 0 <= steps < inner.size, 0 <= count <= ring.size
  require outer.keys() == inner.keys() + ring[..count]
  require @is_nearest_first(inner)
  require @is_ring(ring, steps + 1), grid.is_in_order_of(ring, @piece)
  require every block in @piece { inner.has(block) or not @is_within(steps, block) }

  require every block in ring {
    any other in inner { touches(other, block) }
  }

  claim @is_nearest_first(outer)

  prove every at, block in ring {
    every other in @piece {
      if other != block and not inner.has(other) and not ring[..at].has(other) {
        @is_nearer(block, other)
      }
    }
  } by {
    spec further: Size = steps + 1
    prove @is_within(further, block)
  }

  prove every at in 0..inner.size { outer.keys()[..at] == inner.keys()[..at] }
  prove every at in inner.size..outer.size {
    outer.keys()[..at] == inner.keys() + ring[..at - inner.size]
  }
}

proof fn Trim.nearer_than_the_rest(self, order: Set<Block>) {
  require @is_nearest_first(order)
  claim every at, block in order.keys() {
    every other in @piece {
      other == block or order.keys()[..at].has(other) or @is_nearer(block, other)
    }
  }
}

// Each of the nearest blocks, but for the start, touches one that's a step nearer.
proof fn Trim.nearest_stay_with_start(self, steps: Int, blocks: Set<Block>, side: Set<Block>) {
  require @are_nearest(blocks), grid.is_clean_cut(blocks, side)
  claim every block in blocks {
    if @is_within(steps, block) { side.has(block) == side.has(@start) }
  }

  decreases steps

  if steps <= 0 { return }
  @nearest_stay_with_start(steps - 1, blocks, side)
  prove every block in blocks {
    every other in @piece {
      if @is_within(steps - 1, other) and not @is_within(steps - 1, block) { blocks.has(other) }
    }
  } by {
    @fewer_steps_are_nearer(steps - 1, other, block)
  }
}

proof fn Trim.nearest_are_connected(self, blocks: Set<Block>) {
  require is_connected(@piece), @piece.has(@start), @are_nearest(blocks)
  claim is_connected(blocks)

  spec steps = @piece.size - 1
  @each_step_reaches_more(steps, @piece)

  // That many steps reach the whole piece, so the induction covers every block.
  prove every block in blocks { @is_within(steps, block) }
  prove every side: Set<Block> {
    if grid.is_clean_cut(blocks, side) {
      every block in blocks { side.has(block) == side.has(@start) }
    }
  } by {
    @nearest_stay_with_start(steps, blocks, side)
  }
}

proof fn Trim.nearest_are_best(self, order: Set<Block>) {
  require @is_nearest_first(order), @piece.has_all(order)
  require every target in @targets { order.has(target) or not @piece.has(target) }
  claim @are_best(order)
}

proof fn Trim.ranks_never_tie(self, a: Block, b: Block) {
  claim not (@outranks(a, b) and @outranks(b, a))

  prove every steps: Size {
    every more: Size {
      every block: Block {
        if steps < more and @is_within(steps, block) {
          @is_within(more - 1, block) and @is_within(more, block)
        }
      }
    }
  }
}

proof fn Trim.best_has_start(self, best: Set<Block>) {
  require best.size > 0, @are_best(best), choice.is_start(@start, @piece, @targets)
  claim best.has(@start)

  spec other = best.key_at(0)
  @ranks_never_tie(@start, other)
}

// For each size, just one selection of the piece's blocks is the best.
pub proof fn Trim.best_are_unique(self, one: Set<Block>, other: Set<Block>) {
  require one.size == other.size
  require @are_best(one), @are_best(other)
  claim one == other

  prove every a in one {
    every b in other { other.has(a) or one.has(b) }
  } by {
    @ranks_never_tie(a, b)
  }

  if one.has_all(other) { pigeonhole(other.keys(), block => block, one.keys()) }
}
