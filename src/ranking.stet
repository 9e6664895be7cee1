// Ranks a piece's blocks: its targets first, and then the rest by their distance from the start.
part of trim

// The block can be reached from the start in this many steps or fewer, without leaving the piece.
spec fn Trim.is_within(self, steps: Int, block: Block) -> Bool {
  if steps <= 0 { return steps == 0 and block == @start }
  @is_within(steps - 1, block)
    or (@piece.has(block)
      and any other in @piece { touches(other, block) and @is_within(steps - 1, other) })
}

// `a` is fewer steps from the start than `b`, or is as near and listed first.
spec fn Trim.is_nearer(self, a: Block, b: Block) -> Bool {
  any steps: Size {
    @is_within(steps, a)
      and not @is_within(steps - 1, b)
      and (not @is_within(steps, b) or grid.comes_before(@piece, a, b))
  }
}

// Each of these blocks is nearer than all the rest of the piece.
spec fn Trim.are_nearest(self, blocks: Set<Block>) -> Bool {
  @piece.has_all(blocks) and every a in blocks {
    every b in @piece { blocks.has(b) or @is_nearer(a, b) }
  }
}

// Targets rank first, most wanted first. The other blocks follow, nearest first.
spec fn Trim.outranks(self, a: Block, b: Block) -> Bool {
  if @targets.has(b) { return grid.comes_before(@targets, a, b) }
  @targets.has(a) or @is_nearer(a, b)
}

// These are the piece's best ranked blocks, whether or not they're connected.
spec fn Trim.are_best(self, blocks: Set<Block>) -> Bool {
  @piece.has_all(blocks) and every a in blocks {
    every b in @piece { blocks.has(b) or @outranks(a, b) }
  }
}

// Returns the `count` blocks that are fewest steps from the start, nearest first. Equally near ones
// are in the piece's order.
fn Trim.nearest(self, count: Size) -> Set<Block> {
  proved require is_connected(@piece), @piece.has(@start), 1 <= count <= @piece.size
  claim result.size == count and result.has(@start) and is_connected(result)
  claim @piece.has_all(result)
  claim @is_nearest_first(result)
  claim terminates

  var kept = Set.of([@start]), ring: List<Block> = [@start]
  spec var steps = 0
  while kept.size < count {
    decreases count - kept.size
    invariant 0 <= steps < kept.size <= count
    invariant kept.has(@start) and @piece.has_all(kept) and is_connected(kept)
    invariant @is_nearest_first(kept)
    invariant if kept.size < count { @has_searched(kept, ring, steps) }

    spec inner = kept
    spec last_ring = ring
    ring = @next_ring(kept, ring)
    proof @next_ring_is_further(steps, inner, last_ring, ring)
    proof has_a_way_out(@piece, inner, @start)
    prove ring.size > 0
    added = ring.first_items(count - kept.size)
    add_in_order(edit kept, added)
    proof stays_connected(inner, kept)
    proof @stays_nearest_first(inner, ring, added.size, kept, steps)
    spec steps += 1
  }

  kept
}

// Returns the piece's blocks that touch the ring and aren't yet kept, in the piece's order.
fn Trim.next_ring(self, kept: Set<Block>, ring: [Block]) -> List<Block> {
  claim @is_next_ring(result, kept, ring)
  claim grid.is_in_order_of(result, @piece)

  around = ring.flat_map(block => block.neighbors())
  prove every block in around {
    any other in ring { touches(other, block) }
  }

  prove every other in ring {
    every block in @piece {
      if touches(other, block) { other.neighbors().has(block) and around.has(block) }
    }
  }

  found = Set.of(around.filter(block => @piece.has(block) and not kept.has(block)))
  grid.reordered(found, @piece).keys()
}

// Takes the piece's targets, and then the first of `by_distance`, up to the allowance.
fn Trim.best_ranked(self, by_distance: Set<Block>) -> Set<Block> {
  proved require by_distance.size == @allowance, @is_nearest_first(by_distance)
  proved require @piece.has_all(by_distance)
  claim result.size == @allowance and @are_best(result)

  var best = Set<Block>()
  for place, target in @targets.keys() {
    invariant best.size <= @allowance
    invariant every block: Block {
      best.has(block) == (@piece.has(block) and @targets.keys()[..place].has(block))
    }

    if best.size == @allowance { return best }
    if @piece.has(target) { best.add(target) }
  }

  for at, block in by_distance.keys() {
    invariant best.size <= @allowance
    invariant every other: Block {
      best.has(other)
        == (@piece.has(other) and @targets.has(other) or by_distance.keys()[..at].has(other))
    }

    if best.size == @allowance { break }
    best.add(block)
  }

  proof if best.has_all(by_distance) { pigeonhole(by_distance.keys(), block => block, best.keys()) }
  proof @nearer_than_the_rest(by_distance)
  best
}
