// Trims a piece of ground down to its targets, and the blocks that are nearest to one of them.
part routes, proofs/routes, proofs/trim

import ./choice
import ./grid { Block, is_connected, touches }

// A piece that's to be cut down to `allowance` blocks. Some of the targets may be outside it.
pub type Trim { piece: read Set<Block>, start: Block, targets: read Set<Block>, allowance: Size }

spec fn Trim.is_sound(self) -> Bool {
  is_connected(@piece)
    and choice.is_start(@start, @piece, @targets)
    and 1 <= @allowance <= @piece.size
}

// The block can be reached from `start` in this many steps or fewer, without leaving the piece.
spec fn Trim.is_within(self, steps: Int, block: Block) -> Bool {
  if steps <= 0 { return steps == 0 and block == @start }
  @is_within(steps - 1, block)
    or (@piece.has(block)
      and any other in @piece { touches(other, block) and @is_within(steps - 1, other) })
}

// `a` is fewer steps from `start` than `b`, or is as near and listed first.
spec fn Trim.is_nearer(self, a: Block, b: Block) -> Bool {
  any steps: Size {
    @is_within(steps, a)
      and not @is_within(steps - 1, b)
      and (not @is_within(steps, b) or grid.comes_before(@piece, a, b))
  }
}

// Each of these blocks is nearer than all the rest of the piece.
spec fn Trim.are_nearest(self, blocks: Set<Block>) -> Bool {
  @piece.has_all(blocks) and every a in blocks {
    every b in @piece { blocks.has(b) or @is_nearer(a, b) }
  }
}

// Targets rank first, most wanted first. The other blocks follow, nearest first.
spec fn Trim.outranks(self, a: Block, b: Block) -> Bool {
  if @targets.has(b) { return grid.comes_before(@targets, a, b) }
  @targets.has(a) or @is_nearer(a, b)
}

// These are the piece's best ranked blocks, whether or not they're connected.
spec fn Trim.are_best(self, blocks: Set<Block>) -> Bool {
  @piece.has_all(blocks) and every a in blocks {
    every b in @piece { blocks.has(b) or @outranks(a, b) }
  }
}

spec fn borders(block: Block, ground: [Block]) -> Bool {
  not ground.has(block) and any other in ground { touches(other, block) }
}

// The block is the best that borders what's kept.
spec fn Trim.is_next(self, block: Block, kept: [Block]) -> Bool {
  @piece.has(block) and borders(block, kept) and every other in @piece {
    if other != block and borders(other, kept) { @outranks(block, other) }
  }
}

// Each block after the first `from` is the best that borders those before it.
spec fn Trim.is_grown(self, order: [Block], from: Int) -> Bool {
  every at, block in order { at < from or @is_next(block, order[..at]) }
}

// The blocks are the start and the routes that fit, and then what grew from those.
spec fn Trim.is_routed_and_grown(self, order: Set<Block>) -> Bool {
  any from in 1..=order.size {
    @is_routed(order.keys()[..from]) and @is_grown(order.keys(), from)
  }
}

// If the best blocks are one piece, these are just those. Otherwise they're routed and grown.
spec fn Trim.is_right(self, kept: Set<Block>) -> Bool {
  opaque
  any best: Set<Block> {
    best.size == @allowance
      and @are_best(best)
      and if is_connected(best) {
        best == kept
      } else {
        any order: Set<Block> { order == kept and @is_routed_and_grown(order) }
      }
  }
}

// Of the piece's targets, only the start is more wanted than this one.
spec fn Trim.is_second(self, block: Block) -> Bool {
  block != @start and @targets.has(block) and every other in @piece {
    other == @start or not grid.comes_before(@targets, other, block)
  }
}

// Some connected part of the piece has both the start and this block, and is within the allowance.
spec fn Trim.can_join(self, block: Block) -> Bool {
  any blocks: Set<Block> {
    blocks.has(@start)
      and blocks.has(block)
      and @piece.has_all(blocks)
      and is_connected(blocks)
      and blocks.size <= @allowance
  }
}

// The second most wanted target isn't given up if any grant within the allowance could have held it
// too.
spec fn Trim.spares_second(self, kept: Set<Block>) -> Bool {
  opaque
  every block in @piece {
    if @is_second(block) and @can_join(block) { kept.has(block) }
  }
}

// It follows that a trim with no target but its start keeps just the blocks nearest to that.
pub proof fn Trim.keeps_the_nearest(self, kept: Set<Block>) {
  require @is_sound(), @is_right(kept)
  require every block in @piece { block == @start or not @targets.has(block) }
  claim @are_nearest(kept)

  prove every best: Set<Block> {
    if best.size == @allowance and @are_best(best) {
      best.has(@start) and @are_nearest(best) and is_connected(best)
    }
  } by {
    @best_has_start(best)
    @nearest_are_connected(best)
  }

  prove any best: Set<Block> { @are_nearest(best) and best == kept } by { unfold @is_right(kept) }
  prove every best: Set<Block> {
    if @are_nearest(best) and best == kept { @are_nearest(kept) }
  }
}

// These are the blocks that the rules give, for a trim of the piece to this size.
pub spec fn is_trim_of(kept: Set<Block>, piece: Set<Block>, targets: Set<Block>) -> Bool {
  opaque
  any trim: Trim {
    identical(trim.piece, piece)
      and identical(trim.targets, targets)
      and trim.allowance == kept.size
      and trim.is_sound()
      and kept.has(trim.start)
      and trim.is_right(kept)
      and trim.spares_second(kept)
  }
}

// Returns `allowance` of the piece's blocks, in its order.
pub fn trimmed(piece: Set<Block>, targets: Set<Block>, allowance: Size) -> Set<Block> {
  proved require is_connected(piece), 1 <= allowance <= piece.size
  claim result.size == allowance and is_connected(result)
  claim grid.is_in_order_of(result.keys(), piece)
  claim is_trim_of(result, piece, targets)
  claim terminates

  trim = Trim { piece, start: choice.start_in(piece, targets), targets, allowance }
  kept = trim.kept_blocks()
  ordered = grid.reordered(kept, piece)
  proof stays_connected(kept, ordered)
  proof trim.is_right_in_any_order(kept, ordered)
  ordered
}

// Returns the blocks in the order that they're taken.
fn Trim.kept_blocks(self) -> Set<Block> {
  proved require @is_sound()
  claim result.size == @allowance and result.has(@start)
  claim @piece.has_all(result) and is_connected(result)
  claim @is_right(result) and @spares_second(result)
  claim terminates

  // If the nearest blocks leave out no target, they're the best, and are known to be one piece.
  by_distance = @nearest(@allowance)
  if @targets.all(target => by_distance.has(target) or not @piece.has(target)) {
    proof @nearest_are_best(by_distance)
    proof @best_are_right(by_distance)
    return by_distance
  }

  best = @best_ranked(by_distance)
  proof @best_has_start(best)
  if grid.piece_around(best, @start).has_all(best) {
    proof @best_are_right(best)
    return best
  }

  prove not is_connected(best)
  core = @routed()
  spec routes = core
  kept = @grown(core, by_distance)
  prove kept.has_all(routes)
  proof @routes_are_right(kept, best)
  kept
}

// Returns the allowance's worth of blocks: the piece's targets, and then the first of
// `by_distance`.
fn Trim.best_ranked(self, by_distance: Set<Block>) -> Set<Block> {
  proved require by_distance.size == @allowance, @is_nearest_first(by_distance)
  proved require @piece.has_all(by_distance)
  claim result.size == @allowance and @are_best(result)

  var best = Set<Block>()
  for place, target in @targets.keys() {
    invariant best.size <= @allowance
    invariant every block: Block {
      best.has(block) == (@piece.has(block) and @targets.keys()[..place].has(block))
    }

    if best.size == @allowance { return best }
    if @piece.has(target) { best.add(target) }
  }

  for at, block in by_distance.keys() {
    invariant best.size <= @allowance
    invariant every other: Block {
      best.has(other)
        == (@piece.has(other) and @targets.has(other) or by_distance.keys()[..at].has(other))
    }

    if best.size == @allowance { break }
    best.add(block)
  }

  proof if best.has_all(by_distance) { pigeonhole(by_distance.keys(), block => block, best.keys()) }
  proof @nearer_than_the_rest(by_distance)
  best
}

// Adds blocks to the core until it reaches the allowance. Each is the most wanted target that
// touches those before it, or else the next of `by_distance`.
fn Trim.grown(self, take core: Set<Block>, by_distance: Set<Block>) -> Set<Block> {
  proved require core.has(@start), @piece.has_all(core), is_connected(core), core.size <= @allowance
  proved require by_distance.size == @allowance, @is_nearest_first(by_distance)
  proved require @piece.has_all(by_distance)
  claim result.size == @allowance and @piece.has_all(result) and is_connected(result)
  claim result.keys()[..(old core).size] == (old core).keys()
  claim @is_grown(result.keys(), (old core).size)
  claim terminates

  // `in_reach` has the places in `targets` of those that touch what's kept.
  spec first = core
  var kept = core, in_reach = Heap<Int>(), used = 0
  for at, block in kept.keys() {
    invariant is_heap(in_reach.items(), is_more_wanted)
    invariant @are_in_reach(in_reach.items(), kept)
    invariant every place, target in @targets.keys() {
      if @piece.has(target)
          and not kept.has(target)
          and any other in kept.keys()[..at] { touches(other, target) } {
        in_reach.items().has(place)
      }
    }

    @add_targets_around(edit in_reach, block, kept)
  }

  while kept.size < @allowance {
    decreases (@allowance - kept.size, in_reach.size + @allowance - used)
    invariant 0 <= used <= @allowance and kept.size <= @allowance
    invariant every done in by_distance.keys()[..used] { kept.has(done) }
    invariant @piece.has_all(kept) and is_connected(kept)
    invariant kept.has(@start)
      and first.size <= kept.size
      and kept.keys()[..first.size] == first.keys()
    invariant @is_grown(kept.keys(), first.size)
    invariant is_heap(in_reach.items(), is_more_wanted)
    invariant @are_in_reach(in_reach.items(), kept)
    invariant @has_all_in_reach(in_reach.items(), kept)

    proof pigeonhole(by_distance.keys()[..used], block => block, kept.keys())
    spec inner = kept
    spec waiting = in_reach.items()
    block = if in_reach.pop(is_more_wanted) is some(place) {
      proof permutation_has_same_items(in_reach.items() + [place], waiting)
      proof @target_is_next(place, waiting, kept)
      @targets.key_at(place)
    } else {
      proof @nearest_is_next(by_distance, used, kept)
      used += 1
      by_distance.key_at(used - 1)
    }

    prove kept.has(block) or @is_next(block, kept.keys())
    if not kept.add(block) { continue }
    prove kept.keys() == inner.keys() + [block]
    proof @grows_by_one(inner, block, kept, first.size)
    @add_targets_around(edit in_reach, block, kept)
    prove @are_in_reach(in_reach.items(), kept)
    prove @has_all_in_reach(in_reach.items(), kept)
  }

  kept
}

fn is_more_wanted(place: Int, other: Int) -> Bool { place < other }

// Adds the place of each target in the piece that touches the block and isn't yet kept.
fn Trim.add_targets_around(self, edit places: Heap<Int>, block: Block, kept: Set<Block>) {
  proved require is_heap(places.items(), is_more_wanted)
  claim is_heap(places.items(), is_more_wanted)
  claim every place: Int {
    places.items().has(place)
      == ((old places).items().has(place)
        or (0 <= place < @targets.size
          and @piece.has(@targets.key_at(place))
          and not kept.has(@targets.key_at(place))
          and touches(block, @targets.key_at(place))))
  }

  around = block.neighbors()
  for at, next in around {
    invariant every place: Int {
      places.items().has(place)
        == ((old places).items().has(place)
          or (0 <= place < @targets.size
            and @piece.has(@targets.key_at(place))
            and not kept.has(@targets.key_at(place))
            and around[..at].has(@targets.key_at(place))))
    }

    place = @targets.position(next) else continue
    if kept.has(next) or not @piece.has(next) { continue }
    places.push(place, is_more_wanted)
  }
}

// Returns the `count` blocks that are fewest steps from `start`, nearest first. Equally near ones
// are in the piece's order.
fn Trim.nearest(self, count: Size) -> Set<Block> {
  proved require is_connected(@piece), @piece.has(@start), 1 <= count <= @piece.size
  claim result.size == count and result.has(@start) and is_connected(result)
  claim @piece.has_all(result)
  claim @is_nearest_first(result)
  claim terminates

  var kept = Set.of([@start]), ring: List<Block> = [@start]
  spec var steps = 0
  while kept.size < count {
    decreases count - kept.size
    invariant 0 <= steps < kept.size <= count
    invariant kept.has(@start) and @piece.has_all(kept) and is_connected(kept)
    invariant @is_nearest_first(kept)
    invariant if kept.size < count { @has_searched(kept, ring, steps) }

    spec inner = kept
    spec last_ring = ring
    ring = @next_ring(kept, ring)
    proof @next_ring_is_further(steps, inner, last_ring, ring)
    proof has_a_way_out(@piece, inner, @start)
    prove ring.size > 0
    added = ring.first_items(count - kept.size)
    add_in_order(edit kept, added)
    proof stays_connected(inner, kept)
    proof @stays_nearest_first(inner, ring, added.size, kept, steps)
    spec steps += 1
  }

  kept
}

// Returns the piece's blocks that touch the ring and aren't yet kept, in the piece's order.
fn Trim.next_ring(self, kept: Set<Block>, ring: [Block]) -> List<Block> {
  claim @is_next_ring(result, kept, ring)
  claim grid.is_in_order_of(result, @piece)

  around = ring.flat_map(block => block.neighbors())
  prove every block in around {
    any other in ring { touches(other, block) }
  }

  prove every other in ring {
    every block in @piece {
      if touches(other, block) { other.neighbors().has(block) and around.has(block) }
    }
  }

  found = Set.of(around.filter(block => @piece.has(block) and not kept.has(block)))
  grid.reordered(found, @piece).keys()
}

// This does what `extend` does, which has no claim about the order of what it adds.
fn add_in_order(edit kept: Set<Block>, blocks: [Block]) {
  proved require every at, block in blocks { not kept.has(block) and not blocks[..at].has(block) }
  claim kept.keys() == (old kept).keys() + blocks
  claim every block: Block {
    kept.has(block) == ((old kept).has(block) or blocks.has(block))
  }

  for at, block in blocks {
    invariant kept.keys() == (old kept).keys() + blocks[..at]

    prove not (old kept).has(block) and not blocks[..at].has(block)
    kept.add(block)
  }
}
