// Trims a piece of ground down to its targets, and the blocks that are nearest to one of them.
part routes, proofs/routes, proofs/trim

import ./choice
import ./grid { Block, is_connected, touches }

// The block can be reached from `start` in this many steps or fewer, without leaving the piece.
spec fn is_within(steps: Int, block: Block, start: Block, piece: Set<Block>) -> Bool {
  if steps <= 0 { return steps == 0 and block == start }
  is_within(steps - 1, block, start, piece)
    or (piece.has(block) and any other in piece {
      touches(other, block) and is_within(steps - 1, other, start, piece)
    })
}

// `a` is fewer steps from `start` than `b`, or is as near and listed first.
spec fn is_nearer(a: Block, b: Block, start: Block, piece: Set<Block>) -> Bool {
  any steps: Size {
    is_within(steps, a, start, piece)
      and not is_within(steps - 1, b, start, piece)
      and (not is_within(steps, b, start, piece) or grid.comes_before(piece, a, b))
  }
}

// Targets rank first, most wanted first. The other blocks follow, nearest first.
spec fn outranks(a: Block, b: Block, start: Block, piece: Set<Block>, targets: Set<Block>) -> Bool {
  if targets.has(b) { return grid.comes_before(targets, a, b) }
  targets.has(a) or is_nearer(a, b, start, piece)
}

// These are the piece's best ranked blocks, whether or not they're connected.
spec fn are_best(blocks: Set<Block>, start: Block, piece: Set<Block>, targets: Set<Block>) -> Bool {
  piece.has_all(blocks) and every a in blocks {
    every b in piece { blocks.has(b) or outranks(a, b, start, piece, targets) }
  }
}

spec fn borders(block: Block, ground: [Block]) -> Bool {
  not ground.has(block) and any other in ground { touches(other, block) }
}

// The block is the best that borders what's kept.
spec fn is_next(
  block: Block,
  kept: [Block],
  start: Block,
  piece: Set<Block>,
  targets: Set<Block>,
) -> Bool {
  piece.has(block) and borders(block, kept) and every other in piece {
    if other != block and borders(other, kept) { outranks(block, other, start, piece, targets) }
  }
}

// Each block after the first `from` is the best that borders those before it.
spec fn is_grown(
  order: [Block],
  from: Int,
  start: Block,
  piece: Set<Block>,
  targets: Set<Block>,
) -> Bool {
  every at, block in order {
    at < from or is_next(block, order[..at], start, piece, targets)
  }
}

// The blocks are the start and the routes that fit, and then what grew from those.
spec fn is_routed_and_grown(
  order: Set<Block>,
  start: Block,
  piece: Set<Block>,
  targets: Set<Block>,
) -> Bool {
  any from in 1..=order.size {
    is_routed(order.keys()[..from], order.size, start, piece, targets)
      and is_grown(order.keys(), from, start, piece, targets)
  }
}

// If the best blocks are one piece, these are just those. Otherwise they're routed and grown.
pub spec fn is_right(
  kept: Set<Block>,
  start: Block,
  piece: Set<Block>,
  targets: Set<Block>,
) -> Bool {
  opaque
  (every best: Set<Block> {
    if best.size == kept.size and are_best(best, start, piece, targets) and is_connected(best) {
      best == kept
    }
  })
    and (are_best(kept, start, piece, targets) or any order: Set<Block> {
      order == kept and is_routed_and_grown(order, start, piece, targets)
    })
}

// Of the piece's targets, only the start is more wanted than this one.
spec fn is_second(block: Block, start: Block, piece: Set<Block>, targets: Set<Block>) -> Bool {
  block != start and targets.has(block) and every other in piece {
    other == start or not grid.comes_before(targets, other, block)
  }
}

// Some connected part of the piece has both blocks, and no more than `count` in all.
spec fn can_hold_both(a: Block, b: Block, piece: Set<Block>, count: Int) -> Bool {
  any blocks: Set<Block> {
    blocks.has(a)
      and blocks.has(b)
      and piece.has_all(blocks)
      and is_connected(blocks)
      and blocks.size <= count
  }
}

// The second most wanted target isn't given up if any grant of this size could have held it too.
pub spec fn spares_second(
  kept: Set<Block>,
  start: Block,
  piece: Set<Block>,
  targets: Set<Block>,
) -> Bool {
  opaque
  every block in piece {
    if is_second(block, start, piece, targets) and can_hold_both(start, block, piece, kept.size) {
      kept.has(block)
    }
  }
}

// It follows that a trim with no target but its start keeps just the blocks nearest to that.
pub proof fn keeps_the_nearest(
  kept: Set<Block>,
  start: Block,
  piece: Set<Block>,
  targets: Set<Block>,
) {
  require is_connected(piece), piece.has(start), 1 <= kept.size <= piece.size
  require is_right(kept, start, piece, targets)
  require every block in piece { block == start or not targets.has(block) }
  claim every a in kept {
    every b in piece { kept.has(b) or is_nearer(a, b, start, piece) }
  }

  spec fill = nearest(piece, start, kept.size)
  nearest_are_best(fill, start, piece, targets)
  nearer_than_the_rest(fill, start, piece)
}

// Returns `count` of the piece's blocks, in its order. Targets rank first, and then the blocks that
// are nearest to `start`. If the best blocks aren't one piece, routes join the targets to the start
// while they fit, and the grant grows from there.
pub fn trimmed(piece: Set<Block>, start: Block, targets: Set<Block>, count: Size) -> Set<Block> {
  proved require is_connected(piece), choice.is_start(start, piece, targets)
  proved require 1 <= count <= piece.size
  claim result.size == count and result.has(start) and is_connected(result)
  claim grid.is_in_order_of(result.keys(), piece)
  claim is_right(result, start, piece, targets)
  claim spares_second(result, start, piece, targets)
  claim terminates

  fill = nearest(piece, start, count)
  kept = around_targets(piece, start, targets, fill)
  ordered = grid.reordered(kept, piece)
  proof stays_connected(kept, ordered)
  proof is_right_in_any_order(kept, ordered, start, piece, targets)
  ordered
}

// Returns as many blocks as `fill` has, in the order that they're taken.
fn around_targets(
  piece: Set<Block>,
  start: Block,
  targets: Set<Block>,
  take fill: Set<Block>,
) -> Set<Block> {
  proved require is_connected(piece), choice.is_start(start, piece, targets)
  proved require fill.has(start), piece.has_all(fill), is_nearest_first(fill, start, piece)
  proved require is_connected(fill)
  claim result.size == fill.size and result.has(start)
  claim piece.has_all(result) and is_connected(result)
  claim is_right(result, start, piece, targets)
  claim spares_second(result, start, piece, targets)
  claim terminates

  // If the nearest blocks leave out no target, they're the best, and are known to be one piece.
  if targets.all(target => fill.has(target) or not piece.has(target)) {
    proof nearest_are_best(fill, start, piece, targets)
    proof best_are_right(fill, start, piece, targets)
    return fill
  }

  best = best_ranked(piece, start, targets, fill)
  proof best_has_start(best, start, piece, targets)
  if grid.piece_around(best, start).has_all(best) {
    proof best_are_right(best, start, piece, targets)
    return best
  }

  prove not is_connected(best)
  core = routed(piece, start, targets, fill.size)
  spec routes = core
  kept = grown(core, piece, start, targets, fill)
  prove kept.has_all(routes)
  proof routes_are_right(kept, best, start, piece, targets)
  kept
}

// Returns as many blocks as `fill` has: the piece's targets, and then the first of `fill`.
fn best_ranked(
  piece: Set<Block>,
  start: Block,
  targets: Set<Block>,
  fill: Set<Block>,
) -> Set<Block> {
  proved require piece.has_all(fill), is_nearest_first(fill, start, piece)
  claim result.size == fill.size and are_best(result, start, piece, targets)

  var best = Set<Block>()
  for place, target in targets.keys() {
    invariant best.size <= fill.size
    invariant every block: Block {
      best.has(block) == (piece.has(block) and targets.keys()[..place].has(block))
    }

    if best.size == fill.size { return best }
    if piece.has(target) { best.add(target) }
  }

  for at, block in fill.keys() {
    invariant best.size <= fill.size
    invariant every other: Block {
      best.has(other) == (piece.has(other) and targets.has(other) or fill.keys()[..at].has(other))
    }

    if best.size == fill.size { break }
    best.add(block)
  }

  proof if best.has_all(fill) { pigeonhole(fill.keys(), block => block, best.keys()) }
  proof nearer_than_the_rest(fill, start, piece)
  best
}

// Adds blocks to the core until it has as many as `fill`. Each is the most wanted target that
// touches those before it, or else the next of `fill`.
fn grown(
  take core: Set<Block>,
  piece: Set<Block>,
  start: Block,
  targets: Set<Block>,
  fill: Set<Block>,
) -> Set<Block> {
  proved require core.has(start), piece.has_all(core), is_connected(core), core.size <= fill.size
  proved require piece.has_all(fill), is_nearest_first(fill, start, piece)
  claim result.size == fill.size and piece.has_all(result) and is_connected(result)
  claim result.keys()[..(old core).size] == (old core).keys()
  claim is_grown(result.keys(), (old core).size, start, piece, targets)
  claim terminates

  // `in_reach` has the places in `targets` of those that touch what's kept.
  spec first = core
  var kept = core, in_reach = Heap<Int>(), filled = 0
  for at, block in kept.keys() {
    invariant is_heap(in_reach.items(), is_more_wanted)
    invariant are_in_reach(in_reach.items(), kept, piece, targets)
    invariant every place, target in targets.keys() {
      if piece.has(target)
          and not kept.has(target)
          and any other in kept.keys()[..at] { touches(other, target) } {
        in_reach.items().has(place)
      }
    }

    add_targets_around(edit in_reach, block, kept, piece, targets)
  }

  while kept.size < fill.size {
    decreases (fill.size - kept.size, in_reach.size + fill.size - filled)
    invariant 0 <= filled <= fill.size and kept.size <= fill.size
    invariant every done in fill.keys()[..filled] { kept.has(done) }
    invariant piece.has_all(kept) and is_connected(kept)
    invariant kept.has(start)
      and first.size <= kept.size
      and kept.keys()[..first.size] == first.keys()
    invariant is_grown(kept.keys(), first.size, start, piece, targets)
    invariant is_heap(in_reach.items(), is_more_wanted)
    invariant are_in_reach(in_reach.items(), kept, piece, targets)
    invariant has_all_in_reach(in_reach.items(), kept, piece, targets)

    proof pigeonhole(fill.keys()[..filled], block => block, kept.keys())
    spec inner = kept
    spec waiting = in_reach.items()
    block = if in_reach.pop(is_more_wanted) is some(place) {
      proof permutation_has_same_items(in_reach.items() + [place], waiting)
      proof target_is_next(place, waiting, kept, start, piece, targets)
      targets.key_at(place)
    } else {
      proof fill_is_next(fill, filled, kept, start, piece, targets)
      filled += 1
      fill.key_at(filled - 1)
    }

    prove kept.has(block) or is_next(block, kept.keys(), start, piece, targets)
    if not kept.add(block) { continue }
    prove kept.keys() == inner.keys() + [block]
    proof grows_by_one(inner, block, kept, first.size, start, piece, targets)
    add_targets_around(edit in_reach, block, kept, piece, targets)
    prove are_in_reach(in_reach.items(), kept, piece, targets)
    prove has_all_in_reach(in_reach.items(), kept, piece, targets)
  }

  kept
}

fn is_more_wanted(place: Int, other: Int) -> Bool { place < other }

// Adds the place of each target in the piece that touches the block and isn't yet kept.
fn add_targets_around(
  edit places: Heap<Int>,
  block: Block,
  kept: Set<Block>,
  piece: Set<Block>,
  targets: Set<Block>,
) {
  proved require is_heap(places.items(), is_more_wanted)
  claim is_heap(places.items(), is_more_wanted)
  claim every place: Int {
    places.items().has(place)
      == ((old places).items().has(place)
        or (0 <= place < targets.size
          and piece.has(targets.key_at(place))
          and not kept.has(targets.key_at(place))
          and touches(block, targets.key_at(place))))
  }

  around = block.neighbors()
  for at, next in around {
    invariant every place: Int {
      places.items().has(place)
        == ((old places).items().has(place)
          or (0 <= place < targets.size
            and piece.has(targets.key_at(place))
            and not kept.has(targets.key_at(place))
            and around[..at].has(targets.key_at(place))))
    }

    place = targets.position(next) else continue
    if kept.has(next) or not piece.has(next) { continue }
    places.push(place, is_more_wanted)
  }
}

// Returns the `count` blocks that are fewest steps from `start`, nearest first. Equally near ones
// are in the piece's order.
fn nearest(piece: Set<Block>, start: Block, count: Size) -> Set<Block> {
  proved require is_connected(piece), piece.has(start), 1 <= count <= piece.size
  claim result.size == count and result.has(start) and is_connected(result)
  claim piece.has_all(result)
  claim is_nearest_first(result, start, piece)
  claim terminates

  var kept = Set.of([start]), ring: List<Block> = [start]
  spec var steps = 0
  while kept.size < count {
    decreases count - kept.size
    invariant 0 <= steps < kept.size <= count
    invariant kept.has(start) and piece.has_all(kept) and is_connected(kept)
    invariant is_nearest_first(kept, start, piece)
    invariant if kept.size < count { has_searched(kept, ring, steps, start, piece) }

    spec inner = kept
    spec last_ring = ring
    ring = next_ring(piece, kept, ring)
    proof next_ring_is_further(piece, start, steps, inner, last_ring, ring)
    proof has_a_way_out(piece, inner, start)
    prove ring.size > 0
    added = ring.first_items(count - kept.size)
    add_in_order(edit kept, added)
    proof stays_connected(inner, kept)
    proof stays_nearest_first(inner, ring, added.size, kept, steps, start, piece)
    spec steps += 1
  }

  kept
}

// Returns the piece's blocks that touch the ring and aren't yet kept, in the piece's order.
fn next_ring(piece: Set<Block>, kept: Set<Block>, ring: [Block]) -> List<Block> {
  claim is_next_ring(result, piece, kept, ring)
  claim grid.is_in_order_of(result, piece)

  around = ring.flat_map(block => block.neighbors())
  prove every block in around {
    any other in ring { touches(other, block) }
  }

  prove every other in ring {
    every block in piece {
      if touches(other, block) { other.neighbors().has(block) and around.has(block) }
    }
  }

  found = Set.of(around.filter(block => piece.has(block) and not kept.has(block)))
  grid.reordered(found, piece).keys()
}

// This does what `extend` does, which has no claim about the order of what it adds.
fn add_in_order(edit kept: Set<Block>, blocks: [Block]) {
  proved require every at, block in blocks { not kept.has(block) and not blocks[..at].has(block) }
  claim kept.keys() == (old kept).keys() + blocks

  for at, block in blocks {
    invariant kept.keys() == (old kept).keys() + blocks[..at]

    prove not (old kept).has(block) and not blocks[..at].has(block)
    kept.add(block)
  }
}
