// Trims a piece of ground down to its targets, and the blocks that are nearest to one of them.
part proofs/trim

import ./choice
import ./grid { Block, is_connected, touches }

// The block can be reached from `start` in this many steps or fewer, without leaving the piece.
spec fn is_within(steps: Int, block: Block, start: Block, piece: Set<Block>) -> Bool {
  if steps <= 0 { return steps == 0 and block == start }
  is_within(steps - 1, block, start, piece)
    or (piece.has(block) and any other in piece {
      touches(other, block) and is_within(steps - 1, other, start, piece)
    })
}

// Of the piece's blocks, all that are nearer than this are kept, and none that are further. At just
// this distance, those that are kept are listed before the rest.
spec fn stops_at(steps: Int, kept: Set<Block>, start: Block, piece: Set<Block>) -> Bool {
  (every block in kept { is_within(steps, block, start, piece) })
    and (every block in piece {
      kept.has(block) or not is_within(steps - 1, block, start, piece)
    })
    and every dropped in piece {
      every block in kept {
        if not kept.has(dropped) and is_within(steps, dropped, start, piece) {
          is_within(steps - 1, block, start, piece) or grid.comes_before(piece, block, dropped)
        }
      }
    }
}

pub spec fn are_nearest(kept: Set<Block>, start: Block, piece: Set<Block>) -> Bool {
  opaque
  any steps: Size { stops_at(steps, kept, start, piece) }
}

// Returns `count` of the piece's blocks, in its order. Targets rank first, and then the blocks that
// are nearest to `start`. The grant grows from there by the best block that touches it, so it's
// always connected, and it's just the best blocks whenever those are.
pub fn trimmed(piece: Set<Block>, start: Block, targets: Set<Block>, count: Size) -> Set<Block> {
  proved require is_connected(piece), choice.is_start(start, piece, targets)
  proved require 1 <= count <= piece.size
  claim result.size == count and result.has(start) and is_connected(result)
  claim grid.is_in_order_of(result.keys(), piece)
  claim terminates

  fill = nearest(piece, start, count)
  if targets.size <= 1 { return grid.reordered(fill, piece) }

  // `in_reach` has the places in `targets` of those that touch what's kept.
  var kept = Set<Block>(), in_reach = Heap<Int>(), filled = 0
  while kept.size < count {
    block = if in_reach.pop((a, b) => a < b) is some(place) {
      targets.key_at(place)
    } else {
      filled += 1
      fill.key_at(filled - 1)
    }

    if not kept.add(block) { continue }
    for next in block.neighbors() {
      place = targets.position(next) else continue
      if piece.has(next) and not kept.has(next) { in_reach.push(place, (a, b) => a < b) }
    }
  }

  grid.reordered(kept, piece)
}

// Returns the `count` blocks that are fewest steps from `start`, nearest first. Equally near ones
// are in the piece's order.
fn nearest(piece: Set<Block>, start: Block, count: Size) -> Set<Block> {
  proved require is_connected(piece), piece.has(start), 1 <= count <= piece.size
  claim result.size == count and result.has(start) and is_connected(result)
  claim piece.has_all(result)
  claim are_nearest(result, start, piece)
  claim terminates

  var kept = Set.of([start]), ring: List<Block> = [start]
  spec var steps = 0
  while kept.size < count {
    decreases count - kept.size
    invariant 0 <= steps < kept.size <= count
    invariant kept.has(start) and piece.has_all(kept) and is_connected(kept)
    invariant stops_at(steps, kept, start, piece)
    invariant if kept.size < count {
      is_ring(ring, steps, start, piece) and every block in ring { kept.has(block) }
    }

    spec inner = kept
    spec last_ring = ring
    ring = next_ring(piece, kept, ring)
    proof next_ring_is_further(piece, start, steps, inner, last_ring, ring)
    proof has_a_way_out(piece, inner, start)
    prove ring.size > 0
    added = ring.first_items(count - kept.size)
    kept.extend(added)
    prove every block: Block { kept.has(block) == (inner.has(block) or added.has(block)) }
    proof sizes_add_up(inner, added, kept)
    proof stays_connected(inner, kept)
    spec steps += 1
  }

  kept
}

// Returns the piece's blocks that touch the ring and aren't yet kept, in the piece's order.
fn next_ring(piece: Set<Block>, kept: Set<Block>, ring: [Block]) -> List<Block> {
  claim is_next_ring(result, piece, kept, ring)
  claim grid.is_in_order_of(result, piece)

  around = ring.flat_map(block => block.neighbors())
  prove every block in around {
    any other in ring { touches(other, block) }
  }

  prove every other in ring {
    every block in piece {
      if touches(other, block) { other.neighbors().has(block) and around.has(block) }
    }
  }

  found = Set.of(around.filter(block => piece.has(block) and not kept.has(block)))
  grid.reordered(found, piece).keys()
}
