// Trims a piece of ground down to the blocks that are nearest to one of them.
import ./grid { Block, is_connected }

// Returns the `count` blocks that are fewest steps from `start`, in the piece's order. Among
// equally near ones, it keeps those that the piece lists first.
pub fn nearest(piece: Set<Block>, start: Block, count: Size) -> Set<Block> {
  var kept = Set.of([start]), ring: List<Block> = [start]
  while kept.size < count {
    ring = next_ring(piece, kept, ring)
    kept.extend(ring.first_items(count - kept.size))
  }

  grid.reordered(kept, piece)
}

// Returns the piece's blocks that touch the ring and aren't yet kept, in the piece's order.
fn next_ring(piece: Set<Block>, kept: Set<Block>, ring: [Block]) -> List<Block> {
  around = ring.flat_map(block => block.neighbors())
  found = Set.of(around.filter(block => piece.has(block) and not kept.has(block)))
  grid.reordered(found, piece).keys()
}
