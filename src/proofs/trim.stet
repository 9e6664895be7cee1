part of trim

// The ring has the piece's blocks that are just this many steps away.
spec fn is_ring(ring: [Block], steps: Int, start: Block, piece: Set<Block>) -> Bool {
  every block: Block {
    ring.has(block)
      == (piece.has(block)
        and is_within(steps, block, start, piece)
        and not is_within(steps - 1, block, start, piece))
  }
}

spec fn is_next_ring(next: [Block], piece: Set<Block>, kept: Set<Block>, ring: [Block]) -> Bool {
  every block: Block {
    next.has(block)
      == (piece.has(block) and not kept.has(block) and any other in ring { touches(other, block) })
  }
}

// Only the last ring has to be searched, since the blocks inside it lead nowhere new.
proof fn next_ring_is_further(
  piece: Set<Block>,
  start: Block,
  steps: Int,
  kept: Set<Block>,
  ring: [Block],
  next: [Block],
) {
  require steps >= 0, piece.has_all(kept), stops_at(steps, kept, start, piece)
  require is_ring(ring, steps, start, piece), every block in ring { kept.has(block) }
  require is_next_ring(next, piece, kept, ring)
  claim is_ring(next, steps + 1, start, piece)
  claim every a in kept {
    every b in piece {
      if touches(a, b) { kept.has(b) or next.has(b) }
    }
  }
}

// A smaller part of a connected piece touches some of the rest.
proof fn has_a_way_out(piece: Set<Block>, kept: Set<Block>, start: Block) {
  require is_connected(piece), piece.has(start), kept.has(start), kept.size < piece.size
  claim any a in kept {
    any b in piece { touches(a, b) and not kept.has(b) }
  }

  if piece.keys().all(block => kept.has(block)) {
    pigeonhole(piece.keys(), block => block, kept.keys())
  }
}

// Ground stays connected when it gains only blocks that touch it.
proof fn stays_connected(inner: Set<Block>, outer: Set<Block>) {
  require is_connected(inner), outer.has_all(inner)
  require every block in outer {
    inner.has(block) or any other in inner { touches(other, block) }
  }

  claim is_connected(outer)
}

proof fn sizes_add_up(inner: Set<Block>, added: [Block], outer: Set<Block>) {
  require added.all_distinct(block => block), every block in added { not inner.has(block) }
  require every block: Block { outer.has(block) == (inner.has(block) or added.has(block)) }
  claim outer.size == inner.size + added.size

  pigeonhole(inner.keys() + added, block => block, outer.keys())
  pigeonhole(outer.keys(), block => block, inner.keys() + added)
}

proof fn order_is_ignored(
  steps: Size,
  kept: Set<Block>,
  same: Set<Block>,
  start: Block,
  piece: Set<Block>,
) {
  require stops_at(steps, kept, start, piece),
    every block: Block { same.has(block) == kept.has(block) }
  claim are_nearest(same, start, piece)
}
