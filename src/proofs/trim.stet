part of trim

// A smaller part of a connected piece touches some of the rest.
proof fn has_a_way_out(piece: Set<Block>, kept: Set<Block>, start: Block) {
  require is_connected(piece), piece.has(start), kept.has(start), kept.size < piece.size
  claim any a in kept {
    any b in piece { touches(a, b) and not kept.has(b) }
  }

  if piece.keys().all(block => kept.has(block)) {
    pigeonhole(piece.keys(), block => block, kept.keys())
  }
}

// Ground stays connected when it gains only blocks that touch it.
proof fn stays_connected(inner: Set<Block>, outer: Set<Block>) {
  require is_connected(inner), outer.has_all(inner)
  require every block in outer {
    inner.has(block) or any other in inner { touches(other, block) }
  }

  claim is_connected(outer)
}

proof fn Trim.best_are_right(self, kept: Set<Block>) {
  require kept.size == @allowance, @are_best(kept), is_connected(kept)
  claim @is_right(kept)
  claim @spares_second(kept)

  prove if kept.size >= 2 { kept.key_at(0) != @start or kept.key_at(1) != @start }
}

proof fn Trim.routes_are_right(self, kept: Set<Block>, best: Set<Block>) {
  require best.size == @allowance, @are_best(best), not is_connected(best)
  require @is_routed_and_grown(kept)
  claim @is_right(kept)
}

proof fn Trim.is_right_in_any_order(self, order: Set<Block>, kept: Set<Block>) {
  require @is_right(order), @spares_second(order)
  require kept.size == order.size, every block: Block { kept.has(block) == order.has(block) }
  claim @is_right(kept) and @spares_second(kept)

  prove order == kept
}
