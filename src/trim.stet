// Cuts a connected piece down to its allowance of blocks, and keeps it connected.
//
// A trim ranks the piece's blocks: its targets first, and then the rest by their distance from the
// start (ranking.stet). It keeps the best ranked blocks if they're one piece. If they aren't, it
// joins the targets to the start by routes for as long as those fit (routes.stet), and then grows
// what's kept to the allowance (growth.stet).
part ranking, routes, growth, proofs/ranking, proofs/routes, proofs/growth, proofs/trim

import ./choice
import ./grid { Block, is_connected, touches }

// A piece that's to be cut down to `allowance` blocks. Its start is its most wanted target, or else
// its first block. `targets` is the application's whole list, so some may be outside the piece.
pub type Trim { piece: read Set<Block>, start: Block, targets: read Set<Block>, allowance: Size }

spec fn Trim.is_sound(self) -> Bool {
  is_connected(@piece)
    and choice.is_start(@start, @piece, @targets)
    and 1 <= @allowance <= @piece.size
}

spec fn borders(block: Block, ground: [Block]) -> Bool {
  not ground.has(block) and any other in ground { touches(other, block) }
}

// The blocks are the start and the routes that fit, and then what grew from those.
spec fn Trim.is_routed_and_grown(self, order: Set<Block>) -> Bool {
  any from in 1..=order.size {
    @is_routed(order.keys()[..from]) and @is_grown(order.keys(), from)
  }
}

// If the best blocks are one piece, these are just those. Otherwise they're routed and grown.
spec fn Trim.is_right(self, kept: Set<Block>) -> Bool {
  opaque
  any best: Set<Block> {
    best.size == @allowance
      and @are_best(best)
      and if is_connected(best) {
        best == kept
      } else {
        any order: Set<Block> { order == kept and @is_routed_and_grown(order) }
      }
  }
}

// Of the piece's targets, only the start is more wanted than this one.
spec fn Trim.is_second(self, block: Block) -> Bool {
  block != @start and @targets.has(block) and every other in @piece {
    other == @start or not grid.comes_before(@targets, other, block)
  }
}

// Some connected part of the piece has both the start and this block, and is within the allowance.
spec fn Trim.can_join(self, block: Block) -> Bool {
  any blocks: Set<Block> {
    blocks.has(@start)
      and blocks.has(block)
      and @piece.has_all(blocks)
      and is_connected(blocks)
      and blocks.size <= @allowance
  }
}

// The second most wanted target isn't given up if any grant within the allowance could have held it
// too.
spec fn Trim.spares_second(self, kept: Set<Block>) -> Bool {
  opaque
  every block in @piece {
    if @is_second(block) and @can_join(block) { kept.has(block) }
  }
}

// These are the blocks that the rules give, for a trim of the piece to this size.
pub spec fn is_trim_of(kept: Set<Block>, piece: Set<Block>, targets: Set<Block>) -> Bool {
  opaque
  any trim: Trim {
    identical(trim.piece, piece)
      and identical(trim.targets, targets)
      and trim.allowance == kept.size
      and trim.is_sound()
      and kept.has(trim.start)
      and trim.is_right(kept)
      and trim.spares_second(kept)
  }
}

// Returns `allowance` of the piece's blocks, in its order.
pub fn trimmed(piece: Set<Block>, targets: Set<Block>, allowance: Size) -> Set<Block> {
  proved require is_connected(piece), 1 <= allowance <= piece.size
  claim result.size == allowance and is_connected(result)
  claim grid.is_in_order_of(result.keys(), piece)
  claim is_trim_of(result, piece, targets)
  claim terminates

  trim = Trim { piece, start: choice.start_in(piece, targets), targets, allowance }
  kept = trim.kept_blocks()
  ordered = grid.reordered(kept, piece)
  proof stays_connected(kept, ordered)
  proof trim.is_right_in_any_order(kept, ordered)
  ordered
}

// Returns the blocks in the order that they're taken.
fn Trim.kept_blocks(self) -> Set<Block> {
  proved require @is_sound()
  claim result.size == @allowance and result.has(@start)
  claim @piece.has_all(result) and is_connected(result)
  claim @is_right(result) and @spares_second(result)
  claim terminates

  // If the nearest blocks leave out no target, they're the best, and are known to be one piece.
  by_distance = @nearest(@allowance)
  if @targets.all(target => by_distance.has(target) or not @piece.has(target)) {
    proof @nearest_are_best(by_distance)
    proof @best_are_right(by_distance)
    return by_distance
  }

  best = @best_ranked(by_distance)
  proof @best_has_start(best)
  joined = grid.piece_around(best, @start)
  proof pigeonhole(joined.keys(), block => block, best.keys())
  proof if joined.has_all(best) { pigeonhole(best.keys(), block => block, joined.keys()) }
  if joined.size == best.size {
    prove joined.has_all(best)
    proof @best_are_right(best)
    return best
  }

  prove not is_connected(best)
  core = @routed()
  spec routes = core
  kept = @grown(core, by_distance)
  prove kept.has_all(routes)
  proof @routes_are_right(kept, best)
  kept
}

// This does what `extend` does, which has no claim about the order of what it adds.
fn add_in_order(edit kept: Set<Block>, blocks: [Block]) {
  proved require every at, block in blocks { not kept.has(block) and not blocks[..at].has(block) }
  claim kept.keys() == (old kept).keys() + blocks
  claim every block: Block {
    kept.has(block) == ((old kept).has(block) or blocks.has(block))
  }

  for block in blocks { kept.add(block) }
}

// It follows from the rules that a trim with no target but its start keeps just the blocks nearest
// to that.
pub proof fn Trim.keeps_the_nearest(self, kept: Set<Block>) {
  require @is_sound(), @is_right(kept)
  require every block in @piece { block == @start or not @targets.has(block) }
  claim @are_nearest(kept)

  prove every best: Set<Block> {
    if best.size == @allowance and @are_best(best) {
      best.has(@start) and @are_nearest(best) and is_connected(best)
    }
  } by {
    @best_has_start(best)
    @nearest_are_connected(best)
  }

  prove every best: Set<Block> {
    if @are_nearest(best) and best == kept { @are_nearest(kept) }
  }
}
