// Grows what's kept to the allowance, each time by the best ranked block that borders it.
part of trim

// The block is the best that borders what's kept.
spec fn Trim.is_next(self, block: Block, kept: [Block]) -> Bool {
  @piece.has(block) and borders(block, kept) and every other in @piece {
    if other != block and borders(other, kept) { @outranks(block, other) }
  }
}

// Each block after the first `from` is the best that borders those before it.
spec fn Trim.is_grown(self, order: [Block], from: Int) -> Bool {
  every at, block in order { at < from or @is_next(block, order[..at]) }
}

// Adds blocks to the core until it reaches the allowance. Each is the most wanted target that
// touches those before it, or else the next of `by_distance`.
fn Trim.grown(self, take core: Set<Block>, by_distance: Set<Block>) -> Set<Block> {
  proved require core.has(@start), @piece.has_all(core), is_connected(core), core.size <= @allowance
  proved require by_distance.size == @allowance, @is_nearest_first(by_distance)
  proved require @piece.has_all(by_distance)
  claim result.size == @allowance and @piece.has_all(result) and is_connected(result)
  claim result.keys()[..(old core).size] == (old core).keys()
  claim @is_grown(result.keys(), (old core).size)
  claim terminates

  // `in_reach` has the places in `targets` of those that touch what's kept.
  spec first = core
  var kept = core, in_reach = Heap<Int>(), used = 0
  for at, block in kept.keys() {
    invariant is_heap(in_reach.items(), is_more_wanted)
    invariant @are_in_reach(in_reach.items(), kept)
    invariant every place, target in @targets.keys() {
      if @piece.has(target)
          and not kept.has(target)
          and any other in kept.keys()[..at] { touches(other, target) } {
        in_reach.items().has(place)
      }
    }

    @add_targets_around(edit in_reach, block, kept)
  }

  while kept.size < @allowance {
    decreases (@allowance - kept.size, in_reach.size + @allowance - used)
    invariant 0 <= used <= @allowance and kept.size <= @allowance
    invariant every done in by_distance.keys()[..used] { kept.has(done) }
    invariant @piece.has_all(kept) and is_connected(kept)
    invariant kept.has(@start)
      and first.size <= kept.size
      and kept.keys()[..first.size] == first.keys()
    invariant @is_grown(kept.keys(), first.size)
    invariant is_heap(in_reach.items(), is_more_wanted)
    invariant @are_in_reach(in_reach.items(), kept)
    invariant @has_all_in_reach(in_reach.items(), kept)

    proof pigeonhole(by_distance.keys()[..used], block => block, kept.keys())
    spec inner = kept
    spec waiting = in_reach.items()
    block = if in_reach.pop(is_more_wanted) is some(place) {
      proof permutation_has_same_items(in_reach.items() + [place], waiting)
      proof @target_is_next(place, waiting, kept)
      @targets.key_at(place)
    } else {
      proof @nearest_is_next(by_distance, used, kept)
      used += 1
      by_distance.key_at(used - 1)
    }

    prove kept.has(block) or @is_next(block, kept.keys())
    if not kept.add(block) { continue }
    prove kept.keys() == inner.keys() + [block]
    proof @grows_by_one(inner, block, kept, first.size)
    @add_targets_around(edit in_reach, block, kept)
    prove @are_in_reach(in_reach.items(), kept)
    prove @has_all_in_reach(in_reach.items(), kept)
  }

  kept
}

fn is_more_wanted(place: Int, other: Int) -> Bool { place < other }

// Adds the place of each target in the piece that touches the block and isn't yet kept.
fn Trim.add_targets_around(self, edit places: Heap<Int>, block: Block, kept: Set<Block>) {
  proved require is_heap(places.items(), is_more_wanted)
  claim is_heap(places.items(), is_more_wanted)
  claim every place: Int {
    places.items().has(place)
      == ((old places).items().has(place)
        or (0 <= place < @targets.size
          and @piece.has(@targets.key_at(place))
          and not kept.has(@targets.key_at(place))
          and touches(block, @targets.key_at(place))))
  }

  around = block.neighbors()
  for at, next in around {
    invariant every place: Int {
      places.items().has(place)
        == ((old places).items().has(place)
          or (0 <= place < @targets.size
            and @piece.has(@targets.key_at(place))
            and not kept.has(@targets.key_at(place))
            and around[..at].has(@targets.key_at(place))))
    }

    place = @targets.position(next) else continue
    if kept.has(next) or not @piece.has(next) { continue }
    places.push(place, is_more_wanted)
  }
}
