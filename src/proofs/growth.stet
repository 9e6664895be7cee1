part of trim

// Each place is that of a target in the piece which touches what's kept.
spec fn Trim.are_in_reach(self, places: [Int], kept: Set<Block>) -> Bool {
  every place in places {
    0 <= place < @targets.size
      and @piece.has(@targets.key_at(place))
      and any other in kept { touches(other, @targets.key_at(place)) }
  }
}

spec fn Trim.has_all_in_reach(self, places: [Int], kept: Set<Block>) -> Bool {
  every place, target in @targets.keys() {
    if @piece.has(target) and borders(target, kept.keys()) { places.has(place) }
  }
}

proof fn Trim.target_is_next(self, place: Int, places: [Int], kept: Set<Block>) {
  require @are_in_reach(places, kept), @has_all_in_reach(places, kept)
  require places.has(place), every other in places { place <= other }
  claim 0 <= place < @targets.size
  claim kept.has(@targets.key_at(place)) or @is_next(@targets.key_at(place), kept.keys())
}

proof fn Trim.nearest_is_next(self, by_distance: Set<Block>, at: Int, kept: Set<Block>) {
  require 0 <= at < by_distance.size, @piece.has_all(by_distance), @is_nearest_first(by_distance)
  require every done in by_distance.keys()[..at] { kept.has(done) }
  require kept.has(@start), @has_all_in_reach([], kept)
  claim kept.has(by_distance.key_at(at)) or @is_next(by_distance.key_at(at), kept.keys())
}

proof fn Trim.grows_by_one(self, inner: Set<Block>, block: Block, outer: Set<Block>, from: Int) {
  require @is_grown(inner.keys(), from), is_connected(inner)
  require @is_next(block, inner.keys()), outer.keys() == inner.keys() + [block]
  claim @is_grown(outer.keys(), from) and is_connected(outer)

  stays_connected(inner, outer)
}
