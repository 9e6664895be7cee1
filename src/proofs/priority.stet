part of priority

// If `a` sorts no later than `b`, then it has priority.
proof fn sorting_gives_priority(
  a: Application,
  b: Application,
  draws: Map<Text, Draw>,
  ballots: [List<Text>],
) {
  require are_draws_of(draws, ballots), ballots.size <= 1 << 48, a.id != b.id

  spec not_drawn = Draw { ballot: ballots.size, place: 0 }

  require (a.filed_at, draws.get(a.id) else not_drawn, a.id)
    <= (b.filed_at, draws.get(b.id) else not_drawn, b.id)

  claim goes_before(a, b, ballots)

  prove draws.has(a.id) == faults.is_drawn(a.id, ballots)
  prove draws.has(b.id) == faults.is_drawn(b.id, ballots)
  if a.filed_at == b.filed_at and draws.get(a.id) is some(x) and draws.get(b.id) is some(y) {
    prove ballots[x.ballot][x.place] == a.id and ballots[y.ballot][y.place] == b.id
    prove not was_drawn_before(b.id, a.id, ballots)
    if x.ballot == y.ballot {
      prove ballots[y.ballot][..y.place][x.place] == a.id
      prove was_drawn_before(a.id, b.id, ballots)
    } else {
      prove ballots[..y.ballot][x.ballot].has(a.id)
      prove is_listed_before(a.id, b.id, ballots)
    }
  }
}

proof fn one_ballot_orders_them(a: Application, b: Application, ballots: [List<Text>]) {
  require goes_before(a, b, ballots), a.id != b.id
  claim if a.filed_at == b.filed_at and faults.are_in_one_ballot(a.id, b.id, ballots) {
    was_drawn_before(a.id, b.id, ballots)
  }
}
