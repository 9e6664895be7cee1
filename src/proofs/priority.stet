part of priority

// If `a` sorts no later than `b`, then it has priority.
proof fn sorting_gives_priority(
  a: Application,
  b: Application,
  draws: Map<Text, Draw>,
  ballots: [List<Text>],
) {
  require are_draws_of(draws, ballots), a.id != b.id

  // A lemma's lists have no limit, but their size has to fit in `not_drawn`. No list that Stet code
  // can hold is longer than this.
  require ballots.size <= 1 << 48

  spec not_drawn = Draw { ballot: ballots.size, place: 0 }

  require (a.filed_at, draws.get(a.id) else not_drawn, a.id)
    <= (b.filed_at, draws.get(b.id) else not_drawn, b.id)

  claim goes_before(a, b, ballots)
}

proof fn one_ballot_orders_them(a: Application, b: Application, ballots: [List<Text>]) {
  require goes_before(a, b, ballots), a.id != b.id
  claim if a.filed_at == b.filed_at and soundness.are_in_one_ballot(a.id, b.id, ballots) {
    was_drawn_before(a.id, b.id, ballots)
  }
}
