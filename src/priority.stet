// The order in which applications are considered: by filing time, and then by ballot.
import ./faults
import ./grid { Block }
import ./release { Application, Problem, Release, Terms }

// Which ballot an application was in, and where it came.
data Draw { ballot: Size, place: Size }

Draw is Ordered

// This leaves no choice: a release's applications have just one such order.
pub spec fn is_in_priority_order(applications: [Application], ballots: [List<Text>]) -> Bool {
  every j, later in applications {
    every earlier in applications[..j] { goes_before(earlier, later, ballots) }
  }
}

pub spec fn goes_before(a: Application, b: Application, ballots: [List<Text>]) -> Bool {
  if a.filed_at != b.filed_at { return a.filed_at < b.filed_at }
  if not faults.is_drawn(b.id, ballots) { return faults.is_drawn(a.id, ballots) or a.id < b.id }
  is_listed_before(a.id, b.id, ballots) and not was_drawn_before(b.id, a.id, ballots)
}

// One ballot has both, and has the winner first.
pub spec fn was_drawn_before(winner: Str, loser: Str, ballots: [List<Text>]) -> Bool {
  any ballot in ballots {
    any place, id in ballot { id == loser and ballot[..place].has(winner) }
  }
}

spec fn is_listed_before(first: Str, second: Str, ballots: [List<Text>]) -> Bool {
  was_drawn_before(first, second, ballots)
    or any at, ballot in ballots { ballot.has(second) and faults.is_drawn(first, ballots[..at]) }
}

// Fails if the records are faulty, or the order would depend on a ballot that wasn't recorded.
pub fn in_priority_order(release: Release) -> List<Application> {
  claim if succeeds { is_permutation(result, release.applications) }
  claim if succeeds { is_in_priority_order(result, release.ballots) }
  claim if succeeds { faults.has_distinct_ids(result) }

  release.check()
  draws = draws_by_id(release.ballots)

  // An application that's in no ballot has no rival, so its place decides nothing. It goes after
  // those that are, by id, so that a report doesn't depend on how the input was listed.
  not_drawn = Draw { ballot: release.ballots.size, place: 0 }
  ordered = release.applications.sorted_by(application => {
    (application.filed_at, draws.get(application.id) else not_drawn, application.id)
  })

  proof permutation_distinct(ordered, release.applications, application => application.id)
  prove every j, later in ordered {
    every earlier in ordered[..j] { goes_before(earlier, later, release.ballots) }
  } by {
    sorting_gives_priority(earlier, later, draws, release.ballots)
  }

  check_ties(release.terms, ordered, draws)
  ordered
}

proof fn sorting_gives_priority(
  a: Application,
  b: Application,
  draws: Map<Text, Draw>,
  ballots: [List<Text>],
) {
  require are_draws_of(draws, ballots), ballots.size <= 1 << 48, a.id != b.id

  spec not_drawn = Draw { ballot: ballots.size, place: 0 }

  require (a.filed_at, draws.get(a.id) else not_drawn, a.id)
    <= (b.filed_at, draws.get(b.id) else not_drawn, b.id)

  claim goes_before(a, b, ballots)

  prove draws.has(a.id) == faults.is_drawn(a.id, ballots)
  prove draws.has(b.id) == faults.is_drawn(b.id, ballots)
  if a.filed_at == b.filed_at and draws.get(a.id) is some(x) and draws.get(b.id) is some(y) {
    prove ballots[x.ballot][x.place] == a.id and ballots[y.ballot][y.place] == b.id
    prove not was_drawn_before(b.id, a.id, ballots)
    if x.ballot == y.ballot {
      prove ballots[y.ballot][..y.place][x.place] == a.id
      prove was_drawn_before(a.id, b.id, ballots)
    } else {
      prove ballots[..y.ballot][x.ballot].has(a.id)
      prove is_listed_before(a.id, b.id, ballots)
    }
  }
}

// The map has every id that was drawn, with its place, and no others.
spec fn are_draws_of(draws: Map<Text, Draw>, ballots: [List<Text>]) -> Bool {
  are_recorded_in(draws, ballots) and every ballot, ids in ballots {
    every place, id in ids { draws.get(id) == Draw { ballot, place } }
  }
}

spec fn are_recorded_in(draws: Map<Text, Draw>, ballots: [List<Text>]) -> Bool {
  every id, draw in draws {
    ballots.get(draw.ballot) is some(ids) and ids.get(draw.place) == id
  }
}

fn draws_by_id(ballots: [List<Text>]) -> Map<Text, Draw> {
  claim if succeeds { are_draws_of(result, ballots) }
  claim if fails problem {
    problem is :drawn_twice(id) and faults.is_drawn_twice(id, ballots)
  }

  var draws = Map<Text, Draw>()
  for ballot, ids in ballots {
    invariant are_draws_of(draws, ballots[..ballot])

    for place, id in ids {
      invariant are_recorded_in(draws, ballots)
      invariant every _, draw in draws { draw < Draw { ballot, place } }
      invariant every done, drawn in ballots[..ballot] {
        every at, other in drawn { draws.get(other) == Draw { ballot: done, place: at } }
      }

      invariant every at, other in ids[..place] { draws.get(other) == Draw { ballot, place: at } }

      prove if draws.get(id) is some(draw) {
        if draw.ballot == ballot {
          ids[..place][draw.place] == id
        } else {
          ballots[..ballot][draw.ballot].has(id)
        }
      }

      if draws.has(id) { fail Problem.drawn_twice(id) }
      draws[id] = Draw { ballot, place }
    }
  }

  draws
}

// Simultaneous applications need a ballot only if one could cost the other something.
fn check_ties(terms: Terms, ordered: [Application], draws: Map<Text, Draw>) {
  var asked_for = Map<Text, Int>()
  for tied in ordered.chunks_by(application => application.filed_at) {
    for application in tied {
      open_blocks = application.blocks.count(block => not terms.excluded.has(block))
      asked_for.get_or_insert(application.company, 0) += open_blocks
    }

    if tied.size == 1 { continue }
    check_overlaps(terms, tied, draws)
    check_shared_limits(terms, tied, asked_for, draws)
  }
}

fn check_overlaps(terms: Terms, tied: [Application], draws: Map<Text, Draw>) {
  var first_to_ask = Map<Block, Size>()
  for at, application in tied {
    for block in application.blocks {
      if terms.excluded.has(block) { continue }
      first = first_to_ask.get_or_insert(block, at)
      if first != at and not share_a_ballot(tied[first].id, application.id, draws) {
        fail Problem.overlap_needs_ballot(tied[first].id, application.id)
      }
    }
  }
}

// A company's own applications are rivals once it has asked for more than it may hold.
fn check_shared_limits(
  terms: Terms,
  tied: [Application],
  asked_for: Map<Text, Int>,
  draws: Map<Text, Draw>,
) {
  var first_to_ask = Map<Text, Size>()
  for at, application in tied {
    if asked_for[application.company] <= terms.companies[application.company].room() { continue }
    first = first_to_ask.get_or_insert(application.company, at)
    if first != at and not share_a_ballot(tied[first].id, application.id, draws) {
      fail Problem.limit_needs_ballot(tied[first].id, application.id)
    }
  }
}

fn share_a_ballot(first: Str, second: Str, draws: Map<Text, Draw>) -> Bool {
  draws.get(first) is some(a) and draws.get(second) is some(b) and a.ballot == b.ballot
}
