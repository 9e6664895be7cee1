// The order in which applications are considered: by filing time, and then by ballot.
import time { Timestamp }
import ./faults
import ./grid { Block }
import ./release { Application, Problem, Release, Terms }

// Which ballot an application was in, and where it came.
data Draw { ballot: Size, place: Size }

Draw is Ordered

// This leaves no choice: a release's applications have just one such order.
pub spec fn is_in_priority_order(applications: [Application], ballots: [List<Text>]) -> Bool {
  every j, later in applications {
    every earlier in applications[..j] { goes_before(earlier, later, ballots) }
  }
}

pub spec fn goes_before(a: Application, b: Application, ballots: [List<Text>]) -> Bool {
  if a.filed_at != b.filed_at { return a.filed_at < b.filed_at }
  if not faults.is_drawn(b.id, ballots) { return faults.is_drawn(a.id, ballots) or a.id < b.id }
  is_listed_before(a.id, b.id, ballots) and not was_drawn_before(b.id, a.id, ballots)
}

// One ballot has both, and has the winner first.
pub spec fn was_drawn_before(winner: Str, loser: Str, ballots: [List<Text>]) -> Bool {
  any ballot in ballots {
    any place, id in ballot { id == loser and ballot[..place].has(winner) }
  }
}

spec fn is_listed_before(first: Str, second: Str, ballots: [List<Text>]) -> Bool {
  was_drawn_before(first, second, ballots)
    or any at, ballot in ballots { ballot.has(second) and faults.is_drawn(first, ballots[..at]) }
}

// Fails if the records are faulty, or the order would depend on a ballot that wasn't recorded.
pub fn in_priority_order(release: Release) -> List<Application> {
  claim succeeds == faults.is_sound(release)
  claim if fails problem { faults.is_true(problem, release) }
  claim if succeeds { is_permutation(result, release.applications) }
  claim if succeeds { is_in_priority_order(result, release.ballots) }
  claim if succeeds { faults.has_distinct_ids(result) }

  release.check()
  draws = draws_by_id(release.ballots)

  // An application that's in no ballot has no rival, so its place decides nothing. It goes after
  // those that are, by id, so that a report doesn't depend on how the input was listed.
  not_drawn = Draw { ballot: release.ballots.size, place: 0 }
  ordered = release.applications.sorted_by(application => {
    (application.filed_at, draws.get(application.id) else not_drawn, application.id)
  })

  proof permutation_distinct(ordered, release.applications, application => application.id)
  prove every j, later in ordered {
    every earlier in ordered[..j] { goes_before(earlier, later, release.ballots) }
  } by {
    sorting_gives_priority(earlier, later, draws, release.ballots)
  }

  check_ties(release, ordered, draws)
  ordered
}

proof fn sorting_gives_priority(
  a: Application,
  b: Application,
  draws: Map<Text, Draw>,
  ballots: [List<Text>],
) {
  require are_draws_of(draws, ballots), ballots.size <= 1 << 48, a.id != b.id

  spec not_drawn = Draw { ballot: ballots.size, place: 0 }

  require (a.filed_at, draws.get(a.id) else not_drawn, a.id)
    <= (b.filed_at, draws.get(b.id) else not_drawn, b.id)

  claim goes_before(a, b, ballots)

  prove draws.has(a.id) == faults.is_drawn(a.id, ballots)
  prove draws.has(b.id) == faults.is_drawn(b.id, ballots)
  if a.filed_at == b.filed_at and draws.get(a.id) is some(x) and draws.get(b.id) is some(y) {
    prove ballots[x.ballot][x.place] == a.id and ballots[y.ballot][y.place] == b.id
    prove not was_drawn_before(b.id, a.id, ballots)
    if x.ballot == y.ballot {
      prove ballots[y.ballot][..y.place][x.place] == a.id
      prove was_drawn_before(a.id, b.id, ballots)
    } else {
      prove ballots[..y.ballot][x.ballot].has(a.id)
      prove is_listed_before(a.id, b.id, ballots)
    }
  }
}

// The map has every id that was drawn, with its place, and no others.
spec fn are_draws_of(draws: Map<Text, Draw>, ballots: [List<Text>]) -> Bool {
  are_recorded_in(draws, ballots) and every ballot, ids in ballots {
    every place, id in ids { draws.get(id) == Draw { ballot, place } }
  }
}

spec fn are_recorded_in(draws: Map<Text, Draw>, ballots: [List<Text>]) -> Bool {
  every id, draw in draws {
    ballots.get(draw.ballot) is some(ids) and ids.get(draw.place) == id
  }
}

fn draws_by_id(ballots: [List<Text>]) -> Map<Text, Draw> {
  claim if succeeds { are_draws_of(result, ballots) }
  claim if fails problem {
    problem is :drawn_twice(id) and faults.is_drawn_twice(id, ballots)
  }

  var draws = Map<Text, Draw>()
  for ballot, ids in ballots {
    invariant are_draws_of(draws, ballots[..ballot])

    for place, id in ids {
      invariant are_recorded_in(draws, ballots)
      invariant every _, draw in draws { draw < Draw { ballot, place } }
      invariant every done, drawn in ballots[..ballot] {
        every at, other in drawn { draws.get(other) == Draw { ballot: done, place: at } }
      }

      invariant every at, other in ids[..place] { draws.get(other) == Draw { ballot, place: at } }

      prove if draws.get(id) is some(draw) {
        if draw.ballot == ballot {
          ids[..place][draw.place] == id
        } else {
          ballots[..ballot][draw.ballot].has(id)
        }
      }

      if draws.has(id) { fail Problem.drawn_twice(id) }
      draws[id] = Draw { ballot, place }
    }
  }

  draws
}

// Simultaneous applications need a ballot only if one could cost the other something.
fn check_ties(release: Release, ordered: [Application], draws: Map<Text, Draw>) {
  proved require is_permutation(ordered, release.applications), is_by_time(ordered)
  proved require faults.has_distinct_ids(ordered), are_draws_of(draws, release.ballots)
  claim if succeeds { faults.has_every_ballot(release) }
  claim if fails problem { faults.is_true(problem, release) }

  terms = release.terms
  var asked_for = Map<Text, Int>()
  spec var done = 0
  ties = ordered.chunks_by(application => application.filed_at)
  for at, tied in ties {
    invariant 0 <= done <= ordered.size
    invariant identical(ties[at..], ordered[done..].chunks_by(application => application.filed_at))
    invariant every a in ordered[..done] {
      every b in ordered[done..] { a.filed_at < b.filed_at }
    }

    invariant are_totals_of(asked_for, ordered[..done], terms)
    invariant every a in ordered[..done] {
      every b in ordered { not lacks_ballot(a, b, release) }
    }

    spec end = done + tied.size
    proof first_tie(ordered[done..])
    prove identical(tied, ordered[done..end])
    add_requests(edit asked_for, tied, terms)
    prove identical(ordered[..end], ordered[..done] + tied)
    prove are_totals_of(asked_for, ordered[..end], terms)
    prove every a in ordered[..end] {
      every b in ordered[end..] { a.filed_at < b.filed_at }
    }

    prove every a in tied {
      are_totals_of(
        asked_for,
        release.applications.filter(filed => filed.filed_at <= a.filed_at),
        terms,
      )
    } by {
      totals_ignore_order(asked_for, release, ordered, end, a.filed_at)
    }

    if tied.size > 1 { check_tie(release, tied, asked_for, draws) }
    spec done = end
  }
}

spec fn is_by_time(applications: [Application]) -> Bool {
  every j, later in applications {
    every earlier in applications[..j] { earlier.filed_at <= later.filed_at }
  }
}

proof fn first_tie(rest: [Application]) {
  require is_by_time(rest), rest.size > 0

  spec ties = rest.chunks_by(application => application.filed_at)
  spec end = ties[0].size
  claim identical(ties[0], rest[..end])
  claim identical(ties[1..], rest[end..].chunks_by(application => application.filed_at))
  claim every a in rest[..end] { a.filed_at == rest[0].filed_at }
  claim every b in rest[end..] { b.filed_at > rest[0].filed_at }
}

proof fn totals_ignore_order(
  asked_for: Map<Text, Int>,
  release: Release,
  ordered: [Application],
  end: Int,
  time: Timestamp,
) {
  require is_permutation(ordered, release.applications), 0 <= end <= ordered.size
  require every a in ordered[..end] { a.filed_at <= time }
  require every b in ordered[end..] { b.filed_at > time }
  require are_totals_of(asked_for, ordered[..end], release.terms)

  spec so_far = release.applications.filter(filed => filed.filed_at <= time)
  claim are_totals_of(asked_for, so_far, release.terms)

  prove identical(ordered, ordered[..end] + ordered[end..])
  prove identical(ordered[..end].filter(filed => filed.filed_at <= time), ordered[..end])
  prove ordered[end..].filter(filed => filed.filed_at <= time).size == 0
  prove identical(ordered.filter(filed => filed.filed_at <= time), ordered[..end])
  permutation_filter(ordered, release.applications, filed => filed.filed_at <= time)
  prove is_permutation(ordered[..end], so_far)
}

spec fn lacks_ballot(a: Application, b: Application, release: Release) -> Bool {
  faults.is_undrawn_tie(a, b, release.ballots)
    and (faults.overlap(a, b, release.terms) or faults.share_a_limit(a, b, release))
}

spec fn are_totals_of(
  asked_for: Map<Text, Int>,
  applications: [Application],
  terms: Terms,
) -> Bool {
  every name: Text {
    (asked_for.get(name) else 0) == faults.asked_by(name, applications, terms)
  }
}

fn add_requests(edit asked_for: Map<Text, Int>, tied: [Application], terms: Terms) {
  claim every name: Text {
    (asked_for.get(name) else 0)
      == ((old asked_for).get(name) else 0) + faults.asked_by(name, tied, terms)
  }

  for application in tied {
    open_blocks = application.blocks.count(block => not terms.excluded.has(block))
    asked_for.get_or_insert(application.company, 0) += open_blocks
  }
}

fn check_tie(
  release: Release,
  tied: [Application],
  asked_for: Map<Text, Int>,
  draws: Map<Text, Draw>,
) {
  proved require faults.has_distinct_ids(tied), are_draws_of(draws, release.ballots)
  proved require every a in tied {
    any filed in release.applications { identical(filed, a) }
  }

  proved require every a in tied {
    every b in tied { a.filed_at == b.filed_at }
  }

  proved require every a in tied {
    are_totals_of(
      asked_for,
      release.applications.filter(filed => filed.filed_at <= a.filed_at),
      release.terms,
    )
  }

  claim if succeeds {
    every a in tied {
      every b in tied { not lacks_ballot(a, b, release) }
    }
  }

  claim if fails problem { faults.is_true(problem, release) }

  prove every a in tied {
    every b in tied {
      share_a_ballot(a.id, b.id, draws) == faults.are_in_one_ballot(a.id, b.id, release.ballots)
    }
  }

  prove every a in tied {
    every b in tied {
      faults.share_a_limit(a, b, release)
        == (a.company == b.company and is_over_limit(a.company, asked_for, release.terms))
    }
  }

  check_overlaps(release.terms, tied, draws)
  check_shared_limits(release.terms, tied, asked_for, draws)
}

fn check_overlaps(terms: Terms, tied: [Application], draws: Map<Text, Draw>) {
  claim if succeeds {
    every i, a in tied {
      every j, b in tied {
        if i != j and faults.overlap(a, b, terms) { share_a_ballot(a.id, b.id, draws) }
      }
    }
  }

  claim if fails problem {
    problem is :overlap_needs_ballot(first, second) and any j, b in tied {
      any a in tied[..j] {
        a.id == first
          and b.id == second
          and faults.overlap(a, b, terms)
          and not share_a_ballot(a.id, b.id, draws)
      }
    }
  }

  var first_to_ask = Map<Block, Size>()
  for at, application in tied {
    invariant every block, first in first_to_ask { first < at and tied[first].blocks.has(block) }
    invariant every i, a in tied[..at] {
      every block in a.blocks {
        terms.excluded.has(block) or is_drawn_with(first_to_ask.get(block), i, tied, draws)
      }
    }

    for block in application.blocks {
      invariant every asked, first in first_to_ask { first <= at and tied[first].blocks.has(asked) }
      invariant every i, a in tied[..at] {
        every asked in a.blocks {
          terms.excluded.has(asked) or is_drawn_with(first_to_ask.get(asked), i, tied, draws)
        }
      }

      invariant every asked in application.blocks {
        _rest.has(asked)
          or terms.excluded.has(asked)
          or is_drawn_with(first_to_ask.get(asked), at, tied, draws)
      }

      if terms.excluded.has(block) { continue }
      first = first_to_ask.get_or_insert(block, at)
      if first != at and not share_a_ballot(tied[first].id, application.id, draws) {
        fail Problem.overlap_needs_ballot(tied[first].id, application.id)
      }
    }
  }
}

// The application at this position was the first to ask, or is in a ballot with the one that was.
spec fn is_drawn_with(
  first_to_ask: Size?,
  at: Int,
  tied: [Application],
  draws: Map<Text, Draw>,
) -> Bool {
  first_to_ask is some(first)
    and (first == at
      or (tied.get(first) is some(a)
        and tied.get(at) is some(b)
        and share_a_ballot(a.id, b.id, draws)))
}

spec fn is_over_limit(name: Str, asked_for: Map<Text, Int>, terms: Terms) -> Bool {
  terms.companies.get(name) is some(company)
    and company.already_held + (asked_for.get(name) else 0) > company.holding_limit
}

// A company's own applications are rivals once it has asked for more than it may hold.
fn check_shared_limits(
  terms: Terms,
  tied: [Application],
  asked_for: Map<Text, Int>,
  draws: Map<Text, Draw>,
) {
  claim if succeeds {
    every i, a in tied {
      every j, b in tied {
        if i != j and a.company == b.company and is_over_limit(a.company, asked_for, terms) {
          share_a_ballot(a.id, b.id, draws)
        }
      }
    }
  }

  claim if fails problem {
    problem is :limit_needs_ballot(first, second) and any j, b in tied {
      any a in tied[..j] {
        a.id == first
          and b.id == second
          and a.company == b.company
          and is_over_limit(a.company, asked_for, terms)
          and not share_a_ballot(a.id, b.id, draws)
      }
    }
  }

  var first_to_ask = Map<Text, Size>()
  for at, application in tied {
    invariant every name, first in first_to_ask { first < at and tied[first].company == name }
    invariant every i, a in tied[..at] {
      if is_over_limit(a.company, asked_for, terms) {
        is_drawn_with(first_to_ask.get(a.company), i, tied, draws)
      }
    }

    if asked_for[application.company] <= terms.companies[application.company].room() { continue }
    first = first_to_ask.get_or_insert(application.company, at)
    if first != at and not share_a_ballot(tied[first].id, application.id, draws) {
      fail Problem.limit_needs_ballot(tied[first].id, application.id)
    }
  }
}

fn share_a_ballot(first: Str, second: Str, draws: Map<Text, Draw>) -> Bool {
  draws.get(first) is some(a) and draws.get(second) is some(b) and a.ballot == b.ballot
}
