// The order in which applications are considered: by filing time, and then by ballot.
import ./grid { Block }
import ./release { Application, Problem, Release, Terms }

// Which ballot an application was in, and where it came.
data Draw { ballot: Size, place: Size }

Draw is Ordered

pub spec fn is_in_priority_order(applications: [Application], ballots: [List<Text>]) -> Bool {
  every j, later in applications {
    every earlier in applications[..j] {
      earlier.filed_at < later.filed_at
        or (earlier.filed_at == later.filed_at
          and not was_drawn_before(later.id, earlier.id, ballots))
    }
  }
}

spec fn was_drawn_before(winner: Str, loser: Str, ballots: [List<Text>]) -> Bool {
  any ballot in ballots {
    any place, id in ballot { id == loser and ballot[..place].has(winner) }
  }
}

// Fails if the records are faulty, or the order would depend on a ballot that wasn't recorded.
pub fn in_priority_order(release: Release) -> List<Application> {
  claim if succeeds { is_permutation(result, release.applications) }
  claim if succeeds { is_in_priority_order(result, release.ballots) }

  release.check()
  draws = draws_by_id(release.ballots)

  // An application that's in no ballot has no rival, so its place decides nothing. It goes after
  // those that are, by id, so that a report doesn't depend on how the input was listed.
  not_drawn = Draw { ballot: release.ballots.size, place: 0 }
  ordered = release.applications.sorted_by(application => {
    (application.filed_at, draws.get(application.id) else not_drawn, application.id)
  })

  check_ties(release.terms, ordered, draws)
  ordered
}

fn draws_by_id(ballots: [List<Text>]) -> Map<Text, Draw> {
  claim if succeeds {
    every ballot, ids in ballots {
      every place, id in ids { result.get(id) == Draw { ballot, place } }
    }
  }

  var draws = Map<Text, Draw>()
  for ballot, ids in ballots {
    for place, id in ids {
      if draws.has(id) { fail Problem.drawn_twice(id) }
      draws[id] = Draw { ballot, place }
    }
  }

  draws
}

// Simultaneous applications need a ballot only if one could cost the other something.
fn check_ties(terms: Terms, ordered: [Application], draws: Map<Text, Draw>) {
  var asked_for = Map<Text, Int>()
  for tied in ordered.chunks_by(application => application.filed_at) {
    for application in tied {
      open_blocks = application.blocks.count(block => not terms.excluded.has(block))
      asked_for.get_or_insert(application.company, 0) += open_blocks
    }

    if tied.size == 1 { continue }
    check_overlaps(terms, tied, draws)
    check_shared_limits(terms, tied, asked_for, draws)
  }
}

fn check_overlaps(terms: Terms, tied: [Application], draws: Map<Text, Draw>) {
  var first_to_ask = Map<Block, Size>()
  for at, application in tied {
    for block in application.blocks {
      if terms.excluded.has(block) { continue }
      first = first_to_ask.get_or_insert(block, at)
      if first != at and not share_a_ballot(tied[first].id, application.id, draws) {
        fail Problem.overlap_needs_ballot(tied[first].id, application.id)
      }
    }
  }
}

// A company's own applications are rivals once it has asked for more than it may hold.
fn check_shared_limits(
  terms: Terms,
  tied: [Application],
  asked_for: Map<Text, Int>,
  draws: Map<Text, Draw>,
) {
  var first_to_ask = Map<Text, Size>()
  for at, application in tied {
    if asked_for[application.company] <= terms.companies[application.company].room() { continue }
    first = first_to_ask.get_or_insert(application.company, at)
    if first != at and not share_a_ballot(tied[first].id, application.id, draws) {
      fail Problem.limit_needs_ballot(tied[first].id, application.id)
    }
  }
}

fn share_a_ballot(first: Str, second: Str, draws: Map<Text, Draw>) -> Bool {
  draws.get(first) is some(a) and draws.get(second) is some(b) and a.ballot == b.ballot
}
