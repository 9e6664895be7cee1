// The order in which applications are considered: by filing time, and then by ballot.
part proofs/priority

import ./checks { check_records }
import ./draws { Draw, are_draws_of, draws_by_id }
import ./release { Application, Release }
import ./soundness
import ./ties { check_ties }

// This leaves no choice: a release's applications have just one such order.
pub spec fn is_in_priority_order(applications: [Application], ballots: [List<Text>]) -> Bool {
  every j, later in applications {
    every earlier in applications[..j] { goes_before(earlier, later, ballots) }
  }
}

pub spec fn goes_before(a: Application, b: Application, ballots: [List<Text>]) -> Bool {
  if a.filed_at != b.filed_at { return a.filed_at < b.filed_at }
  if not soundness.is_drawn(b.id, ballots) {
    return soundness.is_drawn(a.id, ballots) or a.id < b.id
  }

  is_listed_before(a.id, b.id, ballots) and not was_drawn_before(b.id, a.id, ballots)
}

// One ballot has both, and has the winner first.
pub spec fn was_drawn_before(winner: Str, loser: Str, ballots: [List<Text>]) -> Bool {
  any ballot in ballots {
    any place, id in ballot { id == loser and ballot[..place].has(winner) }
  }
}

spec fn is_listed_before(first: Str, second: Str, ballots: [List<Text>]) -> Bool {
  was_drawn_before(first, second, ballots) or any at, ballot in ballots {
    ballot.has(second) and soundness.is_drawn(first, ballots[..at])
  }
}

// If they're simultaneous rivals, a ballot put the earlier one first.
pub spec fn respects_ballots(earlier: Application, later: Application, release: Release) -> Bool {
  are_rivals = soundness.overlap(earlier, later, release.terms)
    or soundness.share_a_limit(earlier, later, release)
  if earlier.filed_at == later.filed_at and are_rivals {
    was_drawn_before(earlier.id, later.id, release.ballots)
  }
}

// Fails if the records are faulty, or the order would depend on a ballot that wasn't recorded.
pub fn in_priority_order(release: Release) -> List<Application> {
  claim succeeds == soundness.is_sound(release)
  claim if fails problem { soundness.is_true(problem, release) }
  claim if succeeds { is_permutation(result, release.applications) }
  claim if succeeds { is_in_priority_order(result, release.ballots) }
  claim if succeeds { soundness.has_distinct_ids(result) }
  claim if succeeds {
    every j, later in result {
      every earlier in result[..j] { respects_ballots(earlier, later, release) }
    }
  }

  check_records(release)
  draws = draws_by_id(release.ballots)

  // An application that's in no ballot has no rival, so its place decides nothing. It goes after
  // those that are, by id, so that a report doesn't depend on how the input was listed.
  not_drawn = Draw { ballot: release.ballots.size, place: 0 }
  ordered = release.applications.sorted_by(application => {
    (application.filed_at, draws.get(application.id) else not_drawn, application.id)
  })

  proof permutation_distinct(ordered, release.applications, application => application.id)
  prove every j, later in ordered {
    every earlier in ordered[..j] { goes_before(earlier, later, release.ballots) }
  } by {
    sorting_gives_priority(earlier, later, draws, release.ballots)
  }

  check_ties(release, ordered, draws)
  prove every j, later in ordered {
    every earlier in ordered[..j] { respects_ballots(earlier, later, release) }
  } by {
    prove not soundness.lacks_ballot(earlier, later, release)
    one_ballot_orders_them(earlier, later, release.ballots)
  }

  ordered
}
