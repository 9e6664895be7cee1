// Checks that a release's records refer to each other properly. Two checks need more than that, and
// come after these: draws.stet finds an id that's drawn twice, and ties.stet a missing ballot.
import time { Timestamp }
import ./problems { Problem }
import ./release { Application, Release }
import ./soundness

pub fn check_records(release: Release) {
  claim succeeds == soundness.is_consistent(release)
  claim if fails problem { soundness.is_true(problem, release) }

  var filing_times = Map<Text, Timestamp>()
  for application in release.applications {
    id = application.id
    if filing_times.has(id) { fail Problem.repeated_id(id) }
    filing_times[id] = application.filed_at

    // If this were allowed, a company could escape its holding limit by a misspelled name.
    if not release.terms.companies.has(application.company) {
      fail Problem.unknown_company(id, application.company)
    }

    check_targets(application)
  }

  for ballot in release.ballots { check_ballot(release, ballot, filing_times) }
}

fn check_targets(application: Application) {
  claim succeeds == soundness.has_sound_targets(application)

  if not application.accept_part and not application.targets.is_empty() {
    fail Problem.targets_without_part(application.id)
  }

  if application.targets.keys().first_where(target => not application.blocks.has(target))
      is some(target) {
    fail Problem.unknown_target(application.id, target)
  }
}

spec fn are_times_of(filing_times: Map<Text, Timestamp>, applications: [Application]) -> Bool {
  (every filed in applications { filing_times.get(filed.id) == filed.filed_at })
    and every id, _ in filing_times {
      any filed in applications { filed.id == id }
    }
}

// A ballot among different filing times means that either it or a time was recorded wrongly.
fn check_ballot(release: Release, ballot: [Text], filing_times: Map<Text, Timestamp>) {
  proved require release.ballots.has(ballot), are_times_of(filing_times, release.applications)
  claim succeeds == soundness.is_of_one_time(ballot, release.applications)
  claim if fails problem { soundness.is_true(problem, release) }

  for id in ballot {
    filed_at = filing_times.get(id) else fail Problem.unknown_in_ballot(id)
    if filing_times.get(ballot[0]) != filed_at { fail Problem.not_simultaneous(ballot[0], id) }
  }
}
