part of awards

// Any selection of the decisions is in priority order, as all of them are.
proof fn selection_keeps_priority(
  decisions: [Decision],
  release: Release,
  is_kept: fn(Decision) -> Bool,
) {
  spec considered = decisions.map(decision => decision.application)

  require is_permutation(considered, release.applications),
    soundness.has_distinct_ids(release.applications)
  require priority.is_in_priority_order(considered, release.ballots)

  claim are_by_priority(decisions.filter(is_kept).map(decision => decision.application.id), release)

  spec kept = decisions.filter(is_kept)
  prove every at, later in decisions {
    every earlier in decisions[..at] {
      earlier.application.id != later.application.id
        and priority.goes_before(earlier.application, later.application, release.ballots)
    }
  }

  prove every decision in kept {
    any filed in release.applications { identical(filed, decision.application) }
  }
}

proof fn notices_are_own_and_in_order(
  told: Map<Text, List<Notice>>,
  decisions: [Decision],
  release: Release,
) {
  spec considered = decisions.map(decision => decision.application)

  require is_permutation(considered, release.applications),
    soundness.has_distinct_ids(release.applications)
  require priority.is_in_priority_order(considered, release.ballots)
  require notices.are_addressed_rightly(told, decisions)

  claim every company, own in told { are_own(own, company, release) }
  claim every company, own in told {
    are_by_priority(own.map(notice => notice.application), release)
  } by {
    selection_keeps_priority(
      decisions,
      release,
      decision => decision.application.company == company,
    )
  }
}
