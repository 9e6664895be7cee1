part of allocation

// An application is refused or cut for the holding limit only if its company had asked for more
// than it may hold.
proof fn held_to_limit_means_over_asked(allocation: Allocation, release: Release, rank: Int) {
  spec considered = allocation.decisions.map(decision => decision.application)

  require identical(allocation.terms, release.terms),
    is_permutation(considered, release.applications)
  require 0 <= rank < allocation.decisions.size
  require allocation.decisions[rank].outcome.is_held_to_limit()

  spec own = allocation.decisions[rank].application
  claim soundness.share_a_limit(own, own, release)

  spec terms = release.terms
  spec name = own.company
  prove follows_the_rules(terms, allocation.decisions[..rank], allocation.decisions[rank])
  granted_at_most_asked(name, allocation.decisions[..rank], terms)
  prove identical(
    allocation.decisions[..rank].map(decision => decision.application),
    considered[..rank],
  )
  prove identical(considered[..rank + 1], considered[..rank] + [own])
  asked_so_far(name, considered, rank + 1, own.filed_at, release)
}

proof fn granted_at_most_asked(name: Str, decisions: [Decision], terms: Terms) {
  require every decision in decisions {
    decision.outcome.granted.size
      <= decision.application.blocks.count(block => not terms.excluded.has(block))
  }

  claim granted_to(name, decisions)
    <= soundness.asked_by(name, decisions.map(decision => decision.application), terms)
}

// What's asked for up to some point in the queue is at most what was asked for by that time.
proof fn asked_so_far(
  name: Str,
  ordered: [Application],
  end: Int,
  time: Timestamp,
  release: Release,
) {
  require is_permutation(ordered, release.applications), 0 <= end <= ordered.size
  require every filed in ordered[..end] { filed.filed_at <= time }

  spec so_far = release.applications.filter(filed => filed.filed_at <= time)
  claim soundness.asked_by(name, ordered[..end], release.terms)
    <= soundness.asked_by(name, so_far, release.terms)

  spec rest = ordered[end..].filter(filed => filed.filed_at <= time)
  prove is_permutation(ordered[..end] + rest, so_far)
}

// A company that asked for too much has its ties in a ballot, and that ballot set their order.
proof fn limits_are_drawn_for(allocation: Allocation, release: Release) {
  spec considered = allocation.decisions.map(decision => decision.application)

  require identical(allocation.terms, release.terms), allocation.ballots == release.ballots
  require is_permutation(considered, release.applications)
  require every j, later in considered {
    every earlier in considered[..j] { priority.respects_ballots(earlier, later, release) }
  }

  claim limits_follow_ballots(allocation)

  prove every rank, later in allocation.decisions {
    if later.outcome.is_held_to_limit() {
      soundness.share_a_limit(later.application, later.application, release)
    }
  } by {
    held_to_limit_means_over_asked(allocation, release, rank)
  }
}
