// The library's entry point: `award` takes a release, and returns its grants and notices.
part proofs/awards

import json { Json }
import ./allocation { Allocation, Decision }
import ./grid { Block }
import ./notices { Notice }
import ./priority
import ./release { Release }
import ./soundness

pub data Grant { application: Text, company: Text, blocks: Set<Block> }

// Both are in priority order. The notices are listed by company.
pub data Awards is Json { grants: List<Grant>, notices: Map<Text, List<Notice>> }

// It fails, and awards nothing, if the records have a `Problem`.
pub fn award(release: Release) -> Awards {
  claim never panics
  claim terminates
  claim succeeds == soundness.is_sound(release)
  claim if fails problem { soundness.is_true(problem, release) }

  // An id in a ballot, a grant or a notice can mean only one application.
  claim if succeeds { soundness.has_distinct_ids(release.applications) }

  // The result is the allocation's, so what's claimed of its grants and notices holds here too.
  claim if succeeds {
    identical(result.grants, grants_of(allocation.allocate(release)))
  }

  claim if succeeds {
    identical(result.notices, notices.by_company(allocation.allocate(release)))
  }

  claim if succeeds { are_apart(result.grants) }
  claim if succeeds {
    every grant in result.grants {
      grid.is_connected(grant.blocks)
        and release.terms.min_blocks <= grant.blocks.size <= release.terms.max_blocks
        and not release.terms.excluded.has_any(grant.blocks)
    }
  }

  // A grant lists its blocks in the order that its application gave them.
  claim if succeeds {
    every grant in result.grants {
      any filed in release.applications {
        filed.id == grant.application and grid.is_in_order_of(grant.blocks.keys(), filed.blocks)
      }
    }
  }

  claim if succeeds {
    are_by_priority(result.grants.map(grant => grant.application), release)
  }

  // Every application's company is told about it, once, and no other company is.
  claim if succeeds {
    every filed in release.applications {
      result.notices.get(filed.company) is some(told)
        and any notice in told { notice.application == filed.id }
    }
  }

  claim if succeeds {
    every company, told in result.notices {
      are_own(told, company, release)
        and are_by_priority(told.map(notice => notice.application), release)
    }
  }

  decided = allocation.allocate(release)
  proof allocation.does_no_harm(decided)
  proof selection_keeps_priority(
    decided.decisions,
    release,
    decision => decision.outcome.refusal is none,
  )
  told = notices.by_company(decided)
  proof notices_are_own_and_in_order(told, decided.decisions, release)
  Awards { grants: grants_of(decided), notices: told }
}

fn grants_of(decided: Allocation) -> List<Grant> {
  claim every grant in result {
    any decision in decided.decisions { is_grant_of(grant, decision) }
  }

  claim every decision in decided.decisions {
    if decision.outcome.refusal is none {
      any grant in result { is_grant_of(grant, decision) }
    }
  }

  claim are_apart(result)
  claim result.map(grant => grant.application) == granted_ids(decided.decisions)

  var grants = List<Grant>()
  for rank, decision in decided.decisions {
    invariant every grant in grants {
      any done in decided.decisions[..rank] { is_grant_of(grant, done) }
    }

    invariant grants.map(grant => grant.application) == granted_ids(decided.decisions[..rank])

    if decision.outcome.refusal is not none { continue }
    application = decision.application
    grants.push(Grant {
      application: application.id,
      company: application.company,
      blocks: decision.outcome.granted,
    })
  }

  grants
}

spec fn granted_ids(decisions: [Decision]) -> [Text] {
  decisions
    .filter(decision => decision.outcome.refusal is none)
    .map(decision => decision.application.id)
}

// The ids are of the release's applications, in priority order, and none is repeated.
spec fn are_by_priority(ids: [Text], release: Release) -> Bool {
  every at, later in ids {
    every earlier in ids[..at] {
      earlier != later and any a in release.applications {
        any b in release.applications {
          a.id == earlier and b.id == later and priority.goes_before(a, b, release.ballots)
        }
      }
    }
  }
}

spec fn are_own(told: [Notice], company: Str, release: Release) -> Bool {
  told.size > 0 and every notice in told {
    any filed in release.applications {
      filed.id == notice.application and filed.company == company
    }
  }
}

spec fn are_apart(grants: [Grant]) -> Bool {
  every at, grant in grants {
    every other in grants[..at] {
      every block in grant.blocks { not other.blocks.has(block) }
    }
  }
}

spec fn is_grant_of(grant: Grant, decision: Decision) -> Bool {
  decision.outcome.refusal is none
    and grant.application == decision.application.id
    and grant.company == decision.application.company
    and identical(grant.blocks, decision.outcome.granted)
}
