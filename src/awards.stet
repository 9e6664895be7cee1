// The library's entry point: `award` takes a release, and returns its grants and notices.
import json { Json }
import ./allocation { Allocation, Decision }
import ./faults
import ./grid { Block }
import ./notices { Notice }
import ./release { Release }

pub data Grant { application: Text, company: Text, blocks: Set<Block> }

// Both are in priority order. The notices are listed by company.
pub data Awards is Json { grants: List<Grant>, notices: Map<Text, List<Notice>> }

// It fails, and awards nothing, if the records have a `release.Problem`.
pub fn award(release: Release) -> Awards {
  claim succeeds == faults.is_sound(release)
  claim if fails problem { faults.is_true(problem, release) }

  // The result is the allocation's, so what's claimed of its grants and notices holds here too.
  claim if succeeds {
    identical(result.grants, grants_of(allocation.allocate(release)))
  }

  claim if succeeds {
    identical(result.notices, notices.by_company(allocation.allocate(release)))
  }

  claim if succeeds { are_apart(result.grants) }
  claim if succeeds {
    every grant in result.grants {
      grid.is_connected(grant.blocks)
        and release.terms.min_blocks <= grant.blocks.size <= release.terms.max_blocks
        and not release.terms.excluded.has_any(grant.blocks)
    }
  }

  // A grant lists its blocks in the order that its application gave them.
  claim if succeeds {
    every grant in result.grants {
      any filed in release.applications {
        filed.id == grant.application and grid.is_in_order_of(grant.blocks.keys(), filed.blocks)
      }
    }
  }

  decided = allocation.allocate(release)
  proof allocation.does_no_harm(decided)
  Awards { grants: grants_of(decided), notices: notices.by_company(decided) }
}

fn grants_of(decided: Allocation) -> List<Grant> {
  claim every grant in result {
    any decision in decided.decisions { is_grant_of(grant, decision) }
  }

  claim every decision in decided.decisions {
    if decision.refusal is none {
      any grant in result { is_grant_of(grant, decision) }
    }
  }

  claim are_apart(result)

  var grants = List<Grant>()
  for rank, decision in decided.decisions {
    invariant every grant in grants {
      any done in decided.decisions[..rank] { is_grant_of(grant, done) }
    }

    if decision.refusal is not none { continue }
    application = decision.application
    grants.push(Grant {
      application: application.id,
      company: application.company,
      blocks: decision.remainder,
    })
  }

  grants
}

spec fn are_apart(grants: [Grant]) -> Bool {
  every at, grant in grants {
    every other in grants[..at] {
      every block in grant.blocks { not other.blocks.has(block) }
    }
  }
}

spec fn is_grant_of(grant: Grant, decision: Decision) -> Bool {
  decision.refusal is none
    and grant.application == decision.application.id
    and grant.company == decision.application.company
    and identical(grant.blocks, decision.remainder)
}
