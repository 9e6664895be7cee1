// Awards a release's blocks, one application at a time.
part proofs/allocation

import time { Timestamp }
import ./grid { Block, is_connected }
import ./outcomes { Outcome }
import ./priority
import ./release { Application, Release, Terms }
import ./soundness
import ./verdict { Holding }

// The remainder is the ground that was still open to the application when its turn came, and the
// holding is where its company stood then. Whatever the outcome doesn't grant of the remainder is
// left for later applicants.
pub data Decision {
  application: Application,
  remainder: ProofOnly<Set<Block>>,
  holding: ProofOnly<Holding>,
  outcome: Outcome,
}

pub spec fn Decision.grants(self, block: Block) -> Bool { @outcome.granted.has(block) }

// The decisions are in priority order, and a decision's position is called its rank.
pub type Allocation {
  pub readonly terms: Terms,
  pub readonly ballots: ProofOnly<List<List<Text>>>,
  pub readonly decisions: List<Decision> = [],
  grant_ranks: Map<Block, Size> = Map(),
  granted_by_company: Map<Text, Size> = Map(),
}
  claim every rank, decision in @decisions {
    follows_the_rules(@terms, @decisions[..rank], decision)
  }
  claim every rank, later in @decisions {
    every earlier in @decisions[..rank] {
      may_precede(earlier.application, later.application, @terms, @ballots)
    }
  }

  // This links what a company is granted to what it asked for.
  claim every decision in @decisions {
    decision.remainder.size
      <= decision.application.blocks.count(block => not @terms.excluded.has(block))
  }

  // The two maps only repeat what the decisions say.
  claim every block, rank in @grant_ranks {
    rank < @decisions.size and @decisions[rank].grants(block)
  }
  claim every rank, decision in @decisions {
    every block in decision.outcome.granted { @grant_ranks.get(block) == rank }
  }
  claim every name: Text {
    (@granted_by_company.get(name) else 0) == granted_to(name, @decisions)
  }

  // No grant takes a company over its limit.
  claim every name, company in @terms.companies {
    granted_to(name, @decisions) <= max(company.holding_limit - company.already_held, 0)
  }

spec fn may_precede(a: Application, b: Application, terms: Terms, ballots: [List<Text>]) -> Bool {
  a.id != b.id
    and a.filed_at <= b.filed_at
    and if a.filed_at == b.filed_at and soundness.overlap(a, b, terms) {
      priority.was_drawn_before(a.id, b.id, ballots)
    }
}

spec fn limits_follow_ballots(allocation: Allocation) -> Bool {
  every rank, later in allocation.decisions {
    every earlier in allocation.decisions[..rank] {
      if later.outcome.is_held_to_limit()
          and earlier.application.company == later.application.company
          and earlier.application.filed_at == later.application.filed_at {
        priority.was_drawn_before(earlier.application.id, later.application.id, allocation.ballots)
      }
    }
  }
}

spec fn granted_to(company: Str, decisions: [Decision]) -> Int {
  decisions.sum(decision => {
    if decision.application.company == company { decision.outcome.granted.size } else { 0 }
  })
}

spec fn follows_the_rules(terms: Terms, earlier: [Decision], decision: Decision) -> Bool {
  Decision { application, outcome, .. } = decision
  remainder = decision.remainder
  holding = decision.holding
  has_the_open_ground(terms, earlier, decision)
    and has_the_true_holding(terms, earlier, decision)
    and outcomes.is_right(outcome, terms, application, remainder, holding)
    and outcomes.is_lawful(outcome, terms, remainder, holding)
    and grid.is_in_order_of(remainder.keys(), application.blocks)
    and outcomes.is_in_order_of(outcome, application.blocks)
    and (if outcome.is_held_to_limit() { holding.held + remainder.size > holding.limit })
    and if application.accept_part {
      outcome.refusal is none or not outcomes.has_a_lawful_part(remainder, terms, holding)
    } else {
      outcome.cuts.size == 0
    }
}

spec fn has_the_open_ground(terms: Terms, earlier: [Decision], decision: Decision) -> Bool {
  every block: Block {
    decision.remainder.has(block)
      == (decision.application.blocks.has(block)
        and not terms.excluded.has(block)
        and every other in earlier { not other.grants(block) })
  }
}

spec fn has_the_true_holding(terms: Terms, earlier: [Decision], decision: Decision) -> Bool {
  name = decision.application.company
  company = terms.companies.get(name) else return false
  decision.holding.held == company.already_held + granted_to(name, earlier)
    and decision.holding.limit == company.holding_limit
}

// Decides every application. It fails, and awards nothing, if the records have a `Problem`.
pub fn allocate(release: Release) -> Allocation {
  claim succeeds == soundness.is_sound(release)
  claim if fails problem { soundness.is_true(problem, release) }
  claim if succeeds {
    considered = result.decisions.map(decision => decision.application)
    identical(result.terms, release.terms)
      and result.ballots == release.ballots
      and is_permutation(considered, release.applications)
      and priority.is_in_priority_order(considered, release.ballots)
  }

  // Only a ballot puts an application that's refused or cut for a holding limit behind its
  // company's simultaneous one.
  claim if succeeds { limits_follow_ballots(result) }

  ordered = priority.in_priority_order(release)
  proof permutation_has_same_items(ordered, release.applications)
  var allocation = Allocation { terms: release.terms, ballots: proof_only(release.ballots) }
  for rank, application in ordered {
    invariant identical(allocation.decisions.map(decision => decision.application), ordered[..rank])
    invariant identical(allocation.terms, release.terms) and allocation.ballots == release.ballots

    // The prover can do without these, but takes several times as long.
    prove release.terms.companies.has(application.company)
    prove every earlier in ordered[..rank] {
      may_precede(earlier, application, release.terms, release.ballots)
    }

    allocation.decide(application)
  }

  proof limits_are_drawn_for(allocation, release)
  allocation
}

fn Allocation.decide(edit self, application: Application) {
  proved require @terms.companies.has(application.company)
  proved require every earlier in @decisions {
    may_precede(earlier.application, application, @terms, @ballots)
  }

  claim identical(@terms, old @terms) and @ballots == old @ballots
  claim identical(
    @decisions.map(decision => decision.application),
    (old @decisions).map(decision => decision.application) + [application],
  )

  remainder = application.blocks.filter(
    block => not @terms.excluded.has(block) and not @grant_ranks.has(block)
  )
  prove remainder.size == application.blocks.keys()
    .count(block => not @terms.excluded.has(block) and not @grant_ranks.has(block))
  prove remainder.size <= application.blocks.count(block => not @terms.excluded.has(block))
  company = @terms.companies[application.company]
  granted = @granted_by_company.get(application.company) else 0
  holding = Holding { held: company.already_held + granted, limit: company.holding_limit }
  decision = Decision {
    application,
    remainder: proof_only(remainder),
    holding: proof_only(holding),
    outcome: outcomes.outcome_for(@terms, application, remainder, holding),
  }

  proof outcomes.order_carries_over(decision.outcome, decision.remainder, application.blocks)
  prove follows_the_rules(@terms, @decisions, decision)
  if decision.outcome.refusal is none {
    record_grant(edit @grant_ranks, decision.outcome.granted, @decisions.size)
    @granted_by_company[application.company] = granted + decision.outcome.granted.size
  }

  spec earlier = @decisions
  @decisions.push(decision)
  prove every rank in 0..earlier.size + 1 { identical(@decisions[..rank], earlier[..rank]) }
}

fn record_grant(edit grant_ranks: Map<Block, Size>, blocks: Set<Block>, rank: Size) {
  claim every block: Block {
    grant_ranks.get(block)
      == if blocks.has(block) { some(rank) } else { (old grant_ranks).get(block) }
  }

  for block in blocks { grant_ranks[block] = rank }
}

// Returns the rank of the decision that granted the block, or none if nobody got it.
pub fn Allocation.rank_of_grant(self, block: Block) -> Size? {
  claim if result is some(rank) { rank < @decisions.size }
  claim every rank, decision in @decisions { decision.grants(block) == (result == rank) }

  @grant_ranks.get(block)
}

// What the rules are there to prevent. This holds for every Allocation.
pub proof fn does_no_harm(allocation: Allocation) {
  // No block is granted twice.
  claim every rank, decision in allocation.decisions {
    every other in allocation.decisions[..rank] {
      every block: Block { not (decision.grants(block) and other.grants(block)) }
    }
  }

  // A grant is one piece of a permitted size, which was applied for and has no excluded land.
  claim every decision in allocation.decisions {
    granted = decision.outcome.granted
    if decision.outcome.refusal is none {
      is_connected(granted)
        and allocation.terms.min_blocks <= granted.size <= allocation.terms.max_blocks
        and decision.application.blocks.has_all(granted)
        and not allocation.terms.excluded.has_any(granted)
    } else {
      granted.size == 0
    }
  }

  // Of two simultaneous applicants for a block, one is offered it first only by winning a ballot.
  claim every rank, later in allocation.decisions {
    every earlier in allocation.decisions[..rank] {
      every block in earlier.remainder {
        if later.application.blocks.has(block)
            and later.application.filed_at == earlier.application.filed_at {
          priority.was_drawn_before(
            earlier.application.id, later.application.id, allocation.ballots,
          )
        }
      }
    }
  }

  // A block passes over an earlier applicant only if it was offered to them, and they have a reason
  // for giving it up.
  claim every rank, later in allocation.decisions {
    every earlier in allocation.decisions[..rank] {
      every block in earlier.application.blocks {
        if later.grants(block) {
          earlier.remainder.has(block) and earlier.outcome.reasons().size > 0
        }
      }
    }
  }
}
