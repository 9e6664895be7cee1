// What each company is told: the result of each application, and who took every block it missed.
import json { Json }
import ./allocation { Allocation, Decision }
import ./grid { Block }
import ./outcomes { Outcome }
import ./priority
import ./verdict { Refusal }

pub data Notice {
  application: Text,
  granted: Set<Block>,
  refusal: Refusal?,
  // Why a partial grant couldn't be whole. No other notice has any.
  cuts: List<Refusal> = [],
  missed: List<Miss>,
}

pub Notice is Json { omits_defaults = true }

pub data Miss { block: Block, fate: Fate }
pub data Holder { application: Text, company: Text }

pub type Fate =
  | excluded
  | lost_to_earlier_filing(Holder)
  | lost_in_ballot(Holder)
  | freed_and_taken(Holder)  // The application was refused or cut, and a later one got the block.
  | freed_and_vacant         // The application was refused or cut, and nobody got the block.

pub Fate is Json { tag = :member("kind") }

// The notice has the decision at this rank, and the true fate of each block that it didn't grant.
pub spec fn is_full_account(notice: Notice, allocation: Allocation, rank: Int) -> Bool {
  decision = allocation.decisions.get(rank) else return false
  notice.application == decision.application.id
    and identical(notice.refusal, decision.outcome.refusal)
    and identical(notice.cuts, decision.outcome.cuts)
    and (every block: Block { notice.granted.has(block) == decision.grants(block) })
    and (every block: Block {
      (any miss in notice.missed { miss.block == block })
        == (decision.application.blocks.has(block) and not decision.grants(block))
    })
    and (every miss in notice.missed { is_true_fate(miss.fate, allocation, rank, miss.block) })
    and is_in_filed_order(notice, decision.application.blocks)
}

// Every list of blocks in the notice is in the order that the application gave them.
spec fn is_in_filed_order(notice: Notice, filed: Set<Block>) -> Bool {
  grid.is_in_order_of(notice.granted.keys(), filed)
    and grid.is_in_order_of(notice.missed.map(miss => miss.block), filed)
    and (every cut in notice.cuts {
      if cut is :split(split) { grid.are_in_order_of(split.pieces, filed) }
    })
    and if notice.refusal is some(:split(split)) { grid.are_in_order_of(split.pieces, filed) }
}

spec fn is_true_fate(fate: Fate, allocation: Allocation, rank: Int, block: Block) -> Bool {
  own = allocation.decisions.get(rank) else return false
  filed_at = own.application.filed_at
  match fate {
    :excluded => allocation.terms.excluded.has(block)
    :lost_to_earlier_filing(holder) => any at, other in allocation.decisions {
      is_holder(holder, other, block) and at < rank and other.application.filed_at < filed_at
    }
    :lost_in_ballot(holder) => priority.was_drawn_before(
      holder.application, own.application.id, allocation.ballots,
    )
      and any at, other in allocation.decisions {
        is_holder(holder, other, block) and at < rank and other.application.filed_at == filed_at
      }
    :freed_and_taken(holder) => own.outcome.reasons().size > 0
      and any at, other in allocation.decisions { is_holder(holder, other, block) and at > rank }
    :freed_and_vacant => own.outcome.reasons().size > 0
      and not allocation.terms.excluded.has(block)
      and every other in allocation.decisions { not other.grants(block) }
  }
}

spec fn is_holder(holder: Holder, decision: Decision, block: Block) -> Bool {
  decision.grants(block)
    and holder.application == decision.application.id
    and holder.company == decision.application.company
}

// A company has one notice for each of its own applications, in their order, and no others.
pub spec fn are_addressed_rightly(told: Map<Text, List<Notice>>, decisions: [Decision]) -> Bool {
  every name: Text {
    own = decisions.filter(decision => decision.application.company == name)
    match told.get(name) {
      none => own.size == 0
      some(notices) => own.size > 0
        and notices.map(notice => notice.application)
          == own.map(decision => decision.application.id)
    }
  }
}

spec fn are_in_order_of_first_filing(names: [Text], decisions: [Decision]) -> Bool {
  every at, name in names {
    every earlier in names[..at] {
      every rank, decision in decisions {
        if decision.application.company == name {
          any other in decisions[..rank] { other.application.company == earlier }
        }
      }
    }
  }
}

// Returns the notices for each company that applied, in priority order.
pub fn by_company(allocation: Allocation) -> Map<Text, List<Notice>> {
  claim every rank, decision in allocation.decisions {
    result.get(decision.application.company) is some(notices)
      and any notice in notices { is_full_account(notice, allocation, rank) }
  }

  claim are_addressed_rightly(result, allocation.decisions)
  claim are_in_order_of_first_filing(result.keys(), allocation.decisions)

  var found = Map<Text, List<Notice>>()
  for rank, decision in allocation.decisions {
    invariant every done, earlier in allocation.decisions[..rank] {
      found.get(earlier.application.company) is some(notices)
        and any notice in notices { is_full_account(notice, allocation, done) }
    }

    invariant are_addressed_rightly(found, allocation.decisions[..rank])
    invariant are_in_order_of_first_filing(found.keys(), allocation.decisions[..rank])

    found.get_or_insert(decision.application.company, []).push(notice_of(allocation, rank))
  }

  found
}

fn notice_of(allocation: Allocation, rank: Size) -> Notice {
  proved require rank < allocation.decisions.size
  claim is_full_account(result, allocation, rank)

  decision = allocation.decisions[rank]
  Outcome { granted, refusal, cuts } = decision.outcome
  missed = decision.application.blocks.keys()
    .filter(block => not granted.has(block))
    .map(block => { Miss { block, fate: fate_of(allocation, rank, block) } })

  prove grid.is_in_order_of(decision.remainder.keys(), decision.application.blocks)
  prove grid.is_in_order_of(missed.map(miss => miss.block), decision.application.blocks)

  Notice { application: decision.application.id, granted, refusal, cuts, missed }
}

fn fate_of(allocation: Allocation, rank: Size, block: Block) -> Fate {
  proved require rank < allocation.decisions.size
  claim if allocation.decisions[rank].application.blocks.has(block)
      and not allocation.decisions[rank].grants(block) {
    is_true_fate(result, allocation, rank, block)
  }

  if allocation.terms.excluded.has(block) { return :excluded }
  winning_rank = allocation.rank_of_grant(block) else return :freed_and_vacant
  winner = allocation.decisions[winning_rank].application
  holder = Holder { application: winner.id, company: winner.company }
  if winning_rank > rank {
    :freed_and_taken(holder)
  } else if winner.filed_at == allocation.decisions[rank].application.filed_at {
    :lost_in_ballot(holder)
  } else {
    :lost_to_earlier_filing(holder)
  }
}
