// Finds simultaneous rivals that no ballot orders.
part proofs/ties

import time { Timestamp }
import ./draws { Draw, are_draws_of, share_a_ballot }
import ./grid { Block }
import ./problems { Problem }
import ./release { Application, Release, Terms }
import ./soundness { lacks_ballot }

// A company's total is at most a Size of applications times a Size of blocks in each. That's too
// much for an Int, so the totals are i128s, which have room to add a second such total to this one.
const max_total: i128 = i128(max_size) * max_size

// The largest Size, and so the most that any count of blocks or applications can be.
const max_size = 1 << 56

// Simultaneous applications need a ballot only if one could cost the other something.
pub fn check_ties(release: Release, ordered: [Application], draws: Map<Text, Draw>) {
  proved require is_permutation(ordered, release.applications), is_by_time(ordered)
  proved require soundness.has_distinct_ids(ordered), are_draws_of(draws, release.ballots)
  claim if succeeds { soundness.has_every_ballot(release) }
  claim if fails problem { soundness.is_true(problem, release) }

  terms = release.terms
  var asked_for = Map<Text, i128>()
  spec var done = 0  // How many applications the ties so far have held.
  ties = ordered.chunks_by(application => application.filed_at)
  for at, tied in ties {
    invariant 0 <= done <= ordered.size
    invariant identical(ties[at..], ordered[done..].chunks_by(application => application.filed_at))
    invariant every a in ordered[..done] {
      every b in ordered[done..] { a.filed_at < b.filed_at }
    }

    invariant are_totals_of(asked_for, ordered[..done], terms)
    invariant every a in ordered[..done] {
      every b in ordered { not lacks_ballot(a, b, release) }
    }

    spec end = done + tied.size
    proof first_tie(ordered[done..])
    prove identical(tied, ordered[done..end])
    prove every name: Text { 0 <= (asked_for.get(name) else 0) <= max_total } by {
      asked_fits(name, ordered[..done], terms)
    }

    add_requests(edit asked_for, tied, terms)
    prove identical(ordered[..end], ordered[..done] + tied)
    prove are_totals_of(asked_for, ordered[..end], terms)
    prove every a in ordered[..end] {
      every b in ordered[end..] { a.filed_at < b.filed_at }
    }

    prove every a in tied { are_totals_up_to(asked_for, a.filed_at, release) } by {
      totals_ignore_order(asked_for, release, ordered, end, a.filed_at)
    }

    if tied.size > 1 { check_tie(release, tied, asked_for, draws) }
    spec done = end
  }
}

fn add_requests(edit asked_for: Map<Text, i128>, tied: [Application], terms: Terms) {
  proved require every name: Text { 0 <= (asked_for.get(name) else 0) <= max_total }
  claim every filed in tied { asked_for.has(filed.company) }
  claim every name: Text {
    (asked_for.get(name) else 0)
      == ((old asked_for).get(name) else 0) + soundness.asked_by(name, tied, terms)
  }

  for at, application in tied {
    invariant every name: Text {
      (asked_for.get(name) else 0)
        == ((old asked_for).get(name) else 0) + soundness.asked_by(name, tied[..at], terms)
    }

    invariant every filed in tied[..at] { asked_for.has(filed.company) }

    proof asked_fits(application.company, tied[..at], terms)
    open_blocks = application.blocks.count(block => not terms.excluded.has(block))
    asked_for.get_or_insert(application.company, 0) += open_blocks
  }
}

// `tied` holds applications of one filing time, and `asked_for` counts everything up to that time.
fn check_tie(
  release: Release,
  tied: [Application],
  asked_for: Map<Text, i128>,
  draws: Map<Text, Draw>,
) {
  proved require every filed in tied { asked_for.has(filed.company) }
  proved require soundness.has_distinct_ids(tied), are_draws_of(draws, release.ballots)
  proved require every a in tied {
    any filed in release.applications { identical(filed, a) }
  }

  proved require every a in tied {
    every b in tied { a.filed_at == b.filed_at }
  }

  proved require every a in tied { are_totals_up_to(asked_for, a.filed_at, release) }

  claim if succeeds {
    every a in tied {
      every b in tied { not lacks_ballot(a, b, release) }
    }
  }

  claim if fails problem { soundness.is_true(problem, release) }

  prove every a in tied {
    every b in tied {
      share_a_ballot(a.id, b.id, draws) == soundness.are_in_one_ballot(a.id, b.id, release.ballots)
    }
  }

  prove every a in tied {
    every b in tied {
      soundness.share_a_limit(a, b, release)
        == (a.company == b.company and is_over_limit(a.company, asked_for, release.terms))
    }
  }

  check_overlaps(release.terms, tied, draws)
  check_shared_limits(release.terms, tied, asked_for, draws)
}

fn check_overlaps(terms: Terms, tied: [Application], draws: Map<Text, Draw>) {
  claim if succeeds {
    every i, a in tied {
      every j, b in tied {
        if i != j and soundness.overlap(a, b, terms) { share_a_ballot(a.id, b.id, draws) }
      }
    }
  }

  claim if fails problem {
    problem is :overlap_needs_ballot(first, second) and any j, b in tied {
      any a in tied[..j] {
        a.id == first
          and b.id == second
          and soundness.overlap(a, b, terms)
          and not share_a_ballot(a.id, b.id, draws)
      }
    }
  }

  var first_to_ask = Map<Block, Size>()
  for at, application in tied {
    invariant every block, first in first_to_ask { first < at and tied[first].blocks.has(block) }
    invariant every i, a in tied[..at] {
      every block in a.blocks {
        terms.excluded.has(block) or is_drawn_with(first_to_ask.get(block), i, tied, draws)
      }
    }

    for block in application.blocks {
      invariant every asked, first in first_to_ask { first <= at and tied[first].blocks.has(asked) }
      invariant every i, a in tied[..at] {
        every asked in a.blocks {
          terms.excluded.has(asked) or is_drawn_with(first_to_ask.get(asked), i, tied, draws)
        }
      }

      invariant every asked in application.blocks {
        _rest.has(asked)
          or terms.excluded.has(asked)
          or is_drawn_with(first_to_ask.get(asked), at, tied, draws)
      }

      if terms.excluded.has(block) { continue }
      first = first_to_ask.get_or_insert(block, at)
      if first != at and not share_a_ballot(tied[first].id, application.id, draws) {
        fail Problem.overlap_needs_ballot(tied[first].id, application.id)
      }
    }
  }
}

// A company's own applications are rivals once it has asked for more than it may hold.
fn check_shared_limits(
  terms: Terms,
  tied: [Application],
  asked_for: Map<Text, i128>,
  draws: Map<Text, Draw>,
) {
  proved require every filed in tied { asked_for.has(filed.company) }
  claim if succeeds {
    every i, a in tied {
      every j, b in tied {
        if i != j and a.company == b.company and is_over_limit(a.company, asked_for, terms) {
          share_a_ballot(a.id, b.id, draws)
        }
      }
    }
  }

  claim if fails problem {
    problem is :limit_needs_ballot(first, second) and any j, b in tied {
      any a in tied[..j] {
        a.id == first
          and b.id == second
          and a.company == b.company
          and is_over_limit(a.company, asked_for, terms)
          and not share_a_ballot(a.id, b.id, draws)
      }
    }
  }

  var first_to_ask = Map<Text, Size>()
  for at, application in tied {
    invariant every name, first in first_to_ask { first < at and tied[first].company == name }
    invariant every i, a in tied[..at] {
      if is_over_limit(a.company, asked_for, terms) {
        is_drawn_with(first_to_ask.get(a.company), i, tied, draws)
      }
    }

    if asked_for[application.company] <= terms.companies[application.company].room() { continue }
    first = first_to_ask.get_or_insert(application.company, at)
    if first != at and not share_a_ballot(tied[first].id, application.id, draws) {
      fail Problem.limit_needs_ballot(tied[first].id, application.id)
    }
  }
}
