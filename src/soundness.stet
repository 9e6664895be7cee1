// What it means for a release's records to be sound, and for a reported problem to be true.
// Only claims use this. It shares no code with the checks that it judges.
import ./grid { Block }
import ./problems { Problem }
import ./release { Application, Release, Terms }

// These are the releases that have to be decided.
pub spec fn is_sound(release: Release) -> Bool {
  is_consistent(release)
    and (every ballot in release.ballots {
      every id in ballot { not is_drawn_twice(id, release.ballots) }
    })
    and has_every_ballot(release)
}

pub spec fn has_every_ballot(release: Release) -> Bool {
  every a in release.applications {
    every b in release.applications { not lacks_ballot(a, b, release) }
  }
}

// They're simultaneous rivals, and no ballot orders them.
pub spec fn lacks_ballot(a: Application, b: Application, release: Release) -> Bool {
  is_undrawn_tie(a, b, release.ballots)
    and (overlap(a, b, release.terms) or share_a_limit(a, b, release))
}

pub spec fn has_distinct_ids(applications: [Application]) -> Bool {
  every at, application in applications {
    every other in applications[..at] { other.id != application.id }
  }
}

pub spec fn has_sound_targets(filed: Application) -> Bool {
  every target in filed.targets { filed.accept_part and filed.blocks.has(target) }
}

// Ids are distinct, companies are listed, targets are sound, and each ballot names applications of
// one filing time.
pub spec fn is_consistent(release: Release) -> Bool {
  has_distinct_ids(release.applications)
    and (every filed in release.applications { release.terms.companies.has(filed.company) })
    and (every filed in release.applications { has_sound_targets(filed) })
    and every ballot in release.ballots { is_of_one_time(ballot, release.applications) }
}

pub spec fn is_of_one_time(ballot: [Text], applications: [Application]) -> Bool {
  (every id in ballot {
    any filed in applications { filed.id == id }
  })
    and every a in applications {
      every b in applications {
        if ballot.has(a.id) and ballot.has(b.id) { a.filed_at == b.filed_at }
      }
    }
}

pub spec fn is_drawn(id: Str, ballots: [List<Text>]) -> Bool {
  any ballot in ballots { ballot.has(id) }
}

pub spec fn are_in_one_ballot(first: Str, second: Str, ballots: [List<Text>]) -> Bool {
  any ballot in ballots { ballot.has(first) and ballot.has(second) }
}

pub spec fn is_drawn_twice(id: Str, ballots: [List<Text>]) -> Bool {
  any at, ballot in ballots {
    any place, drawn in ballot {
      drawn == id and (ballot[..place].has(id) or is_drawn(id, ballots[..at]))
    }
  }
}

// Both ask for some block that isn't excluded.
pub spec fn overlap(a: Application, b: Application, terms: Terms) -> Bool {
  any block in a.blocks { b.blocks.has(block) and not terms.excluded.has(block) }
}

// Both are from one company, whose applications up to their time ask for more than it may hold.
pub spec fn share_a_limit(a: Application, b: Application, release: Release) -> Bool {
  company = release.terms.companies.get(a.company) else return false
  so_far = release.applications.filter(filed => filed.filed_at <= a.filed_at)
  a.company == b.company
    and company.already_held + asked_by(a.company, so_far, release.terms) > company.holding_limit
}

// Excluded blocks don't count, and a block counts again for each application that asks for it.
pub spec fn asked_by(company: Str, applications: [Application], terms: Terms) -> Int {
  applications.sum(filed => {
    if filed.company == company {
      filed.blocks.count(block => not terms.excluded.has(block))
    } else {
      0
    }
  })
}

// They're different applications of one filing time, and no ballot has both.
pub spec fn is_undrawn_tie(a: Application, b: Application, ballots: [List<Text>]) -> Bool {
  a.id != b.id and a.filed_at == b.filed_at and not are_in_one_ballot(a.id, b.id, ballots)
}

spec fn is_first_unknown_target(block: Block, filed: Application) -> Bool {
  targets = filed.targets.keys()
  not filed.blocks.has(block) and any at, target in targets {
    target == block and every earlier in targets[..at] { filed.blocks.has(earlier) }
  }
}

// The release has this fault, in the records that the problem names.
pub spec fn is_true(problem: Problem, release: Release) -> Bool {
  Release { terms, applications, ballots } = release
  match problem {
    :repeated_id(id) => any at, a in applications {
      a.id == id and any b in applications[..at] { b.id == id }
    }
    :unknown_company(id, company) => not terms.companies.has(company)
      and any a in applications { a.id == id and a.company == company }
    :targets_without_part(id) => any a in applications {
      a.id == id and a.targets.size > 0 and not a.accept_part
    }
    :unknown_target(id, target) => any a in applications {
      a.id == id and a.accept_part and is_first_unknown_target(target, a)
    }
    :unknown_in_ballot(id) => is_drawn(id, ballots) and every a in applications { a.id != id }
    :not_simultaneous(first, second) => are_in_one_ballot(first, second, ballots)
      and any a in applications {
        any b in applications {
          a.id == first and b.id == second and a.filed_at != b.filed_at
        }
      }
    :drawn_twice(id) => is_drawn_twice(id, ballots)
    :overlap_needs_ballot(first, second) => any a in applications {
      any b in applications {
        a.id == first and b.id == second and is_undrawn_tie(a, b, ballots) and overlap(a, b, terms)
      }
    }
    :limit_needs_ballot(first, second) => any a in applications {
      any b in applications {
        a.id == first
          and b.id == second
          and is_undrawn_tie(a, b, ballots)
          and share_a_limit(a, b, release)
      }
    }
  }
}

pub proof fn sound_records_have_no_problem(problem: Problem, release: Release) {
  claim if is_true(problem, release) { not is_sound(release) }
}
