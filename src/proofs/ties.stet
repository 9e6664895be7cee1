part of ties

spec fn is_by_time(applications: [Application]) -> Bool {
  every j, later in applications {
    every earlier in applications[..j] { earlier.filed_at <= later.filed_at }
  }
}

spec fn are_totals_of(
  asked_for: Map<Text, i128>,
  applications: [Application],
  terms: Terms,
) -> Bool {
  every name: Text {
    (asked_for.get(name) else 0) == soundness.asked_by(name, applications, terms)
  }
}

spec fn are_totals_up_to(asked_for: Map<Text, i128>, time: Timestamp, release: Release) -> Bool {
  so_far = release.applications.filter(filed => filed.filed_at <= time)
  are_totals_of(asked_for, so_far, release.terms)
}

spec fn is_over_limit(name: Str, asked_for: Map<Text, i128>, terms: Terms) -> Bool {
  terms.companies.get(name) is some(company)
    and company.already_held + (asked_for.get(name) else 0) > company.holding_limit
}

// The application at this position was the first to ask, or is in a ballot with the one that was.
spec fn is_drawn_with(
  first_to_ask: Size?,
  at: Int,
  tied: [Application],
  draws: Map<Text, Draw>,
) -> Bool {
  first_to_ask is some(first)
    and (first == at
      or (tied.get(first) is some(a)
        and tied.get(at) is some(b)
        and share_a_ballot(a.id, b.id, draws)))
}

// The first run of equal times holds everything that was filed at its time.
proof fn first_tie(rest: [Application]) {
  require is_by_time(rest), rest.size > 0

  spec ties = rest.chunks_by(application => application.filed_at)
  spec end = ties[0].size
  claim identical(ties[0], rest[..end])
  claim identical(ties[1..], rest[end..].chunks_by(application => application.filed_at))
  claim every a in rest[..end] { a.filed_at == rest[0].filed_at }
  claim every b in rest[end..] { b.filed_at > rest[0].filed_at }
}

// The check adds up a sorted list, where the rule is about the applications as they were listed.
proof fn totals_ignore_order(
  asked_for: Map<Text, i128>,
  release: Release,
  ordered: [Application],
  end: Int,
  time: Timestamp,
) {
  require is_permutation(ordered, release.applications), 0 <= end <= ordered.size
  require every a in ordered[..end] { a.filed_at <= time }
  require every b in ordered[end..] { b.filed_at > time }
  require are_totals_of(asked_for, ordered[..end], release.terms)
  claim are_totals_up_to(asked_for, time, release)

  prove identical(ordered, ordered[..end] + ordered[end..])
  prove identical(ordered.filter(filed => filed.filed_at <= time), ordered[..end])
}

// Each application adds one count of blocks to a company's total, so that always fits in an i128.
proof fn asked_fits(name: Str, applications: [Application], terms: Terms) {
  decreases applications.size
  claim 0 <= soundness.asked_by(name, applications, terms) <= applications.size * max_size

  if applications.last() is some(last) {
    spec before = applications[..applications.size - 1]
    asked_fits(name, before, terms)
  }
}
