import ./release { Company }
import ./testing/samples { blocks_of, filed, terms_with }

fn decided(
  take applications: List<Application>,
  take terms: Terms = terms_with(),
) -> List<Decision> {
  allocate(Release { terms, applications }).decisions
}

fn Decision.is_grant_of(self, id: Str, picture: Str) -> Bool {
  @application.id == id and @outcome == Outcome { granted: blocks_of(picture) }
}

test "a release with no applications has no decisions" { expect decided([]).is_empty() }

test "a later applicant keeps what's neither taken nor excluded" {
  decisions =
    decided([filed("B1", 1, ".####"), filed("A1", 0, "##")], terms_with(excluded: "....#"))
  expect decisions[0].is_grant_of("A1", "##")
  expect decisions[1].is_grant_of("B1", "..##")
}

test "a remainder that's cut in two is freed for a later applicant" {
  decisions = decided([filed("A1", 0, "..#"), filed("B1", 1, "#####"), filed("C1", 2, "##")])
  expect decisions[1].outcome.refusal is some(:split(_))
  expect decisions[2].is_grant_of("C1", "##")
}

test "the remainder is judged, and not the application as it was filed" {
  decisions = decided([filed("A1", 0, "...##"), filed("B1", 1, "##.##")], terms_with(max_blocks: 2))
  expect decisions[1].is_grant_of("B1", "##")
}

test "earlier holdings and grants count toward a limit, and refusals don't" {
  decisions = decided(
    [filed("A1", 0, "##"), filed("A2", 1, "/###"), filed("A3", 2, "/##"), filed("B1", 3, "//####")],
    terms_with(company: Company { holding_limit: 5, already_held: 1 }),
  )
  expect decisions.map(decision => decision.outcome.refusal is none) == [true, false, true, true]
}

test "a company that's already over its limit gets nothing" {
  terms = terms_with(company: Company { holding_limit: 1, already_held: 1 << 56 })
  expect decided([filed("A1", 0, "#")], terms)[0].outcome.refusal is some(:over_holding_limit(_))
}
