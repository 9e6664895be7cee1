import ./release { Company }
import ./report
import ./testing/samples {
  awarded, blocks_of, expect_grant, filed, one_day, partial_e1, split, terms_with, too_large,
}

fn decided(
  take applications: List<Application>,
  take terms: Terms = terms_with(),
) -> List<Decision> {
  allocate(Release { terms, applications }).decisions
}

fn Decision.is_grant_of(self, id: Str, picture: Str) -> Bool {
  @application.id == id and @outcome == Outcome { granted: blocks_of(picture) }
}

test "a release with no applications has no decisions" { expect decided([]).is_empty() }

test "a later applicant keeps what's neither taken nor excluded" {
  decisions =
    decided([filed("B1", 1, ".####"), filed("A1", 0, "##")], terms_with(excluded: "....#"))
  expect decisions[0].is_grant_of("A1", "##")
  expect decisions[1].is_grant_of("B1", "..##")
}

test "a remainder that's cut in two is freed for a later applicant" {
  decisions = decided([filed("A1", 0, "..#"), filed("B1", 1, "#####"), filed("C1", 2, "##")])
  expect decisions[1].outcome.refusal is some(:split(_))
  expect decisions[2].is_grant_of("C1", "##")
}

test "the remainder is judged, and not the application as it was filed" {
  decisions = decided([filed("A1", 0, "...##"), filed("B1", 1, "##.##")], terms_with(max_blocks: 2))
  expect decisions[1].is_grant_of("B1", "##")
}

test "earlier holdings and grants count toward a limit, and refusals don't" {
  decisions = decided(
    [filed("A1", 0, "##"), filed("A2", 1, "/###"), filed("A3", 2, "/##"), filed("B1", 3, "//####")],
    terms_with(company: Company { holding_limit: 5, already_held: 1 }),
  )
  expect decisions.map(decision => decision.outcome.refusal is none) == [true, false, true, true]
}

test "a company that's already over its limit gets nothing" {
  terms = terms_with(company: Company { holding_limit: 1, already_held: 1 << 56 })
  expect decided([filed("A1", 0, "#")], terms)[0].outcome.refusal is some(:over_holding_limit(_))
}

test "a ballot's winner is trimmed, and the loser gets what that frees" {
  tied = [partial_e1("######"), filed("E2", 0, "...####", company: "Boreal")]

  e1_first = awarded(tied, max_blocks: 4, ballots: [["E1", "E2"]])
  expect_grant(e1_first, "E1", "(0,0) (1,0) (2,0) (3,0)", [too_large(6, 4)])
  expect_grant(e1_first, "E2", "(4,0) (5,0) (6,0)", [])
  expect report.text_of(e1_first).lines()[7..] == [
    "    freed, and then taken by Boreal's E2: (4,0) (5,0)",
    "",
    "Notice to Boreal",
    "  E2: granted 3 blocks",
    "    taken by Acme's E1, which won the ballot: (3,0)",
  ]

  e2_first = awarded(tied, max_blocks: 4, ballots: [["E2", "E1"]])
  expect_grant(e2_first, "E2", "(3,0) (4,0) (5,0) (6,0)", [])
  expect_grant(e2_first, "E1", "(0,0) (1,0) (2,0)", [])
}

test "the maximum applies to each of a company's grants, though they adjoin" {
  first = filed("E1", 0, "####", company: "Acme")
  second = filed("E2", 0, "....####", company: "Acme")
  result = awarded([first, second], max_blocks: 4)
  expect_grant(result, "E1", "(0,0) (1,0) (2,0) (3,0)", [])
  expect_grant(result, "E2", "(4,0) (5,0) (6,0) (7,0)", [])

  // Boreal is among the companies, but filed nothing.
  expect result.notices.keys() == ["Acme"]
}

test "a company's own grant can split its next application" {
  first = filed("E1", 0, "..##", company: "Acme")
  second = filed("E2", one_day, "######", company: "Acme")
  rival = filed("E3", 2 * one_day, "##", company: "Boreal")
  pieces = split(["(0,0) (1,0)", "(4,0) (5,0)"])

  whole = awarded([first, second, rival], max_blocks: 4)
  expect whole.notices["Acme"][1].refusal == pieces
  expect_grant(whole, "E3", "(0,0) (1,0)", [])

  in_part = awarded([first, Application { ..second, accept_part: true }, rival], max_blocks: 4)
  expect_grant(in_part, "E2", "(0,0) (1,0)", [pieces])
  expect in_part.notices["Boreal"][0].refusal == :nothing_left
}
