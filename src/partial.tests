// The owner's cases for partial grants, from a release's JSON to its awards.
import json
import ./awards { Awards }
import ./release { Application, Company }
import ./report
import ./testing/samples {
  awarded, expect_grant, expect_refusal, filed, one_day, over_limit, partial_e1, split, too_large,
  too_small,
}

fn split_and_too_large(already_held: Size) -> Awards {
  awarded([partial_e1("#.####")], max_blocks: 3, acme: Company { holding_limit: 50, already_held })
}

test "a piece that's chosen and then trimmed has both cuts, in the report and the JSON" {
  result = split_and_too_large(each(0, 47))
  expect report.text_of(result) == """
    Grants
      E1 to Acme: (2,0) (3,0) (4,0)

    Notice to Acme
      E1: granted 3 blocks
        cut, because what was left is in 2 pieces
        piece: (0,0)
        piece: (2,0) (3,0) (4,0) (5,0)
        cut, because it had 4 blocks left, and the maximum is 3
        freed, and still vacant: (0,0) (5,0)

    """
  expect json.encode(result).contains(
    `"cuts":[{"reason":"split","pieces":[[[0,0]],[[2,0],[3,0],[4,0],[5,0]]]},{"reason":"too_large","blocks_left":4,"max_blocks":3}]`
  )
  expect not json.encode(result).contains("refusal")
}

test "less room means a smaller grant, and then a refusal" {
  pieces = split(["(0,0)", "(2,0) (3,0) (4,0) (5,0)"])
  expect_grant(split_and_too_large(48), "E1", "(2,0) (3,0)", [pieces, over_limit(4, 48, 50)])
  expect report.text_of(split_and_too_large(48))
    .contains("\n    cut, because 4 blocks on top of 48 held would pass the limit of 50\n")
  expect_refusal(split_and_too_large(49), over_limit(4, 49, 50))
}

test "a target chooses the piece, and the other is freed for a later applicant" {
  e2 = filed("E2", 1, "....##", company: "Boreal")
  cuts = [split(["(0,0) (1,0)", "(3,0) (4,0) (5,0)"])]

  largest = awarded([partial_e1("######"), e2], excluded: "(2,0)")
  expect_grant(largest, "E1", "(3,0) (4,0) (5,0)", cuts)
  expect largest.notices["Boreal"][0].refusal == :nothing_left

  aimed = awarded([partial_e1("######", "(1,0)"), e2], excluded: "(2,0)")
  expect_grant(aimed, "E1", "(0,0) (1,0)", cuts)
  expect_grant(aimed, "E2", "(4,0) (5,0)", [])
  expect report.text_of(aimed).lines()[9..12] == [
    "    excluded land: (2,0)",
    "    freed, and still vacant: (3,0)",
    "    freed, and then taken by Boreal's E2: (4,0) (5,0)",
  ]
}

test "targets that are excluded, or in too small a piece, are passed over" {
  blocks = "(6,0) (5,0) (4,0) (3,0) (2,0) (1,0) (0,0)"
  excluded = "(1,0) (4,0)"
  pieces = split(["(6,0) (5,0)", "(3,0) (2,0)", "(0,0)"])
  several = partial_e1(blocks, "(4,0) (0,0) (2,0) (6,0)")
  expect_grant(awarded([several], excluded: excluded), "E1", "(3,0) (2,0)", [pieces])
  expect_grant(awarded([partial_e1(blocks, "(0,0)")], excluded: excluded), "E1", "(6,0) (5,0)", [
    pieces,
  ])
  expect_refusal(awarded([several], min_blocks: 3, excluded: excluded), pieces)
}

test "a square is trimmed around its target, or else its first block" {
  square = "###/###/###"
  cuts = [too_large(9, 4)]
  expect_grant(
    awarded([partial_e1(square, "(1,1)")], max_blocks: 4),
    "E1",
    "(1,0) (0,1) (1,1) (2,1)",
    cuts,
  )
  expect_grant(awarded([partial_e1(square)], max_blocks: 4), "E1", "(0,0) (1,0) (2,0) (0,1)", cuts)
}

test "a horseshoe is trimmed along its length" {
  result =
    awarded([partial_e1("(2,0) (0,0) (2,1) (0,1) (2,2) (1,2) (0,2)", "(0,0)")], max_blocks: 4)
  expect_grant(result, "E1", "(0,0) (0,1) (1,2) (0,2)", [too_large(7, 4)])
}

test "a ballot still decides which of a company's filings uses up its room" {
  tied = [partial_e1("#######"), filed("E2", 0, "/////####", company: "Acme", accept_part: true)]
  acme = Company { holding_limit: 8 }
  expect awarded(tied, acme: acme) fails release.Problem.limit_needs_ballot("E1", "E2")

  e1_first = awarded(tied, acme: acme, ballots: [["E1", "E2"]])
  expect_grant(e1_first, "E1", "(0,0) (1,0) (2,0) (3,0) (4,0) (5,0)", [too_large(7, 6)])
  expect_grant(e1_first, "E2", "(0,5) (1,5)", [over_limit(4, 6, 8)])

  e2_first = awarded(tied, acme: acme, ballots: [["E2", "E1"]])
  expect_grant(e2_first, "E2", "(0,5) (1,5) (2,5) (3,5)", [])
  expect_grant(e2_first, "E1", "(0,0) (1,0) (2,0) (3,0)", [over_limit(7, 4, 8)])
}

test "a trim keeps a second target, whether it touches the first or the fill joins them" {
  square = "###/###/###"
  beside = awarded([partial_e1(square, "(1,1) (1,2)")], max_blocks: 4)
  expect_grant(beside, "E1", "(1,0) (0,1) (1,1) (1,2)", [too_large(9, 4)])
  diagonal = awarded([partial_e1(square, "(1,1) (0,0)")], max_blocks: 4)
  expect_grant(diagonal, "E1", "(0,0) (1,0) (0,1) (1,1)", [too_large(9, 4)])
}

test "targets beyond the allowance are freed like any other block" {
  result = awarded([partial_e1("######", "(2,0) (3,0) (4,0) (1,0)")], max_blocks: 3)
  expect_grant(result, "E1", "(2,0) (3,0) (4,0)", [too_large(6, 3)])
  expect report.text_of(result).lines()[6..] == ["    freed, and still vacant: (0,0) (1,0) (5,0)"]
}

test "a trim to the holding limit keeps its targets, and frees the rest for a rival" {
  e2 = filed("E2", one_day, "##", company: "Boreal")
  acme = Company { holding_limit: 50, already_held: 48 }
  result = awarded([partial_e1("#####", "(2,0) (3,0)"), e2], acme: acme)
  expect_grant(result, "E1", "(2,0) (3,0)", [over_limit(5, 48, 50)])
  expect_grant(result, "E2", "(0,0) (1,0)", [])
  expect report.text_of(result).lines()[7..10] == [
    "    freed, and then taken by Boreal's E2: (0,0) (1,0)",
    "    freed, and still vacant: (4,0)",
    "",
  ]
}

test "targets outside the chosen piece use none of the allowance" {
  application = partial_e1("########", "(1,0) (0,0) (4,0) (5,0) (6,0)")
  result = awarded([application], max_blocks: 3, excluded: "(1,0)")
  pieces = split(["(0,0)", "(2,0) (3,0) (4,0) (5,0) (6,0) (7,0)"])
  expect_grant(result, "E1", "(4,0) (5,0) (6,0)", [pieces, too_large(6, 3)])
}

test "the fill is measured from the most wanted target alone" {
  result = awarded([partial_e1("#########", "(3,0) (5,0) (4,0)")], max_blocks: 5)
  expect_grant(result, "E1", "(1,0) (2,0) (3,0) (4,0) (5,0)", [too_large(9, 5)])
}

// This case isn't the owner's.
test "a grant stays in one piece, though that frees a target" {
  result = awarded([partial_e1("######", "(0,0) (5,0)")], max_blocks: 3)
  expect_grant(result, "E1", "(0,0) (1,0) (2,0)", [too_large(6, 3)])
  expect report.text_of(result).lines()[6..] == ["    freed, and still vacant: (3,0) (4,0) (5,0)"]
}

// Acme files a row of six for a maximum of four, and the next day Boreal files the last two.
fn row_with_a_rival(targets: Str) -> Awards {
  e2 = filed("E2", one_day, "....##", company: "Boreal")
  awarded([partial_e1("######", targets), e2], max_blocks: 4)
}

test "a rival doesn't get a second target that the grant has room for" {
  result = row_with_a_rival("(2,0) (5,0)")
  expect_grant(result, "E1", "(2,0) (3,0) (4,0) (5,0)", [too_large(6, 4)])
  expect result.notices["Boreal"][0].refusal == :nothing_left
}

test "listing a third target doesn't cost the second" {
  result = row_with_a_rival(each("(2,0) (4,0)", "(2,0) (4,0) (0,0)"))
  expect_grant(result, "E1", "(1,0) (2,0) (3,0) (4,0)", [too_large(6, 4)])
  expect result.notices["Boreal"][0].refusal == too_small(1, 2)
}

test "after a route that doesn't fit, the grant only grows" {
  result = awarded([partial_e1("#########", "(3,0) (8,0) (0,0)")], max_blocks: 4)
  expect_grant(result, "E1", "(1,0) (2,0) (3,0) (4,0)", [too_large(9, 4)])
}

test "a route steps to the best ranked of the nearer blocks" {
  square = "###/###/###"
  as_listed = awarded([partial_e1(square, "(0,0) (2,2)")], max_blocks: 5)
  expect_grant(as_listed, "E1", "(0,0) (1,0) (2,0) (2,1) (2,2)", [too_large(9, 5)])
  by_a_target = awarded([partial_e1(square, "(0,0) (2,2) (1,1)")], max_blocks: 5)
  expect_grant(by_a_target, "E1", "(0,0) (1,0) (1,1) (2,1) (2,2)", [too_large(9, 5)])
}

test "a route ends as soon as it touches what's kept" {
  application = partial_e1("###/###/###/###", "(0,0) (0,3) (1,3)")
  acme = Company { holding_limit: 50, already_held: 44 }
  result = awarded([application], max_blocks: 20, acme: acme)
  expect_grant(result, "E1", "(0,0) (1,0) (0,1) (0,2) (0,3) (1,3)", [over_limit(12, 44, 50)])
}

test "a ballot's winner is trimmed, and the loser gets what that frees" {
  tied = [partial_e1("######"), filed("E2", 0, "...####", company: "Boreal")]

  e1_first = awarded(tied, max_blocks: 4, ballots: [["E1", "E2"]])
  expect_grant(e1_first, "E1", "(0,0) (1,0) (2,0) (3,0)", [too_large(6, 4)])
  expect_grant(e1_first, "E2", "(4,0) (5,0) (6,0)", [])
  expect report.text_of(e1_first).lines()[7..] == [
    "    freed, and then taken by Boreal's E2: (4,0) (5,0)",
    "",
    "Notice to Boreal",
    "  E2: granted 3 blocks",
    "    taken by Acme's E1, which won the ballot: (3,0)",
  ]

  e2_first = awarded(tied, max_blocks: 4, ballots: [["E2", "E1"]])
  expect_grant(e2_first, "E2", "(3,0) (4,0) (5,0) (6,0)", [])
  expect_grant(e2_first, "E1", "(0,0) (1,0) (2,0)", [])
}

test "the maximum applies to each of a company's grants, though they adjoin" {
  first = filed("E1", 0, "####", company: "Acme")
  second = filed("E2", 0, "....####", company: "Acme")
  result = awarded([first, second], max_blocks: 4)
  expect_grant(result, "E1", "(0,0) (1,0) (2,0) (3,0)", [])
  expect_grant(result, "E2", "(4,0) (5,0) (6,0) (7,0)", [])

  // Boreal is among the companies, but filed nothing.
  expect result.notices.keys() == ["Acme"]
}

test "a company's own grant can split its next application" {
  first = filed("E1", 0, "..##", company: "Acme")
  second = filed("E2", one_day, "######", company: "Acme")
  rival = filed("E3", 2 * one_day, "##", company: "Boreal")
  pieces = split(["(0,0) (1,0)", "(4,0) (5,0)"])

  whole = awarded([first, second, rival], max_blocks: 4)
  expect whole.notices["Acme"][1].refusal == pieces
  expect_grant(whole, "E3", "(0,0) (1,0)", [])

  in_part = awarded([first, Application { ..second, accept_part: true }, rival], max_blocks: 4)
  expect_grant(in_part, "E2", "(0,0) (1,0)", [pieces])
  expect in_part.notices["Boreal"][0].refusal == :nothing_left
}

test "a route goes round excluded land, if it fits" {
  application = partial_e1("####/####/####", "(0,0) (2,0)")
  excluded = "(1,0) (1,1)"
  fits = awarded([application], max_blocks: 7, excluded: excluded)
  expect_grant(fits, "E1", "(0,0) (2,0) (0,1) (2,1) (0,2) (1,2) (2,2)", [too_large(10, 7)])
  too_long = awarded([application], max_blocks: 6, excluded: excluded)
  expect_grant(too_long, "E1", "(0,0) (0,1) (2,1) (0,2) (1,2) (2,2)", [too_large(10, 6)])
}
