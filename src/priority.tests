import ./release { Company, Terms }
import ./testing/samples { filed, terms_with }

fn order(
  take applications: List<Application>,
  take ballots: List<List<Text>> = [],
  take terms: Terms = terms_with(),
) -> Text {
  in_priority_order(Release { terms, applications, ballots }).map(each => each.id).join(" ")
}

test "the earlier filing goes first, wherever it's listed" {
  expect order([filed("A1", 2, "#"), filed("B1", -5, "#"), filed("C1", 1, "#")]) == "B1 C1 A1"
}

test "a ballot orders simultaneous filings, and no others" {
  tied = [filed("A1", 1, "#"), filed("B1", 1, "#"), filed("C1", 0, "#"), filed("C2", 2, "#")]
  expect order(copy tied, [["B1", "A1"]]) == "C1 B1 A1 C2"
  expect order(copy tied, [["A1", "B1"]]) == "C1 A1 B1 C2"
}

test "simultaneous filings that overlap have to be in one ballot" {
  tied = [filed("A1", 0, "##"), filed("B1", 0, ".##"), filed("C1", 0, "..#")]
  expect order(copy tied) fails :overlap_needs_ballot("A1", "B1")
  expect order(copy tied, [["A1", "B1"]]) fails :overlap_needs_ballot("B1", "C1")
  expect order(copy tied, [["A1", "B1"], ["C1"]]) fails :overlap_needs_ballot("B1", "C1")
  expect order(copy tied, [["C1", "A1", "B1"]]) == "C1 A1 B1"
}

test "separate contests can have separate ballots" {
  expect order(
    [filed("A1", 0, "#"), filed("B1", 0, "#"), filed("A2", 0, ".#"), filed("C1", 0, ".#")],
    [["B1", "A1"], ["A2", "C1"]],
  ) == "B1 A1 A2 C1"
}

test "simultaneous filings follow the ballots as listed, and the rest come last by id" {
  tied = [
    filed("B2", 0, ""),
    filed("C1", 0, ""),
    filed("A2", 0, ""),
    filed("B1", 0, ""),
    filed("A10", 0, ""),
  ]
  expect order(copy tied, [["C1"], [], ["B2", "B1"]]) == "C1 B2 B1 A10 A2"
}

test "filings that only overlap on excluded land need no ballot" {
  expect order([filed("B1", 0, "##"), filed("A1", 0, ".##")], terms: terms_with(excluded: ".#"))
    == "A1 B1"
}

test "a company's own filings need a ballot only if they could reach its limit" {
  terms = terms_with(company: Company { holding_limit: 5, already_held: 1 })
  tied: List<Application> = [filed("A1", 1, "##"), filed("A2", 1, "..##")]
  expect order(tied, terms: terms) == "A1 A2"
  expect order(tied + [filed("A3", 2, "/#")], terms: terms) == "A1 A2 A3"
  expect order(tied + [filed("A0", 0, "/#")], terms: terms) fails :limit_needs_ballot("A1", "A2")
  expect order(tied + [filed("A0", 0, "/#")], [["A2", "A1"]], terms) == "A0 A2 A1"
}

test "an application is drawn only once" {
  expect order([filed("A1", 0, "#")], [["A1", "A1"]]) fails :drawn_twice("A1")
  expect order([filed("A1", 0, "#")], [["A1"], ["A1"]]) fails :drawn_twice("A1")
}

test "the first fault is reported: in the applications as listed, then the ballots, then a tie" {
  tied: List<Application> = [filed("A1", 0, "#"), filed("B1", 0, "#")]
  repeated = filed("A1", 1, "")
  unlisted = filed("Z1", 1, "")
  expect order(tied + [repeated, unlisted], [["C1"]]) fails :repeated_id("A1")
  expect order(tied + [unlisted, repeated], [["C1"]]) fails :unknown_company("Z1", "Z")
  expect order(tied, [["C1"], ["C2"]]) fails :unknown_in_ballot("C1")
  expect order(tied, [["A1", "A1"], ["C1"]]) fails :unknown_in_ballot("C1")
  expect order(tied, [["A1", "A1"]]) fails :drawn_twice("A1")
}
