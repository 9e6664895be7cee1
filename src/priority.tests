import ./testing/samples { filed, queued }

test "the earlier filing goes first, wherever it's listed" {
  expect queued([filed("A1", 2, "#"), filed("B1", -5, "#"), filed("C1", 1, "#")]) == "B1 C1 A1"
}

test "a ballot orders simultaneous filings, and no others" {
  tied = [filed("A1", 1, "#"), filed("B1", 1, "#"), filed("C1", 0, "#"), filed("C2", 2, "#")]
  expect queued(copy tied, [["B1", "A1"]]) == "C1 B1 A1 C2"
  expect queued(copy tied, [["A1", "B1"]]) == "C1 A1 B1 C2"
}

test "simultaneous filings follow the ballots as listed, and the rest come last by id" {
  tied = [
    filed("B2", 0, ""),
    filed("C1", 0, ""),
    filed("A2", 0, ""),
    filed("B1", 0, ""),
    filed("A10", 0, ""),
  ]
  expect queued(copy tied, [["C1"], [], ["B2", "B1"]]) == "C1 B2 B1 A10 A2"
}

test "an application is drawn only once" {
  expect queued([filed("A1", 0, "#")], [["A1", "A1"]]) fails :drawn_twice("A1")
  expect queued([filed("A1", 0, "#")], [["A1"], ["A1"]]) fails :drawn_twice("A1")
}

test "the first fault is reported: in the applications as listed, then the ballots, then a tie" {
  tied: List<Application> = [filed("A1", 0, "#"), filed("B1", 0, "#")]
  repeated = filed("A1", 1, "")
  unlisted = filed("Z1", 1, "")
  expect queued(tied + [repeated, unlisted], [["C1"]]) fails :repeated_id("A1")
  expect queued(tied + [unlisted, repeated], [["C1"]]) fails :unknown_company("Z1", "Z")
  expect queued(tied, [["C1"], ["C2"]]) fails :unknown_in_ballot("C1")
  expect queued(tied, [["A1", "A1"], ["C1"]]) fails :unknown_in_ballot("C1")
  expect queued(tied, [["A1", "A1"]]) fails :drawn_twice("A1")
}
