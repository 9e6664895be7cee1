import ./testing/samples { filed, queued }

test "the earlier filing goes first, wherever it's listed" {
  expect queued([filed("A1", 2, "#"), filed("B1", -5, "#"), filed("C1", 1, "#")]) == "B1 C1 A1"
}

test "a ballot orders simultaneous filings, and no others" {
  tied = [filed("A1", 1, "#"), filed("B1", 1, "#"), filed("C1", 0, "#"), filed("C2", 2, "#")]
  expect queued(copy tied, [["B1", "A1"]]) == "C1 B1 A1 C2"
  expect queued(copy tied, [["A1", "B1"]]) == "C1 A1 B1 C2"
}

test "simultaneous filings follow the ballots as listed, and the rest come last by id" {
  tied = [
    filed("B2", 0, ""),
    filed("C1", 0, ""),
    filed("A2", 0, ""),
    filed("B1", 0, ""),
    filed("A10", 0, ""),
  ]
  expect queued(copy tied, [["C1"], [], ["B2", "B1"]]) == "C1 B2 B1 A10 A2"
}
