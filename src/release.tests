import ./samples { filed, terms_with }

fn check_records(applications: [Application], ballots: List<List<Text>> = []) {
  Release { terms: terms_with(), applications: copy applications, ballots }.check()
}

test "sound records pass" {
  check_records([])
  check_records([filed("A1", 0, "#"), filed("B1", 0, "#")], [["B1", "A1"], []])
}

test "two applications can't share an id" {
  expect check_records([filed("A1", 0, "#"), filed("A1", 1, ".#")]) fails :repeated_id("A1")
}

test "an applicant has to be listed" {
  expect check_records([filed("Z1", 0, "#")]) fails :unknown_company("Z1", "Z")
}

test "a ballot can only name applications" {
  expect check_records([filed("A1", 0, "#")], [["A1", "B1"]]) fails :unknown_in_ballot("B1")
}

test "a ballot can't put a later filing ahead, even by a nanosecond" {
  expect check_records(
    [filed("A1", 0, "#"), filed("B1", 1, "#")],
    [["B1", "A1"]],
  ) fails :not_simultaneous("B1", "A1")
}
