import ./testing/samples { filed, terms_with }

fn check_records(applications: [Application], ballots: List<List<Text>> = []) {
  Release { terms: terms_with(), applications: copy applications, ballots }.check()
}

test "sound records pass" {
  check_records([])
  check_records([filed("A1", 0, "#"), filed("B1", 0, "#")], [["B1", "A1"], []])
}

test "two applications can't share an id" {
  expect check_records([filed("A1", 0, "#"), filed("A1", 1, ".#")]) fails :repeated_id("A1")
}

test "an applicant has to be listed" {
  expect check_records([filed("Z1", 0, "#")]) fails :unknown_company("Z1", "Z")
}

fn aiming_at(targets: Str, accept_part: Bool) -> Application {
  filed("A1", 0, "##", accept_part: accept_part, targets: targets)
}

test "targets are only for an application that accepts part" {
  expect check_records([
    aiming_at(each("(1,0)", "(1,0) (9,9) (8,8)"), false),
  ]) fails :targets_without_part("A1")
  check_records([aiming_at("(1,0)", true)])
  check_records([aiming_at("", each(false, true))])
}

test "the first target that wasn't applied for is reported" {
  expect check_records([aiming_at("(1,0) (9,9) (8,8)", true)]) fails :unknown_target("A1", Block {
    column: 9,
    row: 9,
  })
}

test "targets are checked just after their own application's company" {
  faulty = aiming_at("(9,9)", each(false, true))
  expect check_records([Application { ..faulty, company: "Z" }]) fails :unknown_company("A1", "Z")
  expect check_records([filed("A1", 0, "#"), faulty]) fails :repeated_id("A1")

  next = filed(each("A1", "Z1"), 0, "#")
  expect check_records([aiming_at("(9,9)", false), next], [["C1"]]) fails :targets_without_part(
    "A1"
  )
  expect check_records([aiming_at("(9,9)", true), next], [["C1"]]) fails :unknown_target("A1", _)
}

test "an application's JSON has only the optional fields that it uses" {
  plain = `{"id":"A1","company":"A","filed_at":"1970-01-01T00:00:00Z","blocks":[[0,0],[1,0]]`
  expect json.encode(aiming_at("", false)) == plain + "}"
  expect json.encode(aiming_at("(1,0) (0,0)", true))
    == plain + `,"accept_part":true,"targets":[[1,0],[0,0]]}`
}

test "a ballot can only name applications" {
  expect check_records([filed("A1", 0, "#")], [["A1", "B1"]]) fails :unknown_in_ballot("B1")
}

test "a ballot can't put a later filing ahead, even by a nanosecond" {
  expect check_records(
    [filed("A1", 0, "#"), filed("B1", 1, "#")],
    [["B1", "A1"]],
  ) fails :not_simultaneous("B1", "A1")
}
