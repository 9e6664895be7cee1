import ./grid { Block }
import ./testing/samples { filed, queued, terms_with }

fn check(applications: [Application], ballots: List<List<Text>> = []) {
  check_records(Release { terms: terms_with(), applications: copy applications, ballots })
}

test "sound records pass" {
  check([])
  check([filed("A1", 0, "#"), filed("B1", 0, "#")], [["B1", "A1"], []])
}

test "two applications can't share an id" {
  expect check([filed("A1", 0, "#"), filed("A1", 1, ".#")]) fails :repeated_id("A1")
}

test "an applicant has to be listed" {
  expect check([filed("Z1", 0, "#")]) fails :unknown_company("Z1", "Z")
}

fn aiming_at(targets: Str, accept_part: Bool) -> Application {
  filed("A1", 0, "##", accept_part: accept_part, targets: targets)
}

test "targets are only for an application that accepts part" {
  expect check([aiming_at(each("(1,0)", "(1,0) (9,9) (8,8)"), false)]) fails :targets_without_part(
    "A1"
  )
  check([aiming_at("(1,0)", true)])
  check([aiming_at("", each(false, true))])
}

test "the first target that wasn't applied for is reported" {
  expect check([aiming_at("(1,0) (9,9) (8,8)", true)]) fails :unknown_target("A1", Block {
    column: 9,
    row: 9,
  })
}

test "targets are checked just after their own application's company" {
  faulty = aiming_at("(9,9)", each(false, true))
  expect check([Application { ..faulty, company: "Z" }]) fails :unknown_company("A1", "Z")
  expect check([filed("A1", 0, "#"), faulty]) fails :repeated_id("A1")

  next = filed(each("A1", "Z1"), 0, "#")
  expect check([aiming_at("(9,9)", false), next], [["C1"]]) fails :targets_without_part("A1")
  expect check([aiming_at("(9,9)", true), next], [["C1"]]) fails :unknown_target("A1", _)
}

test "a ballot can only name applications" {
  expect check([filed("A1", 0, "#")], [["A1", "B1"]]) fails :unknown_in_ballot("B1")
}

test "a ballot can't put a later filing ahead, even by a nanosecond" {
  expect check([filed("A1", 0, "#"), filed("B1", 1, "#")], [["B1", "A1"]]) fails :not_simultaneous(
    "B1",
    "A1",
  )
}

test "an application is drawn only once" {
  expect queued([filed("A1", 0, "#")], [["A1", "A1"]]) fails :drawn_twice("A1")
  expect queued([filed("A1", 0, "#")], [["A1"], ["A1"]]) fails :drawn_twice("A1")
}

test "the first fault is reported: in the applications as listed, then the ballots, then a tie" {
  tied: List<Application> = [filed("A1", 0, "#"), filed("B1", 0, "#")]
  repeated = filed("A1", 1, "")
  unlisted = filed("Z1", 1, "")
  expect queued(tied + [repeated, unlisted], [["C1"]]) fails :repeated_id("A1")
  expect queued(tied + [unlisted, repeated], [["C1"]]) fails :unknown_company("Z1", "Z")
  expect queued(tied, [["C1"], ["C2"]]) fails :unknown_in_ballot("C1")
  expect queued(tied, [["A1", "A1"], ["C1"]]) fails :unknown_in_ballot("C1")
  expect queued(tied, [["A1", "A1"]]) fails :drawn_twice("A1")
}
