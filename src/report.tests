import ./release { Application, Release }
import ./testing/samples { filed, terms_with }

fn report_on(take applications: List<Application>) -> Text {
  text_of(awards.award(Release { terms: terms_with(min_blocks: 2, max_blocks: 3), applications }))
}

test "a release with no grants says so" { expect report_on([]) == "Grants\n  none\n" }

test "refusals for size give their numbers" {
  expect report_on([filed("A1", 0, "#"), filed("A2", 1, "####"), filed("A3", 2, "")]) == """
    Grants
      none

    Notice to A
      A1: refused, because it had 1 block left, and the minimum is 2
        freed, and still vacant: (0,0)
      A2: refused, because it had 4 blocks left, and the maximum is 3
        freed, and still vacant: (0,0) (1,0) (2,0) (3,0)
      A3: refused, because none of its blocks were open

    """
}

test "a split refusal counts its pieces" {
  for count in 2..=5 {
    expect report_on([filed("A1", 0, "#.".repeat(count))])
      .contains("  A1: refused, because what was left is in {count} pieces\n")
  }
}

test "a name can't forge a line" {
  report = report_on([filed("A1\n  B1", 0, "##")])
  expect report.lines().size == report_on([filed("A1", 0, "##")]).lines().size
}

test "an id can't pass for someone else's grant, or for a line of another notice" {
  grant = "A1 to B: (5,5) (5,6)"
  expect report_on([filed(grant, 0, "##")]).lines()[1]
    == `  "A1 to B: (5,5) (5,6)" to A: (0,0) (1,0)`

  indented = filed("  excluded land", 1, "/##", company: "A")
  expect report_on([filed("A1", 0, "##"), indented]).lines().last()
    == `  "  excluded land": granted 2 blocks`
}

test "ids that differ only in what can't be seen are told apart" {
  expect report_on([filed("A1\t", 0, "##")]) != report_on([filed("A1\n", 0, "##")])
}
