import ./testing/model { model_awards }
import ./testing/samples { as_list, filed, report_on }
import ./testing/worlds { World }

test "a release with no grants says so" { expect report_on([]) == "Grants\n  none\n" }

test "refusals for size give their numbers" {
  expect report_on([filed("A1", 0, "#"), filed("A2", 1, "####"), filed("A3", 2, "")]) == """
    Grants
      none

    Notice to A
      A1: refused, because it had 1 block left, and the minimum is 2
        freed, and still vacant: (0,0)
      A2: refused, because it had 4 blocks left, and the maximum is 3
        freed, and still vacant: (0,0) (1,0) (2,0) (3,0)
      A3: refused, because none of its blocks were open

    """
}

test "a split refusal counts its pieces" {
  for count in 2..=5 {
    expect report_on([filed("A1", 0, "#.".repeat(count))])
      .contains("  A1: refused, because what was left is in {count} pieces\n")
  }
}

fn plain_fate(fate: Fate) -> Text {
  match fate {
    :excluded => "excluded land"
    :lost_to_earlier_filing(by) =>
      "taken by {by.company}'s {by.application}, which was filed earlier"
    :lost_in_ballot(by) => "taken by {by.company}'s {by.application}, which won the ballot"
    :freed_and_taken(by) => "freed, and then taken by {by.company}'s {by.application}"
    :freed_and_vacant => "freed, and still vacant"
  }
}

// Reads a report back as one fact for each block, which begins with the headings above it.
fn facts_in(text: Str) -> List<Text> {
  var facts = List<Text>(), section = "", application = ""
  for line in text.lines() {
    (label, rest) = line.trim().cut(':')
    if not line.starts_with(" ") {
      section = label
    } else if not line.starts_with("    ") {
      application = label
    }

    for word in (rest else "").words() {
      if not word.starts_with("(") { continue }
      detail = if line.starts_with("    ") { label } else { "granted" }
      facts.push("{section} / {application} / {detail} / {word}")
    }
  }

  facts
}

test "the report has every grant, piece and miss once, under the right headings" (world: World) {
  expected = model_awards(world.terms(), world.queue())
  var facts = List<Text>()
  for grant in expected.grants {
    for block in grant.blocks {
      facts.push("Grants / {grant.application} to {grant.company} / granted / {as_list([block])}")
    }
  }

  for company, told in expected.notices {
    for notice in told {
      headings = "Notice to {company} / {notice.application}"
      for miss in notice.missed {
        facts.push("{headings} / {plain_fate(miss.fate)} / {as_list([miss.block])}")
      }

      if (notice.refusal else notice.cuts.first()) is some(:split(split)) {
        for piece in split.pieces {
          facts.append(piece.map(block => "{headings} / piece / {as_list([block])}"))
        }
      }
    }
  }

  expect facts_in(text_of(awards.award(world.release(_ => true)))).sorted() == facts.sorted()
}
