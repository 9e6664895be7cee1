// Compares `award` with the slow model, on generated releases.
import random
import ./notices { Fate }
import ./release { Application, Company }
import ./report
import ./testing/model { model_awards }
import ./testing/samples { as_list, blocks_of, expect_same, filed, terms_with }
import ./testing/worlds { Applicant, World }

test "matches the model, however the applications are listed" (world: World) {
  var release = world.release(_ => true)
  expected = model_awards(world.terms(), world.queue())
  expect_same(award(release), expected)

  release.applications.reverse()
  expect_same(award(release), expected)
}

// The 4 by 3 map has little room for winding pieces, or for several that are large enough.
test "matches the model on ragged ground, where everyone accepts part" (seed: u32) {
  most_targets = each(3, 8, 36)
  var rng = random.new(seed), queue = List<Application>()
  for day, id in ["A1", "B1", "A2", "B2"] {
    var blocks = blocks_of("######/".repeat(6)).keys().filter(_ => rng.below(3) > 0)
    rng.shuffle(edit blocks)
    targets = as_list(blocks.first_items(rng.below(most_targets + 1)))
    rng.shuffle(edit blocks)
    queue.push(filed(id, day, as_list(blocks), accept_part: true, targets: targets))
  }

  min_blocks = 1 + rng.below(3)
  company = Company { holding_limit: rng.below(20), already_held: rng.below(3) }
  terms = terms_with(min_blocks, min_blocks + rng.below(10), company: company)
  expect_same(award(Release { terms, applications: queue }), model_awards(terms, queue))
}

fn by_id(take awards: Awards) -> Awards {
  awards.grants.sort_by(grant => grant.application)
  for _, edit told in awards.notices { told.sort_by(notice => notice.application) }
  awards
}

// `queue` is an order that the missing ballots could have had.
fn expect_no_draw_was_skipped(release: Release, queue: [Application]) {
  awards = award(release) catch problem {
    expect problem is :overlap_needs_ballot(_, _) | :limit_needs_ballot(_, _)
    return
  }

  expect by_id(awards) == by_id(model_awards(release.terms, queue))
}

test "an application is left out of a ballot only if no draw could change the result" (
  world: World,
  drawn: Set<Applicant>,
) {
  release = world.release(each => drawn.any(applicant => applicant.name == each.company))
  expect_no_draw_was_skipped(release, world.queue())
}

// Generated filings mostly overlap, so they seldom tie over nothing but a holding limit.
test "no draw is skipped among any three small filings" {
  var choices = List<(Str, Int, Str)>()
  for company in ["A", "B"] {
    for time in 0..2 {
      for picture in ["#", ".#", "..#", "##"] { choices.push((company, time, picture)) }
    }
  }

  accept_part = each(false, true)
  for holding_limit in 2..=4 {
    terms = terms_with(company: Company { holding_limit, already_held: 1 })
    for pick in 0..choices.size.pow(3) {
      applications = List.filled_by(3, at => {
        (company, time, picture) = choices[pick / choices.size.pow(at) % choices.size]
        filed("{company}{at}", time, picture, accept_part: accept_part)
      })

      // This breaks a company's ties the opposite way from their ids.
      queue = applications.reversed().sorted_by(each => each.filed_at)
      expect_no_draw_was_skipped(Release { terms, applications }, queue)
    }
  }
}

fn shown(block: Block) -> Text { as_list([block]) }

test "every list in the report is in the order of the JSON that was filed" (world: World) {
  release = world.release(_ => true)
  text = report.text_of(award(json.decode_strict<Release>(json.encode(release))))

  // A line's blocks belong to the last application that began a line.
  var as_filed = List<Text>()
  for line in text.lines() {
    words = line.words().map(word => copy word.trim_suffix(":"))
    if release.applications.first_where(each => words.first() == each.id) is some(application) {
      as_filed = application.blocks.map(shown)
    }

    listed = words.filter(word => word.starts_with("("))
    expect listed == as_filed.filter(block => listed.has(block))
  }
}

fn plain_fate(fate: Fate) -> Text {
  match fate {
    :excluded => "excluded land"
    :lost_to_earlier_filing(by) =>
      "taken by {by.company}'s {by.application}, which was filed earlier"
    :lost_in_ballot(by) => "taken by {by.company}'s {by.application}, which won the ballot"
    :freed_and_taken(by) => "freed, and then taken by {by.company}'s {by.application}"
    :freed_and_vacant => "freed, and still vacant"
  }
}

// Reads a report back as one fact for each block, which begins with the headings above it.
fn facts_in(text: Str) -> List<Text> {
  var facts = List<Text>(), section = "", application = ""
  for line in text.lines() {
    (label, rest) = line.trim().cut(':')
    if not line.starts_with(" ") {
      section = label
    } else if not line.starts_with("    ") {
      application = label
    }

    for word in (rest else "").words() {
      if not word.starts_with("(") { continue }
      detail = if line.starts_with("    ") { label } else { "granted" }
      facts.push("{section} / {application} / {detail} / {word}")
    }
  }

  facts
}

test "the report has every grant, piece and miss once, under the right headings" (world: World) {
  expected = model_awards(world.terms(), world.queue())
  var facts = List<Text>()
  for grant in expected.grants {
    for block in grant.blocks {
      facts.push("Grants / {grant.application} to {grant.company} / granted / {shown(block)}")
    }
  }

  for company, told in expected.notices {
    for notice in told {
      headings = "Notice to {company} / {notice.application}"
      for miss in notice.missed {
        facts.push("{headings} / {plain_fate(miss.fate)} / {shown(miss.block)}")
      }

      if (notice.refusal else notice.cuts.first()) is some(:split(split)) {
        for piece in split.pieces {
          facts.append(piece.map(block => "{headings} / piece / {shown(block)}"))
        }
      }
    }
  }

  expect facts_in(report.text_of(award(world.release(_ => true)))).sorted() == facts.sorted()
}
