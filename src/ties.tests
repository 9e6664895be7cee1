// Which simultaneous applications need a ballot.
import ./awards { Awards, award }
import ./release { Company }
import ./testing/model { model_awards }
import ./testing/samples {
  awarded, expect_grant, filed, over_limit, partial_e1, queued, terms_with, too_large,
}
import ./testing/worlds { Applicant, World }

test "simultaneous filings that overlap have to be in one ballot" {
  tied = [filed("A1", 0, "##"), filed("B1", 0, ".##"), filed("C1", 0, "..#")]
  expect queued(copy tied) fails :overlap_needs_ballot("A1", "B1")
  expect queued(copy tied, [["A1", "B1"]]) fails :overlap_needs_ballot("B1", "C1")
  expect queued(copy tied, [["A1", "B1"], ["C1"]]) fails :overlap_needs_ballot("B1", "C1")
  expect queued(copy tied, [["C1", "A1", "B1"]]) == "C1 A1 B1"
}

test "separate contests can have separate ballots" {
  expect queued(
    [filed("A1", 0, "#"), filed("B1", 0, "#"), filed("A2", 0, ".#"), filed("C1", 0, ".#")],
    [["B1", "A1"], ["A2", "C1"]],
  ) == "B1 A1 A2 C1"
}

test "filings that only overlap on excluded land need no ballot" {
  expect queued([filed("B1", 0, "##"), filed("A1", 0, ".##")], terms: terms_with(excluded: ".#"))
    == "A1 B1"
}

test "a company's own filings need a ballot only if they could reach its limit" {
  terms = terms_with(company: Company { holding_limit: 5, already_held: 1 })
  tied: List<Application> = [filed("A1", 1, "##"), filed("A2", 1, "..##")]
  expect queued(tied, terms: terms) == "A1 A2"
  expect queued(tied + [filed("A3", 2, "/#")], terms: terms) == "A1 A2 A3"
  expect queued(tied + [filed("A0", 0, "/#")], terms: terms) fails :limit_needs_ballot("A1", "A2")
  expect queued(tied + [filed("A0", 0, "/#")], [["A2", "A1"]], terms) == "A0 A2 A1"
}

fn by_id(take awards: Awards) -> Awards {
  awards.grants.sort_by(grant => grant.application)
  for _, edit told in awards.notices { told.sort_by(notice => notice.application) }
  awards
}

// `queue` is an order that the missing ballots could have had.
fn expect_no_draw_was_skipped(release: Release, queue: [Application]) {
  awards = award(release) catch problem {
    expect problem is :overlap_needs_ballot(_, _) | :limit_needs_ballot(_, _)
    return
  }

  expect by_id(awards) == by_id(model_awards(release.terms, queue))
}

test "an application is left out of a ballot only if no draw could change the result" (
  world: World,
  drawn: Set<Applicant>,
) {
  release = world.release(each => drawn.any(applicant => applicant.name == each.company))
  expect_no_draw_was_skipped(release, world.queue())
}

// Generated filings mostly overlap, so they seldom tie over nothing but a holding limit.
test "no draw is skipped among any three small filings" {
  var choices = List<(Str, Int, Str)>()
  for company in ["A", "B"] {
    for time in 0..2 {
      for picture in ["#", ".#", "..#", "##"] { choices.push((company, time, picture)) }
    }
  }

  accept_part = each(false, true)
  for holding_limit in 2..=4 {
    terms = terms_with(company: Company { holding_limit, already_held: 1 })
    for pick in 0..choices.size.pow(3) {
      applications = List.filled_by(3, at => {
        (company, time, picture) = choices[pick / choices.size.pow(at) % choices.size]
        filed("{company}{at}", time, picture, accept_part: accept_part)
      })

      // This breaks a company's ties the opposite way from their ids.
      queue = applications.reversed().sorted_by(each => each.filed_at)
      expect_no_draw_was_skipped(Release { terms, applications }, queue)
    }
  }
}

test "a ballot decides which of a company's filings uses up its room" {
  tied = [partial_e1("#######"), filed("E2", 0, "/////####", company: "Acme", accept_part: true)]
  acme = Company { holding_limit: 8 }
  expect awarded(tied, acme: acme) fails Problem.limit_needs_ballot("E1", "E2")

  e1_first = awarded(tied, acme: acme, ballots: [["E1", "E2"]])
  expect_grant(e1_first, "E1", "(0,0) (1,0) (2,0) (3,0) (4,0) (5,0)", [too_large(7, 6)])
  expect_grant(e1_first, "E2", "(0,5) (1,5)", [over_limit(4, 6, 8)])

  e2_first = awarded(tied, acme: acme, ballots: [["E2", "E1"]])
  expect_grant(e2_first, "E2", "(0,5) (1,5) (2,5) (3,5)", [])
  expect_grant(e2_first, "E1", "(0,0) (1,0) (2,0) (3,0)", [over_limit(7, 4, 8)])
}
