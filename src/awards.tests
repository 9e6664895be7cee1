// Compares `award` with a slow model, on releases of a 4 by 3 map.
import random
import time { Timestamp }
import ./notices { Fate, Holder, Miss }
import ./outcomes { Outcome }
import ./release { Application, Company, Terms }
import ./report
import ./samples { as_list, blocks_of, expect_same, filed, one_day, terms_with }
import ./verdict { OverHoldingLimit, Refusal, Split, TooLarge, TooSmall }

type Applicant = acme | boreal | cobalt
type Column = Int where 0 <= it <= 3
type Row = Int where 0 <= it <= 2
type Few = Int where 0 <= it <= 2
type Several = Int where 0 <= it <= 12
type Spot = (Column, Row)

// An application for the rectangle between two corners, with the `flipped` blocks added or removed.
data Filing {
  by: Applicant,
  day: Few,
  lot: u8,
  corners: (Spot, Spot),
  flipped: [Spot?; 2],
  shuffle_seed: u8?,
  accept_part: Bool,
  targets: [Spot?; 3],
}

data World {
  min_blocks_above_one: Few,
  size_range: Several,
  excluded: [Spot?; 2],
  limits_and_holdings: [(Several, Few); 3],
  filings: [Filing?; 7],
}

fn block_at(spot: Spot) -> Block { Block { column: spot.0, row: spot.1 } }

fn Filing.blocks(self) -> Set<Block> {
  (a, b) = @corners
  var blocks = Set<Block>()
  for row in min(a.1, b.1)..=max(a.1, b.1) {
    for column in min(a.0, b.0)..=max(a.0, b.0) { blocks.add(Block { column, row }) }
  }

  for block in @flipped.filter_map(spot => block_at(try spot)) {
    if not blocks.swap_remove(block) { blocks.add(block) }
  }

  var rng = random.new(@shuffle_seed else return blocks), shuffled = blocks.keys()
  rng.shuffle(edit shuffled)
  Set.of(shuffled)
}

fn Filing.sound_targets(self) -> Set<Block> {
  wanted = @targets.filter_map(spot => block_at(try spot))
  Set.of(wanted.filter(block => @accept_part and @blocks().has(block)))
}

fn World.terms(self) -> Terms {
  var companies = Map<Text, Company>()
  for at, (holding_limit, already_held) in @limits_and_holdings {
    companies[Applicant.all[at].name] = Company { holding_limit, already_held }
  }

  min_blocks = 1 + @min_blocks_above_one
  excluded = Set.of(@excluded.filter_map(spot => block_at(try spot)))
  Terms { min_blocks, max_blocks: min_blocks + @size_range, excluded, companies }
}

// The applications by day, and then as their lots were drawn.
fn World.queue(self) -> List<Application> {
  var queue = List<(Int, u8, Application)>()
  for at, slot in @filings {
    filing = slot else continue
    filed_at = Timestamp.from_nanos(filing.day * one_day)
    application = Application {
      id: "E{at}",
      company: filing.by.name,
      filed_at,
      blocks: filing.blocks(),
      accept_part: filing.accept_part,
      targets: filing.sound_targets(),
    }

    queue.push((filing.day, filing.lot, application))
  }

  queue.sorted_by(entry => (entry.0, entry.1)).map(entry => entry.2)
}

// Each day has one ballot, of the applications that `is_drawn` picks.
fn World.release(self, is_drawn: fn(Application) -> Bool) -> Release {
  queue = @queue()
  var ballots = List<List<Text>>()
  for tied in queue.chunks_by(each => each.filed_at) {
    ballots.push(tied.filter(is_drawn).map(each => each.id))
  }

  Release { terms: @terms(), applications: queue.sorted_by(each => each.id), ballots }
}

fn are_beside(a: Block, b: Block) -> Bool {
  (a.column - b.column).abs() + (a.row - b.row).abs() == 1
}

// Each block takes the lowest label of those beside it, until the labels have settled.
fn model_pieces(blocks: [Block]) -> List<Set<Block>> {
  var labels = List.filled_by(blocks.size, at => at)
  for _ in blocks {
    for i, a in blocks {
      for j, b in blocks {
        if are_beside(a, b) { labels[i] = min(labels[i], labels[j]) }
      }
    }
  }

  var pieces = Map<Int, Set<Block>>()
  for at, block in blocks { pieces.get_or_insert(labels[at], Set()).add(block) }
  pieces.values()
}

fn model_refusal(terms: Terms, company: Text, left: [Block], held: Size) -> Refusal? {
  Terms { min_blocks, max_blocks, companies, .. } = terms
  holding_limit = companies[company].holding_limit
  pieces = model_pieces(left)
  blocks_left = left.size
  if pieces.is_empty() { return :nothing_left }
  if pieces.size > 1 { return :split(Split { pieces }) }
  if blocks_left < min_blocks { return :too_small(TooSmall { blocks_left, min_blocks }) }
  if blocks_left > max_blocks { return :too_large(TooLarge { blocks_left, max_blocks }) }
  if held + blocks_left <= holding_limit { return none }
  :over_holding_limit(OverHoldingLimit { blocks_left, held, holding_limit })
}

fn model_route(from: Block, kept: [Block], ranked: [Block], steps: Map<Block, Int>) -> List<Block> {
  var route: List<Block> = [from]
  if kept.any(block => are_beside(from, block)) { return route }
  next = ranked.first_where(block => are_beside(from, block) and steps[block] == steps[from] - 1)
  route + model_route(next else panic("the piece is connected"), kept, ranked, steps)
}

// Each block is a step further than the nearest beside it, until the distances have settled.
fn model_trim(piece: [Block], start: Block, targets: [Block], allowance: Size) -> List<Block> {
  var steps = Map.of(piece, block => (block, if block == start { 0 } else { piece.size }))
  for _ in piece {
    for a in piece {
      for b in piece {
        if are_beside(a, b) { steps[a] = min(steps[a], steps[b] + 1) }
      }
    }
  }

  by_distance = piece.sorted_by(block => steps[block])
  ranked =
    targets.filter(block => piece.has(block)) + by_distance.filter(block => not targets.has(block))
  var kept = copy ranked[..allowance]
  if model_pieces(kept).size > 1 {
    kept = [start]
    for target in targets.filter(block => piece.has(block)) {
      if kept.has(target) { continue }
      route = model_route(target, kept, ranked, steps)
      if route.size > allowance - kept.size { break }
      kept.append(route)
    }

    while kept.size < allowance {
      next = ranked.first_where(a => not kept.has(a) and kept.any(b => are_beside(a, b)))
      kept.push(next else panic("the piece is connected"))
    }
  }

  piece.filter(block => kept.has(block))
}

fn model_outcome(terms: Terms, application: Application, left: [Block], held: Size) -> Outcome {
  refusal = model_refusal(terms, application.company, left, held)
  if refusal is none { return Outcome { granted: Set.of(left) } }

  pieces = model_pieces(left)
  large_enough = pieces.filter(piece => piece.size >= terms.min_blocks)
  if not application.accept_part or large_enough.is_empty() { return Outcome { refusal } }

  var chosen = large_enough.sorted_by(piece => -piece.size)[0].keys(), start = chosen[0]
  for target in application.targets.keys().reversed() {
    chosen = (large_enough.first_where(piece => piece.has(target)) else continue).keys()
    start = target
  }

  blocks_left = chosen.size
  holding_limit = terms.companies[application.company].holding_limit
  var allowance: Int = terms.max_blocks
  var reason = Refusal.too_large(TooLarge { blocks_left, max_blocks: terms.max_blocks })
  if held + allowance > holding_limit {
    allowance = holding_limit - held
    reason = :over_holding_limit(OverHoldingLimit { blocks_left, held, holding_limit })
  }

  if allowance < terms.min_blocks { return Outcome { refusal: reason } }

  var cuts = List<Refusal>()
  if pieces.size > 1 { cuts.push(:split(Split { pieces })) }
  if blocks_left > allowance {
    chosen = model_trim(chosen, start, application.targets.keys(), allowance)
    cuts.push(reason)
  }

  Outcome { granted: Set.of(chosen), cuts }
}

fn model_fate(
  terms: Terms,
  queue: [Application],
  grants: [Grant],
  turn: Size,
  block: Block,
) -> Fate {
  if terms.excluded.has(block) { return :excluded }
  grant = grants.first_where(each => each.blocks.has(block)) else return :freed_and_vacant
  holder = Holder { application: grant.application, company: grant.company }
  earlier = queue[..turn].first_where(each => each.id == grant.application)
    else return :freed_and_taken(holder)
  if earlier.filed_at < queue[turn].filed_at {
    :lost_to_earlier_filing(holder)
  } else {
    :lost_in_ballot(holder)
  }
}

fn model(terms: Terms, queue: [Application]) -> Awards {
  var grants = List<Grant>(), results = List<Outcome>()
  for each in queue {
    left = each.blocks.keys().filter(block => {
      not terms.excluded.has(block) and not grants.any(grant => grant.blocks.has(block))
    })

    held = terms.companies[each.company].already_held
      + grants.filter(grant => grant.company == each.company).sum(grant => grant.blocks.size)
    outcome = model_outcome(terms, each, left, held)
    if outcome.refusal is none {
      grants.push(Grant { application: each.id, company: each.company, blocks: outcome.granted })
    }

    results.push(outcome)
  }

  var told = Map<Text, List<Notice>>()
  for turn, each in queue {
    Outcome { granted, refusal, cuts } = results[turn]
    missed = each.blocks.keys().filter(block => not granted.has(block)).map(block => {
      Miss { block, fate: model_fate(terms, queue, grants, turn, block) }
    })

    told.get_or_insert(each.company, [])
      .push(Notice { application: each.id, granted, refusal, cuts, missed })
  }

  Awards { grants, notices: told }
}

test "matches the model, however the applications are listed" (world: World) {
  var release = world.release(_ => true)
  expected = model(world.terms(), world.queue())
  expect_same(award(release), expected)

  release.applications.reverse()
  expect_same(award(release), expected)
}

// The 4 by 3 map has little room for winding pieces, or for several that are large enough.
test "matches the model on ragged ground, where everyone accepts part" (seed: u32) {
  most_targets = each(3, 8, 36)
  var rng = random.new(seed), queue = List<Application>()
  for day, id in ["A1", "B1", "A2", "B2"] {
    var blocks = blocks_of("######/".repeat(6)).keys().filter(_ => rng.below(3) > 0)
    rng.shuffle(edit blocks)
    targets = as_list(blocks.first_items(rng.below(most_targets + 1)))
    rng.shuffle(edit blocks)
    queue.push(filed(id, day, as_list(blocks), accept_part: true, targets: targets))
  }

  min_blocks = 1 + rng.below(3)
  company = Company { holding_limit: rng.below(20), already_held: rng.below(3) }
  terms = terms_with(min_blocks, min_blocks + rng.below(10), company: company)
  expect_same(award(Release { terms, applications: queue }), model(terms, queue))
}

fn by_id(take awards: Awards) -> Awards {
  awards.grants.sort_by(grant => grant.application)
  for _, edit told in awards.notices { told.sort_by(notice => notice.application) }
  awards
}

// `queue` is an order that the missing ballots could have had.
fn expect_no_draw_was_skipped(release: Release, queue: [Application]) {
  awards = award(release) catch problem {
    expect problem is :overlap_needs_ballot(_, _) | :limit_needs_ballot(_, _)
    return
  }

  expect by_id(awards) == by_id(model(release.terms, queue))
}

test "an application is left out of a ballot only if no draw could change the result" (
  world: World,
  drawn: Set<Applicant>,
) {
  release = world.release(each => drawn.any(applicant => applicant.name == each.company))
  expect_no_draw_was_skipped(release, world.queue())
}

// Generated filings mostly overlap, so they seldom tie over nothing but a holding limit.
test "no draw is skipped among any three small filings" {
  var choices = List<(Str, Int, Str)>()
  for company in ["A", "B"] {
    for time in 0..2 {
      for picture in ["#", ".#", "..#", "##"] { choices.push((company, time, picture)) }
    }
  }

  accept_part = each(false, true)
  for holding_limit in 2..=4 {
    terms = terms_with(company: Company { holding_limit, already_held: 1 })
    for pick in 0..choices.size.pow(3) {
      applications = List.filled_by(3, at => {
        (company, time, picture) = choices[pick / choices.size.pow(at) % choices.size]
        filed("{company}{at}", time, picture, accept_part: accept_part)
      })

      // This breaks a company's ties the opposite way from their ids.
      queue = applications.reversed().sorted_by(each => each.filed_at)
      expect_no_draw_was_skipped(Release { terms, applications }, queue)
    }
  }
}

fn shown(block: Block) -> Text { as_list([block]) }

test "every list in the report is in the order of the JSON that was filed" (world: World) {
  release = world.release(_ => true)
  text = report.text_of(award(json.decode_strict<Release>(json.encode(release))))

  // A line's blocks belong to the last application that began a line.
  var as_filed = List<Text>()
  for line in text.lines() {
    words = line.words().map(word => copy word.trim_suffix(":"))
    if release.applications.first_where(each => words.first() == each.id) is some(application) {
      as_filed = application.blocks.map(shown)
    }

    listed = words.filter(word => word.starts_with("("))
    expect listed == as_filed.filter(block => listed.has(block))
  }
}

fn plain_fate(fate: Fate) -> Text {
  match fate {
    :excluded => "excluded land"
    :lost_to_earlier_filing(by) =>
      "taken by {by.company}'s {by.application}, which was filed earlier"
    :lost_in_ballot(by) => "taken by {by.company}'s {by.application}, which won the ballot"
    :freed_and_taken(by) => "freed, and then taken by {by.company}'s {by.application}"
    :freed_and_vacant => "freed, and still vacant"
  }
}

// Reads a report back as one fact for each block, which begins with the headings above it.
fn facts_in(text: Str) -> List<Text> {
  var facts = List<Text>(), section = "", application = ""
  for line in text.lines() {
    (label, rest) = line.trim().cut(':')
    if not line.starts_with(" ") {
      section = label
    } else if not line.starts_with("    ") {
      application = label
    }

    for word in (rest else "").words() {
      if not word.starts_with("(") { continue }
      detail = if line.starts_with("    ") { label } else { "granted" }
      facts.push("{section} / {application} / {detail} / {word}")
    }
  }

  facts
}

test "the report has every grant, piece and miss once, under the right headings" (world: World) {
  expected = model(world.terms(), world.queue())
  var facts = List<Text>()
  for grant in expected.grants {
    for block in grant.blocks {
      facts.push("Grants / {grant.application} to {grant.company} / granted / {shown(block)}")
    }
  }

  for company, told in expected.notices {
    for notice in told {
      headings = "Notice to {company} / {notice.application}"
      for miss in notice.missed {
        facts.push("{headings} / {plain_fate(miss.fate)} / {shown(miss.block)}")
      }

      if (notice.refusal else notice.cuts.first()) is some(:split(split)) {
        for piece in split.pieces {
          facts.append(piece.map(block => "{headings} / piece / {shown(block)}"))
        }
      }
    }
  }

  expect facts_in(report.text_of(award(world.release(_ => true)))).sorted() == facts.sorted()
}
