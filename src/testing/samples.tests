// Short ways for a test to write its ground, applications and terms, and to check their awards.
import json
import time { Timestamp }
import ../awards { Awards }
import ../grid { Block }
import ../priority
import ../release { Application, Company, Release, Terms }
import ../report
import ../verdict { OverHoldingLimit, Refusal, Split, TooLarge, TooSmall }

// In nanoseconds, as `filed` takes its time.
pub const one_day = 24 * 60 * 60 * 1_000_000_000

// Returns the blocks of a list such as "(2,0) (-1,0)", in that order. Any other text is a picture
// such as "##./.##", which has a block for each "#", and in which "/" starts the next row.
pub fn blocks_of(text: Str) -> Set<Block> {
  if text.starts_with("(") { return Set.of(text.words().map(block_of)) }

  var ground = Set<Block>()
  for row, line in text.split('/').list() {
    for column, mark in line.bytes {
      if mark == '#' { ground.add(Block { column, row }) }
    }
  }

  ground
}

fn block_of(word: Str) -> Block {
  numbers = word.trim_prefix("(").trim_suffix(")").split(',').filter_map(part => part.to_int())
  Block { column: numbers[0], row: numbers[1] }
}

// Writes the list that `blocks_of` reads. It shares no code with the report, which it helps to
// check.
pub fn as_list(blocks: [Block]) -> Text {
  blocks.map(block => "({block.column},{block.row})").join(" ")
}

// Unless a company is given, it's the id's first letter, so "A1" and "A2" are both filed by "A".
pub fn filed(
  id: Str,
  nanosecond: Int,
  blocks: Str,
  company: Str? = none,
  accept_part: Bool = false,
  targets: Str = "",
) -> Application {
  Application {
    id,
    company: company else id.first_bytes(1),
    filed_at: Timestamp.from_nanos(nanosecond),
    blocks: blocks_of(blocks),
    accept_part,
    targets: blocks_of(targets),
  }
}

// Acme's E1, which accepts part.
pub fn partial_e1(blocks: Str, targets: Str = "") -> Application {
  filed("E1", 0, blocks, company: "Acme", accept_part: true, targets: targets)
}

// The limits are loose unless they're given. Each of the named companies has the same holding.
pub fn terms_with(
  min_blocks: Size = 1,
  max_blocks: Size = 99,
  excluded: Str = "",
  company: Company = Company { holding_limit: 99 },
  names: List<Text> = ["A", "B", "C"],
) -> Terms {
  companies = Map.of(names, name => (name, company))
  Terms { min_blocks, max_blocks, excluded: blocks_of(excluded), companies }
}

pub fn split(pieces: [Str]) -> Refusal { :split(Split { pieces: pieces.map(blocks_of) }) }

pub fn too_small(blocks_left: Size, min_blocks: Size) -> Refusal {
  :too_small(TooSmall { blocks_left, min_blocks })
}

pub fn too_large(blocks_left: Size, max_blocks: Size) -> Refusal {
  :too_large(TooLarge { blocks_left, max_blocks })
}

pub fn over_limit(blocks_left: Size, held: Size, holding_limit: Size) -> Refusal {
  :over_holding_limit(OverHoldingLimit { blocks_left, held, holding_limit })
}

// Returns the applications' ids, in priority order.
pub fn queued(
  take applications: List<Application>,
  take ballots: List<List<Text>> = [],
  take terms: Terms = terms_with(),
) -> Text {
  priority.in_priority_order(Release { terms, applications, ballots })
    .map(each => each.id)
    .join(" ")
}

// Decides a release between Acme and Boreal, which has to come out the same by way of its JSON.
pub fn awarded(
  applications: [Application],
  min_blocks: Size = 2,
  max_blocks: Size = 6,
  excluded: Str = "",
  acme: Company = Company { holding_limit: 50 },
  ballots: List<List<Text>> = [],
) -> Awards {
  var terms =
    terms_with(min_blocks, max_blocks, excluded, Company { holding_limit: 50 }, ["Acme", "Boreal"])
  terms.companies["Acme"] = acme
  release = Release { terms, applications: copy applications, ballots }
  result = awards.award(json.decode_strict<Release>(json.encode(release)))
  expect_same(result, awards.award(release))
  result
}

// `==` ignores the order of every Set and Map, but their JSON shows it.
pub fn expect_same(actual: Awards, expected: Awards) {
  expect actual == expected
  expect json.encode(actual) == json.encode(expected)
}

pub fn expect_grant(result: Awards, id: Str, blocks: Str, cuts: [Refusal]) {
  grant = result.grants.first_where(each => each.application == id) else panic("there's no grant")
  expect as_list(grant.blocks.keys()) == blocks

  told = result.notices[grant.company].filter(notice => notice.application == id)
  expect told.map(notice => (notice.granted.keys(), notice.refusal is none, notice.cuts))
    == [(grant.blocks.keys(), true, copy cuts)]
}

// Acme's first application is refused, and nothing is granted.
pub fn expect_refusal(result: Awards, refusal: Refusal) {
  notice = result.notices["Acme"][0]
  expect result.grants.is_empty() and notice.granted.is_empty()
  expect notice.refusal == refusal
  expect not json.encode(result).contains("cuts")
}

// The report on a release whose grants have 2 or 3 blocks.
pub fn report_on(take applications: List<Application>) -> Text {
  report.text_of(awards.award(Release {
    terms: terms_with(min_blocks: 2, max_blocks: 3),
    applications,
  }))
}
