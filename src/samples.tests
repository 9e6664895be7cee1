// Short ways for a test to write its ground, applications and terms.
import time { Timestamp }
import ./grid { Block }
import ./release { Application, Company, Terms }

// In nanoseconds, as `filed` takes its time.
pub const one_day = 24 * 60 * 60 * 1_000_000_000

// Returns the blocks of a list such as "(2,0) (-1,0)", in that order. Any other text is a picture
// such as "##./.##", which has a block for each "#", and in which "/" starts the next row.
pub fn blocks_of(text: Str) -> Set<Block> {
  if text.starts_with("(") { return Set.of(text.words().map(block_of)) }

  var ground = Set<Block>()
  for row, line in text.split('/').list() {
    for column, mark in line.bytes {
      if mark == '#' { ground.add(Block { column, row }) }
    }
  }

  ground
}

fn block_of(word: Str) -> Block {
  numbers = word.trim_prefix("(").trim_suffix(")").split(',').filter_map(part => part.to_int())
  Block { column: numbers[0], row: numbers[1] }
}

// Writes the list that `blocks_of` reads. It shares no code with the report, which it helps to
// check.
pub fn as_list(blocks: [Block]) -> Text {
  blocks.map(block => "({block.column},{block.row})").join(" ")
}

// Unless a company is given, it's the id's first letter, so "A1" and "A2" are both filed by "A".
pub fn filed(
  id: Str,
  nanosecond: Int,
  blocks: Str,
  company: Str? = none,
  accept_part: Bool = false,
  targets: Str = "",
) -> Application {
  Application {
    id,
    company: company else id.first_bytes(1),
    filed_at: Timestamp.from_nanos(nanosecond),
    blocks: blocks_of(blocks),
    accept_part,
    targets: blocks_of(targets),
  }
}

// The limits are loose unless they're given. Each of the named companies has the same holding.
pub fn terms_with(
  min_blocks: Size = 1,
  max_blocks: Size = 99,
  excluded: Str = "",
  company: Company = Company { holding_limit: 99 },
  names: List<Text> = ["A", "B", "C"],
) -> Terms {
  companies = Map.of(names, name => (name, company))
  Terms { min_blocks, max_blocks, excluded: blocks_of(excluded), companies }
}
