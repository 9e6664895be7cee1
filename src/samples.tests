// Short ways for a test to write its ground, applications and terms.
import time { Timestamp }
import ./grid { Block }
import ./release { Application, Company, Terms }

// Returns a block for each "#" in a picture such as "##./.##", where "/" starts the next row.
pub fn drawn(picture: Str) -> Set<Block> {
  var ground = Set<Block>()
  for row, line in picture.split('/').list() {
    for column, mark in line.bytes {
      if mark == '#' { ground.add(Block { column, row }) }
    }
  }

  ground
}

// Returns the blocks of a list such as "(2,0) (-1,0)", in that order.
pub fn written(list: Str) -> Set<Block> {
  Set.of(list.words().map(word => {
    numbers = word.trim_prefix("(").trim_suffix(")").split(',').filter_map(part => part.to_int())
    Block { column: numbers[0], row: numbers[1] }
  }))
}

// The id's first letter is the company, so "A1" and "A2" are both filed by "A".
pub fn filed(id: Str, nanosecond: Int, picture: Str) -> Application {
  Application {
    id,
    company: id.first_bytes(1),
    filed_at: Timestamp.from_nanos(nanosecond),
    blocks: drawn(picture),
  }
}

// Terms for the companies "A", "B" and "C", whose limits are loose unless they're given.
pub fn terms_with(
  min_blocks: Size = 1,
  max_blocks: Size = 99,
  excluded: Str = "",
  company: Company = Company { holding_limit: 99 },
) -> Terms {
  companies: Map<Text, Company> = Map.of_pairs([("A", company), ("B", company), ("C", company)])
  Terms { min_blocks, max_blocks, excluded: drawn(excluded), companies }
}
