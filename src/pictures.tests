// Lets a test draw its ground.
import ./grid { Block }

// Returns a block for each "#" in a picture such as "##./.##", where "/" starts the next row.
pub fn drawn(picture: Str) -> Set<Block> {
  var ground = Set<Block>()
  for row, line in picture.split('/').list() {
    for column, mark in line.bytes {
      if mark == '#' { ground.add(Block { column, row }) }
    }
  }

  ground
}
