import ./samples { drawn, written }

// A grant has at least 2 blocks.
fn chosen(ground: Set<Block>, targets: Str = "") -> Set<Block>? {
  best_piece(grid.pieces(ground), written(targets), 2)
}

test "there's no choice if every piece is too small" {
  expect chosen(drawn("")) is none
  expect chosen(drawn("#.#"), each("", "(0,0)")) is none
}

test "without a target, it's the largest piece, and the first mentioned among equals" {
  ground = drawn("##.###.###")
  expect chosen(ground) == drawn("...###")
  expect chosen(Set.of(ground.keys().reversed())) == drawn(".......###")
}

test "the most wanted target outweighs size, and any number of other targets" {
  expect chosen(drawn("###.##"), "(5,0) (0,0) (1,0) (4,0)") == drawn("....##")
}

test "a target that's gone, or in a piece that's too small, is passed over" {
  ground = drawn("#.##.###")
  expect chosen(ground, "(1,0) (0,0) (2,0)") == drawn("..##")
  expect chosen(ground, "(1,0) (0,0)") == drawn(".....###")
}

test "the start is the piece's most wanted target, or else its first block" {
  piece = written("(1,0) (0,0) (2,0)")
  expect start_in(piece, written("(9,9) (2,0) (0,0)")) == Block { column: 2, row: 0 }
  expect start_in(piece, written(each("", "(9,9)"))) == Block { column: 1, row: 0 }
}
