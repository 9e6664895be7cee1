import ./testing/samples { blocks_of }

// A grant has at least 2 blocks.
fn chosen(ground: Set<Block>, targets: Str = "") -> Set<Block>? {
  best_piece(grid.pieces(ground), blocks_of(targets), 2)
}

test "there's no choice if every piece is too small" {
  expect chosen(blocks_of("")) is none
  expect chosen(blocks_of("#.#"), each("", "(0,0)")) is none
}

test "without a target, it's the largest piece, and the first mentioned among equals" {
  ground = blocks_of("##.###.###")
  expect chosen(ground) == blocks_of("...###")
  expect chosen(Set.of(ground.keys().reversed())) == blocks_of(".......###")
}

test "the most wanted target outweighs size, and any number of other targets" {
  expect chosen(blocks_of("###.##"), "(5,0) (0,0) (1,0) (4,0)") == blocks_of("....##")
}

test "a target that's gone, or in a piece that's too small, is passed over" {
  ground = blocks_of("#.##.###")
  expect chosen(ground, "(1,0) (0,0) (2,0)") == blocks_of("..##")
  expect chosen(ground, "(1,0) (0,0)") == blocks_of(".....###")
}

test "the start is the piece's most wanted target, or else its first block" {
  piece = blocks_of("(1,0) (0,0) (2,0)")
  expect start_in(piece, blocks_of("(9,9) (2,0) (0,0)")) == Block { column: 2, row: 0 }
  expect start_in(piece, blocks_of(each("", "(9,9)"))) == Block { column: 1, row: 0 }
}
