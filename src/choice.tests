import ./report
import ./testing/samples {
  awarded, blocks_of, expect_grant, expect_refusal, filed, partial_e1, split,
}

// A grant has at least 2 blocks.
fn chosen(ground: Set<Block>, targets: Str = "") -> Set<Block>? {
  best_piece(grid.pieces(ground), blocks_of(targets), 2)
}

test "there's no choice if every piece is too small" {
  expect chosen(blocks_of("")) is none
  expect chosen(blocks_of("#.#"), each("", "(0,0)")) is none
}

test "without a target, it's the largest piece, and the first mentioned among equals" {
  ground = blocks_of("##.###.###")
  expect chosen(ground) == blocks_of("...###")
  expect chosen(Set.of(ground.keys().reversed())) == blocks_of(".......###")
}

test "the most wanted target outweighs size, and any number of other targets" {
  expect chosen(blocks_of("###.##"), "(5,0) (0,0) (1,0) (4,0)") == blocks_of("....##")
}

test "a target that's gone, or in a piece that's too small, is passed over" {
  ground = blocks_of("#.##.###")
  expect chosen(ground, "(1,0) (0,0) (2,0)") == blocks_of("..##")
  expect chosen(ground, "(1,0) (0,0)") == blocks_of(".....###")
}

test "the start is the piece's most wanted target, or else its first block" {
  piece = blocks_of("(1,0) (0,0) (2,0)")
  expect start_in(piece, blocks_of("(9,9) (2,0) (0,0)")) == Block { column: 2, row: 0 }
  expect start_in(piece, blocks_of(each("", "(9,9)"))) == Block { column: 1, row: 0 }
}

test "a target chooses the piece, and the other is freed for a later applicant" {
  e2 = filed("E2", 1, "....##", company: "Boreal")
  cuts = [split(["(0,0) (1,0)", "(3,0) (4,0) (5,0)"])]

  largest = awarded([partial_e1("######"), e2], excluded: "(2,0)")
  expect_grant(largest, "E1", "(3,0) (4,0) (5,0)", cuts)
  expect largest.notices["Boreal"][0].refusal == :nothing_left

  aimed = awarded([partial_e1("######", "(1,0)"), e2], excluded: "(2,0)")
  expect_grant(aimed, "E1", "(0,0) (1,0)", cuts)
  expect_grant(aimed, "E2", "(4,0) (5,0)", [])
  expect report.text_of(aimed).lines()[9..12] == [
    "    excluded land: (2,0)",
    "    freed, and still vacant: (3,0)",
    "    freed, and then taken by Boreal's E2: (4,0) (5,0)",
  ]
}

test "targets that are excluded, or in too small a piece, are passed over" {
  blocks = "(6,0) (5,0) (4,0) (3,0) (2,0) (1,0) (0,0)"
  excluded = "(1,0) (4,0)"
  pieces = split(["(6,0) (5,0)", "(3,0) (2,0)", "(0,0)"])
  several = partial_e1(blocks, "(4,0) (0,0) (2,0) (6,0)")
  expect_grant(awarded([several], excluded: excluded), "E1", "(3,0) (2,0)", [pieces])
  expect_grant(awarded([partial_e1(blocks, "(0,0)")], excluded: excluded), "E1", "(6,0) (5,0)", [
    pieces,
  ])
  expect_refusal(awarded([several], min_blocks: 3, excluded: excluded), pieces)
}
