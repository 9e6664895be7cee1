import ./samples { drawn, written }

fn trimmed(piece: Set<Block>, start: Str, count: Size) -> Text {
  nearest(piece, written(start).key_at(0), count).map(grid.shown_block).join(" ")
}

test "equally near blocks are kept as they're listed" {
  square = drawn("###/###/###")
  expect trimmed(square, "(1,1)", 4) == "(1,0) (0,1) (1,1) (2,1)"
  expect trimmed(square, "(0,0)", 4) == "(0,0) (1,0) (2,0) (0,1)"
  expect trimmed(Set.of(square.keys().reversed()), "(0,0)", 4) == "(0,2) (0,1) (1,0) (0,0)"
}

test "a tie goes by the block's own place, and not by that of the block that leads to it" {
  expect trimmed(written("(0,0) (1,0) (-1,0) (-2,0) (2,0)"), "(0,0)", 4)
    == "(0,0) (1,0) (-1,0) (-2,0)"
}

test "steps stay within the piece" {
  horseshoe = written("(2,0) (0,0) (2,1) (0,1) (2,2) (1,2) (0,2)")
  expect trimmed(horseshoe, "(0,0)", 4) == "(0,0) (0,1) (1,2) (0,2)"
}

test "it can keep just the start, or everything" {
  expect trimmed(drawn("###"), "(2,0)", 1) == "(2,0)"
  expect trimmed(drawn("###"), "(2,0)", 3) == "(0,0) (1,0) (2,0)"
}

test "a piece at the edge of the grid can be trimmed" {
  edge = List.filled_by(3, at => Block { column: Int.max_value() - at, row: Int.min_value() })
  expect nearest(Set.of(edge), edge[0], 2).keys() == edge[..2]
}
