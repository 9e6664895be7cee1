import ./testing/samples { as_list, blocks_of }

fn left_of(piece: Str, targets: Str, allowance: Size) -> Text {
  as_list(trimmed(blocks_of(piece), blocks_of(targets), allowance).keys())
}

test "equally near blocks are kept as they're listed" {
  square = "###/###/###"
  expect left_of(square, "(1,1)", 4) == "(1,0) (0,1) (1,1) (2,1)"
  expect left_of(square, "(0,0)", 4) == "(0,0) (1,0) (2,0) (0,1)"
  expect left_of(as_list(blocks_of(square).keys().reversed()), "(0,0)", 4)
    == "(0,2) (0,1) (1,0) (0,0)"
}

test "a tie goes by the block's own place, and not by that of the block that leads to it" {
  expect left_of("(0,0) (1,0) (-1,0) (-2,0) (2,0)", "(0,0)", 4) == "(0,0) (1,0) (-1,0) (-2,0)"
}

test "steps stay within the piece" {
  horseshoe = "(2,0) (0,0) (2,1) (0,1) (2,2) (1,2) (0,2)"
  expect left_of(horseshoe, "(0,0)", 4) == "(0,0) (0,1) (1,2) (0,2)"
}

test "it can keep just the start, or everything" {
  expect left_of("###", "(2,0)", 1) == "(2,0)"
  expect left_of("###", "(2,0)", 3) == "(0,0) (1,0) (2,0)"
}

test "a piece at the edge of the grid can be trimmed" {
  edge = List.filled_by(3, at => Block { column: Int.max_value() - at, row: Int.min_value() })
  targets = Set.of(edge[..each(0..=3)])
  expect trimmed(Set.of(edge), targets, 2).keys() == edge[..2]
  expect trimmed(Set.of(edge), Set.of([edge[2], edge[0]]), 2).keys() == edge[1..]
}

test "a target is kept if only a less wanted one joins it to the rest" {
  expect left_of("######", "(2,0) (5,0) (4,0) (3,0)", 4) == "(2,0) (3,0) (4,0) (5,0)"
}

test "a target that would be cut off is given up, however many there are" {
  expect left_of("######", "(0,0) (5,0)", 3) == "(0,0) (1,0) (2,0)"
  expect left_of("######", "(0,0) (5,0) (4,0)", 3) == "(0,0) (1,0) (2,0)"
  expect left_of("##/##", "(0,0) (1,1)", 2) == "(0,0) (1,0)"
}

test "the room that a cut off target leaves goes to a target in reach, before other ground" {
  expect left_of("#######", "(1,0) (6,0) (2,0)", 2) == "(1,0) (2,0)"
  expect left_of("#########", "(2,0) (8,0) (3,0) (4,0)", 4) == "(1,0) (2,0) (3,0) (4,0)"
}

test "a route is kept if it just fits, and otherwise none of it is" {
  expect left_of("######", "(2,0) (5,0)", 4) == "(2,0) (3,0) (4,0) (5,0)"
  expect left_of("######", "(2,0) (5,0)", 3) == "(1,0) (2,0) (3,0)"
}

test "no route is tried after one that doesn't fit" {
  expect left_of("#########", "(3,0) (8,0) (5,0)", 3) == "(2,0) (3,0) (4,0)"
  expect left_of("#########", "(3,0) (5,0) (8,0)", 3) == "(3,0) (4,0) (5,0)"
}

test "a target outside the piece doesn't stop the routes" {
  expect left_of("######", "(2,0) (9,9) (5,0)", 4) == "(2,0) (3,0) (4,0) (5,0)"
}

test "best blocks that are one piece are kept, though a route would take a shorter way" {
  expect left_of("###/###", "(0,0) (2,0) (0,1) (1,1) (2,1)", 5) == "(0,0) (2,0) (0,1) (1,1) (2,1)"
}

// README.md gives this limit. (0,0) (0,1) (0,2) (1,2) (2,2) would have held all three.
test "a third target can be given up though some grant had room for it" {
  expect left_of("###/###/###", "(0,0) (2,2) (0,2)", 5) == "(0,0) (1,0) (2,0) (2,1) (2,2)"
}
