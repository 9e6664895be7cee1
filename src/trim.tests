// Which blocks a trim keeps. Some tests call `trimmed`, and others decide a whole release.
import random
import ./awards { Awards }
import ./outcomes
import ./release { Company }
import ./report
import ./testing/samples {
  as_list, awarded, blocks_of, expect_grant, filed, one_day, over_limit, partial_e1, split,
  terms_with, too_large, too_small,
}
import ./verdict { Holding }

fn left_of(piece: Str, targets: Str, allowance: Size) -> Text {
  as_list(trimmed(blocks_of(piece), blocks_of(targets), allowance).keys())
}

// With one target or none, the nearest blocks are kept.

test "equally near blocks are kept as they're listed" {
  square = "###/###/###"
  expect left_of(square, "(1,1)", 4) == "(1,0) (0,1) (1,1) (2,1)"
  expect left_of(square, "(0,0)", 4) == "(0,0) (1,0) (2,0) (0,1)"
  expect left_of(as_list(blocks_of(square).keys().reversed()), "(0,0)", 4)
    == "(0,2) (0,1) (1,0) (0,0)"
}

test "a tie goes by the block's own place, and not by that of the block that leads to it" {
  expect left_of("(0,0) (1,0) (-1,0) (-2,0) (2,0)", "(0,0)", 4) == "(0,0) (1,0) (-1,0) (-2,0)"
}

test "steps stay within the piece" {
  horseshoe = "(2,0) (0,0) (2,1) (0,1) (2,2) (1,2) (0,2)"
  expect left_of(horseshoe, "(0,0)", 4) == "(0,0) (0,1) (1,2) (0,2)"
}

test "it can keep just the start, or everything" {
  expect left_of("###", "(2,0)", 1) == "(2,0)"
  expect left_of("###", "(2,0)", 3) == "(0,0) (1,0) (2,0)"
}

test "a piece at the edge of the grid can be trimmed" {
  edge = List.filled_by(3, at => Block { column: Int.max_value() - at, row: Int.min_value() })
  targets = Set.of(edge[..each(0..=3)])
  expect trimmed(Set.of(edge), targets, 2).keys() == edge[..2]
  expect trimmed(Set.of(edge), Set.of([edge[2], edge[0]]), 2).keys() == edge[1..]
}

test "a square is trimmed around its target, or else its first block" {
  square = "###/###/###"
  cuts = [too_large(9, 4)]
  expect_grant(
    awarded([partial_e1(square, "(1,1)")], max_blocks: 4),
    "E1",
    "(1,0) (0,1) (1,1) (2,1)",
    cuts,
  )
  expect_grant(awarded([partial_e1(square)], max_blocks: 4), "E1", "(0,0) (1,0) (2,0) (0,1)", cuts)
}

test "a horseshoe is trimmed along its length" {
  result =
    awarded([partial_e1("(2,0) (0,0) (2,1) (0,1) (2,2) (1,2) (0,2)", "(0,0)")], max_blocks: 4)
  expect_grant(result, "E1", "(0,0) (0,1) (1,2) (0,2)", [too_large(7, 4)])
}

// The best ranked blocks are kept if they're one piece.

test "a target is kept if only a less wanted one joins it to the rest" {
  expect left_of("######", "(2,0) (5,0) (4,0) (3,0)", 4) == "(2,0) (3,0) (4,0) (5,0)"
}

test "best blocks that are one piece are kept, though a route would take a shorter way" {
  expect left_of("###/###", "(0,0) (2,0) (0,1) (1,1) (2,1)", 5) == "(0,0) (2,0) (0,1) (1,1) (2,1)"
}

test "a trim keeps a second target, whether it touches the first or nearer blocks join them" {
  square = "###/###/###"
  beside = awarded([partial_e1(square, "(1,1) (1,2)")], max_blocks: 4)
  expect_grant(beside, "E1", "(1,0) (0,1) (1,1) (1,2)", [too_large(9, 4)])
  diagonal = awarded([partial_e1(square, "(1,1) (0,0)")], max_blocks: 4)
  expect_grant(diagonal, "E1", "(0,0) (1,0) (0,1) (1,1)", [too_large(9, 4)])
}

test "targets beyond the allowance are freed like any other block" {
  result = awarded([partial_e1("######", "(2,0) (3,0) (4,0) (1,0)")], max_blocks: 3)
  expect_grant(result, "E1", "(2,0) (3,0) (4,0)", [too_large(6, 3)])
  expect report.text_of(result).lines()[6..] == ["    freed, and still vacant: (0,0) (1,0) (5,0)"]
}

test "a trim to the holding limit keeps its targets, and frees the rest for a rival" {
  e2 = filed("E2", one_day, "##", company: "Boreal")
  acme = Company { holding_limit: 50, already_held: 48 }
  result = awarded([partial_e1("#####", "(2,0) (3,0)"), e2], acme: acme)
  expect_grant(result, "E1", "(2,0) (3,0)", [over_limit(5, 48, 50)])
  expect_grant(result, "E2", "(0,0) (1,0)", [])
  expect report.text_of(result).lines()[7..10] == [
    "    freed, and then taken by Boreal's E2: (0,0) (1,0)",
    "    freed, and still vacant: (4,0)",
    "",
  ]
}

test "targets outside the chosen piece use none of the allowance" {
  application = partial_e1("########", "(1,0) (0,0) (4,0) (5,0) (6,0)")
  result = awarded([application], max_blocks: 3, excluded: "(1,0)")
  pieces = split(["(0,0)", "(2,0) (3,0) (4,0) (5,0) (6,0) (7,0)"])
  expect_grant(result, "E1", "(4,0) (5,0) (6,0)", [pieces, too_large(6, 3)])
}

test "nearness is measured from the most wanted target alone" {
  result = awarded([partial_e1("#########", "(3,0) (5,0) (4,0)")], max_blocks: 5)
  expect_grant(result, "E1", "(1,0) (2,0) (3,0) (4,0) (5,0)", [too_large(9, 5)])
}

// Otherwise routes join the targets to the start, for as long as they fit.

test "a route is kept if it just fits, and otherwise none of it is" {
  expect left_of("######", "(2,0) (5,0)", 4) == "(2,0) (3,0) (4,0) (5,0)"
  expect left_of("######", "(2,0) (5,0)", 3) == "(1,0) (2,0) (3,0)"
}

test "no route is tried after one that doesn't fit" {
  expect left_of("#########", "(3,0) (8,0) (5,0)", 3) == "(2,0) (3,0) (4,0)"
  expect left_of("#########", "(3,0) (5,0) (8,0)", 3) == "(3,0) (4,0) (5,0)"
}

test "a target outside the piece doesn't stop the routes" {
  expect left_of("######", "(2,0) (9,9) (5,0)", 4) == "(2,0) (3,0) (4,0) (5,0)"
}

test "a route steps to the best ranked of the nearer blocks" {
  square = "###/###/###"
  as_listed = awarded([partial_e1(square, "(0,0) (2,2)")], max_blocks: 5)
  expect_grant(as_listed, "E1", "(0,0) (1,0) (2,0) (2,1) (2,2)", [too_large(9, 5)])
  by_a_target = awarded([partial_e1(square, "(0,0) (2,2) (1,1)")], max_blocks: 5)
  expect_grant(by_a_target, "E1", "(0,0) (1,0) (1,1) (2,1) (2,2)", [too_large(9, 5)])
}

test "a route ends as soon as it touches what's kept" {
  application = partial_e1("###/###/###/###", "(0,0) (0,3) (1,3)")
  acme = Company { holding_limit: 50, already_held: 44 }
  result = awarded([application], max_blocks: 20, acme: acme)
  expect_grant(result, "E1", "(0,0) (1,0) (0,1) (0,2) (0,3) (1,3)", [over_limit(12, 44, 50)])
}

test "a route goes round excluded land, if it fits" {
  application = partial_e1("####/####/####", "(0,0) (2,0)")
  excluded = "(1,0) (1,1)"
  fits = awarded([application], max_blocks: 7, excluded: excluded)
  expect_grant(fits, "E1", "(0,0) (2,0) (0,1) (2,1) (0,2) (1,2) (2,2)", [too_large(10, 7)])
  too_long = awarded([application], max_blocks: 6, excluded: excluded)
  expect_grant(too_long, "E1", "(0,0) (0,1) (2,1) (0,2) (1,2) (2,2)", [too_large(10, 6)])
}

test "a target that would be cut off is given up, however many there are" {
  expect left_of("######", "(0,0) (5,0)", 3) == "(0,0) (1,0) (2,0)"
  expect left_of("######", "(0,0) (5,0) (4,0)", 3) == "(0,0) (1,0) (2,0)"
  expect left_of("##/##", "(0,0) (1,1)", 2) == "(0,0) (1,0)"
}

test "a grant stays in one piece, though that frees a target" {
  result = awarded([partial_e1("######", "(0,0) (5,0)")], max_blocks: 3)
  expect_grant(result, "E1", "(0,0) (1,0) (2,0)", [too_large(6, 3)])
  expect report.text_of(result).lines()[6..] == ["    freed, and still vacant: (3,0) (4,0) (5,0)"]
}

// What's kept then grows to the allowance.

test "the room that a cut off target leaves goes to a target in reach, before other ground" {
  expect left_of("#######", "(1,0) (6,0) (2,0)", 2) == "(1,0) (2,0)"
  expect left_of("#########", "(2,0) (8,0) (3,0) (4,0)", 4) == "(1,0) (2,0) (3,0) (4,0)"
}

test "after a route that doesn't fit, the grant only grows" {
  result = awarded([partial_e1("#########", "(3,0) (8,0) (0,0)")], max_blocks: 4)
  expect_grant(result, "E1", "(1,0) (2,0) (3,0) (4,0)", [too_large(9, 4)])
}

// The second target is kept if it can be. No such promise is made of a later one.

// Acme files a row of six for a maximum of four, and the next day Boreal files the last two.
fn row_with_a_rival(targets: Str) -> Awards {
  e2 = filed("E2", one_day, "....##", company: "Boreal")
  awarded([partial_e1("######", targets), e2], max_blocks: 4)
}

test "a rival doesn't get a second target that the grant has room for" {
  result = row_with_a_rival("(2,0) (5,0)")
  expect_grant(result, "E1", "(2,0) (3,0) (4,0) (5,0)", [too_large(6, 4)])
  expect result.notices["Boreal"][0].refusal == :nothing_left
}

test "listing a third target doesn't cost the second" {
  result = row_with_a_rival(each("(2,0) (4,0)", "(2,0) (4,0) (0,0)"))
  expect_grant(result, "E1", "(1,0) (2,0) (3,0) (4,0)", [too_large(6, 4)])
  expect result.notices["Boreal"][0].refusal == too_small(1, 2)
}

// Tries every selection of the ground, and returns those that are one piece of at most this size.
fn connected_parts(ground: [Block], most: Size) -> List<Set<Block>> {
  var parts = List<Set<Block>>()
  for picks in 0..(1 << ground.size) {
    var blocks = Set<Block>()
    for at, block in ground {
      if ((picks >> at) & 1) == 1 { blocks.add(block) }
    }

    if blocks.size <= most and grid.pieces(blocks).size == 1 { parts.push(blocks) }
  }

  parts
}

test "the second target is kept whenever some lawful grant could hold the first two" (seed: u32) {
  var rng = random.new(seed)
  var ground =
    blocks_of(each("####/####/####", "######/######")).keys().filter(_ => rng.below(6) > 0)
  rng.shuffle(edit ground)
  targets = Set.of(ground.first_items(2 + rng.below(5)))
  rng.shuffle(edit ground)
  blocks = Set.of(ground)
  application = filed("A1", 0, as_list(ground), accept_part: true, targets: as_list(targets.keys()))
  terms = terms_with(max_blocks: 1 + rng.below(8))
  room = 1 + rng.below(12)
  granted =
    outcomes.outcome_for(terms, application, blocks, Holding { held: 0, limit: room }).granted
  expect granted.is_empty() == blocks.is_empty()

  piece = grid.pieces(blocks).first_where(each => each.has_any(granted)) else return
  allowance = min(terms.max_blocks, room)
  expect granted.size == min(piece.size, allowance) and grid.pieces(granted).size == 1

  wanted = targets.keys().filter(block => piece.has(block))
  expect granted.has(wanted[0])
  first_two = Set.of(wanted.first_items(2))
  expect granted.has_all(first_two)
    == connected_parts(ground, allowance).any(lawful => lawful.has_all(first_two))
}

// README.md gives this limit. (0,0) (0,1) (0,2) (1,2) (2,2) would have held all three.
test "a third target can be given up though some grant had room for it" {
  expect left_of("###/###/###", "(0,0) (2,2) (0,2)", 5) == "(0,0) (1,0) (2,0) (2,1) (2,2)"
}
