import random
import ./testing/samples {
  as_list, blocks_of, filed, over_limit, split, terms_with, too_large, too_small,
}

// The application accepts part. A grant has 2 to 4 blocks, and a company may hold 10.
fn judge(picture: Str, held: Size = 0, targets: Str = "") -> Outcome {
  application = filed("A1", 0, picture, accept_part: true, targets: targets)
  outcome_for(terms_with(min_blocks: 2, max_blocks: 4), application, blocks_of(picture), Holding {
    held,
    limit: 10,
  })
}

test "a remainder that passes is granted whole, whatever its targets" {
  expect judge("####", held: 6, targets: each("", "(3,0)"))
    == Outcome { granted: blocks_of("####") }
}

test "with no piece that's large enough, it's refused like any other, room or no room" {
  held: Size = each(0, 10)
  expect judge("", held) == Outcome { refusal: :nothing_left }
  expect judge("#", held) == Outcome { refusal: too_small(1, 2) }
  expect judge("#.#", held) == Outcome { refusal: split(["#", "..#"]) }
}

test "without room for the minimum, it's over the holding limit, whatever else is wrong" {
  held: Size = each(9, 10, 11, 1 << 56)
  expect judge("#####", held) == Outcome { refusal: over_limit(5, held, 10) }
  expect judge("##.###", held) == Outcome { refusal: over_limit(3, held, 10) }
  expect judge("##.###", held, "(0,0)") == Outcome { refusal: over_limit(2, held, 10) }
}

test "a piece that just fits isn't trimmed" {
  expect judge("###.#", held: 7)
    == Outcome { granted: blocks_of("###"), cuts: [split(["###", "....#"])] }
}

test "the holding limit is the reason for a trim only if the room is less than the maximum" {
  expect judge("#####", held: each(0, 6))
    == Outcome { granted: blocks_of("####"), cuts: [too_large(5, 4)] }
  expect judge("#####", held: 7)
    == Outcome { granted: blocks_of("###"), cuts: [over_limit(5, 7, 10)] }
  expect judge("###", 8, "(2,0)")
    == Outcome { granted: blocks_of(".##"), cuts: [over_limit(3, 8, 10)] }
}

// Tries every selection of the ground, and returns those that are one piece of at most this size.
fn connected_parts(ground: [Block], most: Size) -> List<Set<Block>> {
  var parts = List<Set<Block>>()
  for picks in 0..(1 << ground.size) {
    var blocks = Set<Block>()
    for at, block in ground {
      if ((picks >> at) & 1) == 1 { blocks.add(block) }
    }

    if blocks.size <= most and grid.pieces(blocks).size == 1 { parts.push(blocks) }
  }

  parts
}

test "the second target is kept whenever some lawful grant could hold the first two" (seed: u32) {
  var rng = random.new(seed)
  var ground =
    blocks_of(each("####/####/####", "######/######")).keys().filter(_ => rng.below(6) > 0)
  rng.shuffle(edit ground)
  targets = Set.of(ground.first_items(2 + rng.below(5)))
  rng.shuffle(edit ground)
  blocks = Set.of(ground)
  application = filed("A1", 0, as_list(ground), accept_part: true, targets: as_list(targets.keys()))
  terms = terms_with(max_blocks: 1 + rng.below(8))
  room = 1 + rng.below(12)
  granted = outcome_for(terms, application, blocks, Holding { held: 0, limit: room }).granted
  expect granted.is_empty() == blocks.is_empty()

  piece = grid.pieces(blocks).first_where(each => each.has_any(granted)) else return
  allowance = min(terms.max_blocks, room)
  expect granted.size == min(piece.size, allowance) and grid.pieces(granted).size == 1

  wanted = targets.keys().filter(block => piece.has(block))
  expect granted.has(wanted[0])
  first_two = Set.of(wanted.first_items(2))
  expect granted.has_all(first_two)
    == connected_parts(ground, allowance).any(lawful => lawful.has_all(first_two))
}
