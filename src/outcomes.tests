import ./samples { drawn, filed, terms_with, written }
import ./verdict { Split, TooSmall }

// The application accepts part. A grant has 2 to 4 blocks, and a company may hold 10.
fn judge(picture: Str, held: Size = 0, targets: Str = "") -> Outcome {
  application = Application {
    ..filed("A1", 0, picture),
    accept_part: true,
    targets: written(targets),
  }

  outcome_for(terms_with(min_blocks: 2, max_blocks: 4), application, drawn(picture), held, 10)
}

fn split(first: Str, second: Str) -> Refusal {
  :split(Split { pieces: [drawn(first), drawn(second)] })
}

fn over_limit(blocks_left: Size, held: Size) -> Refusal {
  :over_holding_limit(OverHoldingLimit { blocks_left, held, holding_limit: 10 })
}

test "a remainder that passes is granted whole, whatever its targets" {
  expect judge("####", held: 6, targets: each("", "(3,0)")) == Outcome { granted: drawn("####") }
}

test "with no piece that's large enough, it's refused like any other, room or no room" {
  held: Size = each(0, 10)
  too_small = Refusal.too_small(TooSmall { blocks_left: 1, min_blocks: 2 })
  expect judge("", held) == Outcome { refusal: :nothing_left }
  expect judge("#", held) == Outcome { refusal: too_small }
  expect judge("#.#", held) == Outcome { refusal: split("#", "..#") }
}

test "without room for the minimum, it's over the holding limit, whatever else is wrong" {
  held: Size = each(9, 10, 11, 1 << 56)
  expect judge("#####", held) == Outcome { refusal: over_limit(5, held) }
  expect judge("##.###", held) == Outcome { refusal: over_limit(3, held) }
  expect judge("##.###", held, "(0,0)") == Outcome { refusal: over_limit(2, held) }
}

test "a piece that just fits isn't trimmed" {
  expect judge("###.#", held: 7) == Outcome { granted: drawn("###"), cuts: [split("###", "....#")] }
}

test "the holding limit is the reason for a trim only if the room is less than the maximum" {
  too_large = Refusal.too_large(TooLarge { blocks_left: 5, max_blocks: 4 })
  expect judge("#####", held: each(0, 6)) == Outcome { granted: drawn("####"), cuts: [too_large] }
  expect judge("#####", held: 7) == Outcome { granted: drawn("###"), cuts: [over_limit(5, 7)] }
  expect judge("###", 8, "(2,0)") == Outcome { granted: drawn(".##"), cuts: [over_limit(3, 8)] }
}
