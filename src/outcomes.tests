import json
import ./awards { Awards }
import ./release { Company }
import ./report
import ./testing/samples {
  awarded, blocks_of, expect_grant, expect_refusal, filed, over_limit, partial_e1, split,
  terms_with, too_large, too_small,
}

// The application accepts part. A grant has 2 to 4 blocks, and a company may hold 10.
fn judge(picture: Str, held: Size = 0, targets: Str = "") -> Outcome {
  application = filed("A1", 0, picture, accept_part: true, targets: targets)
  outcome_for(terms_with(min_blocks: 2, max_blocks: 4), application, blocks_of(picture), Holding {
    held,
    limit: 10,
  })
}

test "a remainder that passes is granted whole, whatever its targets" {
  expect judge("####", held: 6, targets: each("", "(3,0)"))
    == Outcome { granted: blocks_of("####") }
}

test "with no piece that's large enough, it's refused like any other, room or no room" {
  held: Size = each(0, 10)
  expect judge("", held) == Outcome { refusal: :nothing_left }
  expect judge("#", held) == Outcome { refusal: too_small(1, 2) }
  expect judge("#.#", held) == Outcome { refusal: split(["#", "..#"]) }
}

test "without room for the minimum, it's over the holding limit, whatever else is wrong" {
  held: Size = each(9, 10, 11, 1 << 56)
  expect judge("#####", held) == Outcome { refusal: over_limit(5, held, 10) }
  expect judge("##.###", held) == Outcome { refusal: over_limit(3, held, 10) }
  expect judge("##.###", held, "(0,0)") == Outcome { refusal: over_limit(2, held, 10) }
}

test "a piece that just fits isn't trimmed" {
  expect judge("###.#", held: 7)
    == Outcome { granted: blocks_of("###"), cuts: [split(["###", "....#"])] }
}

test "the holding limit is the reason for a trim only if the room is less than the maximum" {
  expect judge("#####", held: each(0, 6))
    == Outcome { granted: blocks_of("####"), cuts: [too_large(5, 4)] }
  expect judge("#####", held: 7)
    == Outcome { granted: blocks_of("###"), cuts: [over_limit(5, 7, 10)] }
  expect judge("###", 8, "(2,0)")
    == Outcome { granted: blocks_of(".##"), cuts: [over_limit(3, 8, 10)] }
}

fn split_and_too_large(already_held: Size) -> Awards {
  awarded([partial_e1("#.####")], max_blocks: 3, acme: Company { holding_limit: 50, already_held })
}

test "a piece that's chosen and then trimmed has both cuts, in the report and the JSON" {
  result = split_and_too_large(each(0, 47))
  expect report.text_of(result) == """
    Grants
      E1 to Acme: (2,0) (3,0) (4,0)

    Notice to Acme
      E1: granted 3 blocks
        cut, because what was left is in 2 pieces
        piece: (0,0)
        piece: (2,0) (3,0) (4,0) (5,0)
        cut, because it had 4 blocks left, and the maximum is 3
        freed, and still vacant: (0,0) (5,0)

    """
  expect json.encode(result).contains(
    `"cuts":[{"reason":"split","pieces":[[[0,0]],[[2,0],[3,0],[4,0],[5,0]]]},{"reason":"too_large","blocks_left":4,"max_blocks":3}]`
  )
  expect not json.encode(result).contains("refusal")
}

test "less room means a smaller grant, and then a refusal" {
  pieces = split(["(0,0)", "(2,0) (3,0) (4,0) (5,0)"])
  expect_grant(split_and_too_large(48), "E1", "(2,0) (3,0)", [pieces, over_limit(4, 48, 50)])
  expect report.text_of(split_and_too_large(48))
    .contains("\n    cut, because 4 blocks on top of 48 held would pass the limit of 50\n")
  expect_refusal(split_and_too_large(49), over_limit(4, 49, 50))
}
