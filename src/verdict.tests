import ./testing/samples { blocks_of, over_limit, split, terms_with, too_large, too_small }

// A grant has 2 to 4 blocks, and a company may hold 10.
fn judge(picture: Str, held: Size = 0) -> Refusal? {
  reason_against(terms_with(min_blocks: 2, max_blocks: 4), blocks_of(picture), Holding {
    held,
    limit: 10,
  })
}

test "the size limits include both ends" {
  expect judge("") == :nothing_left
  expect judge("#") == too_small(1, 2)
  expect judge("##") is none
  expect judge("##/##") is none
  expect judge("###/##") == too_large(5, 4)
}

test "a split remainder fails, though each piece is large enough" {
  expect judge("##.##") == split(["##", "...##"])
}

test "a company may reach its holding limit, but not pass it" {
  expect judge("###", held: 7) is none
  expect judge("###", held: 8) == over_limit(3, 8, 10)
}

test "a refusal's JSON names its reason and its numbers" {
  expect json.encode(judge("")) == `{"reason":"nothing_left"}`
  expect json.encode(judge("#")) == `{"reason":"too_small","blocks_left":1,"min_blocks":2}`
  expect json.encode(judge("#####")) == `{"reason":"too_large","blocks_left":5,"max_blocks":4}`
}

test "the first reason that applies is recorded" {
  expect judge("", held: 11) == :nothing_left
  expect reason_against(terms_with(min_blocks: 3), blocks_of("#.#"), Holding { held: 0, limit: 10 })
    is some(:split(_))
  expect judge("###.###", held: 10) is some(:split(_))
  expect judge("#", held: 10) is some(:too_small(_))
  expect judge("#####", held: 10) is some(:too_large(_))
}
