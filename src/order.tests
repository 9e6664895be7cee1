// Blocks are listed as they were filed: in the library's result, the report and the JSON.
// `==` ignores a Set's order, so these tests compare lists and text.
import json
import ./awards
import ./release { Release }
import ./report
import ./testing/samples { as_list, awarded, blocks_of, filed, one_day }
import ./testing/worlds { World }

fn as_json(list: Str) -> Text {
  "[{list.replace("(", "[").replace(")", "]").replace(" ", ",")}]"
}

fn expect_pieces(result: awards.Awards, company: Str, pieces: [Str]) {
  some(:split(split)) = result.notices[company][0].refusal else panic("it wasn't refused as split")
  expect split.pieces.map(piece => piece.keys()) == pieces.map(piece => blocks_of(piece).keys())
  expect report.text_of(result).contains(pieces.map(piece => "    piece: {piece}\n").join(""))
  expect json.encode(result).contains("\"pieces\":[{pieces.map(as_json).join(",")}]")
}

test "the pieces of a rectangle that was filed row by row are listed row by row" {
  rows = "(0,0) (1,0) (2,0) (3,0) (4,0) (0,1) (1,1) (2,1) (3,1) (4,1) (0,2) (1,2) (2,2) (3,2) (4,2)"
  result =
    awarded([filed("E1", 0, rows, company: "Acme")], max_blocks: 20, excluded: "(3,0) (3,1) (3,2)")
  expect_pieces(result, "Acme", [
    "(0,0) (1,0) (2,0) (0,1) (1,1) (2,1) (0,2) (1,2) (2,2)",
    "(4,0) (4,1) (4,2)",
  ])
}

test "a block that joins two earlier ones is listed after them" {
  result = awarded([filed("E1", 0, "(0,0) (2,0) (1,0) (5,5)", company: "Acme")])
  expect_pieces(result, "Acme", ["(0,0) (2,0) (1,0)", "(5,5)"])
}

test "pieces that an earlier grant cut apart keep their order, though they were filed mixed" {
  result = awarded([
    filed("E1", 0, "(2,0) (2,1)", company: "Acme"),
    filed(
      "E2",
      one_day,
      "(4,1) (0,0) (2,0) (3,0) (1,1) (4,0) (0,1) (2,1) (3,1) (1,0)",
      company: "Boreal",
    ),
  ])
  expect result.grants.map(grant => grant.blocks.keys()) == [blocks_of("(2,0) (2,1)").keys()]
  expect_pieces(result, "Boreal", ["(4,1) (3,0) (4,0) (3,1)", "(0,0) (1,1) (0,1) (1,0)"])
}

test "pieces are in the order that they're first mentioned" {
  result = awarded([filed("E1", 0, "(0,0) (-2,0) (7,7) (-1,0) (1,1)", company: "Acme")])
  expect_pieces(result, "Acme", ["(0,0) (-2,0) (-1,0)", "(7,7)", "(1,1)"])
}

test "a grant keeps its order when a block is taken out of it" {
  result = awarded([filed("E1", 0, "(2,0) (0,0) (9,9) (1,0)", company: "Acme")], excluded: "(9,9)")
  granted = "(2,0) (0,0) (1,0)"
  expect result.grants[0].blocks.keys() == blocks_of(granted).keys()
  expect result.notices["Acme"][0].granted.keys() == blocks_of(granted).keys()
  expect report.text_of(result).contains("E1 to Acme: {granted}\n")
  expect json.encode(result).contains("\"blocks\":{as_json(granted)}")
}

test "every list in the report is in the order of the JSON that was filed" (world: World) {
  release = world.release(_ => true)
  text = report.text_of(awards.award(json.decode_strict<Release>(json.encode(release))))

  // A line's blocks belong to the last application that began a line.
  var as_filed = List<Text>()
  for line in text.lines() {
    words = line.words().map(word => copy word.trim_suffix(":"))
    if release.applications.first_where(each => words.first() == each.id) is some(application) {
      as_filed = application.blocks.map(block => as_list([block]))
    }

    listed = words.filter(word => word.starts_with("("))
    expect listed == as_filed.filter(block => listed.has(block))
  }
}
