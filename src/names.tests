// Whatever an id or a company is called, a reader can tell just who's meant.
import json
import ./awards { Awards }
import ./grid { Block }
import ./problems { Problem }
import ./release { Application, Release }
import ./report
import ./testing/samples { filed, one_day, report_on, terms_with }

// Pieces of names, of the report's own wording, and of what can't be seen.
table Fragment | text: Str {
  word         | "Acme"
  accented     | "Érzé"
  space        | " "
  to           | " to "
  possessive   | "'s "
  curly        | "’s "
  apostrophe   | "'"
  plural       | "s"
  ballot       | ", which won the ballot"
  colon        | ": "
  block        | "(5,5)"
  quote        | `"`
  backslash    | `\`
  escape       | `\u{a}`
  line_break   | "\n"
  no_break     | "\u{a0}"
  zero_width   | "\u{200b}"
  filler       | "\u{3164}"
  reversal     | "\u{202e}"
  braille      | "\u{2800}"
  half_fill    | "\u{303f}"
  object       | "\u{fffc}"
  khitan       | "\u{16fe4}"
  notehead     | "\u{1d159}"
}

type Fragments = [Fragment?; 4]

fn spelled(fragments: Fragments) -> Text { fragments.filter_map(each => (try each).text).join("") }

// Reads the name that the text begins with, as a person would, and returns it with what's left.
// Unless it's in quotes, they take it to stop at the first `end`, and overlook any extra spaces.
// A curly apostrophe in `end` reads like a straight one.
fn read_name(text: Str, end: Str) -> (Text, Text) {
  expect text.chars.all(c => c is ' '..='~' | 'É' | 'é' | '’')
  var rest: Text = text.strip_prefix(`"`) else {
    bare = text.cut_text(end).0.cut_text(end.replace("'", "’")).0
    expect not bare.is_blank()
    return (bare.words().list().join(" "), text[bare.size..])
  }

  var name = ""
  while not rest.starts_with(`"`) {
    if rest.strip_prefix(`\u{`) is some(escaped) {
      (digits, some(after)) = escaped.cut('}') else panic("the escape isn't closed")
      code = digits.parse_digits(16) else panic("the escape isn't in hex")
      name.push_char(Char.of(u32(code)) else panic("the escape isn't a character"))
      rest = after
    } else {
      literal = rest.trim_prefix(`\`)
      next = literal.char_list()[0]
      name.push_char(next)
      rest = literal[next.utf8_size()..]
    }
  }

  (name, rest[1..])
}

// Expects the line to be `before`, then the name, then `after`. Returns what follows those.
fn expect_name(line: Str, before: Str, name: Str, after: Str) -> Text {
  expect line.starts_with(before)
  (found, rest) = read_name(line[before.size..], after)
  expect found == name
  expect rest.starts_with(after)
  rest[after.size..]
}

// The first company is granted (0,0), which the second asks for on the next day.
fn awarded_to_rivals(first: Str, second: Str, first_id: Str = "E1") -> Awards {
  applications: List<Application> = [
    filed(first_id, 0, "#", company: first),
    filed("E2", one_day, "#", company: second),
  ]
  awards.award(Release { terms: terms_with(names: [first, second]), applications })
}

fn report_lines(awarded: Awards) -> List<Text> {
  report.text_of(awarded).lines().map(line => copy line)
}

fn expect_report_reads_back(id: Str, company: Str) {
  awarded = awarded_to_rivals(company, "Z", id)
  in_json = json.decode<Awards>(json.encode(awarded))
  expect in_json.grants[0].application == id and in_json.notices.keys() == [company, "Z"]

  [_, grant, _, heading, result, _, _, _, miss] =
    report_lines(awarded) else panic("a line was forged")

  expect expect_name(expect_name(grant, "  ", id, " to "), "", company, ":") == " (0,0)"
  expect expect_name("{heading}:", "Notice to ", company, ":") == ""
  expect expect_name(result, "  ", id, ":") == " granted 1 block"

  holder_id = expect_name(miss, "    taken by ", company, "'s ")
  expect expect_name(holder_id, "", id, ", which ") == "was filed earlier: (0,0)"

  // Both names are written as they are in the grant.
  written_id = result[2..].trim_suffix(": granted 1 block")
  written_company = heading.trim_prefix("Notice to ")
  expect miss == "    taken by {written_company}'s {written_id}, which was filed earlier: (0,0)"
}

test "every name in the report reads back as it was filed" (a: Fragments, b: Fragments) {
  expect_report_reads_back(spelled(a), spelled(b))
}

// Most generated names need quotes for several reasons, so they seldom show that one is overlooked.
test "so does every name of three fragments" {
  for a in Fragment.all {
    for b in Fragment.all {
      for c in Fragment.all {
        name = spelled([a, b, c, none])
        expect_report_reads_back(name, name)
      }
    }
  }
}

test "every name in a problem's message reads back as it was filed" (a: Fragments, b: Fragments) {
  first = spelled(a)
  second = spelled(b)
  _ = expect_name(
    Problem.repeated_id(first).message() + " ",
    "two applications have the id ",
    first,
    " ",
  )
  _ = expect_name(Problem.unknown_in_ballot(first).message(), "a ballot names ", first, ", which")
  _ = expect_name(Problem.drawn_twice(first).message(), "", first, " appears")
  _ = expect_name(Problem.targets_without_part(first).message(), "", first, " has")
  target = Block { column: 0, row: 0 }
  _ = expect_name(Problem.unknown_target(first, target).message(), "", first, " has")

  unlisted = expect_name(Problem.unknown_company(first, second).message(), "", first, " was ")
  _ = expect_name(unlisted, "filed by ", second, ", which isn't among the companies")

  pairs: [Problem; 3] = [
    :not_simultaneous(first, second),
    :overlap_needs_ballot(first, second),
    :limit_needs_ballot(first, second),
  ]
  for problem in pairs {
    _ = expect_name(expect_name(problem.message(), "", first, " "), "and ", second, " ")
  }
}

test "ordinary names need no quotes" {
  expect shown_id("E45/1234-b") == "E45/1234-b"
  for name in ["Acme", "O'Brien & Sons, Inc.", "Macy's", "Société Minière", "紫金矿业"] {
    expect shown_company(name) == name
  }
}

test "a blank character doesn't let one name pass for another" {
  expect report_lines(awarded_to_rivals("Acme\u{2800}", "Acme")) == [
    "Grants",
    `  E1 to "Acme\u{2800}": (0,0)`,
    "",
    `Notice to "Acme\u{2800}"`,
    "  E1: granted 1 block",
    "",
    "Notice to Acme",
    "  E2: refused, because none of its blocks were open",
    `    taken by "Acme\u{2800}"'s E1, which was filed earlier: (0,0)`,
  ]
  expect report_lines(awarded_to_rivals("Acme", "Boreal", "E1\u{1d159}x"))[1]
    == `  "E1\u{1d159}x" to Acme: (0,0)`
}

test "a company's name can't imitate the report's wording" {
  forged = "Acme's E7, which won the ballot, and then by Boreal"
  expect report_lines(awarded_to_rivals(forged, "Cobalt")).last()
    == `    taken by "Acme's E7, which won the ballot, and then by Boreal"'s E1, which was filed earlier: (0,0)`
  expect shown_company("Miner’s Rest") == `"Miner’s Rest"`
}

test "look-alikes are different names, and aren't marked" {
  (name, twin) = each(("Acme", "\u{410}cme"), ("Soci\u{e9}t\u{e9}", "Socie\u{301}te\u{301}"))
  headings = report_lines(awarded_to_rivals(name, twin)).filter(line => line.starts_with("Notice"))
  expect headings == ["Notice to {name}", "Notice to {twin}"]
}

test "an empty id is quoted, and a backslash is escaped only inside quotes" {
  terms = terms_with(min_blocks: 2, max_blocks: 4, names: [`A\B`, `A: \B`])
  applications: List<Application> = [
    filed("", 0, "##", company: `A\B`),
    filed(`E"2`, one_day, "..##", company: `A: \B`),
  ]
  expect report_lines(awards.award(Release { terms, applications }))[..4]
    == ["Grants", `  "" to A\B: (0,0) (1,0)`, `  "E\"2" to "A: \\B": (2,0) (3,0)`, ""]
}

test "a name can't forge a line" {
  report = report_on([filed("A1\n  B1", 0, "##")])
  expect report.lines().size == report_on([filed("A1", 0, "##")]).lines().size
}

test "an id can't pass for someone else's grant, or for a line of another notice" {
  grant = "A1 to B: (5,5) (5,6)"
  expect report_on([filed(grant, 0, "##")]).lines()[1]
    == `  "A1 to B: (5,5) (5,6)" to A: (0,0) (1,0)`

  indented = filed("  excluded land", 1, "/##", company: "A")
  expect report_on([filed("A1", 0, "##"), indented]).lines().last()
    == `  "  excluded land": granted 2 blocks`
}

test "ids that differ only in what can't be seen are told apart" {
  expect report_on([filed("A1\t", 0, "##")]) != report_on([filed("A1\n", 0, "##")])
}
