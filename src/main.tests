// These tests run the real main on a simulated machine.
import tasks
import server/scenarios { CommandResult, run_command, start_command }

const example: Str = embed "../examples/copper-ridge.json"
const partial_example: Str = embed "../examples/river-bend.json"
const example_report: Str = embed "../test/copper-ridge.txt"
const example_awards: Str = embed "../test/copper-ridge.json"

fn with_tool(scene: fn()) {
  scenarios.run(main, autostart: false, files: [("release.json", example)], scene)
}

// Expects the command to refuse the input, and print no awards.
fn expect_refused(input: Str, message: Str) {
  expect run_command("", input: input)
    == CommandResult { exit_code: 1, stderr: "claims: {message}\n" }
}

// The same, for the example with one change.
fn expect_change_refused(from: Str, to: Str, message: Str) {
  expect_refused(example.replace(from, to), message)
}

test "the example's report, from a file or standard input" with scenarios {
  expected = CommandResult { stdout: example_report }
  with_tool(() => {
    expect run_command("release.json") == expected
    expect run_command("", input: example) == expected
  })
}

test "the example's awards as JSON" with scenarios {
  with_tool(() => {
    expect run_command("release.json --json") == CommandResult { stdout: example_awards }
  })
}

test "the example of a partial grant" with scenarios {
  expected = """
    Grants
      E1 to Acme: (3,0) (4,0) (5,0)
      E2 to Boreal: (2,0) (2,1)

    Notice to Acme
      E1: granted 3 blocks
        cut, because what was left is in 2 pieces
        piece: (0,0)
        piece: (2,0) (3,0) (4,0) (5,0)
        cut, because it had 4 blocks left, and the maximum is 3
        freed, and still vacant: (0,0)
        excluded land: (1,0)
        freed, and then taken by Boreal's E2: (2,0)

    Notice to Boreal
      E2: granted 2 blocks

    """
  with_tool(() => {
    expect run_command("", input: partial_example) == CommandResult { stdout: expected }
  })
}

test "filing times are compared across time zones" with scenarios {
  in_utc = example.replace(
    `"Boreal", "filed_at": "2027-01-04T09:00:00+08:00"`,
    `"Boreal", "filed_at": "2027-01-04T01:00:00Z"`,
  )
  expect in_utc != example
  with_tool(() => {
    expect run_command("", input: in_utc) == run_command("release.json")
  })
}

test "a slip in the file is refused" with scenarios {
  with_tool(() => {
    expect_change_refused(
      "excluded",
      "exclude",
      `"terms": line 5: exclude isn't allowed here. Did you mean excluded?`,
    )
    expect_change_refused("[2, 2]", "[2, 1]", `"applications[0].blocks[2]": appears twice`)
    expect_change_refused(`"Cobalt": `, `"Acme": `, `"terms.companies.*, line 10": appears twice`)
    expect_change_refused(
      `n_blocks": 2`,
      `n_blocks": 7`,
      `"terms": needs 1 <= min_blocks <= max_blocks`,
    )
    expect_change_refused(
      "10:30:00+08:00",
      "10:30:00",
      `"applications[2].filed_at": must be a date and time, such as 2026-01-02T03:04:05Z, and not in a leap second`,
    )
  })
}

test "a limit can't be left out, or be below its least" with scenarios {
  limit = `"Boreal": {"holding_limit": 10}`
  too_low = "must be at least 0, and not too large"
  with_tool(() => {
    expect_change_refused(
      limit,
      `"Boreal": {}`,
      `"terms.companies.*.holding_limit, line 8": is needed`,
    )
    expect_change_refused(`"min_blocks": 2,`, "", `"terms.min_blocks": is needed`)
    expect_change_refused(`"max_blocks": 6,`, "", `"terms.max_blocks": is needed`)
    expect_change_refused(
      `n_blocks": 2`,
      `n_blocks": 0`,
      `"terms": needs 1 <= min_blocks <= max_blocks`,
    )
    expect_change_refused(": 10}", ": -1}", `"terms.companies.*.holding_limit, line 8": ` + too_low)
    expect_change_refused(
      `held": 6`,
      `held": -1`,
      `"terms.companies.*.already_held, line 7": ` + too_low,
    )
  })
}

test "a company holds nothing already, unless the file says so" with scenarios {
  input = example.replace(`10, "already_held": 6`, "4")
  with_tool(() => {
    expect run_command("", input: input).stdout.contains("2 blocks on top of 3 held would pass")
  })
}

test "records that disagree are refused" with scenarios {
  with_tool(() => {
    expect_change_refused("E4", "E3", "two applications have the id E3")
    expect_change_refused(
      `: "Cobalt"`,
      `: "cobalt"`,
      "E3 was filed by cobalt, which isn't among the companies",
    )
    expect_change_refused(`"E2"]`, `"E9"]`, "a ballot names E9, which isn't an application")
    expect_change_refused(
      `"E2"]`,
      `"E2\u2800"]`,
      `a ballot names "E2\u{2800}", which isn't an application`,
    )
    expect_change_refused(`"E2"]`, `"E1"]`, "E1 appears twice in the ballots")
    expect_change_refused(
      `"E2"]`,
      `"E3"]`,
      "E1 and E3 are in one ballot, but weren't filed at the same time",
    )
    expect_change_refused(
      `["E1", "E2"]`,
      "",
      "E1 and E2 were filed at the same time and overlap, so one ballot has to order them",
    )
    expect_change_refused(
      "2027-01-05",
      "2027-01-04",
      "E2 and E4 were filed at the same time and overlap, so one ballot has to order them",
    )
  })
}

test "faulty targets are refused" with scenarios {
  id = `"id": "E1",`
  targets = `"targets": [[2, 1], [9, 9], [8, 8]],`
  accepting = id + `"accept_part": true,`
  with_tool(() => {
    expect_change_refused(
      id,
      accepting + targets,
      "E1 has the target (9,9), which isn't among its blocks",
    )
    expect_change_refused(id, id + targets, "E1 has targets but doesn't accept part")
    expect_change_refused(
      id,
      accepting + `"targets": [[2, 1], [2, 1]],`,
      `"applications[0].targets[1]": appears twice`,
    )
  })
}

test "an empty list of targets is the same as none" with scenarios {
  id = `"id": "E1",`
  input = example.replace(id, id + `"targets": [], "accept_part": ` + each("true,", "false,"))
  with_tool(() => {
    expect run_command("", input: input) == CommandResult { stdout: example_report }
  })
}

test "a nanosecond in the file separates two filings" with scenarios {
  with_tool(() => {
    expect_change_refused(
      `"Acme", "filed_at": "2027-01-04T09:00:00`,
      `"Acme", "filed_at": "2027-01-04T09:00:00.000000001`,
      "E1 and E2 are in one ballot, but weren't filed at the same time",
    )
  })
}

test "a filing in a leap second is refused, and isn't put behind a later one" with scenarios {
  input = """
    \{"terms": \{"min_blocks": 1, "max_blocks": 1, "companies": \{"A": \{"holding_limit": 9}}},
     "applications": [
       \{"id": "E1", "company": "A", "filed_at": "2016-12-31T23:59:60.9Z", "blocks": [[0, 0]]},
       \{"id": "E2", "company": "A", "filed_at": "2017-01-01T00:00:00.1Z", "blocks": [[0, 0]]}]}
    """
  message = `"applications[0].filed_at": must be a date and time, such as 2026-01-02T03:04:05Z, and not in a leap second`
  with_tool(() => expect_refused(input, message))
}

test "a company's simultaneous filings that pass its limit are refused without a ballot"
    with scenarios {
  input =
    example.replace("2027-01-05", "2027-01-04").replace("[[3, 0], [3, 1]]", "[[8, 0], [8, 1]]")
  message = "E1 and E4 were filed at the same time by a company that asks for more than it may hold, so one ballot has to order them"
  with_tool(() => expect_refused(input, message))
}

test "rivals need a ballot, though no draw could change the awards" with scenarios {
  input = `
    {"terms": {"min_blocks": 2, "max_blocks": 4, "companies": {
       "Acme": {"holding_limit": 50}, "Boreal": {"holding_limit": 50}, "Cobalt": {"holding_limit": 50}}},
     "applications": [
       {"id": "E1", "company": "Acme", "filed_at": "2027-01-04T09:00:00Z", "blocks": [[0, 0], [1, 0]]},
       {"id": "E2", "company": "Boreal", "filed_at": "2027-01-05T09:00:00Z", "blocks": [[0, 0], [1, 0]]},
       {"id": "E3", "company": "Cobalt", "filed_at": "2027-01-05T09:00:00Z", "blocks": [[0, 0], [1, 0]]}]}
    `
  message = "E2 and E3 were filed at the same time and overlap, so one ballot has to order them"
  with_tool(() => expect_refused(input, message))
}

test "a missing file, and help" with scenarios {
  with_tool(() => {
    expect run_command("x")
      == CommandResult { exit_code: 2, stderr: "claims: \"x\": no such file or folder\n" }
    expect run_command("--help").stdout.contains("usage")
  })
}

test "a reader that goes away ends the tool with 141" with scenarios {
  with_tool(() => {
    process = start_command("release.json")
    process.close_output()
    expect process.wait_for_exit(1m) == 141
  })
}

// Changes one byte of the example, or cuts it off there.
test "damaged input doesn't hang or crash the program" (position: u16, new_byte: u8?) {
  var input = copy example.bytes
  index = Int(position) % input.size
  if new_byte is some(byte) { input[index] = byte } else { input.truncate(index) }
  _ = tasks.isolated(limits: tasks.Limits { cpu: :total(1s), memory: 1 << 28 }, () => {
    records = json.decode_strict<Release>(input) catch _ { return 0 }
    report.text_of(awards.award(records)).size catch _ { 0 }
  })
}
