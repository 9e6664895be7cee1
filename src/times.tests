// Filing times keep their order on the way from a file to the awards.
import json
import ./awards
import ./problems { Problem }
import ./release { Release }

// The minutes on either side of a leap second, and how clocks in other zones showed them.
const minutes: List<List<(Text, Text)>> = [
  [("2016-12-31T23:59", "Z"), ("2017-01-01T07:59", "+08:00"), ("2016-12-31T20:29", "-03:30")],
  [("2017-01-01T00:00", "Z"), ("2017-01-01T08:00", "+08:00"), ("2016-12-31T20:30", "-03:30")],
]

table Second | number: Int {
  first      | 0
  last       | 59
  leap       | 60
}

table Fraction | digits: Str   | nanoseconds: Int {
  absent       | ""            | 0
  too_fine     | ".0000000009" | 0
  nanosecond   | ".000000001"  | 1
  tenth        | ".1"          | 100_000_000
  nines        | ".999999999"  | 999_999_999
}

type Minute = Int where 0 <= it <= 1
type Zone = Int where 0 <= it <= 2

data Reading { minute: Minute, second: Second, fraction: Fraction, zone: Zone }

fn Reading.written(self) -> Text {
  (clock, offset) = minutes[@minute][@zone]
  "{clock}:{@second.number.zero_pad(2)}{@fraction.digits}{offset}"
}

fn Reading.instant(self) -> (Int, Int, Int) { (@minute, @second.number, @fraction.nanoseconds) }

const contest: Str = `
  {"terms": {"min_blocks": 1, "max_blocks": 1, "companies": {"A": {"holding_limit": 9}}},
   "applications": [
     {"id": "E1", "company": "A", "filed_at": "FIRST", "blocks": [[0, 0]]},
     {"id": "E2", "company": "A", "filed_at": "SECOND", "blocks": [[0, 0]]}]}
  `

fn winner(first: Reading, second: Reading) -> Text {
  file = contest.replace("FIRST", first.written()).replace("SECOND", second.written())
  awards.award(json.decode_strict<Release>(file)).grants[0].application
}

test "the earlier of two written times wins, and only equal ones tie" (a: Reading, b: Reading) {
  if a.second == :leap or b.second == :leap {
    expect winner(a, b) fails json.Error { .. }
  } else if a.instant() == b.instant() {
    expect winner(a, b) fails Problem.overlap_needs_ballot("E1", "E2")
  } else {
    expect winner(a, b) == if a.instant() < b.instant() { "E1" } else { "E2" }
  }
}
