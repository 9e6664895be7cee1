#!/bin/sh
# Runs the built program on a million blocks, in the shapes that could make it slow.
set -eu

# Runs the awk statements, which call apply(), and reports on the release that they make.
# The smallest and the largest grant may follow them.
# Application n is filed by company n % 1000, and one ballot draws them all in reverse.
# Applications accept part once `part` is set. If `aim` is too, their targets are all of their
# blocks, last first. With a `stride`, the list steps back by that many blocks at a time, and wraps
# around.
report_on() {
  awk -v min="${2:-6}" -v max="${3:-1000000}" '
    function apply(left, width, height, only_even, gap,    x, y, comma, count, at) {
      printf "%s{\"id\":\"E%d\",\"company\":\"C%d\",", (n ? "," : ""), n, n % 1000
      printf "\"filed_at\":\"2027-01-04T09:00:00Z\",\"blocks\":["
      for (y = 0; y < height; y++) for (x = left; x < left + width; x++) {
        if (only_even && (x + y) % 2) continue
        if (gap && x == gap) continue
        printf "%s[%d,%d]", comma, x, y
        comma = ","
        if (aim) listed[count++] = "[" x "," y "]"
      }
      printf "]"
      if (part) printf ",\"accept_part\":true"
      if (aim) {
        printf ",\"targets\":["
        for (at = 0; at < count; at++) {
          printf "%s%s", (at ? "," : ""), listed[count - 1 - at * (stride ? stride : 1) % count]
        }
        printf "]"
      }
      print "}"
      n++
    }
    BEGIN {
      printf "{\"terms\":{\"min_blocks\":%d,\"max_blocks\":%d,\"companies\":{", min, max
      for (c = 0; c < 1000; c++) printf "%s\"C%d\":{\"holding_limit\":1000000}", (c ? "," : ""), c
      printf "}},\"applications\":["
      '"$1"'
      printf "],\"ballots\":[["
      while (n--) printf "\"E%d\"%s", n, (n ? "," : "")
      print "]]}"
    }' > release.json
  "$PROGRAM" release.json > out
}

expect_lines() {
  found=$(grep -cF -- "$2" out || true)
  [ "$found" = "$1" ] || { echo "expected $1 lines with '$2', but got $found"; exit 1; }
}

# One application for the whole map.
report_on 'apply(0, 1000, 1000)'
expect_lines 1 'granted 1000000 blocks'

# A checkerboard, in which every block is a piece.
report_on 'apply(0, 2000, 1000, 1)'
expect_lines 1000000 'piece: '

# Two halves that were filed together row by row, so each is listed row by row.
report_on 'apply(0, 1001, 1000, 0, 500)'
awk 'BEGIN {
  for (left = 0; left <= 501; left += 501) {
    printf "    piece:"
    for (y = 0; y < 1000; y++) for (x = left; x < left + 500; x++) printf " (%d,%d)", x, y
    print ""
  }
}' > expected
grep -F 'piece: ' out | cmp - expected

# A chain in which each application half covers the next, so every second one is left too small.
report_on 'for (i = 0; i < 100000; i++) apply(i, 2, 5)'
expect_lines 50000 'granted 10 blocks'
expect_lines 50000 'refused, because it had 5 blocks left'

# The whole map, trimmed by its least wanted target.
report_on 'part = aim = 1; apply(0, 1000, 1000)' 6 999999
expect_lines 1 'granted 999999 blocks'
expect_lines 1 'freed, and still vacant: (0,0)'

# Scattered targets, so that very many are in reach at once. Only the least wanted is freed.
report_on 'part = aim = 1; stride = 381967; apply(0, 1000, 1000)' 6 999999
expect_lines 1 'granted 999999 blocks'
expect_lines 1 'freed, and still vacant: (966,381)'

# A row whose most wanted targets are scattered along it, so the routes are very long.
report_on 'part = aim = 1; stride = 381967; apply(0, 1000000, 1)' 6 500000
expect_lines 1 'granted 500000 blocks'
expect_lines 1 'E0 to C0: (500000,0) (500001,0) '

# Scattered targets for half of the map, so that very many routes are needed. The first two are far
# apart, and both are kept.
report_on 'part = aim = 1; stride = 381967; apply(0, 1000, 1000)' 6 500000
expect_lines 1 'granted 500000 blocks'
grep -F 'E0 to C0: ' out | grep -F '(999,999)' | grep -qF '(32,618)'

# A single row, in which each block is a step further than the one before.
report_on 'part = 1; apply(0, 1000000, 1)' 6 999999
expect_lines 1 'granted 999999 blocks'
expect_lines 1 'freed, and still vacant: (999999,0)'

# A million pieces to choose from, by a million targets.
report_on 'part = aim = 1; apply(0, 2000, 1000, 1)' 1
expect_lines 1 'E0 to C0: (1999,999)'
expect_lines 1000000 'piece: '

# Many small applications, each of which is split and then trimmed.
report_on 'part = 1; for (i = 0; i < 100000; i++) apply(i * 11, 11, 1, 0, i * 11 + 2)' 2 6
expect_lines 100000 'granted 6 blocks'
expect_lines 200000 'cut, because'
