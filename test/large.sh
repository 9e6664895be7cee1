#!/bin/sh
# Runs the built program on a million blocks, in the shapes that could make it slow.
set -eu

# Makes a release in which each application is a rectangle, listed row by row, and reports on it.
# Application n is filed by company n % 1000, and one ballot draws them all in reverse.
# The arguments are settings, such as width=1000:
#   width, height   the size of each rectangle
#   applications    how many there are, 1 by default
#   spacing         how many columns each begins to the right of the one before
#   gap_column      a column of each rectangle that's left out, counted from 0
#   checkered=1     every second block is left out
#   accept_part=1   the applications accept part
#   target_stride   every block is a target. The last is most wanted, and the list steps back from
#                   there by this many blocks at a time, wrapping around
#   min, max        the smallest and the largest grant, 6 and a million by default
report_on() {
  awk '
    BEGIN { applications = 1; gap_column = -1; min = 6; max = 1000000 }

    function print_application(n,    x, y, count, at) {
      printf "%s{\"id\":\"E%d\",\"company\":\"C%d\",", (n ? "," : ""), n, n % 1000
      printf "\"filed_at\":\"2027-01-04T09:00:00Z\",\"blocks\":["
      count = 0
      for (y = 0; y < height; y++) for (x = 0; x < width; x++) {
        if (x == gap_column || (checkered && (x + y) % 2)) continue
        printf "%s[%d,%d]", (count ? "," : ""), n * spacing + x, y
        if (target_stride) listed[count] = "[" (n * spacing + x) "," y "]"
        count++
      }
      printf "]"
      if (accept_part) printf ",\"accept_part\":true"
      if (target_stride) {
        printf ",\"targets\":["
        for (at = 0; at < count; at++) {
          printf "%s%s", (at ? "," : ""), listed[count - 1 - at * target_stride % count]
        }
        printf "]"
      }
      print "}"
    }

    # The settings are assigned after BEGIN has run, so the work is done at the END of no input.
    END {
      printf "{\"terms\":{\"min_blocks\":%d,\"max_blocks\":%d,\"companies\":{", min, max
      for (c = 0; c < 1000; c++) printf "%s\"C%d\":{\"holding_limit\":1000000}", (c ? "," : ""), c
      printf "}},\"applications\":["
      for (n = 0; n < applications; n++) print_application(n)
      printf "],\"ballots\":[["
      while (n--) printf "\"E%d\"%s", n, (n ? "," : "")
      print "]]}"
    }' "$@" /dev/null > release.json
  "$PROGRAM" release.json > out
}

# A stride that scatters a million targets. It shares no factor with a million, so it reaches every
# block once. And it's close to a million divided by the square of the golden ratio, so the targets
# so far are always spread evenly.
scattered=381967

expect_lines() {
  found=$(grep -cF -- "$2" out || true)
  [ "$found" = "$1" ] || { echo "expected $1 lines with '$2', but got $found"; exit 1; }
}

# One application for the whole map.
report_on width=1000 height=1000
expect_lines 1 'granted 1000000 blocks'

# A checkerboard, in which every block is a piece.
report_on width=2000 height=1000 checkered=1
expect_lines 1000000 'piece: '

# Two halves that were filed together row by row, so each is listed row by row.
report_on width=1001 height=1000 gap_column=500
awk 'BEGIN {
  for (left = 0; left <= 501; left += 501) {
    printf "    piece:"
    for (y = 0; y < 1000; y++) for (x = left; x < left + 500; x++) printf " (%d,%d)", x, y
    print ""
  }
}' > expected
grep -F 'piece: ' out | cmp - expected

# A chain in which each application half covers the next, so every second one is left too small.
report_on applications=100000 spacing=1 width=2 height=5
expect_lines 50000 'granted 10 blocks'
expect_lines 50000 'refused, because it had 5 blocks left'

# The whole map, trimmed by its least wanted target.
report_on width=1000 height=1000 accept_part=1 target_stride=1 max=999999
expect_lines 1 'granted 999999 blocks'
expect_lines 1 'freed, and still vacant: (0,0)'

# Scattered targets, so that very many are in reach at once. Only the least wanted is freed,
# which is one stride short of wrapping back to the last block.
report_on width=1000 height=1000 accept_part=1 target_stride=$scattered max=999999
expect_lines 1 'granted 999999 blocks'
expect_lines 1 'freed, and still vacant: (966,381)'

# A row whose most wanted targets are scattered along it, so the routes are very long.
report_on width=1000000 height=1 accept_part=1 target_stride=$scattered max=500000
expect_lines 1 'granted 500000 blocks'
expect_lines 1 'E0 to C0: (500000,0) (500001,0) '

# Scattered targets for half of the map, so that very many routes are needed. The first two are the
# last block and the one a stride before it. They're far apart, and both are kept.
report_on width=1000 height=1000 accept_part=1 target_stride=$scattered max=500000
expect_lines 1 'granted 500000 blocks'
grep -F 'E0 to C0: ' out | grep -F '(999,999)' | grep -qF '(32,618)'

# A single row, in which each block is a step further than the one before.
report_on width=1000000 height=1 accept_part=1 max=999999
expect_lines 1 'granted 999999 blocks'
expect_lines 1 'freed, and still vacant: (999999,0)'

# A million pieces to choose from, by a million targets.
report_on width=2000 height=1000 checkered=1 accept_part=1 target_stride=1 min=1
expect_lines 1 'E0 to C0: (1999,999)'
expect_lines 1000000 'piece: '

# Many small applications, each of which is split and then trimmed.
report_on applications=100000 spacing=11 width=11 height=1 gap_column=2 accept_part=1 min=2 max=6
expect_lines 100000 'granted 6 blocks'
expect_lines 200000 'cut, because'
