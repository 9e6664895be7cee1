#!/bin/sh
# Tests the output and exit codes of the built program, $PROGRAM. It runs in an empty folder.
set -eu

# Runs a command, saves what it prints in the files out and err, and checks its exit code.
expect_exit() {
  expected_code=$1
  shift
  code=0
  "$@" > out 2> err || code=$?
  if [ "$code" != "$expected_code" ]; then
    echo "$*: expected exit code $expected_code, but got $code: $(cat err)"
    exit 1
  fi
}

expect_text() {
  grep -qF -- "$2" "$1" || { echo "expected '$2' in $1, but got: $(cat "$1")"; exit 1; }
}

cat > release.json <<'END'
{"terms": {"min_blocks": 1, "max_blocks": 1, "companies": {"Acme": {"holding_limit": 1}}},
 "applications": [
   {"id": "E1", "company": "Acme", "filed_at": "2027-01-04T09:00:00Z", "blocks": [[0, -1]]}]}
END
expect_exit 0 "$PROGRAM" release.json
expect_text out 'E1 to Acme: (0,-1)'
expect_exit 0 "$PROGRAM" release.json --json
expect_text out '"grants":[{"application":"E1","company":"Acme","blocks":[[0,-1]]}]'

# README.md's example is the file that it names, and prints just what it shows.
project=$(cd "$(dirname "$0")/.." && pwd)
shown_as() { sed -n "/^\`\`\`$1\$/,/^\`\`\`\$/p" "$project/README.md" | sed '1d;$d'; }
example=$project/$(shown_as sh | sed -n 's|^tmp/main ||p')
shown_as json | cmp - "$example"
expect_exit 0 "$PROGRAM" "$example"
shown_as text | cmp - out

echo '{' > broken.json
expect_exit 1 "$PROGRAM" broken.json

expect_exit 2 "$PROGRAM" missing
expect_text err 'no such file or folder'

expect_exit 2 "$PROGRAM" release.json --jsno
expect_text err 'unknown option --jsno'

# A report that wasn't written mustn't pass for a decided release. Not every system has /dev/full.
if [ -w /dev/full ]; then
  expect_exit 3 sh -c '"$PROGRAM" release.json > /dev/full'
  expect_text err 'the output is incomplete'
fi

expect_exit 0 "$PROGRAM" --help
expect_text out usage
