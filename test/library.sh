#!/bin/sh
# Adds the library to a new project, as a user would, and runs README.md's samples there.
set -eu

library=$(cd "$(dirname "$0")/.." && pwd)
stet new caller tool empty
cd caller
stet add "$library" geology/claims

# Prints README.md's nth sample of Stet.
sample() {
  awk -v n="$1" '/^```$/ { is_in = 0 } is_in; /^```stet$/ { is_in = ++seen == n }' \
    "$library/README.md"
}

# Runs src/main.stet, and checks its exit code and all that it prints.
expect_run() {
  code=0
  printed=$(stet run src/main.stet) || code=$?
  [ "$code: $printed" = "$1: $2" ] || { echo "expected $1: $2, but got $code: $printed"; exit 1; }
}

sample 1 > src/main.stet
expect_run 0 'Acme gets 2 blocks'

sample 1 | sed 's/\[application\]/[application, application]/' > src/main.stet
expect_run 1 'two applications have the id E1'

# The sample that withdraws a target has to leave the others in their order.
cat > src/main.stet <<'END'
import json
import time { Timestamp }
import geology/claims { Application, Block, Company, Release, Terms }

fn in_row(columns: [Int]) -> Set<Block> { Set.of(columns.map(column => Block { column, row: 0 })) }

fn aimed_at(columns: [Int]) -> Application {
  Application {
    id: "E1",
    company: "Acme",
    filed_at: Timestamp.parse("2027-01-04T09:00:00Z"),
    blocks: in_row([0, 1, 2, 3, 4, 5]),
    accept_part: true,
    targets: in_row(columns),
  }
}

fn main() {
  var terms = Terms { min_blocks: 1, max_blocks: 2, companies: Map() }
  terms.companies["Acme"] = Company { holding_limit: 50 }
  var application = aimed_at([2, 0, 5])
  withdraw_target(edit application, Block { column: 2, row: 0 })
  granted = claims.award(Release { terms, applications: [application] }).grants[0].blocks
  Console.print(granted.map(block => "({block.column},{block.row})").join(" "))

  // Whichever is withdrawn, from a list of any length, it's as if it had never been listed.
  columns = [2, 0, 5, 1, 4, 3]
  for count in 0..=columns.size {
    for column in columns {
      var edited = aimed_at(columns[..count])
      withdraw_target(edit edited, Block { column, row: 0 })
      refiled = aimed_at(columns[..count].filter(other => other != column))
      if json.encode(edited) != json.encode(refiled) { Console.print(json.encode(edited)) }
    }
  }
}

END
sample 2 >> src/main.stet
expect_run 0 '(0,0) (1,0)'
