#!/bin/sh
# Adds the library to a new project, as a user would, and runs README.md's sample there.
set -eu

library=$(cd "$(dirname "$0")/.." && pwd)
stet new caller tool empty
cd caller
stet add "$library" geology/claims
awk '/^```$/ { is_sample = 0 } is_sample; /^```stet$/ { is_sample = 1 }' "$library/README.md" \
  > src/main.stet

printed=$(stet run src/main.stet)
[ "$printed" = 'Acme gets 2 blocks' ] || { echo "the sample printed: $printed"; exit 1; }
