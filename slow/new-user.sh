#!/bin/sh
# Does what a new user would: adds the package to a program, and runs the README's examples. It's
# slow on an empty cache, since `stet add` proves the guards again.
set -eu

package=$(cd "$(dirname "$0")/.." && pwd)
program=$(mktemp -d)
trap 'rm -rf "$program"' EXIT
cd "$program"

stet new . tool empty > /dev/null
report=$(stet add "$package" acme/shards 2>&1) || { echo "$report"; exit 1; }
if echo "$report" | grep -E 'unproved|may not terminate'; then exit 1; fi

run_example() {
  awk -v wanted="$1" '/^```$/ { inside = 0 } inside && seen == wanted; /^```stet$/ { inside = 1; seen++ }' \
    "$package/README.md" > src/main.stet
  stet run src/main.stet
}

run_example 1 | grep 'moves to'
run_example 2 | grep 'ann has 2 workers left'
run_example 3 | grep -B 9 'e1 is retired'
echo passed
