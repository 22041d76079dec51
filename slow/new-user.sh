#!/bin/sh
# Does what a new user would: adds the package to a program, and runs the README's example. It's
# slow on an empty cache, since `stet add` proves the guards again.
set -eu

package=$(cd "$(dirname "$0")/.." && pwd)
program=$(mktemp -d)
trap 'rm -rf "$program"' EXIT
cd "$program"

stet new . tool empty > /dev/null
report=$(stet add "$package" acme/shards 2>&1) || { echo "$report"; exit 1; }
if echo "$report" | grep -E 'unproved|may not terminate'; then exit 1; fi

sed -n '/^```stet$/,/^```$/p' "$package/README.md" | grep -v '^```' > src/main.stet
stet run src/main.stet | grep -q 'moves to'
echo passed
