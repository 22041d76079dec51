#!/bin/sh
# Does what a new user would: adds the package to a program, and checks that each of the README's
# examples prints what's shown below it. It's slow on an empty cache, since `stet add` proves the
# guards again.
set -eu

package=$(cd "$(dirname "$0")/.." && pwd)
program=$(mktemp -d)
trap 'rm -rf "$program"' EXIT
cd "$program"

stet new . tool empty > /dev/null
report=$(stet add "$package" acme/shards 2>&1) || { echo "$report"; exit 1; }
if echo "$report" | grep -E 'unproved|may not terminate'; then exit 1; fi

# Prints the README's block that has this language and number.
block() {
  awk -v fence='```'"$1" -v wanted="$2" \
    '/^```$/ { inside = 0 } inside && seen == wanted; $0 == fence { inside = 1; seen++ }' \
    "$package/README.md"
}

examples=$(grep -c '^```stet$' "$package/README.md")
for number in $(seq "$examples"); do
  block stet "$number" > src/main.stet
  stet run src/main.stet > printed.txt
  block text "$number" | diff - printed.txt
done

echo "passed, with $examples examples"
