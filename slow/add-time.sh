#!/bin/sh
# Checks that adding the package to a new program, with an empty cache, takes at most a tenth longer
# than adding an earlier commit does. It takes several minutes, and needs the machine to itself.
set -eu

baseline=328f933

package=$(cd "$(dirname "$0")/.." && pwd)
scratch=$(mktemp -d)
trap 'rm -rf "$scratch"' EXIT

# Prints how many seconds it takes to add the package in this folder.
seconds_to_add() {
  cd "$(mktemp -d "$scratch/program.XXXXXX")"
  stet new . tool empty > /dev/null 2>&1
  cache=$(mktemp -d "$scratch/cache.XXXXXX")
  start=$(date +%s)
  report=$(STET_CACHE=$cache stet add "$1" acme/shards 2>&1) || { echo "$report" >&2; exit 1; }
  echo $(($(date +%s) - start))
}

mkdir "$scratch/baseline"
git -C "$package" archive "$baseline" | tar -x -C "$scratch/baseline"

before=$(seconds_to_add "$scratch/baseline")
now=$(seconds_to_add "$package")
echo "adding it takes $now s, and adding $baseline takes $before s"
if [ $((now * 10)) -gt $((before * 11)) ]; then echo "failed: that's too slow"; exit 1; fi
echo "passed"
