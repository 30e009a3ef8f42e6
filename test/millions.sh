#!/bin/sh
# Runs millions of packets, and the largest of each setting, through the built benchmark. It checks
# every payload, and panics if one is wrong.
set -e
folder=$(mktemp -d)
trap 'rm -r "$folder"' EXIT
stet build bench/main.stet -o "$folder/bench"

# The arguments are how many packets the worst promised link loses, and then the benchmark's own.
expect_repaired() {
  lost=$1
  shift
  "$folder/bench" "$@" > "$folder/report"
  cat "$folder/report"
  grep -q '^no loss: .* 0 repaired, 0 missing$' "$folder/report"
  grep -q "^worst promised: .* $lost repaired, 0 missing\$" "$folder/report"
}

expect_repaired 1250000 5000000 4 12 31
expect_repaired 131070 262140 65535 65535 31
expect_repaired 400 4000 4 65535 31
expect_repaired 1000 4000 4 12 65535

# These are at the limit on memory.
expect_repaired 8192 16384 4096 4096 4091
expect_repaired 1000 257000 1 65535 251
expect_repaired 510 1020 255 255 65535
