#!/bin/sh
# Tests run parallel loops in order, so only a built program can show that threads change nothing.
# The benchmark runs million-cell grids, and checks each transfer against the other rules. The
# awkward transfers have shuffled meshes and totals that overflow, and check their exact answers.
set -e

work=$(mktemp -d)
trap 'rm -rf "$work"' EXIT
stet build bench/main.stet -o "$work/bench"
stet build bench/awkward.stet -o "$work/awkward"

for threads in 1 2 3 8; do
  STET_CORES=$threads "$work/bench" > "$work/$threads"
  STET_CORES=$threads "$work/awkward" >> "$work/$threads"
  diff "$work/1" "$work/$threads"
done

test "$(grep -c digest "$work/1")" -eq 5
test "$(grep -c -e succeeds -e overflows "$work/1")" -eq 46
