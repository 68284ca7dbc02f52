#!/bin/sh
# Tests run parallel loops in order, so only a built program can show that threads change nothing.
# This runs million-cell grids, and the program itself checks each transfer against the other rules.
set -e

work=$(mktemp -d)
trap 'rm -rf "$work"' EXIT
stet build bench/main.stet -o "$work/bench"

STET_CORES=1 "$work/bench" > "$work/1"
test "$(grep -c digest "$work/1")" -eq 5
for threads in 2 3 8; do
  STET_CORES=$threads "$work/bench" > "$work/$threads"
  diff "$work/1" "$work/$threads"
done
