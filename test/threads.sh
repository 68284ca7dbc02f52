#!/bin/sh
# Tests run parallel loops in order, so only a built program can show that threads change nothing.
# The benchmark runs million-cell grids, and checks each transfer against the other rules. The
# awkward transfers have shuffled meshes and totals that overflow, and check their exact answers.
set -e

work=$(mktemp -d)
trap 'rm -rf "$work"' EXIT
stet build $BUILD_FLAGS bench/main.stet -o "$work/bench"
stet build $BUILD_FLAGS bench/awkward.stet -o "$work/awkward"

for threads in 1 2 3 8; do
  STET_CORES=$threads "$work/bench" > "$work/$threads"
  STET_CORES=$threads "$work/awkward" >> "$work/$threads"
  diff "$work/1" "$work/$threads"
done

# These are the same with or without AVX-512.
grep digest "$work/1" > "$work/digests"
diff - "$work/digests" <<END
rectangles to hexagons: 1036800 to 1520640 cells, digest 905327ac501824fa
hexagons to rectangles: 1520640 to 1036800 cells, digest c94e52dd8fef81fb
rectangles to rectangles: 1036800 to 1520640 cells, digest 99a51d5c19e3319f
fine to coarse: 1036800 to 648 cells, digest 1ba75a6aa3951675
coarse to fine: 648 to 1520640 cells, digest 26830ee35d7cc616
END
test "$(grep -c -e succeeds -e overflows "$work/1")" -eq 46
