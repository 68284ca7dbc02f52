#!/bin/sh
# Takes means on the coupled run's grids, on several thread counts, with and without AVX-512. The
# program itself checks that an even sea arrives even, in just the cells that overlap it.
set -e

work=$(mktemp -d)
trap 'rm -rf "$work"' EXIT
cat > "$work/expected" <<END
a quarter of a degree, open_sea: digest 058e625b870336dd
a quarter of a degree, sea_ice: digest 7702ebfdbe596ec2
a quarter of a degree, any_values: digest f3da25b1e30354ef
two degrees, open_sea: digest 79c9596f92cbd2e9
two degrees, sea_ice: digest 99745ed700d6f05a
two degrees, any_values: digest 208a90f716e5e08a
END

for flags in "" --no-avx512; do
  stet build $flags bench/means.stet -o "$work/means"
  for threads in 1 2 3 8; do
    STET_CORES=$threads "$work/means" > "$work/found"
    diff "$work/expected" "$work/found"
  done
done
