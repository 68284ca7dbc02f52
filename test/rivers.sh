#!/bin/sh
# Sends rain to outlets on the coupled run's grids, on several thread counts, with and without
# AVX-512. The program itself checks each exact answer.
set -e

work=$(mktemp -d)
trap 'rm -rf "$work"' EXIT

for flags in "" --no-avx512; do
  stet build $flags bench/rivers.stet -o "$work/rivers"
  for threads in 1 2 3 8; do
    STET_CORES=$threads "$work/rivers" > "$work/found"
    test "$(grep -c right "$work/found")" -eq 7
  done
done
