#!/bin/sh
# Runs transfers between million-cell grids. The program itself checks each against the rules.
set -e
. test/support/builds.sh

build bench/main.stet
run
expect_digests <<END
rectangles to hexagons: 1036800 to 1520640 cells, digest 905327ac501824fa
hexagons to rectangles: 1520640 to 1036800 cells, digest c94e52dd8fef81fb
rectangles to rectangles: 1036800 to 1520640 cells, digest 99a51d5c19e3319f
fine to coarse: 1036800 to 648 cells, digest 1ba75a6aa3951675
coarse to fine: 648 to 1520640 cells, digest 26830ee35d7cc616
END
