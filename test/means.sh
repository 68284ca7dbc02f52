#!/bin/sh
# Takes means on the coupled run's grids. The program itself checks that an even sea arrives even, in
# just the cells that overlap it.
set -e
. test/support/builds.sh

build bench/means.stet
run
diff - "$work/printed" <<END
a quarter of a degree, open_sea: digest 058e625b870336dd
a quarter of a degree, sea_ice: digest 7702ebfdbe596ec2
a quarter of a degree, any_values: digest f3da25b1e30354ef
two degrees, open_sea: digest 79c9596f92cbd2e9
two degrees, sea_ice: digest 99745ed700d6f05a
two degrees, any_values: digest 208a90f716e5e08a
END
