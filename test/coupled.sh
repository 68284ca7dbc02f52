#!/bin/sh
# Runs the coupled model at full size, with an ocean whose pattern repeats and one whose doesn't. The
# digests are those that the package gave before it was tuned, when it worked as plain.tests does.
set -e
. test/support/builds.sh

# A run takes several seconds, so the other thread counts are left to grids.sh.
thread_counts=4
build bench/coupled.stet

run
expect_digests <<END
rain: digest 4ceaa275dd8db1aa
heat: digest ab496090f21f9b71
evaporation: digest 988479c1b9a61d04
output: digest eef206b417ec4628
END

run 1583
expect_digests <<END
rain: digest 18904a9a1e8f0ed7
heat: digest 9809cacee4a1802c
evaporation: digest a8ecba40934e4c14
output: digest eef206b417ec4628
END
