#!/bin/sh
# Runs transfers with shuffled meshes, totals that overflow and the largest blocks. The program itself
# checks each exact answer.
set -e
. test/support/builds.sh

build stress/awkward.stet
run
test "$(grep -c -e succeeds -e overflows "$work/printed")" -eq 46
