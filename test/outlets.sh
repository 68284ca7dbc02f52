#!/bin/sh
# Sends rain to outlets on the coupled run's grids. The program itself checks each exact answer.
set -e
. test/support/builds.sh

build bench/outlets.stet
run
test "$(grep -c right "$work/printed")" -eq 7
