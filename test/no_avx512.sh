#!/bin/sh
# Many machines run the vector code in its narrower form, which tests never do. So this repeats the
# other scripts with builds that leave AVX-512 out.
set -e

export BUILD_FLAGS=--no-avx512
test/coupled.sh
test/threads.sh
