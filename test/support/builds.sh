# For the scripts that run a built program. Tests run parallel loops in order, and never run the
# vector code in the narrower form that many machines use. So only a built program can show that
# neither threads nor AVX-512 change a result.

work=$(mktemp -d)
trap 'rm -rf "$work"' EXIT

# The numbers of threads to try. A script may set others.
thread_counts="1 2 3 8"

# Builds this file with and without AVX-512.
build() {
  stet build "$1" -o "$work/usual"
  stet build --no-avx512 "$1" -o "$work/narrow"
}

# Runs both builds with these arguments, on each number of threads. Every run has to print the same,
# and that's left in $work/printed.
run() {
  rm -f "$work/printed"
  for program in usual narrow; do
    for threads in $thread_counts; do
      STET_CORES=$threads "$work/$program" "$@" > "$work/latest"
      test -e "$work/printed" || cp "$work/latest" "$work/printed"
      diff "$work/printed" "$work/latest"
    done
  done
}

# Checks the digests that it printed against those on standard input.
expect_digests() {
  grep digest "$work/printed" > "$work/digests"
  diff - "$work/digests"
}
