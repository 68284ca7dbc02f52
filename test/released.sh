#!/bin/sh
# Releases README.md's examples, and programs that make other calls on the first one's meshes. The
# package's own proof doesn't show that these pass, since an importer's is a different search.
set -e
. test/support/importer.sh

# Prints README.md's example with this number.
example() { block stet "$1"; }

# Prints the first example up to its weights, and then ends its main with these lines.
with_weights() {
  example 1 | sed '/weights = /q'
  printf '%s\n' "$@" | sed 's/^/  /'
  echo "}"
}

transfer='transfer = weights.transfer([100, 900])
Console.print("{transfer.received} and {transfer.unmapped} unmapped")'
list='for weight in weights.list() {
  Console.print("{weight.source} to {weight.destination}: {weight.fraction.to_fixed(6)}")
}'
part='Console.print("{weights.unmapped_part(1, 900)}")'
area='Console.print("{air.twice_area(0) else 0}")'
means='for mean in MeanWeights.new(sea, air).means([280_000, 290_000, -999]) {
  Console.print("{mean.value else 0}, coverage {mean.coverage}")
}'

example 1 | ship
expect "[33, 667, 0] and 300 unmapped"

# A newcomer runs it without releasing it.
(cd "$work/project/rain" && stet run > "$work/printed")
block text 1 | diff - "$work/printed"

with_weights "$transfer" "$(example 2)" | ship
expect "[33, 667, 0] and 300 unmapped" "[33, 967, 0] and 0 unmapped"

with_weights "$list" | ship
expect "0 to 0: 0.333333" "0 to 1: 0.666667" "1 to 1: 0.666667"

with_weights "$part" | ship
expect 300

with_weights "$transfer" "$(example 2)" "$list" "$part" "$area" "$means" |
  sed '1s/{ /{ MeanWeights, /' | ship
expect "[33, 667, 0] and 300 unmapped" "[33, 967, 0] and 0 unmapped" \
  "0 to 0: 0.333333" "0 to 1: 0.666667" "1 to 1: 0.666667" \
  300 600 "286667, coverage 1000000" "290000, coverage 666667"

example 3 | ship
expect "280000 mK, coverage 500000" "285000 mK, coverage 1000000" \
  "no mean, coverage 0" "290000 mK, coverage 500000"
