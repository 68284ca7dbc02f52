#!/bin/sh
# Releases a program that makes every call, and has claims of its own that rest on the package's.
# Its release proves those again, without proofs/found/, and can miss a proof that only just passes
# in this project. Then it releases the same program without its claims.
set -e
. test/support/importer.sh

cat > "$work/main.stet" <<'END'
import climate/regrid { Mean, MeanWeights, Mesh, Point, Transfer, Weights }

fn add_band(edit mesh: Mesh, west: Int, east: Int) {
  claim if succeeds { mesh.size() == (old mesh).size() + 1 and not mesh.is_masked(mesh.size() - 1) }
  claim if fails { identical(mesh, old mesh) }

  mesh.add_cell([(west, 0), (east, 0), (east, 10), (west, 10)].map(((x, y)) => Point { x, y }))
}

fn add_land(edit mesh: Mesh) {
  claim if succeeds { mesh.size() == (old mesh).size() + 1 and mesh.is_masked(mesh.size() - 1) }

  mesh.add_masked_cell()
}

fn has_area(mesh: Mesh, cell: Int) -> Bool {
  claim result == not mesh.is_masked(cell)

  mesh.twice_area(cell) is not none
}

fn rain_on(air: Mesh, sea: Mesh, rain: [Int], outlets: [Int?]?) -> Transfer {
  claim if succeeds { result.received.sum() + result.unmapped == rain.sum() }
  claim if succeeds and rain.all(amount => amount >= 0) { result.unmapped >= 0 }
  claim if succeeds { every cell, total in result.received { sea.is_open(cell) or total == 0 } }

  Weights.new(air, sea).transfer(rain, outlets)
}

fn rain_on_land(weights: Weights, cell: Int, amount: Int) -> Int {
  claim result == weights.left_of(cell, amount)

  weights.unmapped_part(cell, amount)
}

fn warmth_of(sea: Mesh, air: Mesh, values: [Int]) -> List<Mean> {
  claim fails == (sea.width != air.width or values.size != sea.size())
  claim if succeeds { every cell, mean in result { air.is_open(cell) or mean.value is none } }
  claim if succeeds { every mean in result { 0 <= mean.coverage <= 1_000_000 } }

  MeanWeights.new(sea, air).means(values)
}

fn main() {
  var air = Mesh.new(360), sea = Mesh.new(360)
  add_band(edit air, 350, 20)
  add_band(edit air, 20, 50)
  add_band(edit sea, 340, 360)
  add_band(edit sea, 0, 40)
  add_land(edit sea)

  weights = Weights.new(air, sea)
  outlets: List<Int?> = [none, 1]
  Console.print("{has_area(sea, 2)} {weights.list().size} {rain_on_land(weights, 1, 900)}")
  Console.print("{rain_on(air, sea, [100, 900], outlets).received}")
  Console.print("{warmth_of(sea, air, [280_000, 290_000, -999]).map(mean => mean.value else 0)}")
}
END

# A call that's added to the package has to be added to that program too.
calls=$(stet doc regrid.stet --quiet | sed -n 's/^pub [a-z ]*fn \([A-Za-z0-9_.]*\).*/\1/p')
test -n "$calls"
for call in $calls; do
  case $call in
    *.new) name=$call ;;
    *) name=${call#*.} ;;
  esac
  grep -qw "$name" "$work/main.stet" || { echo "The program doesn't call $call."; exit 1; }
done

ship < "$work/main.stet"
expect "false 3 300" "[33, 967, 0]" "[286667, 290000]"
grep -q '^Proved .* claim' "$work/proof"

# If every call together leaves a program nothing to prove, then so does any choice of them.
grep -v '^  claim ' "$work/main.stet" | ship
expect "false 3 300" "[33, 967, 0]" "[286667, 290000]"
if grep '^Proved .* claim' "$work/proof"; then
  echo "A program with no claims had to prove the package's. Is a 'proved require' on a pub fn?"
  exit 1
fi
