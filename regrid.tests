// Checks the rules that every transfer keeps, and what README.md warns of, through the public
// interface.
import random
import ./samples { random_amounts, random_width, scattered_cells }
import ./shapes { mesh_of, pick, points, random_tiling }
import ./test/support/helpers { band, delivered }

test "nothing is lost, masked cells get nothing, and no rain turns negative" (
  seed: u64,
  has_negatives: Bool,
) {
  var rng = random.new(seed)
  width = random_width(edit rng)
  (from, to) = (scattered_cells(edit rng, width), scattered_cells(edit rng, width))
  weights = Weights.new(mesh_of(width, from), mesh_of(width, to))
  amounts = random_amounts(edit rng, from.size, has_negatives)
  transfer = weights.transfer(amounts)

  expect transfer.received.sum() + transfer.unmapped == amounts.sum()
  for cell, corners in to {
    expect not corners.is_empty() or transfer.received[cell] == 0
  }

  expect has_negatives or (transfer.received.all(amount => amount >= 0) and transfer.unmapped >= 0)

  parts = List.filled_by(from.size, cell => weights.unmapped_part(cell, amounts[cell]))
  expect parts.sum() == transfer.unmapped

  opposite = weights.transfer(amounts.map(amount => -amount))
  expect opposite.received == transfer.received.map(amount => -amount)
}

test "nothing is unmapped between two meshes that cover the same map" (seed: u64) {
  var rng = random.new(seed)
  step = pick(edit rng, [1, 7, 12_500_000])
  coarse = mesh_of(80 * step, random_tiling(edit rng, 4, 5 * step))
  fine = mesh_of(80 * step, random_tiling(edit rng, 5, 4 * step))
  for weights in [Weights.new(coarse, fine), Weights.new(fine, coarse)] {
    amounts = random_amounts(edit rng, weights.source_size, false)
    transfer = weights.transfer(amounts)
    expect transfer.unmapped == 0 and transfer.received.sum() == amounts.sum()
  }
}

test "a transfer from a mesh to itself changes nothing" (seed: u64) {
  var rng = random.new(seed)
  step = rng.between(1, 60_000_000)
  cells = mesh_of(16 * step, random_tiling(edit rng, 4, step))
  amounts = random_amounts(edit rng, cells.size(), true)
  expect Weights.new(cells, cells).transfer(amounts) == Transfer { received: amounts, unmapped: 0 }
}

test "a wide cell is the other side of the map, unless it has corners along its edges" {
  sea = mesh_of(360, [band(0, 100), band(100, 200), band(200, 360)])
  other_side = mesh_of(360, [band(0, 200)])
  expect other_side.twice_area(0) == 3200
  expect Weights.new(other_side, sea).transfer([1000]) == delivered([0, 0, 1000])

  wide = mesh_of(360, [points([(0, 0), (100, 0), (200, 0), (200, 10), (100, 10), (0, 10)])])
  expect wide.twice_area(0) == 4000
  expect Weights.new(wide, sea).transfer([1000]) == delivered([500, 500, 0])
}

test "a mesh's weights to itself show a repeated cell" {
  sea = mesh_of(360, [band(0, 10), band(10, 20), band(360, 370)])
  pairs = Weights.new(sea, sea).list().map(pair => (pair.source, pair.destination, pair.fraction))
  expect pairs == [(0, 0, 0.5), (0, 2, 0.5), (1, 1, 1.0), (2, 0, 0.5), (2, 2, 0.5)]
}

test "weights don't follow a mesh that grows" {
  air = mesh_of(360, [band(0, 20)])
  var sea = mesh_of(360, [band(0, 10)])
  weights = Weights.new(air, sea)
  sea.add_cell(band(10, 20))
  expect weights.transfer([1000]) == Transfer { received: [500], unmapped: 500 }
  expect weights.transfer([1000], outlets: [1]) fails :unknown_outlet(0)
  expect Weights.new(air, sea).transfer([1000]) == delivered([500, 500])
}

test "x can be anything" {
  (least, most) = (Int.min_value(), Int.max_value())
  sea = mesh_of(360, [band(0, 3), band(3, 10), band(350, 360)])
  (east, west) = (mesh_of(360, [band(most - 7, most)]), mesh_of(360, [band(least, least + 10)]))
  expect Weights.new(east, sea).transfer([700]) == delivered([300, 400, 0])
  expect Weights.new(west, sea).transfer([700]) == delivered([140, 0, 560])
}

// Returns what a call's failure says, or none if it succeeds.
fn message_of<T, E: Shown>(call: fn() -> T fails E) -> Text? {
  _ = call() catch e { return "{e}" }
  none
}

test "for means, a wrong size comes before a bad least coverage" {
  weights = MeanWeights.new(mesh_of(360, [band(0, 10), band(10, 20)]), mesh_of(360, [band(0, 20)]))
  expect message_of(() => weights.means([1], least_coverage: -1))
    == "there has to be one value, and one mark if any, for each of the 2 source cells"
  expect message_of(() => weights.means([1, 2], least_coverage: -1))
    == "the least coverage has to be from 0 to 1,000,000"
}

test "a transfer's failures say what's wrong" {
  most = Int.max_value()
  air = mesh_of(360, [band(0, 10), band(0, 10), band(20, 30), band(20, 30)])
  sea = mesh_of(360, [band(0, 10)])
  weights = Weights.new(air, sea)
  expect message_of(() => weights.transfer([most, 1, most, 1]))
    == "destination cell 0's total doesn't fit in 64 bits"
  expect message_of(() => weights.transfer([0, 0, most, 1]))
    == "the unmapped total doesn't fit in 64 bits"
  expect message_of(() => Weights.new(mesh_of(360, [band(0, 20)]), sea).transfer([1000], [1]))
    == "source cell 0's outlet isn't a destination cell's number"
}

test "a refused map or cell says what's wrong" {
  expect message_of(() => Weights.new(Mesh.new(360), Mesh.new(720)))
    == "the source map is 360 wide, but the destination map is 720 wide"

  var air = Mesh.new(360)
  expect message_of(() => air.add_cell(band(0, 180)))
    == "an edge is half as wide as the map, so it could go either way around"
}
