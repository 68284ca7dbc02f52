// Checks the rules that every transfer keeps, through the public interface.
import random
import ./samples { random_amounts, random_width, scattered_cells }
import ./shapes { mesh_of, pick, random_tiling }

test "nothing is lost, masked cells get nothing, and no rain turns negative" (
  seed: u64,
  has_negatives: Bool,
) {
  var rng = random.new(seed)
  width = random_width(edit rng)
  (from, to) = (scattered_cells(edit rng, width), scattered_cells(edit rng, width))
  weights = Weights.new(mesh_of(width, from), mesh_of(width, to))
  amounts = random_amounts(edit rng, from.size, has_negatives)
  transfer = weights.transfer(amounts)

  expect transfer.received.sum() + transfer.unmapped == amounts.sum()
  for cell, corners in to {
    expect not corners.is_empty() or transfer.received[cell] == 0
  }

  expect has_negatives or (transfer.received.all(amount => amount >= 0) and transfer.unmapped >= 0)

  parts = List.filled_by(from.size, cell => weights.unmapped_part(cell, amounts[cell]))
  expect parts.sum() == transfer.unmapped

  opposite = weights.transfer(amounts.map(amount => -amount))
  expect opposite.received == transfer.received.map(amount => -amount)
}

test "nothing is unmapped between two meshes that cover the same map" (seed: u64) {
  var rng = random.new(seed)
  step = pick(edit rng, [1, 7, 12_500_000])
  coarse = mesh_of(80 * step, random_tiling(edit rng, 4, 5 * step))
  fine = mesh_of(80 * step, random_tiling(edit rng, 5, 4 * step))
  for weights in [Weights.new(coarse, fine), Weights.new(fine, coarse)] {
    amounts = random_amounts(edit rng, weights.source_size, false)
    transfer = weights.transfer(amounts)
    expect transfer.unmapped == 0 and transfer.received.sum() == amounts.sum()
  }
}

test "a transfer from a mesh to itself changes nothing" (seed: u64) {
  var rng = random.new(seed)
  step = rng.between(1, 60_000_000)
  cells = mesh_of(16 * step, random_tiling(edit rng, 4, step))
  amounts = random_amounts(edit rng, cells.size(), true)
  expect Weights.new(cells, cells).transfer(amounts) == Transfer { received: amounts, unmapped: 0 }
}
