// Checks the rules in NOTES.md through the public interface, on random meshes.
import random { Rng }
import ./model { Ratio, twice_overlap }
import ./shapes { mesh_of, moved_east, random_polygon, random_tiling }

type Cells = List<List<Point>>

// Returns cells that may overlap, leave gaps, cross the seam or be masked.
fn scattered_cells(edit rng: Rng, width: Int) -> Cells {
  List.filled_by(rng.between(1, 6), _ => {
    if rng.below(5) == 0 { return List<Point>() }
    size = (width - 1) / 2
    moved_east(random_polygon(edit rng, size, size), rng.between(-width, width))
  })
}

fn random_width(edit rng: Rng) -> Int {
  rng.choice([3, 5, 8, 360, 1_000_000_000]) else panic("there are choices")
}

// Returns amounts of all sizes whose total fits in an Int.
fn random_amounts(edit rng: Rng, count: Int, has_negatives: Bool) -> List<Int> {
  List.filled_by(count, _ => {
    amount = rng.below(Int.max_value() / count) >> rng.below(63)
    if has_negatives and rng.chance(0.5) { -amount } else { amount }
  })
}

test "nothing is lost, masked cells get nothing, and no rain turns negative" (
  seed: u64,
  has_negatives: Bool,
) {
  var rng = random.new(seed)
  width = random_width(edit rng)
  (from, to) = (scattered_cells(edit rng, width), scattered_cells(edit rng, width))
  weights = Weights.new(mesh_of(width, from), mesh_of(width, to))
  amounts = random_amounts(edit rng, from.size, has_negatives)
  transfer = weights.transfer(amounts)

  expect transfer.received.sum() + transfer.unmapped == amounts.sum()
  for cell, corners in to {
    expect not corners.is_empty() or transfer.received[cell] == 0
  }

  expect has_negatives or (transfer.received.all(amount => amount >= 0) and transfer.unmapped >= 0)

  parts = List.filled_by(from.size, cell => weights.unmapped_part(cell, amounts[cell]))
  expect parts.sum() == transfer.unmapped

  opposite = weights.transfer(amounts.map(amount => -amount))
  expect opposite.received == transfer.received.map(amount => -amount)
}

// Returns the exact fraction of a source cell that each destination cell should get.
fn exact_fractions(cell: [Point], destination: Cells, width: Int) -> List<Ratio> {
  var areas = List.filled(destination.size, Ratio(0)), covered = Ratio(0)
  if cell.is_empty() { return areas }
  for i, other in destination {
    if other.is_empty() { continue }
    for laps in -3..=3 {
      area = twice_overlap(cell, moved_east(other, laps * width))
      areas[i] = areas[i].plus(area)
      covered = covered.plus(area)
    }
  }

  own = twice_overlap(cell, cell)
  areas.map(area => area.over(if own.is_less(covered) { covered } else { own }))
}

test "each share is in proportion to the exact shared area" (seed: u64) {
  var rng = random.new(seed)
  width = random_width(edit rng)
  (from, to) = (scattered_cells(edit rng, width), scattered_cells(edit rng, width))
  weights = Weights.new(mesh_of(width, from), mesh_of(width, to))

  for source, cell in from {
    amount = rng.below(1_000_000_000_000_000)
    amounts = List.filled_by(from.size, i => if i == source { amount } else { 0 })
    received = weights.transfer(amounts).received
    for destination, fraction in exact_fractions(cell, to, width) {
      has_weight = weights.list().any(w => w.source == source and w.destination == destination)
      expect has_weight == (fraction.sign() > 0)

      // One unit is for rounding the share, and a tenth is for rounding the weights.
      error = fraction.times(Ratio(amount)).minus(Ratio(received[destination])).times(Ratio(10))
      expect Ratio(-11).is_less(error) and error.is_less(Ratio(11))
    }
  }
}

test "nothing is unmapped between two meshes that cover the same map" (seed: u64) {
  var rng = random.new(seed)
  step = rng.choice([1, 7, 12_500_000]) else panic("there are choices")
  coarse = mesh_of(80 * step, random_tiling(edit rng, 4, 5 * step))
  fine = mesh_of(80 * step, random_tiling(edit rng, 5, 4 * step))
  for weights in [Weights.new(coarse, fine), Weights.new(fine, coarse)] {
    amounts = random_amounts(edit rng, weights.source_size, false)
    transfer = weights.transfer(amounts)
    expect transfer.unmapped == 0 and transfer.received.sum() == amounts.sum()
  }
}

test "a transfer from a mesh to itself changes nothing" (seed: u64) {
  var rng = random.new(seed)
  step = rng.between(1, 60_000_000)
  cells = mesh_of(16 * step, random_tiling(edit rng, 4, step))
  amounts = random_amounts(edit rng, cells.size(), true)
  expect Weights.new(cells, cells).transfer(amounts) == Transfer { received: amounts, unmapped: 0 }
}
