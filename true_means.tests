// Compares means and coverages with those that the true areas give, by the slow model.
import random { Rng }
import ./model { Ratio, exact_areas, total_of, twice_overlap }
import ./regrid { Mean, MeanWeights, Mesh }
import ./samples { random_grid, random_width, scattered_cells, wide_cell }
import ./shapes { Cells, mesh_of, pick, points, random_polygon, rectangle }

// The largest value that the rule for rounding a mean covers.
const value_limit = 1_000_000_000

// Checks one cell's mean and coverage, given the true part of it that each counting cell shares.
// `corners` counts the corners of both cells, in each pair that overlaps.
fn expect_mean(mean: Mean, parts: [(Ratio, Int)], corners: Int, least_coverage: Int) {
  covered = total_of(parts.map(part => part.0))
  millionths = covered.times(Ratio(1_000_000))
  expect if covered.is_less(Ratio(1)) {
    millionths.may_round_to(mean.coverage)
  } else {
    mean.coverage == 1_000_000
  }

  expect (mean.value is none) == (parts.is_empty() or mean.coverage < least_coverage)
  value = mean.value else return

  values = parts.map(part => part.1).sorted()
  (least, greatest) = (values[0], values[values.size - 1])
  expect least <= value <= greatest

  exact = total_of(parts.map(part => part.0.times(Ratio(part.1)))).over(covered)
  if mean.coverage >= 10_000 and -value_limit <= least and greatest <= value_limit {
    expect exact.may_round_to(value)
  }

  // This is the limit that README.md gives for any values and any coverage.
  drift = Ratio((i128(greatest) - least) * corners)
    .over(millionths.times(Ratio(1_000_000_000_000_000_000_000)))
  limit = Ratio(51).over(Ratio(100)).plus(drift)
  expect Ratio(value).minus(exact).is_less(limit) and exact.minus(Ratio(value)).is_less(limit)
}

// Compares means with the slow model's, for values of all sizes, with and without missing cells.
fn expect_means_like_model(edit rng: Rng, width: Int, from: Cells, to: Cells) {
  weights = MeanWeights.new(mesh_of(width, from), mesh_of(width, to))
  fractions = to.map(cell => {
    own = twice_overlap(cell, cell)
    exact_areas(cell, from, width).map(area => if area.sign() == 0 { area } else { area.over(own) })
  })

  // Small values land on halves.
  for bits in [2, 3, 30, 64] {
    values = from.map(_ => Int.wrap(rng.next()) >> (64 - bits))
    missing = from.map(_ => bits != 2 and rng.chance(0.3))
    least_coverage = if rng.chance(0.7) { 0 } else { rng.between(0, 1_000_000) }
    means = weights.means(values, missing, least_coverage)
    expect means.size == to.size
    for cell, mean in means {
      var parts = List<(Ratio, Int)>(), corners = 0
      for source, fraction in fractions[cell] {
        if missing[source] or fraction.sign() == 0 { continue }
        parts.push((fraction, values[source]))
        corners += from[source].size + to[cell].size
      }

      expect_mean(mean, parts, corners, least_coverage)
    }

    others = List.filled_by(from.size, source => {
      if missing[source] or from[source].is_empty() { Int.wrap(rng.next()) } else { values[source] }
    })

    expect weights.means(others, missing, least_coverage) == means
  }
}

test "means follow the true areas among scattered cells" (seed: u64) {
  var rng = random.new(seed)
  width = random_width(edit rng)
  (from, to) = (scattered_cells(edit rng, width), scattered_cells(edit rng, width))
  expect_means_like_model(edit rng, width, from, to)
}

test "means follow the true areas among wide cells, which may overlap at both ends" (seed: u64) {
  var rng = random.new(seed)
  width = pick(edit rng, [12, 360, 1_000_000_000])
  from = List.filled_by(3, _ => wide_cell(edit rng, width))
  to: Cells = [wide_cell(edit rng, width)]
  expect_means_like_model(edit rng, width, from, to)
}

test "means keep their limits where specks lie along the edge of a vast cell" (seed: u64) {
  var rng = random.new(seed)
  vast = points([(0, 0), (400_000_000, -rng.below(1_000_000_000)), (399_999_999, 1_000_000_000)])
  specks = List.filled_by(4, _ => random_polygon(edit rng, 3, 3))
  expect_means_like_model(edit rng, 1_000_000_000, specks, [vast])
}

// The model is too slow for whole grids. But a cell's mean doesn't depend on the other destination
// cells, so it has to be what the cell gets alone, where nothing is shared or split among threads.
test "each cell of a grid gets the mean that it would get alone" (seed: u64) {
  var rng = random.new(seed)
  width = pick(edit rng, [120, 768, 360_000_000, 999_999_937])
  (from, to) = (mesh_of(width, random_grid(edit rng, width)), random_grid(edit rng, width))
  values = List.filled_by(from.size(), _ => Int.wrap(rng.next()))
  missing = values.map(_ => rng.chance(0.1))
  alone = to.flat_map(cell => MeanWeights.new(from, mesh_of(width, [cell])).means(values, missing))
  expect MeanWeights.new(from, mesh_of(width, to)).means(values, missing) == alone
}

// Each narrow strip's weight is rounded the same way, and so is each wide one's, so their errors
// add up. The strips cover a hundredth of the cell, and the two kinds cover equal areas.
test "a mean on a half goes away from zero in a thinly covered cell with very many pieces" {
  set_time_limit(120s)
  n = 100_000
  var strips = Mesh.new(1_000_000_000)
  for x in 0..4 * n by 4 {
    for (west, east) in [(0, 1), (1, 2), (2, 4)] {
      strips.add_cell(rectangle(x + west, 0, x + east, 1))
    }
  }

  weights = MeanWeights.new(strips, mesh_of(1_000_000_000, [rectangle(0, 0, 400 * n - 1, 1)]))
  most = value_limit
  for (narrow, wide, value) in [
    (most, 1 - most, 1),
    (1 - most, most, 1),
    (-most, most - 1, -1),
    (most - 1, -most, -1),
  ] {
    values = List.filled_by(3 * n, strip => if strip % 3 == 2 { wide } else { narrow })
    expect weights.means(values) == [Mean { value, coverage: 10_000 }]
  }
}
