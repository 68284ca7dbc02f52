// Checks the rules in NOTES.md through the public interface, on random meshes.
import big { Integer }
import random { Rng }
import ./model { Ratio, twice_overlap }
import ./plain { PlainWeights }
import ./shapes {
  hexagon_grid, mesh_of, moved_east, pick, points, random_polygon, random_tiling, rectangle,
  rectangle_grid, subdivided,
}
import ./test/support/helpers { outcome_of }

type Cells = List<List<Point>>

// Returns cells that may overlap, leave gaps, cross the seam or be masked.
fn scattered_cells(edit rng: Rng, width: Int) -> Cells {
  List.filled_by(rng.between(1, 6), _ => {
    if rng.below(5) == 0 { return List<Point>() }
    size = (width - 1) / 2
    moved_east(random_polygon(edit rng, size, size), rng.between(-width, width))
  })
}

fn random_width(edit rng: Rng) -> Int { pick(edit rng, [3, 5, 8, 360, 1_000_000_000]) }

// Returns amounts of all sizes whose total fits in an Int.
fn random_amounts(edit rng: Rng, count: Int, has_negatives: Bool) -> List<Int> {
  List.filled_by(count, _ => {
    amount = rng.below(Int.max_value() / count) >> rng.below(63)
    if has_negatives and rng.chance(0.5) { -amount } else { amount }
  })
}

test "nothing is lost, masked cells get nothing, and no rain turns negative" (
  seed: u64,
  has_negatives: Bool,
) {
  var rng = random.new(seed)
  width = random_width(edit rng)
  (from, to) = (scattered_cells(edit rng, width), scattered_cells(edit rng, width))
  weights = Weights.new(mesh_of(width, from), mesh_of(width, to))
  amounts = random_amounts(edit rng, from.size, has_negatives)
  transfer = weights.transfer(amounts)

  expect transfer.received.sum() + transfer.unmapped == amounts.sum()
  for cell, corners in to {
    expect not corners.is_empty() or transfer.received[cell] == 0
  }

  expect has_negatives or (transfer.received.all(amount => amount >= 0) and transfer.unmapped >= 0)

  parts = List.filled_by(from.size, cell => weights.unmapped_part(cell, amounts[cell]))
  expect parts.sum() == transfer.unmapped

  opposite = weights.transfer(amounts.map(amount => -amount))
  expect opposite.received == transfer.received.map(amount => -amount)
}

// Returns outlets that may be masked, and are shared by many source cells or by few. Some have
// none.
fn random_outlets(edit rng: Rng, source_size: Int, destination_size: Int) -> List<Int?> {
  mouths =
    List.filled_by(1 + (rng.below(source_size) >> rng.below(8)), _ => rng.below(destination_size))
  List.filled_by(source_size, _ => if rng.chance(0.2) { none } else { rng.choice(mouths) })
}

test "with any outlets, nothing is lost, masked cells get nothing, and no cell loses rain" (
  seed: u64,
  has_negatives: Bool,
) {
  var rng = random.new(seed)
  width = random_width(edit rng)
  (from, to) = (scattered_cells(edit rng, width), scattered_cells(edit rng, width))
  weights = Weights.new(mesh_of(width, from), mesh_of(width, to))
  amounts = random_amounts(edit rng, from.size, has_negatives)
  outlets = random_outlets(edit rng, from.size, to.size)
  (before, after) = (weights.transfer(amounts), weights.transfer(amounts, outlets))

  expect after.received.sum() + after.unmapped == amounts.sum()
  expect has_negatives or 0 <= after.unmapped <= before.unmapped
  for cell, corners in to {
    expect not corners.is_empty() or after.received[cell] == 0
    expect outlets.has(cell) or after.received[cell] == before.received[cell]
    expect has_negatives or after.received[cell] >= before.received[cell]
  }

  expect weights.transfer(amounts, List<Int?>.filled(from.size, none)) == before
}

// Returns twice the exact area that a cell shares with each of some others.
fn exact_areas(cell: [Point], others: Cells, width: Int) -> List<Ratio> {
  others.map(other => {
    if cell.is_empty() or other.is_empty() { return Ratio(0) }
    total_of(
      [-3, -2, -1, 0, 1, 2, 3].map(laps => twice_overlap(cell, moved_east(other, laps * width)))
    )
  })
}

fn total_of(ratios: [Ratio]) -> Ratio {
  var total = Ratio(0)
  for ratio in ratios { total = total.plus(ratio) }
  total
}

// Returns the exact fraction of a source cell that each destination cell should get.
fn exact_fractions(cell: [Point], destination: Cells, width: Int) -> List<Ratio> {
  areas = exact_areas(cell, destination, width)
  if cell.is_empty() { return areas }
  (own, covered) = (twice_overlap(cell, cell), total_of(areas))
  areas.map(area => area.over(if own.is_less(covered) { covered } else { own }))
}

test "each share is in proportion to the exact shared area" (seed: u64) {
  var rng = random.new(seed)
  width = random_width(edit rng)
  (from, to) = (scattered_cells(edit rng, width), scattered_cells(edit rng, width))
  weights = Weights.new(mesh_of(width, from), mesh_of(width, to))

  for source, cell in from {
    amount = rng.below(1_000_000_000_000_000)
    amounts = List.filled_by(from.size, i => if i == source { amount } else { 0 })
    received = weights.transfer(amounts).received
    for destination, fraction in exact_fractions(cell, to, width) {
      has_weight = weights.list().any(w => w.source == source and w.destination == destination)
      expect has_weight == (fraction.sign() > 0)

      // One unit is for rounding the share, and a tenth is for rounding the weights.
      error = fraction.times(Ratio(amount)).minus(Ratio(received[destination])).times(Ratio(10))
      expect Ratio(-11).is_less(error) and error.is_less(Ratio(11))
    }
  }
}

// The largest amount that the rule for rounding a cut covers.
const exact_limit = 1_000_000_000_000

// Returns amounts within the limit that put a cut at this fraction on a half: the smallest and the
// largest, if there are any.
fn amounts_on_a_half(fraction: Ratio) -> List<Int> {
  bottom = fraction.bottom.to_int() else return []
  if bottom % 2 == 1 or bottom / 2 > exact_limit { return [] }
  [bottom / 2, exact_limit - (exact_limit - bottom / 2) % bottom]
}

// Checks every cut of one source cell, for each of these amounts and its opposite, and for the
// largest amount. `shared_out` has the true fraction up to the end of each destination cell.
fn expect_cuts(weights: Weights, shared_out: [Ratio], amounts: [Int]) {
  for amount in amounts + amounts.map(amount => -amount) + [Int.max_value()] {
    transfer = weights.transfer([amount])
    var cut = 0
    for cell, fraction in shared_out {
      cut += transfer.received[cell]
      exact = Ratio { ..fraction, top: fraction.top.mul_int(amount) }
      if amount.abs() <= exact_limit {
        expect exact.may_round_to(cut)
      } else {
        expect exact.is_within(3, cut)
      }
    }

    expect transfer.unmapped == amount - cut
    expect weights.unmapped_part(0, amount) == transfer.unmapped
    if shared_out.last() is some(all) and all.top == all.bottom { expect transfer.unmapped == 0 }
  }
}

// Compares a cell's cuts with the slow model's, for a random amount and ones that put cuts on
// halves.
fn expect_cuts_like_model(edit rng: Rng, cell: List<Point>, destination: Cells, width: Int) {
  var shared_out = List<Ratio>(), running = Ratio(0)
  var amounts: List<Int> = [rng.between(0, exact_limit)]
  for fraction in exact_fractions(cell, destination, width) {
    running = running.plus(fraction)
    shared_out.push(running)
    if fraction.sign() > 0 { amounts.extend(amounts_on_a_half(running)) }
  }

  expect_cuts(Weights.new(mesh_of(width, [cell]), mesh_of(width, destination)), shared_out, amounts)
}

test "cuts follow the true areas among scattered cells" (seed: u64) {
  var rng = random.new(seed)
  width = random_width(edit rng)

  // Magnified cells keep their simple fractions, which are the ones that give halves.
  zoom = max((1_000_000_000 / width) >> rng.below(32), 1)
  cell = magnified(scattered_cells(edit rng, width)[0], zoom)
  destination = scattered_cells(edit rng, width).map(other => magnified(other, zoom))
  expect_cuts_like_model(edit rng, cell, destination, width * zoom)

  // With the cell itself among them, the shared areas have to be scaled down.
  expect_cuts_like_model(edit rng, cell, destination + [cell], width * zoom)
}

fn magnified(cell: [Point], zoom: Int) -> List<Point> {
  cell.map(point => Point { x: point.x * zoom, y: point.y * zoom })
}

test "cuts follow the true areas in a cell that's covered exactly" (seed: u64) {
  var rng = random.new(seed)
  size = rng.between(1, 12)
  zoom = max((1_000_000_000 / (2 * size + 5)) >> rng.below(32), 1)
  cell = magnified(random_polygon(edit rng, size, size), zoom)

  // Four triangles fill a frame around the cell, and meet at a hub.
  frame = rectangle(-1, -size - 1, size + 1, size + 1)
  hub = Point { x: rng.between(0, size), y: rng.between(-size, size) }
  destination = List.filled_by(4, i => magnified([hub, frame[i], frame[(i + 1) % 4]], zoom))
  expect_cuts_like_model(edit rng, cell, destination, (2 * size + 5) * zoom)
}

// Returns a cell that may be as wide as the map, with corners along its edges.
fn wide_cell(edit rng: Rng, width: Int) -> List<Point> {
  zoom = rng.between(3, 5)
  size = width / zoom
  polygon = if rng.chance(0.3) {
    rectangle(0, -rng.between(0, size), size - rng.below(2), rng.between(1, size))
  } else {
    random_polygon(edit rng, size, size)
  }

  moved_east(subdivided(polygon, zoom), rng.below(width))
}

test "cuts follow the true areas among wide cells, which may overlap at both ends" (seed: u64) {
  var rng = random.new(seed)
  width = pick(edit rng, [12, 360, 1_000_000_000])
  cell = wide_cell(edit rng, width)
  destination = List.filled_by(3, _ => wide_cell(edit rng, width))
  expect_cuts_like_model(edit rng, cell, destination, width)
  expect_like_plain(edit rng, width, [cell], destination)
}

// Enough that a tiny error in each piece would add up to more than a hundredth of a unit.
const strip_count = 100_000

// Checks a cell that's cut by strips 1 wide, given the fraction of it that's west of each x.
fn expect_cuts_by_strips(
  cell: List<Point>,
  strips: Int,
  amounts: [Int],
  west_of: fn(Int) -> (Int, Int),
) {
  width = 4 * strip_count
  destination = mesh_of(width, List.filled_by(strips, x => rectangle(x, -1, x + 1, 2)))
  shared_out = List.filled_by(strips, x => {
    (top, bottom) = west_of(x + 1)
    Ratio { top: Integer.from_int(top), bottom: Integer.from_int(bottom) }
  })

  expect_cuts(Weights.new(mesh_of(width, [cell]), destination), shared_out, amounts)
}

test "cuts follow the true areas in a cell with very many pieces" {
  n = strip_count
  amounts = [exact_limit - n / 2, exact_limit - 1]
  expect_cuts_by_strips(rectangle(0, 0, n, 1), each(n - 1, n), amounts, x => (x, n))
}

test "cuts follow the true areas when the smallest cell has very many pieces" {
  n = strip_count
  sliver = points([(0, 0), (n, 1), (n - 1, 1)])
  bottom = n * (n - 1)
  amounts = [199 * bottom / 2, exact_limit - 1]
  expect_cuts_by_strips(sliver, each(n - 1, n), amounts, x => (min(x * x, bottom), bottom))
}

test "nothing is unmapped between two meshes that cover the same map" (seed: u64) {
  var rng = random.new(seed)
  step = pick(edit rng, [1, 7, 12_500_000])
  coarse = mesh_of(80 * step, random_tiling(edit rng, 4, 5 * step))
  fine = mesh_of(80 * step, random_tiling(edit rng, 5, 4 * step))
  for weights in [Weights.new(coarse, fine), Weights.new(fine, coarse)] {
    amounts = random_amounts(edit rng, weights.source_size, false)
    transfer = weights.transfer(amounts)
    expect transfer.unmapped == 0 and transfer.received.sum() == amounts.sum()
  }
}

test "a transfer from a mesh to itself changes nothing" (seed: u64) {
  var rng = random.new(seed)
  step = rng.between(1, 60_000_000)
  cells = mesh_of(16 * step, random_tiling(edit rng, 4, step))
  amounts = random_amounts(edit rng, cells.size(), true)
  expect Weights.new(cells, cells).transfer(amounts) == Transfer { received: amounts, unmapped: 0 }
}

// Returns amounts of either sign with up to this many bits, and stretches of zeros among them.
fn patchy_amounts(edit rng: Rng, count: Int, bits: Int) -> List<Int> {
  stretch = rng.between(1, 300)
  List.filled_by(count, cell => {
    if cell / stretch % 3 == 1 { return 0 }
    size = rng.below(Int.max_value()) >> (63 - bits)
    if rng.chance(0.5) { size } else { -1 - size }
  })
}

fn expect_like_plain(edit rng: Rng, width: Int, from: Cells, to: Cells) {
  weights = Weights.new(mesh_of(width, from), mesh_of(width, to))
  plain = PlainWeights.new(width, from, to)
  expect weights.list() == plain.list()

  most = Int.max_value()
  parts = List.filled_by(from.size, cell => weights.unmapped_part(cell, most))
  expect parts == plain.unmapped_parts(most)

  // Small amounts land on halves, and the largest show a cut's last bit or overflow a total.
  for bits in [4, 40, rng.between(41, 57), 60, 63] {
    amounts = patchy_amounts(edit rng, from.size, bits)
    expect outcome_of(() => weights.transfer(amounts)) == outcome_of(() => plain.transfer(amounts))

    var outlets = random_outlets(edit rng, from.size, to.size)
    while rng.chance(0.1) { outlets[rng.below(from.size)] = rng.choice([-1, to.size]) }
    expect outcome_of(() => weights.transfer(amounts, outlets))
      == outcome_of(() => plain.transfer(amounts, outlets))
  }
}

// Returns a grid that may be coarse or fine, and may be masked in places, shuffled or doubled.
fn random_grid(edit rng: Rng, width: Int) -> Cells {
  (columns, rows) = (3 + (rng.below(58) >> rng.below(4)), rng.between(1, 6))
  offset = if rng.chance(0.5) { 0 } else { rng.between(-width, width) }
  grid = if rng.chance(0.5) {
    rectangle_grid(width, columns, rows)
  } else {
    hexagon_grid(width, columns, rows)
  }

  var cells = grid.map(cell => moved_east(cell, offset))
  for _ in 0..rng.below(3) {
    start = rng.below(cells.size)
    for edit cell in cells[start..min(start + rng.below(40), cells.size)] { cell.clear() }
  }

  if rng.chance(0.3) {
    for edit cell in cells { cell.reverse() }
  }

  if rng.chance(0.2) { rng.shuffle(edit cells) }
  if rng.chance(0.2) { cells.append(scattered_cells(edit rng, width)) }
  if rng.chance(0.1) { cells + cells } else { cells }
}

test "random grids get the plain version's answers" (seed: u64) {
  var rng = random.new(seed)
  width = pick(edit rng, [120, 768, 360_000_000, 999_999_937])
  (from, to) = (random_grid(edit rng, width), random_grid(edit rng, width))
  expect_like_plain(edit rng, width, from, to)
}

test "scattered cells get the plain version's answers" (seed: u64) {
  var rng = random.new(seed)
  width = random_width(edit rng)
  (from, to) = (scattered_cells(edit rng, width), scattered_cells(edit rng, width))
  expect_like_plain(edit rng, width, from, to)
}

// On a small lattice, many cuts are exact in binary even though the areas behind them were rounded.
// Those are the cuts whose last bit depends on the clipper.
test "rectangles and small cells get the plain version's cuts, to the last bit" {
  var rng = random.new(1)
  most = Int.max_value()
  for _ in 0..3000 {
    cell = random_polygon(edit rng, 8, 4)
    (x, y) = (rng.between(0, 6), rng.between(-4, 2))
    box = rectangle(x, y, x + (1 << rng.below(3)), y + (1 << rng.below(3)))
    for (from, to) in [(cell, box), (box, cell)] {
      weights = Weights.new(mesh_of(360, [from]), mesh_of(360, [to]))
      expect weights.transfer([most]) == PlainWeights.new(360, [from], [to]).transfer([most])
    }
  }
}

// The two clippers round a sliver's area a few units apart, and a thousand copies add that up. In
// these cases, which a search found among 60,000, it's enough to change a cut's last bit. So they
// fail if `divide_cell` allows too little for the difference.
test "many slivers across a rectangle get the plain version's cuts, to the last bit" {
  (east, north, low, right, top, left) = each(
    (7463, 8251, 3454, 7495, 8335, 136),
    (8460, 5127, 3477, 8514, 5151, 2599),
    (6394, 6794, 2846, 6476, 6795, 1729),
    (7851, 6345, 1947, 7860, 6348, 3360),
    (8088, 5488, 768, 8163, 5575, 1482),
  )

  from: Cells = [rectangle(0, 0, east, north)]
  to = List.filled(1000, points([(right, low), (right, low + 1), (left + 1, top), (left, top)]))
  weights = Weights.new(mesh_of(36_000, from), mesh_of(36_000, to))
  most = Int.max_value()
  expect weights.transfer([most]) == PlainWeights.new(36_000, from, to).transfer([most])
}

test "large grids get the plain version's answers, in order or shuffled" {
  set_time_limit(120s)
  var rng = random.new(1)
  width = 360_000_000
  (columns, rows) = each((330, 48), (331, 40), (36, 6), (3, 1))
  var air = rectangle_grid(width, 300, 36), sea = hexagon_grid(width, columns, rows)
  for cell, edit corners in sea {
    if cell % columns * 7 / columns == cell / columns % 7 { corners.clear() }
  }

  if each(false, true) { rng.shuffle(edit air) }

  expect_like_plain(edit rng, width, air, sea)
  expect_like_plain(edit rng, width, sea, air)
}

// The largest value that the rule for rounding a mean covers.
const value_limit = 1_000_000_000

// Checks one cell's mean and coverage, given the true part of it that each counting cell shares.
// `corners` counts the corners of both cells, in each pair that overlaps.
fn expect_mean(mean: Mean, parts: [(Ratio, Int)], corners: Int, least_coverage: Int) {
  covered = total_of(parts.map(part => part.0))
  millionths = covered.times(Ratio(1_000_000))
  expect if covered.is_less(Ratio(1)) {
    millionths.may_round_to(mean.coverage)
  } else {
    mean.coverage == 1_000_000
  }

  expect (mean.value is none) == (parts.is_empty() or mean.coverage < least_coverage)
  value = mean.value else return

  values = parts.map(part => part.1).sorted()
  (least, greatest) = (values[0], values[values.size - 1])
  expect least <= value <= greatest

  exact = total_of(parts.map(part => part.0.times(Ratio(part.1)))).over(covered)
  if mean.coverage >= 10_000 and -value_limit <= least and greatest <= value_limit {
    expect exact.may_round_to(value)
  }

  // This is the limit that README.md gives for any values and any coverage.
  drift = Ratio((i128(greatest) - least) * corners)
    .over(millionths.times(Ratio(1_000_000_000_000_000_000_000)))
  limit = Ratio(51).over(Ratio(100)).plus(drift)
  expect Ratio(value).minus(exact).is_less(limit) and exact.minus(Ratio(value)).is_less(limit)
}

// Compares means with the slow model's, for values of all sizes, with and without missing cells.
fn expect_means_like_model(edit rng: Rng, width: Int, from: Cells, to: Cells) {
  weights = MeanWeights.new(mesh_of(width, from), mesh_of(width, to))
  fractions = to.map(cell => {
    own = twice_overlap(cell, cell)
    exact_areas(cell, from, width).map(area => if area.sign() == 0 { area } else { area.over(own) })
  })

  // Small values land on halves.
  for bits in [2, 3, 30, 64] {
    values = from.map(_ => Int.wrap(rng.next()) >> (64 - bits))
    missing = from.map(_ => bits != 2 and rng.chance(0.3))
    least_coverage = if rng.chance(0.7) { 0 } else { rng.between(0, 1_000_000) }
    means = weights.means(values, missing, least_coverage)
    expect means.size == to.size
    for cell, mean in means {
      var parts = List<(Ratio, Int)>(), corners = 0
      for source, fraction in fractions[cell] {
        if missing[source] or fraction.sign() == 0 { continue }
        parts.push((fraction, values[source]))
        corners += from[source].size + to[cell].size
      }

      expect_mean(mean, parts, corners, least_coverage)
    }

    others = List.filled_by(from.size, source => {
      if missing[source] or from[source].is_empty() { Int.wrap(rng.next()) } else { values[source] }
    })

    expect weights.means(others, missing, least_coverage) == means
  }
}

test "means follow the true areas among scattered cells" (seed: u64) {
  var rng = random.new(seed)
  width = random_width(edit rng)
  (from, to) = (scattered_cells(edit rng, width), scattered_cells(edit rng, width))
  expect_means_like_model(edit rng, width, from, to)
}

test "means follow the true areas among wide cells, which may overlap at both ends" (seed: u64) {
  var rng = random.new(seed)
  width = pick(edit rng, [12, 360, 1_000_000_000])
  from = List.filled_by(3, _ => wide_cell(edit rng, width))
  to: Cells = [wide_cell(edit rng, width)]
  expect_means_like_model(edit rng, width, from, to)
}

test "means keep their limits where specks lie along the edge of a vast cell" (seed: u64) {
  var rng = random.new(seed)
  vast = points([(0, 0), (400_000_000, -rng.below(1_000_000_000)), (399_999_999, 1_000_000_000)])
  specks = List.filled_by(4, _ => random_polygon(edit rng, 3, 3))
  expect_means_like_model(edit rng, 1_000_000_000, specks, [vast])
}

// The model is too slow for whole grids. But a cell's mean doesn't depend on the other destination
// cells, so it has to be what the cell gets alone, where nothing is shared or split among threads.
test "each cell of a grid gets the mean that it would get alone" (seed: u64) {
  var rng = random.new(seed)
  width = pick(edit rng, [120, 768, 360_000_000, 999_999_937])
  (from, to) = (mesh_of(width, random_grid(edit rng, width)), random_grid(edit rng, width))
  values = List.filled_by(from.size(), _ => Int.wrap(rng.next()))
  missing = values.map(_ => rng.chance(0.1))
  alone = to.flat_map(cell => MeanWeights.new(from, mesh_of(width, [cell])).means(values, missing))
  expect MeanWeights.new(from, mesh_of(width, to)).means(values, missing) == alone
}

// Each narrow strip's weight is rounded the same way, and so is each wide one's, so their errors
// add up. The strips cover a hundredth of the cell, and the two kinds cover equal areas.
test "a mean on a half goes away from zero in a thinly covered cell with very many pieces" {
  set_time_limit(120s)
  n = strip_count
  var strips = Mesh.new(1_000_000_000)
  for x in 0..4 * n by 4 {
    for (west, east) in [(0, 1), (1, 2), (2, 4)] {
      strips.add_cell(rectangle(x + west, 0, x + east, 1))
    }
  }

  weights = MeanWeights.new(strips, mesh_of(1_000_000_000, [rectangle(0, 0, 400 * n - 1, 1)]))
  most = value_limit
  for (narrow, wide, value) in [
    (most, 1 - most, 1),
    (1 - most, most, 1),
    (-most, most - 1, -1),
    (most - 1, -most, -1),
  ] {
    values = List.filled_by(3 * n, strip => if strip % 3 == 2 { wide } else { narrow })
    expect weights.means(values) == [Mean { value, coverage: 10_000 }]
  }
}
