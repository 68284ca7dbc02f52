// Compares the cuts of whole transfers with those that the true areas give, by the slow model.
import big { Integer }
import random { Rng }
import ./like_plain { expect_like_plain }
import ./model { Ratio, exact_fractions }
import ./regrid { Point, Weights }
import ./samples { random_width, scattered_cells, wide_cell }
import ./shapes { Cells, mesh_of, pick, points, random_polygon, rectangle }

test "each share is in proportion to the exact shared area" (seed: u64) {
  var rng = random.new(seed)
  width = random_width(edit rng)
  (from, to) = (scattered_cells(edit rng, width), scattered_cells(edit rng, width))
  weights = Weights.new(mesh_of(width, from), mesh_of(width, to))

  for source, cell in from {
    amount = rng.below(1_000_000_000_000_000)
    amounts = List.filled_by(from.size, i => if i == source { amount } else { 0 })
    received = weights.transfer(amounts).received
    for destination, fraction in exact_fractions(cell, to, width) {
      has_weight = weights.list().any(w => w.source == source and w.destination == destination)
      expect has_weight == (fraction.sign() > 0)

      // One unit is for rounding the share, and a tenth is for rounding the weights.
      error = fraction.times(Ratio(amount)).minus(Ratio(received[destination])).times(Ratio(10))
      expect Ratio(-11).is_less(error) and error.is_less(Ratio(11))
    }
  }
}

// The largest amount that the rule for rounding a cut covers.
const exact_limit = 1_000_000_000_000

// Returns amounts within the limit that put a cut at this fraction on a half: the smallest and the
// largest, if there are any.
fn amounts_on_a_half(fraction: Ratio) -> List<Int> {
  bottom = fraction.bottom.to_int() else return []
  if bottom % 2 == 1 or bottom / 2 > exact_limit { return [] }
  [bottom / 2, exact_limit - (exact_limit - bottom / 2) % bottom]
}

// Checks every cut of one source cell, for each of these amounts and its opposite, and for the
// largest amount. `shared_out` has the true fraction up to the end of each destination cell.
fn expect_cuts(weights: Weights, shared_out: [Ratio], amounts: [Int]) {
  for amount in amounts + amounts.map(amount => -amount) + [Int.max_value()] {
    transfer = weights.transfer([amount])
    var cut = 0
    for cell, fraction in shared_out {
      cut += transfer.received[cell]
      exact = Ratio { ..fraction, top: fraction.top.mul_int(amount) }
      if amount.abs() <= exact_limit {
        expect exact.may_round_to(cut)
      } else {
        expect exact.is_within(3, cut)
      }
    }

    expect transfer.unmapped == amount - cut
    expect weights.unmapped_part(0, amount) == transfer.unmapped
    if shared_out.last() is some(all) and all.top == all.bottom { expect transfer.unmapped == 0 }
  }
}

// Compares a cell's cuts with the slow model's, for a random amount and ones that put cuts on
// halves.
fn expect_cuts_like_model(edit rng: Rng, cell: List<Point>, destination: Cells, width: Int) {
  var shared_out = List<Ratio>(), running = Ratio(0)
  var amounts: List<Int> = [rng.between(0, exact_limit)]
  for fraction in exact_fractions(cell, destination, width) {
    running = running.plus(fraction)
    shared_out.push(running)
    if fraction.sign() > 0 { amounts.extend(amounts_on_a_half(running)) }
  }

  expect_cuts(Weights.new(mesh_of(width, [cell]), mesh_of(width, destination)), shared_out, amounts)
}

test "cuts follow the true areas among scattered cells" (seed: u64) {
  var rng = random.new(seed)
  width = random_width(edit rng)

  // Magnified cells keep their simple fractions, which are the ones that give halves.
  zoom = max((1_000_000_000 / width) >> rng.below(32), 1)
  cell = magnified(scattered_cells(edit rng, width)[0], zoom)
  destination = scattered_cells(edit rng, width).map(other => magnified(other, zoom))
  expect_cuts_like_model(edit rng, cell, destination, width * zoom)

  // With the cell itself among them, the shared areas have to be scaled down.
  expect_cuts_like_model(edit rng, cell, destination + [cell], width * zoom)
}

fn magnified(cell: [Point], zoom: Int) -> List<Point> {
  cell.map(point => Point { x: point.x * zoom, y: point.y * zoom })
}

test "cuts follow the true areas in a cell that's covered exactly" (seed: u64) {
  var rng = random.new(seed)
  size = rng.between(1, 12)
  zoom = max((1_000_000_000 / (2 * size + 5)) >> rng.below(32), 1)
  cell = magnified(random_polygon(edit rng, size, size), zoom)

  // Four triangles fill a frame around the cell, and meet at a hub.
  frame = rectangle(-1, -size - 1, size + 1, size + 1)
  hub = Point { x: rng.between(0, size), y: rng.between(-size, size) }
  destination = List.filled_by(4, i => magnified([hub, frame[i], frame[(i + 1) % 4]], zoom))
  expect_cuts_like_model(edit rng, cell, destination, (2 * size + 5) * zoom)
}

test "cuts follow the true areas among wide cells, which may overlap at both ends" (seed: u64) {
  var rng = random.new(seed)
  width = pick(edit rng, [12, 360, 1_000_000_000])
  cell = wide_cell(edit rng, width)
  destination = List.filled_by(3, _ => wide_cell(edit rng, width))
  expect_cuts_like_model(edit rng, cell, destination, width)
  expect_like_plain(edit rng, width, [cell], destination)
}

// Enough that a tiny error in each piece would add up to more than a hundredth of a unit.
const strip_count = 100_000

// Checks a cell that's cut by strips 1 wide, given the fraction of it that's west of each x.
fn expect_cuts_by_strips(
  cell: List<Point>,
  strips: Int,
  amounts: [Int],
  west_of: fn(Int) -> (Int, Int),
) {
  width = 4 * strip_count
  destination = mesh_of(width, List.filled_by(strips, x => rectangle(x, -1, x + 1, 2)))
  shared_out = List.filled_by(strips, x => {
    (top, bottom) = west_of(x + 1)
    Ratio { top: Integer.from_int(top), bottom: Integer.from_int(bottom) }
  })

  expect_cuts(Weights.new(mesh_of(width, [cell]), destination), shared_out, amounts)
}

test "cuts follow the true areas in a cell with very many pieces" {
  n = strip_count
  amounts = [exact_limit - n / 2, exact_limit - 1]
  expect_cuts_by_strips(rectangle(0, 0, n, 1), each(n - 1, n), amounts, x => (x, n))
}

test "cuts follow the true areas when the smallest cell has very many pieces" {
  n = strip_count
  sliver = points([(0, 0), (n, 1), (n - 1, 1)])
  bottom = n * (n - 1)
  amounts = [199 * bottom / 2, exact_limit - 1]
  expect_cuts_by_strips(sliver, each(n - 1, n), amounts, x => (min(x * x, bottom), bottom))
}
