// Compares whole transfers with those of the plain version, to the last bit.
import random { Rng }
import ./plain { PlainWeights }
import ./regrid { Weights }
import ./samples { patchy_amounts, random_grid, random_outlets, random_width, scattered_cells }
import ./shapes {
  Cells, hexagon_grid, mesh_of, pick, points, random_polygon, rectangle, rectangle_grid,
}
import ./test/support/helpers { outcome_of }

pub fn expect_like_plain(edit rng: Rng, width: Int, from: Cells, to: Cells) {
  weights = Weights.new(mesh_of(width, from), mesh_of(width, to))
  plain = PlainWeights.new(width, from, to)
  expect weights.list() == plain.list()

  most = Int.max_value()
  parts = List.filled_by(from.size, cell => weights.unmapped_part(cell, most))
  expect parts == plain.unmapped_parts(most)

  // Small amounts land on halves, and the largest show a cut's last bit or overflow a total.
  for bits in [4, 40, rng.between(41, 57), 60, 63] {
    amounts = patchy_amounts(edit rng, from.size, bits)
    expect outcome_of(() => weights.transfer(amounts)) == outcome_of(() => plain.transfer(amounts))

    var outlets = random_outlets(edit rng, from.size, to.size)
    while rng.chance(0.1) { outlets[rng.below(from.size)] = rng.choice([-1, to.size]) }
    expect outcome_of(() => weights.transfer(amounts, outlets))
      == outcome_of(() => plain.transfer(amounts, outlets))
  }
}

test "random grids get the plain version's answers" (seed: u64) {
  var rng = random.new(seed)
  width = pick(edit rng, [120, 768, 360_000_000, 999_999_937])
  (from, to) = (random_grid(edit rng, width), random_grid(edit rng, width))
  expect_like_plain(edit rng, width, from, to)
}

test "scattered cells get the plain version's answers" (seed: u64) {
  var rng = random.new(seed)
  width = random_width(edit rng)
  (from, to) = (scattered_cells(edit rng, width), scattered_cells(edit rng, width))
  expect_like_plain(edit rng, width, from, to)
}

// On a small lattice, many cuts are exact in binary even though the areas behind them were rounded.
// Those are the cuts whose last bit depends on the clipper.
test "rectangles and small cells get the plain version's cuts, to the last bit" {
  var rng = random.new(1)
  most = Int.max_value()
  for _ in 0..3000 {
    cell = random_polygon(edit rng, 8, 4)
    (x, y) = (rng.between(0, 6), rng.between(-4, 2))
    box = rectangle(x, y, x + (1 << rng.below(3)), y + (1 << rng.below(3)))
    for (from, to) in [(cell, box), (box, cell)] {
      weights = Weights.new(mesh_of(360, [from]), mesh_of(360, [to]))
      expect weights.transfer([most]) == PlainWeights.new(360, [from], [to]).transfer([most])
    }
  }
}

// The two clippers round a sliver's area a few units apart, and a thousand copies add that up. In
// these cases, which a search found among 60,000, it's enough to change a cut's last bit. So they
// fail if `divide_cell` allows too little for the difference.
test "many slivers across a rectangle get the plain version's cuts, to the last bit" {
  (east, north, low, right, top, left) = each(
    (7463, 8251, 3454, 7495, 8335, 136),
    (8460, 5127, 3477, 8514, 5151, 2599),
    (6394, 6794, 2846, 6476, 6795, 1729),
    (7851, 6345, 1947, 7860, 6348, 3360),
    (8088, 5488, 768, 8163, 5575, 1482),
  )

  from: Cells = [rectangle(0, 0, east, north)]
  to = List.filled(1000, points([(right, low), (right, low + 1), (left + 1, top), (left, top)]))
  weights = Weights.new(mesh_of(36_000, from), mesh_of(36_000, to))
  most = Int.max_value()
  expect weights.transfer([most]) == PlainWeights.new(36_000, from, to).transfer([most])
}

test "large grids get the plain version's answers, in order or shuffled" {
  set_time_limit(120s)
  var rng = random.new(1)
  width = 360_000_000
  (columns, rows) = each((330, 48), (331, 40), (36, 6), (3, 1))
  var air = rectangle_grid(width, 300, 36), sea = hexagon_grid(width, columns, rows)
  for cell, edit corners in sea {
    if cell % columns * 7 / columns == cell / columns % 7 { corners.clear() }
  }

  if each(false, true) { rng.shuffle(edit air) }

  expect_like_plain(edit rng, width, air, sea)
  expect_like_plain(edit rng, width, sea, air)
}
