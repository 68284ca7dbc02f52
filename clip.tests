import random
import ./geometry { max_extent, twice_area }
import ./model { Ratio, twice_overlap }
import ./shapes { corners, moved_east, points, random_polygon, rectangle }

fn shared(first: [Point], second: [Point], shift: Int = 0, places: Places = 62) -> Estimate {
  shared_area(corners(first), corners(second), Point { x: shift, y: 0 }, places)
}

fn units(area: Int) -> Estimate {
  Estimate { low: i128(2 * area) << 62, high: i128(2 * area) << 62 }
}

test "rectangles share an exact area" {
  square = rectangle(0, 0, 10, 10)
  expect shared(square, square) == units(100)
  expect shared(square, rectangle(7, 8, 20, 20)) == units(6)
  expect shared(square, rectangle(2, 2, 5, 5)) == units(9)
  expect shared(square, rectangle(-5, -5, 15, 15)) == units(100)
  expect shared(square, rectangle(355, 0, 365, 10), -360) == units(50)
}

test "cells that only touch share nothing" {
  triangle = points([(0, 0), (9, 0), (0, 9)])
  other = each(points([(9, 0), (9, 9), (0, 9)]), rectangle(4, 5, 9, 9), rectangle(2, -3, 5, 0))
  expect shared(triangle, other) == units(0) and shared(other, triangle) == units(0)
}

// Checks the promise that shared_area makes, with few places and with as many as there's room for.
fn expect_like_model(first: [Point], second: [Point], shift: Int) {
  area = twice_overlap(first, moved_east(second, shift))
  error = 2 * (first.size + second.size)
  for places in [32, 62, min(96, 124 - u64(twice_area(corners(first))).bit_width())] {
    exact = area.times(Ratio(i128(1) << places))
    found = shared(first, second, shift, places)
    expect (found.high == 0) == (exact.sign() == 0)
    expect not Ratio(found.high).is_less(exact) and not exact.is_less(Ratio(found.low))
    expect Ratio(found.high - error).is_less(exact) and exact.is_less(Ratio(found.low + error))
  }
}

// On a small lattice, most pairs have corners or edges that coincide.
test "areas agree with exact fractions, on small lattices and large ones" (seed: u64) {
  var rng = random.new(seed)
  for size in [1, 2, 3, 8, 1000, max_extent] {
    first = random_polygon(edit rng, size, size)
    second = random_polygon(edit rng, size, size)
    shift = rng.between(-1, 1) * size
    expect_like_model(moved_east(first, max(shift, 0)), moved_east(second, max(-shift, 0)), shift)
  }
}

test "the largest and thinnest cells agree with exact fractions" {
  m = max_extent
  cells = [
    rectangle(0, -m, m, m),
    rectangle(m - 1, m - 1, 2 * m - 1, m),
    points([(0, -m), (m, m), (m - 1, m - 1)]),
    points([(0, m), (m, -m), (m, 1 - m)]),
    points([(m - 1, -m), (2 * m - 1, m), (m - 1, m)]),
    points([(m - 1, m), (2 * m - 1, -m), (2 * m - 1, m)]),
  ]

  expect_like_model(cells[each(0..6)], cells[each(0..6)], 0)
}
