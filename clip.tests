import random
import ./geometry { max_extent }
import ./model { Ratio, twice_overlap }
import ./shapes { moved_east, points, random_polygon, rectangle }

fn corners(polygon: [Point]) -> List<Corner> {
  polygon.map(point => Corner { x: i32(point.x), y: i32(point.y) })
}

fn shared(first: [Point], second: [Point], shift: Int = 0) -> i128 {
  shared_area(corners(first), corners(second), shift)
}

fn units(area: Int) -> i128 { i128(2 * area) << 62 }

test "rectangles share an exact area" {
  square = rectangle(0, 0, 10, 10)
  expect shared(square, square) == units(100)
  expect shared(square, rectangle(7, 8, 20, 20)) == units(6)
  expect shared(square, rectangle(2, 2, 5, 5)) == units(9)
  expect shared(square, rectangle(-5, -5, 15, 15)) == units(100)
  expect shared(square, rectangle(355, 0, 365, 10), -360) == units(50)
}

test "cells that only touch share nothing" {
  triangle = points([(0, 0), (9, 0), (0, 9)])
  other = each(points([(9, 0), (9, 9), (0, 9)]), rectangle(4, 5, 9, 9), rectangle(2, -3, 5, 0))
  expect shared(triangle, other) == 0 and shared(other, triangle) == 0
}

// Checks the promise that shared_area makes.
fn expect_like_model(first: [Point], second: [Point], shift: Int) {
  exact = twice_overlap(first, moved_east(second, shift)).times(Ratio(1 << 62))
  found = shared(first, second, shift)
  expect (found == 0) == (exact.sign() == 0)
  expect not Ratio(found).is_less(exact)
  expect Ratio(found - 2 * (first.size + second.size)).is_less(exact)
}

// On a small lattice, most pairs have corners or edges that coincide.
test "areas agree with exact fractions, on small lattices and large ones" (seed: u64) {
  var rng = random.new(seed)
  for size in [1, 2, 3, 8, 1000, max_extent] {
    first = random_polygon(edit rng, size, size)
    second = random_polygon(edit rng, size, size)
    shift = rng.between(-1, 1) * size
    expect_like_model(moved_east(first, max(shift, 0)), moved_east(second, max(-shift, 0)), shift)
  }
}

test "the largest and thinnest cells agree with exact fractions" {
  m = max_extent
  cells = [
    rectangle(0, -m, m, m),
    rectangle(m - 1, m - 1, 2 * m - 1, m),
    points([(0, -m), (m, m), (m - 1, m - 1)]),
    points([(0, m), (m, -m), (m, 1 - m)]),
    points([(m - 1, -m), (2 * m - 1, m), (m - 1, m)]),
    points([(m - 1, m), (2 * m - 1, -m), (2 * m - 1, m)]),
  ]

  expect_like_model(cells[each(0..6)], cells[each(0..6)], 0)
}
