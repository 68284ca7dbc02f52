import random
import ./clip { shared_area }
import ./geometry { max_extent, twice_area }
import ./model { Ratio, twice_overlap }
import ./shapes { corners, points, random_polygon, rectangle }

// Checks the promises of shared_area, with few places and with the most that a finder asks for.
fn expect_like_model(box: [Point], cell: [Point]) {
  size = corners([box[2].minus(box[0])])[0]
  smaller = min(twice_area(corners(box)), twice_area(corners(cell)))
  area = twice_overlap(box, cell)
  for places in [32, 94 - u64(smaller).bit_width()] {
    exact = area.times(Ratio(i128(1) << places))
    found = shared_with_rectangle(size, corners(cell), Point { x: -box[0].x, y: -box[0].y }, places)
    expect (found.high == 0) == (exact.sign() == 0)
    expect not Ratio(found.high).is_less(exact) and not exact.is_less(Ratio(found.low))
    expect found.high - found.low <= cell.size

    // Either cell may be the source, and the general clipper rounds each way differently.
    for (first, second) in [(corners(box), corners(cell)), (corners(cell), corners(box))] {
      general = shared_area(first, second, Point { x: 0, y: 0 }, places)
      gap = max((general.high - found.high).abs(), (general.low - found.low).abs())
      expect gap <= clippers_gap(first, second)
    }
  }
}

test "areas agree with exact fractions, on small lattices and large ones" (seed: u64) {
  var rng = random.new(seed)
  for size in [1, 2, 3, 8, 1000, max_extent] {
    (west, south) = (rng.below(size), rng.between(-size, size - 1))
    box = rectangle(west, south, rng.between(west + 1, size), rng.between(south + 1, size))
    expect_like_model(box, random_polygon(edit rng, size, size))
  }
}

test "the largest and thinnest cells agree with exact fractions" {
  m = max_extent
  cells = [
    rectangle(0, -m, m, m),
    rectangle(m - 1, -m, 2 * m - 1, m),
    rectangle(m - 1, m - 1, m, m),
    points([(0, -m), (m, m), (m - 1, m - 1)]),
    points([(0, m), (m, -m), (m, 1 - m)]),
    points([(m - 1, -m), (2 * m - 1, m), (m - 1, m)]),
    points([(m - 1, m), (2 * m - 1, -m), (2 * m - 1, m)]),
  ]

  expect_like_model(cells[each(0..3)], cells[each(0..7)])
}

test "two rectangles share just what the general clipper says" (seed: u64) {
  var rng = random.new(seed)
  limit = max(max_extent >> rng.below(30), 1)
  size = Corner { x: i32(rng.between(1, limit)), y: i32(rng.between(1, limit)) }
  other = Corner { x: i32(rng.between(1, limit)), y: i32(rng.between(1, limit)) }
  shift = Point { x: rng.between(1 - other.x, size.x - 1), y: rng.between(1 - other.y, size.y - 1) }
  (first, second) =
    (corners(rectangle(0, 0, size.x, size.y)), corners(rectangle(0, 0, other.x, other.y)))
  expect shared_by_rectangles(size, other, shift, 32) == shared_area(first, second, shift, 32)
}
