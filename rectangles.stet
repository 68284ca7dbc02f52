// Finds the area that a cell shares with an upright rectangle, far faster than clip.stet can.
import ./clip { Estimate, Places, quotient }
import ./geometry { Corner, Point }

// Returns twice the area that a rectangle from (0, 0) to `size` shares with another that overlaps
// it, and whose southwest corner is at `shift`. It's in units of 2^-places.
pub fn shared_by_rectangles(size: Corner, other: Corner, shift: Point, places: Places) -> Estimate {
  width = min(Int(size.x), shift.x + other.x) - max(shift.x, 0)
  height = min(Int(size.y), shift.y + other.y) - max(shift.y, 0)
  area = i128(2 * width * height) << places
  Estimate { low: area, high: area }
}

// Returns twice the area that a rectangle from (0, 0) to `size` shares with a cell that's moved by
// `shift`, in units of 2^-places. It keeps the promises of `shared_area`, but rounds differently.
//
// Each edge that goes north adds the part of the rectangle that's west of it, and each that goes
// south takes that part away. Only an edge that passes through the rectangle needs any rounding.
pub fn shared_with_rectangle(
  size: Corner,
  cell: [Corner],
  shift: Point,
  places: Places,
) -> Estimate {
  var units = 0, fraction: i128 = 0, rounded_down = 0, rounded_up = 0
  var to = cell[cell.size - 1].point().plus(shift)
  for corner in cell {
    from = replace(edit to, corner.point().plus(shift))
    (start, end) = (min(max(from.y, 0), Int(size.y)), min(max(to.y, 0), Int(size.y)))
    (start_x, end_x) = (min(max(from.x, 0), Int(size.x)), min(max(to.x, 0), Int(size.x)))
    if (start == end) | (start_x == end_x) {
      units += 2 * start_x * (end - start)
      continue
    }

    // These are where the edge is at its `start` and `end`, multiplied by its height.
    (run, rise) = (to.x - from.x, (to.y - from.y).abs())
    first = from.x * rise + run * (start - from.y).abs()
    last = from.x * rise + run * (end - from.y).abs()
    swept = (sweep(last, size.x * rise) - sweep(first, size.x * rise)).abs()
    part = quotient(swept, u64(run.abs() * rise), places)
    if end > start {
      (units, fraction) = (units + Int(part.units), fraction + part.fraction)
      rounded_down += Int(part.is_rounded)
    } else {
      (units, fraction) = (units - Int(part.units), fraction - part.fraction)
      rounded_up += Int(part.is_rounded)
    }
  }

  area = (i128(units) << places) + fraction
  Estimate { low: area - rounded_up, high: area + rounded_down }
}

// Returns the most that either end of an estimate from `shared_with_rectangle` can differ from that
// of `shared_area`, for these two cells.
pub fn clippers_gap(first: [Corner], second: [Corner]) -> Int { 2 * (first.size + second.size) }

// Returns twice the integral, from 0 to x, of a position that's held between 0 and `width`.
inline fn sweep(x: Int, width: Int) -> i128 {
  held = min(max(x, 0), width)
  i128(held) * (2 * x - held)
}
