// Finds the area that two convex cells share.
//
// The overlap's outline is made of the parts of each cell's edges that are inside the other cell,
// and its area is the sum of the triangles from one fixed point to those parts. So each edge is
// clipped by itself, and no crossing point is ever rounded: a crossing is kept as an exact fraction
// of its edge. Whether cells overlap or only touch is therefore decided exactly.
import ./geometry { Corner, Point }

// How many binary places an area is worked out to.
pub type Places = Int where 0 <= it <= 96

// A number that may have been rounded. Its true value is from `low` to `high`.
pub data Estimate { low: i128 = 0, high: i128 = 0 }

pub fn Estimate.plus(self, other: Estimate) -> Estimate {
  Estimate { low: @low + other.low, high: @high + other.high }
}

// How far along an edge a point is, from 0 to 1.
data Position { numerator: Int, denominator: Int }

const edge_start = Position { numerator: 0, denominator: 1 }
const edge_end = Position { numerator: 1, denominator: 1 }

// What to do with an edge that runs along the other cell's edge, in the same direction. It's on the
// overlap's outline once, so only one of the two cells may count it.
type SharedEdge = count | skip

// Returns twice the area that `first` shares with `second` moved by `shift`, in units of
// 2^-places. Each end of the estimate is off by less than two units for each edge, and the high end
// is 0 exactly when they share no area.
//
// The cells' bounding boxes have to meet, which keeps each cross product within an Int.
pub fn shared_area(first: [Corner], second: [Corner], shift: Point, places: Places) -> Estimate {
  origin = first[0].point()
  shifted_origin = origin.minus(shift)
  area_inside(first, origin, second, shifted_origin, :count, places)
    .plus(area_inside(second, shifted_origin, first, origin, :skip, places))
}

// Adds up the triangles from the origin to the parts of a cell's edges that are inside a window.
// The origin is given twice, once in the coordinates of each.
inline fn area_inside(
  cell: [Corner],
  origin: Point,
  window: [Corner],
  window_origin: Point,
  shared_edge: SharedEdge,
  places: Places,
) -> Estimate {
  var total = Estimate {}, from = cell[cell.size - 1].point().minus(origin)
  for corner in cell {
    to = corner.point().minus(origin)
    triangle = from.cross(to)
    if triangle != 0 and clip_edge(from, to, window, window_origin, shared_edge) is some((a, b)) {
      total = total.plus(slice_of(triangle, a, b, places))
    }

    from = to
  }

  total
}

// Returns where an edge enters and leaves a window, or none if no length of it is inside.
inline fn clip_edge(
  from: Point,
  to: Point,
  window: [Corner],
  window_origin: Point,
  shared_edge: SharedEdge,
) -> (Position, Position)? {
  edge = to.minus(from)
  var enters = edge_start, leaves = edge_end
  var side_start = window[window.size - 1].point().minus(window_origin)
  for corner in window {
    side_end = corner.point().minus(window_origin)
    side = side_end.minus(side_start)

    // A depth is positive on the window's side of this line.
    from_depth = side.cross(from.minus(side_start))
    to_depth = side.cross(to.minus(side_start))
    side_start = side_end

    if from_depth <= 0 and to_depth <= 0 {
      is_shared = from_depth == 0 and to_depth == 0 and side.dot(edge) > 0
      if not is_shared or shared_edge is :skip { return none }
    } else if from_depth < 0 {
      crossing = Position { numerator: -from_depth, denominator: to_depth - from_depth }
      if enters.is_before(crossing) { enters = crossing }
    } else if to_depth < 0 {
      crossing = Position { numerator: from_depth, denominator: from_depth - to_depth }
      if crossing.is_before(leaves) { leaves = crossing }
    }
  }

  if enters.is_before(leaves) { (enters, leaves) } else { none }
}

fn Position.is_before(self, other: Position) -> Bool {
  i128(@numerator) * other.denominator < i128(other.numerator) * @denominator
}

// Returns the part of a triangle's signed area that's between two positions on its far edge, in
// units of 2^-places.
inline fn slice_of(triangle: Int, enters: Position, leaves: Position, places: Places) -> Estimate {
  size = u64(triangle.abs())
  (start, end) = (enters.times(size, places), leaves.times(size, places))
  area = (i128(end.units - start.units) << places) + end.fraction - start.fraction
  (low, high) = (area - Int(start.is_rounded), area + Int(end.is_rounded))
  if triangle > 0 { Estimate { low, high } } else { Estimate { low: -high, high: -low } }
}

// A number that's rounded down to some binary places. Its parts are kept apart because they may not
// fit in an i128 together, even though a slice's area does.
pub data Rounded { units: u64, fraction: i128 = 0, is_rounded: Bool = false }

// Multiplies a number by this position.
inline fn Position.times(self, size: u64, places: Places) -> Rounded {
  if @numerator == 0 { return Rounded { units: 0 } }
  if @numerator == @denominator { return Rounded { units: size } }

  quotient(i128(size) * @numerator, u64(@denominator), places)
}

// Divides to some binary places. The whole part has to fit in 64 bits.
pub inline fn quotient(dividend: i128, divisor: u64, places: Places) -> Rounded {
  (units, units_rest) = divide(dividend, divisor)
  if units_rest == 0 { return Rounded { units } }

  // One division gives at most 64 places, so any more take a second.
  (upper, upper_rest) = divide(i128(units_rest) << min(places, 64), divisor)
  if places <= 64 {
    return Rounded { units, fraction: upper, is_rounded: upper_rest != 0 }
  }

  (lower, lower_rest) = divide(i128(upper_rest) << (places - 64), divisor)
  Rounded { units, fraction: (i128(upper) << (places - 64)) + lower, is_rounded: lower_rest != 0 }
}

// Returns a quotient and a remainder. The quotient has to fit in 64 bits, which makes this a single
// instruction where dividing two i128s is a call.
pub fn divide(dividend: i128, divisor: u64) -> (u64, u64) {
  u64(dividend >> 64).div_wide(u64.wrap(dividend), divisor)
}
