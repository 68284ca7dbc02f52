// Finds the area that two convex cells share.
//
// The overlap's outline is made of the parts of each cell's edges that are inside the other cell,
// and its area is the sum of the triangles from one fixed point to those parts. So each edge is
// clipped by itself, and no crossing point is ever rounded: a crossing is kept as an exact fraction
// of its edge. Whether cells overlap or only touch is therefore decided exactly.
import ./geometry { Corner, Point }
import ./shares { fraction_bits }

// How far along an edge a point is, from 0 to 1.
data Position { numerator: Int, denominator: Int }

const edge_start = Position { numerator: 0, denominator: 1 }
const edge_end = Position { numerator: 1, denominator: 1 }

// What to do with an edge that runs along the other cell's edge, in the same direction. It's on the
// overlap's outline once, so only one of the two cells may count it.
type SharedEdge = count | skip

// Returns twice the area that `first` shares with `second` moved east by `shift`, in units of
// 2^-62. It's 0 exactly when they share no area. Otherwise it's rounded up, by less than two units
// for each edge, so the parts of a cell that's covered never add up to less than the cell.
//
// The cells' bounding boxes have to meet, which keeps each cross product within an Int.
pub fn shared_area(first: [Corner], second: [Corner], shift: Int) -> i128 {
  origin = first[0].point()
  shifted_origin = Point { x: origin.x - shift, y: origin.y }
  area_inside(first, origin, second, shifted_origin, :count)
    + area_inside(second, shifted_origin, first, origin, :skip)
}

// Adds up the triangles from the origin to the parts of a cell's edges that are inside a window.
// The origin is given twice, once in the coordinates of each.
inline fn area_inside(
  cell: [Corner],
  origin: Point,
  window: [Corner],
  window_origin: Point,
  shared_edge: SharedEdge,
) -> i128 {
  var total: i128 = 0, from = cell[cell.size - 1].point().minus(origin)
  for corner in cell {
    to = corner.point().minus(origin)
    triangle = from.cross(to)
    if triangle != 0 and clip_edge(from, to, window, window_origin, shared_edge) is some((a, b)) {
      total += slice_of(triangle, a, b)
    }

    from = to
  }

  total
}

// Returns where an edge enters and leaves a window, or none if no length of it is inside.
inline fn clip_edge(
  from: Point,
  to: Point,
  window: [Corner],
  window_origin: Point,
  shared_edge: SharedEdge,
) -> (Position, Position)? {
  edge = to.minus(from)
  var enters = edge_start, leaves = edge_end
  var side_start = window[window.size - 1].point().minus(window_origin)
  for corner in window {
    side_end = corner.point().minus(window_origin)
    side = side_end.minus(side_start)

    // A depth is positive on the window's side of this line.
    from_depth = side.cross(from.minus(side_start))
    to_depth = side.cross(to.minus(side_start))
    side_start = side_end

    if from_depth <= 0 and to_depth <= 0 {
      is_shared = from_depth == 0 and to_depth == 0 and side.dot(edge) > 0
      if not is_shared or shared_edge is :skip { return none }
    } else if from_depth < 0 {
      crossing = Position { numerator: -from_depth, denominator: to_depth - from_depth }
      if enters.is_before(crossing) { enters = crossing }
    } else if to_depth < 0 {
      crossing = Position { numerator: from_depth, denominator: from_depth - to_depth }
      if crossing.is_before(leaves) { leaves = crossing }
    }
  }

  if enters.is_before(leaves) { (enters, leaves) } else { none }
}

fn Position.is_before(self, other: Position) -> Bool {
  i128(@numerator) * other.denominator < i128(other.numerator) * @denominator
}

// Returns the part of a triangle's signed area that's between two positions on its far edge, in
// units of 2^-62 and rounded up.
fn slice_of(triangle: Int, enters: Position, leaves: Position) -> i128 {
  size = u64(triangle.abs())
  if triangle > 0 {
    leaves.times(size).ceiling - enters.times(size).floor
  } else {
    enters.times(size).ceiling - leaves.times(size).floor
  }
}

data Rounded { floor: i128, ceiling: i128 }

// Multiplies a number by this position, and gives the answer in units of 2^-62.
inline fn Position.times(self, size: u64) -> Rounded {
  if @numerator == 0 { return Rounded { floor: 0, ceiling: 0 } }
  if @numerator == @denominator {
    return Rounded { floor: i128(size) << fraction_bits, ceiling: i128(size) << fraction_bits }
  }

  (units, rest) = divide(i128(size) * @numerator, u64(@denominator))
  (fraction, remainder) = divide(i128(rest) << fraction_bits, u64(@denominator))
  floor = (i128(units) << fraction_bits) + fraction
  Rounded { floor, ceiling: floor + Int(remainder != 0) }
}

// Returns a quotient and a remainder. The quotient has to fit in 64 bits, which makes this a single
// instruction where dividing two i128s is a call.
pub fn divide(dividend: i128, divisor: u64) -> (u64, u64) {
  u64(dividend >> 64).div_wide(u64.wrap(dividend), divisor)
}
