// A mesh of convex cells on a map that wraps east to west. Each cell is checked as it's added, so
// the rest of the package can rely on its shape.
import ./geometry { Corner, Point, Width, max_extent }

// Cell i has `corners[starts[i]..starts[i + 1]]`, and a masked cell has none.
pub type Mesh { pub readonly width: Width, corners: List<Corner>, starts: List<Int> }
  where starts.size >= 1

// Weights store a cell's number in 32 bits.
const max_cells = 1 << 32

pub table CellError | reason: Str {
  no_area           | "the cell has no area, when each edge takes the shorter way around the map"
  not_convex        | "the cell isn't convex"
  ambiguous_edge    | "an edge is half as wide as the map, so it could go either way around"
  circles_the_map   | "the cell's edges go all the way around the map"
  too_wide          | "the cell is wider than the map"
  y_out_of_range    | "a corner is more than 1,000,000,000 from y = 0"
  mesh_is_full      | "the mesh already has 2^32 cells"
}

CellError is Shown {
  fn text(self) -> Text { @reason }
}

// Makes an empty mesh, on a map where x and x + width are the same place.
pub fn Mesh.new(width: Width) -> Mesh { Mesh { width, corners: [], starts: [0] } }

// The number of cells, including masked ones. They're numbered from 0 in the order they were added.
pub fn Mesh.size(self) -> Size { @starts.size - 1 }

// Adds a convex cell. Its corners may go in either direction and may repeat, and each edge takes
// the shorter way around the map. A cell that's refused leaves the mesh as it was.
pub fn Mesh.add_cell(edit self, corners: [Point]) fails CellError {
  if @size() == max_cells { fail :mesh_is_full }
  var outline = unwrap(corners, @width)
  if winding(outline) is :clockwise { outline.reverse() }

  for point in outline { @corners.push(Corner { x: i32(point.x), y: i32(point.y) }) }
  @starts.push(@corners.size)
}

// Adds a cell that takes no part in transfers, such as land in an ocean grid. It has a number like
// any other cell, and needs no shape.
pub fn Mesh.add_masked_cell(edit self) fails CellError {
  if @size() == max_cells { fail :mesh_is_full }
  @starts.push(@corners.size)
}

pub fn Mesh.is_masked(self, cell: Int) -> Bool {
  require 0 <= cell < @size()

  @starts[cell] == @starts[cell + 1]
}

// Returns a cell's corners, counterclockwise and without repeats. The westmost has
// 0 <= x < width, so a cell that crosses the seam reaches past the width.
pub fn corners_of(mesh: Mesh, cell: Int) -> [Corner] {
  mesh.corners[mesh.starts[cell]..mesh.starts[cell + 1]]
}

// Lays a cell out in one piece, with its westmost corner on the map, and drops repeated corners.
fn unwrap(corners: [Point], width: Width) -> List<Point> fails CellError {
  first = corners.first() else fail :no_area
  var outline = List<Point>(), x = 0, west = 0, east = 0
  for i, corner in corners {
    if not -max_extent <= corner.y <= max_extent { fail :y_out_of_range }
    next = corners.get(i + 1) else first
    step = eastward_step(corner.x, next.x, width)
    if step != 0 or next.y != corner.y { outline.push(Point { x, y: corner.y }) }
    x += step
    (west, east) = (min(west, x), max(east, x))
  }

  if x != 0 { fail :circles_the_map }
  if east - west > width { fail :too_wide }

  offset = (first.x.floor_mod(width) + west).floor_mod(width) - west
  for edit point in outline { point.x += offset }
  outline
}

// Returns how far east the shorter way from one x to another goes, which is negative for west.
fn eastward_step(from: Int, to: Int, width: Width) -> Int fails CellError {
  step = (to.floor_mod(width) - from.floor_mod(width)).floor_mod(width)
  if 2 * step == width { fail :ambiguous_edge }
  if 2 * step < width { step } else { step - width }
}

type Winding = clockwise | counterclockwise

// Says which way a convex outline goes, and fails for any other.
fn winding(outline: [Point]) -> Winding fails CellError {
  [.., before_last, last] = outline else fail :no_area
  var corner = last, edge = last.minus(before_last)
  var turns_left = false, turns_right = false, half_turns = 0
  for next in outline {
    next_edge = next.minus(corner)
    turn = edge.cross(next_edge)
    turns_left = turns_left or turn > 0
    turns_right = turns_right or turn < 0
    half_turns += Int(heads_north(edge) != heads_north(next_edge))
    (corner, edge) = (next, next_edge)
  }

  if not turns_left and not turns_right { fail :no_area }

  // A star always turns the same way too, but it goes around more than once.
  if (turns_left and turns_right) or half_turns != 2 { fail :not_convex }
  if turns_left { :counterclockwise } else { :clockwise }
}

// Divides all directions into two halves, so that an edge and its opposite are never in the same.
fn heads_north(edge: Point) -> Bool { edge.y > 0 or (edge.y == 0 and edge.x > 0) }
