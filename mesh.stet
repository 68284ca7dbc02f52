// A mesh of convex cells on a map that wraps east to west. Each cell is checked as it's added, so
// the rest of the package can rely on its shape.
//
// Most grids repeat a few shapes along each row. So a cell is stored as one byte that names a
// recent shape, and only a new shape has to be checked and stored in full.
import ./boxes { Bounds }
import ./geometry { Corner, Point, Width, max_extent, twice_area }

pub type Mesh {
  pub readonly width: Width,
  count: Size = 0,
  pages: List<Page> = [],
  shapes: List<Shape> = [],
  corners: List<Corner> = [],
  // The last unmasked cell's anchor, which is the southwest corner of its bounds.
  anchor: Corner = Corner { x: 0, y: 0 },
  // The newest shape with each hash, or -1.
  newest: [Int; 64] = [-1; 64],
}

// A cell's outline, and the step to its anchor from the one before. Its corners are measured from
// its anchor, and end where the next shape's begin.
data Shape {
  step: Corner,
  size: Corner,
  first_corner: Size,
  is_rectangle: Bool,
  // How far back the previous shape with the same hash is, or `max_age` if it's too old to use.
  hash_gap: u8 where it >= 1,
}

pub const page_size = 16
const max_age = 255

// Cell k of a page has shape `horizon - ages[k]`, or is masked if that age is 0. `anchor` is the
// last one before the page.
data Page { anchor: Corner, horizon: Size, ages: [u8; page_size] }

// Weights store a cell's number in 32 bits.
const max_cells = 1 << 32

pub table CellError | reason: Str {
  no_area           | "the cell has no area, when each edge takes the shorter way around the map"
  not_convex        | "the cell isn't convex"
  ambiguous_edge    | "an edge is half as wide as the map, so it could go either way around"
  circles_the_map   | "the cell's edges go all the way around the map"
  too_wide          | "the cell is wider than the map"
  y_out_of_range    | "a corner is more than 1,000,000,000 from y = 0"
  mesh_is_full      | "the mesh already has 2^32 cells"
}

CellError is Shown {
  fn text(self) -> Text { @reason }
}

// Makes an empty mesh, on a map where x and x + width are the same place.
pub fn Mesh.new(width: Width) -> Mesh { Mesh { width } }

// The number of cells, including masked ones. They're numbered from 0 in the order they were added.
pub fn Mesh.size(self) -> Size { @count }

// Adds a convex cell. Its corners may go in either direction and may repeat, and each edge takes
// the shorter way around the map. A cell that's refused leaves the mesh as it was.
pub fn Mesh.add_cell(edit self, corners: [Point]) fails CellError {
  if @size() == max_cells { fail :mesh_is_full }
  if @add_known(corners) { return }

  var outline = unwrap(corners, @width)
  if winding(outline) is :clockwise { outline.reverse() }

  // A cell that had repeated corners may turn out to be known without them.
  if outline.size == corners.size or not @add_known(outline) { @add_new(outline) }
}

// Adds a cell that takes no part in transfers, such as land in an ocean grid. It has a number like
// any other cell, and needs no shape.
pub fn Mesh.add_masked_cell(edit self) fails CellError {
  if @size() == max_cells { fail :mesh_is_full }
  @append(0)
}

pub fn Mesh.is_masked(self, cell: Int) -> Bool {
  require 0 <= cell < @size()

  @pages[cell / page_size].ages[cell % page_size] == 0
}

// An unmasked cell. It has 0 <= bounds.west < width, so one that crosses the seam reaches past the
// width. Cells with the same shape number have the same outline.
pub data Cell { number: u32, bounds: Bounds, shape: Size }

// Calls `visit` for each unmasked cell of a page, in order.
pub inline fn each_cell(mesh: Mesh, page_number: Int, visit: fn(Cell)) {
  page = mesh.pages[page_number]
  var west = page.anchor.x, south = page.anchor.y
  for k, age in page.ages {
    if age == 0 { continue }
    shape = mesh.shapes[page.horizon - age]
    (west, south) = (west + shape.step.x, south + shape.step.y)
    bounds = Bounds { west, south, east: west + shape.size.x, north: south + shape.size.y }
    visit(Cell { number: u32(page_number * page_size + k), bounds, shape: page.horizon - age })
  }
}

// Returns a shape's corners, counterclockwise and without repeats. They're measured from the
// southwest corner of its bounds.
pub fn outline_of(mesh: Mesh, shape: Int) -> [Corner] {
  end = mesh.shapes.get(shape + 1)?.first_corner else mesh.corners.size
  mesh.corners[mesh.shapes[shape].first_corner..end]
}

// Returns a shape's width and height, if it's an upright rectangle with four corners.
pub fn rectangle_of(mesh: Mesh, shape: Int) -> Corner? {
  if mesh.shapes[shape].is_rectangle { mesh.shapes[shape].size } else { none }
}

// The horizon of the next cell's page. It leaves room for each cell there to have a new shape.
fn Mesh.horizon(self) -> Int {
  if @count % page_size == 0 {
    @shapes.size + page_size
  } else {
    @pages[@count / page_size].horizon
  }
}

inline fn Mesh.append(edit self, age: u8) {
  if @count % page_size == 0 {
    @pages.push(Page { anchor: @anchor, horizon: @horizon(), ages: [0; page_size] })
  }

  @pages[@count / page_size].ages[@count % page_size] = age
  @count += 1
}

// Adds a cell if its corners are those of a recent shape, in either direction. Its edges are then
// the same as that shape's, so only its y needs checking.
inline fn Mesh.add_known(edit self, corners: [Point]) -> Bool {
  if corners.size < 3 { return false }
  anchor = southwest_of(corners)
  if not -max_extent <= anchor.y <= max_extent { return false }

  placed = Corner { x: i32(on_map(anchor.x, @width)), y: i32(anchor.y) }
  step = Corner { x: placed.x - @anchor.x, y: placed.y - @anchor.y }
  horizon = @horizon()
  var number = @newest[hash_of(step, corners, anchor)]
  while number >= max(horizon - max_age, 0) {
    shape = @shapes[number]
    if shape.step == step and is_outline(corners, anchor, outline_of(self, number)) {
      if anchor.y + shape.size.y > max_extent { return false }
      @append(u8(horizon - number))
      @anchor = placed
      return true
    }

    number -= shape.hash_gap
  }

  false
}

// Adds a cell that has been checked, and gives it a shape of its own.
fn Mesh.add_new(edit self, outline: [Point]) {
  anchor = southwest_of(outline)
  first_corner = @corners.size
  var size = Corner { x: 0, y: 0 }
  for point in outline {
    corner = Corner { x: i32(point.x - anchor.x), y: i32(point.y - anchor.y) }
    size = Corner { x: max(size.x, corner.x), y: max(size.y, corner.y) }
    @corners.push(corner)
  }

  step = Corner { x: i32(anchor.x - @anchor.x), y: i32(anchor.y - @anchor.y) }
  @append(u8(@horizon() - @shapes.size))
  previous = replace(edit @newest[hash_of(step, outline, anchor)], @shapes.size)
  hash_gap = u8(min(@shapes.size - previous, max_age))
  is_rectangle =
    outline.size == 4 and twice_area(@corners[first_corner..]) == 2 * Int(size.x) * size.y
  @shapes.push(Shape { step, size, first_corner, is_rectangle, hash_gap })
  @anchor = Corner { x: i32(anchor.x), y: i32(anchor.y) }
}

inline fn southwest_of(corners: [Point]) -> Point {
  var least = corners[0]
  for corner in corners[1..] {
    least = Point { x: min(least.x, corner.x), y: min(least.y, corner.y) }
  }

  least
}

// This is the same for either direction of the corners.
inline fn hash_of(step: Corner, corners: [Point], anchor: Point) -> Int {
  last = corners.size - 1
  outer = corners[0].x +% corners[last].x -% anchor.x *% 2
  inner = corners[1].x +% corners[last - 1].x -% anchor.x *% 2
  height = corners[1].y +% corners[last - 1].y -% anchor.y *% 2
  sum = height *% 125 +% outer *% 25 +% inner *% 5 +% Int(step.x) +% Int(step.y)
  Int((u64.wrap(sum) *% 0x9e37_79b9_7f4a_7c15) >> 58)
}

// Whether some corners, measured from their anchor, are an outline forward or backward.
inline fn is_outline(corners: [Point], anchor: Point, outline: [Corner]) -> Bool {
  last = outline.size - 1
  corners.size == outline.size
    and (follows(corners, anchor, i => outline[i])
      or follows(corners, anchor, i => outline[last - i]))
}

// No corner is before the anchor, so a distance from it always fits in a u64.
inline fn follows(corners: [Point], anchor: Point, expected: fn(Int) -> Corner) -> Bool {
  var differences: u64 = 0
  for i, corner in corners {
    differences |= u64.wrap(corner.x -% anchor.x) ^ u64.wrap(expected(i).x)
    differences |= u64.wrap(corner.y -% anchor.y) ^ u64.wrap(expected(i).y)
  }

  differences == 0
}

// Returns the same place with 0 <= x < width. It's usually there already, which saves a division.
fn on_map(x: Int, width: Width) -> Int {
  if 0 <= x < width { x } else { x.floor_mod(width) }
}

// Lays a cell out in one piece, with its westmost corner on the map, and drops repeated corners.
fn unwrap(corners: [Point], width: Width) -> List<Point> fails CellError {
  first = corners.first() else fail :no_area
  var outline = List<Point>(), x = 0, west = 0, east = 0
  outline.reserve(corners.size)
  for i, corner in corners {
    if not -max_extent <= corner.y <= max_extent { fail :y_out_of_range }
    next = corners.get(i + 1) else first
    step = eastward_step(corner.x, next.x, width)
    if step != 0 or next.y != corner.y { outline.push(Point { x, y: corner.y }) }
    x += step
    (west, east) = (min(west, x), max(east, x))
  }

  if x != 0 { fail :circles_the_map }
  if east - west > width { fail :too_wide }

  offset = on_map(on_map(first.x, width) + west, width) - west
  for edit point in outline { point.x += offset }
  outline
}

// Returns how far east the shorter way from one x to another goes, which is negative for west.
fn eastward_step(from: Int, to: Int, width: Width) -> Int fails CellError {
  step = on_map(to, width) - on_map(from, width)
  if 2 * step.abs() == width { fail :ambiguous_edge }
  if 2 * step.abs() < width { step } else { step - step.sign() * width }
}

type Winding = clockwise | counterclockwise

// Says which way a convex outline goes, and fails for any other.
fn winding(outline: [Point]) -> Winding fails CellError {
  [.., before_last, last] = outline else fail :no_area
  var corner = last, edge = last.minus(before_last)
  var turns_left = false, turns_right = false, half_turns = 0
  for next in outline {
    next_edge = next.minus(corner)
    turn = edge.cross(next_edge)
    turns_left = turns_left or turn > 0
    turns_right = turns_right or turn < 0
    half_turns += Int(heads_north(edge) != heads_north(next_edge))
    (corner, edge) = (next, next_edge)
  }

  if not turns_left and not turns_right { fail :no_area }

  // A star always turns the same way too, but it goes around more than once.
  if (turns_left and turns_right) or half_turns != 2 { fail :not_convex }
  if turns_left { :counterclockwise } else { :clockwise }
}

// Divides all directions into two halves, so that an edge and its opposite are never in the same.
fn heads_north(edge: Point) -> Bool { edge.y > 0 or (edge.y == 0 and edge.x > 0) }
