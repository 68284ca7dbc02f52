// A mesh of convex cells on a map that wraps east to west. Each cell is checked as it's added, so
// the rest of the package can rely on its shape.
//
// Most grids repeat a few shapes along each row. So a cell is stored as one byte that names a
// recent shape, and only a new shape has to be checked and stored in full.
import bitset { BitSet }
import ./boxes { Bounds }
import ./geometry { Corner, Point, Width, max_extent, twice_area }
import ./repeats { mix }

pub type Mesh {
  pub readonly width: Width,
  count: Size = 0,
  pages: List<Page> = [],
  shapes: List<Shape> = [],
  corners: List<Corner> = [],
  // The last unmasked cell's anchor, which is the southwest corner of its bounds.
  anchor: Corner = Corner { x: 0, y: 0 },
  // The newest shape with each hash, or -1.
  newest: [Int; 1 << hash_bits] = [-1; 1 << hash_bits],
}
  claim @pages.size == (@count + page_size - 1) / page_size
  claim every cell in @count..@pages.size * page_size {
    @pages[cell / page_size].ages[cell % page_size] == 0
  }

  // Every shape that a page can name is below its horizon, so no shape has a masked cell's age.
  claim every number in @newest { number < @shapes.size }
  claim if @pages.last() is some(page) {
    page.horizon >= @shapes.size + (@pages.size * page_size - @count)
  }

// Whether the mesh has this cell, and it isn't masked.
pub spec fn Mesh.is_open(self, cell: Int) -> Bool {
  0 <= cell < @count and @pages[cell / page_size].ages[cell % page_size] != 0
}

const hash_bits = 8

// A cell's outline, and the step to its anchor from the one before. Its corners are measured from
// its anchor, and end where the next shape's begin.
data Shape {
  step: Corner,
  size: Corner,
  first_corner: Size,
  // The direction that the caller gave the corners in.
  given_winding: Winding,
  is_rectangle: Bool,
  // How far back the previous shape with the same hash is, or `max_age` if it's too old to use.
  hash_gap: u8 where it >= 1,
}

pub const page_size = 16
const max_age = 255

// Cell k of a page has shape `horizon - ages[k]`, or is masked if that age is 0. `anchor` is the
// last one before the page.
data Page { anchor: Corner, horizon: Size, ages: [u8; page_size] }

// Weights store a cell's number in 32 bits.
const max_cells = 1 << 32

pub table CellError | reason: Str {
  no_area           | "the cell has no area, when each edge takes the shorter way around the map"
  not_convex        | "the cell isn't convex"
  ambiguous_edge    | "an edge is half as wide as the map, so it could go either way around"
  circles_the_map   | "the cell's edges go all the way around the map"
  too_wide          | "the cell is wider than the map"
  y_out_of_range    | "a corner is more than 1,000,000,000 from y = 0"
  mesh_is_full      | "the mesh already has 2^32 cells"
}

CellError is Shown {
  fn text(self) -> Text { @reason }
}

// Makes an empty mesh, on a map where x and x + width are the same place.
pub fn Mesh.new(width: Width) -> Mesh { Mesh { width } }

// The number of cells, including masked ones. They're numbered from 0 in the order they were added.
pub fn Mesh.size(self) -> Size { @count }

// Adds a convex cell. Its corners may go in either direction and may repeat, and each edge takes
// the shorter way around the map. A cell that's refused leaves the mesh as it was.
pub fn Mesh.add_cell(edit self, corners: [Point]) fails CellError {
  claim @size() == (old self).size() + Int(succeeds)
  claim every cell in 0..(old self).size() { @is_open(cell) == (old self).is_open(cell) }
  claim if succeeds { @is_open((old self).size()) } else { self == old self }

  if @size() == max_cells { fail :mesh_is_full }
  if @add_known(corners) { return }

  var outline = unwrap(corners, @width)
  drop_straight_corners(edit outline)

  // A cell that had needless corners may turn out to be known without them.
  if outline.size == corners.size or not @add_known(outline) { @add_new(outline, winding(outline)) }
}

// Adds a cell that takes no part in transfers, such as land in an ocean grid. It has a number like
// any other cell, and needs no shape.
pub fn Mesh.add_masked_cell(edit self) fails CellError {
  claim @size() == (old self).size() + Int(succeeds)
  claim every cell in 0..@size() { @is_open(cell) == (old self).is_open(cell) }
  claim fails == ((old self).size() == 1 << 32)

  if @size() == max_cells { fail :mesh_is_full }
  @append(0)
}

pub fn Mesh.is_masked(self, cell: Int) -> Bool {
  require 0 <= cell < @size()
  claim result == not @is_open(cell)

  @pages[cell / page_size].ages[cell % page_size] == 0
}

// Returns the masked cells' numbers. The set may also have some that are past the mesh's end.
pub fn masked_cells(mesh: Mesh) -> BitSet {
  claim every cell in 0..mesh.size() { result.has(cell) == not mesh.is_open(cell) }

  var words = List.filled(mesh.size().ceil_div(64), u64(0))
  for number, page in mesh.pages {
    invariant every cell in 0..words.size * 64 {
      has_bit(words[cell / 64], cell % 64) == (cell < number * page_size and not mesh.is_open(cell))
    }

    first = number * page_size
    words[first / 64] |= u64(page.masked_bits()) << (first % 64)
  }

  BitSet.of_words(words)
}

inline fn Page.masked_bits(self) -> u16 {
  claim every k in 0..page_size { has_bit(result, k) == (@ages[k] == 0) }

  var bits: u16 = 0
  for k in 0..page_size { bits |= u16(@ages[k] == 0) << k }
  bits
}

// Returns twice a cell's exact area on the flat map, or none if it's masked. An area may end in a
// half, so it's doubled to make a whole number.
pub fn Mesh.twice_area(self, cell: Int) -> Int? {
  require 0 <= cell < @size()
  claim (result is none) == @is_masked(cell)

  if @is_masked(cell) { return none }
  page = @pages[cell / page_size]
  twice_area(outline_of(self, page.horizon - page.ages[cell % page_size]))
}

pub data DifferentWidths { source: Int, destination: Int }

DifferentWidths is Shown {
  fn text(self) -> Text {
    "the source map is {@source} wide, but the destination map is {@destination} wide"
  }
}

// Two meshes can only have weights if they're on the same map.
pub fn check_widths(source: Mesh, destination: Mesh) fails DifferentWidths {
  claim fails == (source.width != destination.width)

  if source.width != destination.width {
    fail DifferentWidths { source: source.width, destination: destination.width }
  }
}

// An unmasked cell. It has 0 <= bounds.west < width, so one that crosses the seam reaches past the
// width. Cells with the same shape number have the same outline.
pub data Cell { number: u32, bounds: Bounds, shape: Size }

// Replaces `cells` with the unmasked cells of a page, in order.
pub inline fn list_cells(mesh: Mesh, page: Int, edit cells: List<Cell>) {
  claim are_on_page(cells, mesh, page)

  cells.clear()
  var anchor = mesh.pages[page].anchor
  for k in 0..page_size {
    invariant are_on_page(cells, mesh, page),
      every cell in cells { cell.number < page * page_size + k }

    if step_to(mesh, page, k, edit anchor) is some(cell) { cells.push(cell) }
  }
}

pub spec fn are_on_page(cells: [Cell], mesh: Mesh, page: Int) -> Bool {
  every i, cell in cells {
    mesh.is_open(cell.number)
      and cell.number / page_size == page
      and (i == 0 or cells[i - 1].number < cell.number)
  }
}

// Some consecutive cells of one page, and the last anchor before them.
pub type Stretch { first: u32, last: u32, anchor: Corner }

pub fn Stretch.new(mesh: Mesh, first: Cell, last: Cell) -> Stretch {
  step = mesh.shapes[first.shape].step
  anchor = Corner { x: first.bounds.west - step.x, y: first.bounds.south - step.y }
  Stretch { first: first.number, last: last.number, anchor }
}

pub inline fn Stretch.each_cell(self, mesh: Mesh, visit: fn(Cell)) {
  var anchor = @anchor
  for k in @first % page_size..@last % page_size + 1 {
    if step_to(mesh, @first / page_size, k, edit anchor) is some(cell) { visit(cell) }
  }
}

// Returns cell k of a page unless it's masked, and moves `anchor` on to it from the cell before.
inline fn step_to(mesh: Mesh, page_number: Int, k: Int, edit anchor: Corner) -> Cell? {
  claim if result is some(cell) {
    cell.number == page_number * page_size + k and mesh.is_open(cell.number)
  }

  page = mesh.pages[page_number]
  age = page.ages[k]
  if age == 0 { return none }
  spec number = page_number * page_size + k

  // Cells past the mesh's end have age 0, so this isn't one. An importer's proof needs this step.
  prove mesh.pages[number / page_size].ages[number % page_size] == age

  shape = mesh.shapes[page.horizon - age]
  (west, south) = (anchor.x + shape.step.x, anchor.y + shape.step.y)
  anchor = Corner { x: west, y: south }
  bounds = Bounds { west, south, east: west + shape.size.x, north: south + shape.size.y }
  Cell { number: u32(page_number * page_size + k), bounds, shape: page.horizon - age }
}

// Returns the corners where a shape's outline turns, counterclockwise. They're measured from the
// southwest corner of its bounds.
pub fn outline_of(mesh: Mesh, shape: Int) -> [Corner] {
  end = mesh.shapes.get(shape + 1)?.first_corner else mesh.corners.size
  mesh.corners[mesh.shapes[shape].first_corner..end]
}

// Returns a shape's width and height, if it's an upright rectangle with four corners.
pub fn rectangle_of(mesh: Mesh, shape: Int) -> Corner? {
  if mesh.shapes[shape].is_rectangle { mesh.shapes[shape].size } else { none }
}

// The horizon of the next cell's page. It leaves room for each cell there to have a new shape.
fn Mesh.horizon(self) -> Int {
  if @count % page_size == 0 {
    @shapes.size + page_size
  } else {
    @pages[@count / page_size].horizon
  }
}

inline fn Mesh.append(edit self, age: u8) {
  claim @count == old @count + 1, @is_open(old @count) == (age != 0)
  claim @pages.last()?.horizon == (old self).horizon()
  claim every cell in 0..old @count { @is_open(cell) == (old self).is_open(cell) }

  if @count % page_size == 0 {
    @pages.push(Page { anchor: @anchor, horizon: @horizon(), ages: [0; page_size] })
  }

  @pages[@count / page_size].ages[@count % page_size] = age
  @count += 1
}

// Adds a cell if its corners are those of a recent shape that's less than half as wide as the map.
// Its edges are then the same as that shape's, so only its y needs checking. A wider shape's
// corners can mean another cell, whose edges go the other way around the map.
inline fn Mesh.add_known(edit self, corners: [Point]) -> Bool {
  claim if result { @count == old @count + 1 and @is_open(old @count) } else { self == old self }
  claim every cell in 0..old @count { @is_open(cell) == (old self).is_open(cell) }

  if corners.size < 3 { return false }

  // Further out, a shape's other corners might not fit in an Int.
  first = corners[0]
  if not (-(1 << 62) <= first.x <= 1 << 62 and -max_extent <= first.y <= max_extent) {
    return false
  }

  horizon = @horizon()
  var number = @newest[@hash_of(corners)]
  while number >= max(horizon - max_age, 0) {
    shape = @shapes[number]
    outline = outline_of(self, number)
    given_first = outline[if shape.given_winding is :clockwise { outline.size - 1 } else { 0 }]
    anchor = first.minus(given_first.point())
    placed = @anchor.point().plus(shape.step.point())
    if on_map(anchor.x, @width) == placed.x
        and anchor.y == placed.y
        and 2 * Int(shape.size.x) < @width
        and is_outline(corners, anchor, outline, shape.given_winding) {
      if placed.y < -max_extent or placed.y + shape.size.y > max_extent { return false }
      @append(u8(horizon - number))
      @anchor = Corner { x: i32(placed.x), y: i32(placed.y) }
      return true
    }

    number -= shape.hash_gap
  }

  false
}

// Adds a cell that has been checked, and gives it a shape of its own.
fn Mesh.add_new(edit self, outline: [Point], given_winding: Winding) {
  claim @count == old @count + 1, @is_open(old @count)
  claim every cell in 0..old @count { @is_open(cell) == (old self).is_open(cell) }

  first_corner = @corners.size
  for point in outline { @corners.push(Corner { x: i32(point.x), y: i32(point.y) }) }

  edit corners = @corners[first_corner..]
  bounds = Bounds.around(corners)
  for edit corner in corners {
    corner = Corner { x: corner.x - bounds.west, y: corner.y - bounds.south }
  }

  if given_winding is :clockwise { corners.reverse() }
  is_rectangle = corners.size == 4 and twice_area(corners) == 2 * bounds.area()

  hash = @hash_of(outline)
  @append(u8(@horizon() - @shapes.size))
  @shapes.push(Shape {
    step: Corner { x: bounds.west - @anchor.x, y: bounds.south - @anchor.y },
    size: Corner { x: bounds.east - bounds.west, y: bounds.north - bounds.south },
    first_corner,
    given_winding,
    is_rectangle,
    hash_gap: u8(min(@shapes.size - @newest[hash], max_age)),
  })

  @newest[hash] = @shapes.size - 1
  @anchor = Corner { x: bounds.west, y: bounds.south }
}

// Hashes the next cell's first two edges, and the step to its first corner.
inline fn Mesh.hash_of(self, corners: [Point]) -> Int {
  require corners.size >= 3

  var sum = (on_map(corners[0].x, @width) - @anchor.x) +% (corners[0].y -% Int(@anchor.y)) *% 7
  for corner in corners[1..3] {
    sum = sum *% 1021 +% (corner.x -% corners[0].x) +% (corner.y -% corners[0].y) *% 31
  }

  Int(mix(0, sum) >> (64 - hash_bits))
}

// Whether some corners, measured from an anchor, follow an outline in this direction.
inline fn is_outline(
  corners: [Point],
  anchor: Point,
  outline: [Corner],
  direction: Winding,
) -> Bool {
  if corners.size != outline.size { return false }
  for i, corner in corners {
    expected = outline[if direction is :clockwise { outline.size - 1 - i } else { i }]
    if corner.x != anchor.x + expected.x or corner.y != anchor.y + expected.y { return false }
  }

  true
}

// Returns the same place with 0 <= x < width. It's usually there already, which saves a division.
fn on_map(x: Int, width: Width) -> Int {
  if 0 <= x < width { x } else { x.floor_mod(width) }
}

// Lays a cell out in one piece, with its westmost corner on the map, and drops repeated corners.
fn unwrap(corners: [Point], width: Width) -> List<Point> fails CellError {
  first = corners.first() else fail :no_area
  var outline = List<Point>(), x = 0, west = 0, east = 0
  outline.reserve(corners.size)
  for i, corner in corners {
    if not -max_extent <= corner.y <= max_extent { fail :y_out_of_range }
    next = corners.get(i + 1) else first
    step = eastward_step(corner.x, next.x, width)
    if step != 0 or next.y != corner.y { outline.push(Point { x, y: corner.y }) }
    x += step
    (west, east) = (min(west, x), max(east, x))
  }

  if x != 0 { fail :circles_the_map }
  if east - west > width { fail :too_wide }

  offset = on_map(on_map(first.x, width) + west, width) - west
  for edit point in outline { point.x += offset }
  outline
}

// Returns how far east the shorter way from one x to another goes, which is negative for west.
fn eastward_step(from: Int, to: Int, width: Width) -> Int fails CellError {
  step = on_map(to, width) - on_map(from, width)
  if 2 * step.abs() == width { fail :ambiguous_edge }
  if 2 * step.abs() < width { step } else { step - step.sign() * width }
}

// Drops the corners where an outline goes straight on, since clipping two cells takes a step for
// each pair of their corners. One where it doubles back stays, for `winding` to refuse.
fn drop_straight_corners(edit outline: List<Point>) {
  [first, .., last] = outline else return
  var edge = first.minus(last), kept = 0
  for i in 0..outline.size {
    next_edge = (outline.get(i + 1) else first).minus(outline[i])
    if edge.cross(next_edge) != 0 or edge.dot(next_edge) < 0 {
      outline[kept] = outline[i]
      kept += 1
    }

    edge = next_edge
  }

  outline.truncate(kept)
}

type Winding = clockwise | counterclockwise

// Says which way a convex outline goes, and fails for any other.
fn winding(outline: [Point]) -> Winding fails CellError {
  [.., before_last, last] = outline else fail :no_area
  var corner = last, edge = last.minus(before_last)
  var turns_left = false, turns_right = false, half_turns = 0
  for next in outline {
    next_edge = next.minus(corner)
    turn = edge.cross(next_edge)
    turns_left = turns_left or turn > 0
    turns_right = turns_right or turn < 0
    half_turns += Int(heads_north(edge) != heads_north(next_edge))
    (corner, edge) = (next, next_edge)
  }

  if not turns_left and not turns_right { fail :no_area }

  // A star always turns the same way too, but it goes around more than once.
  if (turns_left and turns_right) or half_turns != 2 { fail :not_convex }
  if turns_left { :counterclockwise } else { :clockwise }
}

// Divides all directions into two halves, so that an edge and its opposite are never in the same.
fn heads_north(edge: Point) -> Bool { edge.y > 0 or (edge.y == 0 and edge.x > 0) }
