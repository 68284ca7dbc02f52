import random
import ./geometry { twice_area }
import ./model { Ratio, twice_overlap }
import ./plain { laid_out }
import ./shapes {
  hexagon_grid, mesh_of, moved_east, pick, points, random_polygon, rectangle, subdivided,
}

// Returns a cell's corners as they lie on the map, or none of them if it's masked.
fn corners_of(mesh: Mesh, number: Int) -> List<Corner> {
  var corners = List<Corner>(), cells = List<Cell>()
  list_cells(mesh, number / page_size, edit cells)
  for cell in cells {
    if cell.number != number { continue }
    corners = outline_of(mesh, cell.shape).map(corner => {
      Corner { x: cell.bounds.west + corner.x, y: cell.bounds.south + corner.y }
    })

    expect cell.bounds == Bounds.around(corners)
  }

  corners
}

// Returns a cell as it's stored on a map that's 360 wide.
fn stored(corners: [Point]) -> List<Point> {
  var mesh = Mesh.new(360)
  mesh.add_cell(corners)
  corners_of(mesh, 0).map(corner => corner.point())
}

test "a cell on the seam is stored in one piece, however it's written" {
  (west, east) = each((350, 10), (350, 370), (-10, 10), (-370, 730))
  expect stored(rectangle(west, 0, east, 5)) == rectangle(350, 0, 370, 5)
}

test "a clockwise cell is turned around" {
  expect stored(rectangle(1, 2, 3, 4).reversed()) == rectangle(1, 2, 3, 4)
}

test "repeated corners are dropped" {
  padded = points([(0, 0), (4, 0), (364, 0), (0, 4), (0, 4), (0, 0)])
  expect stored(padded) == points([(0, 0), (4, 0), (0, 4)])
}

test "corners along its edges let a cell be as wide as the map" {
  band = points([(0, 0), (120, 0), (240, 0), (360, 0), (360, 9), (240, 9), (120, 9), (0, 9)])
  expect stored(band) == rectangle(0, 0, 360, 9)
}

test "an edge still takes the shorter way after a column of cells that took the longer" {
  east = each(177, 180, 183, 360)
  var mesh = Mesh.new(360)
  for y in 0..3 {
    mesh.add_cell(subdivided(rectangle(0, y, east / 3, y + 1), 3))
  }

  expect_like_plain(edit mesh, rectangle(0, 9, east, 12))
}

test "a bad cell is refused, and the mesh is left as it was" {
  (corners, reason) = each(
    (points([]), CellError.no_area),
    (points([(1, 1), (1, 1), (1, 1)]), CellError.no_area),
    (points([(0, 0), (2, 2), (5, 5)]), CellError.no_area),
    (rectangle(0, 0, 360, 9), CellError.no_area),
    (points([(0, 0), (9, 0), (2, 2), (0, 9)]), CellError.not_convex),
    (points([(0, 0), (9, 9), (9, 0), (0, 9)]), CellError.not_convex),
    (points([(0, 10), (6, -8), (-10, 3), (10, 3), (-6, -8)]), CellError.not_convex),
    (points([(0, 0), (9, 0), (5, 0), (9, 0), (0, 9)]), CellError.not_convex),
    (rectangle(0, 0, 9, 9) + rectangle(0, 0, 9, 9), CellError.not_convex),
    (rectangle(0, 0, 180, 9), CellError.ambiguous_edge),
    (points([(0, 80), (120, 80), (240, 80)]), CellError.circles_the_map),
    (points([(0, 0), (130, -1), (260, -1), (390, 0), (260, 1), (130, 1)]), CellError.too_wide),
    (rectangle(0, 0, 9, max_extent + 1), CellError.y_out_of_range),
    (rectangle(0, Int.min_value(), 9, 0), CellError.y_out_of_range),
  )

  var mesh = Mesh.new(360)
  mesh.add_cell(corners) catch e {
    expect e == reason and mesh == Mesh.new(360)
    return
  }

  expect false
}

test "masked cells are numbered with the others" {
  var mesh = Mesh.new(360)
  mesh.add_masked_cell()
  mesh.add_cell(rectangle(0, 0, 9, 9))
  expect mesh.size() == 2 and mesh.is_masked(0) and not mesh.is_masked(1)
}

// Whether a stored cell has some area, and has every corner on or to the left of every edge.
fn is_sound(corners: [Corner], width: Int) -> Bool {
  outline = corners.map(corner => corner.point())
  for i, from in outline {
    edge = outline[(i + 1) % outline.size].minus(from)
    if outline.any(point => edge.cross(point.minus(from)) < 0) { return false }
  }

  twice_area(corners) > 0 and outline.any(point => point.x < width) and outline.all(p => p.x >= 0)
}

test "any corners are either refused or stored as a convex cell" (width: Width, corners: [Point]) {
  var mesh = Mesh.new(width)
  mesh.add_cell(corners) catch _ { return }
  expect is_sound(corners_of(mesh, 0), width)
}

test "of all five-cornered outlines on a 3 by 3 lattice, only convex ones are stored" {
  var accepted = 0
  for code in 0..9.pow(5) {
    corners = List.filled_by(5, i => Point { x: code / 9.pow(i) % 3, y: code / 9.pow(i) % 9 / 3 })
    var mesh = Mesh.new(360)
    mesh.add_cell(corners) catch _ { continue }
    expect is_sound(corners_of(mesh, 0), 360)
    accepted += 1
  }

  expect accepted > 10_000
}

// Whether an outline turns left at every corner, so that it needs them all.
fn has_only_turns(corners: [Corner]) -> Bool {
  around = (corners + corners[..2]).map(corner => corner.point())
  every i in 0..corners.size {
    around[i + 1].minus(around[i]).cross(around[i + 2].minus(around[i + 1])) > 0
  }
}

// Clipping two cells takes a step for each pair of their stored corners.
test "however a cell is written, it's stored with just the corners that it needs" (seed: u64) {
  var rng = random.new(seed)
  var mesh = Mesh.new(pick(edit rng, [16, 360, max_extent]))
  zoom = rng.between(3, 8)
  polygon = random_polygon(edit rng, mesh.width / zoom, mesh.width / zoom)
  area = zoom * zoom * twice_area(polygon.map(p => Corner { x: i32(p.x), y: i32(p.y) }))

  var corners = moved_east(subdivided(polygon, zoom), rng.below(mesh.width))
  for number in 0..12 {
    at = rng.below(corners.size)
    match rng.below(6) {
      0 => corners.insert(at, corners[at])
      1 => corners.rotate_left(at)
      2 => corners.reverse()
      3 => corners[at].x += mesh.width
      else => {}
    }

    mesh.add_cell(corners)
    kept = corners_of(mesh, number)
    expect has_only_turns(kept) and twice_area(kept) == area
  }
}

// Adds a cell, and checks that it's stored or refused just as the plain version would.
fn expect_like_plain(edit mesh: Mesh, corners: [Point]) {
  size = mesh.size()
  mesh.add_cell(corners) catch e {
    _ = laid_out(corners, mesh.width) catch reason {
      expect e == reason and mesh.size() == size
      return
    }

    expect false
  }

  expect corners_of(mesh, size) == laid_out(corners, mesh.width)
}

test "any cells are stored or refused as in the plain version" (
  width: Width,
  cells: [List<Point>],
) {
  var mesh = Mesh.new(width)
  for corners in cells + cells { expect_like_plain(edit mesh, corners) }
}

test "cells that repeat a shape, or nearly do, are treated as in the plain version" (seed: u64) {
  var rng = random.new(seed), x = 0
  var mesh = Mesh.new(pick(edit rng, [8, 9, 360, max_extent]))
  shapes = List.filled_by(rng.between(1, 4), _ => random_polygon(edit rng, 4, 2))
  y = pick(edit rng, [0, max_extent - 2, 2 - max_extent])
  for _ in 0..500 {
    if rng.chance(0.1) { mesh.add_masked_cell() }
    x += rng.between(3, 4)
    east = x
      + mesh.width * if rng.chance(0.1) { rng.between(-9_000_000_000, 9_000_000_000) } else { 0 }
    north = y + if rng.chance(0.2) { rng.between(-1, 1) } else { 0 }
    var corners = shapes[rng.below(shapes.size)].map(p => Point { x: p.x + east, y: p.y + north })
    at = rng.below(corners.size)
    match rng.below(12) {
      0 => corners[at].x += 1
      1 => corners[at].y -= 1
      2 => corners[at].x += 1 << 32
      3 => corners.insert(at, corners[at])
      4 => corners.rotate_left(at)
      5 | 6 => corners.reverse()
      else => {}
    }

    expect_like_plain(edit mesh, corners)
  }
}

test "a column of equal cells is refused where it leaves the map" {
  north = each(-1, 1)
  var mesh = Mesh.new(360)
  for y in max_extent - 5..max_extent + 2 {
    expect_like_plain(edit mesh, rectangle(0, north * y, 1, north * (y + 1)))
  }

  expect mesh.size() == 5 and mesh.shapes.size == 2
}

// A cell names its shape by an age of one byte, so these cross the oldest shape that it can reuse.
test "a row of shapes is stored correctly when it repeats, however long ago it came" {
  count = each(max_age - page_size - 2..max_age + 2)
  var mesh = Mesh.new(3600), cells = List<List<Point>>()
  for i in 0..3 * count {
    cells.push(rectangle(i, 0, i + 1, 1 + i % count))
    mesh.add_cell(cells[i])
  }

  for number, cell in cells { expect corners_of(mesh, number) == laid_out(cell, 3600) }
}

test "an area keeps its half, across the seam too, and a masked cell has none" {
  mesh =
    mesh_of(360, [points([(355, 0), (4, 0), (355, 9)]), points([(4, 0), (4, 9), (355, 9)]), []])
  expect mesh.twice_area(0) == 81 and mesh.twice_area(1) == 81 and mesh.twice_area(2) is none
}

test "the largest areas are exact" {
  m = max_extent
  whole_map = subdivided(rectangle(0, -m / 4, m / 4, m / 4), 4)
  chipped = points([(0, 1 - m), (1, -m)]) + whole_map[1..]
  mesh = mesh_of(m, [whole_map, chipped])
  expect mesh.twice_area(0) == 4 * m * m and mesh.twice_area(1) == 4 * m * m - 1
}

test "each cell has its own area, whether its shape is new or repeated" (seed: u64) {
  var rng = random.new(seed)
  cells = hexagon_grid(360, 12, 3).map(hexagon => match rng.below(6) {
    0 => List<Point>()
    1 => random_polygon(edit rng, 100, 100)
    else => hexagon
  })

  mesh = mesh_of(360, cells.map(cell => if rng.chance(0.2) { cell.reversed() } else { cell }))
  for number, cell in cells {
    expect (mesh.twice_area(number) is none) == cell.is_empty()
    if mesh.twice_area(number) is some(area) { expect Ratio(area) == twice_overlap(cell, cell) }
  }
}
