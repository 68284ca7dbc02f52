// Shapes and meshes that several modules' tests use.
import random { Rng }
import ./geometry { Corner, Point }
import ./mesh { Mesh }

// The corners of each cell of a mesh. A masked cell has none.
pub type Cells = List<List<Point>>

pub fn points(pairs: [(Int, Int)]) -> List<Point> { pairs.map(((x, y)) => Point { x, y }) }

// Returns a polygon as a mesh would store it.
pub fn corners(polygon: [Point]) -> List<Corner> {
  polygon.map(point => Corner { x: i32(point.x), y: i32(point.y) })
}

pub fn rectangle(west: Int, south: Int, east: Int, north: Int) -> List<Point> {
  points([(west, south), (east, south), (east, north), (west, north)])
}

pub fn moved_east(polygon: [Point], shift: Int) -> List<Point> {
  polygon.map(point => Point { x: point.x + shift, y: point.y })
}

// Magnifies a polygon, and adds corners that divide each edge into `zoom` of its old length.
pub fn subdivided(polygon: [Point], zoom: Int) -> List<Point> {
  List.filled_by(polygon.size * zoom, i => {
    (from, to) = (polygon[i / zoom], polygon[(i / zoom + 1) % polygon.size])
    (done, left) = (i % zoom, zoom - i % zoom)
    Point { x: from.x * left + to.x * done, y: from.y * left + to.y * done }
  })
}

pub fn pick(edit rng: Rng, choices: [Int]) -> Int {
  rng.choice(choices) else panic("there are choices")
}

// Returns a counterclockwise convex polygon with x from 0 to `width` and y within `height` of 0.
// It may have corners along its edges, and may start at any corner.
pub fn random_polygon(edit rng: Rng, width: Int, height: Int) -> List<Point> {
  loop {
    var cloud = List.filled_by(rng.between(3, 9), _ => {
      (rng.between(0, width), rng.between(-height, height))
    })

    cloud.sort()
    cloud.dedup()
    hull = half_hull(points(cloud)) + half_hull(points(cloud.reversed()))
    if hull.any(p => turn(hull[0], hull[1], p) > 0) {
      start = rng.below(hull.size)
      return hull[start..] + hull[..start]
    }
  }
}

fn turn(a: Point, b: Point, c: Point) -> Int {
  (b.x - a.x) * (c.y - a.y) - (b.y - a.y) * (c.x - a.x)
}

// Follows sorted points along one side of their convex hull, and stops before the last.
fn half_hull(sorted: [Point]) -> List<Point> {
  var chain = List<Point>()
  for point in sorted {
    while chain is [.., a, b] and turn(a, b, point) < 0 { chain.pop() }
    chain.push(point)
  }

  chain.pop()
  chain
}

// Makes a mesh in which a cell with no corners is masked.
pub fn mesh_of(width: Int, cells: [List<Point>]) -> Mesh {
  var mesh = Mesh.new(width)
  for cell in cells {
    if cell.is_empty() { mesh.add_masked_cell() } else { mesh.add_cell(cell) }
  }

  mesh
}

// Returns triangles that exactly tile a map that's `4 * step * count` wide, from y = 0 to
// y = `4 * step * count`. Their corners are moved at random, so their edges have all slopes.
pub fn random_tiling(edit rng: Rng, count: Int, step: Int) -> Cells {
  require count >= 4

  origin = rng.below(4 * step * count)
  nudges = List.filled_by(count * (count + 1), _ => {
    Point { x: rng.between(0, step), y: rng.between(0, step) }
  })

  var cells = List<List<Point>>()
  for row in 0..count {
    for column in 0..count {
      quad = [(0, 0), (1, 0), (1, 1), (0, 1)].map(((east, north)) => {
        (i, j) = (column + east, row + north)
        nudge = nudges[j * count + i % count]
        Point {
          x: origin + 4 * step * i + nudge.x,
          y: 4 * step * j + if 0 < j < count { nudge.y } else { 0 },
        }
      })

      cells.push([quad[0], quad[1], quad[2]])
      cells.push([quad[0], quad[2], quad[3]])
    }
  }

  cells
}

// Returns rows of rectangles that tile a map from y = 0 to y = `width`.
pub fn rectangle_grid(width: Int, columns: Int, rows: Int) -> Cells {
  List.filled_by(columns * rows, cell => {
    (column, row) = (cell % columns, cell / columns)
    (west, east) = (width * column / columns, width * (column + 1) / columns)
    rectangle(west, width * row / rows, east, width * (row + 1) / rows)
  })
}

// Returns rows of hexagons that tile a map from y = 0 to y = `width`.
pub fn hexagon_grid(width: Int, columns: Int, rows: Int) -> Cells {
  List.filled_by(columns * rows, cell => {
    (column, row) = (cell % columns, cell / columns)
    [(0, 0), (1, 0), (2, 0), (2, 1), (1, 1), (0, 1)].map(((east, north)) => {
      (i, j) = (2 * column + row % 2 + east, row + north)
      rise = if 0 < j < rows { width / rows / 6 } else { 0 }
      Point { x: width * i / (2 * columns), y: width * j / rows + rise * (1 - (i + j) % 2 * 2) }
    })
  })
}
