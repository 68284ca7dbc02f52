// Two kinds of global grid, for the demo and the benchmark.
//
// x is the longitude in millionths of a degree, and y is in proportion to the sine of the latitude,
// so that equal areas on the map are equal areas on the globe.
import regrid { Mesh, Point }

pub const width = 360_000_000
pub const north_pole = 90_000_000

// Returns a grid of equal steps in longitude and latitude, in rows from the north.
pub fn latitude_longitude(columns: Int, rows: Int) -> Mesh {
  var mesh = Mesh.new(width)
  for row in 0..rows {
    (north, south) = (parallel_y(row, rows), parallel_y(row + 1, rows))
    for column in 0..columns {
      (west, east) = (width * column / columns, width * (column + 1) / columns)
      mesh.add_cell([
        Point { x: west, y: south },
        Point { x: east, y: south },
        Point { x: east, y: north },
        Point { x: west, y: north },
      ])
    }
  }

  mesh
}

fn parallel_y(row: Int, rows: Int) -> Int {
  latitude = (90.0 - 180.0 * F64(row) / F64(rows)).to_radians()
  (F64(north_pole) * latitude.sin()).round().to_int() else panic("a sine is at most 1")
}

// Returns a honeycomb, in rows from the north. Odd rows are half a cell further east, so their last
// cell crosses the seam.
pub fn hexagons(columns: Int, rows: Int, is_masked: fn(Int, Int) -> Bool) -> Mesh {
  var mesh = Mesh.new(width)
  for row in 0..rows {
    for column in 0..columns {
      if is_masked(column, row) {
        mesh.add_masked_cell()
        continue
      }

      west = 2 * column + row % 2
      mesh.add_cell([
        zigzag(west, row + 1, columns, rows),
        zigzag(west + 1, row + 1, columns, rows),
        zigzag(west + 2, row + 1, columns, rows),
        zigzag(west + 2, row, columns, rows),
        zigzag(west + 1, row, columns, rows),
        zigzag(west, row, columns, rows),
      ])
    }
  }

  mesh
}

// Returns a corner of the line along the top of a row of hexagons. It's straight at the poles.
fn zigzag(corner: Int, row: Int, columns: Int, rows: Int) -> Point {
  rise = if row == 0 or row == rows { 0 } else { north_pole / rows / 3 }
  Point {
    x: width * corner / (2 * columns),
    y: north_pole
      - 2 * north_pole * row / rows
      + if (corner + row) % 2 == 1 { rise } else { -rise },
  }
}

// Two made-up continents. The position is given as fractions of the map, from its northwest corner.
pub fn is_land(across: F64, down: F64) -> Bool {
  (across - 0.25 - 0.04 * (9.0 * down).sin()).hypot((down - 0.5) / 4.0) < 0.08
    or ((across - 0.68) / 2.0).hypot((down - 0.25) / 2.5) < 0.08
}
