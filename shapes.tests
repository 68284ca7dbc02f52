// Shapes and meshes that several modules' tests use.
import ./geometry { Point }

pub fn points(pairs: [(Int, Int)]) -> List<Point> { pairs.map(((x, y)) => Point { x, y }) }

pub fn rectangle(west: Int, south: Int, east: Int, north: Int) -> List<Point> {
  points([(west, south), (east, south), (east, north), (west, north)])
}
