// Points and convex polygons on a flat map, in exact integers.

// The most that a map's width or a corner's distance from y = 0 can be. Within this limit, a
// coordinate fits in 32 bits, and the products that clipping needs fit in 128.
pub const max_extent = 1_000_000_000

pub type Width = Int where 1 <= it <= max_extent

// A place on the map, or the step from one place to another. East and north are positive.
pub data Point { x: Int, y: Int }

internal fn Point.plus(self, other: Point) -> Point { Point { x: @x + other.x, y: @y + other.y } }

internal fn Point.minus(self, other: Point) -> Point { Point { x: @x - other.x, y: @y - other.y } }

// Twice the area of the triangle between two steps. It's positive if `other` points to the left.
internal fn Point.cross(self, other: Point) -> Int { @x * other.y - @y * other.x }

internal fn Point.dot(self, other: Point) -> Int { @x * other.x + @y * other.y }

// A point as a mesh stores it, in half the memory.
pub data Corner { x: i32, y: i32 }

pub fn Corner.point(self) -> Point { Point { x: @x, y: @y } }

// Returns twice the area of a convex polygon whose corners go counterclockwise.
pub fn twice_area(corners: [Corner]) -> Int {
  var total = 0
  for i in 2..corners.size {
    origin = corners[0].point()
    total += corners[i - 1].point().minus(origin).cross(corners[i].point().minus(origin))
  }

  total
}
