// A slow and obvious way to find shared areas, in exact fractions. It cuts one polygon down by each
// side of the other in turn, and shares no code with the package.
import big { Integer }
import ./geometry { Point }
import ./shapes { Cells, moved_east }

// The denominator is positive.
pub data Ratio { top: Integer, bottom: Integer }

pub fn Ratio.new(n: i128) -> Ratio {
  Ratio { top: Integer.from_i128(n), bottom: Integer.from_int(1) }
}

fn reduced(top: Integer, bottom: Integer) -> Ratio {
  common = Integer.from_sign_and_magnitude(bottom.negative, top.magnitude.gcd(bottom.magnitude))
  Ratio {
    top: top.div_rounded(common, :half_even) else panic("division by zero"),
    bottom: bottom.div_rounded(common, :half_even) else panic("division by zero"),
  }
}

pub fn Ratio.plus(self, other: Ratio) -> Ratio {
  reduced(@top.mul(other.bottom).add(other.top.mul(@bottom)), @bottom.mul(other.bottom))
}

pub fn Ratio.minus(self, other: Ratio) -> Ratio { @plus(Ratio { ..other, top: other.top.neg() }) }

pub fn Ratio.times(self, other: Ratio) -> Ratio {
  reduced(@top.mul(other.top), @bottom.mul(other.bottom))
}

pub fn Ratio.over(self, other: Ratio) -> Ratio {
  reduced(@top.mul(other.bottom), @bottom.mul(other.top))
}

pub fn Ratio.sign(self) -> Int { @top.sign() }

pub fn Ratio.is_less(self, other: Ratio) -> Bool { @minus(other).sign() < 0 }

data Vertex { x: Ratio, y: Ratio }

fn vertices(polygon: [Point]) -> List<Vertex> {
  polygon.map(point => Vertex { x: Ratio(point.x), y: Ratio(point.y) })
}

fn twice_triangle(a: Vertex, b: Vertex, c: Vertex) -> Ratio {
  b.x.minus(a.x).times(c.y.minus(a.y)).minus(b.y.minus(a.y).times(c.x.minus(a.x)))
}

// Returns the part of a polygon that's on or to the left of the line from a to b.
fn left_part(polygon: [Vertex], a: Vertex, b: Vertex) -> List<Vertex> {
  depths = polygon.map(vertex => twice_triangle(a, b, vertex))
  var kept = List<Vertex>()
  for i, p in polygon {
    j = (i + 1) % polygon.size
    if depths[i].sign() >= 0 { kept.push(p) }
    if depths[i].sign() * depths[j].sign() < 0 {
      t = depths[i].over(depths[i].minus(depths[j]))
      x = p.x.plus(t.times(polygon[j].x.minus(p.x)))
      y = p.y.plus(t.times(polygon[j].y.minus(p.y)))
      kept.push(Vertex { x, y })
    }
  }

  kept
}

// Returns twice the area that two counterclockwise convex polygons share.
pub fn twice_overlap(first: [Point], second: [Point]) -> Ratio {
  var overlap = vertices(first), total = Ratio(0)
  sides = vertices(second)
  for i, a in sides { overlap = left_part(overlap, a, sides[(i + 1) % sides.size]) }
  for i in 2..overlap.size {
    total = total.plus(twice_triangle(overlap[0], overlap[i - 1], overlap[i]))
  }

  total
}

// Returns twice the exact area that a cell shares with each of some others.
pub fn exact_areas(cell: [Point], others: Cells, width: Int) -> List<Ratio> {
  others.map(other => {
    if cell.is_empty() or other.is_empty() { return Ratio(0) }
    total_of(
      [-3, -2, -1, 0, 1, 2, 3].map(laps => twice_overlap(cell, moved_east(other, laps * width)))
    )
  })
}

pub fn total_of(ratios: [Ratio]) -> Ratio {
  var total = Ratio(0)
  for ratio in ratios { total = total.plus(ratio) }
  total
}

// Returns the exact fraction of a source cell that each destination cell should get.
pub fn exact_fractions(cell: [Point], destination: Cells, width: Int) -> List<Ratio> {
  areas = exact_areas(cell, destination, width)
  if cell.is_empty() { return areas }
  (own, covered) = (twice_overlap(cell, cell), total_of(areas))
  areas.map(area => area.over(if own.is_less(covered) { covered } else { own }))
}

// Whether the rule lets a cut with this exact value be rounded to this number. It goes to the
// nearest, and a half away from zero. Within a hundredth of a half, but not on it, it may go either
// way.
pub fn Ratio.may_round_to(self, cut: Int) -> Bool {
  hundredths = @bottom.mul_int(cut).sub(@top).abs().mul_int(100)
  if hundredths == @bottom.mul_int(50) { return @bottom.mul_int(cut).abs().compare(@top.abs()) > 0 }
  hundredths.compare(@bottom.mul_int(51)) <= 0
}

pub fn Ratio.is_within(self, distance: Int, n: Int) -> Bool {
  @bottom.mul_int(n).sub(@top).abs().compare(@bottom.mul_int(distance)) <= 0
}
