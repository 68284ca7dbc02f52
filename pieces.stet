// Measures the areas that a cell shares with its neighbors, for both transfers and means.
import ./clip { Estimate, Places, shared_area }
import ./geometry { Point, twice_area }
import ./mesh { Mesh, outline_of, rectangle_of }
import ./neighbors { Neighbor, is_among }
import ./rectangles { clippers_gap, shared_by_rectangles, shared_with_rectangle }

// Areas are measured in a unit that gives the cell that's being divided this many bits, however
// small it is. That's 32 more than a cut has, so that the rounding of millions of pieces adds up to
// less than a cut's last bit, and the total of 2^32 pieces still fits in an i128.
const area_bits = 94

// A cell of the other mesh, and the area that it shares.
pub data Piece { cell: u32, area: Estimate }

// A cell's pieces are in units of 2^-places, and `own_area` is in whole units. Both are doubled.
// `slack` is the most that the pieces can differ in all from those that `shared_area` gives.
pub data Scale { own_area: u64, places: Places, slack: Int }

// Sets `pieces` to what a cell with this shape shares with its neighbors in another mesh, by the
// quickest way for each.
pub inline fn measure_cell(
  own_mesh: Mesh,
  shape: Size,
  mesh: Mesh,
  neighbors: [Neighbor],
  edit pieces: List<Piece>,
) -> Scale {
  claim are_shared(pieces, neighbors)

  outline = outline_of(own_mesh, shape)
  own_area = u64(twice_area(outline))
  places = area_bits - own_area.bit_width()
  own_size = rectangle_of(own_mesh, shape)

  var slack = 0
  measure(neighbors, edit pieces, (other, shift) => {
    other_size = rectangle_of(mesh, other)
    if own_size is some(a) and other_size is some(b) {
      return shared_by_rectangles(a, b, shift, places)
    }

    corners = outline_of(mesh, other)
    size = own_size else other_size else return shared_area(outline, corners, shift, places)
    slack += clippers_gap(outline, corners)
    if own_size is none {
      shared_with_rectangle(size, outline, Point { x: -shift.x, y: -shift.y }, places)
    } else {
      shared_with_rectangle(size, corners, shift, places)
    }
  })

  Scale { own_area, places, slack }
}

pub spec fn are_shared(pieces: [Piece], neighbors: [Neighbor]) -> Bool {
  every piece in pieces { piece.area.high > 0 and is_among(neighbors, piece.cell) }
}

// Sets `pieces` to the neighbors that share some area, given the area for a shape at a shift.
pub inline fn measure(
  neighbors: [Neighbor],
  edit pieces: List<Piece>,
  area_of: fn(Size, Point) -> Estimate,
) {
  claim are_shared(pieces, neighbors)

  pieces.clear()
  for neighbor in neighbors {
    area = area_of(neighbor.shape, neighbor.offset.point())
    if area.high > 0 { pieces.push(Piece { cell: neighbor.cell, area }) }
  }
}
