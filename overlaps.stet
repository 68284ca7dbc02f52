// Finds the cells of a mesh that overlap a given cell, and the fraction of it that each covers.
import parallel
import ./boxes { Bounds, BoxTree }
import ./clip { divide, shared_area }
import ./geometry { Corner, twice_area }
import ./mesh { Mesh, corners_of }
import ./shares { Fraction, fraction_bits, whole }

pub fn index_of(mesh: Mesh) -> BoxTree {
  BoxTree.new(parallel.filled_by(mesh.size(), cell => Bounds.around(corners_of(mesh, cell))))
}

// The overlaps of one cell divide it from 0 up. Each begins at the cut where the one before it
// ends.
pub data Overlap { cell: u32, cut: Fraction }

// The size is a fraction of the cell that's being divided. Like the area that it comes from, it's
// rounded up, so a covered cell's pieces can't add up to less than `whole`.
data Piece { cell: u32, size: u64 }

// Holds the lists that one thread reuses from cell to cell.
pub type Finder {
  candidates: List<u32> = [],
  pieces: List<Piece> = [],
  pub readonly overlaps: List<Overlap> = [],
}

pub fn Finder.new() -> Finder { Finder {} }

// Sets `overlaps` to those of the cell with these corners. They're in the order of the mesh's
// cells, so that no result depends on the shape of the tree. If the mesh covers the cell, the last
// cut is exactly `whole`.
pub fn Finder.find(edit self, corners: [Corner], mesh: Mesh, index: BoxTree) {
  @overlaps.clear()
  if corners.is_empty() { return }

  @pieces.clear()
  bounds = Bounds.around(corners)
  own_area = u64(twice_area(corners))

  // Every cell starts on the map and is no wider than it, so these are the only shifts that can
  // bring two together.
  for shift in [0, -mesh.width, mesh.width] {
    index.find(bounds, shift, edit @candidates)
    for cell in @candidates {
      area = shared_area(corners, corners_of(mesh, cell), shift)
      if area > 0 {
        @pieces.push(Piece { cell, size: divide(area + own_area - 1, own_area).0 })
      }
    }
  }

  @pieces.sort_with((a, b) => a.cell < b.cell)
  cut_up(@pieces, edit @overlaps)
}

// Turns the pieces of a cell into cuts.
fn cut_up(pieces: [Piece], edit overlaps: List<Overlap>) {
  total = pieces.sum(piece => i128(piece.size))
  var running: i128 = 0
  for i, piece in pieces {
    running += piece.size

    // Two wide cells can overlap at both ends, and those pieces are joined.
    if i + 1 < pieces.size and pieces[i + 1].cell == piece.cell { continue }
    overlaps.push(Overlap { cell: piece.cell, cut: scale_to_fit(running, total) })
  }
}

// Scales a running total down so that the final total is at most `whole`. It's usually over by a
// few units of rounding, but can be over by any amount if the mesh's cells overlap each other.
fn scale_to_fit(running: i128, total: i128) -> Fraction {
  if total <= whole { return Int(running) }
  excess_bits = u64(total >> 64).bit_width()
  Int(divide((running >> excess_bits) << fraction_bits, u64(total >> excess_bits)).0)
}
