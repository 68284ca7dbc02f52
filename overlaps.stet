// Finds the cells of a mesh that overlap a given cell, and the fraction of it that each covers.
import ./clip { Estimate, divide, shared_area }
import ./geometry { Corner, twice_area }
import ./mesh { Cell, Mesh, each_cell, outline_of, page_size }
import ./neighbors { Index, Neighbor, Neighborhood, each_cluster }
import ./shares { Fraction, fraction_bits, whole }

// The overlaps of one cell divide it from 0 up. Each begins at the cut where the one before it
// ends.
pub data Overlap { cell: u32, cut: Fraction }

// The overlaps of each cell of a page. Cell k has `all[starts[k]..ends[k]]`.
pub type Overlaps {
  all: List<Overlap> = [],
  starts: [Size; page_size] = [0; page_size],
  ends: [Size; page_size] = [0; page_size],
}

pub fn Overlaps.of(self, cell: Size) -> [Overlap] {
  @all[@starts[cell % page_size]..@ends[cell % page_size]]
}

// Areas are measured in a unit that gives the cell that's being divided this many bits, however
// small it is. That's 32 more than a cut has, so that the rounding of millions of pieces adds up to
// less than a cut's last bit, and the total of 2^32 pieces still fits in an i128.
const area_bits = 94

data Piece { cell: u32, area: Estimate }

// Holds the lists that one thread reuses from cell to cell.
pub type Finder {
  cells: List<Cell> = [],
  neighborhood: Neighborhood = Neighborhood.new(),
  neighbors: List<Neighbor> = [],
  pieces: List<Piece> = [],
  pub readonly overlaps: Overlaps = Overlaps {},
}

pub fn Finder.new() -> Finder { Finder {} }

// Sets `overlaps` to those of a page of source cells. Each cell's are in the order of the
// destination's cells, so that no result depends on the shape of the index.
//
// A cut is never less than its true value, and is barely more. So an amount that should be cut on a
// half reaches that half, and if the mesh covers the cell, the last cut is exactly `whole`.
pub simd fn Finder.find(edit self, source: Mesh, page: Int, destination: Mesh, index: Index) {
  @overlaps.all.clear()
  @overlaps.starts.fill(0)
  @overlaps.ends.fill(0)
  each_cluster(source, page, edit @cells, (bounds, cells) => {
    @neighborhood.move_to(bounds, destination, index)
    for cell in cells {
      @neighborhood.find(cell.bounds, edit @neighbors)
      if @neighbors.is_empty() { continue }
      @overlaps.starts[cell.number % page_size] = @overlaps.all.size
      divide_cell(
        outline_of(source, cell.shape),
        @neighbors,
        destination,
        edit @pieces,
        edit @overlaps.all,
      )
      @overlaps.ends[cell.number % page_size] = @overlaps.all.size
    }
  })
}

fn divide_cell(
  outline: [Corner],
  neighbors: [Neighbor],
  mesh: Mesh,
  edit pieces: List<Piece>,
  edit overlaps: List<Overlap>,
) {
  own_area = u64(twice_area(outline))
  places = area_bits - own_area.bit_width()
  pieces.clear()
  for neighbor in neighbors {
    area = shared_area(outline, outline_of(mesh, neighbor.shape), neighbor.offset.point(), places)
    if area.high > 0 { pieces.push(Piece { cell: neighbor.cell, area }) }
  }

  cut_up(i128(own_area) << places, pieces, edit overlaps)
}

// Turns the pieces of a cell into cuts. Each is a high estimate divided by a low one and rounded
// up, so it can't fall short.
fn cut_up(own_area: i128, pieces: [Piece], edit overlaps: List<Overlap>) {
  // The pieces can add up to more than the cell, if the mesh's cells overlap each other.
  total = max(own_area, pieces.sum(piece => piece.area.low))
  var running: i128 = 0
  for i, piece in pieces {
    running += piece.area.high

    // Two wide cells can overlap at both ends, and those pieces are joined.
    if i + 1 < pieces.size and pieces[i + 1].cell == piece.cell { continue }
    overlaps.push(Overlap { cell: piece.cell, cut: fraction_of(running, total) })
  }
}

// Returns part / total, rounded up, and at most `whole`. i128.mul_div would take up to a
// microsecond on numbers this large, which is longer than finding the overlap.
fn fraction_of(part: i128, total: i128) -> Fraction {
  require part >= 0, 0 < total < 1 << 126
  claim (result - 1) * total < min(part, total) * whole <= result * total

  if part >= total { return whole }

  // The top 64 bits give a guess that's at most 2 short. So the remainder fits in an i128, even
  // though the products wrap.
  excess_bits = u64(total >> 64).bit_width()
  guess = Int(divide((part >> excess_bits) << fraction_bits, u64(total >> excess_bits)).0)
  remainder = part *% whole -% total *% i128(guess)

  spec unit = 1 << excess_bits
  proof guess_is_close(part, total, unit, part >> excess_bits, total >> excess_bits, guess)
  prove remainder == part * whole - total * guess

  guess + Int(remainder > 0) + Int(remainder > total)
}

// Dropping the low bits of a large total, and of its part, moves their quotient by less than 1.
proof fn guess_is_close(
  part: i128,
  total: i128,
  unit: i128,
  top_part: i128,
  top_total: i128,
  guess: Int,
) {
  require 0 <= part < total, unit == 1 or 0 < 2 * whole * unit <= total
  require 0 <= part - top_part * unit < unit, 0 <= total - top_total * unit < unit
  require 0 <= top_part * whole - guess * top_total < top_total
  claim -total < part * whole - total * guess < 2 * total

  spec low_total = total - top_total * unit
  prove 0 <= guess <= whole
  prove 0 <= guess * low_total <= whole * low_total
}
