// Finds the cells of a mesh that overlap a given cell, and the fraction of it that each covers.
import cpu/simd512
import ./clip { Estimate, Places, divide, shared_area }
import ./geometry { Point, twice_area }
import ./ledger { Division, is_in_order }
import ./memo { Memo }
import ./mesh { Cell, Mesh, are_on_page, list_cells, outline_of, page_size, rectangle_of }
import ./neighbors { Index, Neighbor, Neighborhood, cluster_at, is_among }
import ./rectangles { clippers_gap, shared_by_rectangles, shared_with_rectangle }
import ./shares { Fraction, fraction_bits, whole }

// The overlaps of one cell divide it from 0 up. Each begins at the cut where the one before it
// ends.
pub data Overlap { cell: u32, cut: Fraction }

// The overlaps of each cell of a page. Cell k has `all[starts[k]..starts[k + 1]]`.
pub type Overlaps { all: List<Overlap> = [], starts: [Size; page_size + 1] = [0; page_size + 1] }

pub spec fn Overlaps.division(self, cell: Int) -> Division {
  (start, end) = (@starts[cell.floor_mod(page_size)], @starts[cell.floor_mod(page_size) + 1])
  Division { source: cell, overlaps: if start <= end <= @all.size { @all[start..end] } else { [] } }
}

pub spec fn Overlaps.divisions(self, first: Int, count: Int) -> List<Division> {
  opaque

  claim result.size == max(count, 0)
  claim every i in 0..count { result[i] == @division(first + i) }

  range_list(first, first + count).map(cell => @division(cell))
}

pub fn Overlaps.of(self, cell: Size) -> [Overlap] {
  claim result == @division(cell).overlaps

  @between(cell, cell)
}

// Whether the first `count` cells have their overlaps in order, and none if they're masked.
spec fn Overlaps.are_found(self, count: Int, source: Mesh, page: Int) -> Bool {
  0 <= count <= page_size and every k in 0..count {
    @starts[k] <= @starts[k + 1] <= @all.size
      and is_in_order(@all[@starts[k]..@starts[k + 1]])
      and (source.is_open(page * page_size + k) or @starts[k] == @starts[k + 1])
  }
}

// Ends the cells from `first` up to `end`, none of which has any overlaps.
inline fn Overlaps.pass_over(edit self, first: Size, end: Size) {
  require first <= end <= page_size
  claim every k, start in @starts {
    start == if first < k <= end { @all.size } else { (old @starts)[k] }
  }

  for k in first..end { @starts[k + 1] = @all.size }
}

pub spec fn Overlaps.are_open_in(self, mesh: Mesh) -> Bool {
  every overlap in @all { mesh.is_open(overlap.cell) }
}

// Whether a source cell has its cuts in order, and overlaps nothing if it's masked and nothing
// that's masked.
pub spec fn is_well_found(division: Division, source: Mesh, destination: Mesh) -> Bool {
  is_in_order(division.overlaps)
    and (source.is_open(division.source) or division.overlaps.is_empty())
    and every overlap in division.overlaps { destination.is_open(overlap.cell) }
}

// Whether all that has happened to a list is that one cell's overlaps with these neighbors have
// been appended.
pub spec fn has_one_more_cell(before: [Overlap], after: [Overlap], neighbors: [Neighbor]) -> Bool {
  before.is_prefix_of(after)
    and is_in_order(after[before.size..])
    and every overlap in after[before.size..] { is_among(neighbors, overlap.cell) }
}

pub fn Overlaps.between(self, first: Size, last: Size) -> [Overlap] {
  @all[@starts[first % page_size]..@starts[last % page_size + 1]]
}

// Areas are measured in a unit that gives the cell that's being divided this many bits, however
// small it is. That's 32 more than a cut has, so that the rounding of millions of pieces adds up to
// less than a cut's last bit, and the total of 2^32 pieces still fits in an i128.
const area_bits = 94

pub data Piece { cell: u32, area: Estimate }

// Holds what one thread reuses from cell to cell. Its memo is only good for one pair of meshes.
pub type Finder {
  cells: List<Cell> = [],
  neighborhood: Neighborhood = Neighborhood.new(),
  neighbors: List<Neighbor> = [],
  pieces: List<Piece> = [],
  memo: Memo = Memo.new(),
  pub readonly overlaps: Overlaps = Overlaps {},
}

pub fn Finder.new() -> Finder { Finder {} }

// Sets `overlaps` to those of a page of source cells. Each cell's are in the order of the
// destination's cells, so that no result depends on the shape of the index.
//
// A cut is never less than its true value, and is barely more. So an amount that should be cut on a
// half reaches that half, and if the mesh covers the cell, the last cut is exactly `whole`.
pub simd fn Finder.find(edit self, source: Mesh, page: Int, destination: Mesh, index: Index) {
  claim every cell in page * page_size..(page + 1) * page_size {
    is_well_found(@overlaps.division(cell), source, destination)
  }

  simd512.enable()
  @overlaps.all.clear()
  @overlaps.starts[0] = 0
  list_cells(source, page, edit @cells)
  var done = 0, cluster_end = 0
  for i in 0..@cells.size {
    invariant are_on_page(@cells, source, page),
      @overlaps.are_found(done, source, page),
      @overlaps.are_open_in(destination)
    invariant @overlaps.starts[done] == @overlaps.all.size
    invariant if i == 0 {
      done == 0 and cluster_end == 0
    } else {
      done <= @cells[i - 1].number % page_size + 1 and @neighborhood.is_open_in(destination)
    }

    if i == cluster_end {
      (bounds, end) = cluster_at(@cells, i)
      @neighborhood.move_to(bounds, destination, index)
      cluster_end = end
    }

    cell = @cells[i]
    @neighborhood.find(cell.bounds, edit @neighbors)
    if @neighbors.is_empty() { continue }

    k = cell.number % page_size
    @overlaps.pass_over(done, k)
    prove @overlaps.are_found(k, source, page)
    spec before = @overlaps
    @divide(source, cell.shape, destination)
    (@overlaps.starts[k + 1], done) = (@overlaps.all.size, k + 1)
    prove every j in 0..k {
      @overlaps.all[@overlaps.starts[j]..@overlaps.starts[j + 1]]
        == before.all[before.starts[j]..before.starts[j + 1]]
    }
  }

  @overlaps.pass_over(done, page_size)
}

// Appends the overlaps of the source cell whose neighbors have just been found.
inline fn Finder.divide(edit self, source: Mesh, shape: Size, destination: Mesh) {
  claim has_one_more_cell((old @overlaps).all, @overlaps.all, @neighbors)

  @memo.recall(shape, @neighbors, edit @overlaps.all, (neighbors, edit overlaps) => {
    divide_cell(source, shape, destination, neighbors, edit @pieces, edit overlaps)
  })
}

// Appends the overlaps of a source cell that has this shape and these neighbors.
//
// The cuts are always those that `shared_area` leads to. The quicker way for a rectangle rounds a
// little differently, so if that might have changed a cut's last bit, the cell is measured again.
fn divide_cell(
  source: Mesh,
  shape: Size,
  mesh: Mesh,
  neighbors: [Neighbor],
  edit pieces: List<Piece>,
  edit overlaps: List<Overlap>,
) {
  claim has_one_more_cell(old overlaps, overlaps, neighbors)

  Scale { own_area, places, slack } = measure_cell(source, shape, mesh, neighbors, edit pieces)
  start = overlaps.size
  if cut_up(i128(own_area) << places, pieces, edit overlaps) >= slack { return }

  overlaps.truncate(start)
  measure(
    neighbors,
    edit pieces,
    (other, shift) => shared_area(
      outline_of(source, shape),
      outline_of(mesh, other),
      shift,
      places,
    ),
  )
  _ = cut_up(i128(own_area) << places, pieces, edit overlaps)
}

// A cell's pieces are in units of 2^-places, and `own_area` is in whole units. Both are doubled.
// `slack` is the most that the pieces can differ in all from those that `shared_area` gives.
pub data Scale { own_area: u64, places: Places, slack: Int }

// Sets `pieces` to what a cell with this shape shares with its neighbors in another mesh, by the
// quickest way for each.
pub inline fn measure_cell(
  own_mesh: Mesh,
  shape: Size,
  mesh: Mesh,
  neighbors: [Neighbor],
  edit pieces: List<Piece>,
) -> Scale {
  claim are_shared(pieces, neighbors)

  outline = outline_of(own_mesh, shape)
  own_area = u64(twice_area(outline))
  places = area_bits - own_area.bit_width()
  own_size = rectangle_of(own_mesh, shape)

  var slack = 0
  measure(neighbors, edit pieces, (other, shift) => {
    other_size = rectangle_of(mesh, other)
    if own_size is some(a) and other_size is some(b) {
      return shared_by_rectangles(a, b, shift, places)
    }

    corners = outline_of(mesh, other)
    size = own_size else other_size else return shared_area(outline, corners, shift, places)
    slack += clippers_gap(outline, corners)
    if own_size is none {
      shared_with_rectangle(size, outline, Point { x: -shift.x, y: -shift.y }, places)
    } else {
      shared_with_rectangle(size, corners, shift, places)
    }
  })

  Scale { own_area, places, slack }
}

pub spec fn are_shared(pieces: [Piece], neighbors: [Neighbor]) -> Bool {
  every piece in pieces { piece.area.high > 0 and is_among(neighbors, piece.cell) }
}

// Sets `pieces` to the neighbors that share some area, given the area for a shape at a shift.
inline fn measure(
  neighbors: [Neighbor],
  edit pieces: List<Piece>,
  area_of: fn(Size, Point) -> Estimate,
) {
  claim are_shared(pieces, neighbors)

  pieces.clear()
  for neighbor in neighbors {
    area = area_of(neighbor.shape, neighbor.offset.point())
    if area.high > 0 { pieces.push(Piece { cell: neighbor.cell, area }) }
  }
}

// Turns the pieces of a cell into cuts. Each is a high estimate divided by a low one and rounded
// up, so it can't fall short. It returns how far the estimates could move in all without changing
// any cut.
fn cut_up(own_area: i128, pieces: [Piece], edit overlaps: List<Overlap>) -> Int {
  spec start = (old overlaps).size

  proved require every piece in pieces { piece.area.high > 0 }
  claim (old overlaps).is_prefix_of(overlaps), is_in_order(overlaps[start..])
  claim every overlap in overlaps[start..] {
    any piece in pieces { piece.cell == overlap.cell }
  }

  // The pieces can add up to more than the cell, if the mesh's cells overlap each other.
  total = max(own_area, pieces.sum(piece => piece.area.low))
  var running: i128 = 0, least_leeway = Int.max_value()
  for i, piece in pieces {
    invariant every overlap in overlaps[start..] {
      running <= total and (overlap.cut - 1) * total < running * whole
    }

    running = min(running + piece.area.high, total)

    // Two wide cells can overlap at both ends, and those pieces are joined.
    if i + 1 < pieces.size and pieces[i + 1].cell == piece.cell { continue }
    cut = fraction_of(running, total)
    overlaps.push(Overlap { cell: piece.cell, cut })
    least_leeway = min(least_leeway, leeway(running, total, cut))
  }

  least_leeway
}

// Returns how far a part and its total can each move, and still be rounded up to this cut.
fn leeway(part: i128, total: i128, cut: Fraction) -> Int {
  proved require 0 < total < 1 << 126, (cut - 1) * total < part * whole <= cut * total
  claim (cut - 1) * (total + result) < (part - result) * whole
  claim (part + result) * whole <= cut * (total - result) or cut == whole

  // This is less than the total, even though the products wrap.
  excess = total *% i128(cut) -% part *% whole
  room = if cut == whole { total - 1 - excess } else { min(excess, total - 1 - excess) }
  distance = Int(room >> (fraction_bits + 1))
  prove excess == total * cut - part * whole
  prove 0 <= cut * distance <= whole * distance
  distance
}

// Returns part / total, rounded up, and at most `whole`. i128.mul_div would take up to a
// microsecond on numbers this large, which is longer than finding the overlap.
fn fraction_of(part: i128, total: i128) -> Fraction {
  require part >= 0, 0 < total < 1 << 126
  claim (result - 1) * total < min(part, total) * whole <= result * total

  if part >= total { return whole }

  // The top 64 bits give a guess that's at most 2 short. So the remainder fits in an i128, even
  // though the products wrap.
  excess_bits = u64(total >> 64).bit_width()
  guess = Int(divide((part >> excess_bits) << fraction_bits, u64(total >> excess_bits)).0)
  remainder = part *% whole -% total *% i128(guess)

  spec unit = 1 << excess_bits
  proof guess_is_close(part, total, unit, part >> excess_bits, total >> excess_bits, guess)
  prove remainder == part * whole - total * guess

  guess + Int(remainder > 0) + Int(remainder > total)
}

// Dropping the low bits of a large total, and of its part, moves their quotient by less than 1.
proof fn guess_is_close(
  part: i128,
  total: i128,
  unit: i128,
  top_part: i128,
  top_total: i128,
  guess: Int,
) {
  require 0 <= part < total, unit == 1 or 0 < 2 * whole * unit <= total
  require 0 <= part - top_part * unit < unit, 0 <= total - top_total * unit < unit
  require 0 <= top_part * whole - guess * top_total < top_total
  claim -total < part * whole - total * guess < 2 * total

  spec low_total = total - top_total * unit

  // The part is less than the total, so the guess is at most a whole.
  prove 0 <= guess <= whole

  // This project's proof can do without the lemma, but an importer's can't.
  product_grows(guess, low_total, whole, low_total)
}
