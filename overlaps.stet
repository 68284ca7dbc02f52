// The overlaps of a page of source cells, as finder.stet hands them to packing.stet.
import ./ledger { Division, is_in_order }
import ./mesh { Mesh, page_size }
import ./neighbors { Neighbor, is_among }
import ./shares { Overlap }

// The overlaps of each cell of a page. Cell k has `all[starts[k]..starts[k + 1]]`.
pub data Overlaps { all: List<Overlap> = [], starts: [Size; page_size + 1] = [0; page_size + 1] }

pub spec fn Overlaps.division(self, cell: Int) -> Division {
  (start, end) = (@starts[cell.floor_mod(page_size)], @starts[cell.floor_mod(page_size) + 1])
  Division { source: cell, overlaps: if start <= end <= @all.size { @all[start..end] } else { [] } }
}

pub spec fn Overlaps.divisions(self, first: Int, count: Int) -> List<Division> {
  opaque

  claim result.size == max(count, 0)
  claim every i in 0..count { result[i] == @division(first + i) }

  range_list(first, first + count).map(cell => @division(cell))
}

pub fn Overlaps.of(self, cell: Size) -> [Overlap] {
  claim result == @division(cell).overlaps

  @between(cell, cell)
}

pub fn Overlaps.between(self, first: Size, last: Size) -> [Overlap] {
  @all[@starts[first % page_size]..@starts[last % page_size + 1]]
}

// Whether the first `count` cells have their overlaps in order, and none if they're masked.
pub spec fn Overlaps.are_found(self, count: Int, source: Mesh, page: Int) -> Bool {
  0 <= count <= page_size and every k in 0..count {
    @starts[k] <= @starts[k + 1] <= @all.size
      and is_in_order(@all[@starts[k]..@starts[k + 1]])
      and (source.is_open(page * page_size + k) or @starts[k] == @starts[k + 1])
  }
}

// Ends the cells from `first` up to `end`, none of which has any overlaps.
pub inline fn Overlaps.pass_over(edit self, first: Size, end: Size) {
  require first <= end <= page_size
  claim every k, start in @starts {
    start == if first < k <= end { @all.size } else { (old @starts)[k] }
  }

  for k in first..end { @starts[k + 1] = @all.size }
}

pub spec fn Overlaps.are_open_in(self, mesh: Mesh) -> Bool {
  every overlap in @all { mesh.is_open(overlap.cell) }
}

// Whether a source cell has its cuts in order, and overlaps nothing if it's masked and nothing
// that's masked.
pub spec fn is_well_found(division: Division, source: Mesh, destination: Mesh) -> Bool {
  is_in_order(division.overlaps)
    and (source.is_open(division.source) or division.overlaps.is_empty())
    and every overlap in division.overlaps { destination.is_open(overlap.cell) }
}

// Whether all that has happened to a list is that one cell's overlaps with these neighbors have
// been appended.
pub spec fn has_one_more_cell(before: [Overlap], after: [Overlap], neighbors: [Neighbor]) -> Bool {
  before.is_prefix_of(after)
    and is_in_order(after[before.size..])
    and every overlap in after[before.size..] { is_among(neighbors, overlap.cell) }
}
