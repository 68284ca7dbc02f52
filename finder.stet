// Finds the cells of a mesh that overlap each source cell, and the fraction of it that each covers.
import cpu/simd512
import ./clip { shared_area }
import ./cuts { cut_up }
import ./memo { Memo }
import ./mesh { Mesh, outline_of, page_size }
import ./neighbors { Index, Neighbor, Search }
import ./overlaps { Overlaps, has_one_more_cell, is_well_found }
import ./pieces { Piece, Scale, measure, measure_cell }
import ./shares { Overlap }

// Holds what one thread reuses from cell to cell. Its memo is only good for one pair of meshes.
pub type Finder {
  search: Search = Search.new(),
  pieces: List<Piece> = [],
  memo: Memo = Memo.new(),
  pub readonly overlaps: Overlaps = Overlaps {},
}

pub fn Finder.new() -> Finder { Finder {} }

// Sets `overlaps` to those of a page of source cells. Each cell's are in the order of the
// destination's cells, so that no result depends on the shape of the index.
//
// A cut is never less than its true value, and is barely more. So an amount that should be cut on a
// half reaches that half, and if the mesh covers the cell, the last cut is exactly `whole`.
pub simd fn Finder.find(edit self, source: Mesh, page: Int, destination: Mesh, index: Index) {
  claim every cell in page * page_size..(page + 1) * page_size {
    is_well_found(@overlaps.division(cell), source, destination)
  }

  simd512.enable()
  @overlaps.all.clear()
  @overlaps.starts[0] = 0
  var done = 0
  @search.each_cell(source, page, destination, index, (cell, neighbors) => {
    invariant @overlaps.are_found(done, source, page), @overlaps.are_open_in(destination)
    invariant @overlaps.starts[done] == @overlaps.all.size

    if neighbors.is_empty() { return }

    k = cell.number % page_size
    @overlaps.pass_over(done, k)
    prove @overlaps.are_found(k, source, page)
    @memo.recall(cell.shape, neighbors, edit @overlaps.all, (nearby, edit overlaps) => {
      divide_cell(source, cell.shape, destination, nearby, edit @pieces, edit overlaps)
    })

    (@overlaps.starts[k + 1], done) = (@overlaps.all.size, k + 1)
  })

  @overlaps.pass_over(done, page_size)
}

// Appends the overlaps of a source cell that has this shape and these neighbors.
//
// The cuts are always those that `shared_area` leads to. The quicker way for a rectangle rounds a
// little differently, so if that might have changed a cut's last bit, the cell is measured again.
fn divide_cell(
  source: Mesh,
  shape: Size,
  mesh: Mesh,
  neighbors: [Neighbor],
  edit pieces: List<Piece>,
  edit overlaps: List<Overlap>,
) {
  claim has_one_more_cell(old overlaps, overlaps, neighbors)

  Scale { own_area, places, slack } = measure_cell(source, shape, mesh, neighbors, edit pieces)
  start = overlaps.size
  if cut_up(i128(own_area) << places, pieces, edit overlaps) >= slack { return }

  overlaps.truncate(start)
  measure(
    neighbors,
    edit pieces,
    (other, shift) => shared_area(
      outline_of(source, shape),
      outline_of(mesh, other),
      shift,
      places,
    ),
  )
  _ = cut_up(i128(own_area) << places, pieces, edit overlaps)
}
