// The weights that carry means from one mesh to another.
//
// A transfer's weights are parts of each source cell, and are scaled down where destination cells
// overlap. A mean needs parts of each destination cell, so it has weights of its own.
import parallel
import ./cover { Cover, Coverage, Field, Mean, Patch }
import ./mesh { Cell, Mesh, list_cells, page_size }
import ./neighbors { Index, Neighbor, Neighborhood, cluster_at }
import ./overlaps { Piece, Scale, measure_cell }
import ./repeats { Repeats, mix }
import ./weights { DifferentWidths }

// Destination cells are grouped in about this many sections, and one thread finds each one's
// weights. A section is a power of two of cells, from one page up to `max_section_size`, which
// keeps the positions within it to 32 bits.
const section_count = 128
const max_section_size = 1 << 16

pub type MeanWeights {
  pub readonly source_size: Size,
  pub readonly destination_size: Size,
  section_bits: Int where 0 <= it <= 16,
  sections: List<Section>,
}

// An entry for each of some consecutive destination cells. Between regular grids, many cells have
// the same patches, and those are stored once.
data Section { entries: List<Entry>, patches: List<Patch> }

data Entry { first_source: u32 = 0, start: u32 = 0, end: u32 = 0 }

fn Section.cover_of(self, entry: Entry) -> Cover {
  Cover { first: entry.first_source, patches: @patches[entry.start..entry.end] }
}

// Finds the areas that the two meshes' cells share, on all cores.
pub fn MeanWeights.new(source: Mesh, destination: Mesh) -> MeanWeights fails DifferentWidths {
  if source.width != destination.width {
    fail DifferentWidths { source: source.width, destination: destination.width }
  }

  size = destination.size()
  bits = u64(size.ceil_div(section_count).clamp(page_size, max_section_size) - 1).bit_width()
  index = Index.new(source)
  sections = parallel.filled_by(size.ceil_div(1 << bits), number => {
    find_section(
      destination,
      number << bits,
      min(1 << bits, size - (number << bits)),
      source,
      index,
    )
  })

  MeanWeights { source_size: source.size(), destination_size: size, section_bits: bits, sections }
}

// Finds the patches of `count` destination cells, from the first of a page on.
fn find_section(
  destination: Mesh,
  first: Size,
  count: Size,
  source: Mesh,
  index: Index,
) -> Section {
  var section = Section { entries: List.filled(count, Entry {}), patches: [] }
  var repeats = Repeats.new(), neighborhood = Neighborhood.new()
  var cells = List<Cell>(), neighbors = List<Neighbor>(), pieces = List<Piece>()
  for page in first / page_size..(first + count).ceil_div(page_size) {
    list_cells(destination, page, edit cells)
    var start = 0
    while start < cells.size {
      (bounds, end) = cluster_at(cells, start)
      neighborhood.move_to(bounds, source, index)
      for cell in cells[start..end] {
        neighborhood.find(cell.bounds, edit neighbors)
        scale = measure_cell(destination, cell.shape, source, neighbors, edit pieces)
        section.store(cell.number - first, pieces, scale, edit repeats)
      }

      start = end
    }
  }

  section
}

// Gives a cell a patch for each of its pieces, which are in the order of their source cells.
fn Section.store(edit self, cell: Int, pieces: [Piece], scale: Scale, edit repeats: Repeats) {
  first_source = pieces.first()?.cell else return
  appended = u32(@patches.size)
  var hash: u64 = 0
  for piece in pieces {
    patch = Patch(piece.cell - first_source, piece.area.high, scale.places, scale.own_area)
    hash = mix(hash, Int.wrap(patch.low) +% Int(patch.step))
    @patches.push(patch)
  }

  start = repeats.share(edit @patches, appended, hash)
  @entries[cell] = Entry { first_source, start, end: u32(start + pieces.size) }
}

pub type MeanError =
  | wrong_size(Int)  // The number of values, and of any marks, that there should have been.
  | least_coverage_out_of_range

MeanError is Shown {
  fn text(self) -> Text {
    match self {
      :wrong_size(size) =>
        "there has to be one value, and one mark if any, for each of the {size} source cells"
      :least_coverage_out_of_range => "the least coverage has to be from 0 to 1,000,000"
    }
  }
}

// Gives each destination cell the mean of the source cells that overlap it, weighted by their
// shared areas, on all cores. A source cell doesn't count if it's masked, or its mark in `missing`
// is true. A cell has no mean if none that counts overlaps it, or if its coverage is below
// `least_coverage`, in millionths.
pub fn MeanWeights.means(
  self,
  values: [Int],
  missing: [Bool]? = none,
  least_coverage: Int = 0,
) -> List<Mean> fails MeanError {
  if values.size != @source_size or (missing is some(marks) and marks.size != @source_size) {
    fail :wrong_size(@source_size)
  }

  least = Coverage.of(least_coverage) else fail :least_coverage_out_of_range
  field = Field { values, missing }
  parallel.filled_by(@destination_size, cell => @cover_of(cell).mean(field, least))
}

fn MeanWeights.cover_of(self, cell: Size) -> Cover {
  section = @sections[cell >> @section_bits]
  section.cover_of(section.entries[cell & ((1 << @section_bits) - 1)])
}
