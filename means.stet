// The weights that carry means from one mesh to another.
//
// A transfer's weights are parts of each source cell, and are scaled down where destination cells
// overlap. A mean needs parts of each destination cell, so it has weights of its own.
part proofs/means

import parallel
import ./cover { Cover, Coverage, Field, Mean, Patch, means_stay_in_range }
import ./mesh { DifferentWidths, Mesh, check_widths, page_size }
import ./neighbors { Index, Search }
import ./pieces { Piece, Scale, measure_cell }
import ./repeats { Repeats, mix }

// Destination cells are grouped in about this many sections, and one thread finds each one's
// weights. A section is a power of two of cells, from one page up to `max_section_size`, which
// keeps the positions within it to 32 bits.
const section_count = 128
const max_section_size = 1 << 16

pub type MeanWeights {
  pub readonly source_size: Size,
  pub readonly destination_size: Size,
  section_bits: Int where 0 <= it <= 16,
  sections: List<Section>,
}

// The source cells that were found to overlap a destination cell.
internal spec fn MeanWeights.cover(self, cell: Int) -> Cover {
  number = cell >> @section_bits
  section = @sections.get(number) else return Cover { first: 0, patches: [] }
  section.cover(cell - (number << @section_bits))
}

// Whether a destination cell overlaps nothing if it's masked, and nothing that's masked.
pub spec fn is_well_covered(cell: Int, cover: Cover, source: Mesh, destination: Mesh) -> Bool {
  every patch in cover.patches {
    destination.is_open(cell) and source.is_open(cover.source_of(patch))
  }
}

// Whether a cell's mean and coverage keep the rules in NOTES.md that don't depend on the areas.
internal spec fn MeanWeights.allows(
  self,
  cell: Int,
  mean: Mean,
  field: Field,
  least_coverage: Int,
) -> Bool {
  cover = @cover(cell)
  if every patch in cover.patches { field.at(cover.source_of(patch)) is none } {
    return mean.value is none and mean.coverage == 0
  }

  0 <= mean.coverage <= 1_000_000
    and (mean.value is none) == (mean.coverage < least_coverage)
    and if mean.value is some(value) { cover.spans(value, field) }
}

// An entry for each of some consecutive destination cells. Between regular grids, many cells have
// the same patches, and those are stored once.
data Section { entries: List<Entry>, patches: List<Patch> }

data Entry { first_source: u32 = 0, start: u32 = 0, end: u32 = 0 }

// Finds the areas that the two meshes' cells share, on all cores.
pub fn MeanWeights.new(source: Mesh, destination: Mesh) -> MeanWeights fails DifferentWidths {
  claim fails == (source.width != destination.width)
  claim if succeeds {
    result.source_size == source.size() and result.destination_size == destination.size()
  }

  // A masked cell of either mesh overlaps nothing.
  claim if succeeds {
    every cell in 0..destination.size() {
      is_well_covered(cell, result.cover(cell), source, destination)
    }
  }

  check_widths(source, destination)
  size = destination.size()
  bits = u64(size.ceil_div(section_count).clamp(page_size, max_section_size) - 1).bit_width()
  index = Index.new(source)
  sections = parallel.filled_by(size.ceil_div(1 << bits), number => {
    find_section(
      destination,
      number << bits,
      min(1 << bits, size - (number << bits)),
      source,
      index,
    )
  })

  MeanWeights { source_size: source.size(), destination_size: size, section_bits: bits, sections }
}

// Finds the patches of `count` destination cells, from the first of a page on.
fn find_section(
  destination: Mesh,
  first: Size,
  count: Size,
  source: Mesh,
  index: Index,
) -> Section {
  claim result.is_found(first, source, destination)

  var section = Section { entries: List.filled(count, Entry {}), patches: [] }
  var repeats = Repeats.new(), search = Search.new(), pieces = List<Piece>()
  for page in first / page_size..(first + count).ceil_div(page_size) {
    invariant section.is_found(first, source, destination)

    search.each_cell(destination, page, source, index, (cell, neighbors) => {
      scale = measure_cell(destination, cell.shape, source, neighbors, edit pieces)
      section.store(cell.number - first, pieces, scale, edit repeats)
    })
  }

  section
}

// Gives a cell a patch for each of its pieces, which are in the order of their source cells.
fn Section.store(edit self, cell: Int, pieces: [Piece], scale: Scale, edit repeats: Repeats) {
  proved require @is_whole(), every piece in pieces { piece.area.high > 0 }
  claim @is_whole()
  claim every other: Int {
    @cover(other) == (old self).cover(other) or (other == cell and is_made_of(@cover(cell), pieces))
  }

  first_source = pieces.first()?.cell else return
  appended = u32(@patches.size)
  var hash: u64 = 0
  for i, piece in pieces {
    invariant (old @patches).is_prefix_of(@patches)
    invariant is_made_of(Cover { first: first_source, patches: @patches[appended..] }, pieces[..i])

    patch = Patch(piece.cell - first_source, piece.area.high, scale.places, scale.own_area)
    hash = mix(hash, Int.wrap(patch.low) +% Int(patch.step))
    @patches.push(patch)
  }

  start = repeats.share(edit @patches, appended, hash)
  @entries[cell] = Entry { first_source, start, end: u32(start + pieces.size) }
}

pub type MeanError =
  | wrong_size(Int)  // The number of values, and of any marks, that there should have been.
  | least_coverage_out_of_range

MeanError is Shown {
  fn text(self) -> Text {
    match self {
      :wrong_size(size) =>
        "there has to be one value, and one mark if any, for each of the {size} source cells"
      :least_coverage_out_of_range => "the least coverage has to be from 0 to 1,000,000"
    }
  }
}

// Gives each destination cell the mean of the source cells that overlap it, weighted by their
// shared areas, on all cores. A source cell doesn't count if it's masked, or its mark in `missing`
// is true. A cell has no mean if none that counts overlaps it, or if its coverage is below
// `least_coverage`, in millionths.
pub fn MeanWeights.means(
  self,
  values: [Int],
  missing: [Bool]? = none,
  least_coverage: Int = 0,
) -> List<Mean> fails MeanError {
  spec field = Field { values, missing }
  spec has_wrong_size =
    values.size != @source_size or (missing is some(given) and given.size != @source_size)

  claim if succeeds { result.size == @destination_size }

  // Each cell gets the rounded mean of its own source cells, by their stored weights.
  claim if succeeds {
    every cell, mean in result { @cover(cell).gives(mean, field, least_coverage) }
  }

  claim if succeeds {
    every cell, mean in result { @allows(cell, mean, field, least_coverage) }
  }

  // No value is ever refused.
  claim fails == (has_wrong_size or not 0 <= least_coverage <= 1_000_000)
  claim has_wrong_size == (fails :wrong_size(size) and size == @source_size)

  if values.size != @source_size or (missing is some(marks) and marks.size != @source_size) {
    fail :wrong_size(@source_size)
  }

  least = Coverage.of(least_coverage) else fail :least_coverage_out_of_range
  means = parallel.filled_by(@destination_size, cell => {
    @cover_of(cell).mean(Field { values, missing }, least)
  })

  prove every cell, mean in means { @allows(cell, mean, field, least_coverage) } by {
    if mean.value is some(value) { means_stay_in_range(@cover(cell), field, value) }
  }

  means
}

fn MeanWeights.cover_of(self, cell: Size) -> Cover {
  claim result == @cover(cell)

  number = cell >> @section_bits
  entry = @sections[number].entries[cell - (number << @section_bits)]
  Cover { first: entry.first_source, patches: @sections[number].patches[entry.start..entry.end] }
}
