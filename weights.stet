// The weights between two meshes.
//
// Destination cells are grouped in blocks. A block lists every share that its cells receive, so one
// thread can add them up without writing anywhere else. All sums are of integers, so their order
// doesn't matter.
import parallel
import ./boxes { BoxTree }
import ./mesh { Mesh, corners_of }
import ./overlaps { Finder, index_of }
import ./shares { Span, whole }

// A block's totals fit in a core's fastest cache.
const block_size = 2048

// The source cells are searched in this many batches, which is enough to keep threads evenly busy.
const batch_count = 256

// A destination cell's position in its block.
type Slot = u16 where it < block_size

// The part of one source cell's amount that goes to one destination cell.
data Link { span: Span, source: u32, slot: Slot }

// The part of one source cell's amount that goes nowhere.
data Leftover { span: Span, source: u32 }

// Each source cell's links and leftover run from 0 to `whole`, with no gap or overlap. Every list
// is in the order of source cells.
pub type Weights {
  pub readonly source_size: Size,
  pub readonly destination_size: Size,
  blocks: List<List<Link>>,
  leftovers: List<Leftover>,
}

pub data DifferentWidths { source: Int, destination: Int }

DifferentWidths is Shown {
  fn text(self) -> Text {
    "the source map is {@source} wide, but the destination map is {@destination} wide"
  }
}

// Finds the areas that the two meshes' cells share, on all cores.
pub fn Weights.new(source: Mesh, destination: Mesh) -> Weights fails DifferentWidths {
  if source.width != destination.width {
    fail DifferentWidths { source: source.width, destination: destination.width }
  }

  index = index_of(destination)
  batches = parallel.filled_by(batch_count, batch => {
    start = source.size() * batch / batch_count
    end = source.size() * (batch + 1) / batch_count
    Batch.of(source, start, end, destination, index)
  })

  Weights {
    source_size: source.size(),
    destination_size: destination.size(),
    blocks: parallel.filled_by(block_count(destination), block => join_links(batches, block)),
    leftovers: batches.flat_map(batch => batch.leftovers),
  }
}

fn block_count(destination: Mesh) -> Int { destination.size().ceil_div(block_size) }

// The weights of a run of source cells.
data Batch { blocks: List<List<Link>>, leftovers: List<Leftover> }

fn Batch.of(source: Mesh, start: Int, end: Int, destination: Mesh, index: BoxTree) -> Batch {
  var blocks = List.filled(block_count(destination), List<Link>()), leftovers = List<Leftover>()
  var finder = Finder.new()
  for cell in start..end {
    finder.find(corners_of(source, cell), destination, index)
    var from = 0
    for overlap in finder.overlaps {
      span = Span { from, to: overlap.cut }
      slot = u16(overlap.cell % block_size)
      blocks[overlap.cell / block_size].push(Link { span, source: u32(cell), slot })
      from = overlap.cut
    }

    if from < whole {
      leftovers.push(Leftover { span: Span { from, to: whole }, source: u32(cell) })
    }
  }

  Batch { blocks, leftovers }
}

fn join_links(batches: [Batch], block: Int) -> List<Link> {
  var links = List<Link>()
  links.reserve_exact(batches.sum(batch => batch.blocks[block].size))
  for batch in batches { links.extend(batch.blocks[block]) }
  links
}

// The fraction of a source cell's amount that a destination cell receives.
pub data Weight { source: Int, destination: Int, fraction: F64 }

// Lists a weight for each pair of unmasked cells that overlap, by source and then by destination.
// They're for looking at: transfers use integers that are more precise.
pub fn Weights.list(self) -> List<Weight> {
  var all = List<Weight>()
  for block, links in @blocks {
    for link in links {
      fraction = F64(link.span.to - link.span.from) / F64(whole)
      all.push(Weight {
        source: link.source,
        destination: block * block_size + link.slot,
        fraction,
      })
    }
  }

  all.sort_by_int(weight => weight.source)
  all
}
