// The weights between two meshes, and the transfers that use them.
//
// Destination cells are grouped in blocks. A block lists every share that its cells receive, so one
// thread can add them up without writing anywhere else. All sums are of integers, so their order
// doesn't matter.
import parallel
import ./boxes { BoxTree }
import ./mesh { Mesh, corners_of }
import ./overlaps { Finder, index_of }
import ./shares { Span, whole }

// A block's totals fit in a core's fastest cache.
const block_size = 2048

// The source cells are searched in this many batches, which is enough to keep threads evenly busy.
const batch_count = 256

// How many links ahead a transfer asks for memory. Without this, it takes over twice as long.
const prefetch_distance = 128

// A destination cell's position in its block.
type Slot = u16 where it < block_size

// The part of one source cell's amount that goes to one destination cell.
data Link { span: Span, source: u32, slot: Slot }

// The part of one source cell's amount that goes nowhere.
data Leftover { span: Span, source: u32 }

// Each source cell's links and leftover run from 0 to `whole`, with no gap or overlap. Every list
// is in the order of source cells.
pub type Weights {
  pub readonly source_size: Size,
  pub readonly destination_size: Size,
  blocks: List<List<Link>>,
  leftovers: List<Leftover>,
}

pub data DifferentWidths { source: Int, destination: Int }

DifferentWidths is Shown {
  fn text(self) -> Text {
    "the source map is {@source} wide, but the destination map is {@destination} wide"
  }
}

// Finds the areas that the two meshes' cells share, on all cores.
pub fn Weights.new(source: Mesh, destination: Mesh) -> Weights fails DifferentWidths {
  if source.width != destination.width {
    fail DifferentWidths { source: source.width, destination: destination.width }
  }

  index = index_of(destination)
  batches = parallel.filled_by(batch_count, batch => {
    start = source.size() * batch / batch_count
    end = source.size() * (batch + 1) / batch_count
    Batch.of(source, start, end, destination, index)
  })

  Weights {
    source_size: source.size(),
    destination_size: destination.size(),
    blocks: parallel.filled_by(block_count(destination), block => join_links(batches, block)),
    leftovers: batches.flat_map(batch => batch.leftovers),
  }
}

fn block_count(destination: Mesh) -> Int { destination.size().ceil_div(block_size) }

// The weights of a run of source cells.
data Batch { blocks: List<List<Link>>, leftovers: List<Leftover> }

fn Batch.of(source: Mesh, start: Int, end: Int, destination: Mesh, index: BoxTree) -> Batch {
  var blocks = List.filled(block_count(destination), List<Link>()), leftovers = List<Leftover>()
  var finder = Finder.new()
  for cell in start..end {
    finder.find(corners_of(source, cell), destination, index)
    var from = 0
    for overlap in finder.overlaps {
      span = Span { from, to: overlap.cut }
      slot = u16(overlap.cell % block_size)
      blocks[overlap.cell / block_size].push(Link { span, source: u32(cell), slot })
      from = overlap.cut
    }

    if from < whole {
      leftovers.push(Leftover { span: Span { from, to: whole }, source: u32(cell) })
    }
  }

  Batch { blocks, leftovers }
}

fn join_links(batches: [Batch], block: Int) -> List<Link> {
  var links = List<Link>()
  links.reserve_exact(batches.sum(batch => batch.blocks[block].size))
  for batch in batches { links.extend(batch.blocks[block]) }
  links
}

// What each destination cell received, and the total of what none did.
pub data Transfer { received: List<Int>, unmapped: Int }

pub type TransferError =
  | wrong_size(Int)     // The number of amounts that there should have been.
  | cell_overflow(Int)  // The first destination cell whose total doesn't fit in an Int.
  | unmapped_overflow

TransferError is Shown {
  fn text(self) -> Text {
    match self {
      :wrong_size(size) => "there has to be one amount for each of the {size} source cells"
      :cell_overflow(cell) => "destination cell {cell}'s total doesn't fit in 64 bits"
      :unmapped_overflow => "the unmapped total doesn't fit in 64 bits"
    }
  }
}

// Splits each source cell's amount among the destination cells, on all cores. An amount is a cell's
// whole quantity, such as grams of rain, and not a depth or a rate per area.
pub fn Weights.transfer(self, amounts: [Int]) -> Transfer fails TransferError {
  claim if succeeds { result.received.size == @destination_size }
  claim if succeeds and is_nonnegative(amounts) {
    is_nonnegative(result.received) and result.unmapped >= 0
  }

  if amounts.size != @source_size { fail :wrong_size(@source_size) }

  // This is added up from its own shares. Taking it to be whatever wasn't delivered would hide a
  // share that was lost.
  runs = @leftovers.chunks(block_size).list()
  unmapped = parallel.map(runs, run => add_up(run, amounts)).sum()

  var received = List.filled(@destination_size, 0)
  received.parallel_chunks(block_size, (start, edit cells) => {
    gather(@blocks[start / block_size], amounts, start, edit cells)
  })

  Transfer { received, unmapped: Int.of(unmapped) else fail :unmapped_overflow }
}

spec fn is_nonnegative(amounts: [Int]) -> Bool {
  every amount in amounts { amount >= 0 }
}

fn add_up(leftovers: [Leftover], amounts: [Int]) -> i128 {
  claim if is_nonnegative(amounts) { result >= 0 }

  leftovers.sum(leftover => i128(leftover.span.share_of(amounts[leftover.source])))
}

// Sets a block's cells, the first of which is number `start`, to the totals of their shares.
fn gather(links: [Link], amounts: [Int], start: Int, edit cells: [Int]) fails TransferError {
  claim if succeeds and is_nonnegative(amounts) { is_nonnegative(cells) }

  // With amounts of both signs, a total that fits in an Int may not fit along the way.
  var totals = [i128(0); block_size]
  for i, link in links {
    invariant if is_nonnegative(amounts) {
      every total in totals { total >= 0 }
    }

    links.prefetch(i + prefetch_distance)
    totals[link.slot] += link.span.share_of(amounts[link.source])
  }

  for slot, edit cell in cells {
    invariant if is_nonnegative(amounts) { is_nonnegative(cells[..slot]) }

    cell = Int.of(totals[slot]) else fail :cell_overflow(start + slot)
  }
}

// Returns the part of this amount that a transfer would report as unmapped if it were in this
// source cell. A coupler can give that part to another model, such as the land's.
pub fn Weights.unmapped_part(self, source: Int, amount: Int) -> Int {
  require 0 <= source < @source_size

  at = @leftovers.partition_point(leftover => leftover.source < source)
  if @leftovers.get(at) is some(leftover) and leftover.source == source {
    leftover.span.share_of(amount)
  } else {
    0
  }
}

// The fraction of a source cell's amount that a destination cell receives.
pub data Weight { source: Int, destination: Int, fraction: F64 }

// Lists a weight for each pair of unmasked cells that overlap, by source and then by destination.
// They're for looking at: transfers use integers that are more precise.
pub fn Weights.list(self) -> List<Weight> {
  var all = List<Weight>()
  for block, links in @blocks {
    for link in links {
      // An overlap can be so thin that both its cuts round to the same place. It still has an area.
      fraction = F64(max(link.span.to - link.span.from, 1)) / F64(whole)
      all.push(Weight {
        source: link.source,
        destination: block * block_size + link.slot,
        fraction,
      })
    }
  }

  all.sort_by_int(weight => weight.source)
  all
}
