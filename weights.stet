// The weights between two meshes, and the transfers that use them.
//
// Source cells are grouped in batches, and one thread finds each batch's weights. Destination cells
// are grouped in blocks, and one thread adds up each block's shares without writing anywhere else.
// All sums are of integers, so their order doesn't matter.
import parallel
import ./batches { Batch, Route }
import ./gathers { max_block_size }
import ./mesh { Mesh, page_size }
import ./neighbors { Index }
import ./overlaps { Finder }
import ./packing { Packer }
import ./shares { whole }
import ./strips { lanes, table_size }

// There are about this many batches, which keeps threads evenly busy, unless they'd be larger than
// `max_batch_size`. That keeps the positions within a batch to 32 bits.
const batch_count = 64
const max_batch_size = 1 << 20

// There's a block for about this many cells of the two meshes, up to `max_blocks`. With more, more
// strips would reach two blocks and be split twice.
const cells_per_block = 2048
const max_blocks = 64

// Each source cell's shares and leftover run from 0 to `whole`, with no gap or overlap.
pub type Weights {
  pub readonly source_size: Size,
  pub readonly destination_size: Size,
  batch_size: Size,
  block_size: Size,
  batches: List<Batch>,
  // The routes to each block. Even an empty mesh has a block, to count what's unmapped.
  blocks: List<List<Route>>,
}

pub data DifferentWidths { source: Int, destination: Int }

DifferentWidths is Shown {
  fn text(self) -> Text {
    "the source map is {@source} wide, but the destination map is {@destination} wide"
  }
}

// Finds the areas that the two meshes' cells share, on all cores.
pub fn Weights.new(source: Mesh, destination: Mesh) -> Weights fails DifferentWidths {
  if source.width != destination.width {
    fail DifferentWidths { source: source.width, destination: destination.width }
  }

  batch_size = source.size().ceil_div(batch_count).clamp(1, max_batch_size).round_up(page_size)
  wanted_blocks = ((source.size() + destination.size()) / cells_per_block).clamp(1, max_blocks)
  block_bits =
    u64(destination.size().ceil_div(wanted_blocks).clamp(lanes, max_block_size) - 1).bit_width()
  block_count = max(destination.size().ceil_div(1 << block_bits), 1)

  index = Index.new(destination)
  packed = parallel.filled_by(source.size().ceil_div(batch_size), batch => {
    start = batch * batch_size
    var finder = Finder.new()
    var packer =
      Packer.new(batch, start, block_count, block_bits, start * block_count / source.size())
    for first in start..min(start + batch_size, source.size()) by lanes {
      if first % page_size == 0 { finder.find(source, first / page_size, destination, index) }
      packer.add_strip(finder.overlaps, first)
    }

    packer.finish()
  })

  var batches = List<Batch>(), blocks = List.filled(block_count, List<Route>())
  for (batch, routes) in take packed {
    batches.push(batch)
    for block, route in take routes {
      if route.deliveries.size + route.links.size > 0 { blocks[block].push(route) }
    }
  }

  Weights {
    source_size: source.size(),
    destination_size: destination.size(),
    batch_size,
    block_size: 1 << block_bits,
    batches,
    blocks,
  }
}

// What each destination cell received, and the total of what none did.
pub data Transfer { received: List<Int>, unmapped: Int }

pub type TransferError =
  | wrong_size(Int)     // The number of amounts that there should have been.
  | cell_overflow(Int)  // The first destination cell whose total doesn't fit in an Int.
  | unmapped_overflow

TransferError is Shown {
  fn text(self) -> Text {
    match self {
      :wrong_size(size) => "there has to be one amount for each of the {size} source cells"
      :cell_overflow(cell) => "destination cell {cell}'s total doesn't fit in 64 bits"
      :unmapped_overflow => "the unmapped total doesn't fit in 64 bits"
    }
  }
}

// Splits each source cell's amount among the destination cells, on all cores. An amount is a cell's
// whole quantity, such as grams of rain, and not a depth or a rate per area.
pub fn Weights.transfer(self, amounts: [Int]) -> Transfer fails TransferError {
  claim if succeeds { result.received.size == @destination_size }
  tested claim if succeeds and is_nonnegative(amounts) {
    is_nonnegative(result.received) and result.unmapped >= 0
  }

  if amounts.size != @source_size { fail :wrong_size(@source_size) }

  // What's unmapped is added up from its own shares. Taking it to be whatever wasn't delivered
  // would hide a share that was lost.
  var unmapped = List.filled(@blocks.size, i128(0))
  var received = List.filled(@destination_size.round_up(lanes), 0)
  block_size = @block_size
  parallel.each_index(unmapped.size, block => {
    unmapped[block] = @gather(block, amounts, edit received.chunk_up_to(block, block_size))
  })

  received.truncate(@destination_size)
  Transfer { received, unmapped: Int.of(unmapped.sum()) else fail :unmapped_overflow }
}

spec fn is_nonnegative(amounts: [Int]) -> Bool {
  every amount in amounts { amount >= 0 }
}

// Sets a block's cells, which start at 0, to the totals of their shares. It returns the block's
// part of the unmapped total.
fn Weights.gather(self, block: Int, amounts: [Int], edit cells: [Int]) -> i128 fails TransferError {
  start = block * @block_size
  var table = [0; table_size], unmapped: i128 = 0
  for route in @blocks[block] {
    part = @batches[route.batch].deliver(
      route,
      amounts,
      start,
      proof_only(@block_size),
      edit table,
      edit cells,
    ) else return @gather_wide(block, amounts, edit cells)

    unmapped += part
  }

  unmapped
}

// With amounts of both signs, a total that fits in an Int may not fit along the way.
fn Weights.gather_wide(self, block: Int, amounts: [Int], edit cells: [Int]) -> i128
    fails TransferError {
  start = block * @block_size
  var table = [0; table_size], totals = List.filled(cells.size, i128(0)), unmapped: i128 = 0
  for route in @blocks[block] {
    unmapped += @batches[route.batch].deliver_wide(
      route,
      amounts,
      start,
      proof_only(@block_size),
      edit table,
      edit totals,
    )
  }

  for i, edit cell in cells { cell = Int.of(totals[i]) else fail :cell_overflow(start + i) }
  unmapped
}

// Returns the part of this amount that a transfer would report as unmapped if it were in this
// source cell. A coupler can give that part to another model, such as the land's.
pub fn Weights.unmapped_part(self, source: Int, amount: Int) -> Int {
  require 0 <= source < @source_size

  @batches[source / @batch_size].leftover(source).share_of(amount)
}

// The fraction of a source cell's amount that a destination cell receives.
pub data Weight { source: Int, destination: Int, fraction: F64 }

// Lists a weight for each pair of unmasked cells that overlap, by source and then by destination.
// They're for looking at: transfers use integers that are more precise.
pub fn Weights.list(self) -> List<Weight> {
  var all = List<Weight>()
  for block, routes in @blocks {
    for route in routes {
      @batches[route.batch].each_link(route, block * @block_size, link => {
        // An overlap can be so thin that both its cuts round to the same place. It still has an
        // area.
        fraction = F64(max(link.span.to - link.span.from, 1)) / F64(whole)
        all.push(Weight { source: link.source, destination: link.destination, fraction })
      })
    }
  }

  all.sort_by_int(weight => weight.source)
  all
}
