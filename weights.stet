// The weights between two meshes, and the transfers that use them.
//
// Source cells are grouped in batches, and one thread finds each batch's weights. Destination cells
// are grouped in blocks, and one thread adds up each block's shares without writing anywhere else.
// All sums are of integers, so their order doesn't matter.
part proofs/weights

import bitset { BitSet }
import parallel
import ./batches { Batch, Route, routed, stays_in_its_block }
import ./gathers { BlockBits, max_block_size }
import ./ledger {
  Division, Query, amount_at, are_consecutive, due, is_nonnegative, last_cut, no_cell,
  nothing_is_lost, rain_stays_nonnegative, reaches, total_due, unreached_cells_get_nothing,
}
import ./mesh { DifferentWidths, Mesh, check_widths, masked_cells, page_size }
import ./neighbors { Index }
import ./outlets {
  Drainage, Rivers, add_inflows, add_inflows_wide, are_drained, are_known, drain, drained_to, is_in,
  only_parts_are_taken, other_cells_get_nothing, rivers_lose_nothing, rivers_only_add,
}
import ./overlaps { Finder, is_well_found }
import ./packing { Packer }
import ./shares { rounded, whole }
import ./strips { ends_in_zeros, lanes, table_size, unmapped_start }

// There are about this many batches, which keeps threads evenly busy, unless they'd be larger than
// `max_batch_size`. That keeps the positions within a batch to 32 bits.
const batch_count = 64
const max_batch_size = 1 << 20

// There's a block for about this many cells of the two meshes, up to `max_blocks`. With more, more
// strips would reach two blocks and be split twice.
const cells_per_block = 2048
const max_blocks = 64

pub type Weights {
  pub readonly source_size: Size,
  pub readonly destination_size: Size,
  batch_size: Size,
  block_bits: BlockBits,
  batches: List<Batch>,
  // The routes to each block. Even an empty mesh has a block, to count what's unmapped.
  blocks: List<List<Route>>,
  // The destination cells that can't receive anything as outlets.
  masked: BitSet,
  // How each source cell was cut, before its cuts were packed.
  divisions: ProofOnly<List<Division>>,
}
  claim @source_size <= @divisions.size, are_consecutive(@divisions, 0)
  claim every division in @divisions {
    every overlap in division.overlaps { overlap.cell < @destination_size }
  }
  claim @destination_size <= @blocks.size << @block_bits
  claim can_be_followed(@blocks, @batches, @block_bits)
  claim every batch in @batches { batch.has_leftovers(@divisions, batch.first_cell) }
  claim are_end_to_end(@batches, @divisions.size),
    every batch in @batches { batch.first_cell <= @source_size }

  // Packing has lost nothing, and added nothing.
  claim every query: Query { all_routed(@blocks, query) == due(@divisions, query) }

// What the rule gives a destination cell, from the cuts that were found.
pub spec fn Weights.due_to(self, cell: Int, amounts: [Int]) -> Int {
  due(@divisions, Query { amounts, cell })
}

pub spec fn Weights.due_unmapped(self, amounts: [Int]) -> Int {
  due(@divisions, Query { amounts, cell: no_cell })
}

spec fn Weights.rivers(self, amounts: [Int], outlets: [Int?]) -> Rivers {
  Rivers { divisions: @divisions, masked: @masked, amounts, outlets }
}

// A cell's total once these outlets have had their parts, or with `no_cell`, the unmapped total. An
// empty list stands for no outlets, and changes nothing.
pub spec fn Weights.final_total(self, cell: Int, amounts: [Int], outlets: [Int?]) -> Int {
  @due_to(cell, amounts) + @rivers(amounts, outlets).change(outlets.size, cell)
}

pub spec fn Weights.is_masked(self, destination: Int) -> Bool { is_in(@masked, destination) }

// What the rule leaves of an amount in this source cell, after its last cut.
pub spec fn Weights.left_of(self, source: Int, amount: Int) -> Int {
  division = @divisions.get(source) else return amount
  amount - rounded(amount, last_cut(division))
}

// Whether this source cell overlaps any destination cell. If not, all its amount is unmapped.
pub spec fn Weights.spreads(self, source: Int) -> Bool {
  0 <= source < @divisions.size and not @divisions[source].overlaps.is_empty()
}

// Whether any source cell overlaps this destination cell.
pub spec fn Weights.reaches(self, cell: Int) -> Bool { reaches(@divisions, cell) }

pub spec fn Weights.can_receive(self, cell: Int, outlets: [Int?]) -> Bool {
  @reaches(cell) or (outlets.has(cell) and not @is_masked(cell))
}

// Finds the areas that the two meshes' cells share, on all cores.
pub fn Weights.new(source: Mesh, destination: Mesh) -> Weights fails DifferentWidths {
  claim fails == (source.width != destination.width)
  claim if succeeds {
    result.source_size == source.size() and result.destination_size == destination.size()
  }

  // A masked cell of either mesh overlaps nothing.
  claim if succeeds {
    every cell in 0..destination.size() { destination.is_open(cell) or not result.reaches(cell) }
  }

  claim if succeeds {
    every cell in 0..source.size() { source.is_open(cell) or not result.spreads(cell) }
  }

  claim if succeeds {
    every cell in 0..destination.size() { result.is_masked(cell) == not destination.is_open(cell) }
  }

  check_widths(source, destination)
  batch_size = source.size().ceil_div(batch_count).clamp(1, max_batch_size).round_up(page_size)
  (block_bits, block_count) = choose_blocks(source.size(), destination.size())
  layout = Layout { batch_size, block_bits, block_count }
  index = Index.new(destination)
  packed = parallel.filled_by(source.size().ceil_div(batch_size), batch => {
    pack(source, batch, destination, index, layout)
  })

  var batches = List<Batch>(), blocks = List.filled(block_count, List<Route>())
  spec var divisions = List<Division>()
  for number, each in take packed {
    invariant batches.size == number,
      blocks.size == block_count,
      can_be_followed(blocks, batches, block_bits)
    invariant divisions.size == min(number * batch_size, source.size().round_up(lanes))
    invariant are_found(divisions, 0, source, destination)
    invariant are_end_to_end(batches, divisions.size),
      every batch in batches { batch.first_cell <= source.size() }
    invariant every batch in batches { batch.has_leftovers(divisions, batch.first_cell) }
    invariant every query: Query { all_routed(blocks, query) == due(divisions, query) }

    prove each.is_batch(number, layout, source, destination)
    spec divisions = divisions + each.divisions
    batches.push(take each.batch)
    add_routes(edit blocks, take each.routes, proof_only(batches), proof_only(block_bits))
  }

  Weights {
    source_size: source.size(),
    destination_size: destination.size(),
    batch_size,
    block_bits,
    batches,
    blocks,
    masked: masked_cells(destination),
    divisions: proof_only(divisions),
  }
}

// Returns the size of a block, as a power of two, and how many there are.
fn choose_blocks(source_size: Size, destination_size: Size) -> (BlockBits, Size) {
  claim never panics
  claim destination_size <= result.1 << result.0

  wanted = ((source_size + destination_size) / cells_per_block).clamp(1, max_blocks)
  bits = u64(destination_size.ceil_div(wanted).clamp(lanes, max_block_size) - 1).bit_width()
  (bits, max(destination_size.ceil_div(1 << bits), 1))
}

// How the cells of the two meshes are divided among threads.
data Layout { batch_size: Size, block_bits: BlockBits, block_count: Size }

// A batch, its route to each block, and how its cells were cut.
data Packed { batch: Batch, routes: List<Route>, divisions: ProofOnly<List<Division>> }

// Finds and packs the overlaps of one batch.
fn pack(source: Mesh, number: Size, destination: Mesh, index: Index, layout: Layout) -> Packed {
  proved require layout.batch_size % page_size == 0, number * layout.batch_size < source.size()
  claim result.is_batch(number, layout, source, destination)

  start = number * layout.batch_size
  size = min(layout.batch_size, source.size() - start)
  home_block = start * layout.block_count / source.size()
  var finder = Finder.new()
  var packer = Packer.new(number, start, layout.block_count, layout.block_bits, home_block)
  spec var divisions = List<Division>()
  for strip in 0..size.ceil_div(lanes) {
    invariant packer.next_cell() == start + strip * lanes, divisions.size == strip * lanes

    // The second strip of a page was found along with the first.
    invariant strip % 2 == 0
      or are_found(
        finder.overlaps.divisions(start + strip * lanes, lanes),
        start + strip * lanes,
        source,
        destination,
      )
    invariant every query: Query { packer.answer(query) == due(divisions, query) }

    // Each cell's unmapped part begins at its last cut.
    invariant every i, cell in divisions { unmapped_start(packer.strips, i) == last_cut(cell) }

    first = start + strip * lanes
    if first % page_size == 0 { finder.find(source, first / page_size, destination, index) }
    packer.add_strip(finder.overlaps, first)
    spec divisions = divisions + finder.overlaps.divisions(first, lanes)
  }

  (batch, routes) = packer.finish()
  Packed { batch, routes, divisions: proof_only(divisions) }
}

// Gives each block the latest batch's route to it, unless that's empty.
fn add_routes(
  edit blocks: List<List<Route>>,
  take routes: List<Route>,
  batches: ProofOnly<List<Batch>>,
  bits: ProofOnly<BlockBits>,
) {
  proved require can_be_followed(blocks, batches, bits)
  proved require every block, route in routes {
    route.batch < batches.size and batches[route.batch].has_route(route, block << bits, 1 << bits)
  }

  claim can_be_followed(blocks, batches, bits), blocks.size == (old blocks).size
  claim every query: Query {
    all_routed(blocks, query) == all_routed(old blocks, query) + routed(routes, query)
  }

  for block, route in take routes {
    invariant can_be_followed(blocks, batches, bits), blocks.size == (old blocks).size
    invariant every query: Query {
      all_routed(blocks, query)
        == all_routed(old blocks, query) + routed((old routes)[..block], query)
    }

    spec before = blocks
    spec added = route
    if route.deliveries.size + route.links.size == 0 { continue }
    blocks[block].push(route)
    prove every query: Query {
      all_routed(blocks, query) == all_routed(before, query) + added.answer(query)
    } by {
      sum_with(before, block, blocks[block], each => routed(each, query))
    }
  }
}

// What each destination cell received, and the total of what none did.
pub data Transfer { received: List<Int>, unmapped: Int }

pub type TransferError =
  | wrong_size(Int)     // The number of amounts, and of any outlets, that there should have been.
  | cell_overflow(Int)  // The first destination cell whose total doesn't fit in an Int.
  | unmapped_overflow
  | unknown_outlet(Int)  // The first source cell whose outlet isn't a destination cell's number.

TransferError is Shown {
  fn text(self) -> Text {
    match self {
      :wrong_size(size) =>
        "there has to be one amount for each of the {size} source cells, and as many outlets if any"
      :cell_overflow(cell) => "destination cell {cell}'s total doesn't fit in 64 bits"
      :unmapped_overflow => "the unmapped total doesn't fit in 64 bits"
      :unknown_outlet(source) => "source cell {source}'s outlet isn't a destination cell's number"
    }
  }
}

// Splits each source cell's amount among the destination cells, on all cores. An amount is a cell's
// whole quantity, such as grams of rain, and not a depth or a rate per area.
//
// `outlets` has an entry for each source cell: the destination cell that gets its unmapped part, or
// none. The part stays unmapped if there's none, or if that cell is masked.
pub fn Weights.transfer(self, amounts: [Int], outlets: [Int?]? = none) -> Transfer
    fails TransferError {
  spec given = outlets else []
  spec has_right_size =
    amounts.size == @source_size and (outlets is none or given.size == @source_size)
  spec is_valid = has_right_size and are_known(given, @destination_size)

  claim if succeeds { result.received.size == @destination_size }

  // No rain is lost or made up.
  claim if succeeds { result.received.sum() + result.unmapped == amounts.sum() }

  claim if succeeds and is_nonnegative(amounts) {
    is_nonnegative(result.received) and result.unmapped >= 0
  }

  // Each cell gets what the rule gives it. That's nothing if no source cell overlaps it, unless
  // it's an unmasked outlet.
  claim if succeeds {
    result.unmapped == @final_total(no_cell, amounts, given)
      and every cell, total in result.received {
        total == @final_total(cell, amounts, given) and (@can_receive(cell, given) or total == 0)
      }
  }

  // It fails only for a wrong size, an unknown outlet, or a final total that doesn't fit.
  claim succeeds
    == (is_valid
      and @cells_fit(amounts, given, @destination_size)
      and fits(@final_total(no_cell, amounts, given)))
  claim if not has_right_size { fails :wrong_size(size) and size == @source_size }
  claim if fails :wrong_size(_) { not has_right_size }
  claim (fails :unknown_outlet(_)) == (has_right_size and not is_valid)
  claim if fails :unknown_outlet(source) {
    0 <= source < given.size
      and are_known(given[..source], @destination_size)
      and given[source] is some(cell)
      and not 0 <= cell < @destination_size
  }

  claim if fails :cell_overflow(cell) {
    0 <= cell < @destination_size
      and not fits(@final_total(cell, amounts, given))
      and @cells_fit(amounts, given, cell)
  }

  claim if fails :unmapped_overflow {
    @cells_fit(amounts, given, @destination_size)
      and not fits(@final_total(no_cell, amounts, given))
  }

  if amounts.size != @source_size { fail :wrong_size(@source_size) }
  drainages = if outlets is some(entries) { @drain_all(amounts, entries) } else { [] }
  prove are_drained(drainages, @rivers(amounts, given), given.size, @block_bits)

  var received = List.filled(@destination_size.round_up(lanes), 0)
  outcomes = @gather_all(amounts, drainages, edit received)

  // What's unmapped is added up from its own shares. Taking it to be whatever wasn't delivered
  // would hide a share that was lost.
  var unmapped: i128 = 0
  for block, outcome in outcomes {
    invariant unmapped == all_routed(@blocks[..block], Query { amounts, cell: no_cell })
    invariant every cell in 0..min(block << @block_bits, received.size) {
      received[cell] == @final_total(cell, amounts, given)
    }

    if outcome.first_overflow is some(cell) {
      proof if cell >= @destination_size {
        unreached_cells_get_nothing(@divisions, Query { amounts, cell })
        other_cells_get_nothing(@rivers(amounts, given), given.size, cell)
      }

      fail :cell_overflow(cell)
    }

    unmapped += outcome.unmapped
  }

  unmapped -= drainages.sum(drainage => drainage.total)
  received.truncate(@destination_size)
  proof rules_follow_with_outlets(self, amounts, given, received)
  Transfer { received, unmapped: Int.of(unmapped) else fail :unmapped_overflow }
}

pub spec fn fits(total: Int) -> Bool { Int.min_value() <= total <= Int.max_value() }

// Whether each of the first `count` destination cells has a total that fits in an Int.
pub spec fn Weights.cells_fit(self, amounts: [Int], outlets: [Int?], count: Int) -> Bool {
  every cell in 0..count { fits(@final_total(cell, amounts, outlets)) }
}

// Checks the outlets, and finds what each batch sends to them, on all cores.
fn Weights.drain_all(self, amounts: [Int], outlets: [Int?]) -> List<Drainage> fails TransferError {
  claim if succeeds {
    are_drained(result, @rivers(amounts, outlets), outlets.size, @block_bits)
  }

  if outlets.size != @source_size { fail :wrong_size(@source_size) }
  unknown = parallel.find_where(outlets, outlet => {
    outlet is some(cell) and not 0 <= cell < @destination_size
  })

  if unknown is some(source) { fail :unknown_outlet(source) }

  // With `parallel.map`, an importer would have to prove what `drain` requires of any batch at all.
  drainages = parallel.filled_by(@batches.size, batch => {
    drain(@batches[batch], amounts, outlets, @masked, @block_bits, @blocks.size, @divisions)
  })

  proof drainages_add_up(self, drainages, @rivers(amounts, outlets), drainages.size)
  drainages
}

// A block's part of the unmapped total, and the first of its cells whose total doesn't fit.
data Outcome { unmapped: i128 = 0, first_overflow: Int? = none }

// Gathers each block on a thread of its own.
fn Weights.gather_all(
  self,
  amounts: [Int],
  drainages: [Drainage],
  edit received: [Int],
) -> List<Outcome> {
  proved require every total in received { total == 0 }
  claim result.size == @blocks.size
  claim every block, outcome in result { @has_block(block, amounts, drainages, received, outcome) }

  var outcomes = List.filled(@blocks.size, Outcome {})
  block_size = 1 << @block_bits
  parallel.each_index(outcomes.size, block => {
    // A pass leaves the earlier blocks finished, and the later ones untouched.
    invariant every done in 0..block {
      @has_block(done, amounts, drainages, received, outcomes[done])
    }

    invariant every cell in block * block_size..received.size { received[cell] == 0 }

    outcomes[block] =
      @gather(block, amounts, drainages, edit received.chunk_up_to(block, block_size))
  })

  outcomes
}

// Sets a block's cells, which start at 0, to the totals of their shares and inflows.
fn Weights.gather(
  self,
  block: Int,
  amounts: [Int],
  drainages: [Drainage],
  edit cells: [Int],
) -> Outcome {
  claim if cells.size <= 1 << @block_bits and every total in old cells { total == 0 } {
    @is_gathered(block, amounts, drainages, cells, result)
  }

  start = block << @block_bits
  var table = [0; table_size], unmapped: i128 = 0
  for done, route in @blocks[block] {
    invariant ends_in_zeros(table),
      unmapped == routed(@blocks[block][..done], Query { amounts, cell: no_cell })
    invariant every i, total in cells {
      total == (old cells)[i] + routed(@blocks[block][..done], Query { amounts, cell: start + i })
    }

    part = @batches[route.batch].deliver(
      route,
      amounts,
      start,
      proof_only(1 << @block_bits),
      edit table,
      edit cells,
    ) else return @gather_wide(block, amounts, drainages, edit cells)

    unmapped += part
  }

  if not add_inflows(drainages, block, start, edit cells) {
    return @gather_wide(block, amounts, drainages, edit cells)
  }

  proof block_has_all(self, block, amounts)
  Outcome { unmapped }
}

// With amounts of both signs, a total that fits in an Int may not fit along the way.
fn Weights.gather_wide(
  self,
  block: Int,
  amounts: [Int],
  drainages: [Drainage],
  edit cells: [Int],
) -> Outcome {
  claim if cells.size <= 1 << @block_bits { @is_gathered(block, amounts, drainages, cells, result) }

  start = block << @block_bits
  var table = [0; table_size], totals = List.filled(cells.size, i128(0)), unmapped: i128 = 0
  for done, route in @blocks[block] {
    invariant ends_in_zeros(table),
      unmapped == routed(@blocks[block][..done], Query { amounts, cell: no_cell })
    invariant every i, total in totals {
      total == routed(@blocks[block][..done], Query { amounts, cell: start + i })
    }

    unmapped += @batches[route.batch].deliver_wide(
      route,
      amounts,
      start,
      proof_only(1 << @block_bits),
      edit table,
      edit totals,
    )
  }

  add_inflows_wide(drainages, block, start, edit totals)
  proof block_has_all(self, block, amounts)
  for i, edit cell in cells {
    cell = Int.of(totals[i]) else return Outcome { unmapped, first_overflow: start + i }
  }

  Outcome { unmapped }
}

// Returns the part of this amount that a transfer would report as unmapped if it were in this
// source cell. A coupler can give that part to another model, such as the land's.
pub fn Weights.unmapped_part(self, source: Int, amount: Int) -> Int {
  require 0 <= source < @source_size
  claim result == @left_of(source, amount)

  @batches[source / @batch_size].leftover(source).share_of(amount)
}

// The fraction of a source cell's amount that a destination cell receives.
pub data Weight { source: Int, destination: Int, fraction: F64 }

// Lists a weight for each pair of unmasked cells that overlap, by source and then by destination.
// They're for looking at: transfers use integers that are more precise.
pub fn Weights.list(self) -> List<Weight> {
  var all = List<Weight>()
  for block, routes in @blocks {
    for route in routes {
      @batches[route.batch].each_link(route, block * (1 << @block_bits), link => {
        // An overlap can be so thin that both its cuts round to the same place. It still has an
        // area.
        fraction = F64(max(link.span.to - link.span.from, 1)) / F64(whole)
        all.push(Weight { source: link.source, destination: link.destination, fraction })
      })
    }
  }

  all.sort_by_int(weight => weight.source)
  all
}
