// The weights between two meshes: what they hold, and how they're found. Source cells are grouped
// in batches, and one thread finds each batch's weights.
//
// The calls that use the weights are in this module's parts, since they need its private fields.
part transfers, drainage, listing, proofs/weights, proofs/transfers, proofs/drainage

import bitset { BitSet }
import parallel
import ./batches { Batch, Route, routed, stays_in_its_block }
import ./finder { Finder }
import ./gathers { BlockBits, max_block_size }
import ./ledger {
  Division, Query, amount_at, are_consecutive, due, is_nonnegative, last_cut, no_cell,
  nothing_is_lost, rain_stays_nonnegative, reaches, total_due, unreached_cells_get_nothing,
}
import ./mesh { DifferentWidths, Mesh, check_widths, masked_cells, page_size }
import ./neighbors { Index }
import ./outlets {
  OutletRule, are_known, is_in, only_parts_are_taken, other_cells_get_nothing, outlets_lose_nothing,
  outlets_only_add,
}
import ./overlaps { is_well_found }
import ./packing { Packer }
import ./shares { rounded, whole }
import ./strips { ends_in_zeros, lanes, table_size, unmapped_start }

// There are about this many batches, which keeps threads evenly busy, unless they'd be larger than
// `max_batch_size`. That keeps the positions within a batch to 32 bits.
const batch_count = 64
const max_batch_size = 1 << 20

// There's a block for about this many cells of the two meshes, up to `max_blocks`. With more, more
// strips would reach two blocks and be split twice.
const cells_per_block = 2048
const max_blocks = 64

pub type Weights {
  pub readonly source_size: Size,
  pub readonly destination_size: Size,
  batch_size: Size,
  block_bits: BlockBits,
  batches: List<Batch>,
  // The routes to each block. Even an empty mesh has a block, to count what's unmapped.
  blocks: List<List<Route>>,
  // The destination cells that can't receive anything as outlets.
  masked: BitSet,
  // How each source cell was cut, before its cuts were packed.
  divisions: ProofOnly<List<Division>>,
}
  claim @source_size <= @divisions.size, are_consecutive(@divisions, 0)
  claim every division in @divisions {
    every overlap in division.overlaps { overlap.cell < @destination_size }
  }
  claim @destination_size <= @blocks.size << @block_bits
  claim can_be_followed(@blocks, @batches, @block_bits)
  claim every batch in @batches { batch.has_unmapped_spans(@divisions, batch.first_cell) }
  claim are_end_to_end(@batches, @divisions.size),
    every batch in @batches { batch.first_cell <= @source_size }

  // Packing has lost nothing, and added nothing.
  claim every query: Query { all_routed(@blocks, query) == due(@divisions, query) }

// What the rule gives a destination cell, from the cuts that were found.
pub spec fn Weights.due_to(self, cell: Int, amounts: [Int]) -> Int {
  due(@divisions, Query { amounts, cell })
}

pub spec fn Weights.due_unmapped(self, amounts: [Int]) -> Int {
  due(@divisions, Query { amounts, cell: no_cell })
}

spec fn Weights.outlet_rule(self, amounts: [Int], outlets: [Int?]) -> OutletRule {
  OutletRule { divisions: @divisions, masked: @masked, amounts, outlets }
}

// A cell's total once these outlets have had their parts, or with `no_cell`, the unmapped total. An
// empty list stands for no outlets, and changes nothing.
pub spec fn Weights.final_total(self, cell: Int, amounts: [Int], outlets: [Int?]) -> Int {
  @due_to(cell, amounts) + @outlet_rule(amounts, outlets).change(outlets.size, cell)
}

pub spec fn Weights.is_masked(self, destination: Int) -> Bool { is_in(@masked, destination) }

// The unmapped part of an amount in this source cell, which is what's left after its last cut. It's
// what `unmapped_part` has to return, and importers' claims know it by this name.
pub spec fn Weights.left_of(self, source: Int, amount: Int) -> Int {
  division = @divisions.get(source) else return amount
  amount - rounded(amount, last_cut(division))
}

// Whether this source cell overlaps any destination cell. If not, all its amount is unmapped.
pub spec fn Weights.spreads(self, source: Int) -> Bool {
  0 <= source < @divisions.size and not @divisions[source].overlaps.is_empty()
}

// Whether any source cell overlaps this destination cell.
pub spec fn Weights.reaches(self, cell: Int) -> Bool { reaches(@divisions, cell) }

pub spec fn Weights.can_receive(self, cell: Int, outlets: [Int?]) -> Bool {
  @reaches(cell) or (outlets.has(cell) and not @is_masked(cell))
}

pub spec fn fits(total: Int) -> Bool { Int.min_value() <= total <= Int.max_value() }

// Whether each of the first `count` destination cells has a total that fits in an Int.
pub spec fn Weights.cells_fit(self, amounts: [Int], outlets: [Int?], count: Int) -> Bool {
  every cell in 0..count { fits(@final_total(cell, amounts, outlets)) }
}

// Finds the areas that the two meshes' cells share, on all cores.
pub fn Weights.new(source: Mesh, destination: Mesh) -> Weights fails DifferentWidths {
  claim fails == (source.width != destination.width)
  claim if succeeds {
    result.source_size == source.size() and result.destination_size == destination.size()
  }

  // A masked cell of either mesh overlaps nothing.
  claim if succeeds {
    every cell in 0..destination.size() { destination.is_open(cell) or not result.reaches(cell) }
  }

  claim if succeeds {
    every cell in 0..source.size() { source.is_open(cell) or not result.spreads(cell) }
  }

  claim if succeeds {
    every cell in 0..destination.size() { result.is_masked(cell) == not destination.is_open(cell) }
  }

  check_widths(source, destination)
  batch_size = source.size().ceil_div(batch_count).clamp(1, max_batch_size).round_up(page_size)
  (block_bits, block_count) = choose_blocks(source.size(), destination.size())
  layout = Layout { batch_size, block_bits, block_count }
  index = Index.new(destination)
  packed = parallel.filled_by(source.size().ceil_div(batch_size), batch => {
    pack(source, batch, destination, index, layout)
  })

  var batches = List<Batch>(), blocks = List.filled(block_count, List<Route>())
  spec var divisions = List<Division>()
  for number, each in take packed {
    invariant batches.size == number,
      blocks.size == block_count,
      can_be_followed(blocks, batches, block_bits)
    invariant divisions.size == min(number * batch_size, source.size().round_up(lanes))
    invariant are_found(divisions, 0, source, destination)
    invariant are_end_to_end(batches, divisions.size),
      every batch in batches { batch.first_cell <= source.size() }
    invariant every batch in batches { batch.has_unmapped_spans(divisions, batch.first_cell) }
    invariant every query: Query { all_routed(blocks, query) == due(divisions, query) }

    prove each.is_batch(number, layout, source, destination)
    spec divisions = divisions + each.divisions
    batches.push(take each.batch)
    add_routes(edit blocks, take each.routes, proof_only(batches), proof_only(block_bits))
  }

  Weights {
    source_size: source.size(),
    destination_size: destination.size(),
    batch_size,
    block_bits,
    batches,
    blocks,
    masked: masked_cells(destination),
    divisions: proof_only(divisions),
  }
}

// Returns the size of a block, as a power of two, and how many there are.
fn choose_blocks(source_size: Size, destination_size: Size) -> (BlockBits, Size) {
  claim never panics
  claim destination_size <= result.1 << result.0

  wanted = ((source_size + destination_size) / cells_per_block).clamp(1, max_blocks)
  bits = u64(destination_size.ceil_div(wanted).clamp(lanes, max_block_size) - 1).bit_width()
  (bits, max(destination_size.ceil_div(1 << bits), 1))
}

// How the cells of the two meshes are divided among threads.
data Layout { batch_size: Size, block_bits: BlockBits, block_count: Size }

// A batch, its route to each block, and how its cells were cut.
data Packed { batch: Batch, routes: List<Route>, divisions: ProofOnly<List<Division>> }

// Finds and packs the overlaps of one batch.
fn pack(source: Mesh, number: Size, destination: Mesh, index: Index, layout: Layout) -> Packed {
  proved require layout.batch_size % page_size == 0, number * layout.batch_size < source.size()
  claim result.is_batch(number, layout, source, destination)

  start = number * layout.batch_size
  size = min(layout.batch_size, source.size() - start)
  home_block = start * layout.block_count / source.size()
  var finder = Finder.new()
  var packer = Packer.new(number, start, layout.block_count, layout.block_bits, home_block)
  spec var divisions = List<Division>()
  for strip in 0..size.ceil_div(lanes) {
    invariant packer.next_cell() == start + strip * lanes, divisions.size == strip * lanes

    // The second strip of a page was found along with the first.
    invariant strip % 2 == 0
      or are_found(
        finder.overlaps.divisions(start + strip * lanes, lanes),
        start + strip * lanes,
        source,
        destination,
      )
    invariant every query: Query { packer.answer(query) == due(divisions, query) }

    // Each cell's unmapped part begins at its last cut.
    invariant every i, cell in divisions { unmapped_start(packer.strips, i) == last_cut(cell) }

    first = start + strip * lanes
    if first % page_size == 0 { finder.find(source, first / page_size, destination, index) }
    packer.add_strip(finder.overlaps, first)
    spec divisions = divisions + finder.overlaps.divisions(first, lanes)
  }

  (batch, routes) = packer.finish()
  Packed { batch, routes, divisions: proof_only(divisions) }
}

// Gives each block the latest batch's route to it, unless that's empty.
fn add_routes(
  edit blocks: List<List<Route>>,
  take routes: List<Route>,
  batches: ProofOnly<List<Batch>>,
  bits: ProofOnly<BlockBits>,
) {
  proved require can_be_followed(blocks, batches, bits)
  proved require every block, route in routes {
    route.batch < batches.size and batches[route.batch].has_route(route, block << bits, 1 << bits)
  }

  claim can_be_followed(blocks, batches, bits), blocks.size == (old blocks).size
  claim every query: Query {
    all_routed(blocks, query) == all_routed(old blocks, query) + routed(routes, query)
  }

  for block, route in take routes {
    invariant can_be_followed(blocks, batches, bits), blocks.size == (old blocks).size
    invariant every query: Query {
      all_routed(blocks, query)
        == all_routed(old blocks, query) + routed((old routes)[..block], query)
    }

    spec before = blocks
    spec added = route
    if route.deliveries.size + route.links.size == 0 { continue }
    blocks[block].push(route)
    prove every query: Query {
      all_routed(blocks, query) == all_routed(before, query) + added.answer(query)
    } by {
      sum_with(before, block, blocks[block], each => routed(each, query))
    }
  }
}
