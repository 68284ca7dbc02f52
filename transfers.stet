// Runs a transfer with weights that have been found.
//
// Destination cells are grouped in blocks, and one thread adds up each block's shares without
// writing anywhere else. All sums are of integers, so their order doesn't matter.
part of weights

// What each destination cell received, and the total of what none did.
pub data Transfer { received: List<Int>, unmapped: Int }

pub type TransferError =
  | wrong_size(Int)     // The number of amounts, and of any outlets, that there should have been.
  | cell_overflow(Int)  // The first destination cell whose total doesn't fit in an Int.
  | unmapped_overflow
  | unknown_outlet(Int)  // The first source cell whose outlet isn't a destination cell's number.

TransferError is Shown {
  fn text(self) -> Text {
    match self {
      :wrong_size(size) =>
        "there has to be one amount for each of the {size} source cells, and as many outlets if any"
      :cell_overflow(cell) => "destination cell {cell}'s total doesn't fit in 64 bits"
      :unmapped_overflow => "the unmapped total doesn't fit in 64 bits"
      :unknown_outlet(source) => "source cell {source}'s outlet isn't a destination cell's number"
    }
  }
}

// Splits each source cell's amount among the destination cells, on all cores. An amount is a cell's
// whole quantity, such as grams of rain, and not a depth or a rate per area.
//
// `outlets` has an entry for each source cell: the destination cell that gets its unmapped part, or
// none. The part stays unmapped if there's none, or if that cell is masked.
pub fn Weights.transfer(self, amounts: [Int], outlets: [Int?]? = none) -> Transfer
    fails TransferError {
  spec given = outlets else []
  spec has_right_size =
    amounts.size == @source_size and (outlets is none or given.size == @source_size)
  spec is_valid = has_right_size and are_known(given, @destination_size)

  claim if succeeds { result.received.size == @destination_size }

  // No rain is lost or made up.
  claim if succeeds { result.received.sum() + result.unmapped == amounts.sum() }

  claim if succeeds and is_nonnegative(amounts) {
    is_nonnegative(result.received) and result.unmapped >= 0
  }

  // Each cell gets what the rule gives it. That's nothing if no source cell overlaps it, unless
  // it's an unmasked outlet.
  claim if succeeds {
    result.unmapped == @final_total(no_cell, amounts, given)
      and every cell, total in result.received {
        total == @final_total(cell, amounts, given) and (@can_receive(cell, given) or total == 0)
      }
  }

  // It fails only for a wrong size, an unknown outlet, or a final total that doesn't fit.
  claim succeeds
    == (is_valid
      and @cells_fit(amounts, given, @destination_size)
      and fits(@final_total(no_cell, amounts, given)))
  claim if not has_right_size { fails :wrong_size(size) and size == @source_size }
  claim if fails :wrong_size(_) { not has_right_size }
  claim (fails :unknown_outlet(_)) == (has_right_size and not is_valid)
  claim if fails :unknown_outlet(source) {
    0 <= source < given.size
      and are_known(given[..source], @destination_size)
      and given[source] is some(cell)
      and not 0 <= cell < @destination_size
  }

  claim if fails :cell_overflow(cell) {
    0 <= cell < @destination_size
      and not fits(@final_total(cell, amounts, given))
      and @cells_fit(amounts, given, cell)
  }

  claim if fails :unmapped_overflow {
    @cells_fit(amounts, given, @destination_size)
      and not fits(@final_total(no_cell, amounts, given))
  }

  @check_arguments(amounts, outlets)
  drainages = if outlets is some(entries) { @drain_all(amounts, entries) } else { [] }
  prove are_drained(drainages, @outlet_rule(amounts, given), given.size, @block_bits)

  var received = List.filled(@destination_size.round_up(lanes), 0)
  outcomes = @fill_blocks(amounts, drainages, edit received)

  // What's unmapped is added up from its own shares. Taking it to be whatever wasn't delivered
  // would hide a share that was lost.
  var unmapped: i128 = 0
  for block, outcome in outcomes {
    invariant unmapped == all_routed(@blocks[..block], Query { amounts, cell: no_cell })
    invariant every cell in 0..min(block << @block_bits, received.size) {
      received[cell] == @final_total(cell, amounts, given)
    }

    if outcome.first_overflow is some(cell) {
      proof if cell >= @destination_size {
        unreached_cells_get_nothing(@divisions, Query { amounts, cell })
        other_cells_get_nothing(@outlet_rule(amounts, given), given.size, cell)
      }

      fail :cell_overflow(cell)
    }

    unmapped += outcome.unmapped
  }

  unmapped -= drainages.sum(drainage => drainage.total)
  received.truncate(@destination_size)
  proof rules_follow_with_outlets(self, amounts, given, received)
  Transfer { received, unmapped: Int.of(unmapped) else fail :unmapped_overflow }
}

// Makes all of a transfer's checks on what it's given, in the order that their failures are
// reported.
fn Weights.check_arguments(self, amounts: [Int], outlets: [Int?]?) fails TransferError {
  if amounts.size != @source_size { fail :wrong_size(@source_size) }
  entries = outlets else return
  if entries.size != @source_size { fail :wrong_size(@source_size) }

  unknown = parallel.find_where(entries, outlet => {
    outlet is some(cell) and not 0 <= cell < @destination_size
  })

  if unknown is some(source) { fail :unknown_outlet(source) }
}

// A block's part of the unmapped total, and the first of its cells whose total doesn't fit.
data BlockOutcome { unmapped: i128 = 0, first_overflow: Int? = none }

// Fills each block on a thread of its own.
fn Weights.fill_blocks(
  self,
  amounts: [Int],
  drainages: [Drainage],
  edit received: [Int],
) -> List<BlockOutcome> {
  proved require every total in received { total == 0 }
  claim result.size == @blocks.size
  claim every block, outcome in result {
    @is_filled(block, amounts, drainages, @cells_of(block, received), outcome)
  }

  var outcomes = List.filled(@blocks.size, BlockOutcome {})
  block_size = 1 << @block_bits
  parallel.each_index(outcomes.size, block => {
    // A pass leaves the earlier blocks finished, and the later ones untouched.
    invariant every done in 0..block {
      @is_filled(done, amounts, drainages, @cells_of(done, received), outcomes[done])
    }

    invariant every cell in block * block_size..received.size { received[cell] == 0 }

    outcomes[block] =
      @fill_block(block, amounts, drainages, edit received.chunk_up_to(block, block_size))
  })

  outcomes
}

// Sets a block's cells, which start at 0, to the totals of their shares and inflows.
fn Weights.fill_block(
  self,
  block: Int,
  amounts: [Int],
  drainages: [Drainage],
  edit cells: [Int],
) -> BlockOutcome {
  claim if cells.size <= 1 << @block_bits and every total in old cells { total == 0 } {
    @is_filled(block, amounts, drainages, cells, result)
  }

  start = block << @block_bits
  var table = [0; table_size], unmapped: i128 = 0
  for done, route in @blocks[block] {
    invariant ends_in_zeros(table),
      unmapped == routed(@blocks[block][..done], Query { amounts, cell: no_cell })
    invariant every i, total in cells {
      total == (old cells)[i] + routed(@blocks[block][..done], Query { amounts, cell: start + i })
    }

    part = @batches[route.batch].deliver(
      route,
      amounts,
      start,
      proof_only(1 << @block_bits),
      edit table,
      edit cells,
    ) else return @fill_block_wide(block, amounts, drainages, edit cells)

    unmapped += part
  }

  if not add_inflows(drainages, block, start, edit cells) {
    return @fill_block_wide(block, amounts, drainages, edit cells)
  }

  proof block_has_all(self, block, amounts)
  BlockOutcome { unmapped }
}

// With amounts of both signs, a total that fits in an Int may not fit along the way.
fn Weights.fill_block_wide(
  self,
  block: Int,
  amounts: [Int],
  drainages: [Drainage],
  edit cells: [Int],
) -> BlockOutcome {
  claim if cells.size <= 1 << @block_bits { @is_filled(block, amounts, drainages, cells, result) }

  start = block << @block_bits
  var table = [0; table_size], totals = List.filled(cells.size, i128(0)), unmapped: i128 = 0
  for done, route in @blocks[block] {
    invariant ends_in_zeros(table),
      unmapped == routed(@blocks[block][..done], Query { amounts, cell: no_cell })
    invariant every i, total in totals {
      total == routed(@blocks[block][..done], Query { amounts, cell: start + i })
    }

    unmapped += @batches[route.batch].deliver_wide(
      route,
      amounts,
      start,
      proof_only(1 << @block_bits),
      edit table,
      edit totals,
    )
  }

  add_inflows_wide(drainages, block, start, edit totals)
  proof block_has_all(self, block, amounts)
  for i, edit cell in cells {
    cell = Int.of(totals[i]) else return BlockOutcome { unmapped, first_overflow: start + i }
  }

  BlockOutcome { unmapped }
}

// Returns the part of this amount that no destination cell would get a share of, if it were in this
// source cell. A transfer reports that part as unmapped, unless it sends it to an outlet. A coupler
// can give it to another model instead, such as the land's.
pub fn Weights.unmapped_part(self, source: Int, amount: Int) -> Int {
  require 0 <= source < @source_size
  claim result == @left_of(source, amount)

  @batches[source / @batch_size].unmapped_span(source).share_of(amount)
}
