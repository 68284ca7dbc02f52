// Why the routes to each block add up to what the ledger says, and what follows from that.
part of weights

// A cell's shares and inflows.
spec fn Weights.owed(self, cell: Int, amounts: [Int], drainages: [Drainage]) -> Int {
  @due_to(cell, amounts) + drained_to(drainages, cell >> @block_bits, cell)
}

// A block's own part of all the destination cells.
spec fn Weights.cells_of(self, block: Size, received: [Int]) -> [Int] {
  start = min(block << @block_bits, received.size)
  received[start..min(start + (1 << @block_bits), received.size)]
}

// Whether a block's cells have their totals, up to the first that doesn't fit.
spec fn Weights.is_filled(
  self,
  block: Int,
  amounts: [Int],
  drainages: [Drainage],
  cells: [Int],
  outcome: BlockOutcome,
) -> Bool {
  start = block << @block_bits
  count = (outcome.first_overflow else start + cells.size) - start
  0 <= block < @blocks.size
    and 0 <= count <= cells.size
    and outcome.unmapped == routed(@blocks[block], Query { amounts, cell: no_cell })
    and (every i in 0..count { cells[i] == @owed(start + i, amounts, drainages) })
    and (outcome.first_overflow is none
      or (count < cells.size and not fits(@owed(start + count, amounts, drainages))))
}

// Only its own block's routes reach a cell.
proof fn block_has_all(weights: Weights, block: Int, amounts: [Int]) {
  spec start = block << weights.block_bits

  require 0 <= block < weights.blocks.size

  claim every cell in start..start + (1 << weights.block_bits) {
    routed(weights.blocks[block], Query { amounts, cell }) == weights.due_to(cell, amounts)
  }

  prove every cell in start..start + (1 << weights.block_bits) {
    routed(weights.blocks[block], Query { amounts, cell }) == weights.due_to(cell, amounts)
  } by {
    query = Query { amounts, cell }
    prove every other, routes in weights.blocks {
      other == block or routed(routes, query) == 0
    } by {
      prove every route in routes { route.answer(query) == 0 } by {
        stays_in_its_block(route, other << weights.block_bits, 1 << weights.block_bits, query)
      }
    }
  }
}

// Totals that are what the ledger says keep the rules in NOTES.md.
proof fn rules_follow(weights: Weights, amounts: [Int], received: [Int]) {
  require amounts.size == weights.source_size, received.size == weights.destination_size
  require every cell, total in received { total == weights.due_to(cell, amounts) }
  claim received.sum() + weights.due_unmapped(amounts) == amounts.sum()
  claim if is_nonnegative(amounts) {
    is_nonnegative(received) and weights.due_unmapped(amounts) >= 0
  }

  claim every cell, total in received { weights.reaches(cell) or total == 0 }

  nothing_is_lost(weights.divisions, amounts, weights.destination_size)
  prove every count in 0..received.size + 1 {
    received[..count].sum() + weights.due_unmapped(amounts)
      == total_due(weights.divisions, amounts, count)
  }

  if is_nonnegative(amounts) {
    prove every cell in no_cell..received.size { weights.due_to(cell, amounts) >= 0 } by {
      rain_stays_nonnegative(weights.divisions, Query { amounts, cell })
    }
  }

  prove every cell in 0..received.size {
    weights.reaches(cell) or weights.due_to(cell, amounts) == 0
  } by {
    unreached_cells_get_nothing(weights.divisions, Query { amounts, cell })
  }
}

// Outlets keep those rules too.
proof fn rules_follow_with_outlets(
  weights: Weights,
  amounts: [Int],
  outlets: [Int?],
  received: [Int],
) {
  spec unmapped = weights.final_total(no_cell, amounts, outlets)

  require amounts.size == weights.source_size, received.size == weights.destination_size
  require outlets.is_empty() or outlets.size == amounts.size, are_known(outlets, received.size)
  require every cell, total in received { total == weights.final_total(cell, amounts, outlets) }

  claim received.sum() + unmapped == amounts.sum()
  claim if is_nonnegative(amounts) { is_nonnegative(received) and unmapped >= 0 }
  claim every cell, total in received { weights.can_receive(cell, outlets) or total == 0 }

  rule = weights.outlet_rule(amounts, outlets)
  shares = range_list(0, received.size).map(cell => weights.due_to(cell, amounts))
  rules_follow(weights, amounts, shares)
  outlets_lose_nothing(rule, outlets.size, weights.destination_size)
  prove every count in 0..received.size + 1 {
    received[..count].sum() == shares[..count].sum() + rule.brought(outlets.size, count)
  }

  if is_nonnegative(amounts) {
    if not outlets.is_empty() { what_stays_unmapped(weights, amounts, outlets) }
    prove every cell in 0..received.size { received[cell] >= shares[cell] } by {
      outlets_only_add(rule, outlets.size, cell)
    }
  }

  prove every cell in 0..received.size {
    weights.can_receive(cell, outlets) or received[cell] == shares[cell]
  } by {
    if not weights.can_receive(cell, outlets) { other_cells_get_nothing(rule, outlets.size, cell) }
  }
}

pub proof fn what_stays_unmapped(weights: Weights, amounts: [Int], outlets: [Int?]) {
  spec unmapped = weights.final_total(no_cell, amounts, outlets)

  require amounts.size == weights.source_size, outlets.size == amounts.size

  claim if is_nonnegative(amounts) { unmapped >= 0 }
  claim if every outlet in outlets {
    outlet is some(cell) and cell >= 0 and not weights.is_masked(cell)
  } {
    unmapped == 0
  }

  rule = weights.outlet_rule(amounts, outlets)
  unmapped_parts_add_up(weights, amounts)
  only_parts_are_taken(rule, outlets.size)
  sum_same(
    range_list(0, amounts.size),
    cell => weights.left_of(cell, amount_at(amounts, cell)),
    cell => rule.unmapped_part(cell),
  )
}

// If no amount is negative, no total is more than the source total.
pub proof fn rain_fits(weights: Weights, amounts: [Int], outlets: [Int?]) {
  require amounts.size == weights.source_size
  require outlets.is_empty() or outlets.size == amounts.size,
    are_known(outlets, weights.destination_size)
  claim if is_nonnegative(amounts) and fits(amounts.sum()) {
    weights.cells_fit(amounts, outlets, weights.destination_size)
      and fits(weights.final_total(no_cell, amounts, outlets))
  }

  totals =
    range_list(0, weights.destination_size).map(cell => weights.final_total(cell, amounts, outlets))
  rules_follow_with_outlets(weights, amounts, outlets, totals)
  if is_nonnegative(amounts) {
    prove every cell in 0..totals.size { 0 <= totals[cell] <= totals.sum() }
  }
}

pub proof fn unmapped_parts_add_up(weights: Weights, amounts: [Int]) {
  require amounts.size == weights.source_size
  claim weights.due_unmapped(amounts)
    == range_list(0, amounts.size).sum(cell => weights.left_of(cell, amount_at(amounts, cell)))

  query = Query { amounts, cell: no_cell }
  prove every cell, division in weights.divisions {
    division.answer(query) == weights.left_of(cell, amount_at(amounts, cell))
  }

  prove every count in 0..weights.divisions.size + 1 {
    due(weights.divisions[..count], query) == range_list(0, min(count, amounts.size))
      .sum(cell => weights.left_of(cell, amount_at(amounts, cell)))
  }
}

pub proof fn only_spread_amounts_matter(
  weights: Weights,
  amounts: [Int],
  others: [Int],
  cell: Size,
) {
  require every source: Int {
    not weights.spreads(source) or amount_at(amounts, source) == amount_at(others, source)
  }

  claim weights.due_to(cell, amounts) == weights.due_to(cell, others)

  prove every source, division in weights.divisions {
    division.answer(Query { amounts, cell }) == division.answer(Query { amounts: others, cell })
  } by {
    prove if weights.spreads(source) {
      every count in 0..division.overlaps.size + 1 {
        division.given(count, Query { amounts, cell })
          == division.given(count, Query { amounts: others, cell })
      }
    }
  }
}
