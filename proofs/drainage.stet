// What drainages hold, and why together they do what the outlets should.
part of weights

spec fn inflow_to(inflows: [Inflow], cell: Int) -> Int {
  inflows.sum(inflow => if inflow.cell == cell { inflow.amount } else { 0 })
}

spec fn Drainage.sent_to(self, block: Int, cell: Int) -> Int {
  if 0 <= block < @inflows.size { inflow_to(@inflows[block], cell) } else { 0 }
}

// What a block's inflows bring to one of its cells.
spec fn drained_to(drainages: [Drainage], block: Int, cell: Int) -> Int {
  drainages.sum(drainage => drainage.sent_to(block, cell))
}

// Whether a drainage does just what the outlets of these source cells should. It doesn't know
// how many destination cells there are, so this covers every Size, as any position in a list is
// one. That leaves out `no_cell`, whose change is the opposite of the total.
spec fn Drainage.is_of(self, rule: OutletRule, first: Int, end: Int, bits: BlockBits) -> Bool {
  @total == rule.change(first, no_cell) - rule.change(end, no_cell) and every cell: Size {
    @sent_to(cell >> bits, cell) == rule.change(end, cell) - rule.change(first, cell)
  }
}

// The same for all the source cells before `end`.
spec fn are_drained(drainages: [Drainage], rule: OutletRule, end: Int, bits: BlockBits) -> Bool {
  drainages.sum(drainage => drainage.total) == -rule.change(end, no_cell) and every cell: Size {
    drained_to(drainages, cell >> bits, cell) == rule.change(end, cell)
  }
}

// Each source cell is in just one batch, so each part is sent once.
proof fn drainages_add_up(weights: Weights, drainages: [Drainage], rule: OutletRule, count: Int) {
  spec size = weights.source_size

  require 0 <= count <= drainages.size, drainages.size == weights.batches.size
  require every i, batch in weights.batches {
    drainages[i].is_of(
      rule,
      batch.first_cell,
      min(start_of(weights.batches, i + 1), size),
      weights.block_bits,
    )
  }

  decreases count

  claim are_drained(
    drainages[..count],
    rule,
    min(start_of(weights.batches, count), size),
    weights.block_bits,
  )

  if count > 0 { drainages_add_up(weights, drainages, rule, count - 1) }
}
