// Sends source cells' unmapped parts to their outlets, by the rule in outlets.stet.
//
// An outlet may be anywhere, so one thread sorts each batch's parts by their outlets' blocks. Each
// block's own thread then adds them in along with its shares.
part of weights

// A source cell's unmapped part, and the destination cell that it goes to.
data Inflow { cell: u32, amount: Int }

// What one batch sends to each block, and the total of it all.
data Drainage { inflows: List<List<Inflow>>, total: i128 }

// Finds what each batch sends to the outlets, on all cores.
fn Weights.drain_all(self, amounts: [Int], outlets: [Int?]) -> List<Drainage> {
  proved require outlets.size == @source_size
  claim are_drained(result, @outlet_rule(amounts, outlets), outlets.size, @block_bits)

  drainages = parallel.filled_by(@batches.size, number => @drain(number, amounts, outlets))
  proof drainages_add_up(self, drainages, @outlet_rule(amounts, outlets), drainages.size)
  drainages
}

// Finds the parts that one batch's source cells send to their outlets. A masked cell receives
// nothing, so a part whose outlet is masked stays unmapped.
fn Weights.drain(self, number: Size, amounts: [Int], outlets: [Int?]) -> Drainage {
  require number < @batches.size

  spec rule = @outlet_rule(amounts, outlets)
  spec first = @batches[number].first_cell

  proved require outlets.size == @source_size
  claim result.is_of(rule, first, min(@batches[number].end_cell(), outlets.size), @block_bits)

  batch = @batches[number]
  var inflows = List.filled(@blocks.size, List<Inflow>()), total: i128 = 0
  for source in batch.first_cell..min(batch.end_cell(), outlets.size) {
    invariant Drainage { inflows, total }.is_of(rule, first, source, @block_bits)

    span = batch.unmapped_span(source)
    if span.from == span.to { continue }
    cell = outlets[source] else continue
    amount = span.share_of(amounts[source])
    if amount == 0 or @masked.has(cell) { continue }
    inflows[cell >> @block_bits].push(Inflow { cell: u32(cell), amount })
    total += amount
  }

  Drainage { inflows, total }
}

// Adds a block's inflows to its cells, the first of which is number `start`. It returns false if a
// total doesn't fit in an Int along the way.
fn add_inflows(drainages: [Drainage], block: Int, start: Size, edit cells: [Int]) -> Bool {
  claim if result {
    every at, total in cells {
      total == (old cells)[at] + drained_to(drainages, block, start + at)
    }
  }

  for drainage in drainages {
    spec before = cells
    for i, inflow in drainage.inflows[block] {
      invariant every at, total in cells {
        total == before[at] + inflow_to(drainage.inflows[block][..i], start + at)
      }

      edit cell = cells[inflow.cell - start]
      cell = cell.checked_add(inflow.amount) else return false
    }
  }

  true
}

fn add_inflows_wide(drainages: [Drainage], block: Int, start: Size, edit totals: [i128]) {
  claim every at, total in totals {
    total == (old totals)[at] + drained_to(drainages, block, start + at)
  }

  for drainage in drainages {
    spec before = totals
    for i, inflow in drainage.inflows[block] {
      invariant every at, total in totals {
        total == before[at] + inflow_to(drainage.inflows[block][..i], start + at)
      }

      totals[inflow.cell - start] += inflow.amount
    }
  }
}
