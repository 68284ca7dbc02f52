// Sends source cells' unmapped parts to their outlets.
//
// An outlet may be anywhere, so one thread sorts each batch's parts by their outlets' blocks. Each
// block's own thread then adds them in along with its shares.
import bitset { BitSet }
import ./batches { Batch }
import ./gathers { BlockBits }

// A source cell's unmapped part, and the destination cell that it goes to.
pub data Inflow { cell: u32, amount: Int }

// What one batch sends to each block, and the total of it all.
pub data Drainage { inflows: List<List<Inflow>>, total: i128 }

// Finds the parts that a batch's source cells send to their outlets. A masked cell receives
// nothing, so a part whose outlet is `masked` stays unmapped.
pub fn drain(
  batch: Batch,
  amounts: [Int],
  outlets: [Int?],
  masked: BitSet,
  block_bits: BlockBits,
  block_count: Size,
) -> Drainage {
  var inflows = List.filled(block_count, List<Inflow>()), total: i128 = 0
  for source in batch.first_cell..min(batch.end_cell(), outlets.size) {
    span = batch.leftover(source)
    if span.from == span.to { continue }
    cell = outlets[source] else continue
    amount = span.share_of(amounts[source])
    if amount == 0 or masked.has(cell) { continue }
    inflows[cell >> block_bits].push(Inflow { cell: u32(cell), amount })
    total += amount
  }

  Drainage { inflows, total }
}

// Adds a block's inflows to its cells, the first of which is number `start`. It returns false if a
// total doesn't fit in an Int along the way.
pub fn add_inflows(drainages: [Drainage], block: Int, start: Size, edit cells: [Int]) -> Bool {
  for drainage in drainages {
    for inflow in drainage.inflows[block] {
      edit cell = cells[inflow.cell - start]
      cell = cell.checked_add(inflow.amount) else return false
    }
  }

  true
}

pub fn add_inflows_wide(drainages: [Drainage], block: Int, start: Size, edit totals: [i128]) {
  for drainage in drainages {
    for inflow in drainage.inflows[block] { totals[inflow.cell - start] += inflow.amount }
  }
}
