// Sends source cells' unmapped parts to their outlets.
//
// An outlet may be anywhere, so one thread sorts each batch's parts by their outlets' blocks. Each
// block's own thread then adds them in along with its shares.
part proofs/outlets

import bitset { BitSet }
import ./batches { Batch }
import ./gathers { BlockBits }
import ./ledger { Division, amount_at, is_nonnegative, last_cut, no_cell }
import ./shares { rounded }

// The rule for one call's outlets, worked out a source cell at a time. Only claims use it.
pub spec data Rivers {
  divisions: List<Division>,
  masked: BitSet,
  amounts: List<Int>,
  outlets: List<Int?>,
}

// `has`, for a claim's numbers, which may be too large for an Int.
pub spec fn is_in(set: BitSet, cell: Int) -> Bool { 0 <= cell <= Int.max_value() and set.has(cell) }

// What's left of a source cell's amount after its last cut.
pub spec fn Rivers.part(self, source: Int) -> Int {
  amount = amount_at(@amounts, source)
  division = @divisions.get(source) else return amount
  amount - rounded(amount, last_cut(division))
}

// The cell that gets that part, or `no_cell` if it stays unmapped.
pub spec fn Rivers.mouth(self, source: Int) -> Int {
  if not 0 <= source < @outlets.size { return no_cell }
  cell = @outlets[source] else return no_cell
  if is_in(@masked, cell) { no_cell } else { cell }
}

// What the outlets of the first `count` source cells add to a cell's total, or with `no_cell`, to
// the unmapped total. Each part leaves that total, and arrives whole at its mouth.
pub spec fn Rivers.change(self, count: Int, cell: Int) -> Int {
  decreases count

  if count <= 0 { return 0 }
  arrives = if cell == @mouth(count - 1) { @part(count - 1) } else { 0 }
  leaves = if cell == no_cell { @part(count - 1) } else { 0 }
  @change(count - 1, cell) + arrives - leaves
}

// Whether each entry is none, or the number of one of `size` cells.
pub spec fn are_known(outlets: [Int?], size: Int) -> Bool {
  every outlet in outlets {
    if outlet is some(cell) { 0 <= cell < size }
  }
}

// A source cell's unmapped part, and the destination cell that it goes to.
pub data Inflow { cell: u32, amount: Int }

// What one batch sends to each block, and the total of it all.
pub data Drainage { inflows: List<List<Inflow>>, total: i128 }

// Finds the parts that a batch's source cells send to their outlets. A masked cell receives
// nothing, so a part whose outlet is `masked` stays unmapped.
internal fn drain(
  batch: Batch,
  amounts: [Int],
  outlets: [Int?],
  masked: BitSet,
  block_bits: BlockBits,
  block_count: Size,
  divisions: ProofOnly<List<Division>>,
) -> Drainage {
  spec rivers = Rivers { divisions, masked, amounts, outlets }
  spec first = batch.first_cell

  proved require batch.has_leftovers(divisions, first), first <= outlets.size
  claim result.is_of(rivers, first, min(batch.end_cell(), outlets.size), block_bits)

  var inflows = List.filled(block_count, List<Inflow>()), total: i128 = 0
  for source in batch.first_cell..min(batch.end_cell(), outlets.size) {
    invariant Drainage { inflows, total }.is_of(rivers, first, source, block_bits)

    span = batch.leftover(source)
    if span.from == span.to { continue }
    cell = outlets[source] else continue
    amount = span.share_of(amounts[source])
    if amount == 0 or masked.has(cell) { continue }
    inflows[cell >> block_bits].push(Inflow { cell: u32(cell), amount })
    total += amount
  }

  Drainage { inflows, total }
}

// Adds a block's inflows to its cells, the first of which is number `start`. It returns false if a
// total doesn't fit in an Int along the way.
pub fn add_inflows(drainages: [Drainage], block: Int, start: Size, edit cells: [Int]) -> Bool {
  claim if result {
    every at, total in cells {
      total == (old cells)[at] + drained_to(drainages, block, start + at)
    }
  }

  for drainage in drainages {
    spec before = cells
    for i, inflow in drainage.inflows[block] {
      invariant every at, total in cells {
        total == before[at] + inflow_to(drainage.inflows[block][..i], start + at)
      }

      edit cell = cells[inflow.cell - start]
      cell = cell.checked_add(inflow.amount) else return false
    }
  }

  true
}

pub fn add_inflows_wide(drainages: [Drainage], block: Int, start: Size, edit totals: [i128]) {
  claim every at, total in totals {
    total == (old totals)[at] + drained_to(drainages, block, start + at)
  }

  for drainage in drainages {
    spec before = totals
    for i, inflow in drainage.inflows[block] {
      invariant every at, total in totals {
        total == before[at] + inflow_to(drainage.inflows[block][..i], start + at)
      }

      totals[inflow.cell - start] += inflow.amount
    }
  }
}
