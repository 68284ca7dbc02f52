// What outlets have to do to a transfer's totals, as ledger.stet says what its shares have to be.
//
// None of this runs. The code that it checks is in drainage.stet.
part proofs/outlets

import bitset { BitSet }
import ./ledger { Division, amount_at, is_nonnegative, last_cut, no_cell }
import ./shares { rounded }

// The rule for one call's outlets, worked out a source cell at a time.
pub spec data OutletRule {
  divisions: List<Division>,
  masked: BitSet,
  amounts: List<Int>,
  outlets: List<Int?>,
}

// `has`, for a claim's numbers, which may be too large for an Int.
pub spec fn is_in(set: BitSet, cell: Int) -> Bool { 0 <= cell <= Int.max_value() and set.has(cell) }

// What's left of a source cell's amount after its last cut.
pub spec fn OutletRule.unmapped_part(self, source: Int) -> Int {
  amount = amount_at(@amounts, source)
  division = @divisions.get(source) else return amount
  amount - rounded(amount, last_cut(division))
}

// The cell that gets that part, or `no_cell` if it has no outlet or a masked one.
pub spec fn OutletRule.open_outlet(self, source: Int) -> Int {
  if not 0 <= source < @outlets.size { return no_cell }
  cell = @outlets[source] else return no_cell
  if is_in(@masked, cell) { no_cell } else { cell }
}

// What the outlets of the first `count` source cells add to a cell's total, or with `no_cell`, to
// the unmapped total. Each part leaves that total, and arrives whole at its outlet.
pub spec fn OutletRule.change(self, count: Int, cell: Int) -> Int {
  decreases count

  if count <= 0 { return 0 }
  arrives = if cell == @open_outlet(count - 1) { @unmapped_part(count - 1) } else { 0 }
  leaves = if cell == no_cell { @unmapped_part(count - 1) } else { 0 }
  @change(count - 1, cell) + arrives - leaves
}

// Whether each entry is none, or the number of one of `size` cells.
pub spec fn are_known(outlets: [Int?], size: Int) -> Bool {
  every outlet in outlets {
    if outlet is some(cell) { 0 <= cell < size }
  }
}
