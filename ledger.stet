// What a transfer has to give, worked out one source cell at a time as README.md does by hand.
//
// None of this runs. Claims use it to say that strips, gathers and links add up to the same thing.
part proofs/ledger

import ./shares { Overlap, rounded, whole }

// Asks what one destination cell receives from these source amounts, or with `no_cell`, what's
// unmapped. Two sets of weights that answer every query alike give the same transfers.
pub spec data Query { amounts: List<Int>, cell: Int }

pub const no_cell = -1

// A mesh's last strip is padded with cells that have no rain.
pub spec fn amount_at(amounts: [Int], source: Int) -> Int {
  if 0 <= source < amounts.size { amounts[source] } else { 0 }
}

// The part of a source cell's amount that's between two cuts.
pub spec fn share(amounts: [Int], source: Int, from: Int, to: Int) -> Int {
  rounded(amount_at(amounts, source), to) - rounded(amount_at(amounts, source), from)
}

// How one source cell is cut up.
pub spec data Division { source: Int, overlaps: List<Overlap> }

pub spec fn is_in_order(overlaps: [Overlap]) -> Bool {
  every later in 0..overlaps.size {
    every earlier in 0..later { overlaps[earlier].cut <= overlaps[later].cut }
  }
}

// Where overlap i begins. After the last one, that's where the unmapped part does.
pub spec fn Division.cut_before(self, i: Int) -> Int {
  if 0 < i <= @overlaps.size { @overlaps[i - 1].cut } else { 0 }
}

pub spec fn last_cut(cell: Division) -> Int { cell.cut_before(cell.overlaps.size) }

// What the first few overlaps give to the query's cell.
pub spec fn Division.given(self, count: Int, query: Query) -> Int {
  decreases count

  if not 0 < count <= @overlaps.size { return 0 }
  own = share(query.amounts, @source, @cut_before(count - 1), @cut_before(count))
  @given(count - 1, query) + if @overlaps[count - 1].cell == query.cell { own } else { 0 }
}

pub spec fn Division.unmapped_part(self, amounts: [Int]) -> Int {
  share(amounts, @source, @cut_before(@overlaps.size), whole)
}

pub spec fn Division.answer(self, query: Query) -> Int {
  @given(@overlaps.size, query)
    + if query.cell == no_cell { @unmapped_part(query.amounts) } else { 0 }
}

pub spec fn due(divisions: [Division], query: Query) -> Int {
  divisions.sum(division => division.answer(query))
}

// Whether there's a division for each source cell, in turn from `first` on, with its cuts in order.
pub spec fn are_consecutive(divisions: [Division], first: Int) -> Bool {
  every i, division in divisions {
    division.source == first + i and is_in_order(division.overlaps)
  }
}

// Whether any source cell overlaps this destination cell.
pub spec fn reaches(divisions: [Division], cell: Int) -> Bool {
  any division in divisions {
    any overlap in division.overlaps { overlap.cell == cell }
  }
}

pub spec fn is_nonnegative(amounts: [Int]) -> Bool {
  every amount in amounts { amount >= 0 }
}

pub proof fn unreached_cells_get_nothing(divisions: [Division], query: Query) {
  require query.cell != no_cell, not reaches(divisions, query.cell)
  claim due(divisions, query) == 0
}

pub proof fn rain_stays_nonnegative(divisions: [Division], query: Query) {
  require are_consecutive(divisions, 0), is_nonnegative(query.amounts)
  claim due(divisions, query) >= 0

  prove every division in divisions { division.answer(query) >= 0 }
}

// What's due to the first `size` destination cells, and what's unmapped.
pub spec fn total_due(divisions: [Division], amounts: [Int], size: Int) -> Int {
  decreases size + 1

  if size < 0 { return 0 }
  total_due(divisions, amounts, size - 1) + due(divisions, Query { amounts, cell: size - 1 })
}

// Adding up by destination cell gives the same as adding up by source cell, and a source cell's
// shares and unmapped part come to its amount.
pub proof fn nothing_is_lost(divisions: [Division], amounts: [Int], size: Size) {
  require are_consecutive(divisions, 0)
  require every division in divisions {
    every overlap in division.overlaps { overlap.cell < size }
  }

  decreases divisions.size
  claim total_due(divisions, amounts, size) == amounts[..min(divisions.size, amounts.size)].sum()

  if divisions.last() is some(last) {
    nothing_is_lost(divisions[..divisions.size - 1], amounts, size)
    add_division(divisions, amounts, size)
    shares_add_up(last, last.overlaps.size, amounts, size)
  }
}
