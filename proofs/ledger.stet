// The induction behind `nothing_is_lost`.
part of ledger

spec fn total_given(division: Division, count: Int, amounts: [Int], size: Int) -> Int {
  decreases size + 1

  if size < 0 { return 0 }
  total_given(division, count, amounts, size - 1)
    + division.given(count, Query { amounts, cell: size - 1 })
}

proof fn add_division(divisions: [Division], amounts: [Int], size: Int) {
  require size >= 0
  decreases size
  claim total_due(divisions, amounts, size)
    == if divisions.last() is some(last) {
      total_due(divisions[..divisions.size - 1], amounts, size)
        + total_given(last, last.overlaps.size, amounts, size)
        + last.unmapped_part(amounts)
    } else {
      0
    }

  if size > 0 { add_division(divisions, amounts, size - 1) }
}

proof fn shares_add_up(division: Division, count: Int, amounts: [Int], size: Size) {
  require 0 <= count <= division.overlaps.size
  require every overlap in division.overlaps { overlap.cell < size }
  decreases count
  claim total_given(division, count, amounts, size)
    == share(amounts, division.source, 0, division.cut_before(count))

  add_overlap(division, count, amounts, size)
  if count > 0 { shares_add_up(division, count - 1, amounts, size) }
}

proof fn add_overlap(division: Division, count: Int, amounts: [Int], size: Int) {
  require 0 <= count <= division.overlaps.size
  decreases size + 1

  spec own =
    share(amounts, division.source, division.cut_before(count - 1), division.cut_before(count))

  claim total_given(division, count, amounts, size)
    == if count == 0 {
      0
    } else {
      total_given(division, count - 1, amounts, size)
        + if division.overlaps[count - 1].cell < size { own } else { 0 }
    }

  if size >= 0 { add_overlap(division, count, amounts, size - 1) }
}
