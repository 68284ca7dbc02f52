// Why outlets keep the rules in NOTES.md.
part of outlets

// What the first `count` source cells' outlets bring to the first `size` destination cells.
pub spec fn OutletRule.brought(self, count: Int, size: Int) -> Int {
  decreases size

  if size <= 0 { return 0 }
  @brought(count, size - 1) + @change(count, size - 1)
}

proof fn add_outlet(rule: OutletRule, count: Int, size: Int) {
  require size >= 0
  decreases size
  claim rule.brought(count, size)
    == if count <= 0 {
      0
    } else {
      rule.brought(count - 1, size)
        + if 0 <= rule.open_outlet(count - 1) < size { rule.unmapped_part(count - 1) } else { 0 }
    }

  if size > 0 { add_outlet(rule, count, size - 1) }
}

// The cells gain just what the unmapped total loses.
pub proof fn outlets_lose_nothing(rule: OutletRule, count: Int, size: Size) {
  require are_known(rule.outlets, size), count >= 0
  decreases count
  claim rule.brought(count, size) == -rule.change(count, no_cell)

  add_outlet(rule, count, size)
  if count > 0 { outlets_lose_nothing(rule, count - 1, size) }
}

pub proof fn other_cells_get_nothing(rule: OutletRule, count: Int, cell: Int) {
  require cell >= 0, count >= 0, is_in(rule.masked, cell) or not rule.outlets.has(cell)
  decreases count
  claim rule.change(count, cell) == 0

  if count > 0 { other_cells_get_nothing(rule, count - 1, cell) }
}

proof fn parts_are_nonnegative(rule: OutletRule, source: Int) {
  claim if is_nonnegative(rule.amounts) { rule.unmapped_part(source) >= 0 }
}

pub proof fn outlets_only_add(rule: OutletRule, count: Int, cell: Int) {
  require cell >= 0, count >= 0, is_nonnegative(rule.amounts)
  decreases count
  claim rule.change(count, cell) >= 0

  if count > 0 { outlets_only_add(rule, count - 1, cell) }
}

// What stays unmapped is made of the parts that have nowhere to go.
pub proof fn only_parts_are_taken(rule: OutletRule, count: Int) {
  spec left =
    range_list(0, count).sum(source => rule.unmapped_part(source)) + rule.change(count, no_cell)

  require count >= 0
  decreases count

  claim if is_nonnegative(rule.amounts) { left >= 0 }
  claim if every source in 0..count { rule.open_outlet(source) != no_cell } { left == 0 }

  parts_are_nonnegative(rule, count - 1)
  if count > 0 { only_parts_are_taken(rule, count - 1) }
}
