// Why outlets keep the rules in NOTES.md.
part of outlets

// What the first `count` source cells' outlets bring to the first `size` destination cells.
pub spec fn Rivers.brought(self, count: Int, size: Int) -> Int {
  decreases size

  if size <= 0 { return 0 }
  @brought(count, size - 1) + @change(count, size - 1)
}

proof fn add_river(rivers: Rivers, count: Int, size: Int) {
  require size >= 0
  decreases size
  claim rivers.brought(count, size)
    == if count <= 0 {
      0
    } else {
      rivers.brought(count - 1, size)
        + if 0 <= rivers.mouth(count - 1) < size { rivers.unmapped_part(count - 1) } else { 0 }
    }

  if size > 0 { add_river(rivers, count, size - 1) }
}

// The cells gain just what the unmapped total loses.
pub proof fn rivers_lose_nothing(rivers: Rivers, count: Int, size: Size) {
  require are_known(rivers.outlets, size), count >= 0
  decreases count
  claim rivers.brought(count, size) == -rivers.change(count, no_cell)

  add_river(rivers, count, size)
  if count > 0 { rivers_lose_nothing(rivers, count - 1, size) }
}

pub proof fn other_cells_get_nothing(rivers: Rivers, count: Int, cell: Int) {
  require cell >= 0, count >= 0, is_in(rivers.masked, cell) or not rivers.outlets.has(cell)
  decreases count
  claim rivers.change(count, cell) == 0

  if count > 0 { other_cells_get_nothing(rivers, count - 1, cell) }
}

proof fn parts_are_nonnegative(rivers: Rivers, source: Int) {
  claim if is_nonnegative(rivers.amounts) { rivers.unmapped_part(source) >= 0 }
}

pub proof fn rivers_only_add(rivers: Rivers, count: Int, cell: Int) {
  require cell >= 0, count >= 0, is_nonnegative(rivers.amounts)
  decreases count
  claim rivers.change(count, cell) >= 0

  if count > 0 { rivers_only_add(rivers, count - 1, cell) }
}

// What stays unmapped is made of the parts that have nowhere to go.
pub proof fn only_parts_are_taken(rivers: Rivers, count: Int) {
  spec left =
    range_list(0, count).sum(source => rivers.unmapped_part(source)) + rivers.change(count, no_cell)

  require count >= 0
  decreases count

  claim if is_nonnegative(rivers.amounts) { left >= 0 }
  claim if every source in 0..count { rivers.mouth(source) != no_cell } { left == 0 }

  parts_are_nonnegative(rivers, count - 1)
  if count > 0 { only_parts_are_taken(rivers, count - 1) }
}
