// The terms and lemmas that the packer's private claims use.
part of packing

spec fn run_from(first_cell: Int, strips: [Strip], start: Int) -> Run {
  require 0 <= start <= strips.size

  Run { first_source: first_cell + start * lanes, strips: strips[start..] }
}

spec fn lead_to_their_blocks(routes: [Route], batch: Int, bits: BlockBits) -> Bool {
  every block, route in routes {
    route.batch == batch and route.is_sound(block << bits, 1 << bits)
  }
}

spec fn are_stored(routes: [Route], first_cell: Int, strips: [Strip], gathers: [Gather]) -> Bool {
  every route in routes { route.is_stored_in(first_cell, strips, gathers) }
}

spec fn unmapped_from_run(run: Run, query: Query) -> Int {
  if query.cell == no_cell {
    unmapped_from_strips(run.strips, run.first_source, query.amounts)
  } else {
    0
  }
}

spec fn Packer.has_room(self, cut_count: Int) -> Bool {
  @strips.size - @run_start < max_strips and @next_row + cut_count < max_rows
}

// What these source cells give to the query's cell, leaving out what's unmapped.
spec fn given(cells: [Division], query: Query) -> Int {
  cells.sum(cell => cell.given(cell.overlaps.size, query))
}

spec fn unmapped_from_cells(cells: [Division], amounts: [Int]) -> Int {
  cells.sum(cell => cell.unmapped_part(amounts))
}

// If nothing is unmapped, the last overlap takes the rest, and needs no cut.
spec fn cuts_needed(cell: Division) -> Int {
  cell.overlaps.size - if last_cut(cell) == whole { 1 } else { 0 }
}

spec fn marks_unmapped(unmapped_lanes: u8, cells: [Division]) -> Bool {
  every lane, cell in cells { has_bit(unmapped_lanes, lane) == (last_cut(cell) < whole) }
}

// Whether each lane has its cell's cuts, and then repeats the last.
spec fn has_cuts(rows: [Cuts], cells: [Division]) -> Bool {
  cells.size <= lanes and every lane, cell in cells {
    cuts_needed(cell) <= rows.size and every row, cuts in rows {
      cuts[lane] == cell.cut_before(min(row + 1, cuts_needed(cell)))
    }
  }
}

// Whether the gathers from `start` on are the ones that were planned for this run.
spec fn are_planned(
  planned: [Planned],
  gathers: [Gather],
  start: Size,
  run: Run,
  bits: BlockBits,
) -> Bool {
  gathers.size == start + planned.size
    and every i, each in planned { gathers[start + i] == each.gather and each.fits(run, bits) }
}

proof fn unmapped_parts_match(strip: Strip, cells: [Division], first: Int) {
  require cells.size == lanes,
    are_consecutive(cells, first),
    marks_unmapped(strip.unmapped_lanes, cells)
  require every lane, cell in cells {
    last_cut(cell) == whole or cut_before(strip.cuts, strip.cuts.size, lane) == last_cut(cell)
  }

  claim every query: Query {
    unmapped_from_strip(strip, first, query.amounts) == unmapped_from_cells(cells, query.amounts)
  }
}

proof fn nothing_is_unmapped(strips: [Strip], first: Int) {
  require every strip in strips { strip.unmapped_lanes == 0 }
  decreases strips.size
  claim every query: Query { unmapped_from_strips(strips, first, query.amounts) == 0 }

  if strips.size > 0 { nothing_is_unmapped(strips[..strips.size - 1], first) }
}
