// Says which shares a gather is meant to pick up. Only proofs use this, so it takes no memory.
import ./ledger { Query, amount_at, share }
import ./strips { Strip, StripSet, cut_before, has_shares, is_run, lanes, unmapped_in }
import ./shares { whole }

// A run's strips, and the source cell that the first begins with.
pub spec data Run { first_source: Int, strips: List<Strip> }

// A place in a run's table, the strip that it belongs to, and the share that it's there for.
pub spec data Slot { place: Int, strip: Int, source: Int, from: Int, to: Int }

pub spec fn Slot.share(self, amounts: [Int]) -> Int { share(amounts, @source, @from, @to) }

// Whether splitting the run puts that share in that place.
pub spec fn Slot.is_in(self, run: Run) -> Bool {
  if not 0 <= @strip < run.strips.size { return false }
  strip = run.strips[@strip]
  (row, lane) = (@place / lanes - strip.first_row, @place % lanes)
  @place >= 0
    and 0 <= row <= strip.cut_count
    and @source == run.first_source + @strip * lanes + lane
    and @from == cut_before(strip.cuts, row, lane)
    and @to == cut_before(strip.cuts, row + 1, lane)
}

// The slots of each cell in a group. `base` is the first place of the first strip.
pub spec data Plan {
  first_cell: Size,
  first_strip: Size,
  last_strip: Size,
  base: Size,
  slots: List<List<Slot>>,
}

pub spec fn Plan.slots_of(self, lane: Int) -> [Slot] {
  if 0 <= lane < @slots.size { @slots[lane] } else { [] }
}

pub spec fn Plan.answer(self, query: Query) -> Int {
  @slots_of(query.cell - @first_cell).sum(slot => slot.share(query.amounts))
}

pub spec fn Plan.fits(self, run: Run) -> Bool {
  @slots.size == lanes
    and @first_strip <= @last_strip < run.strips.size
    and @base == run.strips[@first_strip].first_row * lanes
    and every slots in @slots {
      every slot in slots {
        @first_strip <= slot.strip <= @last_strip and slot.is_in(run)
      }
    }
}

// What the table has in a lane's slots.
pub spec fn Plan.read(self, table: [Int], lane: Int) -> Int {
  @slots_of(lane).sum(slot => table.get(slot.place) else 0)
}

// Whether `own` begins with the amounts of the run's source cells.
pub spec fn Run.has_amounts(self, own: [Int], amounts: [Int]) -> Bool {
  @strips.size * lanes <= own.size
    and every i in 0..@strips.size * lanes { own[i] == amount_at(amounts, @first_source + i) }
}

pub proof fn split_plans_are_read(plan: Plan, run: Run, table: [Int], own: [Int], query: Query) {
  require plan.fits(run), run.has_amounts(own, query.amounts)
  require every number in plan.first_strip..plan.last_strip + 1 {
    has_shares(table, run.strips[number], number, own)
  }

  claim plan.read(table, query.cell - plan.first_cell) == plan.answer(query)

  prove every slot in plan.slots_of(query.cell - plan.first_cell) {
    (table.get(slot.place) else 0) == slot.share(query.amounts)
  }
}

pub proof fn dry_plans_give_nothing(plan: Plan, run: Run, own: [Int], query: Query) {
  require plan.fits(run), run.has_amounts(own, query.amounts)
  require every i in plan.first_strip * lanes..(plan.last_strip + 1) * lanes { own[i] == 0 }
  claim plan.answer(query) == 0
}

// What's unmapped from one lane of a strip that begins with source cell `first`.
pub spec fn unmapped_from_lane(strip: Strip, first: Int, amounts: [Int], lane: Int) -> Int {
  if not strip.is_unmapped(lane) { return 0 }
  share(amounts, first + lane, cut_before(strip.cuts, strip.cuts.size, lane), whole)
}

pub spec fn unmapped_from_strip(strip: Strip, first: Int, amounts: [Int]) -> Int {
  range_list(0, lanes).sum(lane => unmapped_from_lane(strip, first, amounts, lane))
}

// What's unmapped from some consecutive strips.
pub spec fn unmapped_from_strips(strips: [Strip], first: Int, amounts: [Int]) -> Int {
  decreases strips.size

  last = strips.last() else return 0
  earlier = strips[..strips.size - 1]
  unmapped_from_strips(earlier, first, amounts)
    + unmapped_from_strip(last, first + earlier.size * lanes, amounts)
}

// Whether a strip is dry or has nothing unmapped.
pub spec fn has_nothing_unmapped(strip: Strip, number: Int, own: [Int]) -> Bool {
  strip.unmapped_lanes == 0 or every i in number * lanes..(number + 1) * lanes { own.get(i) == 0 }
}

pub proof fn unmapped_parts_are_counted(
  run: Run,
  counted: StripSet,
  table: [Int],
  own: [Int],
  amounts: [Int],
  count: Int,
) {
  require is_run(run.strips), run.has_amounts(own, amounts), count >= 0
  require every number, strip in run.strips {
    if has_bit32(counted, number) {
      has_shares(table, strip, number, own)
    } else {
      has_nothing_unmapped(strip, number, own)
    }
  }

  decreases count
  claim unmapped_in(table, run.strips, counted, count)
    == unmapped_from_strips(run.strips[..min(count, run.strips.size)], run.first_source, amounts)

  if count > 0 {
    unmapped_parts_are_counted(run, counted, table, own, amounts, count - 1)
  }

  if 0 < count <= run.strips.size {
    strip = run.strips[count - 1]
    first = run.first_source + (count - 1) * lanes

    if has_bit32(counted, count - 1) {
      prove every lane in 0..lanes {
        strip.unmapped_in(table, lane) == unmapped_from_lane(strip, first, amounts, lane)
      }
    } else {
      prove every lane in 0..lanes { unmapped_from_lane(strip, first, amounts, lane) == 0 }
    }
  }
}
