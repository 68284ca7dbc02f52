// Says which shares a gather is meant to pick up. Only proofs use this, so it takes no memory.
import ./ledger { Query, share }
import ./strips { Strip, cut_before, lanes }

// A run's strips, and the source cell that the first begins with.
pub data Run { first_source: Int, strips: List<Strip> }

// A place in a run's table, the strip that it belongs to, and the share that it's there for.
pub data Slot { place: Int, strip: Int, source: Int, from: Int, to: Int }

pub spec fn Slot.share(self, amounts: [Int]) -> Int { share(amounts, @source, @from, @to) }

// Whether splitting the run puts that share in that place.
pub spec fn Slot.is_in(self, run: Run) -> Bool {
  if not 0 <= @strip < run.strips.size { return false }
  strip = run.strips[@strip]
  (row, lane) = (@place / lanes - strip.first_row, @place % lanes)
  @place >= 0
    and 0 <= row <= strip.cut_count
    and @source == run.first_source + @strip * lanes + lane
    and @from == cut_before(strip.cuts, row, lane)
    and @to == cut_before(strip.cuts, row + 1, lane)
}

// The slots of each cell in a group. `base` is the first place of the first strip.
pub data Plan {
  first_cell: Size,
  first_strip: Size,
  last_strip: Size,
  base: Size,
  slots: List<List<Slot>>,
}

pub spec fn Plan.slots_of(self, lane: Int) -> [Slot] {
  if 0 <= lane < @slots.size { @slots[lane] } else { [] }
}

pub spec fn Plan.answer(self, query: Query) -> Int {
  @slots_of(query.cell - @first_cell).sum(slot => slot.share(query.amounts))
}

pub spec fn Plan.fits(self, run: Run) -> Bool {
  @slots.size == lanes
    and @first_strip <= @last_strip < run.strips.size
    and @base == run.strips[@first_strip].first_row * lanes
    and every slots in @slots {
      every slot in slots {
        @first_strip <= slot.strip <= @last_strip and slot.is_in(run)
      }
    }
}

// What the table has in a lane's slots.
pub spec fn Plan.read(self, table: [Int], lane: Int) -> Int {
  @slots_of(lane).sum(slot => table.get(slot.place) else 0)
}
