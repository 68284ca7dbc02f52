// Splits the amounts of eight source cells at once, one in each lane of a vector.
//
// Eight cells with consecutive numbers are a strip, and up to 32 consecutive strips are a run. A
// run's shares go in a table that fits in a core's fastest cache, to be gathered from there.
import masks
import cpu/simd512
import ./shares { Fraction, portion_by_halves, rounded, rounding_keeps_order, whole }

pub const lanes = 8

// A set of a run's strips has a bit for each.
pub const max_strips = 32
pub type StripSet = u32
pub type StripNumber = u8 where it < max_strips

// The first, second or a later cut of each cell in a strip. A cell with no more cuts repeats its
// last, which makes shares of 0.
pub type Cuts = [Fraction; lanes]

// A strip has a row of shares for each row of cuts, and one more for the rest of each amount. That
// rest is unmapped in the lanes that have a bit in `unmapped_lanes`.
pub data Strip {
  first_cuts: u32,
  cut_count: u8,
  unmapped_lanes: u8,
  first_row: u8,
  // What `first_cuts` leads to, so that proofs needn't look in the batch's growing list.
  cuts: ProofOnly<List<Cuts>>,
}

pub fn Strip.rest_row(self) -> Int { Int(@first_row) + @cut_count }

// Where a lane's share in this row begins.
pub spec fn cut_before(cuts: [Cuts], row: Int, lane: Int) -> Int {
  if row > cuts.size { return whole }
  if row > 0 and 0 <= lane < lanes { cuts[row - 1][lane] } else { 0 }
}

pub spec fn share_in(cuts: [Cuts], row: Int, lane: Int, amount: Int) -> Int {
  rounded(amount, cut_before(cuts, row + 1, lane)) - rounded(amount, cut_before(cuts, row, lane))
}

pub spec fn has_lanes_in_order(cuts: [Cuts]) -> Bool {
  every row in 1..cuts.size {
    every lane in 0..lanes { cuts[row - 1][lane] <= cuts[row][lane] }
  }
}

pub spec fn Strip.is_stored_in(self, cuts: [Cuts]) -> Bool {
  @first_cuts + @cut_count <= cuts.size
    and cuts[@first_cuts..@first_cuts + @cut_count] == @cuts
    and has_lanes_in_order(@cuts)
}

// A run's shares go in the first half of the table, and the second half is always 0.
pub const max_rows = 256
pub const max_shares = max_rows * lanes
pub const table_size = 2 * max_shares
pub type ShareTable = [Int; table_size]

pub spec fn ends_in_zeros(table: [Int]) -> Bool {
  every place in max_shares..table.size { table[place] == 0 }
}

// Whether each strip has rows of its own, in the first half of the table.
pub spec fn is_run(strips: [Strip]) -> Bool {
  strips.size <= max_strips
    and (every strip in strips {
      strip.rest_row() < max_rows and strip.cuts.size == strip.cut_count
    })
    and every later in 0..strips.size {
      every earlier in 0..later { strips[earlier].rest_row() < strips[later].first_row }
    }
}

// Whether the table has the shares of strip `number`, given the amounts of its run.
pub spec fn has_shares(table: [Int], strip: Strip, number: Int, amounts: [Int]) -> Bool {
  0 <= number < amounts.size / lanes
    and (strip.rest_row() + 1) * lanes <= table.size
    and every place in strip.first_row * lanes..(strip.rest_row() + 1) * lanes {
      amount = amounts[number * lanes + place % lanes]
      table[place] == share_in(strip.cuts, place / lanes - strip.first_row, place % lanes, amount)
    }
}

// Returns the strips that have an amount other than 0.
pub simd fn nonzero_strips(amounts: [Int]) -> StripSet {
  require amounts.size <= max_strips * lanes
  claim every i in 0..amounts.size / lanes * lanes {
    amounts[i] == 0 or has_bit32(result, i / lanes)
  }

  claim every strip in amounts.size / lanes..max_strips { not has_bit32(result, strip) }

  simd512.enable()
  var found: u32 = 0
  for strip in 0..amounts.size / lanes {
    row = amounts.chunk(strip, lanes)
    var nonzero: u8 = 0
    for k in 0..lanes {
      nonzero |= if row[k] != 0 { u8(1) << k } else { 0 }
    }

    found |= u32(nonzero != 0) << strip
  }

  found
}

// How many rows of cuts ahead to ask for memory.
const rows_ahead = 64

// Writes the shares of some of a run's strips in the table.
internal simd fn split(
  strips: [Strip],
  chosen: StripSet,
  cuts: [Cuts],
  amounts: [Int],
  edit table: ShareTable,
) {
  proved require is_run(strips), ends_in_zeros(table)
  proved require every strip in strips { strip.is_stored_in(cuts) }
  claim ends_in_zeros(table)
  claim every number, strip in strips {
    if has_bit32(chosen, number) { has_shares(table, strip, number, amounts) }
  }

  simd512.enable()
  var left = u64(chosen)
  while left != 0 {
    invariant every done, strip in strips {
      if has_bit32(chosen, done) and not has_bit(left, done) {
        has_shares(table, strip, done, amounts)
      }
    }

    number = masks.first_set_bit(left)
    left = masks.clear_first_set_bit(left)
    strip = strips[number]
    amounts.prefetch((number + max_strips) * lanes)  // This is for the next run.
    own_amounts = amounts.chunk(number, lanes)
    own_cuts = cuts[strip.first_cuts..Int(strip.first_cuts) + strip.cut_count]
    edit shares = table[Int(strip.first_row) * lanes..(strip.rest_row() + 1) * lanes]
    split_strip(own_cuts, own_amounts, edit shares)
  }
}

// Writes one strip's rows of shares. No cut is further from 0 than the next, or on the other side,
// so their differences never wrap.
inline fn split_strip(cuts: [Cuts], amounts: [Int], edit shares: [Int]) {
  require amounts.size == lanes, shares.size == (cuts.size + 1) * lanes
  proved require has_lanes_in_order(cuts)
  claim every at, share in shares {
    share == share_in(cuts, at / lanes, at % lanes, amounts[at % lanes])
  }

  var own = [0; lanes], given = [0; lanes]
  for k in 0..lanes { own[k] = amounts[k] }
  for row, fractions in cuts {
    invariant every k in 0..lanes { given[k] == rounded(amounts[k], cut_before(cuts, row, k)) }
    invariant every at in 0..row * lanes {
      shares[at] == share_in(cuts, at / lanes, at % lanes, amounts[at % lanes])
    }

    fractions.prefetch(rows_ahead * lanes)
    var cut = [0; lanes]
    for k in 0..lanes { cut[k] = portion_by_halves(own[k], fractions[k]) }
    prove every k in 0..lanes { cut[k] -% given[k] == share_in(cuts, row, k, amounts[k]) } by {
      rounding_keeps_order(amounts[k], cut_before(cuts, row, k), fractions[k])
    }

    for k in 0..lanes { shares[row * lanes + k] = cut[k] -% given[k] }
    given = cut
  }

  prove every k in 0..lanes {
    own[k] -% given[k] == share_in(cuts, cuts.size, k, amounts[k])
  } by {
    rounding_keeps_order(amounts[k], cut_before(cuts, cuts.size, k), whole)
  }

  for k in 0..lanes { shares[cuts.size * lanes + k] = own[k] -% given[k] }
}

pub spec fn Strip.is_unmapped(self, lane: Int) -> Bool { has_bit(@unmapped_lanes, lane) }

// Where the unmapped part begins, for cell i of some consecutive strips.
pub spec fn unmapped_start(strips: [Strip], i: Int) -> Int {
  if not 0 <= i < strips.size * lanes { return whole }
  (strip, lane) = (strips[i / lanes], i % lanes)
  if strip.is_unmapped(lane) { cut_before(strip.cuts, strip.cuts.size, lane) } else { whole }
}

// What the table has for the unmapped part of one lane.
pub spec fn Strip.unmapped_in(self, table: [Int], lane: Int) -> Int {
  if @is_unmapped(lane) { table.get(@rest_row() * lanes + lane) else 0 } else { 0 }
}

pub spec fn Strip.all_unmapped_in(self, table: [Int]) -> Int {
  range_list(0, lanes).sum(lane => @unmapped_in(table, lane))
}

// What the table has as unmapped for those of the first `count` strips that are chosen.
pub spec fn unmapped_in(table: [Int], strips: [Strip], chosen: StripSet, count: Int) -> Int {
  decreases count

  if count <= 0 { return 0 }
  is_chosen = count <= strips.size and has_bit32(chosen, count - 1)
  own = if is_chosen { strips[count - 1].all_unmapped_in(table) } else { 0 }
  unmapped_in(table, strips, chosen, count - 1) + own
}

// Adds up what's unmapped from some strips whose shares are in the table.
pub simd fn unmapped_total(strips: [Strip], chosen: StripSet, table: ShareTable) -> i128 {
  claim result == unmapped_in(table, strips, chosen, max_strips)

  simd512.enable()
  var sums = Halves {}, left = u64(chosen)
  spec var done = 0
  while left != 0 {
    invariant 0 <= done <= max_strips and sums.has_at_most(done)
    invariant every i in 0..64 { has_bit(left, i) == (i >= done and has_bit32(chosen, i)) }
    invariant sums.total() == unmapped_in(table, strips, chosen, done)

    number = masks.first_set_bit(left)
    left = masks.clear_first_set_bit(left)
    prove every i in done..number + 1 {
      unmapped_in(table, strips, chosen, i) == unmapped_in(table, strips, chosen, done)
    }

    sums.add_unmapped(strips[number], table, proof_only(done))
    spec done = number + 1
  }

  prove every i in done..max_strips + 1 {
    unmapped_in(table, strips, chosen, i) == unmapped_in(table, strips, chosen, done)
  }

  (i128(sums.highs.sum()) << 32) + sums.lows.sum()
}

// The halves of each share are added apart, so that 32 of them can't overflow.
data Halves { lows: [Int; lanes] = [0; lanes], highs: [Int; lanes] = [0; lanes] }

spec fn Halves.total(self) -> Int { (@highs.sum() << 32) + @lows.sum() }

spec fn Halves.has_at_most(self, shares: Int) -> Bool {
  every k in 0..lanes {
    0 <= @lows[k] <= shares << 32 and -(shares << 31) <= @highs[k] <= shares << 31
  }
}

inline fn Halves.add_unmapped(edit self, strip: Strip, table: ShareTable, count: ProofOnly<Int>) {
  proved require count < max_strips, @has_at_most(count)
  claim @has_at_most(count + 1)
  claim @total() == (old self).total() + strip.all_unmapped_in(table)

  rest = table.chunk(strip.rest_row(), lanes)
  for k in 0..lanes {
    invariant @total()
      == (old self).total() + range_list(0, k).sum(lane => strip.unmapped_in(table, lane))

    share = if (Int(strip.unmapped_lanes) & (1 << k)) != 0 { rest[k] } else { 0 }
    prove share == strip.unmapped_in(table, k)
    @lows[k] = @lows[k] +% (share & 0xffff_ffff)
    @highs[k] = @highs[k] +% (share >> 32)
  }
}
