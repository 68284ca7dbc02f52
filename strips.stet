// Splits the amounts of eight source cells at once, one in each lane of a vector.
//
// Eight cells with consecutive numbers are a strip, and up to 32 consecutive strips are a run. A
// run's shares go in a table that fits in a core's fastest cache, to be gathered from there.
import masks
import cpu/simd512
import ./shares { Fraction, portion_by_halves }

pub const lanes = 8

// A set of a run's strips has a bit for each.
pub const max_strips = 32
pub type StripSet = u32
pub type StripNumber = u8 where it < max_strips

// The first, second or a later cut of each cell in a strip. A cell with no more cuts repeats its
// last, which makes shares of 0.
pub type Cuts = [Fraction; lanes]

// A strip has a row of shares for each row of cuts, and one more for the rest of each amount. That
// rest is unmapped in the lanes that have a bit in `unmapped_lanes`.
pub data Strip { first_cuts: u32, cut_count: u8, unmapped_lanes: u8, first_row: u8 }

pub fn Strip.rest_row(self) -> Int { Int(@first_row) + @cut_count }

// A run's shares go in the first half of the table, and the second half is always 0.
pub const max_rows = 256
pub const max_shares = max_rows * lanes
pub const table_size = 2 * max_shares
pub type ShareTable = [Int; table_size]

// Returns the strips that have an amount other than 0.
pub simd fn nonzero_strips(amounts: [Int]) -> StripSet {
  require amounts.size <= max_strips * lanes

  simd512.enable()
  var found: u32 = 0
  for strip in 0..amounts.size / lanes {
    row = amounts.chunk(strip, lanes)
    var nonzero: u8 = 0
    for k in 0..lanes {
      nonzero |= if row[k] != 0 { u8(1) << k } else { 0 }
    }

    found |= u32(nonzero != 0) << strip
  }

  found
}

// How many rows of cuts ahead to ask for memory.
const rows_ahead = 64

// Writes the shares of some of a run's strips in the table.
pub simd fn split(
  strips: [Strip],
  chosen: StripSet,
  cuts: [Cuts],
  amounts: [Int],
  edit table: ShareTable,
) {
  simd512.enable()
  var left = u64(chosen)
  while left != 0 {
    number = masks.first_set_bit(left)
    left = masks.clear_first_set_bit(left)
    strip = strips[number]
    amounts.prefetch((number + max_strips) * lanes)  // This is for the next run.
    own_amounts = amounts.chunk(number, lanes)
    own_cuts = cuts[strip.first_cuts..Int(strip.first_cuts) + strip.cut_count]
    edit shares = table[Int(strip.first_row) * lanes..(strip.rest_row() + 1) * lanes]
    split_exactly(own_cuts, own_amounts, edit shares)
  }
}

// No cut is further from 0 than its amount, or on the other side, so these differences never wrap.
inline fn split_exactly(cuts: [Cuts], amounts: [Int], edit shares: [Int]) {
  require amounts.size == lanes, shares.size == (cuts.size + 1) * lanes

  var own = [0; lanes], given = [0; lanes]
  for k in 0..lanes { own[k] = amounts[k] }
  for row, fractions in cuts {
    fractions.prefetch(rows_ahead * lanes)
    var cut = [0; lanes]
    for k in 0..lanes { cut[k] = portion_by_halves(own[k], fractions[k]) }
    for k in 0..lanes { shares[row * lanes + k] = cut[k] -% given[k] }
    given = cut
  }

  for k in 0..lanes { shares[cuts.size * lanes + k] = own[k] -% given[k] }
}

// Adds up what's unmapped from some strips whose shares are in the table.
pub simd fn unmapped_total(strips: [Strip], chosen: StripSet, table: ShareTable) -> i128 {
  simd512.enable()

  // The halves of each share are added apart, so that 32 of them can't overflow.
  var lows = [0; lanes], highs = [0; lanes], left = u64(chosen)
  while left != 0 {
    strip = strips[masks.first_set_bit(left)]
    left = masks.clear_first_set_bit(left)
    rest = table.chunk(strip.rest_row(), lanes)
    for k in 0..lanes {
      share = if (Int(strip.unmapped_lanes) & (1 << k)) != 0 { rest[k] } else { 0 }
      lows[k] = lows[k] +% (share & 0xffff_ffff)
      highs[k] = highs[k] +% (share >> 32)
    }
  }

  (i128(highs.sum()) << 32) + lows.sum()
}
