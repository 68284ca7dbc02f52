// Splits a whole number into whole shares that add up to it exactly.
//
// Think of an amount as a ribbon that's cut at some points along its length. Each cut is rounded to
// a whole number, and a share is the distance between two rounded cuts. Whatever one share gains
// by rounding, its neighbor loses, so each can be worked out alone, on any thread.

pub const fraction_bits = 62

// The fraction that stands for 1.
pub const whole = 1 << fraction_bits

pub type Fraction = Int where 0 <= it <= whole

// The part of an amount that lies between two cuts.
pub data Span { from: Fraction, to: Fraction } where from <= to

// A destination cell, and the cut where its share ends. A source cell's overlaps divide it from 0
// up, and each begins where the one before it ends.
pub data Overlap { cell: u32, cut: Fraction }

// That fraction of the amount, to the nearest whole number. A half is rounded away from zero, so
// that evaporation exactly undoes the same amount of rain.
pub spec fn rounded(amount: Int, fraction: Int) -> Int {
  opaque

  claim if amount == 0 or fraction == 0 { result == 0 }
  claim if fraction == whole { result == amount }

  if amount >= 0 {
    (amount * fraction + whole / 2) / whole
  } else {
    -((-amount * fraction + whole / 2) / whole)
  }
}

pub proof fn rounding_keeps_order(amount: Int, from: Int, to: Int) {
  require 0 <= from <= to <= whole

  spec near = rounded(amount, from)
  spec far = rounded(amount, to)

  claim if amount >= 0 { 0 <= near <= far <= amount } else { amount <= far <= near <= 0 }
}

// Works out a cut, for links and unmapped parts. Strips use `portion_by_halves`.
pub fn portion(amount: Int, fraction: Fraction) -> Int {
  claim never panics
  claim result == rounded(amount, fraction)
  claim 2 * (result * whole - amount * fraction).abs() <= whole

  half = whole / 2 - Int(amount < 0)

  // The shift rounds as the rule does. An importer's proof needs this step and the next.
  prove (amount * fraction + half) >> fraction_bits == rounded(amount, fraction)

  // The result is between 0 and the amount, so it fits in an Int.
  proof rounding_keeps_order(amount, 0, fraction)

  // The claims above prove that this never wraps, so it needs no check.
  Int.wrap((i128(amount) * fraction + half) >> fraction_bits)
}

// `portion` for vectors, which can only multiply numbers of 32 bits in full. It's long
// multiplication, with each number in two halves:
//
//     size * fraction = high * coarse * 2^64 + (low * coarse + high * fine) * 2^32 + low * fine
//
// The cut is that plus a half, which is 2^61, without its last 62 bits. The operators wrap only so
// that no check gets in the way of the vectors: the claim shows that nothing is lost.
pub inline fn portion_by_halves(amount: Int, fraction: Fraction) -> Int {
  claim result == portion(amount, fraction)

  // The size is cut with a half going up, so with its sign back, a half goes away from zero.
  size = u64.wrap(if amount < 0 { 0 -% amount } else { amount })
  (low, high) = (size & 0xffff_ffff, size >> 32)
  (fine, coarse) = (u64(fraction) & 0xffff_ffff, u64(fraction) >> 32)

  // This is all but the first term, in units of 2^32, so the half is 2^29. Nothing is added to the
  // bits that are dropped, so they can't carry. It fits, as high <= 2^31 and coarse <= 2^30.
  middle = ((low * fine) >> 32) +% low * coarse +% high * fine +% (1 << 29)

  // Dropping 62 bits turns units of 2^64 into fours, and takes 30 bits off units of 2^32.
  cut = Int.wrap(((high * coarse) <<% 2) +% (middle >> 30))
  if amount < 0 { 0 -% cut } else { cut }
}

pub fn Span.share_of(self, amount: Int) -> Int {
  claim never panics
  claim result == rounded(amount, @to) - rounded(amount, @from)

  // A share has the amount's sign, and is no larger than the amount.
  claim if amount >= 0 { 0 <= result <= amount } else { amount <= result <= 0 }

  // It's less than one unit from its exact value.
  claim (result * whole - amount * (@to - @from)).abs() < whole

  portion(amount, @to) - portion(amount, @from)
}

pub proof fn opposite_amounts_cancel(span: Span, amount: Int) {
  require amount > Int.min_value()
  claim span.share_of(amount) + span.share_of(-amount) == 0
}

// A stored fraction that's no less than the true one, part / total, and at most 10^-14 more, cuts
// an amount of up to 10^12 as the true one would: to the nearest unit, with a half going up. Only a
// cut that's within a hundredth below a half may differ. The lemma above covers negative amounts.
pub proof fn a_slight_excess_keeps_halves(
  amount: Int,
  fraction: Fraction,
  part: i128,
  total: i128,
) {
  require 0 <= amount <= 1_000_000_000_000, total > 0

  spec excess = fraction * total - part * whole
  spec error = portion(amount, fraction) * total - amount * part

  claim if 0 <= excess * 100_000_000_000_000 <= whole * total {
    -50 * total < 100 * error <= 51 * total
  }

  // The error has two parts: up to a half from rounding, and up to a hundredth from the excess.
  spec rounding = portion(amount, fraction) * whole - amount * fraction
  prove error * whole == rounding * total + amount * excess
  prove -whole * total < 2 * rounding * total <= whole * total
}
