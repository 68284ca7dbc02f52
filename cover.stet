// Works out one destination cell's mean and coverage, from the source cells that cover it.
import ./clip { Places, quotient }

pub const full_coverage = 1_000_000

// A part of a cell's area, in millionths.
pub type Coverage = Int where 0 <= it <= full_coverage

// A cell's mean, if it has one, and how much of the cell the counting source cells cover.
pub data Mean { value: Int?, coverage: Int }

// A value for each source cell, and perhaps a mark for each that says whether it's missing.
pub data Field { values: [Int], missing: [Bool]? }

pub fn Field.is_missing(self, cell: Int) -> Bool { @missing is some(marks) and marks[cell] }

// A weight is a shared area, in millionths of the destination cell, to this many binary places. So
// a whole cell weighs less than 2^93, and the total for 2^32 source cells is less than 2^126.
const weight_places = 73

// What a source cell shares with a destination cell. Its weight is in two fields, since with an
// i128 it would take twice the memory.
pub data Patch { step: u32, high: u32, low: u64 }

pub fn Patch.weight(self) -> i128 { (i128(@high) << 64) + @low }

// Weighs an area that's in units of 2^-places, against the destination cell's own. It rounds up, so
// the thinnest overlap has a weight, and a coverage that should be on a half reaches that half.
pub fn Patch.new(step: u32, area: i128, places: Places, own_area: u64) -> Patch {
  // This moves just enough of the places to the divisor for the quotient to fit in 64 bits.
  shift = own_area.leading_zeros()
  extra = weight_places - (places - shift)
  ratio = quotient(area * full_coverage, own_area << shift, extra)
  weight = (i128(ratio.units) << extra) + ratio.fraction + Int(ratio.is_rounded)
  Patch { step, high: u32(weight >> 64), low: u64.wrap(weight) }
}

// The source cells that overlap a destination cell. Each one's number is `first` plus its step.
pub data Cover { first: u32, patches: [Patch] }

pub fn Cover.source_of(self, patch: Patch) -> Int { Int(@first) + patch.step }

pub inline fn Cover.mean(self, field: Field, least_coverage: Coverage) -> Mean {
  var total: i128 = 0, least = Int.max_value(), greatest = Int.min_value()
  for patch in @patches {
    if field.is_missing(@source_of(patch)) { continue }
    value = field.values[@source_of(patch)]
    (least, greatest) = (min(least, value), max(greatest, value))
    total += patch.weight()
  }

  coverage = min(Int((total + (1 << (weight_places - 1))) >> weight_places), full_coverage)
  if total == 0 or coverage < least_coverage { return Mean { value: none, coverage } }

  (rise, rest) = @mean_rise(field, least, u64(i128(greatest) - least).bit_width(), total)
  Mean { value: nearest(Int(least + rise), rest, total), coverage }
}

// Returns how far the mean is above the least value, as a quotient and a remainder of the total
// weight. Each value's own rise has at most `bits` bits.
//
// The weighted sum can have 190 bits, so this is a long division. It takes as many bits of each
// rise at a time as there's room for, which is at least 33 unless source cells overlap.
inline fn Cover.mean_rise(self, field: Field, least: Int, bits: Int, total: i128) -> (i128, i128) {
  room = 62 - u64(total >> 64).bit_width()
  var rise: i128 = 0, rest: i128 = 0, left = bits
  while left > 0 {
    taken = min(left, room)
    left -= taken
    rest <<= taken
    for patch in @patches {
      if field.is_missing(@source_of(patch)) { continue }
      own_rise = u64(i128(field.values[@source_of(patch)]) - least)
      rest += patch.weight() * ((own_rise >> left) & ((1 << taken) - 1))
    }

    (rise, rest) = ((rise << taken) + rest / total, rest % total)
  }

  (rise, rest)
}

// Rounds `floor + rest / total` to the nearest whole number, and a half away from zero. The weights
// were rounded, so a mean that's truly on a half may have fallen just short of it. Anything within
// 1/256 of a half is therefore taken to be on it.
fn nearest(floor: Int, rest: i128, total: i128) -> Int {
  slack = total >> 7
  floor + Int(if floor >= 0 { 2 * rest >= total - slack } else { 2 * rest > total + slack })
}
