// Works out one destination cell's mean and coverage, from the source cells that cover it.
import ./clip { Places, divide, quotient }

pub const full_coverage = 1_000_000

// A part of a cell's area, in millionths.
pub type Coverage = Int where 0 <= it <= full_coverage

// A cell's mean, if it has one, and how much of the cell the counting source cells cover.
pub data Mean { value: Int?, coverage: Int }

// A value for each source cell, and perhaps a mark for each that says whether it's missing.
pub data Field { values: [Int], missing: [Bool]? }

pub fn Field.is_missing(self, cell: Int) -> Bool { @missing is some(marks) and marks[cell] }

// A weight is a shared area, in millionths of the destination cell, to this many binary places. So
// a whole cell weighs less than 2^93, and the total for 2^32 source cells is less than 2^126.
const weight_places = 73

// What a source cell shares with a destination cell. Its weight is in two fields, since with an
// i128 it would take twice the memory.
pub data Patch { step: u32, high: u32, low: u64 }

pub fn Patch.weight(self) -> i128 { (i128(@high) << 64) + @low }

// Weighs an area that's in units of 2^-places, against the destination cell's own. It rounds up, so
// the thinnest overlap has a weight, and a coverage that should be on a half reaches that half.
pub fn Patch.new(step: u32, area: i128, places: Places, own_area: u64) -> Patch {
  // This moves just enough of the places to the divisor for the quotient to fit in 64 bits.
  shift = own_area.leading_zeros()
  extra = weight_places - (places - shift)
  ratio = quotient(area * full_coverage, own_area << shift, extra)
  weight = (i128(ratio.units) << extra) + ratio.fraction + Int(ratio.is_rounded)
  Patch { step, high: u32(weight >> 64), low: u64.wrap(weight) }
}

// The source cells that overlap a destination cell. Each one's number is `first` plus its step.
pub data Cover { first: u32, patches: [Patch] }

pub fn Cover.source_of(self, patch: Patch) -> Int { Int(@first) + patch.step }

pub inline fn Cover.mean(self, field: Field, least_coverage: Coverage) -> Mean {
  var total: i128 = 0, sum = WideSum {}
  for patch in @patches {
    source = @source_of(patch)
    if field.is_missing(source) { continue }
    total += patch.weight()
    sum.add(patch, field.values[source])
  }

  coverage = min(Int((total + (1 << (weight_places - 1))) >> weight_places), full_coverage)
  if total == 0 or coverage < least_coverage { return Mean { value: none, coverage } }

  (floor, rest) = sum.over(total)
  Mean { value: nearest(Int(floor), rest, total), coverage }
}

// A sum of values times their weights, which can have 190 bits. It's `upper` * 2^64 + `lower`.
data WideSum { upper: i128 = 0, lower: i128 = 0 }

inline fn WideSum.add(edit self, patch: Patch, value: Int) {
  product = i128(patch.low) * value
  @upper += i128(patch.high) * value + (product >> 64)
  @lower += u64.wrap(product)
}

// Divides by the total weight, and returns the quotient rounded down and the remainder.
inline fn WideSum.over(self, total: i128) -> (i128, i128) {
  // The total's top 63 bits give a quotient that's at most 2 off, and nearly always right.
  dropped = u64(total >> 63).bit_width()
  (top_total, top) = (total >> dropped, (@upper << (64 - dropped)) + (@lower >> dropped))
  size = i128(divide(if top < 0 { -1 - top } else { top }, u64(top_total)).0)
  var floor = if top < 0 { -1 - size } else { size }

  // So the remainder fits in an i128, even though the products wrap.
  var rest = (@upper <<% 64) +% @lower -% floor *% total
  while rest < 0 { (floor, rest) = (floor - 1, rest + total) }
  while rest >= total { (floor, rest) = (floor + 1, rest - total) }
  (floor, rest)
}

// Rounds `floor + rest / total` to the nearest whole number, and a half away from zero. The weights
// were rounded, so a mean that's truly on a half may have fallen just short of it. Anything within
// 1/256 of a half is therefore taken to be on it.
fn nearest(floor: Int, rest: i128, total: i128) -> Int {
  (past_half, slack) = (rest - (total - rest), total >> 7)
  floor + Int(if floor >= 0 { past_half >= -slack } else { past_half > slack })
}
