// Works out one destination cell's mean and coverage, from the source cells that cover it.
part proofs/cover

import ./clip { Places, divide, quotient }

pub const full_coverage = 1_000_000

// A part of a cell's area, in millionths.
pub type Coverage = Int where 0 <= it <= full_coverage

// A cell's mean, if it has one, and how much of the cell the counting source cells cover.
pub data Mean { value: Int?, coverage: Int }

// A value for each source cell, and perhaps a mark for each that says whether it's missing.
pub data Field { values: [Int], missing: [Bool]? }

fn Field.is_missing(self, cell: Int) -> Bool { @missing is some(marks) and marks[cell] }

// A source cell's value, unless it's marked as missing.
pub spec fn Field.at(self, cell: Int) -> Int? {
  if @missing is some(marks) and marks.get(cell) == true { none } else { @values.get(cell) }
}

// A weight is a shared area, in millionths of the destination cell, to this many binary places. So
// a whole cell weighs less than 2^93, and the total for 2^32 source cells is less than 2^125.
const weight_places = 73

// What a source cell shares with a destination cell. Its weight is in two fields, since with an
// i128 it would take twice the memory.
pub type Patch { pub readonly step: u32, high: u32, pub readonly low: u64 }
  claim @high > 0 or @low > 0

pub fn Patch.weight(self) -> i128 { (i128(@high) << 64) + @low }

// Weighs an area that's in units of 2^-places, against the destination cell's own. It rounds up, so
// the thinnest overlap has a weight, and a coverage that should be on a half reaches that half.
internal fn Patch.new(step: u32, area: i128, places: Places, own_area: u64) -> Patch {
  proved require area > 0
  claim result.step == step

  // This moves just enough of the places to the divisor for the quotient to fit in 64 bits.
  shift = own_area.leading_zeros()
  extra = weight_places - (places - shift)
  ratio = quotient(area * full_coverage, own_area << shift, extra)
  weight = (i128(ratio.units) << extra) + ratio.fraction + Int(ratio.is_rounded)
  Patch { step, high: u32(weight >> 64), low: u64.wrap(weight) }
}

// The source cells that overlap a destination cell. Each one's number is `first` plus its step.
pub data Cover { first: u32, patches: [Patch] }

pub fn Cover.source_of(self, patch: Patch) -> Int { Int(@first) + patch.step }

// The total weight of the source cells that count.
pub spec fn Cover.total(self, field: Field) -> Int {
  @patches.sum(patch => if field.at(@source_of(patch)) is none { 0 } else { patch.weight() })
}

pub spec fn Cover.weighted_sum(self, field: Field) -> Int {
  @patches.sum(patch => patch.weight() * (field.at(@source_of(patch)) else 0))
}

// Whether this is the mean and the coverage that the rules give, from the stored weights.
pub spec fn Cover.gives(self, mean: Mean, field: Field, least_coverage: Int) -> Bool {
  (total, millionth) = (@total(field), 1 << weight_places)
  mean.coverage == min((total + millionth / 2) / millionth, 1_000_000)
    and (mean.value is none) == (total == 0 or mean.coverage < least_coverage)
    and if mean.value is some(value) { rounds_to(@weighted_sum(field), total, value) }
}

// Whether `value` is the nearest whole number to sum / total, where anything within 1/256 of a half
// goes away from zero.
pub spec fn rounds_to(sum: Int, total: Int, value: Int) -> Bool {
  outward = if sum >= 0 { value * total - sum } else { sum - value * total }
  -127 * total < 256 * outward <= 129 * total
}

// Whether some value that counts is no more than this one, and some is no less.
pub spec fn Cover.spans(self, mean: Int, field: Field) -> Bool {
  (any patch in @patches { field.at(@source_of(patch)) is some(value) and value <= mean })
    and any patch in @patches { field.at(@source_of(patch)) is some(value) and value >= mean }
}

pub inline fn Cover.mean(self, field: Field, least_coverage: Coverage) -> Mean {
  claim @gives(result, field, least_coverage)

  (sum, total) = @add_up(field)
  coverage = coverage_of(total)
  if total == 0 or coverage < least_coverage { return Mean { value: none, coverage } }

  (floor, rest) = sum.over(total)
  Mean { value: nearest(Int(floor), rest, total), coverage }
}

inline fn Cover.add_up(self, field: Field) -> (WideSum, i128) {
  claim result.0.value() == @weighted_sum(field), result.1 == @total(field), result.1 >= 0

  var sum = WideSum {}, total: i128 = 0
  for i, patch in @patches {
    invariant total == Cover { ..self, patches: @patches[..i] }.total(field)
    invariant sum.value() == Cover { ..self, patches: @patches[..i] }.weighted_sum(field)

    source = @source_of(patch)
    if field.is_missing(source) { continue }
    total += patch.weight()
    sum.add(patch, field.values[source])
  }

  (sum, total)
}

// Rounds a total weight to the nearest millionth, and stops at the whole cell.
fn coverage_of(total: i128) -> Coverage {
  proved require total >= 0
  claim result == min((total + (1 << (weight_places - 1))) / (1 << weight_places), 1_000_000)

  halves = Int(total >> 64) >> (weight_places - 65)
  min((halves + 1) / 2, full_coverage)
}

// A sum of values times their weights, which can have 190 bits. It's `upper` * 2^64 + `lower`.
data WideSum { upper: i128 = 0, lower: i128 = 0 }

spec fn WideSum.value(self) -> Int { (@upper << 64) + @lower }

inline fn WideSum.add(edit self, patch: Patch, value: Int) {
  claim @value() == (old self).value() + patch.weight() * value

  product = i128(patch.low) * value
  @upper += i128(patch.high) * value + (product >> 64)
  @lower += u64.wrap(product)
}

// Divides by the total weight, and returns the quotient rounded down and the remainder.
fn WideSum.over(self, total: i128) -> (i128, i128) {
  require total > 0
  claim result.0 * total + result.1 == @value(), 0 <= result.1 < total

  // The total's top 63 bits give a guess that's at most 2 off, and usually right.
  dropped = u64(total >> 63).bit_width()
  top = (@upper << (64 - dropped)) + (@lower >> dropped)
  (guess, top_rest) = divide_down(top, u64(total >> dropped))

  // Putting the dropped bits back gives its exact remainder, which says how to correct it.
  (low_total, low) = (low_bits(total, dropped), low_bits(@lower, dropped))
  rest = (i128(top_rest) << dropped) + low - guess * low_total
  prove @value() == (top << dropped) + low
  if 0 <= rest < total { return (guess, rest) }

  // An even field below zero comes here for every cell, so it's spared the slow division.
  if rest == total { return (guess + 1, 0) }
  (guess + rest.floor_div(total), rest.floor_mod(total))
}

// `divide` for a dividend of either sign. It rounds the quotient down.
inline fn divide_down(dividend: i128, divisor: u64) -> (i128, u64) {
  claim result.0 * divisor + result.1 == dividend

  (size, rest) = divide(if dividend < 0 { -1 - dividend } else { dividend }, divisor)
  if dividend < 0 { (-1 - i128(size), divisor - 1 - rest) } else { (i128(size), rest) }
}

inline fn low_bits(n: i128, count: Int) -> Int {
  require 0 <= count < 63
  claim n == ((n >> count) << count) + result

  Int(u64.wrap(n) & ((1 << count) - 1))
}

// Rounds `floor + rest / total` to the nearest whole number, and a half away from zero. The weights
// were rounded, so a mean that's truly on a half may have fallen just short of it. Anything within
// 1/256 of a half is therefore taken to be on it.
fn nearest(floor: Int, rest: i128, total: i128) -> Int {
  proved require 0 <= rest < total
  claim rounds_to(floor * total + rest, total, result)

  (past_half, slack) = (rest - (total - rest), total >> 7)
  floor + Int(if floor >= 0 { past_half >= -slack } else { past_half > slack })
}
