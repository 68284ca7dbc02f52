import big { Integer }
import random
import ./model { Ratio }

// Returns the patches of a cell with this area, which shares each of `areas` with one source cell.
fn patches_of(own_area: u64, areas: [Int]) -> List<Patch> {
  places = 94 - own_area.bit_width()
  List.filled_by(areas.size, i => Patch(u32(i), i128(areas[i]) << places, places, own_area))
}

fn mean_of(own_area: u64, areas: [Int], values: [Int], missing: [Bool]? = none) -> Mean {
  Cover { first: 0, patches: patches_of(own_area, areas) }.mean(Field { values, missing }, 0)
}

test "a mean on a half goes away from zero, though sixths aren't exact in binary" {
  (first, second, mean) = each((3, 0, 1), (0, 3, 3), (2, -1, -1), (999_999_997, -200_000_000, -1))
  expect mean_of(6, [1, 5], [first, second]).value == mean
  expect mean_of(6, [1, 5], [-first, -second]).value == -mean
}

test "a coverage goes to the nearest millionth, a half goes up, and it stops at the whole cell" {
  (area, coverage) =
    each((2, 0), (3, 1), (8, 1), (9, 2), (5_999_996, 999_999), (5_999_997, 1_000_000))
  expect mean_of(6_000_000, [area], [7]) == Mean { value: 7, coverage }
  expect mean_of(6_000_000, [area, 6_000_000], [7, 7]).coverage == 1_000_000
}

test "values of any size have the exact mean, however thinly or thickly the cell is covered" (
  seed: u64,
) {
  var rng = random.new(seed)
  own_area = 1 + (rng.below(4_000_000_000_000_000_000) >> rng.below(62))
  (count, thinness, smallness) =
    (1 + (rng.below(300) >> rng.below(9)), rng.below(3) * 25, rng.below(5) * 15)
  areas = List.filled_by(count, _ => 1 + (rng.below(own_area) >> thinness))
  values = areas.map(_ => Int.wrap(rng.next()) >> smallness)
  missing = areas.map(_ => rng.chance(0.2))

  mean = mean_of(u64(own_area), areas, values, missing)
  expect (mean.value is none) == missing.all(is_missing => is_missing)
  value = mean.value else return

  // The division is always exact. In a thinly covered cell, the weights' own rounding can show.
  weights = patches_of(u64(own_area), areas).map(patch => patch.weight())
  expect weighted_mean(weights, values, missing).may_round_to(value)
  if mean.coverage >= 10_000 {
    expect weighted_mean(areas.map(area => i128(area)), values, missing).may_round_to(value)
  }
}

fn weighted_mean(weights: [i128], values: [Int], missing: [Bool]) -> Ratio {
  var sum = Integer.from_int(0), total = Integer.from_int(0)
  for i, weight in weights {
    if missing[i] { continue }
    sum = sum.add(Integer.from_i128(weight).mul_int(values[i]))
    total = total.add(Integer.from_i128(weight))
  }

  Ratio { top: sum, bottom: total }
}

test "the least and greatest values don't overflow, alone or together" {
  (least, most) = (Int.min_value(), Int.max_value())
  expect mean_of(6, [1, 5], [most, most]).value == most
  expect mean_of(6, [1, 5], [least, least]).value == least
  expect mean_of(6, [1, 5], [most - 1, most]).value == most
  expect mean_of(6, [1, 5], [least + 1, least]).value == least
  expect mean_of(6, [6, 6], [least, most]).value == -1
}

test "there's room for a full mesh of cells that each cover the whole destination cell" {
  (least, most) = (Int.min_value(), Int.max_value())
  (first, second) = each((least, least), (most, most), (least, most), (most - 1, most))
  patch = Patch(0, (7 << 91) + 99, 91, 7)  // A clipper's estimate can be a little high.
  var pair = WideSum {}
  pair.add(patch, first)
  pair.add(patch, second)

  all = WideSum { upper: pair.upper << 31, lower: pair.lower << 31 }
  both = i128(first) + second
  expect all.over(patch.weight() << 32)
    == (both.floor_div(2), both.floor_mod(2) * (patch.weight() << 31))
}
