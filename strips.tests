import random { Rng }
import ./shares { portion, whole }

fn expect_exact_shares(cuts: Cuts, amounts: [Int]) {
  var table = [0; table_size]
  strip = Strip {
    first_cuts: 0,
    cut_count: 1,
    unmapped_lanes: 0b1010_0111,
    first_row: 1,
    cuts: proof_only([cuts]),
  }

  split([strip], 1, [cuts], amounts, edit table)
  for k, amount in amounts {
    expect table[lanes + k] == portion(amount, cuts[k])
    expect table[2 * lanes + k] == amount - portion(amount, cuts[k])
  }

  expect unmapped_total([strip], 1, table) == [0, 1, 2, 5, 7].sum(k => i128(table[2 * lanes + k]))
}

fn expect_exact_cut(edit rng: Rng, amount: Int, fraction: Fraction) {
  var amounts = [0; lanes]
  amounts[rng.below(lanes)] = amount
  expect_exact_shares([fraction; lanes], amounts)
}

test "any amounts are split exactly" (cuts: Cuts, amounts: [Int; lanes]) {
  expect_exact_shares(cuts, amounts)
}

test "the largest amounts are split exactly" {
  cuts: Cuts = [0, 1, 2, 1 << 51, whole / 3, whole / 2, whole - 1, whole]
  expect_exact_shares(cuts, [each(Int.min_value(), Int.max_value()); lanes])
}

test "a cut is never rounded the wrong way, however close it is to a half" (seed: u64) {
  var rng = random.new(seed)
  for bits in 0..63 {
    amount = (1 << bits) + rng.below(1 << bits)
    halves = 2 * i128(rng.below(amount) >> rng.below(bits + 1)) + 1
    near = Int(halves * whole / (2 * i128(amount)))
    for distance in [0, 1, -1, rng.between(-2000, 2000), rng.between(-whole / 2, whole / 2)] {
      fraction = (near + distance).clamp(0, whole)
      expect_exact_cut(edit rng, amount, fraction)
      expect_exact_cut(edit rng, -amount, fraction)
    }
  }
}

test "a thousand amounts in a row, each of 52 bits, are cut exactly" {
  var rng = random.new(1)
  for amount in 2_267_630_786_522_000..2_267_630_786_523_000 {
    expect_exact_cut(edit rng, amount, whole)
    expect_exact_cut(edit rng, 2 * amount - 1_000_000_000_000_000, whole / 100 * 64)
  }
}
