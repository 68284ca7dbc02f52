import random

test "a fraction is rounded up, however close it is to a whole number" (seed: u64) {
  var rng = random.new(seed)
  bits = (i128(rng.below(Int.max_value())) << 63) + rng.below(Int.max_value())
  total = max(bits >> rng.below(126), 1)
  near = total.mul_div(rng.between(0, whole), whole, :floor) else panic("it's at most the total")
  for part in [0, 1, near, near + 1, total - 1, total, total + 1] {
    expect min(part, total).mul_div(whole, total, :ceiling) == i128(fraction_of(part, total))
  }
}
