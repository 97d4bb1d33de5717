import random

fn wide_of(n: Int) -> Wide { exact_sum(F64(n - n % 1024), F64(n % 1024)) }

// An F64 has 53 bits, so it would be out by hundreds here, and by far more in the product.
test "wide arithmetic keeps every digit of 60-bit numbers" (seed: Int) {
  var rng = random.new(seed)
  (a, b) = (rng.between(-(1 << 60), 1 << 60), rng.between(1, 1 << 60))
  expect wide_of(a).plus(F64(b % 1024)) == wide_of(a + b % 1024)
  expect wide_of(a).minus(wide_of(b)) == wide_of(a - b)
  expect wide_of(a).is_below(wide_of(a + 1)) and not wide_of(a).is_below(wide_of(a))
  expect wide_of(a).times(wide_of(b)).over(wide_of(b)).minus(wide_of(a)).nearest_float().abs()
    < 1e-9

  (c, d) = (a >> 30, b >> 30)
  expect wide_of(c).times(wide_of(d)) == wide_of(c * d)
  expect wide_of(a).times(wide_of(3)) == wide_of(3 * a)
  expect wide_of(3).times(wide_of(a)) == wide_of(3 * a)
}
