test "the slowest fraction to reduce that has 1,000 digits isn't taken for an overflow" {
  // Neighbouring Fibonacci numbers take Euclid's algorithm the most steps.
  var low = Nat.from_u64(1), high = Nat.from_u64(2)
  while low.add(high).compare(overflow_bound) < 0 { (low, high) = (high, low.add(high)) }
  expect reduce_long(low.mul(overflow_bound), high.mul(overflow_bound))
    == Fraction.of(low.to_integer(), high)
}

test "any denominator that a result may have is short" {
  expect overflow_bound.bit_length() == 3322 and is_short(overflow_bound)
}
