import random { Rng }

type Denominator = u16 where it > 0

expect "{Fraction(6, 4)}" == "3/2"
expect "{Fraction(-6, 3)}" == "-2"
expect Fraction(0, 7) == Fraction(0)
expect Fraction(1, 6).sub(Fraction(1, 6)) == Fraction(0)
expect Fraction(2, 3).div(Fraction(-4, 9)) == Fraction(-3, 2)

test "arithmetic agrees with the school formulas" (a: i16, b: Denominator, c: i16, d: Denominator) {
  x = Fraction(a, b)
  y = Fraction(c, d)
  below = u64(b) * d
  expect x.add(y) == Fraction(Int(a) * d + Int(c) * b, below)
  expect x.sub(y) == Fraction(Int(a) * d - Int(c) * b, below)
  expect x.mul(y) == Fraction(Int(a) * c, below)
  expect x.is_above(y) == (Int(a) * d > Int(c) * b)
  if c != 0 { expect x.div(y).mul(y) == x }
}

// A product of long factors that other such numbers are likely to share.
fn long_product(edit rng: Rng, factors: [Nat]) -> Nat {
  var product = Nat.from_u64(u64(rng.between(1, 12)))
  for _ in 0..rng.below(6) { product = product.mul(factors[rng.below(factors.size)]) }
  product
}

// This is Euclid's algorithm, since the code and the model both trust big's `gcd`.
fn is_in_lowest_terms(value: Fraction) -> Bool {
  var a = value.numerator.magnitude, b = value.denominator
  while a.div_rem(b) is some(division) { a = replace(edit b, division.remainder) }
  a.to_u64() == 1
}

// The proofs say what a result is worth, but not this.
test "results are in lowest terms, when long operands share factors" (seed: u32) {
  var rng = random.new(seed)
  factors = List.filled_by(4, _ => Nat.from_bytes([1] + rng.bytes(rng.below(60))))
  operands = List.filled_by(2, _ => {
    above = Integer.from_sign_and_magnitude(rng.chance(0.5), long_product(edit rng, factors))
    Fraction.of(above, long_product(edit rng, factors))
  })

  (x, y) = (operands[0], operands[1])
  expect [x, x.add(y), x.sub(y), x.sub(x), x.mul(y), x.div(y)].all(is_in_lowest_terms)
  expect x.add(y).sub(y) == x
}

test "printing gives three decimals, and rounds a half up" {
  expect Fraction(0).three_decimals() == "0.000"
  expect Fraction(2, 3).three_decimals() == "0.667"
  expect Fraction(1, 2000).three_decimals() == "0.001"
  expect Fraction(1, 2001).three_decimals() == "0.000"
  expect Fraction(5, 2000).three_decimals() == "0.003"
  expect Fraction(19_999, 2000).three_decimals() == "10.000"
  expect Fraction(1_234_567).three_decimals() == "1234567.000"
}
