type Denominator = u16 where it > 0

expect "{Fraction(6, 4)}" == "3/2"
expect "{Fraction(-6, 3)}" == "-2"
expect Fraction(0, 7) == Fraction(0)
expect Fraction(1, 6).sub(Fraction(1, 6)) == Fraction(0)
expect Fraction(2, 3).div(Fraction(-4, 9)) == Fraction(-3, 2)

test "arithmetic agrees with the school formulas" (a: i16, b: Denominator, c: i16, d: Denominator) {
  x = Fraction(a, b)
  y = Fraction(c, d)
  below = u64(b) * d
  expect x.add(y) == Fraction(Int(a) * d + Int(c) * b, below)
  expect x.sub(y) == Fraction(Int(a) * d - Int(c) * b, below)
  expect x.mul(y) == Fraction(Int(a) * c, below)
  expect x.is_above(y) == (Int(a) * d > Int(c) * b)
  if c != 0 { expect x.div(y).mul(y) == x }
}

test "printing gives three decimals, and rounds a half up" {
  expect Fraction(0).three_decimals() == "0.000"
  expect Fraction(2, 3).three_decimals() == "0.667"
  expect Fraction(1, 2000).three_decimals() == "0.001"
  expect Fraction(1, 2001).three_decimals() == "0.000"
  expect Fraction(5, 2000).three_decimals() == "0.003"
  expect Fraction(19_999, 2000).three_decimals() == "10.000"
  expect Fraction(1_234_567).three_decimals() == "1234567.000"
}
