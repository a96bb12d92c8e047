// Exact fractions of any size.
import big { Integer, Nat }
import ./ratio { Ratio }

// A fraction is always in lowest terms, so `==` compares values.
pub type Fraction { pub readonly numerator: Integer, pub readonly denominator: Nat }
  claim @denominator.value() > 0

internal spec fn Fraction.value(self) -> Ratio {
  Ratio { above: @numerator.value(), below: @denominator.value() }
}

pub Fraction is Equal

pub Fraction is Shown {
  fn text(self) -> Text {
    if @is_whole() { "{@numerator}" } else { "{@numerator}/{@denominator}" }
  }
}

pub fn Fraction.new(numerator: Int, denominator: u64 = 1) -> Fraction {
  require denominator > 0
  claim result.value().equals(Ratio { above: numerator, below: denominator })

  Fraction.of(Integer.from_int(numerator), Nat.from_u64(denominator))
}

pub fn Fraction.of(numerator: Integer, denominator: Nat) -> Fraction {
  require not denominator.is_zero()
  claim result.value().equals(Ratio { above: numerator.value(), below: denominator.value() })

  common = numerator.magnitude.gcd(denominator)
  Fraction {
    numerator: signed_quotient(numerator, common),
    denominator: quotient(denominator, common),
  }
}

pub fn Fraction.is_zero(self) -> Bool { @numerator.is_zero() }

pub fn Fraction.is_negative(self) -> Bool {
  claim result == (@value().above < 0)

  @numerator.sign() < 0
}

pub fn Fraction.is_whole(self) -> Bool { @denominator.to_u64() == 1 }

pub fn Fraction.is_above(self, other: Fraction) -> Bool {
  claim result == @value().exceeds(other.value())

  difference = other.sub(self)
  proof ratio.equal_ratios_share_a_sign(difference.value(), other.value().minus(@value()))
  difference.is_negative()
}

// This and `mul` cancel factors before they multiply (Knuth 4.5.1), which is far quicker than
// reducing the result when one side is long and the other is short.
pub fn Fraction.add(self, other: Fraction) -> Fraction {
  claim result.value().equals(@value().plus(other.value()))

  shared = @denominator.gcd(other.denominator)
  own_part = quotient(@denominator, shared)
  other_part = quotient(other.denominator, shared)
  sum = @numerator.mul(other_part.to_integer()).add(other.numerator.mul(own_part.to_integer()))
  common = sum.magnitude.gcd(shared)
  Fraction {
    numerator: signed_quotient(sum, common),
    denominator: own_part.mul(quotient(other.denominator, common)),
  }
}

pub fn Fraction.sub(self, other: Fraction) -> Fraction {
  claim result.value().equals(@value().minus(other.value()))

  @add(Fraction { numerator: other.numerator.neg(), denominator: other.denominator })
}

pub fn Fraction.mul(self, other: Fraction) -> Fraction {
  claim result.value().equals(@value().times(other.value()))

  first = @numerator.magnitude.gcd(other.denominator)
  second = other.numerator.magnitude.gcd(@denominator)
  Fraction {
    numerator: signed_quotient(@numerator, first).mul(signed_quotient(other.numerator, second)),
    denominator: quotient(@denominator, second).mul(quotient(other.denominator, first)),
  }
}

pub fn Fraction.div(self, divisor: Fraction) -> Fraction {
  require not divisor.is_zero()
  claim result.value().equals(@value().over(divisor.value()))

  @mul(Fraction {
    numerator: Integer.from_sign_and_magnitude(divisor.is_negative(), divisor.denominator),
    denominator: divisor.numerator.magnitude,
  })
}

// Returns the least multiple of `other` that this fraction's denominator divides. Starting from 1,
// that gives the least common denominator of several fractions.
internal fn Fraction.common_denominator(self, other: Nat) -> Nat {
  other.mul(quotient(@denominator, @denominator.gcd(other)))
}

// Returns the numerator that this fraction has over a multiple of its denominator.
internal fn Fraction.numerator_over(self, denominator: Nat) -> Nat {
  require not @is_negative()
  claim result.value() * @denominator.value() == @numerator.value() * denominator.value()

  @numerator.magnitude.mul(quotient(denominator, @denominator))
}

// Writes the value with exactly three decimals (R2).
pub fn Fraction.three_decimals(self) -> Text {
  require not @is_negative()

  digits = @thousandths().decimal().pad_start(4, '0')
  "{digits[..digits.size - 3]}.{digits[digits.size - 3..]}"
}

// Returns the nearest whole number of thousandths, rounding a half up.
fn Fraction.thousandths(self) -> Nat {
  require not @is_negative()
  claim not Ratio { above: 2 * result.value() - 1, below: 2000 }.exceeds(@value())
  claim Ratio { above: 2 * result.value() + 1, below: 2000 }.exceeds(@value())

  scaled = @numerator.magnitude.mul(Nat.from_u64(2000))
  halves = scaled.div_rem(@denominator) else panic("a denominator isn't 0")
  rounded = halves.quotient.add(Nat.from_u64(1)).shr(1)
  proof {
    prove rounded.value() == (halves.quotient.value() + 1) / 2
    quotient_bound(scaled.value(), @denominator.value(), 2 * rounded.value() + 1)
  }

  rounded
}

// Divides a number by one of its factors. `gcd` isn't proved, so this checks that it is one.
pub fn quotient(dividend: Nat, factor: Nat) -> Nat {
  claim factor.value() > 0 and result.value() * factor.value() == dividend.value()

  if factor.to_u64() == 1 { return dividend }  // Most fractions have nothing to cancel.
  division = dividend.div_rem(factor) else panic("a denominator and its factors aren't 0")
  if not division.remainder.is_zero() { panic("a factor leaves no remainder") }
  division.quotient
}

fn signed_quotient(dividend: Integer, factor: Nat) -> Integer {
  claim factor.value() > 0 and result.value() * factor.value() == dividend.value()

  Integer.from_sign_and_magnitude(dividend.negative, quotient(dividend.magnitude, factor))
}
