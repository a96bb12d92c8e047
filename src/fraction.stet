// Exact fractions of any size.
import big { Integer, Nat }

// A fraction is always in lowest terms, so `==` compares values.
pub type Fraction { pub readonly numerator: Integer, pub readonly denominator: Nat }

pub Fraction is Equal

pub Fraction is Shown {
  fn text(self) -> Text {
    if @is_whole() { "{@numerator}" } else { "{@numerator}/{@denominator}" }
  }
}

pub fn Fraction.new(numerator: Int, denominator: u64 = 1) -> Fraction {
  Fraction.of(Integer.from_int(numerator), Nat.from_u64(denominator))
}

pub fn Fraction.of(numerator: Integer, denominator: Nat) -> Fraction {
  require not denominator.is_zero()

  common = numerator.magnitude.gcd(denominator)
  Fraction {
    numerator: signed_quotient(numerator, common),
    denominator: quotient(denominator, common),
  }
}

pub fn Fraction.is_zero(self) -> Bool { @numerator.is_zero() }

pub fn Fraction.is_negative(self) -> Bool { @numerator.negative }

pub fn Fraction.is_whole(self) -> Bool { @denominator.to_u64() == 1 }

pub fn Fraction.is_above(self, other: Fraction) -> Bool { other.sub(self).is_negative() }

// This and `mul` cancel factors before they multiply (Knuth 4.5.1), which is far quicker than
// reducing the result when one side is long and the other is short.
pub fn Fraction.add(self, other: Fraction) -> Fraction {
  shared = @denominator.gcd(other.denominator)
  own_part = quotient(@denominator, shared)
  other_part = quotient(other.denominator, shared)
  sum = @numerator.mul(other_part.to_integer()).add(other.numerator.mul(own_part.to_integer()))
  common = sum.magnitude.gcd(shared)
  Fraction {
    numerator: signed_quotient(sum, common),
    denominator: own_part.mul(quotient(other.denominator, common)),
  }
}

pub fn Fraction.sub(self, other: Fraction) -> Fraction {
  @add(Fraction { numerator: other.numerator.neg(), denominator: other.denominator })
}

pub fn Fraction.mul(self, other: Fraction) -> Fraction {
  first = @numerator.magnitude.gcd(other.denominator)
  second = other.numerator.magnitude.gcd(@denominator)
  Fraction {
    numerator: signed_quotient(@numerator, first).mul(signed_quotient(other.numerator, second)),
    denominator: quotient(@denominator, second).mul(quotient(other.denominator, first)),
  }
}

pub fn Fraction.div(self, divisor: Fraction) -> Fraction {
  require not divisor.is_zero()

  @mul(Fraction {
    numerator: Integer.from_sign_and_magnitude(divisor.is_negative(), divisor.denominator),
    denominator: divisor.numerator.magnitude,
  })
}

// Returns the least multiple of `other` that this fraction's denominator divides. Starting from 1,
// that gives the least common denominator of several fractions.
pub fn Fraction.common_denominator(self, other: Nat) -> Nat {
  other.mul(quotient(@denominator, @denominator.gcd(other)))
}

// Returns the numerator that this fraction has over a multiple of its denominator.
pub fn Fraction.numerator_over(self, denominator: Nat) -> Nat {
  require not @is_negative()

  @numerator.magnitude.mul(quotient(denominator, @denominator))
}

// Writes the value with exactly three decimals, rounding a half up (R2).
pub fn Fraction.three_decimals(self) -> Text {
  require not @is_negative()

  halves = quotient(@numerator.magnitude.mul(Nat.from_u64(2000)), @denominator)
  digits = halves.add(Nat.from_u64(1)).shr(1).decimal().pad_start(4, '0')
  "{digits[..digits.size - 3]}.{digits[digits.size - 3..]}"
}

pub fn quotient(dividend: Nat, divisor: Nat) -> Nat {
  if divisor.to_u64() == 1 { return dividend }  // Most fractions have nothing to cancel.
  division = dividend.div_rem(divisor) else panic("a denominator and its factors aren't 0")
  division.quotient
}

fn signed_quotient(dividend: Integer, divisor: Nat) -> Integer {
  Integer.from_sign_and_magnitude(dividend.negative, quotient(dividend.magnitude, divisor))
}
