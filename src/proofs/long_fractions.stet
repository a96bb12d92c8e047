// Why a short remainder shows that a fraction must overflow.
part of long_fractions

// Each remainder in Euclid's algorithm is some numerators plus some denominators.
spec data Mix { numerators: Int, denominators: Int }

spec fn Mix.of(self, above: Int, below: Int) -> Int { @numerators * above + @denominators * below }

spec fn Mix.less(self, count: Int, other: Mix) -> Mix {
  Mix {
    numerators: @numerators - count * other.numerators,
    denominators: @denominators - count * other.denominators,
  }
}

proof fn short_remainder_overflows(numerator: Nat, denominator: Nat, rest: Nat, mix: Mix) {
  spec (above, below) = (numerator.value(), denominator.value())

  require rest.value() == mix.of(above, below), rest.value() > 0
  require denominator.bit_length() - rest.bit_length() > overflow_bound.bit_length()

  require below > 0

  claim needs_long_denominator(Ratio { above, below })

  more_bits_exceed_a_product(denominator, rest, overflow_bound)
  prove every other: Ratio {
    if other.above * below == above * other.below { other.below >= overflow_bound.value() }
  } by {
    remainder_bounds_a_denominator(above, below, mix, other, overflow_bound.value())
  }
}

proof fn remainder_bounds_a_denominator(
  above: Int,
  below: Int,
  mix: Mix,
  other: Ratio,
  limit: Int,
) {
  spec rest = mix.of(above, below)

  require other.above * below == above * other.below,
    rest > 0,
    0 <= rest * limit <= below,
    below > 0

  claim other.below >= limit

  count = mix.of(other.above, other.below)
  prove rest * other.below == count * below
}

proof fn more_bits_exceed_a_product(long: Nat, a: Nat, b: Nat) {
  require long.bit_length() > a.bit_length() + b.bit_length()
  claim 0 <= a.value() * b.value() < long.value()

  powers_multiply(a.bit_length(), b.bit_length(), long.bit_length() - 1)
}

proof fn powers_multiply(m: Int, n: Int, total: Int) {
  require m >= 0, n >= 0, total >= m + n
  claim big.power(2, m) * big.power(2, n) <= big.power(2, total)

  if total > m + n {
    powers_multiply(m, n, total - 1)
  } else if m > 0 {
    powers_multiply(m - 1, n, total - 1)
  }
}

pub proof fn same_overflow(value: Ratio, like: Ratio) {
  require value.equals(like)
  claim if needs_long_denominator(value) { needs_long_denominator(like) }
}
