// The limit on a result's digits, and how to cope with the far longer fractions that can arise on
// the way to one, when many unlike denominators are added up.
part proofs/long_fractions

import big { Nat }
import ./fraction { Fraction }
import ./ratio { Ratio }

const max_digits = 1000

// The least number that has too many digits for a result's numerator or denominator.
pub const overflow_bound = Nat.from_u64(10).pow(max_digits)

// This decides only how a total is added up, and never what it is. It has to be above the 3,322
// bits of `overflow_bound`, or a total that a sum accepts would be added up afresh after each
// change. At about five times that, a few of the longest denominators fit together, and a gcd is
// still quick.
const max_common_bits = 1 << 14

// Whether a common denominator is short enough to work with directly.
pub fn is_short(denominator: Nat) -> Bool { denominator.bit_length() <= max_common_bits }

// Puts a fraction in lowest terms by Euclid's algorithm, which takes minutes on millions of digits.
// But the common factor is no greater than any remainder, so this returns none as soon as one is
// so much shorter than the denominator that the result must overflow.
pub fn reduce_long(numerator: Nat, denominator: Nat) -> Fraction? {
  proved require denominator.value() > 0
  claim if result is some(reduced) {
    reduced.value().equals(Ratio { above: numerator.value(), below: denominator.value() })
  }

  // It gives up only if there's no way to write the value with a denominator that's short enough.
  claim if result is none {
    needs_long_denominator(Ratio { above: numerator.value(), below: denominator.value() })
  }

  var common = numerator, rest = denominator
  spec var common_mix = Mix { numerators: 1, denominators: 0 }
  spec var rest_mix = Mix { numerators: 0, denominators: 1 }
  while common.div_rem(rest) is some(division) {
    invariant common.value() == common_mix.of(numerator.value(), denominator.value())
    invariant rest.value() == rest_mix.of(numerator.value(), denominator.value())

    if denominator.bit_length() - rest.bit_length() > overflow_bound.bit_length() {
      proof short_remainder_overflows(numerator, denominator, rest, rest_mix)
      return none
    }

    spec next_mix = common_mix.less(division.quotient.value(), rest_mix)
    spec common_mix = rest_mix
    spec rest_mix = next_mix
    common = replace(edit rest, division.remainder)
  }

  above = fraction.quotient(numerator, common)
  Fraction.of(above.to_integer(), fraction.quotient(denominator, common))
}

pub spec fn needs_long_denominator(value: Ratio) -> Bool {
  every other: Ratio {
    if other.equals(value) { other.below >= overflow_bound.value() }
  }
}
