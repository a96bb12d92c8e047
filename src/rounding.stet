// Rounding up to a whole number of steps (R4, P3).
import big { Nat }

// A whole number with no limit, where `every n: Int` would cover only 64 bits.
spec data Steps { count: Int }

// Returns the least multiple of `step` that isn't below `x`.
pub fn round_up(x: Nat, step: Nat) -> Nat {
  require not step.is_zero()

  // The result is a multiple, is enough, and no lesser multiple is enough.
  claim result.value() % step.value() == 0
  claim result.value() >= x.value()
  claim every steps: Steps {
    if steps.count * step.value() >= x.value() { result.value() <= steps.count * step.value() }
  }

  // Nobody buys a whole step that they don't need.
  claim result.value() - x.value() < step.value()

  division = x.div_rem(step) else panic("the step isn't 0")
  if division.remainder.is_zero() { return x }
  division.quotient.add(Nat.from_u64(1)).mul(step)
}

expect round_up(Nat.zero(), Nat.from_u64(3)) == Nat.zero()
expect round_up(Nat.from_u64(each(10, 11, 12)), Nat.from_u64(3)) == Nat.from_u64(12)
expect round_up(Nat.from_u64(1).shl(200), Nat.from_u64(3)).low_bits(200) == Nat.from_u64(2)
