// Deducting openings from a gross area (R5, P1). All areas here are in one common unit.
import big { Nat }

// The first two are written `none` and `all`.
pub type Mode = nothing | everything | over | excess

// `count` openings of `area` each.
pub data Opening { area: Nat, count: Nat }

// R5's deduction for one opening.
pub spec fn deduction_for(mode: Mode, threshold: Int, area: Int) -> Int {
  match mode {
    :nothing => 0
    :everything => area
    :over => if area > threshold { area } else { 0 }
    :excess => if area > threshold { area - threshold } else { 0 }
  }
}

pub spec fn total_area(openings: [Opening]) -> Int {
  openings.sum(opening => opening.area.value() * opening.count.value())
}

pub spec fn total_deduction(mode: Mode, threshold: Int, openings: [Opening]) -> Int {
  openings.sum(opening => {
    deduction_for(mode, threshold, opening.area.value()) * opening.count.value()
  })
}

// Returns the gross less the deductions, or none if the openings exceed the gross.
pub fn net_area(mode: Mode, threshold: Nat, gross: Nat, openings: [Opening]) -> Nat? {
  claim (result is none) == (total_area(openings) > gross.value())
  claim if result is some(net) {
    net.value() == gross.value() - total_deduction(mode, threshold.value(), openings)
  }

  // No rule adds area, or takes away more than the openings do.
  claim if result is some(net) {
    gross.value() - total_area(openings) <= net.value() <= gross.value()
  }

  var covered = Nat.zero(), deducted = Nat.zero()
  for at, opening in openings {
    invariant covered.value() == total_area(openings[..at])
    invariant deducted.value() == total_deduction(mode, threshold.value(), openings[..at])

    covered = covered.add(opening.area.mul(opening.count))
    deducted = deducted.add(deduction(mode, threshold, opening.area).mul(opening.count))
  }

  if covered.compare(gross) > 0 { return none }
  gross.checked_sub(deducted)
}

fn deduction(mode: Mode, threshold: Nat, area: Nat) -> Nat {
  claim result.value() == deduction_for(mode, threshold.value(), area.value())

  match mode {
    :nothing => Nat.zero()
    :everything => area
    :over => if area.compare(threshold) > 0 { area } else { Nat.zero() }
    :excess => area.checked_sub(threshold) else Nat.zero()
  }
}
