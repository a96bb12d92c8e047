// Works out the exact value of a formula (R4, R5, R8).
part proofs/evaluation

import big { Nat }
import ./deduction { Mode, Opening }
import ./formula { Formula, Operation, Operator, Pair }
import ./fraction { Fraction }
import ./long_fractions { is_short, needs_long_denominator, overflow_bound, reduce_long }
import ./ratio { Ratio }
import ./rounding
import ./totals { Total }

const hundred = Fraction(100)

pub type Fault = div_zero | range | openings | overflow

// The threshold is in base units. It's 0 in a mode that has none.
pub data Rule { mode: Mode, threshold: Fraction } where not threshold.is_negative()

// What an entry is worked out to.
pub type Value = amount(Fraction) | rule(Rule) | group

// What a formula is given for a name: the total of a group that it sums, and else the entry's
// value. It's borrowed, since either may be 1,000 digits long.
pub type Input = value(read Value) | total(read Total)

// Returns the value of a quantity with this formula, or fails with the first fault. `names` has
// the input for each name, whose kinds have been checked.
pub fn quantity_value(formula: Formula, names: [Input]) -> Fraction {
  claim if succeeds {
    result.value().equals(worth(formula, names)) and result.value().above >= 0
  }

  claim if succeeds { is_allowed(formula, names) }

  value = value_of(formula, names)
  if value.is_negative() { fail Fault.range }
  value
}

fn value_of(formula: Formula, names: [Input]) -> Fraction {
  claim if succeeds { result.value().equals(worth(formula, names)) }
  claim if succeeds { is_allowed(formula, names) }

  match formula {
    :literal(literal) => literal.value
    :name(slot) => {
      :value(:amount(value)) = names[slot] else panic("this name was checked to be a quantity")
      value
    }
    :chain(first, operations) => {
      var value = value_of(first, names)
      for at, operation in operations {
        // The value so far is that of the chain so far, though it's been reduced at each operation.
        invariant value.value().equals(chain_worth(first, operations[..at], names))
        invariant are_operations_allowed(operations[..at], names)

        operand = value_of(operation.operand, names)
        spec left = value.value()
        value = within_limit(operate(value, operation.operator, operand))
        proof same_operation(
          value.value(),
          left,
          operation.operator,
          operand.value(),
          chain_worth(first, operations[..at], names),
          worth(operation.operand, names),
        )
      }

      value
    }
    :waste(amount, percent) => {
      (x, p) = (value_of(amount, names), value_of(percent, names))
      value = waste(x, p)
      proof same_waste(
        value.value(),
        x.value(),
        p.value(),
        worth(amount, names),
        worth(percent, names),
      )
      within_limit(value)
    }
    :up(amount, step) => {
      (x, s) = (value_of(amount, names), value_of(step, names))
      value = up(x, s)
      proof same_rounding(
        value.value(),
        x.value(),
        s.value(),
        worth(amount, names),
        worth(step, names),
      )
      within_limit(value)
    }
    :net(gross, slot, pairs) => {
      :value(:rule(rule)) = names[slot] else panic("this name was checked to be a rule")
      gross_area = value_of(gross, names)
      openings = pairs.map(pair => (value_of(pair.area, names), value_of(pair.count, names)))
      prove every i in 0..pairs.size {
        openings[i].0.value().equals(worth(pairs[i].area, names))
          and openings[i].1.value().equals(worth(pairs[i].count, names))
      }

      prove every pair in pairs {
        is_allowed(pair.area, names) and is_allowed(pair.count, names)
      }

      value = net(gross_area, rule, openings)
      proof same_net(
        value.value(),
        gross_area,
        rule,
        openings,
        worth(gross, names),
        holes_worth(pairs, names),
      )
      proof same_fit(gross_area, openings, worth(gross, names), holes_worth(pairs, names))
      within_limit(value)
    }
    :sum(slot) => match names[slot] {
      :total(:amount(total)) => within_limit(total)
      :total(:too_long) => fail Fault.overflow
      :value(_) => panic("a summed group stands for its total")
    }
  }
}

fn within_limit(take value: Fraction) -> Fraction {
  spec limit = big.power(10, 1000)
  claim succeeds == (-limit < value.value().above < limit and value.value().below < limit)
  claim if succeeds { result == value }

  if value.numerator.magnitude.compare(overflow_bound) >= 0
      or value.denominator.compare(overflow_bound) >= 0 {
    fail Fault.overflow
  }

  value
}

fn operate(left: Fraction, operator: Operator, right: Fraction) -> Fraction {
  claim fails == (operator == :divide and right.value().above == 0)
  claim if succeeds {
    result.value().equals(operated(left.value(), operator, right.value()))
  }

  match operator {
    :add => left.add(right)
    :subtract => left.sub(right)
    :multiply => left.mul(right)
    :divide => if right.is_zero() { fail Fault.div_zero } else { left.div(right) }
  }
}

fn waste(amount: Fraction, percent: Fraction) -> Fraction {
  spec x = amount.value()
  spec p = percent.value()
  claim fails == (x.above < 0 or p.above < 0 or p.exceeds(Ratio { above: 100 }))
  claim if succeeds { result.value().equals(with_waste(x, p)) }

  // Waste never leaves less than was measured, or more than twice as much.
  claim if succeeds {
    not x.exceeds(result.value()) and not result.value().exceeds(x.plus(x))
  }

  if amount.is_negative() or percent.is_negative() or percent.is_above(hundred) { fail Fault.range }
  share = hundred.add(percent)
  factor = share.div(hundred)
  wasted = amount.mul(factor)
  proof waste_in_steps(x, p, share.value(), factor.value(), wasted.value())
  proof waste_is_bounded(wasted.value(), x, p)
  wasted
}

fn up(amount: Fraction, step: Fraction) -> Fraction {
  claim fails == (amount.value().above < 0 or step.value().above <= 0)

  // The result is whole steps, is enough, and one step less wouldn't be.
  claim if succeeds { result.value().is_multiple_of(step.value()) }
  claim if succeeds { not amount.value().exceeds(result.value()) }
  claim if succeeds { amount.value().exceeds(result.value().minus(step.value())) }

  if step.is_zero() { fail Fault.div_zero }
  if amount.is_negative() or step.is_negative() { fail Fault.range }

  common = amount.common_denominator(step.denominator)
  (whole_amount, whole_step) = (amount.numerator_over(common), step.numerator_over(common))
  rounded = rounding.round_up(whole_amount, whole_step)
  spec (x, s, r) = (whole_amount.value(), whole_step.value(), rounded.value())
  value = Fraction.of(rounded.to_integer(), common)
  proof scaled_rounding(amount.value(), step.value(), value.value(), x, s, r, common.value())
  value
}

// Each pair is an area and a count.
fn net(gross: Fraction, rule: Rule, pairs: [(Fraction, Fraction)]) -> Fraction {
  spec holes = holes_of(pairs)
  spec is_in_range = gross.value().above >= 0 and are_in_range(pairs)
  claim (fails :range) == not is_in_range
  claim (fails :openings) == (is_in_range and covered(holes).exceeds(gross.value()))
  claim if succeeds { result.value().equals(net_of(gross, rule, pairs)) }
  claim never fails :div_zero
  claim if fails :overflow { needs_long_denominator(net_of(gross, rule, pairs)) }

  // No rule adds area, or takes away more than the openings do.
  claim if succeeds {
    not result.value().exceeds(gross.value())
      and not gross.value().minus(covered(holes)).exceeds(result.value())
  } by {
    if succeeds { net_is_bounded(gross, rule, pairs, result.value()) }
  }

  if gross.is_negative() { fail Fault.range }
  for (area, count) in pairs {
    if area.is_negative() or count.is_negative() or not count.is_whole() { fail Fault.range }
  }

  if short_denominator(gross, rule, pairs) is some(common) {
    return Fraction.of(deduct(gross, rule, pairs, common).to_integer(), common)
  }

  // The openings exceed the gross just when deducting all of them would leave less than nothing.
  _ = deduct_by_halves(gross, Rule { ..rule, mode: :everything }, pairs)
  (numerator, denominator) = deduct_by_halves(gross, rule, pairs)
  spec unreduced = Ratio { above: numerator.value(), below: denominator.value() }
  proof long_fractions.same_overflow(unreduced, net_of(gross, rule, pairs))
  reduce_long(numerator, denominator) else fail Fault.overflow
}

// Returns the least common denominator of the areas, unless it's too long to scale each of them to.
// Thousands of long denominators have one of millions of digits, which would take gigabytes.
fn short_denominator(gross: Fraction, rule: Rule, pairs: [(Fraction, Fraction)]) -> Nat? {
  claim if result is some(common) { common.value() > 0 }

  var common = gross.common_denominator(rule.threshold.denominator)
  for (area, _) in pairs {
    common = area.common_denominator(common)
    if pairs.size > 1 and not is_short(common) { return none }
  }

  common
}

// Returns the net area's numerator over `common`, as the proved deduction needs whole numbers.
fn deduct(gross: Fraction, rule: Rule, pairs: [(Fraction, Fraction)], common: Nat) -> Nat {
  proved require common.value() > 0, are_in_range(pairs)
  claim never fails :range
  claim fails == covered(holes_of(pairs)).exceeds(gross.value())
  claim if succeeds {
    Ratio { above: result.value(), below: common.value() }.equals(net_of(gross, rule, pairs))
  }

  openings = pairs.map(((area, count)) => {
    Opening { area: area.numerator_over(common), count: count.numerator.magnitude }
  })

  threshold = rule.threshold.numerator_over(common)
  whole_gross = gross.numerator_over(common)
  spec holes = holes_of(pairs)
  prove are_scaled(holes, openings, common.value())
  proof scaled_net(
    gross.value(),
    rule.mode,
    rule.threshold.value(),
    holes,
    whole_gross.value(),
    threshold.value(),
    openings,
    common.value(),
  )
  deduction.net_area(rule.mode, threshold, whole_gross, openings) else fail Fault.openings
}

// Returns the net area's numerator and denominator, which aren't in lowest terms. Each half of the
// pairs is deducted from the whole gross, so the sum of the two has the gross once too often.
fn deduct_by_halves(gross: Fraction, rule: Rule, pairs: [(Fraction, Fraction)]) -> (Nat, Nat) {
  proved require are_in_range(pairs)
  claim if fails {
    fails :openings and covered(holes_of(pairs)).exceeds(gross.value())
  }

  claim if succeeds {
    result.1.value() > 0
      and Ratio { above: result.0.value(), below: result.1.value() }.equals(
        net_of(gross, rule, pairs)
      )
  }

  claim if succeeds and rule.mode == :everything {
    not covered(holes_of(pairs)).exceeds(gross.value())
  }

  if short_denominator(gross, rule, pairs) is some(common) {
    return (deduct(gross, rule, pairs, common), common)
  }

  half = pairs.size / 2
  proof halves_fit(gross.value(), pairs, half)
  (left, left_denominator) = deduct_by_halves(gross, rule, pairs[..half])
  (right, right_denominator) = deduct_by_halves(gross, rule, pairs[half..])
  common = left_denominator.mul(right_denominator)
  sum = left.mul(right_denominator).add(right.mul(left_denominator))
  extra = gross.numerator_over(common)
  proof {
    left_net = Ratio { above: left.value(), below: left_denominator.value() }
    right_net = Ratio { above: right.value(), below: right_denominator.value() }
    halves_join(gross, rule, pairs, half, left_net, right_net, extra.value())
    net_is_bounded(gross, rule, pairs, Ratio {
      above: sum.value() - extra.value(),
      below: common.value(),
    })
  }

  (sum.checked_sub(extra) else fail Fault.openings, common)
}

// Whether no part of a formula divides by 0, has an argument out of range (R4, R5, R8), or has
// openings that exceed its gross.
pub spec fn is_allowed(formula: Formula, names: [Input]) -> Bool {
  match formula {
    :literal(_) | :name(_) => true
    :sum(slot) => names.get(slot) is some(:total(:amount(_)))
    :chain(first, operations) =>
      is_allowed(first, names) and are_operations_allowed(operations, names)
    :waste(amount, percent) => is_argument(amount, names)
      and is_argument(percent, names)
      and not worth(percent, names).exceeds(Ratio { above: 100 })
    :up(amount, step) =>
      is_argument(amount, names) and is_argument(step, names) and worth(step, names).above != 0
    :net(gross, _, pairs) => is_allowed(gross, names)
      and (every pair in pairs {
        is_allowed(pair.area, names) and is_allowed(pair.count, names)
      })
      and fit_in(holes_worth(pairs, names), worth(gross, names))
  }
}

spec fn is_argument(formula: Formula, names: [Input]) -> Bool {
  is_allowed(formula, names) and worth(formula, names).above >= 0
}

spec fn are_operations_allowed(operations: [Operation], names: [Input]) -> Bool {
  every operation in operations {
    is_allowed(operation.operand, names)
      and (operation.operator != :divide or worth(operation.operand, names).above != 0)
  }
}

// Whether nothing is negative, each count is whole, and the openings don't exceed the gross.
spec fn fit_in(holes: [Holes], gross: Ratio) -> Bool {
  gross.above >= 0 and not covered(holes).exceeds(gross) and every each in holes {
    each.area.above >= 0 and each.count.above >= 0 and each.count.is_multiple_of(Ratio { above: 1 })
  }
}

// What the spec says a formula is worth, where it has no fault.
pub spec fn worth(formula: Formula, names: [Input]) -> Ratio {
  match formula {
    :literal(literal) => literal.value.value()
    :name(slot) | :sum(slot) => match names.get(slot) {
      some(:value(:amount(amount))) | some(:total(:amount(amount))) => amount.value()
      else => Ratio { above: 0 }
    }
    :chain(first, operations) => chain_worth(first, operations, names)
    :waste(amount, percent) => with_waste(worth(amount, names), worth(percent, names))
    :up(amount, step) => rounded_up(worth(amount, names), worth(step, names))
    :net(gross, slot, pairs) => {
      some(:value(:rule(rule))) = names.get(slot) else return Ratio { above: 0 }
      worth(gross, names)
        .minus(deducted(rule.mode, rule.threshold.value(), holes_worth(pairs, names)))
    }
  }
}

spec fn chain_worth(first: Formula, operations: [Operation], names: [Input]) -> Ratio {
  last = operations.last() else return worth(first, names)
  operated(
    chain_worth(first, operations[..operations.size - 1], names),
    last.operator,
    worth(last.operand, names),
  )
}

spec fn holes_worth(pairs: [Pair], names: [Input]) -> [Holes] {
  claim result.size == pairs.size
  claim every i, pair in pairs {
    result[i] == Holes { area: worth(pair.area, names), count: worth(pair.count, names) }
  }

  last = pairs.last() else return []
  holes_worth(pairs[..pairs.size - 1], names)
    + [Holes { area: worth(last.area, names), count: worth(last.count, names) }]
}

spec fn operated(left: Ratio, operator: Operator, right: Ratio) -> Ratio {
  match operator {
    :add => left.plus(right)
    :subtract => left.minus(right)
    :multiply => left.times(right)
    :divide => left.over(right)
  }
}

spec fn with_waste(amount: Ratio, percent: Ratio) -> Ratio {
  amount.times(Ratio { above: 1 }.plus(percent.over(Ratio { above: 100 })))
}

spec fn rounded_up(amount: Ratio, step: Ratio) -> Ratio {
  steps = amount.over(step)
  step.times(Ratio { above: (steps.above + steps.below - 1) / steps.below })
}

// `count` openings of `area` each.
spec data Holes { area: Ratio, count: Ratio }

spec fn holes_of(pairs: [(Fraction, Fraction)]) -> [Holes] {
  pairs.map(pair => Holes { area: pair.0.value(), count: pair.1.value() })
}

spec fn are_in_range(pairs: [(Fraction, Fraction)]) -> Bool {
  every pair in pairs {
    pair.0.value().above >= 0 and pair.1.value().above >= 0 and pair.1.value().below == 1
  }
}

spec fn deduction_for(mode: Mode, threshold: Ratio, area: Ratio) -> Ratio {
  match mode {
    :nothing => Ratio { above: 0 }
    :everything => area
    :over => if area.exceeds(threshold) { area } else { Ratio { above: 0 } }
    :excess => if area.exceeds(threshold) { area.minus(threshold) } else { Ratio { above: 0 } }
  }
}

spec fn deducted(mode: Mode, threshold: Ratio, holes: [Holes]) -> Ratio {
  last = holes.last() else return Ratio { above: 0 }
  deducted(mode, threshold, holes[..holes.size - 1])
    .plus(deduction_for(mode, threshold, last.area).times(last.count))
}

spec fn covered(holes: [Holes]) -> Ratio {
  last = holes.last() else return Ratio { above: 0 }
  covered(holes[..holes.size - 1]).plus(last.area.times(last.count))
}

spec fn net_of(gross: Fraction, rule: Rule, pairs: [(Fraction, Fraction)]) -> Ratio {
  gross.value().minus(deducted(rule.mode, rule.threshold.value(), holes_of(pairs)))
}
