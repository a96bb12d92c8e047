// Lemmas that carry the proofs about whole numbers over to fractions.
part of evaluation

proof fn waste_in_steps(amount: Ratio, percent: Ratio, share: Ratio, factor: Ratio, wasted: Ratio) {
  spec whole = Ratio { above: 100 }

  require share.equals(whole.plus(percent)), factor.equals(share.over(whole))
  require wasted.equals(amount.times(factor))

  claim wasted.equals(with_waste(amount, percent))

  exact_factor = Ratio { above: 1 }.plus(percent.over(whole))
  ratio.equality_carries(factor, share.over(whole), exact_factor)
}

proof fn waste_is_bounded(wasted: Ratio, amount: Ratio, percent: Ratio) {
  require wasted.equals(with_waste(amount, percent))
  require amount.above >= 0, percent.above >= 0, not percent.exceeds(Ratio { above: 100 })
  claim not amount.exceeds(wasted) and not wasted.exceeds(amount.plus(amount))

  exact = with_waste(amount, percent)
  ratio.same_order(wasted, amount, exact, amount)
  ratio.same_order(wasted, amount.plus(amount), exact, amount.plus(amount))
  mul_monotonic(percent.above, 100 * percent.below, amount.above * amount.below * amount.below)
  mul_nonnegative(percent.above, amount.above * amount.below)
}

// The last four are whole numbers: three numerators, and their common denominator.
proof fn scaled_rounding(
  amount: Ratio,
  step: Ratio,
  rounded: Ratio,
  x: Int,
  s: Int,
  r: Int,
  common: Int,
) {
  require common > 0, s > 0, x >= 0, r % s == 0, x <= r < x + s
  require amount.equals(Ratio { above: x, below: common }),
    step.equals(Ratio { above: s, below: common })
  require rounded.equals(Ratio { above: r, below: common })
  claim rounded.is_multiple_of(step)
  claim not amount.exceeds(rounded) and amount.exceeds(rounded.minus(step))

  (like_amount, like_step) = (Ratio { above: x, below: common }, Ratio { above: s, below: common })
  like_rounded = Ratio { above: r, below: common }
  ratio.same_order(amount, rounded, like_amount, like_rounded)
  ratio.same_order(amount, rounded.minus(step), like_amount, like_rounded.minus(like_step))
  mul_monotonic(r - s + 1, x, common * common)
  ratio.equality_carries(rounded, like_rounded, step.times(Ratio { above: r / s }))
}

proof fn everything_is_covered(threshold: Ratio, holes: [Holes]) {
  claim deducted(:everything, threshold, holes) == covered(holes)
}

// Whether `openings` are the same as `holes`, with each area's numerator over `common`.
spec fn are_scaled(holes: [Holes], openings: [Opening], common: Int) -> Bool {
  common > 0 and holes.size == openings.size and every i in 0..holes.size {
    holes[i].area.equals(Ratio { above: openings[i].area.value(), below: common })
      and holes[i].count == Ratio { above: openings[i].count.value() }
  }
}

proof fn scaled_deduction(mode: Mode, threshold: Ratio, area: Ratio, t: Int, a: Int, common: Int) {
  require common > 0, threshold.equals(Ratio { above: t, below: common })
  require area.equals(Ratio { above: a, below: common })
  claim deduction_for(mode, threshold, area)
    .equals(Ratio { above: deduction.deduction_for(mode, t, a), below: common })
}

proof fn scaled_step(before: Ratio, each: Ratio, sum: Int, part: Int, count: Int, common: Int) {
  require common > 0, before.equals(Ratio { above: sum, below: common })
  require each.equals(Ratio { above: part, below: common })
  claim before.plus(each.times(Ratio { above: count }))
    .equals(Ratio { above: sum + part * count, below: common })
}

proof fn scaled_sum(
  mode: Mode,
  threshold: Ratio,
  holes: [Holes],
  t: Int,
  openings: [Opening],
  common: Int,
) {
  require are_scaled(holes, openings, common), threshold.equals(Ratio { above: t, below: common })
  claim deducted(mode, threshold, holes)
    .equals(Ratio { above: deduction.total_deduction(mode, t, openings), below: common })

  if holes.size > 0 {
    n = holes.size - 1
    scaled_sum(mode, threshold, holes[..n], t, openings[..n], common)
    scaled_deduction(mode, threshold, holes[n].area, t, openings[n].area.value(), common)
    part = deduction.deduction_for(mode, t, openings[n].area.value())
    sum = deduction.total_deduction(mode, t, openings[..n])
    scaled_step(
      deducted(mode, threshold, holes[..n]),
      deduction_for(mode, threshold, holes[n].area),
      sum,
      part,
      openings[n].count.value(),
      common,
    )
  }
}

// `g` and `t` are the numerators of the gross and the threshold over `common`.
proof fn scaled_net(
  gross: Ratio,
  mode: Mode,
  threshold: Ratio,
  holes: [Holes],
  g: Int,
  t: Int,
  openings: [Opening],
  common: Int,
) {
  require are_scaled(holes, openings, common), threshold.equals(Ratio { above: t, below: common })
  require gross.equals(Ratio { above: g, below: common })
  claim covered(holes).exceeds(gross) == (deduction.total_area(openings) > g)
  claim Ratio { above: g - deduction.total_deduction(mode, t, openings), below: common }.equals(
    gross.minus(deducted(mode, threshold, holes))
  )

  like_gross = Ratio { above: g, below: common }
  like_covered = Ratio { above: deduction.total_area(openings), below: common }
  scaled_sum(:everything, threshold, holes, t, openings, common)
  everything_is_covered(threshold, holes)
  prove deduction.total_deduction(:everything, t, openings) == deduction.total_area(openings)
  ratio.same_order(covered(holes), gross, like_covered, like_gross)

  scaled_sum(mode, threshold, holes, t, openings, common)
}

proof fn halves_add_up(mode: Mode, threshold: Ratio, holes: [Holes], at: Int) {
  require 0 <= at <= holes.size
  claim deducted(mode, threshold, holes)
    == deducted(mode, threshold, holes[..at]).plus(deducted(mode, threshold, holes[at..]))

  if at < holes.size {
    n = holes.size - 1
    halves_add_up(mode, threshold, holes[..n], at)
  }
}

proof fn deductions_are_bounded(mode: Mode, threshold: Ratio, holes: [Holes]) {
  require threshold.above >= 0,
    every each in holes { each.area.above >= 0 and each.count.above >= 0 }
  claim deducted(mode, threshold, holes).above >= 0
  claim not deducted(mode, threshold, holes).exceeds(covered(holes))

  if holes.size > 0 {
    n = holes.size - 1
    deductions_are_bounded(mode, threshold, holes[..n])
    Holes { area, count } = holes[n]
    each = deduction_for(mode, threshold, area)

    ratio.sums_keep_order(
      deducted(mode, threshold, holes[..n]),
      each.times(count),
      covered(holes[..n]),
      area.times(count),
    )
  }
}

proof fn net_is_bounded(gross: Fraction, rule: Rule, pairs: [(Fraction, Fraction)], area: Ratio) {
  spec holes = holes_of(pairs)

  require are_in_range(pairs), area.equals(net_of(gross, rule, pairs))

  claim not area.exceeds(gross.value()) and not gross.value().minus(covered(holes)).exceeds(area)
  claim if area.above < 0 { covered(holes).exceeds(gross.value()) }
  claim if area.above >= 0 and rule.mode == :everything {
    not covered(holes).exceeds(gross.value())
  }

  (whole, taken) = (gross.value(), deducted(rule.mode, rule.threshold.value(), holes))
  deductions_are_bounded(rule.mode, rule.threshold.value(), holes)
  everything_is_covered(rule.threshold.value(), holes)
  ratio.equal_ratios_share_a_sign(area, whole.minus(taken))
  ratio.same_order(area, whole, whole.minus(taken), whole)
  ratio.same_order(
    area,
    whole.minus(covered(holes)),
    whole.minus(taken),
    whole.minus(covered(holes)),
  )
  mul_nonnegative(taken.above, whole.below * whole.below)
  mul_monotonic(
    taken.above * covered(holes).below,
    covered(holes).above * taken.below,
    whole.below * whole.below,
  )
}

// If all the openings fit in the gross, so does each half of them.
proof fn halves_fit(gross: Ratio, pairs: [(Fraction, Fraction)], at: Int) {
  require are_in_range(pairs), 0 <= at <= pairs.size
  claim if not covered(holes_of(pairs)).exceeds(gross) {
    not covered(holes_of(pairs[..at])).exceeds(gross)
      and not covered(holes_of(pairs[at..])).exceeds(gross)
  }

  (holes, zero) = (holes_of(pairs), Ratio { above: 0 })
  (left, right) = (holes[..at], holes[at..])
  prove holes_of(pairs[..at]) == left and holes_of(pairs[at..]) == right
  halves_add_up(:everything, zero, holes, at)
  everything_is_covered(zero, holes)
  everything_is_covered(zero, left)
  everything_is_covered(zero, right)
  deductions_are_bounded(:everything, zero, left)
  deductions_are_bounded(:everything, zero, right)
  ratio.sums_keep_order(covered(left), zero, covered(left), covered(right))
  ratio.sums_keep_order(zero, covered(right), covered(left), covered(right))
  if not covered(holes).exceeds(gross) {
    ratio.order_carries(covered(left), covered(holes), gross)
    ratio.order_carries(covered(right), covered(holes), gross)
  }
}

// `extra` is the numerator of the gross, over the product of the halves' denominators.
proof fn halves_join(
  gross: Fraction,
  rule: Rule,
  pairs: [(Fraction, Fraction)],
  at: Int,
  left: Ratio,
  right: Ratio,
  extra: Int,
) {
  spec sum = left.plus(right)

  require 0 <= at <= pairs.size, gross.value().equals(Ratio { above: extra, below: sum.below })
  require left.equals(net_of(gross, rule, pairs[..at])),
    right.equals(net_of(gross, rule, pairs[at..]))

  claim Ratio { above: sum.above - extra, below: sum.below }.equals(net_of(gross, rule, pairs))

  holes = holes_of(pairs)
  prove holes_of(pairs[..at]) == holes[..at] and holes_of(pairs[at..]) == holes[at..]
  halves_add_up(rule.mode, rule.threshold.value(), holes, at)
  first = deducted(rule.mode, rule.threshold.value(), holes[..at])
  second = deducted(rule.mode, rule.threshold.value(), holes[at..])
  gross_counts_twice(gross.value(), first, second, left, right, extra)
}

proof fn gross_counts_twice(
  gross: Ratio,
  first: Ratio,
  second: Ratio,
  left: Ratio,
  right: Ratio,
  extra: Int,
) {
  spec sum = left.plus(right)
  spec joined = Ratio { above: sum.above - extra, below: sum.below }

  require gross.equals(Ratio { above: extra, below: sum.below })
  require left.equals(gross.minus(first)), right.equals(gross.minus(second))

  claim joined.equals(gross.minus(first.plus(second)))

  exact_sum = gross.minus(first).plus(gross.minus(second))
  like_gross = Ratio { above: extra, below: sum.below }
  ratio.equality_carries(joined, sum.minus(like_gross), exact_sum.minus(gross))
  gross_cancels(gross, first, second)
}

proof fn gross_cancels(gross: Ratio, first: Ratio, second: Ratio) {
  spec long = gross.minus(first).plus(gross.minus(second)).minus(gross)
  spec short = gross.minus(first.plus(second))
  claim long.equals(short)

  factor = gross.below * gross.below
  prove long.above == short.above * factor and long.below == short.below * factor
}

// Each operation gives equal results for equal operands, however they're written. So reducing the
// parts of a formula doesn't change what the whole is worth.

proof fn same_operation(
  value: Ratio,
  a: Ratio,
  operator: Operator,
  b: Ratio,
  like_a: Ratio,
  like_b: Ratio,
) {
  require value.equals(operated(a, operator, b)), a.equals(like_a), b.equals(like_b)
  claim value.equals(operated(like_a, operator, like_b))

  ratio.same_quotient(a, b, like_a, like_b)
  ratio.equality_carries(value, operated(a, operator, b), operated(like_a, operator, like_b))
}

proof fn same_waste(value: Ratio, x: Ratio, p: Ratio, like_x: Ratio, like_p: Ratio) {
  require value.equals(with_waste(x, p)), x.equals(like_x), p.equals(like_p)
  claim value.equals(with_waste(like_x, like_p))
}

proof fn same_rounding(value: Ratio, x: Ratio, step: Ratio, like_x: Ratio, like_step: Ratio) {
  require value.is_multiple_of(step), not x.exceeds(value), x.exceeds(value.minus(step))
  require x.above >= 0, x.equals(like_x), step.equals(like_step)
  claim value.equals(rounded_up(like_x, like_step))

  count = Ratio { above: (value.above * step.below) / (step.above * value.below) }
  enough = like_step.times(count)
  ratio.same_order(x, value, like_x, enough)
  ratio.same_order(x, value.minus(step), like_x, enough.minus(like_step))
  ratio.equal_ratios_share_a_sign(x, like_x)
  least_steps_round_up(like_x, like_step, count.above)
}

proof fn least_steps_round_up(x: Ratio, step: Ratio, count: Int) {
  spec enough = step.times(Ratio { above: count })

  require x.above >= 0, step.above > 0, not x.exceeds(enough), x.exceeds(enough.minus(step))

  claim enough == rounded_up(x, step)

  Ratio { above, below } = x.over(step)
  prove above * step.below > (count - 1) * below * step.below
}

spec fn are_alike(holes: [Holes], like: [Holes]) -> Bool {
  holes.size == like.size and every i in 0..holes.size {
    holes[i].area.equals(like[i].area) and holes[i].count.equals(like[i].count)
  }
}

proof fn same_deductions(mode: Mode, threshold: Ratio, holes: [Holes], like: [Holes]) {
  require are_alike(holes, like)
  claim deducted(mode, threshold, holes).equals(deducted(mode, threshold, like))

  if holes.size > 0 {
    n = holes.size - 1
    same_deductions(mode, threshold, holes[..n], like[..n])
    each = deduction_for(mode, threshold, holes[n].area)
    like_each = deduction_for(mode, threshold, like[n].area)
    ratio.same_sum(
      deducted(mode, threshold, holes[..n]),
      each.times(holes[n].count),
      deducted(mode, threshold, like[..n]),
      like_each.times(like[n].count),
    )
  }
}

proof fn same_net(
  value: Ratio,
  gross: Fraction,
  rule: Rule,
  pairs: [(Fraction, Fraction)],
  like_gross: Ratio,
  like: [Holes],
) {
  spec like_taken = deducted(rule.mode, rule.threshold.value(), like)

  require value.equals(net_of(gross, rule, pairs))
  require gross.value().equals(like_gross), are_alike(holes_of(pairs), like)

  claim value.equals(like_gross.minus(like_taken))

  taken = deducted(rule.mode, rule.threshold.value(), holes_of(pairs))
  same_deductions(rule.mode, rule.threshold.value(), holes_of(pairs), like)
  ratio.same_sum(gross.value(), taken, like_gross, like_taken)
}

proof fn same_count(count: Ratio, like: Ratio) {
  require count.equals(like), count.below == 1
  claim like.is_multiple_of(Ratio { above: 1 })
}

proof fn same_fit(
  gross: Fraction,
  pairs: [(Fraction, Fraction)],
  like_gross: Ratio,
  like: [Holes],
) {
  spec holes = holes_of(pairs)

  require gross.value().equals(like_gross), are_alike(holes, like)
  require gross.value().above >= 0, are_in_range(pairs), not covered(holes).exceeds(gross.value())

  claim fit_in(like, like_gross)

  zero = Ratio { above: 0 }
  same_deductions(:everything, zero, holes, like)
  everything_is_covered(zero, holes)
  everything_is_covered(zero, like)  // So both cover the same area.
  ratio.same_order(covered(holes), gross.value(), covered(like), like_gross)
  ratio.equal_ratios_share_a_sign(gross.value(), like_gross)
  prove every i in 0..like.size {
    like[i].area.above >= 0
      and like[i].count.above >= 0
      and like[i].count.is_multiple_of(Ratio { above: 1 })
  } by {
    ratio.equal_ratios_share_a_sign(holes[i].area, like[i].area)
    same_count(holes[i].count, like[i].count)
  }
}
