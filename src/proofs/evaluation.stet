// Lemmas that carry the proofs about whole numbers over to fractions.
part of evaluation

proof fn waste_in_steps(amount: Ratio, percent: Ratio, share: Ratio, factor: Ratio, wasted: Ratio) {
  spec whole = Ratio { above: 100 }

  require share.equals(whole.plus(percent)), factor.equals(share.over(whole))
  require wasted.equals(amount.times(factor))

  claim wasted.equals(with_waste(amount, percent))

  exact_factor = Ratio { above: 1 }.plus(percent.over(whole))
  ratio.same_quotient(share, whole, whole.plus(percent), whole)
  ratio.equality_carries(factor, share.over(whole), exact_factor)
  ratio.same_product(amount, factor, amount, exact_factor)
  ratio.equality_carries(wasted, amount.times(factor), with_waste(amount, percent))
}

proof fn waste_is_bounded(wasted: Ratio, amount: Ratio, percent: Ratio) {
  require wasted.equals(with_waste(amount, percent))
  require amount.above >= 0, percent.above >= 0, not percent.exceeds(Ratio { above: 100 })
  claim not amount.exceeds(wasted) and not wasted.exceeds(amount.plus(amount))

  exact = with_waste(amount, percent)
  ratio.same_order(wasted, amount, exact, amount)
  ratio.same_order(wasted, amount.plus(amount), exact, amount.plus(amount))
  mul_monotonic(percent.above, 100 * percent.below, amount.above * amount.below * amount.below)
  mul_nonnegative(percent.above, amount.above * amount.below)
}

// The last four are whole numbers: three numerators, and their common denominator.
proof fn scaled_rounding(
  amount: Ratio,
  step: Ratio,
  rounded: Ratio,
  x: Int,
  s: Int,
  r: Int,
  common: Int,
) {
  require common > 0, s > 0, x >= 0, r % s == 0, x <= r < x + s
  require amount.equals(Ratio { above: x, below: common }),
    step.equals(Ratio { above: s, below: common })
  require rounded.equals(Ratio { above: r, below: common })
  claim rounded.is_multiple_of(step)
  claim not amount.exceeds(rounded) and amount.exceeds(rounded.minus(step))

  (like_amount, like_step) = (Ratio { above: x, below: common }, Ratio { above: s, below: common })
  like_rounded = Ratio { above: r, below: common }
  ratio.same_order(amount, rounded, like_amount, like_rounded)
  ratio.same_sum(rounded, step, like_rounded, like_step)
  ratio.same_order(amount, rounded.minus(step), like_amount, like_rounded.minus(like_step))
  mul_monotonic(r - s + 1, x, common * common)
  ratio.equal_ratios_share_a_sign(step, like_step)
  ratio.equality_carries(rounded, like_rounded, step.times(Ratio { above: r / s }))
  ratio.whole_steps_are_a_multiple(rounded, r / s, step)
}
