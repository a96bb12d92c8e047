// The rational numbers of school arithmetic, which claims use to say what a Fraction is worth.
// Nothing here is run, and nothing is reduced.

pub spec data Ratio { above: Int, below: Int = 1 } where below > 0

pub spec fn Ratio.equals(self, other: Ratio) -> Bool {
  @above * other.below == other.above * @below
}

pub spec fn Ratio.exceeds(self, other: Ratio) -> Bool {
  @above * other.below > other.above * @below
}

pub spec fn Ratio.plus(self, other: Ratio) -> Ratio {
  Ratio { above: @above * other.below + other.above * @below, below: @below * other.below }
}

pub spec fn Ratio.minus(self, other: Ratio) -> Ratio {
  Ratio { above: @above * other.below - other.above * @below, below: @below * other.below }
}

pub spec fn Ratio.times(self, other: Ratio) -> Ratio {
  Ratio { above: @above * other.above, below: @below * other.below }
}

// Dividing by 0 gives 0, which no claim relies on.
pub spec fn Ratio.over(self, other: Ratio) -> Ratio {
  if other.above == 0 { return Ratio { above: 0 } }
  if other.above > 0 {
    return Ratio { above: @above * other.below, below: @below * other.above }
  }

  Ratio { above: -@above * other.below, below: -@below * other.above }
}

pub spec fn Ratio.is_multiple_of(self, step: Ratio) -> Bool {
  step.above > 0 and (@above * step.below) % (step.above * @below) == 0
}

pub proof fn equal_ratios_share_a_sign(a: Ratio, b: Ratio) {
  require a.equals(b)
  claim (a.above < 0) == (b.above < 0) and (a.above == 0) == (b.above == 0)
}

pub proof fn equality_carries(a: Ratio, b: Ratio, c: Ratio) {
  require a.equals(b), b.equals(c)
  claim a.equals(c)
}

// A ratio can stand in for one that equals it, in a comparison or in arithmetic.
pub proof fn same_order(a: Ratio, b: Ratio, like_a: Ratio, like_b: Ratio) {
  require a.equals(like_a), b.equals(like_b)
  claim a.exceeds(b) == like_a.exceeds(like_b)
  claim b.exceeds(a) == like_b.exceeds(like_a)
}

pub proof fn same_sum(a: Ratio, b: Ratio, like_a: Ratio, like_b: Ratio) {
  require a.equals(like_a), b.equals(like_b)
  claim a.plus(b).equals(like_a.plus(like_b))
  claim a.minus(b).equals(like_a.minus(like_b))
}

pub proof fn same_quotient(a: Ratio, b: Ratio, like_a: Ratio, like_b: Ratio) {
  require a.equals(like_a), b.equals(like_b)
  claim a.over(b).equals(like_a.over(like_b))
}

pub proof fn order_carries(low: Ratio, middle: Ratio, high: Ratio) {
  require not low.exceeds(middle), not middle.exceeds(high)
  claim not low.exceeds(high)
}

pub proof fn sums_keep_order(a: Ratio, b: Ratio, high_a: Ratio, high_b: Ratio) {
  require not a.exceeds(high_a), not b.exceeds(high_b)
  claim not a.plus(b).exceeds(high_a.plus(high_b))
}
