// The rational numbers of school arithmetic, which claims use to say what a Fraction is worth.
// Nothing here is run, and nothing is reduced.

pub spec data Ratio { above: Int, below: Int = 1 } where below > 0

pub spec fn Ratio.equals(self, other: Ratio) -> Bool {
  @above * other.below == other.above * @below
}

pub spec fn Ratio.exceeds(self, other: Ratio) -> Bool {
  @above * other.below > other.above * @below
}

pub spec fn Ratio.plus(self, other: Ratio) -> Ratio {
  Ratio { above: @above * other.below + other.above * @below, below: @below * other.below }
}

pub spec fn Ratio.minus(self, other: Ratio) -> Ratio {
  Ratio { above: @above * other.below - other.above * @below, below: @below * other.below }
}

pub spec fn Ratio.times(self, other: Ratio) -> Ratio {
  Ratio { above: @above * other.above, below: @below * other.below }
}

pub proof fn equal_ratios_share_a_sign(a: Ratio, b: Ratio) {
  require a.equals(b)
  claim (a.above < 0) == (b.above < 0) and (a.above == 0) == (b.above == 0)
}
