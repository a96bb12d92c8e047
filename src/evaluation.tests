import ./parser

// A name in the text is a rule that deducts the excess over a half.
fn value(text: Str) -> Fraction {
  rule = Value.rule(Rule { mode: :excess, threshold: Fraction(1, 2) })
  quantity_value(parser.parse_formula(text), [rule])
}

// A formula for 10 to this power.
fn ten_to(power: Size) -> Text { "(1{" * 10".repeat(power)})" }

test "operators are exact, and group from the left" {
  expect value("8 - 3 - 2") == Fraction(3)
  expect value("8 / 4 / 3") == Fraction(2, 3)
  expect value("0.1 + 0.2 * 3") == Fraction(7, 10)
  expect value("(1 - 3) * (1 - 4)") == Fraction(6)
}

test "waste takes a percentage from 0 to 100" {
  expect value("waste(8, 0)") == Fraction(8)
  expect value("waste(8, 12.5)") == Fraction(9)
  expect value("waste(8, 100)") == Fraction(16)
  expect value("waste(8, 100.000000000000001)") fails :range
}

test "up gives the least multiple that's enough" {
  expect value("up(0, 3)") == Fraction(0)
  expect value("up(2 / 3 * 3, 1)") == Fraction(2)
  expect value("up(1 / 3, 0.25)") == Fraction(1, 2)
}

test "net deducts fractions of an area" {
  expect value("net(20, r)") == Fraction(20)
  expect value("net(20, r, 0.5, 2, 2, 3)") == Fraction(31, 2)
  expect value("net(4 / 3, r, 2 / 3, 2, 99, 0)") == Fraction(1)
  expect value("net(4 / 3, r, 2 / 3, 2, 0.001, 1)") fails :openings
}

test "no quantity and no argument is negative, and a count is whole" {
  text = each(
    "1 - 2",
    "waste(0 - 1, 5) * 0",
    "waste(1, 0 - 5)",
    "up(0 - 1, 1) * 0",
    "up(1, 0 - 1)",
    "net(0 - 1, r)",
    "net(1, r, 0 - 1, 0)",
    "net(1, r, 0, 0 - 1)",
    "net(9, r, 1, 1.5)",
  )
  expect value(text) fails :range
}

test "operands' faults come first, and then the first listed" {
  expect value("waste(0 - 1, 1 / 0)") fails :div_zero
  expect value("net(0 - 1, r, 1, 1 / 0)") fails :div_zero
  expect value("waste(1, 101) / 0") fails :range
  expect value("up(0 - 1, 0)") fails :div_zero
  expect value("net(1, r, 2, 1, 1, 0.5)") fails :range
}

test "a result has at most 1,000 digits above and below" {
  longest = ten_to(999)
  expect value("{longest} * 9 + ({longest} - 1)").numerator.decimal() == "9".repeat(1000)
  expect value("1 / {longest} / 9").denominator.decimal().size == 1000

  text = each(
    "{longest} * 10 / 10",
    "(0 - 10) * {longest}",
    "1 / {longest} / 10",
    "waste({longest} * 5, 100)",
    "up({longest} * 9, {longest} * 2)",
    "net(9, r, 1 + 1 / {longest}, 1, 1 + 1 / 11, 1)",
  )
  expect value(text) fails :overflow
}

// Ten areas just above 0, whose long denominators are unlike, and ten that bring each up to 1.
fn unlike_pairs() -> List<(Fraction, Fraction)> {
  tiny = List.filled_by(10, i => Fraction(1).div(value("{ten_to(990)} + {i}")))
  areas = tiny + tiny.map(area => Fraction(1).sub(area))
  areas.map(area => (area, Fraction(3)))
}

test "net is exact when its areas have no short common denominator" {
  pairs = unlike_pairs()
  rule = Rule { mode: :everything, threshold: Fraction(1, 2) }
  expect short_denominator(Fraction(30), rule, pairs) is none
  expect net(Fraction(100, 3), rule, pairs) == Fraction(10, 3)
  expect net(Fraction(30), rule, pairs) == Fraction(0)
  expect net(Fraction(30), Rule { ..rule, mode: :nothing }, pairs) == Fraction(30)
  expect net(Fraction(30), Rule { ..rule, mode: each(:over, :excess) }, pairs) fails :overflow
  expect net(Fraction(2999, 100), Rule { ..rule, mode: each(Mode.all) }, pairs) fails :openings
}

test "the slowest fraction to reduce that has 1,000 digits isn't taken for an overflow" {
  // Neighbouring Fibonacci numbers take Euclid's algorithm the most steps.
  var low = Nat.from_u64(1), high = Nat.from_u64(2)
  while low.add(high).compare(too_long) < 0 { (low, high) = (high, low.add(high)) }
  expect reduce_long(low.mul(too_long), high.mul(too_long)) == Fraction.of(low.to_integer(), high)
}
