import random { Rng }
import ./model { Refused }
import ./parser

// A name in the text is a rule that deducts the excess over a half.
fn value(text: Str) -> Fraction {
  rule = Value.rule(Rule { mode: :excess, threshold: Fraction(1, 2) })
  quantity_value(parser.parse_formula(text), [:value(rule)])
}

// A formula for 10 to this power.
fn ten_to(power: Size) -> Text { "(1{" * 10".repeat(power)})" }

test "operators are exact, and group from the left" {
  expect value("8 - 3 - 2") == Fraction(3)
  expect value("8 / 4 / 3") == Fraction(2, 3)
  expect value("0.1 + 0.2 * 3") == Fraction(7, 10)
  expect value("(1 - 3) * (1 - 4)") == Fraction(6)
}

test "waste takes a percentage from 0 to 100" {
  expect value("waste(8, 0)") == Fraction(8)
  expect value("waste(8, 12.5)") == Fraction(9)
  expect value("waste(8, 100)") == Fraction(16)
  expect value("waste(8, 100.000000000000001)") fails :range
}

test "up gives the least multiple that's enough" {
  expect value("up(0, 3)") == Fraction(0)
  expect value("up(2 / 3 * 3, 1)") == Fraction(2)
  expect value("up(1 / 3, 0.25)") == Fraction(1, 2)
}

test "net deducts fractions of an area" {
  expect value("net(20, r)") == Fraction(20)
  expect value("net(20, r, 0.5, 2, 2, 3)") == Fraction(31, 2)
  expect value("net(4 / 3, r, 2 / 3, 2, 99, 0)") == Fraction(1)
  expect value("net(4 / 3, r, 2 / 3, 2, 0.001, 1)") fails :openings
}

test "no quantity and no argument is negative, and a count is whole" {
  text = each(
    "1 - 2",
    "waste(0 - 1, 5) * 0",
    "waste(1, 0 - 5)",
    "up(0 - 1, 1) * 0",
    "up(1, 0 - 1)",
    "net(0 - 1, r)",
    "net(1, r, 0 - 1, 0)",
    "net(1, r, 0, 0 - 1)",
    "net(9, r, 1, 1.5)",
  )
  expect value(text) fails :range
}

test "operands' faults come first, and then the first listed" {
  expect value("waste(0 - 1, 1 / 0)") fails :div_zero
  expect value("net(0 - 1, r, 1, 1 / 0)") fails :div_zero
  expect value("waste(1, 101) / 0") fails :range
  expect value("up(0 - 1, 0)") fails :div_zero
  expect value("net(1, r, 2, 1, 1, 0.5)") fails :range
}

test "a result has at most 1,000 digits above and below" {
  longest = ten_to(999)
  expect value("{longest} * 9 + ({longest} - 1)").numerator.decimal() == "9".repeat(1000)
  expect value("1 / {longest} / 9").denominator.decimal().size == 1000

  text = each(
    "{longest} * 10 / 10",
    "(0 - 10) * {longest}",
    "1 / {longest} / 10",
    "waste({longest} * 5, 100)",
    "up({longest} * 9, {longest} * 2)",
    "net(9, r, 1 + 1 / {longest}, 1, 1 + 1 / 11, 1)",
  )
  expect value(text) fails :overflow
}

// Ten areas just above 0, whose long denominators are unlike, and ten that bring each up to 1.
fn unlike_pairs() -> List<(Fraction, Fraction)> {
  tiny = List.filled_by(10, i => Fraction(1).div(value("{ten_to(990)} + {i}")))
  areas = tiny + tiny.map(area => Fraction(1).sub(area))
  areas.map(area => (area, Fraction(3)))
}

test "net is exact when its areas have no short common denominator" {
  pairs = unlike_pairs()
  rule = Rule { mode: :everything, threshold: Fraction(1, 2) }
  expect short_denominator(Fraction(30), rule, pairs) is none
  expect net(Fraction(100, 3), rule, pairs) == Fraction(10, 3)
  expect net(Fraction(30), rule, pairs) == Fraction(0)
  expect net(Fraction(30), Rule { ..rule, mode: :nothing }, pairs) == Fraction(30)
  expect net(Fraction(30), Rule { ..rule, mode: each(:over, :excess) }, pairs) fails :overflow
  expect net(Fraction(2999, 100), Rule { ..rule, mode: each(Mode.all) }, pairs) fails :openings
}

test "by halves, over and excess deduct just the areas above the threshold" {
  // Each tiny area is below the threshold, and each of the others has a partner that makes 3.
  tiny = List.filled_by(10, i => Fraction(1).div(value("{ten_to(990)} + {i}")))
  areas = tiny + tiny.map(t => Fraction(1).add(t)) + tiny.map(t => Fraction(2).sub(t))
  pairs = areas.map(area => (area, Fraction(2))) + [(Fraction(1, 3), Fraction(5))]
  rule = Rule { mode: :over, threshold: Fraction(1, 3) }
  expect short_denominator(Fraction(70), rule, pairs) is none
  expect net(Fraction(70), rule, pairs) == Fraction(10)
  expect net(Fraction(70), Rule { ..rule, mode: :excess }, pairs) == Fraction(70, 3)
}

table mode_word(mode: Mode) -> Str {
  :nothing    => "none"
  :everything => "all"
  :over       => "over"
  :excess     => "excess"
}

fn as_ratio(value: Fraction) -> model.Ratio {
  model.Ratio { above: value.numerator, below: value.denominator.to_integer() }
}

// Makes pairs with long, unlike denominators. Most have a partner that cancels its long part, or
// else nearly every result would overflow.
fn random_pairs(edit rng: Rng, threshold: Fraction) -> List<(Fraction, Fraction)> {
  var pairs: List<(Fraction, Fraction)> = [(threshold, Fraction(rng.between(1, 3)))]
  for _ in 0..14 {
    digits = if rng.chance(0.5) { rng.between(495, 502) } else { rng.between(600, 999) }
    long = Nat.from_u64(10).pow(digits - 1).add(Nat.from_u64(rng.next()))
    tiny = Fraction.of(Nat.from_u64(1).to_integer(), long)
    count = Fraction(rng.below(4))

    // Areas beside the threshold fall on both sides of it, so their long parts don't cancel.
    middle = if rng.chance(0.06) { threshold } else { Fraction(rng.between(1, 12), 7) }
    pairs.push((middle.add(tiny), count))
    if rng.chance(0.94) { pairs.push((middle.sub(tiny), count)) }
  }

  rng.shuffle(edit pairs)
  pairs
}

fn limited_net(gross: Fraction, rule: Rule, pairs: [(Fraction, Fraction)]) -> Fraction {
  within_limit(net(gross, rule, pairs))
}

// Compares one random net with the model's, under each mode. Returns how each ended.
fn check_net_by_halves(edit rng: Rng) -> List<Text> {
  threshold = Fraction(rng.between(1, 5), 3)
  pairs = random_pairs(edit rng, threshold)

  // The gross is just below, at or just above the sum of the openings, or that sum rounded up.
  var gross = Fraction(0)
  for (area, count) in pairs { gross = gross.add(area.mul(count)) }
  if gross.denominator.compare(overflow_bound) >= 0 or rng.chance(0.4) {
    gross = up(gross, Fraction(1))
  }

  gross = gross.add(Fraction(rng.between(-1, 2), 11))

  arguments = [as_ratio(gross)] + pairs.flat_map(((area, count)) => [area, count].map(as_ratio))
  Mode.all.map(mode => {
    rule = Rule { mode, threshold }
    expect short_denominator(gross, rule, pairs) is none
    word = mode_word(mode)
    expected = model.within_limit(model.net(word, as_ratio(threshold), arguments)) catch refused {
      expect limited_net(gross, rule, pairs) fails fault and fault.name == refused.text
      return "{word} {refused.text}"
    }

    expect as_ratio(limited_net(gross, rule, pairs)) == expected
    "{word} {if expected.below.decimal().size > 400 { "long" } else { "short" }}"
  })
}

test "a net by halves agrees with the model" (seed: u32) {
  set_time_limit(120s)
  var rng = random.new(seed)
  _ = check_net_by_halves(edit rng)
}

test "random nets by halves end in every way, under each mode that deducts" {
  set_time_limit(120s)
  var rng = random.new(1), endings = Set<Text>()
  for _ in 0..40 { endings.extend(check_net_by_halves(edit rng)) }
  for mode in ["all", "over", "excess"] {
    for ending in ["short", "long", "openings", "overflow"] {
      expect endings.has("{mode} {ending}")
    }
  }
}
