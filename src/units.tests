fn unit(text: Str) -> Unit {
  (above, below) = text.cut('/')
  symbol = Symbol.find(above) else panic("not a symbol")
  Unit { symbol, per: if below is some(per) { Symbol.find(per) } else { none } }
}

// Returns how many of the second unit make one of the first.
fn ratio(from: Str, to: Str) -> Fraction { unit(to).from_base(unit(from).to_base(Fraction(1))) }

test "there are just the symbols that R1 lists" {
  expect meanings.size == 23
  expect Symbol.find(each("rod", "m4", "l2", "kg2", "M", "")) is none
}

test "units have their familiar ratios" {
  expect ratio("m", "mm") == Fraction(1000)
  expect ratio("m2", "cm2") == Fraction(10_000)
  expect ratio("in", "mm") == Fraction(254, 10)
  expect ratio("ft", "in") == Fraction(12)
  expect ratio("ft2", "in2") == Fraction(144)
  expect ratio("yd3", "ft3") == Fraction(27)
  expect ratio("l", "cm3") == Fraction(1000)
  expect ratio("t", "kg") == Fraction(1000)
  expect ratio("lb", "kg") == Fraction(45_359_237, 100_000_000)
  expect ratio("kg/l", "t/m3") == Fraction(1)
}

test "a quotient subtracts powers, and keeps its spelling" {
  expect unit("kg/m3").dimension() == Dimension { length: -3, mass: 1 }
  expect unit("l/mm").dimension() == area
  expect unit("ft/m").dimension() == dimensionless
  expect unit("m/ea").text() == "m/ea"
  expect each_unit.text() == "ea"
}
