// Units and their dimensions (R1).
import ./fraction { Fraction }

// The powers of length and of mass.
pub data Dimension { length: Int = 0, mass: Int = 0 }

pub const dimensionless = Dimension {}
pub const area = Dimension { length: 2 }

pub fn Dimension.times(self, other: Dimension) -> Dimension {
  Dimension { length: @length + other.length, mass: @mass + other.mass }
}

pub fn Dimension.over(self, other: Dimension) -> Dimension {
  Dimension { length: @length - other.length, mass: @mass - other.mass }
}

// `size` is one of the unit, in base units.
type Meaning { size: Fraction, dimension: Dimension }

const meanings: Map<Text, Meaning> = all_meanings()

fn all_meanings() -> Map<Text, Meaning> {
  mass = Dimension { mass: 1 }
  volume = Dimension { length: 3 }
  var all = Map<Text, Meaning>()
  all["ea"] = Meaning { size: Fraction(1), dimension: dimensionless }
  all["l"] = Meaning { size: Fraction(1, 1000), dimension: volume }
  all["kg"] = Meaning { size: Fraction(1), dimension: mass }
  all["t"] = Meaning { size: Fraction(1000), dimension: mass }
  all["lb"] = Meaning { size: Fraction(45_359_237, 100_000_000), dimension: mass }

  lengths = [
    ("mm", Fraction(1, 1000)),
    ("cm", Fraction(1, 100)),
    ("m", Fraction(1)),
    ("in", Fraction(254, 10_000)),
    ("ft", Fraction(3048, 10_000)),
    ("yd", Fraction(9144, 10_000)),
  ]
  for (symbol, size) in lengths {
    all[symbol] = Meaning { size, dimension: Dimension { length: 1 } }
    all["{symbol}2"] = Meaning { size: size.mul(size), dimension: area }
    all["{symbol}3"] = Meaning { size: size.mul(size).mul(size), dimension: volume }
  }

  all
}

// One of R1's symbols, by its position in `meanings`.
pub type Symbol { position: Int }

pub fn Symbol.find(text: Str) -> Symbol? { Symbol { position: try meanings.position(text) } }

fn Symbol.text(self) -> Str { meanings.key_at(@position) }

fn Symbol.meaning(self) -> read Meaning { meanings.value_at(@position) }

// A symbol, or the quotient of two.
pub data Unit { symbol: Symbol, per: Symbol? = none }

pub const each_unit = Unit { symbol: Symbol.find("ea") else panic("R1 has ea") }

pub fn Unit.text(self) -> Text {
  if @per is some(per) { "{@symbol.text()}/{per.text()}" } else { @symbol.text() }
}

pub fn Unit.dimension(self) -> Dimension {
  above = @symbol.meaning().dimension
  if @per is some(per) { above.over(per.meaning().dimension) } else { above }
}

// Converts an amount of this unit to base units.
pub fn Unit.to_base(self, amount: Fraction) -> Fraction {
  scaled = amount.mul(@symbol.meaning().size)
  if @per is some(per) { scaled.div(per.meaning().size) } else { scaled }
}

// Converts a value in base units to this unit.
pub fn Unit.from_base(self, value: Fraction) -> Fraction {
  scaled = value.div(@symbol.meaning().size)
  if @per is some(per) { scaled.mul(per.meaning().size) } else { scaled }
}
