# Takeoff formula graph

A library that keeps a takeoff: named quantities, linked by formulas, that follow when a measurement changes. It checks units, deducts openings, refuses circular references, and makes sure that an order carries waste exactly once. SPEC.md has the rules, and NOTES.md the choices that it leaves open.

## The driver
Build it with `stet build`. It reads one operation a line:

    $ printf '%s\n' 'set wall m2 = 5[m] * 2400[mm]' 'order board m2 = waste(wall, 10)' \
        'set wall m2 = 14.4[m2]' 'get board ft2' | tmp/main
    ok wall
    ok board
    ok wall board
    board 170.500 ft2 wasted

## The library
src/takeoff.stet has `Graph()`, `apply`, `get`, `orders` and `dump`. A value is an exact `Fraction` of the unit that it's read in. A call that's refused fails with a `Refusal { word, details }`.

```stet
import ./takeoff { Graph }

fn main() {
  var graph = Graph()
  _ = graph.apply("set run m = 2[m] / 3; order trim m = waste(run, 10)")
  Console.print("{graph.get("trim", "cm").value}")  // 220/3
  _ = graph.apply("del run") catch refusal { Console.print(refusal.text()) }  // in-use run
}
```

## What's proved
These hold for numbers and formulas of any size.
- **Deductions (P1, src/deduction.stet).** Given whole numbers, the deduction refuses exactly when the openings exceed the gross. Otherwise it gives the gross less R5's deductions, which is never above the gross, or below the gross less the openings.
- **Waste (P2, src/waste.stet).** Given a formula and the state of each name, the check accepts exactly when every operation meets R6. Then no path through the formula holds two wastes, and the answer is wasted exactly when some path holds one.
- **Rounding up (P3, src/rounding.stet).** Given whole numbers, the result is the least multiple of the step that's enough.

## What's only tested
- What feeds those three and uses their answers: parsing, units, fractions, scaling them to whole numbers, and splitting a `net` whose denominators are very long. So are which waste fault is reported, passing states from one quantity to the next, and that an order line is wasted.
- P4 to P7. Random sequences of changes are compared with a model that recalculates the whole graph each time (src/promises.tests).
- The driver, on the spec's examples and on streams that fail.
- The limits (test/large.py). A change that reaches 100,000 entries takes a fraction of a second. The slowest line that we know, a `net` of 10,900 areas with unlike 1,000-digit denominators, takes about five.

The compiler checks that the library touches only memory, and that the driver uses only its arguments and the standard streams.
