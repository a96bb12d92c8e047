import ./parser

// The first two names in the text are an area and a length.
fn dimension(text: Str) -> Dimension? {
  dimension_of(parser.parse_formula(text), [units.area, Dimension { length: 1 }])
}

test "* adds powers and / subtracts them" {
  expect dimension("a * b * 1[kg/m3]") == Dimension { mass: 1 }
  expect dimension("a / b / b / b") == Dimension { length: -1 }
  expect dimension("a + 1[ft2] - b * b") == units.area
}

test "a call has the dimension of its first argument" {
  expect dimension("waste(a, 5[m/ft])") == units.area
  expect dimension("up(1[kg], 1[lb])") == Dimension { mass: 1 }
  expect dimension("net(a, r, 1[in2], 2)") == units.area
}

test "operands of the wrong dimension" {
  text = each(
    "a + b",
    "a - 1",
    "2 * (a + b)",
    "waste(a, b)",
    "waste(a + b, 1)",
    "up(a, b)",
    "net(1[m], r)",
    "net(a, r, 1[m], 1)",
    "net(a, r, a, 1, a, a)",
  )
  expect dimension(text) is none
}
