fn number(numerator: Int, denominator: u64 = 1) -> Formula {
  :literal(Literal { value: Fraction(numerator, denominator), dimension: units.dimensionless })
}

test "a literal is exact, and in base units" {
  expect parse_formula("007.250") == number(29, 4)
  expect parse_formula("2.4[mm/m]") == number(24, 10_000)
  expect parse_formula("1[cm2]")
    == :literal(Literal { value: Fraction(1, 10_000), dimension: units.area })
}

test "* and / bind tighter, and a name keeps its slot" {
  product = Formula.chain(:name(1), [Operation { operator: :divide, operand: :name(0) }])
  operations: List<Operation> = [
    Operation { operator: :subtract, operand: product },
    Operation { operator: :add, operand: number(1) },
  ]
  expect parse_formula(each("a-b/a+1", " a -\t( b / a ) + 1 ")) == :chain(:name(0), operations)
}

test "a function's name is only special before a parenthesis" {
  expect parse_formula("waste (waste, up)") == :waste(:name(0), :name(1))
  expect parse_formula("up(net,1)") == :up(:name(0), number(1))
  expect parse_formula("up(sum, sum ( sum ))") == :up(:name(0), :sum(1))
  expect parse_formula("net(g, r)") == :net(:name(0), 1, [])
  expect parse_formula("net(g, r, g, 2)")
    == :net(:name(0), 1, [Pair { area: :name(0), count: number(2) }])
}

test "malformed formulas" {
  text = each(
    "",
    "-1",
    "1.",
    ".5",
    "1e3",
    "2m",
    "1 2",
    "1 .5",
    "1 [m]",
    "1[ m]",
    "1[m ]",
    "1[]",
    "1[m",
    "1[kg /m]",
    "1[kg/ m]",
    "1[m/m/m]",
    "1[M]",
    "1[2]",
    "A",
    "_a",
    "a b",
    "a +",
    "(a",
    "a)",
    "()",
    "a\r",
    "a\n+ b",
    "é",
    "a # b",
    "max(1, 2)",
    "waste(1)",
    "up(1, 2, 3)",
    "net(g)",
    "net(g, 1)",
    "net(g, (r))",
    "net(g, r + s)",
    "net(g, r, a)",
    "net(g, r,)",
    "sum()",
    "sum(1)",
    "sum((g))",
    "sum(g + h)",
    "sum(g, h)",
  )
  expect parse_formula(text) fails Refusal { word: :syntax, details: [] }
}

test "the leftmost bad symbol is reported, unless the text is malformed" {
  expect parse_formula("1[m/rod] + 1[ell]") fails Refusal { word: :bad_unit, details: ["rod"] }
  expect parse_formula("1[rod] +") fails Refusal { word: :syntax, .. }
}

test "names, symbols, digits and nesting stop at their limits" {
  _ = parse_formula("a".repeat(64))
  expect parse_formula("a".repeat(65)) fails Refusal { word: :syntax, .. }
  expect parse_formula("1[{"a".repeat(64)}]") fails Refusal { word: :bad_unit, .. }
  expect parse_formula("1[{"a".repeat(65)}]") fails Refusal { word: :syntax, .. }

  nines = "9".repeat(15)
  _ = parse_formula("{nines}.{nines}")
  expect parse_formula(each("0{nines}", "0.{nines}0")) fails Refusal { word: :syntax, .. }

  deepest = "{"up((".repeat(50)}1{"), 1)".repeat(50)}"
  _ = parse_formula("{deepest} + {deepest}")
  expect parse_formula("({deepest})") fails Refusal { word: :syntax, .. }

  deepest_sum = "{"(".repeat(99)}sum(g){")".repeat(99)}"
  _ = parse_formula(deepest_sum)
  expect parse_formula("({deepest_sum})") fails Refusal { word: :syntax, .. }
}

test "each edit keeps its own text and names" {
  edits =
    parse_change("\tset  set m=b+\ta*b ;del del; order o kg/m3 = net(a, b) ;rule r over 1[m2]")
  expect edits.map(one => one.name) == ["set", "del", "o", "r"]
  expect edits.filter_map(one => one.entry?.source.text)
    == ["set  set m=b+\ta*b", "order o kg/m3 = net(a, b)", "rule r over 1[m2]"]
  expect edits.map(one => one.references.map(used => "{used.role.name} {used.name}").join(", "))
    == ["quantity b, quantity a", "", "quantity a, rule b", ""]
}

test "malformed changes" {
  text = each(
    "",
    ";",
    "del a;",
    "; del a",
    "del a;; del b",
    "del",
    "del a b",
    "dela",
    "get a",
    "del a; dump",
    "set a = 1",
    "set a m",
    "set a m =",
    "set a kg /m = 1",
    "set a kg/ m = 1",
    "set a [m] = 1",
    "Set a m = 1",
    "rule r",
    "rule r some",
    "rule r all 1",
    "rule r over",
    "rule r over1[m2]",
    "rule r over a",
    "rule r over (1[m2])",
    "rule r over 1[m2] * 2",
    "set a rod = 1; del",
    "set a m into = 1",
    "set a m into g",
    "set a m into g, = 1",
    "set a m into g h = 1",
    "set a m into (g) = 1",
    "set a m intog = 1",
    "set a minto g = 1",
    "set a into g = 1",
    "set a m onto g = 1",
    "set a m into g into h = 1",
    "rule r all into g",
    "group g m raw into h",
    "group g",
    "group g m",
    "group g raw",
    "group g mraw",
    "group g m dry",
    "group g m raw raw",
    "group g m = 1",
  )
  expect parse_change(text) fails Refusal { word: :syntax, details: [] }
}

test "a declared unit is checked too" {
  expect parse_change("set a rod = 1[ell]") fails Refusal { word: :bad_unit, details: ["rod"] }
  expect parse_unit("kg/m3").text() == "kg/m3"
  expect parse_unit("kg/rod") fails Refusal { word: :bad_unit, details: ["rod"] }
  expect parse_unit("rod/") fails Refusal { word: :syntax, .. }
}
