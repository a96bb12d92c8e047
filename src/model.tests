// A slow model of the spec, which checks and recalculates the whole graph for each change. It's
// written from the spec's words, and must call nothing of the library's. It starts from the trees
// that model_reader.tests gives, and leaves out the limit on entries.
import big { Integer }

pub data Ratio { above: Integer, below: Integer }

fn ratio(above: Integer, below: Integer) -> Ratio {
  common = Integer.from_sign_and_magnitude(below.negative, above.magnitude.gcd(below.magnitude))
  Ratio { above: floor(above, common), below: floor(below, common) }
}

fn small(whole: Int) -> Ratio { ratio(Integer.from_int(whole), Integer.from_int(1)) }

fn floor(a: Integer, b: Integer) -> Integer {
  (a.div_rem_floor(b) else panic("divided by 0")).quotient
}

fn Ratio.plus(self, o: Ratio) -> Ratio {
  ratio(@above.mul(o.below).add(o.above.mul(@below)), @below.mul(o.below))
}

fn Ratio.minus(self, o: Ratio) -> Ratio { @plus(o.times(small(-1))) }

fn Ratio.times(self, o: Ratio) -> Ratio { ratio(@above.mul(o.above), @below.mul(o.below)) }

fn Ratio.over(self, o: Ratio) -> Ratio { ratio(@above.mul(o.below), @below.mul(o.above)) }

fn Ratio.exceeds(self, o: Ratio) -> Bool { @minus(o).above.sign() > 0 }

// The exact value of digits that may have a point among them.
fn decimal(digits: Str) -> Ratio {
  above = Integer.parse_decimal(digits.replace(".", "")) else panic("not digits")
  ratio(above, Integer.from_int(10).pow((digits.cut('.').1 else "").size))
}

// A unit. `size` is one of it, in base units.
pub data Measure { text: Text, length: Int, mass: Int, size: Ratio }

// R1, with each square and cube written out: a symbol, its two powers and its size.
pub const symbols: List<(Text, Int, Int, Text)> = [
  ("ea", 0, 0, "1"),
  ("mm", 1, 0, "0.001"),
  ("cm", 1, 0, "0.01"),
  ("m", 1, 0, "1"),
  ("in", 1, 0, "0.0254"),
  ("ft", 1, 0, "0.3048"),
  ("yd", 1, 0, "0.9144"),
  ("mm2", 2, 0, "0.000001"),
  ("cm2", 2, 0, "0.0001"),
  ("m2", 2, 0, "1"),
  ("in2", 2, 0, "0.00064516"),
  ("ft2", 2, 0, "0.09290304"),
  ("yd2", 2, 0, "0.83612736"),
  ("mm3", 3, 0, "0.000000001"),
  ("cm3", 3, 0, "0.000001"),
  ("m3", 3, 0, "1"),
  ("in3", 3, 0, "0.000016387064"),
  ("ft3", 3, 0, "0.028316846592"),
  ("yd3", 3, 0, "0.764554857984"),
  ("l", 3, 0, "0.001"),
  ("kg", 0, 1, "1"),
  ("t", 0, 1, "1000"),
  ("lb", 0, 1, "0.45359237"),
]

fn symbol(text: Str) -> Measure {
  (_, length, mass, size) = symbols.first_where(row => row.0 == text) else panic("not a symbol")
  Measure { text, length, mass, size: decimal(size) }
}

pub fn measure(text: Str) -> Measure {
  (first, second) = text.cut('/')
  (a, b) = (symbol(first), symbol(second else "ea"))
  Measure { text, length: a.length - b.length, mass: a.mass - b.mass, size: a.size.over(b.size) }
}

pub data Number { digits: Text, unit: Measure }

fn Number.value(self) -> Ratio { decimal(@digits).times(@unit.size) }

// An operation is an operator, "waste", "up" or "net", whose rule isn't among its operands.
pub type Tree =
  | number(Number)
  | name(Text)
  | operation(word: Text, operands: List<Tree>, rule: Text?)
  | sum(group: Text)

pub type Meaning =
  | quantity(unit: Measure, formula: Tree, is_order: Bool)
  | rule(mode: Text, threshold: Number?)
  | group(unit: Measure, is_wasted: Bool)

// A deletion has no meaning.
pub data Step { name: Text, meaning: Meaning?, text: Text, into: List<Text> = [] }

type Outcome = quantity(Ratio, (Int, Int), Bool) | rule(Text, Ratio) | group((Int, Int), Bool)

pub data Refused { text: Text }

pub type Model {
  meanings: Map<Text, Meaning>,
  texts: Map<Text, Text>,
  into: Map<Text, List<Text>>,
  outcomes: Map<Text, Outcome>,
  wasted: Set<Text> = Set(),
}

pub fn Model.new() -> Model {
  Model { meanings: Map(), texts: Map(), into: Map(), outcomes: Map() }
}

// Each name in a tree, and the kind of entry that it stands for.
fn mentions(tree: Tree) -> List<(Text, Text)> {
  match tree {
    :number(_) => []
    :name(name) => [(name, "quantity")]
    :sum(group) => [(group, "group")]
    :operation(_, operands, rule) => {
      var all = operands.flat_map(operand => mentions(operand))
      if rule is some(name) { all.push((name, "rule")) }
      all
    }
  }
}

fn Model.formula_mentions(self, name: Str) -> List<(Text, Text)> {
  if @meanings[name] is :quantity(_, formula, _) { mentions(formula) } else { [] }
}

fn Model.mentions_of(self, name: Str) -> List<(Text, Text)> {
  var all = @formula_mentions(name)
  for group in @into[name] { all.push((group, "group")) }
  all
}

pub fn Model.kind(self, name: Str) -> Text {
  match @meanings[name] {
    :quantity(_, _, _) => "quantity"
    :rule(_, _) => "rule"
    :group(_, _) => "group"
  }
}

pub fn Model.member_names(self, group: Str) -> List<Text> {
  @meanings.keys().filter(name => @into[name].has(group)).sorted()
}

fn Model.summed_by(self, name: Str) -> List<Text> {
  @formula_mentions(name).filter(pair => pair.1 == "group").map(pair => pair.0)
}

fn Model.named_by(self, name: Str) -> List<Text> {
  members = @summed_by(name).flat_map(group => @member_names(group))
  Set.of(@mentions_of(name).map(pair => pair.0) + members).keys()
}

// Each name, and those that it names.
fn Model.links(self) -> List<(Text, List<Text>)> {
  @meanings.keys().sorted().map(name => (name, @named_by(name)))
}

// Lists one level at a time. This leaves out whatever is on a cycle or depends on one.
fn Model.order(self) -> List<Text> {
  links = @links()
  var listed = Set<Text>()
  loop {
    level = links.filter(((name, named)) => not listed.has(name) and named.all(n => listed.has(n)))
    if level.is_empty() { return listed.keys() }
    for (name, _) in level { listed.add(name) }
  }
}

// The least of the shortest paths from a name back to itself.
fn Model.cycle_from(self, start: Text) -> List<Text>? {
  // `away[n]` has the names from which a path of exactly n steps leads to `start`, sorted.
  links = @links()
  var away: List<List<Text>> = [[start]]
  while away.size == 1 or not away[away.size - 1].has(start) {
    nearer = away[away.size - 1]
    if nearer.is_empty() or away.size > links.size { return none }
    away.push(links.filter(((_, named)) => named.any(n => nearer.has(n))).map(link => link.0))
  }

  var path: List<Text> = [start]
  for names in reverse away[..away.size - 1] {
    named = @named_by(path[path.size - 1])
    path.push(names.first_where(name => named.has(name)) else panic("a path leads on"))
  }

  path
}

fn refuse_least(word: Str, names: [Text]) {
  if names.sorted().first() is some(name) { fail Refused { text: "{word} {name}" } }
}

fn repeated(names: [Text]) -> List<Text> {
  names.filter(name => names.count(other => other == name) > 1)
}

// R15: the groups that a quantity reaches, each listed once for each route.
fn Model.reached_by(self, name: Str) -> List<Text> {
  var reached = copy @into[name]
  for group in @into[name] {
    for other, meaning in @meanings {
      if meaning is :quantity(_, :sum(summed), _) and summed == group {
        reached.append(@reached_by(other))
      }
    }
  }

  reached
}

// Returns the model after a change, and the names that R11 has worked out.
pub fn Model.after(self, steps: [Step]) -> (Model, List<Text>) {
  var next = Model { ..self, outcomes: Map(), wasted: Set() }
  for step in steps {
    next.texts[step.name] = step.text
    next.into[step.name] = step.into
    if step.meaning is some(meaning) {
      next.meanings[step.name] = meaning
    } else {
      next.meanings.swap_remove(step.name)
    }
  }

  edited = steps.map(step => step.name)
  deleted = edited.filter(name => not next.meanings.has(name))
  mentioned = next.meanings.keys().flat_map(name => next.mentions_of(name))
  named = mentioned.map(pair => pair.0)
  refuse_least("repeat", repeated(edited) + steps.flat_map(step => repeated(step.into)))
  refuse_least(
    "unknown",
    (named + deleted).filter(name => not @meanings.has(name) and not next.meanings.has(name)),
  )
  refuse_least("in-use", deleted.filter(name => named.has(name)))
  refuse_least(
    "kind",
    mentioned.filter(((name, kind)) => kind != next.kind(name)).map(pair => pair.0),
  )

  order = next.order()
  for name in edited.sorted().filter(each => not order.has(each)) {
    if next.cycle_from(name) is some(path) { fail Refused { text: "cycle {path.join(" ")}" } }
  }

  expect order.size == next.meanings.size
  for name in order {
    next.check_unit(name) catch Refused(e) { fail Refused { text: "{e.text} {name}" } }
  }

  for name in order {
    next.check_waste(name) catch Refused(e) { fail Refused { text: "{e.text} {name}" } }
  }

  for name in order {
    outcome = next.outcome(name) catch Refused(e) { fail Refused { text: "{e.text} {name}" } }
    next.outcomes[name] = outcome
  }

  refuse_least("counted-twice", order.filter(name => repeated(next.reached_by(name)).size > 0))
  changed = order.filter(name => @outcomes.get(name) != next.outcomes.get(name))
  worked_out = order.filter(name => {
    edited.has(name)
      or next.named_by(name).any(other => changed.has(other))
      or next.summed_by(name).any(group => next.member_names(group) != @member_names(group))
  })

  (next, worked_out)
}

fn need(is_met: Bool, word: Str) {
  if not is_met { fail Refused { text: word } }
}

fn Model.check_unit(self, name: Str) {
  match @meanings[name] {
    :quantity(unit, formula, _) => {
      need(@dimension(formula) == (unit.length, unit.mass), "unit")
      need(@into[name].all(group => @group(group).0 == (unit.length, unit.mass)), "unit")
    }
    :group(_, _) => {}
    :rule(_, threshold) => if threshold is some(number) {
      need(@dimension(:number(number)) == (2, 0), "unit")
    }
  }
}

// A group's dimension, and whether it's wasted.
fn Model.group(self, name: Str) -> ((Int, Int), Bool) {
  :group(unit, is_wasted) = @meanings[name] else panic("not a group")
  ((unit.length, unit.mass), is_wasted)
}

fn Model.dimension(self, tree: Tree) -> (Int, Int) {
  match tree {
    :sum(group) => @group(group).0
    :number(number) => (number.unit.length, number.unit.mass)
    :name(name) => {
      // This name came earlier in graph order, so its formula was found to have this unit.
      :quantity(unit, _, _) = @meanings[name] else panic("not a quantity")
      (unit.length, unit.mass)
    }
    :operation(word, operands, _) => {
      of = operands.map(operand => @dimension(operand))
      match word {
        "*" => return (of[0].0 + of[1].0, of[0].1 + of[1].1)
        "/" => return (of[0].0 - of[1].0, of[0].1 - of[1].1)
        "waste" => need(of[1] == (0, 0), "unit")
        "net" => for at, each in of {
          need(each == (if at == 0 or at % 2 == 1 { 2 } else { 0 }, 0), "unit")
        }
        else => need(of[0] == of[1], "unit")
      }

      of[0]
    }
  }
}

fn Model.check_waste(edit self, name: Str) {
  :quantity(_, formula, is_order) = @meanings[name] else return
  is_wasted = @is_wasted(formula)
  need(@into[name].all(group => @group(group).1 == is_wasted), "waste-mixed")
  if is_wasted { @wasted.add(name) } else { need(not is_order, "waste-missing") }
}

fn Model.is_wasted(self, tree: Tree) -> Bool {
  match tree {
    :number(_) => false
    :name(name) => @wasted.has(name)
    :sum(group) => @group(group).1
    :operation(word, operands, _) => {
      of = operands.map(operand => @is_wasted(operand))
      if word == "waste" { need(not of[0], "waste-twice") }
      match word {
        "*" => need(of.has(false), "waste-twice")
        "+" | "-" => need(of[0] == of[1], "waste-mixed")
        "net" => need(not of.has(true), "waste-place")
        else => need(not of[1], "waste-place")
      }

      word == "waste" or of.has(true)
    }
  }
}

fn Model.outcome(self, name: Str) -> Outcome {
  match @meanings[name] {
    :rule(mode, threshold) => :rule(mode, threshold.map(number => number.value()) else small(0))
    :group(unit, is_wasted) => :group((unit.length, unit.mass), is_wasted)
    :quantity(_, formula, _) => {
      value = @value(formula)
      need(not value.above.negative, "range")
      :quantity(value, @dimension(formula), @is_wasted(formula))
    }
  }
}

fn Model.value(self, tree: Tree) -> Ratio {
  match tree {
    :number(number) => number.value()
    :name(name) => if @outcomes[name] is :quantity(value, _, _) {
      value
    } else {
      panic("no amount")
    }
    :sum(group) => {
      var total = small(0)
      for member in @member_names(group) { total = total.plus(@value(:name(member))) }
      within_limit(total)
    }
    :operation(word, operands, rule) => {
      within_limit(@operate(word, operands.map(operand => @value(operand)), rule))
    }
  }
}

pub fn within_limit(value: Ratio) -> Ratio {
  need(value.above.magnitude.decimal().size <= 1000, "overflow")
  need(value.below.decimal().size <= 1000, "overflow")
  value
}

fn Model.operate(self, word: Str, of: [Ratio], rule: Text?) -> Ratio {
  if word is "/" | "up" { need(of[1] != small(0), "div-zero") }
  if word is "waste" | "up" | "net" { need(of.all(each => not each.above.negative), "range") }
  if rule is some(name) {
    :rule(mode, threshold) = @outcomes[name] else panic("not a rule")
    return net(mode, threshold, of)
  }

  match word {
    "+" => of[0].plus(of[1])
    "-" => of[0].minus(of[1])
    "*" => of[0].times(of[1])
    "/" => of[0].over(of[1])
    "waste" => {
      need(not of[1].exceeds(small(100)), "range")
      of[0].plus(of[0].times(of[1]).over(small(100)))
    }
    else => {
      steps = of[0].over(of[1])
      ratio(floor(steps.above.neg(), steps.below).neg(), Integer.from_int(1)).times(of[1])
    }
  }
}

// `of` has the gross, and then each area and its count.
pub fn net(mode: Str, threshold: Ratio, of: [Ratio]) -> Ratio {
  var left = of[0], covered = small(0)
  for at in 1..of.size by 2 {
    (area, count) = (of[at], of[at + 1])
    need(count.below == Integer.from_int(1), "range")
    covered = covered.plus(area.times(count))
    is_large = area.exceeds(threshold)
    if mode == "all" or (mode == "over" and is_large) { left = left.minus(area.times(count)) }
    if mode == "excess" and is_large { left = left.minus(area.minus(threshold).times(count)) }
  }

  need(not covered.exceeds(of[0]), "openings")
  left
}

// Returns a quantity's value, and its unit and state.
fn Model.reading(self, name: Str, asked: Measure?) -> (Ratio, Text) {
  meaning = @meanings.get(name) else fail Refused { text: "unknown {name}" }
  :quantity(declared, _, _) = meaning else fail Refused { text: "kind {name}" }
  :quantity(base, dimension, is_wasted) = @outcomes[name] else panic("not a quantity")
  unit = asked else declared
  need((unit.length, unit.mass) == dimension, "unit {name}")
  (base.over(unit.size), "{unit.text} {if is_wasted { "wasted" } else { "raw" }}")
}

// Returns `NAME ABOVE/BELOW UNIT STATE` for a quantity, or else the refusal.
pub fn Model.get(self, name: Str, asked: Measure? = none) -> Text {
  (value, rest) = @reading(name, asked) catch refused { return refused.text }
  "{name} {value.above}/{value.below} {rest}"
}

// The driver's line for a quantity (R2).
pub fn Model.printed(self, name: Str, asked: Measure? = none) -> Text {
  (value, rest) = @reading(name, asked)
  raised = value.plus(decimal("0.0005"))
  whole = floor(raised.above, raised.below)
  thousandths = floor(raised.above.mul_int(1000), raised.below).sub(whole.mul_int(1000))
  "{name} {whole}.{thousandths.decimal().pad_start(3, '0')} {rest}"
}

pub fn Model.names(self) -> List<Text> { @meanings.keys() }

pub fn Model.order_names(self) -> List<Text> {
  @meanings.keys().sorted().filter(name => @meanings[name] is :quantity(_, _, true))
}

pub fn Model.orders(self) -> List<Text> { @order_names().map(name => @get(name)) }

// Returns the unit that `members` answers in.
pub fn Model.members_unit(self, group: Str, asked: Measure? = none) -> Measure {
  meaning = @meanings.get(group) else fail Refused { text: "unknown {group}" }
  :group(declared, _) = meaning else fail Refused { text: "kind {group}" }
  unit = asked else declared
  need((unit.length, unit.mass) == @group(group).0, "unit {group}")
  unit
}

// Returns a line for each member, or else the refusal.
pub fn Model.members(self, group: Str) -> List<Text> {
  unit = @members_unit(group) catch refused { return [refused.text] }
  @member_names(group).map(name => @get(name, unit))
}

pub fn Model.loose_names(self) -> List<Text> {
  var ordered = Set.of(@order_names())
  for name in reverse @order() {
    if ordered.has(name) { ordered.extend(@named_by(name)) }
  }

  @names().sorted().filter(name => @kind(name) == "quantity" and not ordered.has(name))
}

pub fn Model.loose(self) -> List<Text> { @loose_names().map(name => @get(name)) }

pub fn Model.dump(self) -> List<Text> { @order().map(name => @texts[name]) }

test "the model takes a step and refuses a cycle" {
  two_feet = Tree.number(Number { digits: "2.0", unit: measure("ft") })
  (model, names) =
    Model().after([Step { name: "a", meaning: :quantity(measure("m"), two_feet, false), text: "" }])
  expect names == ["a"] and model.get("a") == "a 381/625 m raw"
  expect model.after([
    Step { name: "a", meaning: :quantity(measure("m"), :name("a"), false), text: "" },
  ]) fails Refused { text: "cycle a a" }
}
