// Makes random changes over a few names, as trees for the model and as text for the library.
// Each name has a usual kind and dimension, so that most changes get past the early steps.
import random { Rng }
import ./model { Meaning, Measure, Number, Step, Tree }

pub const all_names: List<Text> = [
  "a", "a1", "a_", "b", "c", "d", "e", "f", "g", "h", "i", "r", "s",
]

// These three are indexed by the power of length.
const usual_names: List<List<Text>> = [["a", "c", "f", "a1"], ["b", "e"], ["a_", "d"]]

const usual_groups: List<Text> = ["g", "h", "i"]

const usual_units: List<List<Text>> = [
  ["ea", "ea", "ea", "ea", "ea", "ea", "cm/m", "lb/t"],
  ["m", "m", "ft", "in3/cm2"],
  ["m2", "m2", "l/cm", "yd2"],
]

const usual_rules: List<Text> = ["r", "s"]

// A formula usually names only what comes earlier here, so that deep graphs can grow.
const usual_order: List<Text> = ["g", "h", "i", "r", "s", "f", "e", "a", "d", "c", "b", "a_", "a1"]

const usual_digits: List<Text> =
  "0 0.5 1 1.0 01 1.0005 2 2.0 3 10 20 100 100.1".words().map(word => "{word}")

const modes: List<Text> = ["none", "all", "over", "excess"]

fn pick<T: Copy>(edit rng: Rng, items: [T]) -> T { items[rng.below(items.size)] }

fn usually<T: Copy>(edit rng: Rng, usual: [T], all: [T]) -> T {
  if rng.chance(0.97) { pick(edit rng, usual) } else { pick(edit rng, all) }
}

// Any symbol, or the quotient of any two.
fn any_unit(edit rng: Rng) -> Measure {
  (first, second) = (pick(edit rng, model.symbols).0, pick(edit rng, model.symbols).0)
  model.measure(if rng.chance(0.5) { first } else { "{first}/{second}" })
}

pub fn random_unit(edit rng: Rng, power: Size) -> Measure {
  if rng.chance(0.03) { return any_unit(edit rng) }
  model.measure(pick(edit rng, usual_units[power]))
}

fn digit_run(edit rng: Rng) -> Text {
  size = pick(edit rng, [1, 7, 14, 15, 15, 15])
  rng.below(10.pow(size)).zero_pad(size)
}

fn long_digits(edit rng: Rng) -> Text { "{digit_run(edit rng)}.{digit_run(edit rng)}" }

fn random_number(edit rng: Rng, power: Size) -> Number {
  digits = if rng.chance(0.05) { long_digits(edit rng) } else { pick(edit rng, usual_digits) }
  Number { digits, unit: random_unit(edit rng, power) }
}

// Scales a formula by hundreds of digits, so that two or three such values make an overflow.
fn lengthened(edit rng: Rng, take tree: Tree) -> Tree {
  word = pick(edit rng, ["*", "/"])
  var longer = tree
  for _ in 0..10 + rng.below(40) {
    factor = Number { digits: long_digits(edit rng), unit: model.measure("ea") }
    longer = :operation(word, [longer, :number(factor)], none)
  }

  longer
}

fn random_group_name(edit rng: Rng, power: Size) -> Text {
  usually(edit rng, usual_groups[power..power + 1], all_names)
}

fn random_tree(edit rng: Rng, usable: [Text], power: Size, depth: Int) -> Tree {
  if depth == 0 or rng.chance(0.3) {
    if rng.chance(0.1) { return :sum(random_group_name(edit rng, power)) }
    names = usual_names[power].filter(name => usable.has(name))
    if names.is_empty() or rng.chance(0.4) { return :number(random_number(edit rng, power)) }
    return :name(usually(edit rng, names, all_names))
  }

  is_net = power == 2 and rng.chance(0.5)
  word = if is_net { "net" } else { pick(edit rng, ["+", "+", "-", "*", "/", "waste", "up"]) }
  split = rng.below(power + 1)
  powers: List<Int> = match word {
    "net" => copy [2, 2, 0, 2, 0][..1 + 2 * rng.below(3)]
    "*" => [split, power - split]
    "/" => [2 - split, 2 - split - power].map(each => each + max(0, split + power - 2))
    "waste" => [power, 0]
    else => [power, power]
  }

  operands = powers.map(each => random_tree(edit rng, usable, each, depth - 1))
  :operation(word, operands, if is_net { usually(edit rng, usual_rules, all_names) } else { none })
}

fn number_text(number: Number) -> Text {
  if number.unit.text == "ea" { number.digits } else { "{number.digits}[{number.unit.text}]" }
}

// Writes only the parentheses that are needed around an operator that ranks below `least_rank`.
fn tree_text(tree: Tree, least_rank: Int = 0) -> Text {
  match tree {
    :number(number) => number_text(number)
    :name(name) => name
    :sum(group) => "sum({group})"
    :operation(word, operands, rule) => {
      if word.size > 1 {
        var arguments = operands.map(operand => tree_text(operand))
        if rule is some(name) { arguments.insert(1, name) }
        return "{word}({arguments.join(", ")})"
      }

      rank = if word is "+" | "-" { 1 } else { 2 }
      text = "{tree_text(operands[0], rank)} {word} {tree_text(operands[1], rank + 1)}"
      if rank < least_rank { "({text})" } else { text }
    }
  }
}

fn random_rule(edit rng: Rng, name: Str) -> Step {
  mode = pick(edit rng, modes)
  if mode is "none" | "all" {
    return Step { name, meaning: Meaning.rule(mode, none), text: "rule {name} {mode}" }
  }

  threshold = random_number(edit rng, 2)
  Step {
    name,
    meaning: Meaning.rule(mode, threshold),
    text: "rule {name} {mode} {number_text(threshold)}",
  }
}

fn random_group(edit rng: Rng, name: Str, power: Size) -> Step {
  (unit, is_wasted) = (random_unit(edit rng, power), rng.chance(0.2))
  text = "group {name} {unit.text} {if is_wasted { "wasted" } else { "raw" }}"
  Step { name, meaning: Meaning.group(unit, is_wasted), text }
}

fn random_quantity(edit rng: Rng, name: Str, power: Size, depth: Int) -> Step {
  unit = random_unit(edit rng, power)
  is_order = rng.chance(0.15)
  earlier = usual_order[..usual_order.find(name) else panic("every name is there")]
  usable = if rng.chance(0.8) { earlier } else { all_names[..] }
  var formula = random_tree(edit rng, usable, power, depth)
  if rng.chance(0.05) { formula = lengthened(edit rng, formula) }
  if is_order and rng.chance(0.7) {
    formula = :operation("waste", [formula, random_tree(edit rng, usable, 0, 0)], none)
  }

  var into = List<Text>()
  if rng.chance(0.3) { into.push(random_group_name(edit rng, power)) }
  if rng.chance(0.03) { into.push(pick(edit rng, usual_groups)) }
  var text = "{if is_order { "order" } else { "set" }} {name} {unit.text}"
  if not into.is_empty() { text.add(" into {into.join(" , ")}") }
  text.add(" = {tree_text(formula)}")
  Step { name, meaning: Meaning.quantity(unit, formula, is_order), text, into }
}

fn random_step(edit rng: Rng) -> Step {
  if rng.chance(0.05) {
    name = pick(edit rng, all_names)
    return Step { name, meaning: none, text: "del {name}" }
  }

  if rng.chance(0.15) {
    return random_rule(edit rng, usually(edit rng, usual_rules, all_names))
  }

  power = rng.below(3)
  if rng.chance(0.15) {
    return random_group(edit rng, random_group_name(edit rng, power), power)
  }

  name = usually(edit rng, usual_names[power], all_names)
  random_quantity(edit rng, name, power, rng.below(4))
}

// The usual groups differ in dimension, so chance alone would seldom count a quantity twice. This
// puts one in a group, and also in another that has the first one's subtotal.
fn nested_groups(edit rng: Rng) -> List<Step> {
  unit = model.measure("ea")
  var names = copy all_names
  rng.shuffle(edit names)
  (inner, outer, subtotal, room) = (names[0], names[1], names[2], names[3])
  [inner, outer].map(name => {
    Step { name, meaning: Meaning.group(unit, false), text: "group {name} ea raw" }
  })
    + [
      Step {
        name: subtotal,
        meaning: Meaning.quantity(unit, :sum(inner), false),
        text: "set {subtotal} ea into {outer} = sum({inner})",
        into: [outer],
      },
      Step {
        name: room,
        meaning: Meaning.quantity(unit, :number(Number { digits: "1", unit }), false),
        text: "set {room} ea into {inner},{outer} = 1",
        into: [inner, outer],
      },
    ]
}

pub fn random_change(edit rng: Rng) -> List<Step> {
  if rng.chance(0.02) { return nested_groups(edit rng) }
  count = pick(edit rng, [1, 1, 1, 1, 2, 2, 3])
  List.filled_by(count, _ => random_step(edit rng))
}

// What damage puts into a line: a character, a few, or a run that's near a limit.
const scraps: List<Text> = " \t\r;=+-*/(),.[]#_07mxAé".char_list().map(char => "{char}")
  + ["[rod]", "/ell", ", 1", "up", "del ", "get ", "sum", " into ", "\u{feff}"]
  + ["z".repeat(63), "z".repeat(64), "0".repeat(14), "0".repeat(15)]

// Drops, adds or replaces a little of a line. Some of what that gives is still well formed.
pub fn damaged(edit rng: Rng, line: Str) -> Text {
  if line.cut('=') is (head, some(formula)) and rng.chance(0.05) {
    depth = rng.between(98, 101)
    return "{head}={"(".repeat(depth)}{formula}{")".repeat(depth)}"
  }

  var pieces = line.char_list().map(char => "{char}") + [""]
  for _ in 0..pick(edit rng, [1, 1, 1, 2, 3]) {
    at = rng.below(pieces.size)
    kept = if rng.chance(0.5) { pieces[at] } else { "" }
    pieces[at] = if rng.chance(0.75) { "{pick(edit rng, scraps)}{kept}" } else { "" }
  }

  pieces.join("")
}

// Two names that usually have the same kind and dimension.
fn random_rename(edit rng: Rng) -> Text {
  alike = pick(edit rng, usual_names + [usual_rules])
  "rename {usually(edit rng, alike, all_names)} {usually(edit rng, alike, all_names)}"
}

fn random_operation(edit rng: Rng) -> Text {
  match rng.below(22) {
    0 => pick(edit rng, ["orders", "dump", "loose", "end"])
    1 => pick(edit rng, ["", "#", "# set a ea = 1"])
    2..=4 => "get {pick(edit rng, all_names)}"
    5..=7 => {
      power = rng.below(3)
      "get {usually(edit rng, usual_names[power], all_names)} {random_unit(edit rng, power).text}"
    }
    8 => {
      power = rng.below(3)
      unit = if rng.chance(0.5) { " {random_unit(edit rng, power).text}" } else { "" }
      "members {random_group_name(edit rng, power)}{unit}"
    }
    9 | 10 => random_rename(edit rng)
    else => random_change(edit rng).map(step => step.text).join(pick(edit rng, [";", " ; "]))
  }
}

// Gives each space another width, which may be 0 beside a mark.
fn respaced(edit rng: Rng, line: Str) -> Text {
  var text = ""
  for word in "{line} ".split(' ') {
    is_optional = text == ""
      or word == ""
      or (text.last_bytes(1) + word[..1]).bytes.any(byte => { "=;+-*/(),".has(byte) })
    text.add(if is_optional and rng.chance(0.7) { "" } else { pick(edit rng, [" ", "\t", " \t "]) })
    text.add(word)
  }

  text
}

// Makes input for the driver, with every kind of line and of line end.
pub fn random_input(edit rng: Rng, line_count: Size) -> Text {
  var input = "\u{feff}".repeat(pick(edit rng, [0, 0, 1, 1, 2]))
  for at in 0..line_count {
    var line = random_operation(edit rng)
    if rng.chance(0.3) { line = respaced(edit rng, line) }
    if rng.chance(0.15) { line = damaged(edit rng, line) }
    if rng.chance(0.005) { line = line.pad_end(rng.between(65_535, 65_538)) }
    input.add(line)
    if at < line_count - 1 or rng.chance(0.5) { input.add(pick(edit rng, ["\n", "\n", "\r\n"])) }
  }

  input
}
