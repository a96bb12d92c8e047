// The model's reader, for steps 2 and 3. Like the model, it's written from the spec's words and
// must call nothing of the library's. It cuts text into words, and splits a formula at its last
// loosest operator.
import random
import ./model { Meaning, Measure, Number, Refused, Step, Tree }
import ./random_changes

const malformed = Refused { text: "syntax" }

pub fn trimmed(text: Str) -> Str { text.trim_chars(ascii_set(" \t")) }

pub fn words(text: Str) -> List<Text> {
  text.replace("\t", " ").split(' ').filter(word => word != "").map(word => "{word}")
}

pub fn name(text: Str) -> Text {
  is_plain = text.bytes.all(byte => byte is 'a'..='z' | '0'..='9' | '_')
  if not (1 <= text.size <= 64 and text[0] is 'a'..='z' and is_plain) { fail malformed }
  text
}

// Keeps the symbols that aren't in R1, from left to right.
type Reader { bad_symbols: List<Text> = [] }

fn Reader.finish(self) {
  if @bad_symbols.first() is some(symbol) { fail Refused { text: "bad-unit {symbol}" } }
}

fn Reader.unit(edit self, text: Str) -> Measure {
  parts = text.split('/').list().map(name)
  if parts.size > 2 { fail malformed }
  bad = parts.filter(part => not model.symbols.any(row => row.0 == part))
  @bad_symbols.extend(bad)
  model.measure(if bad.is_empty() { text } else { "ea" })
}

fn Reader.number(edit self, text: Str) -> Number {
  (digits, rest) = text.cut('[')
  runs = digits.split('.').list()
  are_digits = runs.all(run => 1 <= run.size <= 15 and run.bytes.all(byte => byte.is_digit()))
  if runs.size > 2 or not are_digits { fail malformed }
  Number { digits, unit: @unit((rest else "ea]").strip_suffix("]") else fail malformed) }
}

// The words of a formula. Each mark is one, unless it's inside a literal's brackets.
fn tokens(formula: Str) -> List<Text> {
  var spaced = "", is_in_unit = false
  for char in formula.chars {
    if char is '[' | ']' { is_in_unit = char == '[' }
    is_mark = not is_in_unit and char is '+' | '-' | '*' | '/' | '(' | ')' | ','
    spaced.add(if is_mark { " {char} " } else { "{char}" })
  }

  words(spaced)
}

// The positions of these marks, outside any parentheses.
fn outer_marks(all: [Text], marks: Str) -> List<Int> {
  var depth = 0, found = List<Int>()
  for at, token in all {
    if token == "(" { depth += 1 }
    if token == ")" { depth -= 1 }
    if depth < 0 or depth > 100 { fail malformed }
    if depth == 0 and token.size == 1 and marks.contains(token) { found.push(at) }
  }

  if depth != 0 { fail malformed }
  found
}

fn Reader.tree(edit self, all: [Text]) -> Tree {
  if (outer_marks(all, "+-").last() else outer_marks(all, "*/").last()) is some(at) {
    return :operation(all[at], [@tree(all[..at]), @tree(all[at + 1..])], none)
  }

  if all is [only] {
    return if only[0].is_digit() { :number(@number(only)) } else { :name(name(only)) }
  }

  if all.size < 3 or all[all.size - 1] != ")" { fail malformed }
  if all[0] == "(" { return @tree(all[1..all.size - 1]) }
  if all[1] != "(" { fail malformed }
  @call(all[0], all[2..all.size - 1])
}

fn Reader.call(edit self, word: Str, inside: [Text]) -> Tree {
  if word == "sum" { return :sum(name(inside.join(" "))) }
  var operands = List<Tree>(), rule: Text? = none, start = 0
  ends = outer_marks(inside, ",") + [inside.size]
  for at, end in ends {
    if word == "net" and at == 1 {
      rule = name(inside[start..end].join(" "))
    } else {
      operands.push(@tree(inside[start..end]))
    }

    start = end + 1
  }

  is_call = if word == "net" {
    ends.size % 2 == 0
  } else {
    word is "waste" | "up" and ends.size == 2
  }

  if not is_call { fail malformed }
  :operation(word, operands, rule)
}

fn Reader.step(edit self, text: Str) -> Step {
  (before, after) = text.cut('=')
  var head = words(before), into = List<Text>()
  if head is ["set" | "order", _, _, "into", ..] {
    into = head[4..].join(" ").split(',').list().map(group => name(trimmed(group)))
    head.truncate(3)
  }

  if head.size < 2 or (after is not none) != (head[0] is "set" | "order") { fail malformed }
  meaning: Meaning? = match head {
    ["set" | "order", _, unit] =>
      Meaning.quantity(@unit(unit), @tree(tokens(after else "")), head[0] == "order")
    ["rule", _, "none" | "all"] => Meaning.rule(head[2], none)
    ["rule", _, "over" | "excess", literal] => Meaning.rule(head[2], @number(literal))
    ["group", _, unit, "raw" | "wasted"] => Meaning.group(@unit(unit), head[3] == "wasted")
    ["del", _] => none
    else => fail malformed
  }

  Step { name: name(head[1]), meaning, text: trimmed(text), into }
}

pub fn read_change(text: Str) -> List<Step> {
  var reader = Reader {}, steps = List<Step>()
  for part in text.split(';') { steps.push(reader.step(part)) }
  reader.finish()
  steps
}

pub fn read_unit(text: Str) -> Measure {
  var reader = Reader {}
  unit = reader.unit(text)
  reader.finish()
  unit
}

test "the reader gives back the trees that a random change was written from" (seed: u32) {
  var rng = random.new(seed)
  steps = random_changes.random_change(edit rng)
  expect read_change(steps.map(step => step.text).join(" ;")) == steps
}
