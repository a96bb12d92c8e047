// Reads the text of a change, with failure steps 2 and 3: `syntax` and `bad-unit`.
import scan
import ./definition { Definition, Edit, Entry, Quantity, Reference }
import ./formula { Formula, Literal, Operation, Operator, Pair, Slot }
import ./fraction { Fraction }
import ./refusal { Refusal }
import ./source { Source, Span }
import ./units { Symbol, Unit }
import ./waste { State }

const max_name_size = 64
const max_digits = 15
const max_nesting = 100

pub const spaces = ascii_set(" \t")
const digits = ascii_set("0123456789")
const name_bytes = ascii_set("abcdefghijklmnopqrstuvwxyz0123456789_")

const malformed = Refusal { word: :syntax }

type Parser {
  input: scan.Scanner,
  references: Set<Reference>,    // Those of the current formula, in the order of their slots.
  groups: List<Reference> = [],  // Those after the current `into`, with any repeats.
  edit_start: Size = 0,
  names: List<Span> = [],   // Where the current edit has an entry's name, counted from its start.
  bad_symbol: Str? = none,  // The leftmost. It's reported only if the whole line is well formed.
}

fn Parser.new(text: Str) -> Parser { Parser { input: scan.new(text), references: Set() } }

fn Parser.finish(edit self) {
  @input.skip_while(spaces)
  if not @input.is_at_end() { fail malformed }
  if @bad_symbol is some(symbol) { fail Refusal.about(:bad_unit, symbol) }
}

// The Scanner's own token calls would also skip a CR or an LF, which are malformed here.
fn Parser.eat(edit self, mark: Str) -> Bool {
  @input.skip_while(spaces)
  @input.eat(mark)
}

fn Parser.need(edit self, mark: Str) {
  if not @eat(mark) { fail malformed }
}

fn Parser.name(edit self) -> Str {
  @input.skip_while(spaces)
  name = @input.eat_while(name_bytes)
  check_name(name)
  name
}

// Records that the name which was read last, and ended at `end`, is an entry's.
fn Parser.mark_name(edit self, name: Str, end: Size) {
  @names.push(Span { start: end - name.size - @edit_start, end: end - @edit_start })
}

fn Parser.entry_name(edit self) -> Str {
  name = @name()
  @mark_name(name, @input.offset())
  name
}

// Refuses text that doesn't have the form of a name.
pub fn check_name(text: Str) {
  is_name = text.get(0) is some('a'..='z') and text.skip(0, name_bytes) == text.size
  if not is_name or text.size > max_name_size { fail malformed }
}

fn Parser.symbol(edit self) -> Symbol {
  text = @input.eat_while(name_bytes)
  check_name(text)
  if Symbol.find(text) is some(symbol) { return symbol }
  if @bad_symbol is none { @bad_symbol = text }
  units.each_unit.symbol  // A stand-in, since `finish` will refuse the line.
}

fn Parser.unit(edit self) -> Unit {
  symbol = @symbol()
  if @input.eat("/") { Unit { symbol, per: @symbol() } } else { Unit { symbol } }
}

// Reads the digits on one side of the point, and returns their value and their number.
fn Parser.digit_run(edit self) -> (Int, Size) {
  run = @input.eat_while(digits)
  if run.size > max_digits { fail malformed }
  (run.to_int() else fail malformed, run.size)
}

fn Parser.literal(edit self) -> Literal {
  @input.skip_while(spaces)
  var amount = Fraction(@digit_run().0)
  if @input.eat(".") {
    (decimals, places) = @digit_run()
    amount = amount.add(Fraction(decimals, u64(10.pow(places))))
  }

  if not @input.eat("[") {
    return Literal { value: amount, dimension: units.dimensionless }
  }

  unit = @unit()
  if not @input.eat("]") { fail malformed }
  Literal { value: unit.to_base(amount), dimension: unit.dimension() }
}

fn Parser.slot(edit self, reference: Reference) -> Slot {
  from reference

  if @references.position(reference) is some(slot) { return slot }
  @references.put(reference)
  @references.size - 1
}

// `depth` is the number of parentheses that are open.
fn Parser.formula(edit self, depth: Size) -> Formula {
  if depth > max_nesting { fail malformed }
  first = @term(depth)
  var operations = List<Operation>()
  loop {
    operator: Operator = if @eat("+") { :add } else if @eat("-") { :subtract } else { break }
    operations.push(Operation { operator, operand: @term(depth) })
  }

  if operations.is_empty() { first } else { :chain(first, operations) }
}

fn Parser.term(edit self, depth: Size) -> Formula {
  first = @operand(depth)
  var operations = List<Operation>()
  loop {
    operator: Operator = if @eat("*") { :multiply } else if @eat("/") { :divide } else { break }
    operations.push(Operation { operator, operand: @operand(depth) })
  }

  if operations.is_empty() { first } else { :chain(first, operations) }
}

fn Parser.operand(edit self, depth: Size) -> Formula {
  if @eat("(") {
    inner = @formula(depth + 1)
    @need(")")
    return inner
  }

  if @input.peek_byte() is some('0'..='9') { return :literal(@literal()) }
  name = @name()
  end = @input.offset()
  if not @eat("(") {
    @mark_name(name, end)
    return :name(@slot(Reference { name, role: :quantity }))
  }

  call = @call(name, depth + 1)
  @need(")")
  call
}

// Reads what's between a call's parentheses.
fn Parser.call(edit self, function: Str, depth: Size) -> Formula {
  if function == "sum" {
    if depth > max_nesting { fail malformed }
    group = @entry_name()
    return :sum(@slot(Reference { name: group, role: :sum }))
  }

  first = @formula(depth)
  @need(",")
  match function {
    "waste" => :waste(first, @formula(depth))
    "up" => :up(first, @formula(depth))
    "net" => {
      rule = @entry_name()
      slot = @slot(Reference { name: rule, role: :rule })
      var pairs = List<Pair>()
      while @eat(",") {
        area = @formula(depth)
        @need(",")
        pairs.push(Pair { area, count: @formula(depth) })
      }

      :net(first, slot, pairs)
    }
    else => fail malformed
  }
}

// Reads what follows the name in `set` or `order`.
fn Parser.quantity(edit self, is_order: Bool) -> Definition {
  @input.skip_while(spaces)
  unit = @unit()
  if not @eat("=") { @into_groups() }
  :quantity(Quantity { unit, formula: @formula(0), is_order })
}

// Reads `into`, its groups and the `=` after them.
fn Parser.into_groups(edit self) {
  if @name() != "into" { fail malformed }
  loop {
    name = @entry_name()
    @groups.push(Reference { name, role: :into })
    if not @eat(",") { break }
  }

  @need("=")
}

// Reads what follows the name in `rule`.
fn Parser.rule(edit self) -> Definition {
  no_threshold = Literal { value: Fraction(0), dimension: units.area }
  match @name() {
    "none" => :rule(:nothing, no_threshold)
    "all" => :rule(:everything, no_threshold)
    "over" => :rule(:over, @literal())
    "excess" => :rule(:excess, @literal())
    else => fail malformed
  }
}

// Reads what follows the name in `group`.
fn Parser.group(edit self) -> Definition {
  @input.skip_while(spaces)
  unit = @unit()
  :group(unit, State.from_name(@name()) else fail malformed)
}

fn Parser.one_edit(edit self) -> Edit {
  @input.skip_while(spaces)
  @edit_start = @input.offset()
  @names.clear()
  verb = @name()
  name = @entry_name()
  definition = match verb {
    "set" => @quantity(is_order: false)
    "order" => @quantity(is_order: true)
    "rule" => @rule()
    "group" => @group()
    "del" => return Edit { name, entry: none, references: [] }
    else => fail malformed
  }

  text = @input.text_since(@edit_start).trim_chars(spaces)
  entry = Entry { definition, source: Source { text, names: replace(edit @names, []) } }
  var references = replace(edit @references, Set()).into_list()
  references.append(replace(edit @groups, []))
  Edit { name, entry, references }
}

pub fn parse_change(text: Str) -> List<Edit> {
  var parser = Parser(text), edits = List<Edit>()
  loop {
    edits.push(parser.one_edit())
    if not parser.eat(";") { break }
  }

  parser.finish()
  edits
}

pub fn parse_unit(text: Str) -> Unit {
  var parser = Parser(text)
  unit = parser.unit()
  parser.finish()
  unit
}

// Reads a formula by itself. Its slots are in the order in which its names first appear.
pub fn parse_formula(text: Str) -> Formula {
  var parser = Parser(text)
  parsed = parser.formula(0)
  parser.finish()
  parsed
}
