import random { Rng }
import ./random_regrouping { regrouping_change }
import ./random_rewiring { rewiring_change }
import ./random_subtotals { subtotal_change }
import ./model { Model, Refused }
import ./model_reader { read_change }
import ./model_rename { renamed }

// Applies a change, and returns the names worked out, or the refusal.
fn Graph.answer(edit self, change: Str) -> Text {
  names = @apply(change) catch refusal { return refusal.text() }
  names.join(" ")
}

fn graph_of(change: Str) -> Graph {
  var graph = Graph()
  _ = graph.apply(change)
  graph
}

fn answer_after(setup: Str, change: Str) -> Text {
  var graph = graph_of(setup)
  graph.answer(change)
}

test "a reading is exact, and a refusal is a record" {
  var graph = graph_of("order trim m = waste(2[m] / 3, 0); rule r all")
  expect graph.get("trim")
    == Reading { name: "trim", value: Fraction(2, 3), unit: "m", state: :wasted }
  expect graph.get("trim", "mm").value == Fraction(2000, 3)
  expect graph.get("Trim", "rod") fails Refusal { word: :syntax, details: [] }
  expect graph.get("x", "rod") fails Refusal { word: :bad_unit, details: ["rod"] }
  expect graph.get("x") fails Refusal { word: :unknown, details: ["x"] }
  expect graph.get("r", "m") fails Refusal { word: :kind, details: ["r"] }
  expect graph.get("trim", "kg") fails Refusal { word: :unit, details: ["trim"] }
  expect graph.apply("set a m = b; set b m = a") fails Refusal {
    word: :cycle,
    details: ["a", "b", "a"],
  }
}

test "graphs share no state" {
  var first = graph_of("set a ea = 1"), second = copy first
  expect second.answer("set a ea = 2") == "a" and first.answer("set b ea = a") == "b"
  expect first.get("a").value == Fraction(1) and second.get("a").value == Fraction(2)
}

test "a new value, dimension or state is passed on, and nothing else is" {
  setup = "set a m = 1[m]; set b ea = a / a; set c ea = b; set d m = a * 2"
  expect answer_after(setup, "set a cm = 100[cm]") == "a"
  expect answer_after(setup, "set a m = 2[m]") == "a b d"
  expect answer_after(setup, "set a kg = 1[kg]; del d") == "a b"
  expect answer_after(setup, "set b ea = waste(1, 0)") == "b c"

  wall = "rule r over 1[m2]; set w m2 = net(9[m2], r)"
  expect answer_after(wall, "rule r over 10000[cm2]") == "r"
  expect answer_after(wall, each("rule r over 2[m2]", "rule r excess 1[m2]")) == "r w"
}

test "names are judged on the graph that would result" {
  setup = "set a ea = 1; set b ea = a; rule r all"
  expect answer_after(setup, "del z; del z; del b; del b") == "repeat b"
  expect answer_after(setup, "del a; set c ea = z + y") == "unknown y"
  expect answer_after(setup, "set c ea = z; del z") == "unknown z"
  expect answer_after(setup, "del b; set c ea = b + r") == "in-use b"
  expect answer_after(setup, "del a") == "in-use a"
  expect answer_after(setup, "del a; set b ea = 2") == "b"
  expect answer_after(setup, "rule a all") == "kind a"
  expect answer_after(setup, "set c m2 = net(r, c)") == "kind c"
  expect answer_after(setup, "rule a all; set b m2 = net(r, a); set r m2 = 1[m2]") == "a r b"
}

test "a group is an entry of its own kind, at level 0" {
  var graph = graph_of("set b m = a; set a m = 1[m]")
  expect graph.answer("group z  kg/m3 wasted; group group m raw") == "group z"
  expect graph.dump()
    == ["set a m = 1[m]", "group group m raw", "group z  kg/m3 wasted", "set b m = a"]
  expect graph.get("z") fails Refusal { word: :kind, details: ["z"] }
  expect graph.answer(each("set c m = z", "set c m2 = net(1[m2], z)")) == "kind z"
  expect graph.answer("group a m raw") == "kind a"
  expect graph.answer("group y rod raw") == "bad-unit rod"
  expect graph.answer("del z; set group m = b") == "group"
  expect graph.dump() == ["set a m = 1[m]", "set b m = a", "set group m = b"]
}

fn Graph.member_names(self, group: Str) -> Text { @members(group).map(line => line.name).join(" ") }

test "the latest definition alone decides a quantity's groups" {
  var graph = graph_of("group g m raw; group h ft raw; set b m into g,h=1[m]; set a m into g = b")
  expect graph.member_names("g") == "a b" and graph.member_names("h") == "b"
  expect graph.answer("set b m into h = 1[m]") == "b" and graph.member_names("g") == "a"
  expect graph.answer("del a; set b m into g = 1[m] / 0") == "div-zero b"
  expect graph.member_names("g") == "a" and graph.member_names("h") == "b"
  expect graph.answer("del a; rule b all") == "b"
  expect graph.members(each("g", "h")).is_empty()
}

test "a member names its groups, and has their dimension and state" {
  setup = "group g m raw; group w m wasted; set a m into g = 1[m]; rule r all"
  expect answer_after(setup, "set b m into w, g, w, g = 1[m]; del r; del r") == "repeat g"
  expect answer_after(setup, "set b m into x, x = 1[m]; del r; del r") == "repeat r"
  expect answer_after(setup, "set b m into g, x = 1[m]") == "unknown x"
  expect answer_after(setup, "del g") == "in-use g"
  expect answer_after(setup, "del g; del a") == ""
  expect answer_after(setup, "set b m into r, a = 1[m]") == "kind a"
  expect answer_after(setup, "set g m = 1[m]") == "kind g"
  expect answer_after(setup, each("group g kg raw", "set a kg into w = 1[kg]")) == "unit a"
  expect answer_after(setup, each("group g m wasted", "order a m into w = 1[m]")) == "waste-mixed a"
  expect answer_after(setup, "order a m into g = 1[m]") == "waste-missing a"
  expect answer_after(setup, "set a m into g = waste(waste(1[m], 1), 1)") == "waste-twice a"
  expect answer_after(setup, "group g ft raw") == "g"
}

test "members are read in the group's unit or the one asked for, and refused as a get is" {
  graph = graph_of("group g cm raw; set a m into g = 2[m] / 3")
  expect graph.members("g")
    == [Reading { name: "a", value: Fraction(200, 3), unit: "cm", state: :raw }]
  expect graph.members("g", "mm") == [graph.get("a", "mm")]
  expect graph.members("G", "rod") fails Refusal { word: :syntax, details: [] }
  expect graph.members("x", "rod") fails Refusal { word: :bad_unit, details: ["rod"] }
  expect graph.members("x") fails Refusal { word: :unknown, details: ["x"] }
  expect graph.members("a", "kg") fails Refusal { word: :kind, details: ["a"] }
  expect graph.members("g", "kg") fails Refusal { word: :unit, details: ["g"] }
}

test "a sum is worked out when its members change, though the total doesn't" {
  setup =
    "group g m raw; set a m into g = 1[m]; set b m into g = 2[m]; set s m = sum(g); set t m = s"
  expect answer_after(setup, "set a m into g = 2[m]; set b m into g = 1[m]") == "a b s"
  expect answer_after(setup, "del a; set c m into g = 1[m]") == "c s"
  expect answer_after(setup, "set a m = t") == "s t a"
}

test "the digit limit applies to a sum's result, in its place in the formula" {
  tiny = List.filled_by(8, i => "set t{i} ea into g = 1 / (long + {i})").join("; ")
  rests = List.filled_by(8, i => "set r{i} ea into g = 1 - t{i}").join("; ")
  var graph = graph_of("group g ea raw; set long ea = 1{" * 10".repeat(990)}; {tiny}")
  expect graph.answer("set s ea = sum(g) * 0 + 1 / 0") == "overflow s"
  expect graph.answer("set s ea = 1 / 0 + sum(g)") == "div-zero s"
  _ = graph.apply("set s ea = sum(g); {rests}")
  expect graph.get("s").value == Fraction(8)
  expect graph.answer("del r1; del r2") == "overflow s"
  expect graph.answer("del r1; del t1") == "s" and graph.get("s").value == Fraction(7)
}

test "an earlier step wins over an earlier entry" {
  expect Graph().answer("set a ea = 1 / 0; order b ea = a; set c m = b") == "unit c"
  expect Graph().answer("set a ea = 1 / 0; order b ea = a") == "waste-missing b"
  expect Graph().answer("set a m = z; set z m = 1; rule r over 1") == "unit r"
}

test "a refused change leaves nothing of what it had worked out" {
  var graph =
    graph_of("set a ea = 1; set b ea = a; set c ea = 2 - up(b * 0 + 1, 1); set d ea = 1 / b")
  expect graph.answer("set a ea = 0; del c; set e ea = 5") == "div-zero d"
  expect graph.answer("set a ea = waste(1, 0)") == "waste-mixed c"
  expect graph.get("b") == Reading { name: "b", value: Fraction(1), unit: "ea", state: :raw }
  expect graph.get("e") fails Refusal { word: :unknown, .. }
  expect graph.answer("set a ea = 2") == "a b c d"
}

test "the limit on entries counts those that would be left" {
  graph = graph_of("set a ea = 1; set b ea = 1")
  graph.tables.check_count(parser.parse_change("set c ea = 1; del a; rule b all"), 2)
  expect graph.tables.check_count(parser.parse_change("set c ea = 1"), 2) fails Refusal {
    word: :limit,
    details: [],
  }
}

test "end and a byte-order mark are only the driver's" {
  expect Graph().answer(each("end", "\u{feff}set a ea = 1")) == "syntax"
}

test "a change is held to the length of a line" {
  expect Graph().answer("set a ea = 1".pad_end(65_536)) == "a"
  expect Graph().answer("set a ea = 1".pad_end(65_537)) == "limit"
}

test "the order lines are listed by name, and follow each change" {
  var graph = graph_of("order b ea = waste(1, 0); order a_ ea = b; order a9 ea = b; set c ea = b")
  expect graph.orders().map(line => line.name) == ["a9", "a_", "b"]
  expect graph.answer("del a9; set b ea = 1; order c ea = b") == "waste-missing a_"
  expect graph.orders().map(line => line.name) == ["a9", "a_", "b"]
  expect graph.answer("del a9; set a_ ea = b; order c mm/m = b") == "a_ c"
  expect graph.orders() == [graph.get("b"), graph.get("c")]
}

test "a dump has the latest edits as written, in graph order" {
  var graph = graph_of("set a  m=z\t*2 ; set z m = 1[m];rule r all")
  expect graph.answer("  set z m = 1.0[m]\t") == "z"
  expect graph.dump() == ["rule r all", "set z m = 1.0[m]", "set a  m=z\t*2"]
}

test "a rename may fill a line of the dump, and is refused if it would need more" {
  // The long edit has the name twice, or is the entry's own.
  (name, head, room) = each(("a", "set c ea = a + a", 4), ("c", "set c ea = b", 2))
  var graph = graph_of("set a ea = 1; set b ea = a; set long ea = 1")
  _ = graph.apply("{head.pad_end(65_534 - room)}+1")
  before = graph.tables.insides()
  expect graph.rename(name, "long") fails Refusal { word: :taken, details: ["long"] }
  expect graph.rename(name, "four") fails Refusal { word: :limit, details: [] }
  expect graph.tables.insides() == before

  graph.rename(name, "two")
  expect graph.dump().last()?.size == 65_536
  var rebuilt = Graph()
  for line in graph.dump() { _ = rebuilt.apply(line) }
  expect rebuilt.dump() == graph.dump()
}

// All that's kept for each entry, in graph order. Unlike a dump, this shows ids and links.
fn Tables.insides(self) -> List<(Id, Text, List<List<Id>>, Entry?, State, List<Value>, Unit?)> {
  dependencies.audit(@links)
  expect @entries.count(entry => entry is not none) == @links.count()
  expect @order_lines.all((id, _) => @entries[id] is not none)
  @links.in_graph_order().map(id => {
    (
      id,
      "{@links.name(id)}",
      [copy @links.inputs(id), copy @links.sums(id), copy @links.groups(id)],
      @entries[id],
      @states.items[id],
      [@values.items[id], @totals.total(id)],
      @order_lines.get(id),
    )
  })
}

fn reading_text(reading: Reading) -> Text {
  Reading { name, value, unit, state } = reading
  "{name} {value.numerator}/{value.denominator} {unit} {state.name}"
}

// Gives some entry a name like its own. If that's taken, the two swap names through a third.
fn rename_at_random(edit rng: Rng, edit graph: Graph, edit slow: Model) {
  names = slow.names()
  name = rng.choice(names) else return
  other = "{name[..name.size - 1]}{rng.below(4)}"
  var moves: List<(Text, Text)> = [(name, "spare"), ("spare", other)]
  if other != name and names.has(other) { moves.insert(1, (other, name)) }
  for (old_name, new_name) in moves {
    graph.rename(old_name, new_name)
    slow = renamed(slow, old_name, new_name)
    expect graph.dump() == slow.dump()
  }
}

// Returns the answer to each change.
fn check_rewiring(
  seed: u32,
  count: Size,
  next_change: fn(edit Rng, [Text]) -> Text,
  has_renames: Bool = false,
) -> List<Text> {
  var rng = random.new(seed), graph = Graph(), slow = Model(), answers = List<Text>()
  for _ in 0..count {
    if has_renames and rng.chance(0.15) { rename_at_random(edit rng, edit graph, edit slow) }
    change = next_change(edit rng, slow.names())
    before = graph.tables.insides()
    answer = graph.answer(change)
    answers.push(answer)
    (next, worked_out) = slow.after(read_change(change)) catch Refused(refused) {
      expect (change, answer) == (change, refused.text)
      expect graph.tables.insides() == before
      continue
    }

    slow = next
    expect (change, answer) == (change, worked_out.join(" "))
    expect graph.dump() == slow.dump()
    expect graph.loose().map(reading_text) == slow.loose()
    for name in slow.names() {
      match slow.kind(name) {
        "quantity" => expect reading_text(graph.get(name)) == slow.get(name)
        "group" => expect graph.members(name).map(reading_text) == slow.members(name)
        else => {}
      }
    }
  }

  var rebuilt = Graph()
  for line in graph.dump() { _ = rebuilt.apply(line) }
  expect (rebuilt.dump(), rebuilt.orders(), rebuilt.loose())
    == (graph.dump(), graph.orders(), graph.loose())
  for group in slow.names().filter(name => slow.kind(name) == "group") {
    expect rebuilt.members(group) == graph.members(group)
  }

  // Only a refused change's new names can have needed more ids than there are names.
  expect graph.tables.entries.size <= 84
  answers
}

test "a deep graph agrees with the model, and a refusal puts its ids and links back" (seed: u32) {
  set_time_limit(120s)
  _ = check_rewiring(seed, 150, rewiring_change)
}

test "a long run of rewiring has long cycles, wide changes and refusals at each late step" {
  set_time_limit(120s)
  answers = check_rewiring(1, 2000, rewiring_change)
  expect answers.count(answer => answer.starts_with("cycle ") and answer.count(" ") > 8) > 10
  expect answers.count(answer => answer.starts_with("q") and answer.count(" ") > 10) > 10
  for word in ["in-use", "unit", "waste-mixed", "div-zero"] {
    expect answers.count(answer => answer.starts_with(word)) > 10
  }
}

test "nested groups agree with the model, and a refusal puts their members and totals back" (
  seed: u32,
) {
  set_time_limit(120s)
  _ = check_rewiring(seed, 150, regrouping_change)
}

test "a long run of regrouping has long cycles, wide changes and refusals at each step" {
  set_time_limit(120s)
  answers = check_rewiring(1, 3000, regrouping_change)
  expect answers.count(answer => answer.starts_with("cycle ") and answer.count(" ") > 3) > 10
  expect answers.count(answer => answer.starts_with("q") and answer.count(" ") > 6) > 100
  for word in ["in-use", "kind", "unit", "waste-mixed", "div-zero"] {
    expect answers.count(answer => answer.starts_with(word)) > 10
  }
}

test "changes follow through the renamed entries of a deep graph" (seed: u32) {
  set_time_limit(120s)
  _ = check_rewiring(seed, 100, rewiring_change, has_renames: true)
}

test "changes follow through renamed groups and members" (seed: u32) {
  set_time_limit(120s)
  _ = check_rewiring(seed, 100, regrouping_change, has_renames: true)
}

test "subtotals agree with the model, and a room that's counted twice changes nothing" (seed: u32) {
  set_time_limit(120s)
  _ = check_rewiring(seed, 150, subtotal_change, has_renames: each(false, true))
}

test "a long run of subtotals has deep changes, and many that would count a room twice" {
  set_time_limit(120s)
  answers = check_rewiring(1, 4000, subtotal_change)
  expect answers.count(answer => answer.starts_with("counted-twice ")) > 500
  expect answers.count(answer => answer.starts_with("q") and answer.count(" ") > 4) > 100
}

// This knows nothing of routes. Each room is worth its own power of 1,000, so the digits of a total
// say how many times it has each room.
test "no total of rooms and subtotals has a room in it twice" (seed: u32) {
  var rng = random.new(seed), graph = Graph()
  for at in 0..6 {
    _ = graph.apply("group g{at} ea raw; set total{at} ea = sum(g{at})")
  }

  for _ in 0..100 {
    var edits = List<Text>()
    for _ in 0..rng.between(1, 2) {
      at = rng.below(10)
      formula = if at < 4 { "{1000.pow(at)}" } else { "sum(g{rng.below(6)})" }
      groups = List.filled_by(rng.between(1, 2), _ => "g{rng.below(6)}").join(",")
      edits.push(if rng.chance(0.2) { "del q{at}" } else { "set q{at} ea into {groups}={formula}" })
    }

    _ = graph.answer(edits.join(";"))
    for at in 0..6 {
      total = "{graph.get("total{at}").value}".pad_start(12, '0')
      expect total.bytes.chunks(3).all(count => count == "000".bytes or count == "001".bytes)
    }
  }
}
