// The library's calls, on changes that are written out. promises.tests compares it with the model.
import random

// Applies a change, and returns `ok` and the names worked out, or else the refusal.
pub fn answer(edit graph: Graph, change: Str) -> Text {
  names = graph.apply(change) catch refusal { return refusal.text() }
  (["ok"] + names).join(" ")
}

// All that's kept for one entry. Unlike a dump, this shows its id and links.
pub type Inside = (Id, Text, List<List<Id>>, Entry?, State, Value, Total, Unit?)

// Audits a graph, and lists what it keeps for each entry, in graph order.
pub fn insides(graph: Graph) -> List<Inside> { graph.tables.insides() }

fn Tables.insides(self) -> List<Inside> {
  dependencies.audit(@dependencies)
  expect @entries.count(entry => entry is not none) == @dependencies.count()
  expect @order_lines.all((id, _) => @entries[id] is not none)
  @dependencies.in_graph_order().map(id => {
    (
      id,
      "{@dependencies.name(id)}",
      [copy @dependencies.inputs(id), copy @dependencies.sums(id), copy @dependencies.groups(id)],
      @entries[id],
      @states.items[id],
      @values.items[id],
      @totals.total(id),
      @order_lines.get(id),
    )
  })
}

pub fn id_count(graph: Graph) -> Size { graph.tables.entries.size }

fn graph_of(change: Str) -> Graph {
  var graph = Graph()
  _ = graph.apply(change)
  graph
}

fn first_answer(change: Str) -> Text {
  var graph = Graph()
  answer(edit graph, change)
}

fn answer_after(setup: Str, change: Str) -> Text {
  var graph = graph_of(setup)
  answer(edit graph, change)
}

test "a reading is exact, and a refusal is a record" {
  var graph = graph_of("order trim m = waste(2[m] / 3, 0); rule r all")
  expect graph.get("trim")
    == Reading { name: "trim", value: Fraction(2, 3), unit: "m", state: :wasted }
  expect graph.get("trim", "mm").value == Fraction(2000, 3)
  expect graph.get("Trim", "rod") fails Refusal { word: :syntax, details: [] }
  expect graph.get("x", "rod") fails Refusal { word: :bad_unit, details: ["rod"] }
  expect graph.get("x") fails Refusal { word: :unknown, details: ["x"] }
  expect graph.get("r", "m") fails Refusal { word: :kind, details: ["r"] }
  expect graph.get("trim", "kg") fails Refusal { word: :unit, details: ["trim"] }
  expect graph.apply("set a m = b; set b m = a") fails Refusal {
    word: :cycle,
    details: ["a", "b", "a"],
  }
}

test "graphs share no state" {
  var first = graph_of("set a ea = 1"), second = copy first
  expect answer(edit second, "set a ea = 2") == "ok a"
    and answer(edit first, "set b ea = a") == "ok b"
  expect first.get("a").value == Fraction(1) and second.get("a").value == Fraction(2)
}

test "a new value, dimension or state is passed on, and nothing else is" {
  setup = "set a m = 1[m]; set b ea = a / a; set c ea = b; set d m = a * 2"
  expect answer_after(setup, "set a cm = 100[cm]") == "ok a"
  expect answer_after(setup, "set a m = 2[m]") == "ok a b d"
  expect answer_after(setup, "set a kg = 1[kg]; del d") == "ok a b"
  expect answer_after(setup, "set b ea = waste(1, 0)") == "ok b c"

  wall = "rule r over 1[m2]; set w m2 = net(9[m2], r)"
  expect answer_after(wall, "rule r over 10000[cm2]") == "ok r"
  expect answer_after(wall, each("rule r over 2[m2]", "rule r excess 1[m2]")) == "ok r w"
}

test "names are judged on the graph that would result" {
  setup = "set a ea = 1; set b ea = a; rule r all"
  expect answer_after(setup, "del z; del z; del b; del b") == "repeat b"
  expect answer_after(setup, "del a; set c ea = z + y") == "unknown y"
  expect answer_after(setup, "set c ea = z; del z") == "unknown z"
  expect answer_after(setup, "del b; set c ea = b + r") == "in-use b"
  expect answer_after(setup, "del a") == "in-use a"
  expect answer_after(setup, "del a; set b ea = 2") == "ok b"
  expect answer_after(setup, "rule a all") == "kind a"
  expect answer_after(setup, "set c m2 = net(r, c)") == "kind c"
  expect answer_after(setup, "rule a all; set b m2 = net(r, a); set r m2 = 1[m2]") == "ok a r b"
}

test "a group is an entry of its own kind, at level 0" {
  var graph = graph_of("set b m = a; set a m = 1[m]")
  expect answer(edit graph, "group z  kg/m3 wasted; group group m raw") == "ok group z"
  expect graph.dump()
    == ["set a m = 1[m]", "group group m raw", "group z  kg/m3 wasted", "set b m = a"]
  expect graph.get("z") fails Refusal { word: :kind, details: ["z"] }
  expect answer(edit graph, each("set c m = z", "set c m2 = net(1[m2], z)")) == "kind z"
  expect answer(edit graph, "group a m raw") == "kind a"
  expect answer(edit graph, "group y rod raw") == "bad-unit rod"
  expect answer(edit graph, "del z; set group m = b") == "ok group"
  expect graph.dump() == ["set a m = 1[m]", "set b m = a", "set group m = b"]
}

fn Graph.member_names(self, group: Str) -> Text { @members(group).map(line => line.name).join(" ") }

test "the latest definition alone decides a quantity's groups" {
  var graph = graph_of("group g m raw; group h ft raw; set b m into g,h=1[m]; set a m into g = b")
  expect graph.member_names("g") == "a b" and graph.member_names("h") == "b"
  expect answer(edit graph, "set b m into h = 1[m]") == "ok b" and graph.member_names("g") == "a"
  expect answer(edit graph, "del a; set b m into g = 1[m] / 0") == "div-zero b"
  expect graph.member_names("g") == "a" and graph.member_names("h") == "b"
  expect answer(edit graph, "del a; rule b all") == "ok b"
  expect graph.members(each("g", "h")).is_empty()
}

test "a member names its groups, and has their dimension and state" {
  setup = "group g m raw; group w m wasted; set a m into g = 1[m]; rule r all"
  expect answer_after(setup, "set b m into w, g, w, g = 1[m]; del r; del r") == "repeat g"
  expect answer_after(setup, "set b m into x, x = 1[m]; del r; del r") == "repeat r"
  expect answer_after(setup, "set b m into g, x = 1[m]") == "unknown x"
  expect answer_after(setup, "del g") == "in-use g"
  expect answer_after(setup, "del g; del a") == "ok"
  expect answer_after(setup, "set b m into r, a = 1[m]") == "kind a"
  expect answer_after(setup, "set g m = 1[m]") == "kind g"
  expect answer_after(setup, each("group g kg raw", "set a kg into w = 1[kg]")) == "unit a"
  expect answer_after(setup, each("group g m wasted", "order a m into w = 1[m]")) == "waste-mixed a"
  expect answer_after(setup, "order a m into g = 1[m]") == "waste-missing a"
  expect answer_after(setup, "set a m into g = waste(waste(1[m], 1), 1)") == "waste-twice a"
  expect answer_after(setup, "group g ft raw") == "ok g"
}

test "members are read in the group's unit or the one asked for, and refused as a get is" {
  graph = graph_of("group g cm raw; set a m into g = 2[m] / 3")
  expect graph.members("g")
    == [Reading { name: "a", value: Fraction(200, 3), unit: "cm", state: :raw }]
  expect graph.members("g", "mm") == [graph.get("a", "mm")]
  expect graph.members("G", "rod") fails Refusal { word: :syntax, details: [] }
  expect graph.members("x", "rod") fails Refusal { word: :bad_unit, details: ["rod"] }
  expect graph.members("x") fails Refusal { word: :unknown, details: ["x"] }
  expect graph.members("a", "kg") fails Refusal { word: :kind, details: ["a"] }
  expect graph.members("g", "kg") fails Refusal { word: :unit, details: ["g"] }
}

test "a sum is worked out when its members change, though the total doesn't" {
  setup =
    "group g m raw; set a m into g = 1[m]; set b m into g = 2[m]; set s m = sum(g); set t m = s"
  expect answer_after(setup, "set a m into g = 2[m]; set b m into g = 1[m]") == "ok a b s"
  expect answer_after(setup, "del a; set c m into g = 1[m]") == "ok c s"
  expect answer_after(setup, "set a m = t") == "ok s t a"
}

test "the digit limit applies to a sum's result, in its place in the formula" {
  tiny = List.filled_by(8, i => "set t{i} ea into g = 1 / (long + {i})").join("; ")
  rests = List.filled_by(8, i => "set r{i} ea into g = 1 - t{i}").join("; ")
  var graph = graph_of("group g ea raw; set long ea = 1{" * 10".repeat(990)}; {tiny}")
  expect answer(edit graph, "set s ea = sum(g) * 0 + 1 / 0") == "overflow s"
  expect answer(edit graph, "set s ea = 1 / 0 + sum(g)") == "div-zero s"
  _ = graph.apply("set s ea = sum(g); {rests}")
  expect graph.get("s").value == Fraction(8)
  expect answer(edit graph, "del r1; del r2") == "overflow s"
  expect answer(edit graph, "del r1; del t1") == "ok s" and graph.get("s").value == Fraction(7)
}

test "an earlier step wins over an earlier entry" {
  expect first_answer("set a ea = 1 / 0; order b ea = a; set c m = b") == "unit c"
  expect first_answer("set a ea = 1 / 0; order b ea = a") == "waste-missing b"
  expect first_answer("set a m = z; set z m = 1; rule r over 1") == "unit r"
}

test "a refused change leaves nothing of what it had worked out" {
  var graph =
    graph_of("set a ea = 1; set b ea = a; set c ea = 2 - up(b * 0 + 1, 1); set d ea = 1 / b")
  expect answer(edit graph, "set a ea = 0; del c; set e ea = 5") == "div-zero d"
  expect answer(edit graph, "set a ea = waste(1, 0)") == "waste-mixed c"
  expect graph.get("b") == Reading { name: "b", value: Fraction(1), unit: "ea", state: :raw }
  expect graph.get("e") fails Refusal { word: :unknown, .. }
  expect answer(edit graph, "set a ea = 2") == "ok a b c d"
}

test "the limit on entries counts those that would be left" {
  graph = graph_of("set a ea = 1; set b ea = 1")
  graph.tables.check_count(parser.parse_change("set c ea = 1; del a; rule b all"), 2)
  expect graph.tables.check_count(parser.parse_change("set c ea = 1"), 2) fails Refusal {
    word: :limit,
    details: [],
  }
}

test "end and a byte-order mark are only the driver's" {
  expect first_answer(each("end", "\u{feff}set a ea = 1")) == "syntax"
}

test "a change is held to the length of a line" {
  expect first_answer("set a ea = 1".pad_end(65_536)) == "ok a"
  expect first_answer("set a ea = 1".pad_end(65_537)) == "limit"
}

test "the order lines are listed by name, and follow each change" {
  var graph = graph_of("order b ea = waste(1, 0); order a_ ea = b; order a9 ea = b; set c ea = b")
  expect graph.orders().map(line => line.name) == ["a9", "a_", "b"]
  expect answer(edit graph, "del a9; set b ea = 1; order c ea = b") == "waste-missing a_"
  expect graph.orders().map(line => line.name) == ["a9", "a_", "b"]
  expect answer(edit graph, "del a9; set a_ ea = b; order c mm/m = b") == "ok a_ c"
  expect graph.orders() == [graph.get("b"), graph.get("c")]
}

test "a dump has the latest edits as written, in graph order" {
  var graph = graph_of("set a  m=z\t*2 ; set z m = 1[m];rule r all")
  expect answer(edit graph, "  set z m = 1.0[m]\t") == "ok z"
  expect graph.dump() == ["rule r all", "set z m = 1.0[m]", "set a  m=z\t*2"]
}

test "a rename may fill a line of the dump, and is refused if it would need more" {
  // The long edit has the name twice, or is the entry's own.
  (name, head, room) = each(("a", "set c ea = a + a", 4), ("c", "set c ea = b", 2))
  var graph = graph_of("set a ea = 1; set b ea = a; set long ea = 1")
  _ = graph.apply("{head.pad_end(65_534 - room)}+1")
  before = insides(graph)
  expect graph.rename(name, "long") fails Refusal { word: :taken, details: ["long"] }
  expect graph.rename(name, "four") fails Refusal { word: :limit, details: [] }
  expect insides(graph) == before

  graph.rename(name, "two")
  expect graph.dump().last()?.size == 65_536
  var rebuilt = Graph()
  for line in graph.dump() { _ = rebuilt.apply(line) }
  expect rebuilt.dump() == graph.dump()
}

// This knows nothing of routes. Each room is worth its own power of 1,000, so the digits of a total
// say how many times it has each room.
test "no total of rooms and subtotals has a room in it twice" (seed: u32) {
  var rng = random.new(seed), graph = Graph()
  for at in 0..6 {
    _ = graph.apply("group g{at} ea raw; set total{at} ea = sum(g{at})")
  }

  for _ in 0..100 {
    var edits = List<Text>()
    for _ in 0..rng.between(1, 2) {
      at = rng.below(10)
      formula = if at < 4 { "{1000.pow(at)}" } else { "sum(g{rng.below(6)})" }
      groups = List.filled_by(rng.between(1, 2), _ => "g{rng.below(6)}").join(",")
      edits.push(if rng.chance(0.2) { "del q{at}" } else { "set q{at} ea into {groups}={formula}" })
    }

    _ = answer(edit graph, edits.join(";"))
    for at in 0..6 {
      total = "{graph.get("total{at}").value}".pad_start(12, '0')
      expect total.bytes.chunks(3).all(count => count == "000".bytes or count == "001".bytes)
    }
  }
}
