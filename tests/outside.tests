// The spec's library calls, as another project sees them. `import takeoff` gives just what the
// package exports, so this stops compiling if a call or a type of the interface is out of reach.
import takeoff { Fraction, Graph, Reading, Refusal, State, Word }

fn trim_takeoff() -> Graph {
  var graph = Graph()
  _ = graph.apply("order trim m = waste(run, 10); set run m = 2[m] / 3")
  graph
}

test "a caller can make each call, and gets exact fractions" {
  var graph = trim_takeoff()
  expect graph.apply("set run m = 4[m] / 3") == ["run", "trim"]
  expect graph.get("run", "cm")
    == Reading { name: "run", value: Fraction(400, 3), unit: "cm", state: State.raw }
  expect graph.orders()
    == [Reading { name: "trim", value: Fraction(22, 15), unit: "m", state: State.wasted }]
  expect graph.dump() == ["set run m = 4[m] / 3", "order trim m = waste(run, 10)"]

  value = graph.get("trim").value
  expect "{value.numerator} {value.denominator} {value.three_decimals()}" == "22 15 1.467"
}

test "a caller gets a refusal as a word and its details" {
  var graph = trim_takeoff()
  expect graph.apply("set run m = trim") fails refusal
    and refusal == Refusal { word: Word.cycle, details: ["run", "trim", "run"] }
  expect graph.get("run", "kg") fails refusal
    and refusal == Refusal { word: Word.unit, details: ["run"] }
}

test "graphs share no state" {
  first = trim_takeoff()
  var second = copy first
  _ = second.apply("del trim; set run m = 5[m]")
  expect first.orders() == trim_takeoff().orders() and first.dump() == trim_takeoff().dump()
  expect second.dump() == ["set run m = 5[m]"] and Graph().dump().is_empty()
}

test "a caller can list a group's members, and what's loose" {
  var graph = trim_takeoff()
  _ = graph.apply("group runs cm raw; set spare m into runs = 1[m] / 3")
  expect graph.members("runs")
    == [Reading { name: "spare", value: Fraction(100, 3), unit: "cm", state: State.raw }]
  expect graph.loose() == graph.members("runs", "m")
  _ = graph.apply("order trim m = waste(run + sum(runs), 10)")
  expect graph.loose().is_empty()
}

test "a caller can rename an entry, by a call of its own" {
  var graph = trim_takeoff()
  graph.rename("run", "hall")
  expect graph.dump() == ["set hall m = 2[m] / 3", "order trim m = waste(hall, 10)"]
  expect graph.rename("hall", "trim") fails refusal
    and refusal == Refusal { word: Word.taken, details: ["trim"] }
  expect graph.rename("run", each("", " x", "x y")) fails Refusal { word: :syntax, details: [] }
  expect graph.apply("rename hall run") fails Refusal { word: :syntax, details: [] }
}
