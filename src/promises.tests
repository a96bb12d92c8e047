// Promises P4 to P7, on random sequences of changes.
import random
import ./model { Model, Number, Refused, Step, Tree }
import ./model_reader { read_change }
import ./model_rename { renamed }
import ./parser
import ./random_changes { all_names, damaged, random_change, random_unit }
import ./refusal { Word }
import ./takeoff { Graph, Reading }

fn reading_text(reading: Reading) -> Text {
  value = "{reading.value.numerator}/{reading.value.denominator}"
  "{reading.name} {value} {reading.unit} {reading.state.name}"
}

fn get(graph: Graph, name: Str, unit: Str? = none) -> Text {
  reading_text(graph.get(name, unit) catch refusal { return refusal.text() })
}

fn members(graph: Graph, group: Str) -> List<Text> {
  (graph.members(group) catch refusal { return [refusal.text()] }).map(reading_text)
}

fn all_answers(graph: Graph) -> List<List<Text>> {
  gets = all_names.map(name => get(graph, name))
  lists: List<List<Text>> = [
    graph.dump(),
    gets,
    graph.orders().map(reading_text),
    graph.loose().map(reading_text),
  ]
  lists + all_names.map(name => members(graph, name))
}

fn model_answers(slow: Model) -> List<List<Text>> {
  lists: List<List<Text>> = [
    slow.dump(),
    all_names.map(name => slow.get(name)),
    slow.orders(),
    slow.loose(),
  ]
  lists + all_names.map(name => slow.members(name))
}

fn apply(edit graph: Graph, change: Str) -> Text {
  names = graph.apply(change) catch refusal { return refusal.text() }
  "ok {names.join(" ")}"
}

// Returns the answer to each change.
fn check_changes(seed: u32, count: Size) -> List<Text> {
  var rng = random.new(seed), graph = Graph(), slow = Model(), answers = List<Text>()
  for _ in 0..count {
    var change = random_change(edit rng).map(step => step.text).join("; ")
    if rng.chance(0.2) { change = damaged(edit rng, change) }
    before = all_answers(graph)
    answer = apply(edit graph, change)
    answers.push(answer)

    (next, worked_out) = slow.after(read_change(change)) catch Refused(refused) {
      expect (change, answer) == (change, refused.text)  // P4
      expect all_answers(graph) == before                // P5
      continue
    }

    // P6: the library lists each name as it evaluates it, and the model's are in graph order.
    expect (change, answer) == (change, "ok {worked_out.join(" ")}")

    // P4. The model has no cycle, and the same dump means the same formulas.
    slow = next
    expect all_answers(graph) == model_answers(slow)
    unit = random_unit(edit rng, rng.below(3))
    for name in all_names { expect get(graph, name, unit.text) == slow.get(name, unit) }

    // P7
    var rebuilt = Graph()
    for line in graph.dump() { _ = rebuilt.apply(line) }
    expect all_answers(rebuilt) == all_answers(graph)
  }

  answers
}

test "the graph keeps its promises" (seed: u32) {
  set_time_limit(120s)
  _ = check_changes(seed, 100)
}

test "a long run keeps them too, and meets each refusal that random changes can" {
  set_time_limit(120s)
  answers = check_changes(1, 5000)
  missed = Word.all.filter(word => not answers.any(answer => answer.cut(' ').0 == word.text))
  expect missed == [:limit, :taken]
  expect answers.count(answer => answer.starts_with("ok ") and answer.count(" ") > 3) > 100
}

test "renames keep the promises, with names that are also units, calls and keywords" (seed: u32) {
  set_time_limit(120s)
  var rng = random.new(seed), graph = Graph()
  for _ in 0..150 {
    _ = apply(edit graph, random_change(edit rng).map(step => step.text).join("; "))
  }

  var slow = Model().after(graph.dump().flat_map(line => read_change(line))).0
  words = "ea m m2 cm up sum net waste set order rule group into raw all over".words()
  names = all_names + words.map(word => "{word}")
  for _ in 0..80 {
    (old_name, new_name) = (names[rng.below(names.size)], names[rng.below(names.size)])
    before = all_answers(graph)
    slow = renamed(slow, old_name, new_name) catch Refused(refused) {
      expect graph.rename(old_name, new_name) fails refusal and refusal.text() == refused.text
      expect all_answers(graph) == before
      continue
    }

    // The model has read the new dump afresh, so this tests P7 too.
    graph.rename(old_name, new_name)
    expect all_answers(graph) == model_answers(slow)
    for name in [old_name, new_name] {
      expect get(graph, name) == slow.get(name) and members(graph, name) == slow.members(name)
    }
  }
}

test "each symbol has the model's size and dimension" {
  var graph = Graph(), slow = Model()
  unit = model.measure(model.symbols[each(0..model.symbols.size)].0)
  one = Tree.number(Number { digits: "1", unit })
  text = "set a {unit.text} = 1[{unit.text}]"
  _ = graph.apply(text)
  slow = slow.after([Step { name: "a", meaning: :quantity(unit, one, false), text }]).0
  for (other, _, _, _) in model.symbols {
    expect get(graph, "a", other) == slow.get("a", model.measure(other))
  }
}

test "the parser refuses just the damaged changes that the model does" (seed: u32) {
  set_time_limit(120s)
  var rng = random.new(seed)
  for _ in 0..50 {
    change = damaged(edit rng, random_change(edit rng).map(step => step.text).join(";"))
    steps = read_change(change) catch Refused(refused) {
      expect parser.parse_change(change) fails refusal and refusal.text() == refused.text
      continue
    }

    expect parser.parse_change(change).map(one => "{one.name}") == steps.map(step => step.name)
  }
}
