// Promises P4 to P7, on random sequences of changes and renames.
import random { Rng }
import ./model { Model, Number, Refused, Step, Tree }
import ./model_reader { read_change }
import ./model_rename { renamed }
import ./parser
import ./random_changes { all_names, damaged, random_change, random_unit }
import ./random_regrouping { regrouping_change }
import ./random_rewiring { rewiring_change }
import ./random_subtotals { subtotal_change }
import ./refusal { Word }
import ./takeoff { Graph, Reading, insides }

fn reading_text(reading: Reading) -> Text {
  value = "{reading.value.numerator}/{reading.value.denominator}"
  "{reading.name} {value} {reading.unit} {reading.state.name}"
}

fn get(graph: Graph, name: Str, unit: Str? = none) -> Text {
  reading_text(graph.get(name, unit) catch refusal { return refusal.text() })
}

fn members(graph: Graph, group: Str) -> List<Text> {
  (graph.members(group) catch refusal { return [refusal.text()] }).map(reading_text)
}

fn all_answers(graph: Graph, names: [Text]) -> List<List<Text>> {
  lists: List<List<Text>> = [
    graph.dump(),
    names.map(name => get(graph, name)),
    graph.orders().map(reading_text),
    graph.loose().map(reading_text),
  ]
  lists + names.map(name => members(graph, name))
}

fn model_answers(slow: Model, names: [Text]) -> List<List<Text>> {
  lists: List<List<Text>> = [
    slow.dump(),
    names.map(name => slow.get(name)),
    slow.orders(),
    slow.loose(),
  ]
  lists + names.map(name => slow.members(name))
}

// A graph and the model, which are given the same changes and renames.
type Trial { graph: Graph, slow: Model }

// The names to ask about: each one that exists, and some that may not.
fn Trial.names(self) -> List<Text> { Set.of(all_names + @slow.names()).keys() }

// Applies a change to both, and returns the answer.
fn Trial.apply(edit self, edit rng: Rng, change: Str) -> Text {
  before = (all_answers(@graph, @names()), insides(@graph))
  answer = takeoff.answer(edit @graph, change)
  (next, worked_out) = @slow.after(read_change(change)) catch Refused(refused) {
    expect (change, answer) == (change, refused.text)                  // P4
    expect (all_answers(@graph, @names()), insides(@graph)) == before  // P5
    return answer
  }

  // P6: the library lists each name as it evaluates it, and the model's are in graph order.
  expect (change, answer) == (change, (["ok"] + worked_out).join(" "))

  // P4. The model has no cycle, and the same dump means the same formulas.
  @slow = next
  names = @names()
  answers = all_answers(@graph, names)
  expect answers == model_answers(@slow, names)
  unit = random_unit(edit rng, rng.below(3))
  for name in names { expect get(@graph, name, unit.text) == @slow.get(name, unit) }

  // P7
  var rebuilt = Graph()
  for line in @graph.dump() { _ = rebuilt.apply(line) }
  expect all_answers(rebuilt, names) == answers
  answer
}

// Renames an entry of both, and returns whether that was accepted.
fn Trial.rename(edit self, old_name: Str, new_name: Str) -> Bool {
  names = @names() + [old_name, new_name]
  before = all_answers(@graph, names)
  @slow = renamed(@slow, old_name, new_name) catch Refused(refused) {
    expect @graph.rename(old_name, new_name) fails refusal and refusal.text() == refused.text
    expect all_answers(@graph, names) == before
    return false
  }

  // The model has read the new dump afresh, so this tests P7 too.
  @graph.rename(old_name, new_name)
  expect all_answers(@graph, names) == model_answers(@slow, names)
  true
}

// Gives some entry a name like its own. If that's taken, the two swap names through a third.
fn Trial.rename_at_random(edit self, edit rng: Rng) {
  names = @slow.names()
  name = rng.choice(names) else return
  other = "{name[..name.size - 1]}{rng.below(4)}"
  expect @rename(name, "spare")
  if other != name and names.has(other) { expect @rename(other, name) }
  expect @rename("spare", other)
}

// `next_change` is given the names that exist, oldest first. Returns the answer to each change.
fn check_changes(
  seed: u32,
  count: Size,
  next_change: fn(edit Rng, [Text]) -> Text,
  has_renames: Bool = false,
) -> List<Text> {
  var rng = random.new(seed), trial = Trial { graph: Graph(), slow: Model() }
  var answers = List<Text>(), most_names = 0
  for _ in 0..count {
    if has_renames and rng.chance(0.15) { trial.rename_at_random(edit rng) }
    present = trial.slow.names()
    change = next_change(edit rng, present)
    answers.push(trial.apply(edit rng, change))

    // Ids are reused, so there are only as many as one change and the names before it could need.
    most_names = max(most_names, present.size + change.split(';').count())
    expect takeoff.id_count(trial.graph) <= most_names
  }

  answers
}

// A change to a few names, which may have any unit, call or fault.
fn varied_change(edit rng: Rng, _present: [Text]) -> Text {
  change = random_change(edit rng).map(step => step.text).join("; ")
  if rng.chance(0.2) { damaged(edit rng, change) } else { change }
}

test "the graph keeps its promises" (seed: u32) {
  set_time_limit(120s)
  _ = check_changes(seed, 100, varied_change)
}

test "a long run keeps them too, and meets each refusal that random changes can" {
  set_time_limit(120s)
  answers = check_changes(1, 5000, varied_change)
  missed = Word.all.filter(word => not answers.any(answer => answer.cut(' ').0 == word.text))
  expect missed == [:limit, :taken]
  expect answers.count(answer => answer.starts_with("ok ") and answer.count(" ") > 3) > 100
}

test "a deep graph agrees with the model, and a refusal puts its ids and links back" (seed: u32) {
  set_time_limit(120s)
  _ = check_changes(seed, 150, rewiring_change)
}

test "a long run of rewiring has long cycles, wide changes and refusals at each late step" {
  set_time_limit(120s)
  answers = check_changes(1, 2000, rewiring_change)
  expect answers.count(answer => answer.starts_with("cycle ") and answer.count(" ") > 8) > 10
  expect answers.count(answer => answer.starts_with("ok q") and answer.count(" ") > 11) > 10
  for word in ["in-use", "unit", "waste-mixed", "div-zero"] {
    expect answers.count(answer => answer.starts_with(word)) > 10
  }
}

test "nested groups agree with the model, and a refusal puts their members and totals back" (
  seed: u32,
) {
  set_time_limit(120s)
  _ = check_changes(seed, 150, regrouping_change)
}

test "a long run of regrouping has long cycles, wide changes and refusals at each step" {
  set_time_limit(120s)
  answers = check_changes(1, 3000, regrouping_change)
  expect answers.count(answer => answer.starts_with("cycle ") and answer.count(" ") > 3) > 10
  expect answers.count(answer => answer.starts_with("ok q") and answer.count(" ") > 7) > 100
  for word in ["in-use", "kind", "unit", "waste-mixed", "div-zero"] {
    expect answers.count(answer => answer.starts_with(word)) > 10
  }
}

test "changes follow through the renamed entries of a deep graph" (seed: u32) {
  set_time_limit(120s)
  _ = check_changes(seed, 100, rewiring_change, has_renames: true)
}

test "changes follow through renamed groups and members" (seed: u32) {
  set_time_limit(120s)
  _ = check_changes(seed, 100, regrouping_change, has_renames: true)
}

test "subtotals agree with the model, and a room that's counted twice changes nothing" (seed: u32) {
  set_time_limit(120s)
  _ = check_changes(seed, 150, subtotal_change, has_renames: each(false, true))
}

test "a long run of subtotals has deep changes, and many that would count a room twice" {
  set_time_limit(120s)
  answers = check_changes(1, 4000, subtotal_change)
  expect answers.count(answer => answer.starts_with("counted-twice ")) > 500
  expect answers.count(answer => answer.starts_with("ok q") and answer.count(" ") > 5) > 100
}

test "renames keep the promises, with names that are also units, calls and keywords" (seed: u32) {
  set_time_limit(120s)
  var rng = random.new(seed), graph = Graph()
  for _ in 0..150 {
    _ = takeoff.answer(edit graph, random_change(edit rng).map(step => step.text).join("; "))
  }

  slow = Model().after(graph.dump().flat_map(line => read_change(line))).0
  var trial = Trial { graph, slow }
  words = "ea m m2 cm up sum net waste set order rule group into raw all over".words()
  names = all_names + words.map(word => "{word}")
  for _ in 0..80 {
    _ = trial.rename(names[rng.below(names.size)], names[rng.below(names.size)])
  }
}

test "each symbol has the model's size and dimension" {
  var graph = Graph(), slow = Model()
  unit = model.measure(model.symbols[each(0..model.symbols.size)].0)
  one = Tree.number(Number { digits: "1", unit })
  text = "set a {unit.text} = 1[{unit.text}]"
  _ = graph.apply(text)
  slow = slow.after([Step { name: "a", meaning: :quantity(unit, one, false), text }]).0
  for (other, _, _, _) in model.symbols {
    expect get(graph, "a", other) == slow.get("a", model.measure(other))
  }
}

test "the parser refuses just the damaged changes that the model does" (seed: u32) {
  set_time_limit(120s)
  var rng = random.new(seed)
  for _ in 0..50 {
    change = damaged(edit rng, random_change(edit rng).map(step => step.text).join(";"))
    steps = read_change(change) catch Refused(refused) {
      expect parser.parse_change(change) fails refusal and refusal.text() == refused.text
      continue
    }

    expect parser.parse_change(change).map(one => "{one.name}") == steps.map(step => step.name)
  }
}
