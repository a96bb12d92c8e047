// Turns the driver's lines into calls of the library, and their results into text.
import ./parser { spaces }
import ./refusal { Refusal }
import ./takeoff { Graph, Reading }

// `output` and `errors` hold what hasn't been written yet to standard output and standard error.
pub type Session {
  graph: Graph,
  pub output: Text = "",
  pub errors: Text = "",
  pub readonly has_refused: Bool = false,
}

pub fn Session.new() -> Session { Session { graph: Graph() } }

// Answers one line, which is given without its line end.
pub fn Session.answer(edit self, number: Size, line: [u8]) uses nothing {
  @perform(line) catch refusal { @refuse(number, refusal) }
}

pub fn Session.refuse(edit self, number: Size, refusal: Refusal) {
  text = "error {refusal.text()}\n"
  @output.add(text)
  @errors.add("line {number}: {text}")
  @has_refused = true
}

fn Session.perform(edit self, line: [u8]) {
  if line.size > takeoff.max_line_bytes { fail Refusal { word: :limit } }

  // A comment may hold any bytes, so this comes before the line is read as text.
  trimmed = line.trim_chars(spaces)
  if trimmed.get(0) is none | some('#') { return }
  text = trimmed.utf8() else fail Refusal { word: :syntax }

  verb = text[..text.find_in(spaces) else text.size]
  match (verb, text[verb.size..]) {
    ("get", rest) => {
      (name, unit) = name_and_unit(rest)
      @print(@graph.get(name, unit))
    }
    ("members", rest) => {
      (group, unit) = name_and_unit(rest)
      @print_all(@graph.members(group, unit))
    }
    ("orders", "") => @print_all(@graph.orders())
    ("loose", "") => @print_all(@graph.loose())
    ("dump", "") => @dump()
    ("rename", rest) => @rename(rest)
    ("end", "") => @output.add("end\n")  // This shows that a saved dump was read to its last line.
    else => @apply(text)                 // The library refuses whatever isn't a change as `syntax`.
  }
}

fn words_of(text: Str) -> List<Str> { text.split_in(spaces).filter(word => not word.is_empty()) }

fn name_and_unit(text: Str) -> (Str, Str?) {
  match words_of(text) {
    [name] => (name, none)
    [name, unit] => (name, unit)
    else => fail Refusal { word: :syntax }
  }
}

fn Session.apply(edit self, change: Str) {
  names = @graph.apply(change)
  @output.add("ok")
  for name in names { @output.add(" {name}") }
  @output.add("\n")
}

fn Session.rename(edit self, names: Str) {
  [old_name, new_name] = words_of(names) else fail Refusal { word: :syntax }
  @graph.rename(old_name, new_name)
  @output.add("ok\n")
}

fn Session.dump(edit self) {
  for source in @graph.dump() { @output.add("{source}\n") }
  @output.add("end\n")
}

fn Session.print_all(edit self, readings: [Reading]) {
  for reading in readings { @print(reading) }
  @output.add("end\n")
}

fn Session.print(edit self, reading: Reading) {
  value = reading.value.three_decimals()
  @output.add("{reading.name} {value} {reading.unit} {reading.state.name}\n")
}
