// Turns the driver's lines into calls of the library, and their results into text.
import ./parser { spaces }
import ./refusal { Refusal }
import ./takeoff { Graph, Reading }

// `output` and `errors` hold what hasn't been written yet to standard output and standard error.
pub type Session {
  graph: Graph,
  pub output: Text = "",
  pub errors: Text = "",
  pub readonly has_refused: Bool = false,
}

pub fn Session.new() -> Session { Session { graph: Graph() } }

// Answers one line, which is given without its line end.
pub fn Session.answer(edit self, number: Size, line: [u8]) uses nothing {
  @perform(line) catch refusal { @refuse(number, refusal) }
}

pub fn Session.refuse(edit self, number: Size, refusal: Refusal) {
  text = "error {refusal.text()}\n"
  @output.add(text)
  @errors.add("line {number}: {text}")
  @has_refused = true
}

fn Session.perform(edit self, line: [u8]) {
  if line.size > takeoff.max_line_bytes { fail Refusal { word: :limit } }

  // A comment may hold any bytes, so this comes before the line is read as text.
  trimmed = line.trim_chars(spaces)
  if trimmed.get(0) is none | some('#') { return }
  text = trimmed.utf8() else fail Refusal { word: :syntax }

  verb = text[..text.find_in(spaces) else text.size]
  if verb is "get" | "orders" | "members" | "loose" | "dump" | "end" { return @query(text) }
  if verb == "rename" { return @rename(text) }
  names = @graph.apply(text)
  @output.add("ok")
  for name in names { @output.add(" {name}") }
  @output.add("\n")
}

fn words_of(text: Str) -> List<Str> { text.split_in(spaces).filter(word => not word.is_empty()) }

fn Session.rename(edit self, text: Str) {
  [_, old_name, new_name] = words_of(text) else fail Refusal { word: :syntax }
  @graph.rename(old_name, new_name)
  @output.add("ok\n")
}

fn Session.query(edit self, text: Str) {
  match words_of(text) {
    ["get", name] => @print(@graph.get(name))
    ["get", name, unit] => @print(@graph.get(name, unit))
    ["orders"] => @print_all(@graph.orders())
    ["members", group] => @print_all(@graph.members(group))
    ["members", group, unit] => @print_all(@graph.members(group, unit))
    ["loose"] => @print_all(@graph.loose())
    ["dump"] => {
      for source in @graph.dump() { @output.add("{source}\n") }
      @output.add("end\n")
    }
    ["end"] => @output.add("end\n")  // This shows that a saved dump was read to its last line.
    else => fail Refusal { word: :syntax }
  }
}

fn Session.print_all(edit self, readings: [Reading]) {
  for reading in readings { @print(reading) }
  @output.add("end\n")
}

fn Session.print(edit self, reading: Reading) {
  value = reading.value.three_decimals()
  @output.add("{reading.name} {value} {reading.unit} {reading.state.name}\n")
}
