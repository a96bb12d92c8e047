// The model's driver: what the spec says is written for some input.
import ./model { Measure, Model, Refused }
import ./model_reader { name, read_change, read_unit, trimmed, words }
import ./model_rename { renamed }

pub data Output { stdout: Text = "", stderr: Text = "", exit_code: Int = 0 }

pub fn run(input: Str) -> Output {
  var slow = Model(), output = Output {}
  lines = input.trim_prefix("\u{feff}").split('\n').list()
  for at, line in lines {
    content = if at < lines.size - 1 { line.trim_suffix("\r") } else { line }
    answers = answer(edit slow, content) catch Refused(refused) {
      output.stdout.add("error {refused.text}\n")
      output.stderr.add("line {at + 1}: error {refused.text}\n")
      output.exit_code = 1
      continue
    }

    for each in answers { output.stdout.add("{each}\n") }
  }

  output
}

fn answer(edit slow: Model, line: Str) -> List<Text> {
  if line.size > 65_536 { fail Refused { text: "limit" } }
  if trimmed(line) == "" or trimmed(line).starts_with("#") { return [] }
  match words(line) {
    ["get", wanted] => [slow.printed(name(wanted))]
    ["get", wanted, unit] => [slow.printed(name(wanted), read_unit(unit))]
    ["orders"] => slow.order_names().map(each => slow.printed(each)) + ["end"]
    ["members", group] => members(slow, name(group), none)
    ["members", group, unit] => members(slow, name(group), read_unit(unit))
    ["loose"] => slow.loose_names().map(each => slow.printed(each)) + ["end"]
    ["dump"] => slow.dump() + ["end"]
    ["end"] => ["end"]
    ["rename", old_name, new_name] => {
      slow = renamed(slow, old_name, new_name)
      ["ok"]
    }
    else => {
      (next, worked_out) = slow.after(read_change(line))
      slow = next
      ["ok{worked_out.map(each => " {each}").join("")}"]
    }
  }
}

fn members(slow: Model, group: Str, asked: Measure?) -> List<Text> {
  unit = slow.members_unit(group, asked)
  slow.member_names(group).map(each => slow.printed(each, unit)) + ["end"]
}
