// The model's rename, which retypes every edit and enters the whole takeoff afresh. Like the model,
// it's written from the spec's words and must call nothing of the library's.
import ./model { Model, Refused }
import ./model_reader { name, read_change }

// Cuts a text into words, and the single bytes between them.
fn pieces_of(text: Str) -> List<Text> {
  var pieces: List<Text> = [""]
  for char in text.chars {
    if char is 'a'..='z' | '0'..='9' | '_' {
      pieces[pieces.size - 1].push_char(char)
    } else {
      pieces.append(["{char}", ""])
    }
  }

  pieces
}

// Any name will do for an entry, but not for a unit, a call or a keyword.
fn is_entry_name(pieces: [Text], at: Size) -> Bool {
  _ = read_change("{pieces[..at].join("")}anything{pieces[at + 1..].join("")}") catch _ {
    return false
  }

  true
}

fn retyped(text: Str, old_name: Str, new_name: Str) -> Text {
  pieces = pieces_of(text)
  var typed = ""
  for at, piece in pieces {
    typed.add(if piece == old_name and is_entry_name(pieces, at) { new_name } else { piece })
  }

  typed
}

pub fn renamed(slow: Model, old_name: Str, new_name: Str) -> Model {
  _ = (name(old_name), name(new_name))
  if not slow.names().has(old_name) { fail Refused { text: "unknown {old_name}" } }
  if slow.names().has(new_name) { fail Refused { text: "taken {new_name}" } }
  lines = slow.dump().map(line => retyped(line, old_name, new_name))
  if lines.any(line => line.size > 65_536) { fail Refused { text: "limit" } }
  Model().after(lines.flat_map(line => read_change(line))).0
}

test "the model renames an entry, and not a unit or a longer name" {
  slow = Model().after(read_change("set m m = 1[m]; set m_ m=m +m")).0
  expect renamed(slow, "m", "up").dump() == ["set up m = 1[m]", "set m_ m=up +up"]
  expect renamed(slow, "m", "m") fails Refused { text: "taken m" }
}
