// Why an operation was refused.

// The words are in the order of the spec's steps. The last is only for a rename.
pub table Word  | text: Str {
  limit         | "limit"
  syntax        | "syntax"
  bad_unit      | "bad-unit"
  repeat        | "repeat"
  unknown       | "unknown"
  in_use        | "in-use"
  kind          | "kind"
  cycle         | "cycle"
  unit          | "unit"
  waste_twice   | "waste-twice"
  waste_mixed   | "waste-mixed"
  waste_place   | "waste-place"
  waste_missing | "waste-missing"
  div_zero      | "div-zero"
  range         | "range"
  openings      | "openings"
  overflow      | "overflow"
  counted_twice | "counted-twice"
  taken         | "taken"
}

// The details are a name, a symbol, the names along a cycle, or nothing.
pub data Refusal { word: Word, details: List<Text> = [] }

pub fn Refusal.about(word: Word, name: Str) -> Refusal { Refusal { word, details: [name] } }

pub Refusal is Shown {
  fn text(self) -> Text {
    if @details.is_empty() { @word.text } else { "{@word.text} {@details.join(" ")}" }
  }
}
