// The text of an edit as it was written, and where the names of entries are in it.

// The bytes from `start` up to `end`.
pub data Span { start: Size, end: Size }

// The parser finds `names`, from left to right. No word is reserved, so spelling alone can't tell
// an entry's name from a unit, a call or a keyword.
pub data Source { text: Text, names: List<Span> }

// Returns the same edit with another name for one entry (R14).
pub fn Source.renamed(self, old_name: Str, new_name: Str) -> Source {
  var text = "", names = List<Span>(), copied = 0
  for span in @names {
    start = text.size + span.start - copied
    if @text[span.start..span.end] == old_name {
      text.add(@text[copied..span.start])
      text.add(new_name)
      copied = span.end
    }

    names.push(Span { start, end: text.size + span.end - copied })
  }

  text.add(@text[copied..])
  Source { text, names }
}
