// Returns the ids of some one-letter names, and adds any that are new.
fn Dependencies.letters(edit self, names: Str) -> List<Id> {
  var ids = List<Id>()
  for letter in names.chars { ids.push(@find("{letter}") else @add("{letter}")) }
  ids
}

// In a text such as "abc d", a names b and c, and d names nothing.
fn Dependencies.link(edit self, text: Str) {
  for word in text.words() {
    ids = @letters(word)
    _ = @relink(ids[0], copy ids[1..])
  }
}

fn linked(text: Str) -> Dependencies {
  var links = Dependencies()
  links.link(text)
  links
}

fn Dependencies.order(self) -> Text { @in_graph_order().map(id => @name(id)).join("") }

test "graph order is by level and then name, and follows each new link" {
  var links = linked("ab bz cz y")
  expect links.order() == "yzbca"
  links.link("zy")
  expect links.order() == "yzbca"
  links.link("ca")
  expect links.order() == "yzbac"
  links.link("b")
  expect links.order() == "byazc"
}

test "a removed name leaves nothing behind" {
  var links = linked("ab bc a")
  links.remove(try links.find("a"))
  links.link("z")
  expect links.find("a") is none and links.count() == 3
  expect links.order() == "czb"
}

test "a sweep goes in graph order, once each, and stops where nothing changed" {
  var links = linked("azy zs ys xs wx"), visited = ""
  links.sweep(links.letters("as"), (_, name, _) => {
    visited.add(name)
    name != "x"
  })

  expect visited == "sxyza"
}
