// Checks what no answer shows directly: each id is in use or free, links go both ways, and each
// known level is right.
fn Dependencies.audit(self) {
  expect (@ids.values() + @free_ids).sorted() == List.filled_by(@nodes.size, id => id)
  expect @ids.all((name, id) => @nodes[id].name == name)
  expect @free_ids.all(id => @nodes[id].links == Links {} and @nodes[id].users.is_empty())
  for id, node in @nodes {
    expect node.links.inputs.all(input => @nodes[input].users.has(id))
    expect node.users.all(user => @inputs(user).has(id))
    expect node.links.sums.all(group => @summers(group).has(id))
    expect node.summers.all(summer => @sums(summer).has(id))
    expect node.links.groups.all(group => @levels.rank_in(group, id) == @levels.items[id].rank())
    expect @members(id).all(member => @groups(member).has(id))
    if @levels.items[id] is :forgotten { continue }
    named = node.links.inputs + node.links.sums.flat_map(group => @members(group))
    below = named.filter_map(other => if @levels.items[other] is :known(n) { n } else { none })
    expect below.size == named.size and @levels.items[id] == :known((below.max() else -1) + 1)
  }
}

pub fn audit(dependencies: Dependencies) { dependencies.audit() }

// Returns the ids of some one-letter names, and adds any that are new.
fn Dependencies.letters(edit self, names: Str) -> List<Id> {
  var ids = List<Id>()
  for letter in names.chars { ids.push(@find("{letter}") else @add("{letter}")) }
  ids
}

// In a text such as "abc d", a names b and c, and d names nothing. In "ab+g>h", a also sums g, and
// is a member of h.
fn Dependencies.link(edit self, text: Str) {
  for word in text.words() {
    (formula, into) = word.cut('>')
    (names, summed) = formula.cut('+')
    ids = @letters(names)
    (sums, groups) = (@letters(summed else ""), @letters(into else ""))
    _ = @relink(ids[0], Links { inputs: ids[1..] + sums + groups, sums, groups })
    @audit()
  }
}

fn linked(text: Str) -> Dependencies {
  var dependencies = Dependencies()
  dependencies.link(text)
  dependencies
}

fn Dependencies.order(self) -> Text { @in_graph_order().map(id => @name(id)).join("") }

test "graph order is by level and then name, and follows each new link" {
  var dependencies = linked("ab bz cz y")
  expect dependencies.order() == "yzbca"
  dependencies.link("zy")
  expect dependencies.order() == "yzbca"
  dependencies.link("ca")
  expect dependencies.order() == "yzbac"
  dependencies.link("b")
  expect dependencies.order() == "byazc"
}

test "a removed name leaves nothing behind" {
  var dependencies = linked("ab bc a")
  dependencies.remove(try dependencies.find("a"))
  dependencies.link("z")
  expect dependencies.find("a") is none and dependencies.count() == 3
  expect dependencies.order() == "czb"
}

test "a sweep goes in graph order, once each, and stops where nothing changed" {
  var dependencies = linked("azy zs ys xs wx"), visited = ""
  starts = dependencies.letters("as")
  var sweep = Sweep(edit dependencies, starts)
  while sweep.next(dependencies) is some(id) {
    visited.add(dependencies.name(id))
    if dependencies.name(id) != "x" { sweep.add_users(edit dependencies, id) }
  }

  expect visited == "sxyza"
}

// Returns the cycle that's reported when the second links are made after the first.
fn cycle_after(before: Str, change: Str) -> Text? {
  var dependencies = linked(before)
  _ = dependencies.find_cycle(dependencies.ids.values())  // This makes every level known.
  dependencies.link(change)
  edited = dependencies.letters(change.words().map(word => word[..1]).join(""))
  (try dependencies.find_cycle(edited)).map(id => dependencies.name(id)).join("")
}

test "a cycle starts from the least edited name that's on one" {
  expect cycle_after("ab", "bc cd") is none
  expect cycle_after("", "dd") == "dd"
  expect cycle_after("ab bc", "ca") == "cabc"
  expect cycle_after("", "zy yz az") == "yzy"

  // Here a lies between two cycles, but on neither.
  expect cycle_after("", "xxa ay yy") == "xx"
}

test "a cycle is the shortest, and then the least at its first difference" {
  expect cycle_after("bc ca za", "abz") == "aza"
  expect cycle_after("cd bzy da za ya", "acb") == "abya"
}

test "undoing a cycle restores the order" {
  var dependencies = linked("ab bc")
  dependencies.link("ca")
  expect dependencies.find_cycle(dependencies.letters("c")) is not none
  dependencies.link("c")
  expect dependencies.order() == "cba"
}

test "a sum comes after its highest member, whichever that now is" {
  var dependencies = linked("s+g x yx zy")
  for (change, order) in [
    ("a>g", "gxaysz"),
    ("bz>g", "gxayzbs"),
    ("bx>g", "gxabysz"),
    ("a b", "abgxsyz"),
  ] {
    dependencies.link(change)
    _ = dependencies.find_cycle(dependencies.ids.values())  // This makes every level known.
    expect dependencies.order() == order
  }
}

test "a sweep goes from a member to each sum of its groups, and not to the other members" {
  var dependencies = linked("ax>gh bx>g c>g s+g t+gh u+i"), visited = ""
  starts = dependencies.letters("x")
  var sweep = Sweep(edit dependencies, starts)
  while sweep.next(dependencies) is some(id) {
    visited.add(dependencies.name(id))
    sweep.add_users(edit dependencies, id)
  }

  expect visited == "xabst"
}

test "a cycle goes straight from a sum to a member" {
  expect cycle_after("", "t+g>g") == "tt"
  expect cycle_after("s+g a>g", "b>g") is none
  expect cycle_after("s+g a>g", "g as>g") == "asa"
  expect cycle_after("xy yz zt", "tx+g bt>g at>g") == "ata"
  expect cycle_after("bt>g ct", "tc+g") == "tbt"
  expect cycle_after("ct>g bt", "tb+g") == "tbt"
}
