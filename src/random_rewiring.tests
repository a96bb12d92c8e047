// Makes random changes that grow a deep graph of up to 80 names, and keep rewiring it. Entries are
// often deleted and added again, so that ids are reused.
import random { Rng }

const most_names = 80

// `present` has the names that exist, oldest first. Naming only older ones would make no cycle.
fn random_edit(edit rng: Rng, name: Str, present: [Text]) -> Text {
  if present.has(name) and rng.chance(0.2) { return "del {name}" }

  older = present[..present.find(name) else present.size]
  var terms: List<Text> = ["{rng.below(3)}"]
  for _ in 0..[0, 1, 1, 1, 2, 2, 3, 3][rng.below(8)] {
    usable = if rng.chance(0.1) { present } else { older.last_items(rng.between(1, 8)) }
    if rng.choice(usable) is some(other) { terms.push(other) }
  }

  // Few results differ after rounding up, so a change often stops short of what it could reach.
  product = terms.join(" * ")
  sum = terms.join(" + ")
  match rng.below(20) {
    0 => "order {name} ea = waste({sum}, 10)"
    1 => "set {name} m = 1[m] * {product}"
    2 | 3 => "set {name} ea = up(3 / ({sum}), 1)"
    4..=9 => "set {name} ea = up({product} / 100, 1)"
    else => "set {name} ea = up(({sum}) / 2, 1)"
  }
}

pub fn rewiring_change(edit rng: Rng, present: [Text]) -> Text {
  var names = copy present, edits = List<Text>()
  for _ in 0..[1, 1, 2, 4][rng.below(4)] {
    name = "q{rng.below(most_names)}"
    edits.push(random_edit(edit rng, name, names))
    names.push_unique(name)
  }

  rng.shuffle(edit edits)
  edits.join("; ")
}
