// Makes random changes that grow a deep graph of up to 80 names, and keep rewiring it. Entries are
// often deleted and added again, so that ids are reused.
import random { Rng }

const most_names = 80

// `present` has the names that exist, oldest first. Naming only older ones would make no cycle.
fn random_edit(edit rng: Rng, name: Str, present: [Text]) -> Text {
  if present.has(name) and rng.chance(0.2) { return "del {name}" }

  older = present[..present.find(name) else present.size]
  var terms: List<Text> = ["{rng.below(3)}"]
  for _ in 0..[0, 1, 1, 1, 2, 2, 3, 3][rng.below(8)] {
    usable = if rng.chance(0.1) { present } else { older.last_items(rng.between(1, 8)) }
    if rng.choice(usable) is some(other) { terms.push(other) }
  }

  // Few results differ after rounding up, so a change often stops short of what it could reach.
  product = terms.join(" * ")
  sum = terms.join(" + ")
  match rng.below(20) {
    0 => "order {name} ea = waste({sum}, 10)"
    1 => "set {name} m = 1[m] * {product}"
    2 | 3 => "set {name} ea = up(3 / ({sum}), 1)"
    4..=9 => "set {name} ea = up({product} / 100, 1)"
    else => "set {name} ea = up(({sum}) / 2, 1)"
  }
}

pub fn rewiring_change(edit rng: Rng, present: [Text]) -> Text {
  var names = copy present, edits = List<Text>()
  for _ in 0..[1, 1, 2, 4][rng.below(4)] {
    name = "q{rng.below(most_names)}"
    edits.push(random_edit(edit rng, name, names))
    names.push_unique(name)
  }

  rng.shuffle(edit edits)
  edits.join("; ")
}

pub const group_names: List<Text> = ["g0", "g1", "g2", "g3"]

// Quantities are in five tiers. One of tier n usually joins groups from gn on, and uses what's in
// the tiers below it, so that subtotals nest.
fn grouped_edit(edit rng: Rng, present: [Text]) -> Text {
  group = group_names[rng.below(4)]
  if not present.has(group) { return "group {group} ea raw" }
  if rng.chance(0.04) {
    return [
      "del {group}",
      "group {group} m raw",
      "group {group} ea wasted",
      "group {group} mm/m raw",
    ][rng.below(4)]
  }

  tier = rng.below(5)
  name = "q{tier}{rng.below(6)}"
  if present.has(name) and rng.chance(0.2) {
    return if rng.chance(0.8) { "del {name}" } else { "rule {name} all" }
  }

  limit = if rng.chance(0.15) { 5 } else { tier }
  usable = present.filter(other => other[1] - '0' < limit)
  var terms: List<Text> = ["{rng.below(3)}"]
  for _ in 0..rng.below(3) {
    other = rng.choice(usable) else break
    terms.push(if other[0] == 'g' { "sum({other})" } else { other })
  }

  if tier > 0 and rng.chance(0.4) { terms.push("sum(g{rng.below(tier)})") }
  groups = group_names[min(tier, rng.below(20))..].filter(_ => rng.chance(0.4))
  head = if groups.is_empty() { "{name} ea" } else { "{name} ea into {groups.join(",")}" }
  sum = terms.join(" + ")
  match rng.below(10) {
    0 | 1 => "order {head} = waste({sum}, 10)"
    2 => "set {head} = 3 / ({sum})"
    3..=5 => "set {head} = up(({sum}) / 9, 1)"
    else => "set {head} = {sum}"
  }
}

// Makes a change that moves members among a few groups, and sums them.
pub fn regrouping_change(edit rng: Rng, present: [Text]) -> Text {
  List.filled_by([1, 1, 2, 3][rng.below(4)], _ => grouped_edit(edit rng, present)).join("; ")
}

// A subtotal usually joins groups above its own. There are few quantities to a group, so groups
// often empty and fill again.
fn subtotal_edit(edit rng: Rng, name: Str, present: [Text]) -> Text {
  if present.has(name) and rng.chance(0.2) {
    return if rng.chance(0.8) { "del {name}" } else { "rule {name} all" }
  }

  summed = rng.below(7)
  (formula, lowest) = match rng.below(12) {
    0..=3 => ("{rng.below(3)}", 0)
    4 => (["1 * sum(g{summed})", "sum(g{summed}) + sum(g0)"][rng.below(2)], summed + 1)
    5 => ("(sum(g{summed}))", rng.below(8))
    else => ("sum(g{summed})", summed + 1)
  }

  groups = Set.of(List.filled_by([0, 1, 1, 1, 2, 3][rng.below(6)], _ => rng.between(lowest, 7)))
  into = if groups.is_empty() { "" } else { " into {groups.map(group => "g{group}").join(",")}" }
  "set {name} ea{into} = {formula}"
}

// Makes a change that moves rooms and subtotals among eight groups.
pub fn subtotal_change(edit rng: Rng, present: [Text]) -> Text {
  missing = List.filled_by(8, at => "g{at}").filter(group => not present.has(group))
  names = Set.of(List.filled_by([1, 1, 2, 4][rng.below(4)], _ => "q{rng.below(14)}"))
  edits = names.map(name => subtotal_edit(edit rng, name, present))
  (edits + missing.map(group => "group {group} ea raw")).join("; ")
}
