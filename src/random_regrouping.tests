// Makes random changes that move members among four groups, and use their sums in other formulas.
import random { Rng }

const group_names: List<Text> = ["g0", "g1", "g2", "g3"]

// Quantities are in five tiers. One of tier n usually joins groups from gn on, and uses what's in
// the tiers below it, so one group's members often sum another. Each formula has a literal in it,
// so none is a subtotal.
fn grouped_edit(edit rng: Rng, present: [Text]) -> Text {
  group = group_names[rng.below(4)]
  if not present.has(group) { return "group {group} ea raw" }
  if rng.chance(0.04) {
    return [
      "del {group}",
      "group {group} m raw",
      "group {group} ea wasted",
      "group {group} mm/m raw",
    ][rng.below(4)]
  }

  tier = rng.below(5)
  name = "q{tier}{rng.below(6)}"
  if present.has(name) and rng.chance(0.2) {
    return if rng.chance(0.8) { "del {name}" } else { "rule {name} all" }
  }

  limit = if rng.chance(0.15) { 5 } else { tier }
  usable = present.filter(other => other[1] - '0' < limit)
  var terms: List<Text> = ["{rng.below(3)}"]
  for _ in 0..rng.below(3) {
    other = rng.choice(usable) else break
    terms.push(if other[0] == 'g' { "sum({other})" } else { other })
  }

  if tier > 0 and rng.chance(0.4) { terms.push("sum(g{rng.below(tier)})") }
  groups = group_names[min(tier, rng.below(20))..].filter(_ => rng.chance(0.4))
  head = if groups.is_empty() { "{name} ea" } else { "{name} ea into {groups.join(",")}" }
  sum = terms.join(" + ")
  match rng.below(10) {
    0 | 1 => "order {head} = waste({sum}, 10)"
    2 => "set {head} = 3 / ({sum})"
    3..=5 => "set {head} = up(({sum}) / 9, 1)"
    else => "set {head} = {sum}"
  }
}

pub fn regrouping_change(edit rng: Rng, present: [Text]) -> Text {
  List.filled_by([1, 1, 2, 3][rng.below(4)], _ => grouped_edit(edit rng, present)).join("; ")
}
