// Makes random changes that move rooms and subtotals (R15) among eight groups.
import random { Rng }

// A subtotal usually joins groups above its own. There are few quantities to a group, so groups
// often empty and fill again.
fn subtotal_edit(edit rng: Rng, name: Str, present: [Text]) -> Text {
  if present.has(name) and rng.chance(0.2) {
    return if rng.chance(0.8) { "del {name}" } else { "rule {name} all" }
  }

  summed = rng.below(7)
  (formula, lowest) = match rng.below(12) {
    0..=3 => ("{rng.below(3)}", 0)
    4 => (["1 * sum(g{summed})", "sum(g{summed}) + sum(g0)"][rng.below(2)], summed + 1)
    5 => ("(sum(g{summed}))", rng.below(8))
    else => ("sum(g{summed})", summed + 1)
  }

  groups = Set.of(List.filled_by([0, 1, 1, 1, 2, 3][rng.below(6)], _ => rng.between(lowest, 7)))
  into = if groups.is_empty() { "" } else { " into {groups.map(group => "g{group}").join(",")}" }
  "set {name} ea{into} = {formula}"
}

pub fn subtotal_change(edit rng: Rng, present: [Text]) -> Text {
  missing = List.filled_by(8, at => "g{at}").filter(group => not present.has(group))
  names = Set.of(List.filled_by([1, 1, 2, 4][rng.below(4)], _ => "q{rng.below(14)}"))
  edits = names.map(name => subtotal_edit(edit rng, name, present))
  (edits + missing.map(group => "group {group} ea raw")).join("; ")
}
