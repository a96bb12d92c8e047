// Example 1 of the spec, in tenths of a square metre.
fn wall(mode: Mode, gross: u64) -> u64? {
  openings = [
    Opening { area: Nat.from_u64(5), count: Nat.from_u64(2) },
    Opening { area: Nat.from_u64(20), count: Nat.from_u64(3) },
    Opening { area: Nat.from_u64(9999), count: Nat.zero() },
  ]
  (try net_area(mode, Nat.from_u64(5), Nat.from_u64(gross), openings)).to_u64()
}

test "each mode deducts its own amount" {
  expect wall(:nothing, 200) == 200
  expect wall(:everything, 200) == 130
  expect wall(:over, 200) == 140
  expect wall(:excess, 200) == 155
}

test "in every mode, the openings may fill the gross but not exceed it" {
  mode = each(Mode.all)
  expect wall(mode, 70) is not none
  expect wall(mode, 69) is none
}
