const raw_name = Formula.name(0)
const wasted_name = Formula.name(1)

fn state(formula: Formula) -> State { state_of(formula, [:raw, :wasted]) }

fn joined(left: Formula, operator: Operator, right: Formula) -> Formula {
  :chain(left, [Operation { operator, operand: right }])
}

// The proof says when a formula is refused. These tests say with which fault.
test "each broken rule has its own fault" {
  expect state(:waste(wasted_name, raw_name)) fails :twice
  expect state(joined(wasted_name, :multiply, wasted_name)) fails :twice
  expect state(joined(raw_name, each(:add, :subtract), wasted_name)) fails :mixed
  expect state(joined(raw_name, :divide, wasted_name)) fails :misplaced
  expect state(:waste(raw_name, wasted_name)) fails :misplaced
  expect state(:up(raw_name, wasted_name)) fails :misplaced
  expect state(:net(wasted_name, 2, [])) fails :misplaced
}

test "of one operation's faults, the first listed counts" {
  expect state(:waste(wasted_name, wasted_name)) fails :twice
}

test "a fault in an operand comes before that of its operation" {
  mixed = joined(raw_name, :add, wasted_name)
  expect state(:waste(wasted_name, mixed)) fails :mixed
  expect state(:net(wasted_name, 2, [Pair { area: wasted_name, count: mixed }])) fails :mixed
}
