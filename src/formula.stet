// The tree of a formula.
import ./fraction { Fraction }
import ./units { Dimension }

// A formula refers to a name by its position in a list of the names that it uses. So each check
// takes a list, in that order, of just what it needs to know about them.
pub type Slot = Size

// `value` is in base units.
pub data Literal { value: Fraction, dimension: Dimension }

pub type Operator = add | subtract | multiply | divide

// A chain is a run of operators of equal rank, grouped from the left. Keeping it as a list means
// that only parentheses make a tree deep, so a sum of 30,000 terms can't exhaust the stack.
pub type Formula =
  | literal(Literal)
  | name(Slot)
  | chain(first: Formula, operations: List<Operation>)
  | waste(amount: Formula, percent: Formula)
  | up(amount: Formula, step: Formula)
  | net(gross: Formula, rule: Slot, pairs: List<Pair>)
  | sum(group: Slot)

// An operator in a chain, and the operand on its right.
pub data Operation { operator: Operator, operand: Formula }

pub data Pair { area: Formula, count: Formula }
