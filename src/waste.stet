// Tracks which parts of a formula already carry waste (R6, P2).
import ./formula { Formula, Operation, Operator, Pair }

pub type State = raw | wasted

pub type Fault = twice | mixed | misplaced

// Returns the formula's state, given that of each name, or fails with the first fault.
pub fn state_of(formula: Formula, names: [State]) -> State {
  claim succeeds == meets_r6(formula, names)
  claim if succeeds { (result == :wasted) == is_wasted(formula, names) }

  // Nothing is wasted twice, and the answer says whether anything is wasted at all.
  claim if succeeds {
    most_wastes(formula, names) == if result == :wasted { 1 } else { 0 }
  }

  match formula {
    :literal(_) => :raw
    :name(slot) | :sum(slot) => names[slot]
    :chain(first, operations) => {
      var state = state_of(first, names)
      for at, operation in operations {
        invariant (state == :wasted) == chain_is_wasted(first, operations[..at], names)

        state = combine(state, operation.operator, state_of(operation.operand, names))
      }

      state
    }
    :waste(amount, percent) => {
      (amount_state, percent_state) = (state_of(amount, names), state_of(percent, names))
      if amount_state == :wasted { fail Fault.twice }
      if percent_state == :wasted { fail Fault.misplaced }
      :wasted
    }
    :up(amount, step) => {
      state = state_of(amount, names)
      if state_of(step, names) == :wasted { fail Fault.misplaced }
      state
    }
    :net(gross, _, pairs) => {
      // A fault inside a later argument comes before a wasted earlier one.
      var has_waste = state_of(gross, names) == :wasted
      for at, pair in pairs {
        invariant has_waste == (is_wasted(gross, names) or not pairs_are_raw(pairs[..at], names))
        invariant if not has_waste { most_in_pairs(pairs[..at], names) == 0 }

        if state_of(pair.area, names) == :wasted { has_waste = true }
        if state_of(pair.count, names) == :wasted { has_waste = true }
      }

      if has_waste { fail Fault.misplaced }
      :raw
    }
  }
}

fn combine(left: State, operator: Operator, right: State) -> State {
  match operator {
    :add | :subtract => if left == right { left } else { fail Fault.mixed }
    :multiply => if left == :raw { right } else if right == :raw { left } else { fail Fault.twice }
    :divide => if right == :raw { left } else { fail Fault.misplaced }
  }
}

// The state that R6 gives a formula.
pub spec fn is_wasted(formula: Formula, names: [State]) -> Bool {
  match formula {
    :literal(_) | :net(_, _, _) => false
    :name(slot) | :sum(slot) => names.get(slot) is some(:wasted)
    :chain(first, operations) => chain_is_wasted(first, operations, names)
    :waste(_, _) => true
    :up(amount, _) => is_wasted(amount, names)
  }
}

spec fn chain_is_wasted(first: Formula, operations: [Operation], names: [State]) -> Bool {
  last = operations.last() else return is_wasted(first, names)
  chain_is_wasted(first, operations[..operations.size - 1], names)
    or (last.operator == :multiply and is_wasted(last.operand, names))
}

// Whether every operation in a formula meets R6.
pub spec fn meets_r6(formula: Formula, names: [State]) -> Bool {
  match formula {
    :literal(_) | :name(_) | :sum(_) => true
    :chain(first, operations) => chain_meets_r6(first, operations, names)
    :waste(amount, percent) => meets_r6(amount, names)
      and not is_wasted(amount, names)
      and meets_r6(percent, names)
      and not is_wasted(percent, names)
    :up(amount, step) =>
      meets_r6(amount, names) and meets_r6(step, names) and not is_wasted(step, names)
    :net(gross, _, pairs) =>
      meets_r6(gross, names) and not is_wasted(gross, names) and pairs_are_raw(pairs, names)
  }
}

spec fn chain_meets_r6(first: Formula, operations: [Operation], names: [State]) -> Bool {
  last = operations.last() else return meets_r6(first, names)
  before = operations[..operations.size - 1]
  left = chain_is_wasted(first, before, names)
  right = is_wasted(last.operand, names)
  chain_meets_r6(first, before, names) and meets_r6(last.operand, names) and match last.operator {
    :add | :subtract => left == right
    :multiply => not (left and right)
    :divide => not right
  }
}

spec fn pairs_are_raw(pairs: [Pair], names: [State]) -> Bool {
  every pair in pairs {
    meets_r6(pair.area, names)
      and not is_wasted(pair.area, names)
      and meets_r6(pair.count, names)
      and not is_wasted(pair.count, names)
  }
}

// The most wastes on any path from the root to a leaf, where a wasted name counts as one. This
// knows nothing of R6.
pub spec fn most_wastes(formula: Formula, names: [State]) -> Int {
  match formula {
    :literal(_) => 0
    :name(slot) | :sum(slot) => if names.get(slot) is some(:wasted) { 1 } else { 0 }
    :chain(first, operations) => most_in_chain(first, operations, names)
    :waste(amount, percent) => 1 + max(most_wastes(amount, names), most_wastes(percent, names))
    :up(amount, step) => max(most_wastes(amount, names), most_wastes(step, names))
    :net(gross, _, pairs) => max(most_wastes(gross, names), most_in_pairs(pairs, names))
  }
}

spec fn most_in_chain(first: Formula, operations: [Operation], names: [State]) -> Int {
  last = operations.last() else return most_wastes(first, names)
  max(
    most_in_chain(first, operations[..operations.size - 1], names),
    most_wastes(last.operand, names),
  )
}

spec fn most_in_pairs(pairs: [Pair], names: [State]) -> Int {
  last = pairs.last() else return 0
  in_last = max(most_wastes(last.area, names), most_wastes(last.count, names))
  max(most_in_pairs(pairs[..pairs.size - 1], names), in_last)
}
