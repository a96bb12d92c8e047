// Works out the dimension of a formula (R3).
import ./formula { Formula }
import ./units { Dimension }

// Returns none if an operation breaks R3. `names` has the dimension of each name.
pub fn dimension_of(formula: Formula, names: [Dimension]) -> Dimension? {
  match formula {
    :literal(literal) => literal.dimension
    :name(slot) | :sum(slot) => names[slot]
    :chain(first, operations) => {
      var left = try dimension_of(first, names)
      for operation in operations {
        right = try dimension_of(operation.operand, names)
        match operation.operator {
          :add | :subtract => if left != right { return none }
          :multiply => left = left.times(right)
          :divide => left = left.over(right)
        }
      }

      left
    }
    :waste(amount, percent) => {
      if not has_dimension(percent, units.dimensionless, names) { return none }
      dimension_of(amount, names)
    }
    :up(amount, step) => {
      dimension = try dimension_of(amount, names)
      if has_dimension(step, dimension, names) { dimension } else { none }
    }
    :net(gross, _, pairs) => {
      are_pairs_right = pairs.all(pair => {
        has_dimension(pair.area, units.area, names)
          and has_dimension(pair.count, units.dimensionless, names)
      })

      if are_pairs_right and has_dimension(gross, units.area, names) { units.area } else { none }
    }
  }
}

pub fn has_dimension(formula: Formula, needed: Dimension, names: [Dimension]) -> Bool {
  dimension_of(formula, names) == needed
}
