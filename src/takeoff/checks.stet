// Steps 10 and 11, which check the units and the waste of the entries that a change reaches.
part of takeoff

// Step 10. Returns the entries that it checked.
fn Tables.check_units(edit self, defined: [Id], new_dimensions: Set<Id>) -> List<Id> {
  claim @is_like(old self)
    and @states == old @states
    and @values == old @values
    and @totals == old @totals
  claim if succeeds {
    every id in defined { result.has(id) }
  }

  var checked = List<Id>(), sweep = Sweep(edit @dependencies, defined)
  while sweep.next(@dependencies) is some(id) {
    invariant every other in defined { sweep.is_waiting(other) or checked.has(other) }

    names = @dependencies.inputs(id).map(input => @dimension(input))
    fits_groups = @dependencies.groups(id).all(group => @dimension(group) == @dimension(id))
    if not (meets_r3(entry_at(@entries, id).definition, names) and fits_groups) {
      fail @refusal(:unit, id)
    }

    checked.push(id)
    if new_dimensions.has(id) { sweep.add_users(edit @dependencies, id) }
  }

  checked
}

fn Tables.dimension(self, id: Id) -> Dimension { entry_at(@entries, id).definition.dimension() }

fn meets_r3(entry: Definition, names: [Dimension]) -> Bool {
  match entry {
    :quantity(quantity) => dimensions.has_dimension(quantity.formula, entry.dimension(), names)
    :rule(_, threshold) => threshold.dimension == units.area
    :group(_, _) => true
  }
}

// Step 11. Returns the entries that it checked.
fn Tables.check_waste(edit self, defined: [Id]) -> List<Id> {
  proved require every id: Id { defined.has(id) or @is_state_right(id) }
  claim @is_like(old self) and @values == old @values and @totals == old @totals
  claim if succeeds {
    every id: Id { @is_state_right(id) }
  }

  var checked = List<Id>(), sweep = Sweep(edit @dependencies, defined)
  while sweep.next(@dependencies) is some(id) {
    // A state can be out of date only while its entry is waiting.
    invariant every other: Id { sweep.is_waiting(other) or @is_state_right(other) }

    spec before = self
    names = @dependencies.inputs(id).map(input => @states.items[input])
    state = match entry_at(@entries, id).definition {
      :quantity(quantity) => @quantity_state(id, quantity, names)
      :rule(_, _) => continue
      :group(_, declared) => declared
    }

    checked.push(id)
    proof dependencies.none_with_a_level_names_itself(@dependencies, id)
    prove names == @states_named_by(id) and not @dependencies.inputs_of(id).has(id)
    if @states.set(id, state) { sweep.add_users(edit @dependencies, id) }
    prove @states_named_by(id) == names and @is_state_right(id)
    prove every other: Id { sweep.is_waiting(other) or @is_state_right(other) } by {
      state_stays_right(before, self, other)
    }
  }

  checked
}

fn Tables.quantity_state(self, id: Id, quantity: Quantity, names: [State]) -> State {
  state = waste.state_of(quantity.formula, names) catch fault {
    fail @refusal(waste_word(fault), id)
  }

  if @dependencies.groups(id).any(group => @states.items[group] != state) {
    fail @refusal(:waste_mixed, id)
  }

  if quantity.is_order and state == :raw { fail @refusal(:waste_missing, id) }
  state
}

table waste_word(fault: waste.Fault) -> Word {
  :twice     => :waste_twice
  :mixed     => :waste_mixed
  :misplaced => :waste_place
}
