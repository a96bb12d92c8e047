// Applies a change in place, judges the graph that results by steps 9 to 13, and takes the change
// back if it's refused (R9). Only the formulas that the change reaches are checked, but keeping
// levels, finding cycles and following routes may walk the whole graph.
part of takeoff

// All that an edit sets for one id. Swapping it into the graph leaves the one that undoes it.
type Patch { id: Id, entry: Entry?, links: Links }

fn Tables.apply_edits(edit self, take edits: List<Edit>) -> List<Text> {
  proved require @is_sound(), @counts_nothing_twice(), @can_take(edits)
  claim @is_sound() and @counts_nothing_twice()
  claim if fails { @is_same_takeoff(old self) } else { @has_applied(edits, old self) }

  var patches = @patches_for(edits)
  spec (prepared, planned) = (self, patches)
  proof all_stay_right(old self, self)
  @swap_in(edit patches)
  spec swapped = self
  prove every id: Id { is_patched(patches, id) == is_patched(planned, id) }
  prove every id: Id { is_patched(patches, id) or @is_right(id) } by {
    stays_right(prepared, self, id)
  }

  prove every path: List<Id> {
    if @links.is_cycle(path) {
      any patch in patches { @entry(patch.id) is not none and path.has(patch.id) }
    }
  } by {
    new_cycles_are_patched(old self, self, patches, path)
  }

  worked_out = {
    names = @work_out(patches)
    @check_routes(patches)
    names
  } catch refusal {
    @swap_in(edit patches)
    @states.roll_back()
    @values.roll_back()
    @totals.roll_back()
    prove @extends(old self)
    @release_unused_ids(patches)
    proof same_links_have_no_cycle(old self, self)
    proof all_stay_right(old self, self)
    proof same_parts_count_nothing_twice(old self, self)
    fail refusal
  }

  proof cleared_changes_count_nothing_twice(old self, self)
  @states.commit()
  @values.commit()
  @totals.commit()
  @release_unused_ids(patches)
  proof swapped_edits_are_applied(old self, prepared, swapped, self, planned, patches, old edits)
  worked_out
}

fn Tables.patches_for(edit self, take edits: List<Edit>) -> List<Patch> {
  proved require @is_sound(), @can_take(edits)
  claim @is_in_step() and @is_committed() and @extends(old self)
  claim @can_swap(result) and @are_patches_for(result, edits)

  // Each new id is that of a patch, so a refusal will release it.
  claim every id: Id {
    @links.name_of(id) is none or (old self).links.name_of(id) is not none or is_patched(result, id)
  }

  var patches = List<Patch>()
  spec all = edits
  for done, change in take edits {
    invariant @are_patches_for(patches, all[..done])

    var inputs = List<Id>()
    for at, reference in change.references {
      invariant @is_in_step() and @is_committed() and @extends(old self)
      invariant @are_patches_for(patches, all[..done])
      invariant @adds_only_names_of(old self, all)
      invariant @are_ids_for(inputs, change.references[..at])

      prove (old self).knows_names(change.references, all)
      prove if (old self).links.find(reference.name) is some(id) {
        @has_name(id, reference.name) and @links.find(reference.name) == id
      }

      inputs.push(@id_for(reference.name))
    }

    links = links_for(inputs, change.references)
    patches.push(Patch { id: @id_for(change.name), entry: change.entry, links })
  }

  patches
}

// `inputs` has the id of each reference.
fn links_for(take inputs: List<Id>, references: [Reference]) -> Links {
  proved require inputs.size == references.size
  claim result.inputs == inputs and has_roles(result, references) and result.is_well_formed()

  var sums = List<Id>(), groups = List<Id>()
  for at, reference in references {
    invariant sums == ids_in_role(inputs[..at], references[..at], :sum)
    invariant groups == ids_in_role(inputs[..at], references[..at], :into)

    if reference.role == :sum { sums.push(inputs[at]) }
    if reference.role == :into { groups.push(inputs[at]) }
  }

  Links { inputs, sums, groups }
}

// Returns a name's id, and makes one if the name is new.
fn Tables.id_for(edit self, name: Str) -> Id {
  proved require @is_in_step(), @is_committed()
  claim @is_in_step() and @is_committed() and @extends(old self)
  claim @has_name(result, name)
    and ((old self).links.find(name) is none or (old self).has_name(result, name))
  claim every id: Id {
    id == result or @links.name_of(id) == (old self).links.name_of(id)
  }

  id = @links.find(name) else @links.add(name)
  if id == @entries.size {
    // Nothing reads this state or value, since an entry is worked out before any that names it.
    @entries.push(none)
    @states.push(:raw)
    @values.push(:amount(no_amount))
    @totals.add_id()
  }

  id
}

fn Tables.swap_in(edit self, edit patches: [Patch]) {
  proved require @is_in_step(), @lists_its_orders(), @can_swap(patches)
  claim @is_in_step() and @lists_its_orders() and @can_swap(patches)
  claim @has_swapped(old self, patches, old patches)

  spec planned = patches
  for done, edit patch in patches {
    invariant @is_in_step() and @lists_its_orders()
    invariant @has_swapped(old self, patches[..done], planned[..done])
    invariant every i in done..patches.size { patches[i] == planned[i] }

    swap(edit @entries[patch.id], edit patch.entry)
    patch.links = @links.relink(patch.id, replace(edit patch.links, Links {}))
    if @entries[patch.id]?.definition is some(:quantity(quantity)) and quantity.is_order {
      @order_lines[patch.id] = quantity.unit
    } else {
      @order_lines.swap_remove(patch.id)
    }
  }
}

fn Tables.release_unused_ids(edit self, patches: [Patch]) {
  proved require @can_swap(patches)
  claim @has_released(old self, patches)

  for patch in patches {
    if @entries[patch.id] is none { @links.remove(patch.id) }
  }
}

// `replaced` has what each edited entry was before the change.
fn Tables.work_out(edit self, replaced: [Patch]) -> List<Text> {
  proved require every id: Id { is_patched(replaced, id) or @is_right(id) }

  proved require every path: List<Id> {
    if @links.is_cycle(path) {
      any patch in replaced { @entry(patch.id) is not none and path.has(patch.id) }
    }
  }

  claim @is_like(old self)
  claim if succeeds {
    @has_no_cycle() and every id: Id { @is_right(id) }
  }

  var defined = List<Id>(), new_dimensions = Set<Id>()
  for done, patch in replaced {
    invariant every other in replaced[..done] { @entry(other.id) is none or defined.has(other.id) }

    entry = @entries[patch.id] else continue
    defined.push(patch.id)
    if patch.entry is some(before)
        and before.definition.dimension() != entry.definition.dimension() {
      new_dimensions.add(patch.id)
    }
  }

  if @links.find_cycle(defined) is some(cycle) {
    fail Refusal { word: :cycle, details: cycle.map(id => @links.name(id)) }
  }

  // Each step covers all that it reaches before the next begins. The first two reach the entries
  // that name a changed dimension or state, which R11 has worked out even if no value changed.
  var due = @check_units(defined, new_dimensions)
  due.append(@check_waste(defined))
  due.append(@regroup(replaced))
  @evaluate(due)
}

// Step 10. Returns the entries that it checked.
fn Tables.check_units(edit self, defined: [Id], new_dimensions: Set<Id>) -> List<Id> {
  claim @is_like(old self)
    and @states == old @states
    and @values == old @values
    and @totals == old @totals
  claim if succeeds {
    every id in defined { result.has(id) }
  }

  var checked = List<Id>(), sweep = Sweep(edit @links, defined)
  while sweep.next(@links) is some(id) {
    invariant every other in defined { sweep.is_waiting(other) or checked.has(other) }

    names = @links.inputs(id).map(input => @dimension(input))
    fits_groups = @links.groups(id).all(group => @dimension(group) == @dimension(id))
    if not (meets_r3(entry_at(@entries, id).definition, names) and fits_groups) {
      fail @refusal(:unit, id)
    }

    checked.push(id)
    if new_dimensions.has(id) { sweep.add_users(edit @links, id) }
  }

  checked
}

fn Tables.dimension(self, id: Id) -> Dimension { entry_at(@entries, id).definition.dimension() }

fn Tables.refusal(self, word: Word, id: Id) -> Refusal { Refusal.about(word, @links.name(id)) }

fn meets_r3(entry: Definition, names: [Dimension]) -> Bool {
  match entry {
    :quantity(quantity) => dimensions.has_dimension(quantity.formula, entry.dimension(), names)
    :rule(_, threshold) => threshold.dimension == units.area
    :group(_, _) => true
  }
}

// Step 11. Returns the entries that it checked.
fn Tables.check_waste(edit self, defined: [Id]) -> List<Id> {
  proved require every id: Id { defined.has(id) or @is_state_right(id) }
  claim @is_like(old self) and @values == old @values and @totals == old @totals
  claim if succeeds {
    every id: Id { @is_state_right(id) }
  }

  var checked = List<Id>(), sweep = Sweep(edit @links, defined)
  while sweep.next(@links) is some(id) {
    // A state can be out of date only while its entry is waiting.
    invariant every other: Id { sweep.is_waiting(other) or @is_state_right(other) }

    spec before = self
    names = @links.inputs(id).map(input => @states.items[input])
    state = match entry_at(@entries, id).definition {
      :quantity(quantity) => @quantity_state(id, quantity, names)
      :rule(_, _) => continue
      :group(_, declared) => declared
    }

    checked.push(id)
    proof dependencies.none_with_a_level_names_itself(@links, id)
    prove names == @states_named_by(id) and not @links.inputs_of(id).has(id)
    if @states.set(id, state) { sweep.add_users(edit @links, id) }
    prove @states_named_by(id) == names and @is_state_right(id)
    prove every other: Id { sweep.is_waiting(other) or @is_state_right(other) } by {
      state_stays_right(before, self, other)
    }
  }

  checked
}

fn Tables.quantity_state(self, id: Id, quantity: Quantity, names: [State]) -> State {
  state = waste.state_of(quantity.formula, names) catch fault {
    fail @refusal(waste_word(fault), id)
  }

  if @links.groups(id).any(group => @states.items[group] != state) {
    fail @refusal(:waste_mixed, id)
  }

  if quantity.is_order and state == :raw { fail @refusal(:waste_missing, id) }
  state
}

// Moves each edited entry into the totals of its new groups, at the value that it has until it's
// worked out. Returns the quantities that sum a group which gained or lost a member.
fn Tables.regroup(edit self, patches: [Patch]) -> List<Id> {
  proved require every id: Id { is_patched(patches, id) or @is_counted(id) }
  claim @differs_only_in_totals(old self) and every id: Id { @is_counted(id) }
  claim every id: Id {
    if (old self).is_value_right(id) { @is_value_right(id) or result.has(id) }
  }

  var changed = Set<Id>()
  for done, patch in patches {
    invariant @differs_only_in_totals(old self)
    invariant every id: Id { is_patched(patches[done..], id) or @is_counted(id) }
    invariant every group: Id {
      changed.has(group) or @totals.kept_total(group) == (old @totals).kept_total(group)
    }

    changed.extend(@recount(patch.id))
  }

  var summers = List<Id>()
  for group in changed {
    invariant every other in changed {
      _rest.has(other)
        or every id: Id { summers.has(id) or not @links.links_of(id).sums.has(other) }
    }

    summers.extend(@links.summers(group).keys())
  }

  prove every id: Id {
    if (old self).is_value_right(id) { @is_value_right(id) or summers.has(id) }
  } by {
    value_stays_right(old self, self, id)
  }

  summers
}

// Brings an entry's share of the totals up to date. Returns the groups that this changes.
fn Tables.recount(edit self, id: Id) -> List<Id> {
  claim @differs_only_in_totals(old self) and @is_counted(id)
  claim every other: Id {
    other == id or @totals.share(other) == (old @totals).share(other)
  }

  claim every group: Id {
    result.has(group) or @totals.kept_total(group) == (old @totals).kept_total(group)
  }

  claim every group in result {
    @links.is_member(id, group) or totals.is_in((old @totals).share(id), group)
  }

  @totals.set_share(id, share_of(@links.groups(id), @values.items[id]))
}

fn share_of(groups: [Id], value: Value) -> Share? {
  if groups.is_empty() { return none }
  Share { groups, amount: if value is :amount(amount) { amount } else { no_amount } }
}

// Step 12. Returns the name of each entry as it's evaluated.
fn Tables.evaluate(edit self, due: [Id]) -> List<Text> {
  proved require every id: Id { (due.has(id) or @is_value_right(id)) and @is_counted(id) }
  claim @is_like(old self) and @states == old @states
  claim if succeeds {
    every id: Id { @is_value_right(id) and @is_counted(id) }
  }

  var evaluated = List<Text>(), sweep = Sweep(edit @links, due)
  while sweep.next(@links) is some(id) {
    // A value can be out of date only while its entry is waiting.
    invariant every other: Id { sweep.is_waiting(other) or @is_value_right(other) }
    invariant @is_like(old self) and every other: Id { @is_counted(other) }

    evaluated.push(@links.name(id))

    // A total that's too long is an overflow, but an earlier fault in the formula comes first.
    has_totals = @find_totals(id)
    value = @value_of(id) catch fault { fail @refusal(value_word(fault), id) }
    if not has_totals { panic("a sum with no total overflows") }

    proof dependencies.none_with_a_level_names_itself(@links, id)
    has_changed = @set_value(id, value)
    if has_changed { sweep.add_users(edit @links, id) }
  }

  evaluated
}

// Sets an entry's value, along with the totals that it's in. Returns whether that changed it.
fn Tables.set_value(edit self, id: Id, take value: Value) -> Bool {
  proved require @entry(id) is some(entry)
    and is_value_of(value, entry.definition, @values_named_by(id))
  proved require @has_totals(id), not @links.names(id, id), every other: Id { @is_counted(other) }
  claim identical(self, Tables { ..old self, values: @values, totals: @totals })
    and @is_like(old self)
  claim @is_value_right(id) and every other: Id { @is_counted(other) }
  claim every other: Id {
    if (old self).is_value_right(other) {
      @is_value_right(other) or (result and @links.names(other, id))
    }
  } by {
    value_stays_right(old self, self, other)
  }

  has_changed = @values.set(id, value)
  if has_changed { _ = @recount(id) }

  prove every group: Id {
    (has_changed and @links.is_member(id, group))
      or @totals.kept_total(group) == (old @totals).kept_total(group)
  }

  prove every input in @links.inputs_of(id) {
    @value_named(id, input) == (old self).value_named(id, input)
  }

  has_changed
}

// Returns whether each group that an entry sums has a total.
fn Tables.find_totals(edit self, id: Id) -> Bool {
  claim @differs_only_in_totals(old self) and @totals.shares == old @totals.shares
  claim if result { @has_totals(id) }
  claim every other: Id {
    if (old self).is_value_right(other) { @is_value_right(other) }
  } by {
    value_stays_right(old self, self, other)
  }

  var has_all = true
  for done, group in @links.sums(id) {
    invariant every other: Id {
      (old @totals).kept_total(other) is not :amount(_)
        or @totals.kept_total(other) == (old @totals).kept_total(other)
    }

    invariant not has_all
      or every other in @links.sums(id)[..done] { @totals.kept_total(other) is :amount(_) }

    if not @totals.find(group) { has_all = false }
  }

  has_all
}

fn Tables.value_of(self, id: Id) -> Value {
  claim if succeeds {
    @entry(id) is some(entry) and is_value_of(result, entry.definition, @values_named_by(id))
  }

  match entry_at(@entries, id).definition {
    :rule(mode, threshold) => :rule(Rule { mode, threshold: threshold.value })
    :group(_, _) => :group
    :quantity(quantity) => {
      var names = List<read Value>()
      for done, input in @links.inputs(id) {
        invariant names == @values_named_by(id)[..done]

        is_summed = @links.summers(input).has(id)
        names.push(if is_summed { @totals.total(input) } else { @values.items[input] })
      }

      :amount(evaluation.quantity_value(quantity.formula, names))
    }
  }
}

table waste_word(fault: waste.Fault) -> Word {
  :twice     => :waste_twice
  :mixed     => :waste_mixed
  :misplaced => :waste_place
}

table value_word(fault: evaluation.Fault) -> Word {
  :div_zero => :div_zero
  :range    => :range
  :openings => :openings
  :overflow => :overflow
}
