// Step 12, which works out the values that a change reaches, and keeps the groups' totals in step.
part of takeoff

// Moves each edited entry into the totals of its new groups, at the value that it has until it's
// worked out. Returns the quantities that sum a group which gained or lost a member.
fn Tables.regroup(edit self, patches: [Patch]) -> List<Id> {
  proved require every id: Id { is_patched(patches, id) or @is_counted(id) }
  claim @differs_only_in_totals(old self) and every id: Id { @is_counted(id) }
  claim every id: Id {
    if (old self).is_value_right(id) { @is_value_right(id) or result.has(id) }
  }

  var changed = Set<Id>()
  for done, patch in patches {
    invariant @differs_only_in_totals(old self)
    invariant every id: Id { is_patched(patches[done..], id) or @is_counted(id) }
    invariant every group: Id {
      changed.has(group) or @totals.kept_total(group) == (old @totals).kept_total(group)
    }

    changed.extend(@recount(patch.id))
  }

  var summers = List<Id>()
  for group in changed {
    invariant every other in changed {
      _rest.has(other) or every id: Id {
        summers.has(id) or not @dependencies.links_of(id).sums.has(other)
      }
    }

    summers.extend(@dependencies.summers(group).keys())
  }

  prove every id: Id {
    if (old self).is_value_right(id) { @is_value_right(id) or summers.has(id) }
  } by {
    value_stays_right(old self, self, id)
  }

  summers
}

// Brings an entry's share of the totals up to date. Returns the groups that this changes.
fn Tables.recount(edit self, id: Id) -> List<Id> {
  claim @differs_only_in_totals(old self) and @is_counted(id)
  claim every other: Id {
    other == id or @totals.share(other) == (old @totals).share(other)
  }

  claim every group: Id {
    result.has(group) or @totals.kept_total(group) == (old @totals).kept_total(group)
  }

  claim every group in result {
    @dependencies.is_member(id, group) or totals.is_in((old @totals).share(id), group)
  }

  @totals.set_share(id, share_of(@dependencies.groups(id), @values.items[id]))
}

fn share_of(groups: [Id], value: Value) -> Share? {
  if groups.is_empty() { return none }
  Share { groups, amount: if value is :amount(amount) { amount } else { no_amount } }
}

// Step 12. Returns the name of each entry as it's evaluated.
fn Tables.evaluate(edit self, due: [Id]) -> List<Text> {
  proved require every id: Id { (due.has(id) or @is_value_right(id)) and @is_counted(id) }
  claim @is_like(old self) and @states == old @states
  claim if succeeds {
    every id: Id { @is_value_right(id) and @is_counted(id) }
  }

  var evaluated = List<Text>(), sweep = Sweep(edit @dependencies, due)
  while sweep.next(@dependencies) is some(id) {
    // A value can be out of date only while its entry is waiting.
    invariant every other: Id { sweep.is_waiting(other) or @is_value_right(other) }
    invariant @is_like(old self) and every other: Id { @is_counted(other) }

    evaluated.push(@dependencies.name(id))

    // A total that's too long is an overflow, but an earlier fault in the formula comes first.
    has_totals = @find_totals(id)
    value = @value_of(id) catch fault { fail @refusal(value_word(fault), id) }
    if not has_totals { panic("a sum with no total overflows") }

    proof dependencies.none_with_a_level_names_itself(@dependencies, id)
    has_changed = @set_value(id, value)
    if has_changed { sweep.add_users(edit @dependencies, id) }
  }

  evaluated
}

// Sets an entry's value, along with the totals that it's in. Returns whether that changed it.
fn Tables.set_value(edit self, id: Id, take value: Value) -> Bool {
  proved require @entry(id) is some(entry)
    and is_value_of(value, entry.definition, @values_named_by(id))
  proved require @has_totals(id),
    not @dependencies.names(id, id),
    every other: Id { @is_counted(other) }
  claim identical(self, Tables { ..old self, values: @values, totals: @totals })
    and @is_like(old self)
  claim @is_value_right(id) and every other: Id { @is_counted(other) }
  claim every other: Id {
    if (old self).is_value_right(other) {
      @is_value_right(other) or (result and @dependencies.names(other, id))
    }
  } by {
    value_stays_right(old self, self, other)
  }

  has_changed = @values.set(id, value)
  if has_changed { _ = @recount(id) }

  prove every group: Id {
    (has_changed and @dependencies.is_member(id, group))
      or @totals.kept_total(group) == (old @totals).kept_total(group)
  }

  prove every input in @dependencies.inputs_of(id) {
    @value_named(id, input) == (old self).value_named(id, input)
  }

  has_changed
}

// Returns whether each group that an entry sums has a total.
fn Tables.find_totals(edit self, id: Id) -> Bool {
  claim @differs_only_in_totals(old self) and @totals.shares == old @totals.shares
  claim if result { @has_totals(id) }
  claim every other: Id {
    if (old self).is_value_right(other) { @is_value_right(other) }
  } by {
    value_stays_right(old self, self, other)
  }

  var has_all = true
  for done, group in @dependencies.sums(id) {
    invariant every other: Id {
      (old @totals).kept_total(other) is not :amount(_)
        or @totals.kept_total(other) == (old @totals).kept_total(other)
    }

    invariant not has_all
      or every other in @dependencies.sums(id)[..done] { @totals.kept_total(other) is :amount(_) }

    if not @totals.find(group) { has_all = false }
  }

  has_all
}

fn Tables.value_of(self, id: Id) -> Value {
  claim if succeeds {
    @entry(id) is some(entry) and is_value_of(result, entry.definition, @values_named_by(id))
  }

  match entry_at(@entries, id).definition {
    :rule(mode, threshold) => :rule(Rule { mode, threshold: threshold.value })
    :group(_, _) => :group
    :quantity(quantity) => {
      var names = List<Input>()
      for done, input in @dependencies.inputs(id) {
        invariant names == @values_named_by(id)[..done]

        is_summed = @dependencies.summers(input).has(id)
        names.push(
          if is_summed { :total(@totals.total(input)) } else { :value(@values.items[input]) }
        )
      }

      :amount(evaluation.quantity_value(quantity.formula, names))
    }
  }
}

table value_word(fault: evaluation.Fault) -> Word {
  :div_zero => :div_zero
  :range    => :range
  :openings => :openings
  :overflow => :overflow
}
