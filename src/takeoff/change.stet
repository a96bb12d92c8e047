// Applies a change in place, judges the graph that results by steps 9 to 13, and takes the change
// back if it's refused (R9). Only the formulas that the change reaches are checked, but keeping
// levels, finding cycles and following routes may walk the whole graph.
part of takeoff

fn Tables.apply_edits(edit self, take edits: List<Edit>) -> List<Text> {
  proved require @is_sound(), @can_take(edits)
  claim @is_sound()
  claim if fails { @is_same_takeoff(old self) } else { @has_applied(edits, old self) }

  var patches = @patches_for(edits)
  spec (prepared, planned) = (self, patches)
  proof all_stay_right(old self, self)
  @swap_in(edit patches)
  spec swapped = self
  prove every id: Id { is_patched(patches, id) == is_patched(planned, id) }
  prove every id: Id { is_patched(patches, id) or @is_right(id) } by {
    stays_right(prepared, self, id)
  }

  prove every path: List<Id> {
    if @dependencies.is_cycle(path) {
      any patch in patches { @entry(patch.id) is not none and path.has(patch.id) }
    }
  } by {
    new_cycles_are_patched(old self, self, patches, path)
  }

  worked_out = @judge(patches) catch refusal {
    @swap_in(edit patches)
    @states.roll_back()
    @values.roll_back()
    @totals.roll_back()
    prove @extends(old self)
    @release_unused_ids(patches)
    proof same_links_have_no_cycle(old self, self)
    proof all_stay_right(old self, self)
    proof same_parts_count_nothing_twice(old self, self)
    fail refusal
  }

  proof cleared_changes_count_nothing_twice(old self, self)
  @states.commit()
  @values.commit()
  @totals.commit()
  @release_unused_ids(patches)
  proof swapped_edits_are_applied(old self, prepared, swapped, self, planned, patches, old edits)
  worked_out
}

// Runs steps 9 to 13 on the patched graph, and returns the names that it worked out. `replaced` has
// what each edited entry was before the change.
fn Tables.judge(edit self, replaced: [Patch]) -> List<Text> {
  proved require every id: Id { is_patched(replaced, id) or @is_right(id) }

  proved require every path: List<Id> {
    if @dependencies.is_cycle(path) {
      any patch in replaced { @entry(patch.id) is not none and path.has(patch.id) }
    }
  }

  claim @is_like(old self)
  claim if succeeds {
    @has_no_cycle()
      and (every id: Id { @is_right(id) })
      and every patch in replaced { @is_settled(patch) }
  }

  var defined = List<Id>(), new_dimensions = Set<Id>()
  for done, patch in replaced {
    invariant every other in replaced[..done] { @entry(other.id) is none or defined.has(other.id) }

    entry = @entries[patch.id] else continue
    defined.push(patch.id)
    if patch.entry is some(before)
        and before.definition.dimension() != entry.definition.dimension() {
      new_dimensions.add(patch.id)
    }
  }

  // Each step covers all that it reaches before the next begins. Steps 10 and 11 reach the entries
  // that name a changed dimension or state, which R11 has worked out even if no value changed.
  @check_cycles(defined)
  var due = @check_units(defined, new_dimensions)
  due.append(@check_waste(defined))
  due.append(@regroup(replaced))
  worked_out = @evaluate(due)
  @check_routes(replaced)
  worked_out
}

// Step 9.
fn Tables.check_cycles(edit self, defined: [Id]) {
  if @dependencies.find_cycle(defined) is some(cycle) {
    fail Refusal { word: :cycle, details: cycle.map(id => @dependencies.name(id)) }
  }
}

fn Tables.refusal(self, word: Word, id: Id) -> Refusal {
  Refusal.about(word, @dependencies.name(id))
}
