// Turns edits into patches, and swaps those into the graph or out of it. Nothing here judges them.
part of takeoff

// All that an edit sets for one id. Swapping it into the graph leaves the one that undoes it.
type Patch { id: Id, entry: Entry?, links: Links }

fn Tables.patches_for(edit self, take edits: List<Edit>) -> List<Patch> {
  proved require @is_sound(), @can_take(edits)
  claim @is_in_step() and @is_committed() and @extends(old self)
  claim @can_swap(result) and @are_patches_for(result, edits)

  // Each new id is that of a patch, so a refusal will release it.
  claim every id: Id {
    @dependencies.name_of(id) is none
      or (old self).dependencies.name_of(id) is not none
      or is_patched(result, id)
  }

  var patches = List<Patch>()
  spec all = edits
  for done, change in take edits {
    invariant @are_patches_for(patches, all[..done])

    var inputs = List<Id>()
    for at, reference in change.references {
      invariant @is_in_step() and @is_committed() and @extends(old self)
      invariant @are_patches_for(patches, all[..done])
      invariant @adds_only_names_of(old self, all)
      invariant @are_ids_for(inputs, change.references[..at])

      prove (old self).knows_names(change.references, all)
      prove if (old self).dependencies.find(reference.name) is some(id) {
        @has_name(id, reference.name) and @dependencies.find(reference.name) == id
      }

      inputs.push(@id_for(reference.name))
    }

    links = links_for(inputs, change.references)
    patches.push(Patch { id: @id_for(change.name), entry: change.entry, links })
  }

  patches
}

// `inputs` has the id of each reference.
fn links_for(take inputs: List<Id>, references: [Reference]) -> Links {
  proved require inputs.size == references.size
  claim result.inputs == inputs and has_roles(result, references) and result.is_well_formed()

  var sums = List<Id>(), groups = List<Id>()
  for at, reference in references {
    invariant sums == ids_in_role(inputs[..at], references[..at], :sum)
    invariant groups == ids_in_role(inputs[..at], references[..at], :into)

    if reference.role == :sum { sums.push(inputs[at]) }
    if reference.role == :into { groups.push(inputs[at]) }
  }

  Links { inputs, sums, groups }
}

// Returns a name's id, and makes one if the name is new.
fn Tables.id_for(edit self, name: Str) -> Id {
  proved require @is_in_step(), @is_committed()
  claim @is_in_step() and @is_committed() and @extends(old self)
  claim @has_name(result, name)
    and ((old self).dependencies.find(name) is none or (old self).has_name(result, name))
  claim every id: Id {
    id == result or @dependencies.name_of(id) == (old self).dependencies.name_of(id)
  }

  id = @dependencies.find(name) else @dependencies.add(name)
  if id == @entries.size {
    // Nothing reads this state or value, since an entry is worked out before any that names it.
    @entries.push(none)
    @states.push(:raw)
    @values.push(:amount(no_amount))
    @totals.add_id()
  }

  id
}

fn Tables.swap_in(edit self, edit patches: [Patch]) {
  proved require @is_in_step(), @lists_its_orders(), @can_swap(patches)
  claim @is_in_step() and @lists_its_orders() and @can_swap(patches)
  claim @has_swapped(old self, patches, old patches)

  spec planned = patches
  for done, edit patch in patches {
    invariant @is_in_step() and @lists_its_orders()
    invariant @has_swapped(old self, patches[..done], planned[..done])
    invariant every i in done..patches.size { patches[i] == planned[i] }

    swap(edit @entries[patch.id], edit patch.entry)
    patch.links = @dependencies.relink(patch.id, replace(edit patch.links, Links {}))
    if @entries[patch.id]?.definition is some(:quantity(quantity)) and quantity.is_order {
      @order_lines[patch.id] = quantity.unit
    } else {
      @order_lines.swap_remove(patch.id)
    }
  }
}

fn Tables.release_unused_ids(edit self, patches: [Patch]) {
  proved require @can_swap(patches)
  claim @has_released(old self, patches)

  for patch in patches {
    if @entries[patch.id] is none { @dependencies.remove(patch.id) }
  }
}
