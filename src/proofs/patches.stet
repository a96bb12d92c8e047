// Why swapping patches in applies just a change's edits, and swapping them out undoes it.
part of takeoff

spec fn is_patched(patches: [Patch], id: Id) -> Bool {
  any patch in patches { patch.id == id }
}

// The patches are for different ids, and mention only ids that are in use.
spec fn Tables.can_swap(self, patches: [Patch]) -> Bool {
  every i, patch in patches {
    @dependencies.name_of(patch.id) is not none
      and patch.links.is_well_formed()
      and (every input in patch.links.inputs { @dependencies.name_of(input) is not none })
      and every j in 0..i { patches[j].id != patch.id }
  }
}

spec fn Tables.are_patches_for(self, patches: [Patch], edits: [Edit]) -> Bool {
  patches.size == edits.size and every i, patch in patches {
    @has_name(patch.id, edits[i].name)
      and patch.entry == edits[i].entry
      and @are_links_for(patch.links, edits[i].references)
  }
}

spec fn Tables.adds_only_names_of(self, before: Tables, edits: [Edit]) -> Bool {
  every id: Id {
    @dependencies.name_of(id) == before.dependencies.name_of(id)
      or any change in edits { @has_name(id, change.name) }
  }
}

// Whether each of `planned` is now in the tables, `patches` has what it replaced, and nothing else
// has changed.
spec fn Tables.has_swapped(self, before: Tables, patches: [Patch], planned: [Patch]) -> Bool {
  patches.size == planned.size
    and @states == before.states
    and @values == before.values
    and @totals == before.totals
    and (every i, patch in planned {
      @entry(patch.id) == patch.entry
        and @dependencies.links_of(patch.id) == patch.links
        and patches[i].id == patch.id
        and patches[i].entry == before.entry(patch.id)
        and patches[i].links == before.dependencies.links_of(patch.id)
    })
    and every id: Id {
      @dependencies.name_of(id) == before.dependencies.name_of(id)
        and (is_patched(planned, id)
          or (@entry(id) == before.entry(id)
            and @dependencies.links_of(id) == before.dependencies.links_of(id)))
    }
}

// Whether each patched id with no entry has lost its name, and nothing else has changed.
spec fn Tables.has_released(self, before: Tables, patches: [Patch]) -> Bool {
  identical(self, Tables { ..before, dependencies: @dependencies })
    and @dependencies.id_count() == before.dependencies.id_count()
    and every id: Id {
      is_released = is_patched(patches, id) and @entry(id) is none
      @dependencies.links_of(id) == before.dependencies.links_of(id)
        and @dependencies.name_of(id)
          == if is_released { none } else { before.dependencies.name_of(id) }
    }
}

proof fn new_cycles_are_patched(before: Tables, after: Tables, patches: [Patch], path: List<Id>) {
  require not before.dependencies.is_cycle(path), after.dependencies.is_cycle(path)
  require every id: Id {
    is_patched(patches, id) or after.dependencies.links_of(id) == before.dependencies.links_of(id)
  }

  require every patch in patches {
    after.entry(patch.id) is not none or after.dependencies.links_of(patch.id) == Links {}
  }

  claim any patch in patches { after.entry(patch.id) is not none and path.has(patch.id) }
}

// `prepared` has ids for the new names, and `swapped` has the patches too.
proof fn swapped_edits_are_applied(
  before: Tables,
  prepared: Tables,
  swapped: Tables,
  after: Tables,
  planned: [Patch],
  patches: [Patch],
  edits: [Edit],
) {
  require before.is_sound(), prepared.extends(before), prepared.are_patches_for(planned, edits)
  require every id: Id {
    prepared.dependencies.name_of(id) is none
      or before.dependencies.name_of(id) is not none
      or is_patched(planned, id)
  }

  require swapped.has_swapped(prepared, patches, planned)
  require every id: Id {
    is_released = is_patched(patches, id) and swapped.entry(id) is none
    after.entry(id) == swapped.entry(id)
      and after.dependencies.links_of(id) == swapped.dependencies.links_of(id)
      and after.dependencies.name_of(id)
        == if is_released { none } else { swapped.dependencies.name_of(id) }
  }

  claim after.has_applied(edits, before)

  prove every id: Id { is_patched(patches, id) == is_patched(planned, id) }
  prove every id: Id {
    every input in after.dependencies.inputs_of(id) {
      after.dependencies.name_of(input) == prepared.dependencies.name_of(input)
    }
  }
}
