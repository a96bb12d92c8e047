// What's promised of a whole graph, as the claims in src/takeoff.stet put it. terms.stet defines
// the terms that are used here, and the lemmas are in src/proofs/. Nothing here is run.
part of takeoff

// What holds between changes. The first four parts say only that the tables fit together.
spec fn Tables.is_sound(self) -> Bool {
  @is_in_step()
    and @is_committed()
    and (every id: Id { (@dependencies.name_of(id) is none) == (@entry(id) is none) })
    and @lists_its_orders()
    and @has_no_cycle()
    and @counts_nothing_twice()
    and (every id: Id { @is_right(id) })
}

// R9: nothing depends on itself.
spec fn Tables.has_no_cycle(self) -> Bool {
  every path: List<Id> { not @dependencies.is_cycle(path) }
}

// R15: no quantity reaches one group by two routes.
spec fn Tables.counts_nothing_twice(self) -> Bool {
  opaque

  every group: Id {
    every route: List<Id> {
      every other: List<Id> { not @are_two_routes(route, other, group) }
    }
  }
}

// An entry carries waste as R6 and R7 ask, its value isn't stale, and just its groups count it.
spec fn Tables.is_right(self, id: Id) -> Bool {
  opaque

  @is_state_right(id) and @is_value_right(id) and @is_counted(id)
}

// After an accepted change, each edit is in force, linked to the entries that it names, and every
// other entry is defined as it was.
spec fn Tables.has_applied(self, edits: [Edit], before: Tables) -> Bool {
  (every change in edits {
    match @dependencies.find(change.name) {
      some(id) =>
        @entry(id) == change.entry and @are_links_for(@dependencies.links_of(id), change.references)
      none => change.entry is none
    }
  })
    and every id: Id {
      (any change in edits {
        @has_name(id, change.name) or before.has_name(id, change.name)
      })
        or (@dependencies.name_of(id) == before.dependencies.name_of(id)
          and @entry(id) == before.entry(id)
          and @dependencies.links_of(id) == before.dependencies.links_of(id))
    }
}

// After a refused change, each id has the name, entry, links, state and value that it had. There
// may be more ids that aren't in use, and other levels may be known.
spec fn Tables.is_same_takeoff(self, before: Tables) -> Bool {
  @extends(before) and every id: Id { @dependencies.name_of(id) == before.dependencies.name_of(id) }
}

// After a rename, one id has a new name, and nothing else differs but the text of the edits.
spec fn Tables.has_renamed(self, id: Id, name: Str, before: Tables) -> Bool {
  identical(self, Tables { ..before, dependencies: @dependencies, entries: @entries })
    and @has_definitions_of(before)
    and @has_name(id, name)
    and every other: Id {
      @dependencies.links_of(other) == before.dependencies.links_of(other)
        and (other == id or @dependencies.name_of(other) == before.dependencies.name_of(other))
    }
}

// What a formula is given for `sum(group)` counts each current member once, and nothing else.
pub proof fn a_sum_counts_each_member_once(graph: Graph, id: Id, group: Id) {
  spec tables = graph.tables

  require tables.entry(id) is not none, tables.dependencies.links_of(id).sums.has(group)

  claim tables.value_named(id, group) is :total(:amount(total))
    and total.value().equals(tables.worth_of_members(group, tables.dependencies.id_count()))

  shares_are_members(tables, group, tables.dependencies.id_count())
}

// A sum counts as one waste if its group is wasted, and as none if it's raw. That hides nothing,
// since each member carries just that many.
pub proof fn a_group_hides_no_waste(graph: Graph, member: Id, group: Id) {
  spec tables = graph.tables

  require tables.dependencies.is_member(member, group)

  claim if tables.entry(member)?.definition is some(:quantity(quantity)) {
    waste.most_wastes(quantity.formula, tables.states_named_by(member))
      == waste.most_wastes(:sum(0), [tables.states.items.get(group) else :raw])
  }

  prove tables.is_right(member)
}
