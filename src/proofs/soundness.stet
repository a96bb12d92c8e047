// Why a graph stays sound wherever a change or a rename doesn't reach.
part of takeoff

// Whether the two differ only in their states, values and totals, and in which levels are known.
spec fn Tables.is_like(self, other: Tables) -> Bool {
  @entries == other.entries
    and identical(@order_lines, other.order_lines)
    and @dependencies.is_like(other.dependencies)
    and @states.committed() == other.states.committed()
    and @values.committed() == other.values.committed()
    and @states.items.size == other.states.items.size
    and @values.items.size == other.values.items.size
    and @totals.is_like(other.totals)
}

spec fn Tables.differs_only_in_totals(self, before: Tables) -> Bool {
  identical(self, Tables { ..before, totals: @totals }) and @totals.is_like(before.totals)
}

proof fn same_links_have_no_cycle(before: Tables, after: Tables) {
  require before.has_no_cycle(),
    every id: Id {
      after.dependencies.links_of(id) == before.dependencies.links_of(id)
    }

  claim after.has_no_cycle()

  prove every id: Id {
    every other: Id {
      after.dependencies.names(id, other) == before.dependencies.names(id, other)
    }
  }
}

// An entry's state stays right while nothing that it depends on changes.
proof fn state_stays_right(before: Tables, after: Tables, id: Id) {
  spec inputs = after.dependencies.inputs_of(id)
  spec is_alike = after.entry(id)?.definition == before.entry(id)?.definition
    and after.dependencies.links_of(id) == before.dependencies.links_of(id)
    and after.states.items.get(id) == before.states.items.get(id)
    and every input in inputs {
      after.states.items.get(input) == before.states.items.get(input)
    }

  claim if is_alike and before.is_state_right(id) { after.is_state_right(id) }
}

proof fn value_stays_right(before: Tables, after: Tables, id: Id) {
  spec inputs = after.dependencies.inputs_of(id)
  spec is_alike = after.entry(id)?.definition == before.entry(id)?.definition
    and after.dependencies.links_of(id) == before.dependencies.links_of(id)
    and (every group in after.dependencies.links_of(id).sums {
      after.totals.kept_total(group) == before.totals.kept_total(group)
    })
    and after.values.items.get(id) == before.values.items.get(id)
    and every input in inputs {
      after.values.items.get(input) == before.values.items.get(input)
    }

  claim if is_alike and before.is_value_right(id) { after.is_value_right(id) }
}

proof fn stays_right(before: Tables, after: Tables, id: Id) {
  require before.is_in_step(), after.totals.agrees_with(before.totals)
  require before.states.items.is_prefix_of(after.states.items)
  require before.values.items.is_prefix_of(after.values.items)

  spec is_alike = after.entry(id)?.definition == before.entry(id)?.definition
    and after.dependencies.links_of(id) == before.dependencies.links_of(id)
  claim if is_alike and before.is_right(id) { after.is_right(id) }

  state_stays_right(before, after, id)
  value_stays_right(before, after, id)
}

proof fn all_stay_right(before: Tables, after: Tables) {
  require before.is_in_step(), after.totals.agrees_with(before.totals)
  require before.states.items.is_prefix_of(after.states.items)
  require before.values.items.is_prefix_of(after.values.items)
  require every id: Id {
    before.is_right(id)
      and after.entry(id)?.definition == before.entry(id)?.definition
      and after.dependencies.links_of(id) == before.dependencies.links_of(id)
  }

  claim every id: Id { after.is_right(id) } by { stays_right(before, after, id) }
}

proof fn shares_are_members(tables: Tables, group: Id, count: Int) {
  require 0 <= count <= tables.totals.shares.items.size, every id: Id { tables.is_counted(id) }
  claim totals.total_of(tables.totals.shares.items[..count], group)
    == tables.worth_of_members(group, count)

  if count > 0 { shares_are_members(tables, group, count - 1) }
}
