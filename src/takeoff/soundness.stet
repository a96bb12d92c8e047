// The words of the claims about a whole graph. Nothing here is run.
part of takeoff

// What holds between changes.
spec fn Tables.is_sound(self) -> Bool {
  @is_in_step()
    and @is_committed()
    and (every id: Id { (@links.name_of(id) is none) == (@entry(id) is none) })
    and @lists_its_orders()
    and @has_no_cycle()
    and @counts_nothing_twice()
    and (every id: Id { @is_right(id) })
}

spec fn Tables.is_right(self, id: Id) -> Bool {
  opaque

  @is_state_right(id) and @is_value_right(id) and @is_counted(id)
}

spec fn Tables.is_committed(self) -> Bool {
  @states.is_committed() and @values.is_committed() and @totals.is_committed()
}

// Whether a quantity meets R6 and R7 given the states of its names, and has the state that R6
// gives, which is also that of each of its groups. A group has the state that it declares.
spec fn Tables.is_state_right(self, id: Id) -> Bool {
  if @entry(id)?.definition is some(:group(_, state)) { return @states.items.get(id) == state }
  some(:quantity(quantity)) = @entry(id)?.definition else return true
  names = @states_named_by(id)
  is_wasted = @states.items.get(id) == :wasted
  waste.meets_r6(quantity.formula, names)
    and is_wasted == waste.is_wasted(quantity.formula, names)
    and waste.most_wastes(quantity.formula, names) == (if is_wasted { 1 } else { 0 })
    and (is_wasted or not quantity.is_order)
    and every group in @links.links_of(id).groups {
      @states.items.get(group) == @states.items.get(id)
    }
}

spec fn Tables.states_named_by(self, id: Id) -> [State] {
  @links.inputs_of(id).map(input => @states.items.get(input) else :raw)
}

// Whether an entry's definition is allowed, and gives its value, from the values of its names.
spec fn Tables.is_value_right(self, id: Id) -> Bool {
  entry = @entry(id) else return true
  @values.items.get(id) is some(value)
    and is_value_of(value, entry.definition, @values_named_by(id))
    and @has_totals(id)
}

spec fn Tables.has_totals(self, id: Id) -> Bool {
  every group in @links.links_of(id).sums { @totals.kept_total(group) is :amount(_) }
}

// Whether the totals count an entry in just its groups, and at its value.
spec fn Tables.is_counted(self, id: Id) -> Bool {
  groups = @links.links_of(id).groups
  share = @totals.share(id) else return groups.is_empty()
  share.groups == groups and share.amount == @amount(id)
}

spec fn Tables.amount(self, id: Int) -> Fraction {
  if @values.items.get(id) is some(:amount(amount)) { amount } else { no_amount }
}

// R13: the total of a group's members, among the first `count` ids. This knows nothing of the
// running totals.
spec fn Tables.worth_of_members(self, group: Id, count: Int) -> Ratio {
  if count <= 0 { return Ratio { above: 0 } }
  others = @worth_of_members(group, count - 1)
  if @links.is_member(count - 1, group) { others.plus(@amount(count - 1).value()) } else { others }
}

// What a formula is given for `sum(group)` counts each current member once, and nothing else.
pub proof fn a_sum_counts_each_member_once(graph: Graph, id: Id, group: Id) {
  spec tables = graph.tables

  require tables.entry(id) is not none, tables.links.links_of(id).sums.has(group)

  claim tables.value_named(id, group) is :amount(total)
    and total.value().equals(tables.worth_of_members(group, tables.links.id_count()))

  shares_are_members(tables, group, tables.links.id_count())
}

// A sum counts as one waste if its group is wasted, and as none if it's raw. That hides nothing,
// since each member carries just that many.
pub proof fn a_group_hides_no_waste(graph: Graph, member: Id, group: Id) {
  spec tables = graph.tables

  require tables.links.is_member(member, group)

  claim if tables.entry(member)?.definition is some(:quantity(quantity)) {
    waste.most_wastes(quantity.formula, tables.states_named_by(member))
      == waste.most_wastes(:sum(0), [tables.states.items.get(group) else :raw])
  }

  prove tables.is_right(member)
}

proof fn shares_are_members(tables: Tables, group: Id, count: Int) {
  require 0 <= count <= tables.totals.shares.items.size, every id: Id { tables.is_counted(id) }
  claim totals.total_of(tables.totals.shares.items[..count], group)
    == tables.worth_of_members(group, count)

  if count > 0 { shares_are_members(tables, group, count - 1) }
}

spec fn is_value_of(value: Value, definition: Definition, names: [Value]) -> Bool {
  match definition {
    :rule(mode, threshold) =>
      value is :rule(rule) and rule.mode == mode and rule.threshold == threshold.value
    :group(_, _) => value is :group
    :quantity(quantity) => value is :amount(amount)
      and amount.value().above >= 0
      and amount.value().equals(evaluation.worth(quantity.formula, names))
      and evaluation.is_allowed(quantity.formula, names)
  }
}

spec fn Tables.values_named_by(self, id: Id) -> [Value] {
  @links.inputs_of(id).map(input => @value_named(id, input))
}

// A group that's summed stands for its total.
spec fn Tables.value_named(self, id: Id, input: Id) -> Value {
  if @links.links_of(id).sums.has(input) {
    @totals.kept_total(input)
  } else {
    @values.items.get(input) else :amount(no_amount)
  }
}

// Each list has an item for each id.
spec fn Tables.is_in_step(self) -> Bool {
  @entries.size == @links.id_count()
    and @states.items.size == @entries.size
    and @values.items.size == @entries.size
    and @totals.sums.items.size == @entries.size
}

spec fn Tables.entry(self, id: Id) -> Entry? {
  if id < @entries.size { @entries[id] } else { none }
}

// The declared unit of an order line, and none for anything else.
spec fn order_unit(entry: Entry?) -> Unit? {
  if entry?.definition is some(:quantity(quantity)) and quantity.is_order {
    quantity.unit
  } else {
    none
  }
}

spec fn Tables.lists_its_orders(self) -> Bool {
  every id: Id { @order_lines.get(id) == order_unit(@entry(id)) }
}

spec fn Tables.has_no_cycle(self) -> Bool {
  every path: List<Id> { not @links.is_cycle(path) }
}

// R15: no quantity reaches one group by two routes.
spec fn Tables.counts_nothing_twice(self) -> Bool {
  opaque

  every group: Id {
    every route: List<Id> {
      every other: List<Id> { not @are_two_routes(route, other, group) }
    }
  }
}

spec fn Tables.are_two_routes(self, route: [Id], other: [Id], group: Id) -> Bool {
  @is_route(route, group) and @is_route(other, group) and route[0] == other[0] and route != other
}

// A route lists a quantity, and then each subtotal that it goes through on its way to a group.
spec fn Tables.is_route(self, route: [Id], group: Id) -> Bool {
  route.size > 0
    and (every i in 1..route.size { @feeds(route[i - 1], route[i]) })
    and @links.is_member(route[route.size - 1], group)
}

spec fn Tables.feeds(self, member: Id, subtotal: Id) -> Bool {
  @subtotal_of(subtotal) is some(group) and @links.is_member(member, group)
}

// The group that an entry is a subtotal of, if it's one.
spec fn Tables.subtotal_of(self, id: Id) -> Id? { whole_sum(@entry(id), @links.links_of(id)) }

spec fn whole_sum(entry: Entry?, links: Links) -> Id? {
  some(:quantity(quantity)) = entry?.definition else return none
  if quantity.formula is :sum(_) { links.sums.first() } else { none }
}

// Whether each id has the name, entry, links, state and value that it had. There may be more ids
// that aren't in use, and other levels may be known.
spec fn Tables.is_same_takeoff(self, before: Tables) -> Bool {
  @extends(before) and every id: Id { @links.name_of(id) == before.links.name_of(id) }
}

// Whether each edit is now in force, linked to the entries that it names, and every other entry is
// defined as it was.
spec fn Tables.has_applied(self, edits: [Edit], before: Tables) -> Bool {
  (every change in edits {
    match @links.find(change.name) {
      some(id) =>
        @entry(id) == change.entry and @are_links_for(@links.links_of(id), change.references)
      none => change.entry is none
    }
  })
    and every id: Id {
      (any change in edits {
        @has_name(id, change.name) or before.has_name(id, change.name)
      })
        or (@links.name_of(id) == before.links.name_of(id)
          and @entry(id) == before.entry(id)
          and @links.links_of(id) == before.links.links_of(id))
    }
}

// Whether one id has a new name, and nothing else differs but the text of the edits.
spec fn Tables.has_renamed(self, id: Id, name: Str, before: Tables) -> Bool {
  identical(self, Tables { ..before, links: @links, entries: @entries })
    and @has_definitions_of(before)
    and @has_name(id, name)
    and every other: Id {
      @links.links_of(other) == before.links.links_of(other)
        and (other == id or @links.name_of(other) == before.links.name_of(other))
    }
}

spec fn Tables.has_definitions_of(self, before: Tables) -> Bool {
  every id: Id { @entry(id)?.definition == before.entry(id)?.definition }
}

// The same, except that new names may have been given ids.
spec fn Tables.extends(self, before: Tables) -> Bool {
  before.states.items.is_prefix_of(@states.items)
    and before.values.items.is_prefix_of(@values.items)
    and @totals.agrees_with(before.totals)
    and every id: Id {
      @entry(id) == before.entry(id)
        and @links.links_of(id) == before.links.links_of(id)
        and @order_lines.get(id) == before.order_lines.get(id)
        and (before.links.name_of(id) is none or @links.name_of(id) == before.links.name_of(id))
    }
}

// Whether the two differ only in their states, values and totals, and in which levels are known.
spec fn Tables.is_like(self, other: Tables) -> Bool {
  @entries == other.entries
    and identical(@order_lines, other.order_lines)
    and @links.is_like(other.links)
    and @states.committed() == other.states.committed()
    and @values.committed() == other.values.committed()
    and @states.items.size == other.states.items.size
    and @values.items.size == other.values.items.size
    and @totals.is_like(other.totals)
}

spec fn Tables.differs_only_in_totals(self, before: Tables) -> Bool {
  identical(self, Tables { ..before, totals: @totals }) and @totals.is_like(before.totals)
}

spec fn is_patched(patches: [Patch], id: Id) -> Bool {
  any patch in patches { patch.id == id }
}

// The patches are for different ids, and mention only ids that are in use.
spec fn Tables.can_swap(self, patches: [Patch]) -> Bool {
  every i, patch in patches {
    @links.name_of(patch.id) is not none
      and patch.links.is_well_formed()
      and (every input in patch.links.inputs { @links.name_of(input) is not none })
      and every j in 0..i { patches[j].id != patch.id }
  }
}

spec fn Tables.has_name(self, id: Id, name: Str) -> Bool {
  @links.name_of(id) is some(other) and other == name
}

spec fn Tables.are_ids_for(self, ids: [Id], references: [Reference]) -> Bool {
  ids.size == references.size and every slot, id in ids { @has_name(id, references[slot].name) }
}

spec fn Tables.are_links_for(self, links: Links, references: [Reference]) -> Bool {
  @are_ids_for(links.inputs, references) and has_roles(links, references)
}

// Whether the sums and the groups are just the inputs in those roles.
spec fn has_roles(links: Links, references: [Reference]) -> Bool {
  links.sums == ids_in_role(links.inputs, references, :sum)
    and links.groups == ids_in_role(links.inputs, references, :into)
}

spec fn ids_in_role(ids: [Id], references: [Reference], role: Role) -> [Id] {
  claim every id in result { ids.has(id) }

  (some(id), some(reference)) = (ids.last(), references.last()) else return []
  before = ids_in_role(ids[..ids.size - 1], references[..references.size - 1], role)
  if reference.role == role { before + [id] } else { before }
}

spec fn Tables.are_patches_for(self, patches: [Patch], edits: [Edit]) -> Bool {
  patches.size == edits.size and every i, patch in patches {
    @has_name(patch.id, edits[i].name)
      and patch.entry == edits[i].entry
      and @are_links_for(patch.links, edits[i].references)
  }
}

spec fn Tables.adds_only_names_of(self, before: Tables, edits: [Edit]) -> Bool {
  every id: Id {
    @links.name_of(id) == before.links.name_of(id)
      or any change in edits { @has_name(id, change.name) }
  }
}

// Whether each of `planned` is now in the tables, `patches` has what it replaced, and nothing else
// has changed.
spec fn Tables.has_swapped(self, before: Tables, patches: [Patch], planned: [Patch]) -> Bool {
  patches.size == planned.size
    and @states == before.states
    and @values == before.values
    and @totals == before.totals
    and (every i, patch in planned {
      @entry(patch.id) == patch.entry
        and @links.links_of(patch.id) == patch.links
        and patches[i].id == patch.id
        and patches[i].entry == before.entry(patch.id)
        and patches[i].links == before.links.links_of(patch.id)
    })
    and every id: Id {
      @links.name_of(id) == before.links.name_of(id)
        and (is_patched(planned, id)
          or (@entry(id) == before.entry(id) and @links.links_of(id) == before.links.links_of(id)))
    }
}

// Whether each patched id with no entry has lost its name, and nothing else has changed.
spec fn Tables.has_released(self, before: Tables, patches: [Patch]) -> Bool {
  identical(self, Tables { ..before, links: @links })
    and @links.id_count() == before.links.id_count()
    and every id: Id {
      is_released = is_patched(patches, id) and @entry(id) is none
      @links.links_of(id) == before.links.links_of(id)
        and @links.name_of(id) == if is_released { none } else { before.links.name_of(id) }
    }
}

proof fn same_links_have_no_cycle(before: Tables, after: Tables) {
  require before.has_no_cycle(),
    every id: Id { after.links.links_of(id) == before.links.links_of(id) }
  claim after.has_no_cycle()

  prove every id: Id {
    every other: Id {
      after.links.names(id, other) == before.links.names(id, other)
    }
  }
}

proof fn new_cycles_are_patched(before: Tables, after: Tables, patches: [Patch], path: List<Id>) {
  require not before.links.is_cycle(path), after.links.is_cycle(path)
  require every id: Id {
    is_patched(patches, id) or after.links.links_of(id) == before.links.links_of(id)
  }

  require every patch in patches {
    after.entry(patch.id) is not none or after.links.links_of(patch.id) == Links {}
  }

  claim any patch in patches { after.entry(patch.id) is not none and path.has(patch.id) }
}

// An entry's state stays right while nothing that it depends on changes.
proof fn state_stays_right(before: Tables, after: Tables, id: Id) {
  spec inputs = after.links.inputs_of(id)
  spec is_alike = after.entry(id)?.definition == before.entry(id)?.definition
    and after.links.links_of(id) == before.links.links_of(id)
    and after.states.items.get(id) == before.states.items.get(id)
    and every input in inputs {
      after.states.items.get(input) == before.states.items.get(input)
    }

  claim if is_alike and before.is_state_right(id) { after.is_state_right(id) }
}

proof fn value_stays_right(before: Tables, after: Tables, id: Id) {
  spec inputs = after.links.inputs_of(id)
  spec is_alike = after.entry(id)?.definition == before.entry(id)?.definition
    and after.links.links_of(id) == before.links.links_of(id)
    and (every group in after.links.links_of(id).sums {
      after.totals.kept_total(group) == before.totals.kept_total(group)
    })
    and after.values.items.get(id) == before.values.items.get(id)
    and every input in inputs {
      after.values.items.get(input) == before.values.items.get(input)
    }

  claim if is_alike and before.is_value_right(id) { after.is_value_right(id) }
}

proof fn stays_right(before: Tables, after: Tables, id: Id) {
  require before.is_in_step(), after.totals.agrees_with(before.totals)
  require before.states.items.is_prefix_of(after.states.items)
  require before.values.items.is_prefix_of(after.values.items)

  spec is_alike = after.entry(id)?.definition == before.entry(id)?.definition
    and after.links.links_of(id) == before.links.links_of(id)
  claim if is_alike and before.is_right(id) { after.is_right(id) }

  state_stays_right(before, after, id)
  value_stays_right(before, after, id)
}

proof fn all_stay_right(before: Tables, after: Tables) {
  require before.is_in_step(), after.totals.agrees_with(before.totals)
  require before.states.items.is_prefix_of(after.states.items)
  require before.values.items.is_prefix_of(after.values.items)
  require every id: Id {
    before.is_right(id)
      and after.entry(id)?.definition == before.entry(id)?.definition
      and after.links.links_of(id) == before.links.links_of(id)
  }

  claim every id: Id { after.is_right(id) } by { stays_right(before, after, id) }
}

// `prepared` has ids for the new names, and `swapped` has the patches too.
proof fn swapped_edits_are_applied(
  before: Tables,
  prepared: Tables,
  swapped: Tables,
  after: Tables,
  planned: [Patch],
  patches: [Patch],
  edits: [Edit],
) {
  require before.is_sound(), prepared.extends(before), prepared.are_patches_for(planned, edits)
  require every id: Id {
    prepared.links.name_of(id) is none
      or before.links.name_of(id) is not none
      or is_patched(planned, id)
  }

  require swapped.has_swapped(prepared, patches, planned)
  require every id: Id {
    is_released = is_patched(patches, id) and swapped.entry(id) is none
    after.entry(id) == swapped.entry(id)
      and after.links.links_of(id) == swapped.links.links_of(id)
      and after.links.name_of(id) == if is_released { none } else { swapped.links.name_of(id) }
  }

  claim after.has_applied(edits, before)

  prove every id: Id { is_patched(patches, id) == is_patched(planned, id) }
  prove every id: Id {
    every input in after.links.inputs_of(id) {
      after.links.name_of(input) == prepared.links.name_of(input)
    }
  }
}
