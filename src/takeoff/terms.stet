// Defines the terms that the promises in soundness.stet use. Nothing here is run.
part of takeoff

// When one entry is right.

// Whether a quantity meets R6 and R7 given the states of its names, and has the state that R6
// gives, which is also that of each of its groups. A group has the state that it declares.
spec fn Tables.is_state_right(self, id: Id) -> Bool {
  if @entry(id)?.definition is some(:group(_, state)) { return @states.items.get(id) == state }
  some(:quantity(quantity)) = @entry(id)?.definition else return true
  names = @states_named_by(id)
  is_wasted = @states.items.get(id) == :wasted
  waste.meets_r6(quantity.formula, names)
    and is_wasted == waste.is_wasted(quantity.formula, names)
    and waste.most_wastes(quantity.formula, names) == (if is_wasted { 1 } else { 0 })
    and (is_wasted or not quantity.is_order)
    and every group in @dependencies.links_of(id).groups {
      @states.items.get(group) == @states.items.get(id)
    }
}

spec fn Tables.states_named_by(self, id: Id) -> [State] {
  @dependencies.inputs_of(id).map(input => @states.items.get(input) else :raw)
}

// Whether an entry's definition is allowed, and gives its value, from the values of its names.
spec fn Tables.is_value_right(self, id: Id) -> Bool {
  entry = @entry(id) else return true
  @values.items.get(id) is some(value)
    and is_value_of(value, entry.definition, @values_named_by(id))
    and @has_totals(id)
}

spec fn is_value_of(value: Value, definition: Definition, names: [Input]) -> Bool {
  match definition {
    :rule(mode, threshold) =>
      value is :rule(rule) and rule.mode == mode and rule.threshold == threshold.value
    :group(_, _) => value is :group
    :quantity(quantity) => value is :amount(amount)
      and amount.value().above >= 0
      and amount.value().equals(evaluation.worth(quantity.formula, names))
      and evaluation.is_allowed(quantity.formula, names)
  }
}

spec fn Tables.values_named_by(self, id: Id) -> [Input] {
  @dependencies.inputs_of(id).map(input => @value_named(id, input))
}

// A group that's summed stands for its total.
spec fn Tables.value_named(self, id: Id, input: Id) -> Input {
  if @dependencies.links_of(id).sums.has(input) {
    :total(@totals.kept_total(input))
  } else {
    :value(@values.items.get(input) else :amount(no_amount))
  }
}

spec fn Tables.has_totals(self, id: Id) -> Bool {
  every group in @dependencies.links_of(id).sums { @totals.kept_total(group) is :amount(_) }
}

// Whether the totals count an entry in just its groups, and at its value.
spec fn Tables.is_counted(self, id: Id) -> Bool {
  groups = @dependencies.links_of(id).groups
  share = @totals.share(id) else return groups.is_empty()
  share.groups == groups and share.amount == @amount(id)
}

spec fn Tables.amount(self, id: Int) -> Fraction {
  if @values.items.get(id) is some(:amount(amount)) { amount } else { no_amount }
}

// R13: the total of a group's members, among the first `count` ids. This knows nothing of the
// running totals.
spec fn Tables.worth_of_members(self, group: Id, count: Int) -> Ratio {
  if count <= 0 { return Ratio { above: 0 } }
  others = @worth_of_members(group, count - 1)
  if @dependencies.is_member(count - 1, group) {
    others.plus(@amount(count - 1).value())
  } else {
    others
  }
}

// Routes through subtotals (R15).

spec fn Tables.are_two_routes(self, route: [Id], other: [Id], group: Id) -> Bool {
  @is_route(route, group) and @is_route(other, group) and route[0] == other[0] and route != other
}

// A route lists a quantity, and then each subtotal that it goes through on its way to a group.
spec fn Tables.is_route(self, route: [Id], group: Id) -> Bool {
  route.size > 0
    and (every i in 1..route.size { @feeds(route[i - 1], route[i]) })
    and @dependencies.is_member(route[route.size - 1], group)
}

spec fn Tables.feeds(self, member: Id, subtotal: Id) -> Bool {
  @subtotal_of(subtotal) is some(group) and @dependencies.is_member(member, group)
}

// The group that an entry is a subtotal of, if it's one.
spec fn Tables.subtotal_of(self, id: Id) -> Id? {
  whole_sum(@entry(id), @dependencies.links_of(id))
}

spec fn whole_sum(entry: Entry?, links: Links) -> Id? {
  some(:quantity(quantity)) = entry?.definition else return none
  if quantity.formula is :sum(_) { links.sums.first() } else { none }
}

// How the tables fit together, and how two of them compare.

// Each list has an item for each id.
spec fn Tables.is_in_step(self) -> Bool {
  @entries.size == @dependencies.id_count()
    and @states.items.size == @entries.size
    and @values.items.size == @entries.size
    and @totals.sums.items.size == @entries.size
}

spec fn Tables.is_committed(self) -> Bool {
  @states.is_committed() and @values.is_committed() and @totals.is_committed()
}

spec fn Tables.lists_its_orders(self) -> Bool {
  every id: Id { @order_lines.get(id) == order_unit(@entry(id)) }
}

// The declared unit of an order line, and none for anything else.
spec fn order_unit(entry: Entry?) -> Unit? {
  if entry?.definition is some(:quantity(quantity)) and quantity.is_order {
    quantity.unit
  } else {
    none
  }
}

spec fn Tables.entry(self, id: Id) -> Entry? {
  if id < @entries.size { @entries[id] } else { none }
}

spec fn Tables.has_name(self, id: Id, name: Str) -> Bool {
  @dependencies.name_of(id) is some(other) and other == name
}

// Whether the two are the same, except that new names may have been given ids.
spec fn Tables.extends(self, before: Tables) -> Bool {
  before.states.items.is_prefix_of(@states.items)
    and before.values.items.is_prefix_of(@values.items)
    and @totals.agrees_with(before.totals)
    and every id: Id {
      @entry(id) == before.entry(id)
        and @dependencies.links_of(id) == before.dependencies.links_of(id)
        and @order_lines.get(id) == before.order_lines.get(id)
        and (before.dependencies.name_of(id) is none
          or @dependencies.name_of(id) == before.dependencies.name_of(id))
    }
}

spec fn Tables.has_definitions_of(self, before: Tables) -> Bool {
  every id: Id { @entry(id)?.definition == before.entry(id)?.definition }
}

spec fn Tables.are_links_for(self, links: Links, references: [Reference]) -> Bool {
  @are_ids_for(links.inputs, references) and has_roles(links, references)
}

spec fn Tables.are_ids_for(self, ids: [Id], references: [Reference]) -> Bool {
  ids.size == references.size and every slot, id in ids { @has_name(id, references[slot].name) }
}

// Whether the sums and the groups are just the inputs in those roles.
spec fn has_roles(links: Links, references: [Reference]) -> Bool {
  links.sums == ids_in_role(links.inputs, references, :sum)
    and links.groups == ids_in_role(links.inputs, references, :into)
}

spec fn ids_in_role(ids: [Id], references: [Reference], role: Role) -> [Id] {
  claim every id in result { ids.has(id) }

  (some(id), some(reference)) = (ids.last(), references.last()) else return []
  before = ids_in_role(ids[..ids.size - 1], references[..references.size - 1], role)
  if reference.role == role { before + [id] } else { before }
}
