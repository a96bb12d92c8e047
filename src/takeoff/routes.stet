// Step 13, which refuses a quantity that reaches one group by two routes (R15).
//
// There was none before the change, so one of the two routes has an entry whose part in it is new.
// Each such entry is in turn the pivot of a search, which looks for two things:
// - Two routes that part at the pivot. A climb from it then reaches some group twice, and so do the
//   pivot and all that's below it.
// - A way round the pivot, if it's a subtotal. That's a quantity which is below the group that it
//   sums, and also reaches one of the groups above it without going through it.
// Two routes that both go through the pivot, and part somewhere else, are found from another pivot.
part of takeoff

// Step 13. `replaced` has what each edited entry was before the change.
fn Tables.check_routes(self, replaced: [Patch]) {
  proved require @has_no_cycle()
  claim if succeeds {
    every patch in replaced { @is_settled(patch) }
  }

  var offenders = Set<Id>()
  for done, patch in replaced {
    invariant offenders.size > 0 or every other in replaced[..done] { @is_settled(other) }

    if @is_rerouted(patch) {
      offenders.extend(Search { tables: self, pivot: patch.id }.counted_twice())
    }
  }

  if offenders.keys().min_by(id => @dependencies.name(id)) is some(id) {
    fail @refusal(:counted_twice, id)
  }
}

// Remeasuring a room changes no route, and nor can an entry that's in no group be on one.
fn Tables.is_rerouted(self, before: Patch) -> Bool {
  groups = @dependencies.groups(before.id)
  not groups.is_empty()
    and (groups != before.links.groups
      or @subtotaled(before.id) != subtotaled(before.entry, before.links.sums))
}

// A search climbs from members to their groups and those groups' subtotals, or descends the other
// way. It may begin or end at the pivot, but never goes through it.
type Search { tables: read Tables, pivot: Id }

// Returns the quantities with two routes to a group that part at the pivot, or of which just one
// goes through it.
fn Search.counted_twice(self) -> List<Id> {
  proved require @tables.has_no_cycle()
  claim if result.is_empty() { @tables.is_cleared(@pivot) }

  summed: List<Id> = if @tables.subtotaled(@pivot) is some(group) { [group] } else { [] }
  has_any_below = summed.any(group => @tables.dependencies.member_count(group) > 0)
  forks = @forks()
  proof one_way_on_parts_no_routes(@tables, @pivot)

  // Most rooms stop here, so adding one doesn't climb through every sum above it.
  if not forks and not has_any_below {
    proof nothing_below_clears(@tables, @pivot)
    return []
  }

  climb = @climb([@pivot])
  if forks and climb.has_second_route { return @all_below(summed) + [@pivot] }
  proof if forks { a_clean_climb_parts_no_routes(@tables, climb, @pivot) }
  if not has_any_below {
    proof nothing_below_clears(@tables, @pivot)
    return []
  }

  offenders = @below_both(summed, climb.reached_by.keys())
  proof if offenders.is_empty() { no_way_round_clears(@tables, climb, @pivot, summed[0]) }
  offenders
}

// Whether there's more than one way on from the pivot. If there's only one, any second route
// belongs to the next subtotal too, and is found from there.
fn Search.forks(self) -> Bool {
  proved require @tables.has_no_cycle()
  claim result or @tables.has_one_way_on(@pivot)

  [group] = @tables.dependencies.groups(@pivot) else return true
  var subtotals = List<Id>()
  @add_subtotals(group, edit subtotals)

  // Leaving out the pivot loses nothing, since it would be on a cycle if it summed its own group.
  prove not @tables.dependencies.is_cycle([@pivot, @pivot])
  subtotals.size > 1
}

// Returns the quantities that reach one of `left` and one of `right`. Either side may have most of
// the takeoff below it, so this starts from the one that has less.
fn Search.below_both(self, left: [Id], right: [Id]) -> List<Id> {
  claim every id: Id {
    if @tables.reaches(id, left, @pivot) and @tables.reaches(id, right, @pivot) { result.has(id) }
  }

  var limit = 1
  loop {
    if @below(left, limit) is some(ids) { return @also_below(ids, right) }
    if @below(right, limit) is some(ids) { return @also_below(ids, left) }
    limit *= 2
  }
}

// Returns those of `ids` that reach one of `groups`. It looks below those only if some do.
fn Search.also_below(self, ids: [Id], groups: [Id]) -> List<Id> {
  claim every id in ids {
    if @tables.reaches(id, groups, @pivot) { result.has(id) }
  }

  climb = @climb(ids)
  if not groups.any(group => climb.reached_by.has(group)) {
    prove every id in ids { not @tables.reaches(id, groups, @pivot) } by {
      a_climb_misses_no_group(@tables, climb, ids, @pivot, id, groups)
    }

    return []
  }

  others = Set.of(@all_below(groups))
  ids.filter(id => others.has(id))
}

// `reached_by` has each group that was reached, and the member that it was first reached by.
// `has_second_route` is whether any was reached again.
type Climb { reached_by: Map<Id, Id>, has_second_route: Bool }

// Finds the groups that these quantities reach.
fn Search.climb(self, starts: [Id]) -> Climb {
  claim @tables.is_whole_climb(result, starts, @pivot)

  var reached_by = Map<Id, Id>(), has_second_route = false, waiting = copy starts
  while waiting.pop() is some(member) {
    invariant every id: Id {
      if @tables.is_on_climb(id, reached_by, starts, @pivot) {
        waiting.has(id)
          or has_climbed(@tables.dependencies.links_of(id).groups, id, reached_by, has_second_route)
      }
    }

    groups = @tables.dependencies.groups(member)
    for done, group in groups {
      invariant has_climbed(groups[..done], member, reached_by, has_second_route)
      invariant every id: Id {
        if id != member and @tables.is_on_climb(id, reached_by, starts, @pivot) {
          waiting.has(id)
            or has_climbed(
              @tables.dependencies.links_of(id).groups,
              id,
              reached_by,
              has_second_route,
            )
        }
      }

      if reached_by.has(group) {
        has_second_route = true
      } else {
        reached_by[group] = member
        @add_subtotals(group, edit waiting)
      }
    }
  }

  Climb { reached_by, has_second_route }
}

// Adds those of a group's subtotals that lead on to other groups, except the pivot.
fn Search.add_subtotals(self, group: Id, edit ids: List<Id>) {
  claim every id in old ids { ids.has(id) }
  claim every id: Id {
    if id != @pivot and @tables.leads_on(id, group) { ids.has(id) }
  }

  summers = @tables.dependencies.summers(group)
  for id in summers {
    invariant every other in old ids { ids.has(other) }
    invariant every other: Id {
      if other != @pivot and @tables.leads_on(other, group) { ids.has(other) or _rest.has(other) }
    }

    if id != @pivot
        and not @tables.dependencies.groups(id).is_empty()
        and @tables.subtotaled(id) == group {
      ids.push(id)
    }
  }
}

// Returns the quantities that reach one of `tops`. It gives up rather than list more than `limit`
// members.
fn Search.below(self, tops: [Id], limit: Int) -> List<Id>? {
  claim if result is some(ids) {
    every id: Id {
      if @tables.reaches(id, tops, @pivot) { ids.has(id) }
    }
  }

  var groups = Set.of(tops), found = List<Id>(), done = 0
  while done < groups.size {
    invariant 0 <= done <= groups.size and every top in tops { groups.has(top) }
    invariant every at in 0..done { @tables.has_listed(groups.key_at(at), found, groups, @pivot) }

    group = groups.key_at(done)
    if found.size + @tables.dependencies.member_count(group) > limit { return none }
    members = @tables.dependencies.members(group)
    for listed, member in members {
      invariant done < groups.size and groups.key_at(done) == group
      invariant every top in tops { groups.has(top) }
      invariant every at in 0..done { @tables.has_listed(groups.key_at(at), found, groups, @pivot) }
      invariant every id in members[..listed] { @tables.has_found(id, found, groups, @pivot) }

      found.push(member)
      if member != @pivot and @tables.subtotaled(member) is some(summed) { groups.add(summed) }
    }

    done += 1
  }

  prove every group in groups { @tables.has_listed(group, found, groups, @pivot) }
  prove every group in tops {
    every route: List<Id> {
      if @tables.is_route(route, group) and avoids(route, @pivot) { found.has(route[0]) }
    }
  } by {
    a_descent_follows_each_route(@tables, found, groups, @pivot, route, group)
  }

  found
}

fn Search.all_below(self, tops: [Id]) -> List<Id> {
  @below(tops, Int.max_value()) else panic("no list is that long")
}

// Returns the group that an entry is a subtotal of, if it's one.
fn Tables.subtotaled(self, id: Id) -> Id? { subtotaled(@entries[id], @dependencies.sums(id)) }

// The parser leaves no trace of parentheses around a whole formula.
fn subtotaled(entry: Entry?, sums: [Id]) -> Id? {
  group = try sums.first()
  if entry?.definition is some(:quantity(quantity)) and quantity.formula is :sum(_) {
    group
  } else {
    none
  }
}
