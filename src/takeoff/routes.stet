// Step 13, which refuses a quantity that reaches one group by two routes (R15). There was none
// before the change, so the search starts from the entries whose part in a route is new.
part of takeoff

// Step 13. `replaced` has what each edited entry was before the change.
fn Tables.check_routes(self, replaced: [Patch]) {
  proved require @has_no_cycle()
  claim if succeeds {
    every patch in replaced { @is_settled(patch) }
  }

  var offenders = Set<Id>()
  for done, patch in replaced {
    invariant offenders.size > 0 or every other in replaced[..done] { @is_settled(other) }

    if @is_rerouted(patch) { offenders.extend(@counted_twice_by(patch.id)) }
  }

  if offenders.keys().min_by(id => @dependencies.name(id)) is some(id) {
    fail @refusal(:counted_twice, id)
  }
}

// Remeasuring a room changes no route, and nor can an entry that's in no group be on one.
fn Tables.is_rerouted(self, before: Patch) -> Bool {
  groups = @dependencies.groups(before.id)
  not groups.is_empty()
    and (groups != before.links.groups
      or @subtotaled(before.id) != subtotaled(before.entry, before.links.sums))
}

// Returns the quantities with two routes to a group that part at this entry, or of which just one
// goes through it.
fn Tables.counted_twice_by(self, id: Id) -> List<Id> {
  proved require @has_no_cycle()
  claim if result.is_empty() { @is_cleared(id) }

  summed: List<Id> = if @subtotaled(id) is some(group) { [group] } else { [] }
  if @forks(id) {
    climb = @climb([id], id)
    if climb.has_second_route { return @all_below(summed, id) + [id] }
    proof a_clean_climb_parts_no_routes(self, climb, id)
  }

  proof one_way_on_parts_no_routes(self, id)
  if summed.all(group => @dependencies.member_count(group) == 0) {
    proof nothing_below_clears(self, id)
    return []
  }

  climb = @climb([id], id)
  offenders = @below_both(summed, climb.reached_by.keys(), id)
  proof if offenders.is_empty() { no_way_round_clears(self, climb, id, summed[0]) }
  offenders
}

// Whether there's more than one way on from an entry. If there's only one, any second route belongs
// to the next subtotal too, and is found from there.
fn Tables.forks(self, id: Id) -> Bool {
  claim result or @has_one_way_on(id)

  [group] = @dependencies.groups(id) else return true
  var subtotals = List<Id>()
  @add_subtotals(group, edit subtotals)
  subtotals.size > 1
}

// Returns the quantities that reach one of `left` and one of `right`, and not through `skipped`.
// Either side may have most of the takeoff below it, so this starts from the one that has less.
fn Tables.below_both(self, left: [Id], right: [Id], skipped: Id) -> List<Id> {
  claim every id: Id {
    if @reaches(id, left, skipped) and @reaches(id, right, skipped) { result.has(id) }
  }

  var limit = 1
  loop {
    if @below(left, skipped, limit) is some(ids) { return @also_below(ids, right, skipped) }
    if @below(right, skipped, limit) is some(ids) { return @also_below(ids, left, skipped) }
    limit *= 2
  }
}

// Returns those of `ids` that reach one of `groups`. It looks below those only if some do.
fn Tables.also_below(self, ids: [Id], groups: [Id], skipped: Id) -> List<Id> {
  claim every id in ids {
    if @reaches(id, groups, skipped) { result.has(id) }
  }

  climb = @climb(ids, skipped)
  if not groups.any(group => climb.reached_by.has(group)) {
    prove every id in ids { not @reaches(id, groups, skipped) } by {
      a_climb_misses_no_group(self, climb, ids, skipped, id, groups)
    }

    return []
  }

  others = Set.of(@all_below(groups, skipped))
  ids.filter(id => others.has(id))
}

// `reached_by` has each group that was reached, and the member that it was first reached by.
// `has_second_route` is whether any was reached again.
type Climb { reached_by: Map<Id, Id>, has_second_route: Bool }

// Finds the groups that these quantities reach, and not through `skipped`.
fn Tables.climb(self, starts: [Id], skipped: Id) -> Climb {
  claim @is_whole_climb(result, starts, skipped)

  var reached_by = Map<Id, Id>(), has_second_route = false, waiting = copy starts
  while waiting.pop() is some(member) {
    invariant every id: Id {
      if @is_on_climb(id, reached_by, starts, skipped) {
        waiting.has(id)
          or has_climbed(@dependencies.links_of(id).groups, id, reached_by, has_second_route)
      }
    }

    groups = @dependencies.groups(member)
    for done, group in groups {
      invariant has_climbed(groups[..done], member, reached_by, has_second_route)
      invariant every id: Id {
        if id != member and @is_on_climb(id, reached_by, starts, skipped) {
          waiting.has(id)
            or has_climbed(@dependencies.links_of(id).groups, id, reached_by, has_second_route)
        }
      }

      if reached_by.has(group) {
        has_second_route = true
      } else {
        reached_by[group] = member
        @add_subtotals(group, edit waiting, skipped)
      }
    }
  }

  Climb { reached_by, has_second_route }
}

// Adds those of a group's subtotals that lead on to other groups.
fn Tables.add_subtotals(self, group: Id, edit ids: List<Id>, skipped: Id? = none) {
  claim every id in old ids { ids.has(id) }
  claim every id: Id {
    if id != skipped and @leads_on(id, group) { ids.has(id) }
  }

  summers = @dependencies.summers(group)
  for id in summers {
    invariant every other in old ids { ids.has(other) }
    invariant every other: Id {
      if other != skipped and @leads_on(other, group) { ids.has(other) or _rest.has(other) }
    }

    if id != skipped and not @dependencies.groups(id).is_empty() and @subtotaled(id) == group {
      ids.push(id)
    }
  }
}

// Returns the quantities that reach one of `tops`, and not through `skipped`. It gives up rather
// than list more than `limit` members.
fn Tables.below(self, tops: [Id], skipped: Id, limit: Int) -> List<Id>? {
  claim if result is some(ids) {
    every id: Id {
      if @reaches(id, tops, skipped) { ids.has(id) }
    }
  }

  var groups = Set.of(tops), found = List<Id>(), done = 0
  while done < groups.size {
    invariant 0 <= done <= groups.size and every top in tops { groups.has(top) }
    invariant every at in 0..done { @has_listed(groups.key_at(at), found, groups, skipped) }

    group = groups.key_at(done)
    if found.size + @dependencies.member_count(group) > limit { return none }
    members = @dependencies.members(group)
    for listed, member in members {
      invariant done < groups.size and groups.key_at(done) == group
      invariant every top in tops { groups.has(top) }
      invariant every at in 0..done { @has_listed(groups.key_at(at), found, groups, skipped) }
      invariant every id in members[..listed] { @has_found(id, found, groups, skipped) }

      found.push(member)
      if member != skipped and @subtotaled(member) is some(summed) { groups.add(summed) }
    }

    done += 1
  }

  prove every group in groups { @has_listed(group, found, groups, skipped) }
  prove every group in tops {
    every route: List<Id> {
      if @is_route(route, group) and avoids(route, skipped) { found.has(route[0]) }
    }
  } by {
    a_descent_follows_each_route(self, found, groups, skipped, route, group)
  }

  found
}

fn Tables.all_below(self, tops: [Id], skipped: Id) -> List<Id> {
  @below(tops, skipped, Int.max_value()) else panic("no list is that long")
}

// Returns the group that an entry is a subtotal of, if it's one.
fn Tables.subtotaled(self, id: Id) -> Id? { subtotaled(@entries[id], @dependencies.sums(id)) }

// The parser leaves no trace of parentheses around a whole formula.
fn subtotaled(entry: Entry?, sums: [Id]) -> Id? {
  group = try sums.first()
  if entry?.definition is some(:quantity(quantity)) and quantity.formula is :sum(_) {
    group
  } else {
    none
  }
}
