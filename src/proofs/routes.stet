// Why the search of step 13 misses no quantity that reaches a group twice.
part of takeoff

// Whether a route doesn't go through the pivot. It may start there.
spec fn avoids(route: [Id], pivot: Id) -> Bool {
  every i in 1..route.size { route[i] != pivot }
}

spec fn Tables.reaches(self, id: Id, groups: [Id], pivot: Id) -> Bool {
  opaque

  any group in groups {
    any route: List<Id> {
      @is_route(route, group) and route[0] == id and avoids(route, pivot)
    }
  }
}

// Whether two routes to one group never part at this entry, and go through it both or neither.
spec fn Tables.is_cleared(self, id: Id) -> Bool {
  opaque

  every group: Id {
    every route: List<Id> {
      every other: List<Id> {
        if @are_two_routes(route, other, group) and route.has(id) {
          other.has(id) and (route[0] != id or begin_alike(route, other))
        }
      }
    }
  }
}

spec fn begin_alike(route: [Id], other: [Id]) -> Bool {
  route.size > 1 and other.size > 1 and route[1] == other[1]
}

// Whether any route that has this entry could have had it before.
spec fn Tables.has_old_part(self, id: Id, before: Tables) -> Bool {
  @keeps_part(id, before.entry(id), before.dependencies.links_of(id))
}

spec fn Tables.keeps_part(self, id: Id, entry: Entry?, links: Links) -> Bool {
  groups = @dependencies.links_of(id).groups
  groups.is_empty() or (groups == links.groups and @subtotal_of(id) == whole_sum(entry, links))
}

spec fn Tables.is_settled(self, before: Patch) -> Bool {
  @keeps_part(before.id, before.entry, before.links) or @is_cleared(before.id)
}

// Whether a climb has to take in this entry's groups.
spec fn Tables.is_on_climb(self, id: Id, reached_by: Map<Id, Id>, starts: [Id], pivot: Id) -> Bool {
  starts.has(id) or (id != pivot and @subtotal_of(id) is some(group) and reached_by.has(group))
}

spec fn has_climbed(
  groups: [Id],
  member: Id,
  reached_by: Map<Id, Id>,
  has_second_route: Bool,
) -> Bool {
  every group in groups {
    reached_by.has(group) and (has_second_route or reached_by.get(group) == member)
  }
}

spec fn Tables.is_whole_climb(self, climb: Climb, starts: [Id], pivot: Id) -> Bool {
  every id: Id {
    if @is_on_climb(id, climb.reached_by, starts, pivot) {
      has_climbed(@dependencies.links_of(id).groups, id, climb.reached_by, climb.has_second_route)
    }
  }
}

// Whether `found` has each member of a group, and `groups` has any that they're subtotals of.
spec fn Tables.has_listed(self, group: Id, found: [Id], groups: Set<Id>, pivot: Id) -> Bool {
  every id: Id {
    if @dependencies.is_member(id, group) { @has_found(id, found, groups, pivot) }
  }
}

spec fn Tables.has_found(self, id: Id, found: [Id], groups: Set<Id>, pivot: Id) -> Bool {
  found.has(id) and if id != pivot and @subtotal_of(id) is some(summed) { groups.has(summed) }
}

// A subtotal names each entry that feeds it, so a route that came back to one would be a cycle.
proof fn nothing_feeds_back(tables: Tables, route: List<Id>, group: Id, first: Int, last: Int) {
  require tables.has_no_cycle(), tables.is_route(route, group), 0 <= first <= last < route.size
  require last - first + 1 < route.size  // So the cycle is no longer than a list can be.
  claim not tables.feeds(route[last], route[first])

  if tables.feeds(route[last], route[first]) {
    path = [route[first]] + route[first..last + 1].reversed()
    prove every i in 1..path.size { tables.feeds(path[i], path[i - 1]) }
    prove every i in 1..path.size { tables.dependencies.names(path[i - 1], path[i]) }
    prove tables.dependencies.is_cycle(path)
  }
}

proof fn routes_have_no_repeats(tables: Tables, route: List<Id>, group: Id) {
  require tables.has_no_cycle(), tables.is_route(route, group)
  claim every j in 0..route.size {
    every i in 0..j { route[i] != route[j] }
  } by {
    nothing_feeds_back(tables, route, group, i, j - 1)
  }
}

proof fn a_climb_follows_each_route(
  tables: Tables,
  climb: Climb,
  starts: [Id],
  pivot: Id,
  route: List<Id>,
  group: Id,
) {
  require tables.is_whole_climb(climb, starts, pivot)
  require tables.is_route(route, group), starts.has(route[0]), avoids(route, pivot)
  decreases route.size
  claim has_climbed([group], route[route.size - 1], climb.reached_by, climb.has_second_route)

  last = route.size - 1
  if last > 0 and tables.subtotal_of(route[last]) is some(summed) {
    a_climb_follows_each_route(tables, climb, starts, pivot, route[..last], summed)
  }
}

proof fn a_climb_misses_no_group(
  tables: Tables,
  climb: Climb,
  starts: [Id],
  pivot: Id,
  id: Id,
  groups: [Id],
) {
  require tables.is_whole_climb(climb, starts, pivot)
  claim if starts.has(id) and tables.reaches(id, groups, pivot) {
    any group in groups { climb.reached_by.has(group) }
  }

  prove every group: Id {
    every route: List<Id> {
      if tables.is_route(route, group) and starts.has(route[0]) and avoids(route, pivot) {
        climb.reached_by.has(group)
      }
    }
  } by {
    a_climb_follows_each_route(tables, climb, starts, pivot, route, group)
  }
}

proof fn a_climb_notices_two_routes(
  tables: Tables,
  climb: Climb,
  id: Id,
  route: List<Id>,
  other: List<Id>,
  group: Id,
) {
  require tables.has_no_cycle(), tables.is_whole_climb(climb, [id], id), not climb.has_second_route
  require tables.is_route(route, group),
    tables.is_route(other, group),
    route[0] == id,
    other[0] == id
  decreases route.size
  claim route == other

  routes_have_no_repeats(tables, route, group)
  routes_have_no_repeats(tables, other, group)
  a_climb_follows_each_route(tables, climb, [id], id, route, group)
  a_climb_follows_each_route(tables, climb, [id], id, other, group)
  (last, other_last) = (route.size - 1, other.size - 1)
  if last > 0 and other_last > 0 and tables.subtotal_of(route[last]) is some(summed) {
    a_climb_notices_two_routes(tables, climb, id, route[..last], other[..other_last], summed)
  }
}

proof fn a_descent_follows_each_route(
  tables: Tables,
  found: [Id],
  groups: Set<Id>,
  pivot: Id,
  route: List<Id>,
  group: Id,
) {
  require every each in groups { tables.has_listed(each, found, groups, pivot) }
  require tables.is_route(route, group), groups.has(group), avoids(route, pivot)
  decreases route.size
  claim found.has(route[0])

  last = route.size - 1
  if last > 0 and tables.subtotal_of(route[last]) is some(summed) {
    a_descent_follows_each_route(tables, found, groups, pivot, route[..last], summed)
  }
}

// Whether any two routes from this entry to one group begin alike.
spec fn Tables.parts_no_routes(self, id: Id) -> Bool {
  opaque

  every group: Id {
    every route: List<Id> {
      every other: List<Id> {
        if @are_two_routes(route, other, group) and route[0] == id { begin_alike(route, other) }
      }
    }
  }
}

spec fn Tables.leads_on(self, subtotal: Id, group: Id) -> Bool {
  @subtotal_of(subtotal) == group and not @dependencies.links_of(subtotal).groups.is_empty()
}

spec fn Tables.has_one_way_on(self, id: Id) -> Bool {
  @dependencies.links_of(id).groups is [group] and every first: Id {
    every second: Id {
      if @leads_on(first, group) and @leads_on(second, group) { first == second }
    }
  }
}

proof fn a_second_step_leads_on(tables: Tables, route: List<Id>, group: Id, own: Id) {
  require tables.has_no_cycle(), tables.is_route(route, group)
  require tables.dependencies.links_of(route[0]).groups == [own]
  claim if route.size > 1 { group != own and tables.leads_on(route[1], own) } else { group == own }

  if route.size > 1 { nothing_feeds_back(tables, route, group, 1, route.size - 1) }
}

proof fn one_way_on_parts_no_routes(tables: Tables, id: Id) {
  require tables.has_no_cycle()
  claim if tables.has_one_way_on(id) { tables.parts_no_routes(id) }

  if tables.has_one_way_on(id) and tables.dependencies.links_of(id).groups is [own] {
    prove every group: Id {
      every route: List<Id> {
        every other: List<Id> {
          if tables.are_two_routes(route, other, group) and route[0] == id {
            begin_alike(route, other)
          }
        }
      }
    } by {
      a_second_step_leads_on(tables, route, group, own)
      a_second_step_leads_on(tables, other, group, own)
    }
  }
}

proof fn a_clean_climb_parts_no_routes(tables: Tables, climb: Climb, id: Id) {
  require tables.has_no_cycle(), tables.is_whole_climb(climb, [id], id), not climb.has_second_route
  claim tables.parts_no_routes(id)

  prove every group: Id {
    every route: List<Id> {
      every other: List<Id> {
        not (tables.are_two_routes(route, other, group) and route[0] == id)
      }
    }
  } by {
    a_climb_notices_two_routes(tables, climb, id, route, other, group)
  }
}

// If one route goes through a subtotal and another doesn't, their quantity is below the group that
// it sums, and also gets round it to a group that's above it.
proof fn a_way_round_is_below_both(
  tables: Tables,
  climb: Climb,
  route: List<Id>,
  other: List<Id>,
  group: Id,
  at: Int,
) {
  require tables.has_no_cycle(), tables.are_two_routes(route, other, group), 0 < at < route.size
  require tables.is_whole_climb(climb, [route[at]], route[at]), not other.has(route[at])
  claim tables.subtotal_of(route[at]) is some(summed)
    and tables.reaches(route[0], [summed], route[at])
  claim tables.reaches(route[0], climb.reached_by.keys(), route[at])

  routes_have_no_repeats(tables, route, group)
  a_climb_follows_each_route(tables, climb, [route[at]], route[at], route[at..], group)
  prove avoids(route[..at], route[at]) and avoids(other, route[at])
}

proof fn no_way_round_clears(tables: Tables, climb: Climb, id: Id, summed: Id) {
  require tables.has_no_cycle(), tables.parts_no_routes(id), tables.subtotal_of(id) == summed
  require tables.is_whole_climb(climb, [id], id)
  require every start: Id {
    not (tables.reaches(start, [summed], id) and tables.reaches(start, climb.reached_by.keys(), id))
  }

  claim tables.is_cleared(id)

  prove every group: Id {
    every route: List<Id> {
      every other: List<Id> {
        if tables.are_two_routes(route, other, group) and route.has(id) { other.has(id) }
      }
    }
  } by {
    if tables.are_two_routes(route, other, group)
        and route.find(id) is some(at)
        and not other.has(id) {
      a_way_round_is_below_both(tables, climb, route, other, group, at)
      prove tables.reaches(route[0], [summed], id)
    }
  }
}

proof fn nothing_below_clears(tables: Tables, id: Id) {
  require tables.parts_no_routes(id), every member: Id { not tables.feeds(member, id) }
  claim tables.is_cleared(id)
}

// Two routes that share an entry can be cut down to two shorter ones. Two that can't be cut down
// have no entry that's cleared, so they were both there before.
proof fn no_new_pair(before: Tables, after: Tables, route: List<Id>, other: List<Id>, group: Id) {
  require before.counts_nothing_twice(), after.has_no_cycle()
  require every id: Id { after.has_old_part(id, before) or after.is_cleared(id) }
  decreases route.size
  claim not after.are_two_routes(route, other, group)

  if not after.are_two_routes(route, other, group) { return }
  routes_have_no_repeats(after, route, group)
  if route[1..].find_where(id => other.has(id)) is some(skip)
      and other.find(route[skip + 1]) is some(other_at) {
    at = skip + 1
    no_new_pair(before, after, route[at..], other[other_at..], group)
    if after.subtotal_of(route[at]) is some(summed) {
      no_new_pair(before, after, route[..at], other[..other_at], summed)
    }
  } else {
    prove after.are_two_routes(other, route, group) and not begin_alike(route, other)
    prove every id in route { not after.is_cleared(id) }
    prove every id in other { not after.is_cleared(id) }
    an_old_route(before, after, route, group)
    an_old_route(before, after, other, group)
  }
}

proof fn an_old_route(before: Tables, after: Tables, route: List<Id>, group: Id) {
  require after.is_route(route, group), every id in route { after.has_old_part(id, before) }
  claim before.is_route(route, group)
}

proof fn cleared_changes_count_nothing_twice(before: Tables, after: Tables) {
  require before.counts_nothing_twice(), after.has_no_cycle()
  require every id: Id { after.has_old_part(id, before) or after.is_cleared(id) }
  claim after.counts_nothing_twice()

  prove every group: Id {
    every route: List<Id> {
      every other: List<Id> { not after.are_two_routes(route, other, group) }
    }
  } by {
    no_new_pair(before, after, route, other, group)
  }
}

proof fn same_parts_count_nothing_twice(before: Tables, after: Tables) {
  require before.counts_nothing_twice(), after.has_no_cycle(), after.has_definitions_of(before)
  require every id: Id {
    after.dependencies.links_of(id) == before.dependencies.links_of(id)
  }

  claim after.counts_nothing_twice()

  cleared_changes_count_nothing_twice(before, after)
}
