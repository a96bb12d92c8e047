// Visits some entries in graph order, along with the users of any whose result changed.
part of dependencies

type Waiting { level: Size, id: Id }

fn is_lower(a: Waiting, b: Waiting) -> Bool { a.level < b.level }

// `turn` has the rest of the level that's being visited, with the next one last, and `later` has
// the higher levels. No entry is added twice, and nor are the summers of a group.
pub type Sweep {
  level: Int = -1,
  turn: List<Id> = [],
  later: Heap<Waiting>,
  seen: Set<Id>,
  seen_groups: Set<Id>,
}

pub spec fn Sweep.is_waiting(self, id: Int) -> Bool {
  (any other in @turn { other == id }) or any other in @later.items() { other.id == id }
}

// Each entry that was added is still waiting in its right place, or its level has had its turn.
spec fn Sweep.fits_levels(self, levels: Levels) -> Bool {
  is_heap(@later.items(), is_lower)
    and (every next in @later.items() { levels.rank(next.id) == next.level > @level })
    and (every id in @turn { levels.rank(id) == @level >= 0 })
    and every id in @seen { @is_waiting(id) or 0 <= levels.rank(id) <= @level }
}

pub spec fn Sweep.fits(self, dependencies: Dependencies) -> Bool {
  @fits_levels(dependencies.levels) and @has_seen_summers(dependencies.nodes)
}

spec fn Sweep.has_seen_summers(self, nodes: [Node]) -> Bool {
  every id, node in nodes {
    every group in node.links.sums { @seen.has(id) or not @seen_groups.has(group) }
  }
}

pub spec fn Sweep.is_at(self, dependencies: Dependencies, id: Id) -> Bool {
  dependencies.level(id) == @level >= 0
}

pub fn Sweep.new(edit dependencies: Dependencies, starts: [Id]) -> Sweep {
  claim result.fits(dependencies) and dependencies.is_like(old dependencies)
  claim every id in starts { result.is_waiting(id) }

  var sweep = Sweep { later: Heap(), seen: Set(), seen_groups: Set() }
  for id in starts { sweep.add(dependencies.nodes, edit dependencies.levels, id) }

  sweep
}

pub fn Sweep.next(edit self, dependencies: Dependencies) -> Id? {
  proved require @fits(dependencies)
  claim @fits(dependencies)

  // It skips no entry, and gives none while one at a lower level is waiting.
  claim every id: Id {
    if (old self).is_waiting(id) { @is_waiting(id) or result == id }
  }

  claim if result is none {
    every id: Id { not @is_waiting(id) }
  }

  claim if result is some(id) {
    @is_at(dependencies, id) and every other: Id {
      if @is_waiting(other) { dependencies.level(other) >= dependencies.level(id) }
    }
  }

  if @turn.is_empty() { @begin_level(dependencies) }
  @turn.pop()
}

// Adds all that name the entry that `next` has just given. Their levels are above its own, so
// nothing joins a level once its turn has come.
pub fn Sweep.add_users(edit self, edit dependencies: Dependencies, id: Id) {
  proved require @fits(dependencies), @is_at(dependencies, id)
  claim @fits(dependencies) and dependencies.is_like(old dependencies)
  claim every other: Id {
    if (old self).is_waiting(other) or dependencies.names(other, id) { @is_waiting(other) }
  }

  @add_all(dependencies.nodes, edit dependencies.levels, dependencies.nodes[id].users, id)
  groups = dependencies.nodes[id].links.groups
  for done, group in groups {
    invariant @fits(dependencies)
      and @is_at(dependencies, id)
      and dependencies.is_like(old dependencies)
    invariant dependencies.levels.are_right(dependencies.nodes)
      and not dependencies.levels.items.has(:being_found)
    invariant every other: Id {
      if (old self).is_waiting(other) or dependencies.inputs_of(other).has(id) {
        @is_waiting(other)
      }
    }

    invariant every other in groups[..done] { @seen_groups.has(other) }

    if @seen_groups.add(group) {
      @add_all(dependencies.nodes, edit dependencies.levels, dependencies.nodes[group].summers, id)
    }
  }

  prove every other: Id {
    if dependencies.names(other, id) { @is_waiting(other) }
  } by {
    if dependencies.level(other) >= 0 {
      named_is_lower(dependencies.nodes, dependencies.levels, other, id)
    }
  }
}

fn Sweep.add_all(edit self, nodes: [Node], edit levels: Levels, users: Set<Id>, named: Id) {
  proved require levels.are_right(nodes), not levels.items.has(:being_found), @fits_levels(levels)
  proved require levels.rank(named) == @level >= 0,
    every user in users { names(nodes, user, named) }
  claim levels.are_right(nodes) and not levels.items.has(:being_found)
  claim levels.keeps_known(old levels) and @fits_levels(levels) and @extends(old self)
  claim every user in users { @is_waiting(user) and @seen.has(user) }

  for user in users {
    invariant levels.keeps_known(old levels) and @fits_levels(levels) and @extends(old self)
    invariant every other in users {
      _rest.has(other) or (@is_waiting(other) and @seen.has(other))
    }

    @add(nodes, edit levels, user)
  }
}

// Whether the only change is that more entries have been added.
spec fn Sweep.extends(self, before: Sweep) -> Bool {
  @level == before.level
    and identical(@seen_groups, before.seen_groups)
    and (every id in before.seen { @seen.has(id) })
    and every id: Id {
      if before.is_waiting(id) { @is_waiting(id) }
    }
}

fn Sweep.add(edit self, nodes: [Node], edit levels: Levels, id: Id) {
  proved require levels.are_right(nodes), not levels.items.has(:being_found), @fits_levels(levels)
  proved require @level == -1
    or any named: Id { names(nodes, id, named) and levels.rank(named) == @level }
  claim levels.are_right(nodes) and not levels.items.has(:being_found)
  claim levels.keeps_known(old levels) and @fits_levels(levels) and @extends(old self)
  claim @is_waiting(id) and @seen.has(id)

  if not @seen.add(id) { return }
  level = levels.find_without_cycles(nodes, id)
  prove every named: Id {
    if names(nodes, id, named) { levels.rank(named) < level }
  } by {
    named_is_lower(nodes, levels, id, named)
  }

  prove every other: Id {
    (old levels).rank(other) < 0 or levels.rank(other) == (old levels).rank(other)
  }

  prove level > @level
  @later.push(Waiting { level, id }, is_lower)
}

fn Sweep.begin_level(edit self, dependencies: Dependencies) {
  proved require @fits(dependencies), @turn.is_empty()
  claim @fits(dependencies) and (@turn.size > 0 or @later.items().size == 0)
  claim every id: Id {
    if (old self).is_waiting(id) { @is_waiting(id) }
  }

  @level = (@later.peek() else return).level
  while @later.peek()?.level == @level and @later.pop(is_lower) is some(next) {
    invariant is_heap(@later.items(), is_lower)
    invariant every other in @later.items() {
      dependencies.level(other.id) == other.level >= @level
    }

    invariant every id in @turn { dependencies.level(id) == @level }
    invariant @turn.size > 0 or @later.items() == old @later.items()
    invariant every id: Id {
      if (old self).is_waiting(id) { @is_waiting(id) }
    }

    @turn.push(next.id)
  }

  @turn.sort_by(id => dependencies.nodes[id].name[..])
  @turn.reverse()
}
