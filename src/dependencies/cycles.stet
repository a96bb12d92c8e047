// Finds the cycle that step 9 reports. An entry with a level is on no cycle, so finding levels
// settles most changes. Otherwise this works out which edited entries are on one, and searches for
// the shortest way from the least of them back to itself.
part of dependencies

// Whether each entry on a path names the next, and it ends where it began.
pub spec fn Dependencies.is_cycle(self, path: [Id]) -> Bool {
  path.size >= 2 and path[0] == path[path.size - 1] and @is_path(path)
}

spec fn Dependencies.is_path(self, path: [Id]) -> Bool {
  every i in 1..path.size { @names(path[i - 1], path[i]) }
}

// Returns the cycle that step 9 reports, if there is one. There was none before `edited` were
// relinked, so any cycle passes through one of them.
pub fn Dependencies.find_cycle(edit self, edited: [Id]) -> List<Id>? {
  claim @is_like(old self)
  claim if result is some(path) { @is_cycle(path) and edited.has(path[0]) }
  claim if result is none {
    every path: List<Id> {
      if @is_cycle(path) {
        every id in edited { not path.has(id) }
      }
    }
  }

  if @find_levels(edited) {
    prove every path: List<Id> {
      if @is_cycle(path) {
        every id in path { @level(id) < 0 }
      }
    } by {
      a_cycle_has_no_levels(self, path)
    }

    return none
  }

  // Only entries with no known level can be on a cycle. They're numbered by their place in this
  // set.
  suspects = graph.reachable(edited.map(id => Suspect.entry(id)), from => @suspects_after(from))
  among_suspects = graph.Graph.filled_by(suspects.size, (edges, at) => {
    for next in @suspects_after(suspects.key_at(at)) {
      edges.add(suspects.position(next) else panic("a suspect's inputs were reached"))
    }
  })

  cycles = among_suspects.cycles()
  on_cycles =
    edited.filter(id => suspects.position(:entry(id)) is some(at) and cycles[at] is not none)
  start = on_cycles.min_by(id => @name(id)) else panic("a cycle passes through an edited entry")
  @shortest_cycle(start)
}

// Returns whether each of these entries has a level.
fn Dependencies.find_levels(edit self, ids: [Id]) -> Bool {
  claim @is_like(old self)
    and if result {
      every id in ids { @level(id) >= 0 }
    }

  for id in ids {
    if @levels.find(@nodes, id) is none { return false }
  }

  true
}

// All the sums of a group lead to its members through one suspect, so that they're listed once.
type Suspect = entry(Id) | members_of(Id)

fn Dependencies.suspects_after(self, suspect: Suspect) -> List<Suspect> {
  match suspect {
    :entry(id) => @suspect_inputs(id).map(input => Suspect.entry(input))
      + @sums(id).map(group => Suspect.members_of(group))
    :members_of(group) => @suspect_members(group).map(member => Suspect.entry(member))
  }
}

fn Dependencies.suspect_inputs(self, id: Id) -> List<Id> {
  @inputs(id).filter(input => @levels.items[input] is :forgotten)
}

fn Dependencies.suspect_members(self, group: Id) -> List<Id> {
  claim every id in result { @is_member(id, group) }

  (@levels.rankings.get(group) else return []).all_unknown()
}

// Returns the suspects that an entry names, but not the members of groups that were listed before.
fn Dependencies.new_suspects(self, id: Id, edit listed_groups: Set<Id>) -> List<Id> {
  claim every other in result { @names(id, other) }

  var named = @suspect_inputs(id)
  for group in @sums(id) {
    if listed_groups.add(group) { named.append(@suspect_members(group)) }
  }

  named
}

fn Dependencies.is_named_by(self, id: Id, user: Id) -> Bool {
  claim if result { @names(user, id) }

  @inputs(user).has(id) or @sums(user).any(group => @levels.rank_in(group, id) is not none)
}

// A breadth-first search that tries inputs by name reaches each entry by its least shortest path.
fn Dependencies.shortest_cycle(self, start: Id) -> List<Id> {
  claim @is_cycle(result) and result[0] == start

  var named_by = Map.of_pairs([(start, start)]), done = 0, listed_groups = Set<Id>()
  while not @is_named_by(start, named_by.key_at(done)) {
    invariant every input, user in named_by { input == start or @names(user, input) }

    id = named_by.key_at(done)
    for input in @new_suspects(id, edit listed_groups).sorted_by(other => @name(other)) {
      _ = named_by.get_or_insert(input, id)
    }

    done += 1
  }

  var path: List<Id> = [start], id = named_by.key_at(done)
  while id != start {
    invariant path.size > 0 and path[0] == start and @names(id, path[path.size - 1])
    invariant every i in 1..path.size { @names(path[i], path[i - 1]) }

    path.push(id)
    id = named_by[id]
  }

  path.push(start)
  path.reversed()
}
