// Finds the cycle that step 9 reports. An entry with a level is on no cycle, so finding levels
// settles most changes. Otherwise this works out which edited entries are on one, and searches for
// the shortest way from the least of them back to itself.
part of dependencies

// Whether each entry on a path names the next, and it ends where it began.
pub spec fn Dependencies.is_cycle(self, path: [Id]) -> Bool {
  path.size >= 2 and path[0] == path[path.size - 1] and @is_path(path)
}

spec fn Dependencies.is_path(self, path: [Id]) -> Bool {
  every i in 1..path.size { @names(path[i - 1], path[i]) }
}

// Returns the cycle that step 9 reports, if there is one. There was none before `edited` were
// relinked, so any cycle passes through one of them.
pub fn Dependencies.find_cycle(edit self, edited: [Id]) -> List<Id>? {
  claim @is_like(old self)
  claim if result is some(path) { @is_cycle(path) and edited.has(path[0]) }
  claim if result is none {
    every path: List<Id> {
      if @is_cycle(path) {
        every id in edited { not path.has(id) }
      }
    }
  }

  if @find_levels(edited) {
    prove every path: List<Id> {
      if @is_cycle(path) {
        every id in path { @level(id) < 0 }
      }
    } by {
      a_cycle_has_no_levels(self, path)
    }

    return none
  }

  // The suspects are numbered by their place in this set.
  suspects = graph.reachable(edited.map(id => Suspect.entry(id)), from => @suspects_after(from))
  among_suspects = graph.Graph.filled_by(suspects.size, (edges, at) => {
    for next in @suspects_after(suspects.key_at(at)) {
      edges.add(suspects.position(next) else panic("a suspect's inputs were reached"))
    }
  })

  cycles = among_suspects.cycles()
  on_cycles =
    edited.filter(id => suspects.position(:entry(id)) is some(at) and cycles[at] is not none)
  start = on_cycles.min_by(id => @name(id)) else panic("a cycle passes through an edited entry")
  @shortest_cycle(start)
}

// Returns whether each of these entries has a level.
fn Dependencies.find_levels(edit self, ids: [Id]) -> Bool {
  claim @is_like(old self)
    and if result {
      every id in ids { @level(id) >= 0 }
    }

  for id in ids {
    if @levels.find(@nodes, id) is none { return false }
  }

  true
}

// Only an entry with no known level can be on a cycle. All the sums of a group lead to its members
// through one suspect, so that they're listed once.
type Suspect = entry(Id) | members_of(Id)

// Whether an entry names each of those that a suspect stands for.
spec fn Dependencies.names_suspect(self, id: Id, suspect: Suspect) -> Bool {
  match suspect {
    :entry(other) => @names(id, other)
    :members_of(group) => @links_of(id).sums.has(group)
  }
}

// The one step that both searches take.
fn Dependencies.suspects_after(self, suspect: Suspect) -> List<Suspect> {
  claim every next in result {
    match suspect {
      :entry(id) => @names_suspect(id, next)
      :members_of(group) => next is :entry(member) and @is_member(member, group)
    }
  }

  var suspects = List<Suspect>()
  match suspect {
    :entry(id) => {
      for input in @inputs(id) {
        if @levels.items[input] is :forgotten { suspects.push(:entry(input)) }
      }

      for group in @sums(id) { suspects.push(:members_of(group)) }
    }
    :members_of(group) => if @levels.rankings.get(group) is some(members) {
      for member in members.all_unknown() { suspects.push(:entry(member)) }
    }
  }

  suspects
}

// Steps on from an entry until it's at entries again, since a cycle goes straight from a sum to a
// member. It leaves out the members of groups that were listed before.
fn Dependencies.entries_after(self, id: Id, edit listed_groups: Set<Id>) -> List<Id> {
  claim every other in result { @names(id, other) }

  var entries = List<Id>(), waiting = @suspects_after(:entry(id))
  while waiting.pop() is some(suspect) {
    invariant every other in entries { @names(id, other) }
    invariant every other in waiting { @names_suspect(id, other) }

    match suspect {
      :entry(other) => entries.push(other)
      :members_of(group) => if listed_groups.add(group) { waiting.append(@suspects_after(suspect)) }
    }
  }

  entries
}

fn Dependencies.is_named_by(self, id: Id, user: Id) -> Bool {
  claim if result { @names(user, id) }

  @inputs(user).has(id) or @sums(user).any(group => @levels.rank_in(group, id) is not none)
}

// A breadth-first search that tries inputs by name reaches each entry by its least shortest path.
fn Dependencies.shortest_cycle(self, start: Id) -> List<Id> {
  claim @is_cycle(result) and result[0] == start

  var named_by = Map.of_pairs([(start, start)]), done = 0, listed_groups = Set<Id>()
  while not @is_named_by(start, named_by.key_at(done)) {
    invariant every input, user in named_by { input == start or @names(user, input) }

    id = named_by.key_at(done)
    for input in @entries_after(id, edit listed_groups).sorted_by(other => @name(other)) {
      _ = named_by.get_or_insert(input, id)
    }

    done += 1
  }

  var path: List<Id> = [start], id = named_by.key_at(done)
  while id != start {
    invariant path.size > 0 and path[0] == start and @names(id, path[path.size - 1])
    invariant every i in 1..path.size { @names(path[i], path[i - 1]) }

    path.push(id)
    id = named_by[id]
  }

  path.push(start)
  path.reversed()
}
