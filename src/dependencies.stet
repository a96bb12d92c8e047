// Which entries name which, and the graph order that follows (R10). Nothing here recurses, since
// a chain may be 100,000 entries long.
part dependencies/sweep

import graph

// The id of a removed name is given to a later one.
pub type Id = Size

// `inputs` are the entries that this one names, and `users` are those that name it.
type Node { name: Text, inputs: List<Id> = [], users: Set<Id> = Set() }

// One edit can shift the level of every entry after it without changing any result. So levels are
// forgotten then, and found again only when they're needed.
type Level = known(Size) | forgotten | being_found

pub type Dependencies {
  ids: Map<Text, Id>,
  nodes: List<Node> = [],
  levels: List<Level> = [],
  free_ids: List<Id> = [],
}
  claim are_linked(@nodes)
  claim are_levels_right(@nodes, @levels) and not @levels.has(:being_found)
  // No two names share an id, and an id that isn't in use has no links.
  claim every name, id in @ids { id < @nodes.size and @nodes[id].name == name }
  claim every id, node in @nodes {
    @ids.get(node.name) == id or (node.inputs.is_empty() and node.users.is_empty())
  }
  claim every i, id in @free_ids {
    id < @nodes.size and @ids.get(@nodes[id].name) != id and every j in 0..i { @free_ids[j] != id }
  }

// Each link is recorded at both of its ends.
spec fn are_linked(nodes: [Node]) -> Bool {
  every id, node in nodes {
    (every input in node.inputs { input < nodes.size and nodes[input].users.has(id) })
      and every user in node.users { user < nodes.size and nodes[user].inputs.has(id) }
  }
}

// A known level is always right, and its inputs' levels are known too.
spec fn are_levels_right(nodes: [Node], levels: [Level]) -> Bool {
  levels.size == nodes.size and every id, node in nodes {
    if levels[id] is :known(level) { is_level_of(node.inputs, levels, level) }
  }
}

// R10: a level is above that of each input, and is 0 or just above one of them.
spec fn is_level_of(inputs: [Id], levels: [Level], level: Int) -> Bool {
  (every input in inputs { 0 <= level_in(levels, input) < level })
    and (level == 0 or any input in inputs { level_in(levels, input) == level - 1 })
}

// This is -1 if the level isn't known.
spec fn level_in(levels: [Level], id: Int) -> Int {
  if levels.get(id) is some(:known(level)) { level } else { -1 }
}

spec fn keeps_known(before: [Level], after: [Level]) -> Bool {
  before.size == after.size and every id, level in before {
    if level is :known(_) { after[id] == level }
  }
}

// Whether the two differ only in which levels are known.
pub spec fn Dependencies.is_like(self, other: Dependencies) -> Bool {
  identical(@ids, other.ids) and identical(@nodes, other.nodes) and @free_ids == other.free_ids
}

pub spec fn Dependencies.id_count(self) -> Int { @nodes.size }

pub spec fn Dependencies.inputs_of(self, id: Int) -> [Id] {
  if 0 <= id < @nodes.size { @nodes[id].inputs } else { [] }
}

// This is none for an id that isn't in use.
pub spec fn Dependencies.name_of(self, id: Id) -> Text? {
  if id < @nodes.size and @ids.get(@nodes[id].name) == id { @nodes[id].name } else { none }
}

pub spec fn Dependencies.level(self, id: Int) -> Int { level_in(@levels, id) }

pub fn Dependencies.new() -> Dependencies { Dependencies { ids: Map() } }

pub fn Dependencies.count(self) -> Size { @ids.size }

pub fn Dependencies.find(self, name: Str) -> Id? {
  from self
  claim every id: Id {
    (result == id) == (@name_of(id) is some(other) and other == name)
  }

  @ids.get(name)
}

pub fn Dependencies.name(self, id: Id) -> Str { @nodes[id].name }

pub fn Dependencies.inputs(self, id: Id) -> [Id] { @nodes[id].inputs }

pub fn Dependencies.users(self, id: Id) -> read Set<Id> { @nodes[id].users }

// Adds a new name, with no inputs.
pub fn Dependencies.add(edit self, name: Str) -> Id {
  proved require @find(name) is none
  claim (old self).name_of(result) is none and @name_of(result) is some(added) and added == name
  claim every id: Id { id == result or @name_of(id) == (old self).name_of(id) }
  claim every id: Id { @inputs_of(id) == (old self).inputs_of(id) }
  claim result <= (old self).id_count() and @id_count() == max((old self).id_count(), result + 1)

  id = @free_ids.pop() else @nodes.size
  if id < @nodes.size {
    @nodes[id] = Node { name }
    @levels[id] = :known(0)
  } else {
    @nodes.push(Node { name })
    @levels.push(:known(0))
  }

  @ids[name] = id
  id
}

pub fn Dependencies.remove(edit self, id: Id) {
  proved require @name_of(id) is not none
  require @inputs(id).is_empty(), @users(id).is_empty()
  claim every other: Id {
    @name_of(other) == if other == id { none } else { (old self).name_of(other) }
  }

  claim every other: Id { @inputs_of(other) == (old self).inputs_of(other) }
  claim @id_count() == (old self).id_count()

  @ids.swap_remove(@nodes[id].name)
  @free_ids.push(id)
}

// Replaces an entry's inputs, and returns those that it had. This may make a cycle.
pub fn Dependencies.relink(edit self, id: Id, take inputs: List<Id>) -> List<Id> {
  proved require @name_of(id) is not none, every input in inputs { @name_of(input) is not none }
  claim result == (old self).inputs_of(id) and @inputs_of(id) == inputs
  claim every other: Id {
    other == id or @inputs_of(other) == (old self).inputs_of(other)
  }

  claim every other: Id { @name_of(other) == (old self).name_of(other) }
  claim @id_count() == (old self).id_count()

  if inputs == @nodes[id].inputs { return inputs }
  if level_above(inputs, @levels) != @levels[id] { forget_levels_from(@nodes, edit @levels, id) }

  move_links(edit @nodes, id, inputs)
}

fn move_links(edit nodes: [Node], id: Id, take inputs: List<Id>) -> List<Id> {
  proved require are_linked(nodes), id < nodes.size, every input in inputs { input < nodes.size }
  claim are_linked(nodes) and result == (old nodes)[id].inputs
  claim every at, node in nodes {
    node.name == (old nodes)[at].name
      and node.inputs == if at == id { inputs } else { (old nodes)[at].inputs }
  }

  previous = replace(edit nodes[id].inputs, [])
  spec before = nodes
  for done, input in previous {
    invariant every at, node in nodes {
      node.name == before[at].name and node.inputs == before[at].inputs
    }

    invariant every at, node in nodes {
      every user: Id {
        node.users.has(user)
          == (before[at].users.has(user) and not (user == id and previous[..done].has(at)))
      }
    }

    nodes[input].users.swap_remove(id)
  }

  for done, input in inputs {
    invariant every at, node in nodes {
      node.name == before[at].name and node.inputs == before[at].inputs
    }

    invariant every at, node in nodes {
      every user: Id {
        node.users.has(user)
          == if user == id { inputs[..done].has(at) } else { before[at].users.has(user) }
      }
    }

    nodes[input].users.add(id)
  }

  nodes[id].inputs = inputs
  previous
}

fn forget_levels_from(nodes: [Node], edit levels: [Level], start: Id) {
  proved require are_linked(nodes), are_levels_right(nodes, levels), start < nodes.size
  claim are_levels_right(nodes, levels) and levels[start] is not :known(_)
  claim every id, level in levels { level == (old levels)[id] or level == :forgotten }

  var stack: List<Id> = [start]
  while stack.pop() is some(id) {
    invariant every at, level in levels { level == (old levels)[at] or level == :forgotten }
    invariant levels[start] is not :known(_) or stack.has(start)
    invariant every at, node in nodes {
      levels[at] is not :known(_)
        or stack.has(at)
        or every input in node.inputs { levels[input] is :known(_) }
    }

    if levels[id] is not :known(_) { continue }
    levels[id] = :forgotten
    spec waiting = stack
    users = nodes[id].users
    for user in users {
      invariant every other in waiting { stack.has(other) }
      invariant every other in users {
        _rest.has(other) or levels[other] is not :known(_) or stack.has(other)
      }

      if levels[user] is :known(_) { stack.push(user) }
    }
  }
}

// Returns the level of an entry with these inputs, if theirs are all known.
fn level_above(inputs: [Id], levels: [Level]) -> Level {
  claim if result is :known(level) {
    is_level_of(inputs, levels, level)
  } else {
    result == :forgotten
  }

  var level = 0
  for input in inputs {
    :known(below) = levels[input] else return :forgotten
    level = max(level, below + 1)
  }

  :known(level)
}

// Returns an entry's level, or none if it's on a cycle or depends on one.
fn find_level(nodes: [Node], edit levels: [Level], start: Id) -> Size? {
  proved require are_levels_right(nodes, levels), not levels.has(:being_found)
  claim are_levels_right(nodes, levels) and not levels.has(:being_found)
  claim keeps_known(old levels, levels)
  claim if result is some(level) { level_in(levels, start) == level }

  if levels[start] is :known(level) { return level }

  // Each item is an entry, and how many of its inputs have been visited.
  var path: List<(Id, Size)> = [(start, 0)]
  levels[start] = :being_found
  while path.pop() is some((id, visited)) {
    invariant every i, step in path {
      levels.get(step.0) == :being_found and every j in 0..i { path[j].0 != step.0 }
    }

    invariant every at, level in levels {
      level != :being_found or any step in path { step.0 == at }
    }

    inputs = nodes[id].inputs
    if visited == inputs.size {
      levels[id] = level_above(inputs, levels)
      continue
    }

    path.push((id, visited + 1))
    input = inputs[visited]
    match levels[input] {
      :known(_) => {}
      :forgotten => {
        levels[input] = :being_found
        path.push((input, 0))
      }
      :being_found => {
        spec before = levels
        for done, (unfinished, _) in path {
          invariant every at, level in levels {
            level == if any step in path[..done] { step.0 == at } { :forgotten } else { before[at] }
          }

          levels[unfinished] = :forgotten
        }

        return none
      }
    }
  }

  if levels[start] is :known(level) { level } else { panic("the search ends by setting it") }
}

fn level_without_cycles(nodes: [Node], edit levels: [Level], id: Id) -> Size {
  proved require are_levels_right(nodes, levels), not levels.has(:being_found)
  claim are_levels_right(nodes, levels) and not levels.has(:being_found)
  claim keeps_known(old levels, levels) and level_in(levels, id) == result

  find_level(nodes, edit levels, id) else panic("cycles are refused before order is asked for")
}

// Whether each entry on a path names the next, and it ends where it began.
pub spec fn Dependencies.is_cycle(self, path: [Id]) -> Bool {
  path.size >= 2 and path[0] == path[path.size - 1] and @is_path(path)
}

spec fn Dependencies.is_path(self, path: [Id]) -> Bool {
  every i in 1..path.size { @inputs_of(path[i - 1]).has(path[i]) }
}

proof fn levels_fall_along(links: Dependencies, path: [Id], first: Int, last: Int) {
  require links.is_path(path), 0 <= first <= last < path.size, links.level(path[first]) >= 0
  claim 0 <= links.level(path[last]) <= links.level(path[first]) - (last - first)

  if first < last { levels_fall_along(links, path, first, last - 1) }
}

proof fn a_cycle_has_no_levels(links: Dependencies, path: [Id]) {
  require links.is_cycle(path)
  claim every id in path { links.level(id) < 0 }

  if path.find_where(id => links.level(id) >= 0) is some(at) {
    levels_fall_along(links, path, at, path.size - 1)
  }
}

// Returns the cycle that step 9 reports, if there is one. There was none before `edited` were
// relinked, so any cycle passes through one of them.
pub fn Dependencies.find_cycle(edit self, edited: [Id]) -> List<Id>? {
  claim @is_like(old self)
  claim if result is some(path) { @is_cycle(path) and edited.has(path[0]) }
  claim if result is none {
    every path: List<Id> {
      if @is_cycle(path) {
        every id in edited { not path.has(id) }
      }
    }
  }

  if @find_levels(edited) {
    prove every path: List<Id> {
      if @is_cycle(path) {
        every id in path { @level(id) < 0 }
      }
    } by {
      a_cycle_has_no_levels(self, path)
    }

    return none
  }

  // Only entries with no known level can be on a cycle. They're numbered by their place in this
  // set.
  suspects = graph.reachable(edited, id => @suspect_inputs(id))
  among_suspects = graph.Graph.filled_by(suspects.size, (edges, at) => {
    for input in @suspect_inputs(suspects.key_at(at)) {
      edges.add(suspects.position(input) else panic("a suspect's inputs were reached"))
    }
  })

  cycles = among_suspects.cycles()
  on_cycles = edited.filter(id => suspects.position(id) is some(at) and cycles[at] is not none)
  start = on_cycles.min_by(id => @name(id)) else panic("a cycle passes through an edited entry")
  @shortest_cycle(start)
}

// Returns whether each of these entries has a level.
fn Dependencies.find_levels(edit self, ids: [Id]) -> Bool {
  claim @is_like(old self)
    and if result {
      every id in ids { @level(id) >= 0 }
    }

  for id in ids {
    if find_level(@nodes, edit @levels, id) is none { return false }
  }

  true
}

fn Dependencies.suspect_inputs(self, id: Id) -> List<Id> {
  @inputs(id).filter(input => @levels[input] is :forgotten)
}

// A breadth-first search that tries inputs by name reaches each entry by its least shortest path.
fn Dependencies.shortest_cycle(self, start: Id) -> List<Id> {
  claim @is_cycle(result) and result[0] == start

  var named_by = Map.of_pairs([(start, start)]), done = 0
  while not @inputs(named_by.key_at(done)).has(start) {
    invariant every input, user in named_by { input == start or @inputs_of(user).has(input) }

    id = named_by.key_at(done)
    for input in @suspect_inputs(id).sorted_by(other => @name(other)) {
      invariant every other, user in named_by { other == start or @inputs_of(user).has(other) }

      _ = named_by.get_or_insert(input, id)
    }

    done += 1
  }

  var path: List<Id> = [start], id = named_by.key_at(done)
  while id != start {
    invariant path.size > 0 and path[0] == start and @inputs_of(id).has(path[path.size - 1])
    invariant every i in 1..path.size { @inputs_of(path[i]).has(path[i - 1]) }

    path.push(id)
    id = named_by[id]
  }

  path.push(start)
  path.reversed()
}

pub fn Dependencies.in_graph_order(self) -> List<Id> {
  claim result.size == @ids.size and every _, id in @ids { result.has(id) }

  // No entry is listed before one that it names.
  claim every i, id in result {
    every j in i..result.size { not @inputs_of(id).has(result[j]) }
  }

  var levels = copy @levels, ranked = List<(Size, Str, Id)>()
  for name, id in @ids {
    invariant every item in ranked { level_in(levels, item.2) == item.0 }
    invariant ranked.size + _rest.size() == @ids.size
    invariant every key, other in @ids {
      _rest.has(key) or any item in ranked { item.2 == other }
    }

    ranked.push((level_without_cycles(@nodes, edit levels, id), name, id))
  }

  ranked.sort()

  ranked.map(((_, _, id)) => id)
}
