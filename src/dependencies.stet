// Which entries name which, and the graph order that follows (R10). Nothing here recurses, since
// a chain may be 100,000 entries long.
part dependencies/sweep

import graph

// The id of a removed name is given to a later one.
pub type Id = Size

// `inputs` are the entries that this one names, and `users` are those that name it.
type Node { name: Text, inputs: List<Id> = [], users: Set<Id> = Set() }

// One edit can shift the level of every entry after it without changing any result. So levels are
// forgotten then, and found again only when they're needed. A known level is always right, and its
// inputs' levels are known too, so an entry that has one is on no cycle.
type Level = known(Size) | forgotten | being_found

pub type Dependencies {
  ids: Map<Text, Id>,
  nodes: List<Node> = [],
  levels: List<Level> = [],
  free_ids: List<Id> = [],
}

pub fn Dependencies.new() -> Dependencies { Dependencies { ids: Map() } }

pub fn Dependencies.count(self) -> Size { @ids.size }

pub fn Dependencies.find(self, name: Str) -> Id? {
  from self

  @ids.get(name)
}

pub fn Dependencies.name(self, id: Id) -> Str { @nodes[id].name }

pub fn Dependencies.inputs(self, id: Id) -> [Id] { @nodes[id].inputs }

pub fn Dependencies.users(self, id: Id) -> read Set<Id> { @nodes[id].users }

// Adds a new name, with no inputs.
pub fn Dependencies.add(edit self, name: Str) -> Id {
  id = @free_ids.pop() else @nodes.size
  if id < @nodes.size {
    @nodes[id] = Node { name }
    @levels[id] = :known(0)
  } else {
    @nodes.push(Node { name })
    @levels.push(:known(0))
  }

  @ids[name] = id
  id
}

pub fn Dependencies.remove(edit self, id: Id) {
  require @inputs(id).is_empty(), @users(id).is_empty()

  @ids.swap_remove(@nodes[id].name)
  @free_ids.push(id)
}

// Replaces an entry's inputs, and returns those that it had. This may make a cycle.
pub fn Dependencies.relink(edit self, id: Id, take inputs: List<Id>) -> List<Id> {
  if inputs == @nodes[id].inputs { return inputs }
  if level_above(inputs, @levels) != @levels[id] { @forget_levels_from(id) }

  previous = replace(edit @nodes[id].inputs, [])
  for input in previous { @nodes[input].users.swap_remove(id) }
  for input in inputs { @nodes[input].users.add(id) }
  @nodes[id].inputs = inputs
  previous
}

fn Dependencies.forget_levels_from(edit self, start: Id) {
  var stack: List<Id> = [start]
  while stack.pop() is some(id) {
    if @levels[id] is not :known(_) { continue }
    @levels[id] = :forgotten
    for user in @nodes[id].users {
      if @levels[user] is :known(_) { stack.push(user) }
    }
  }
}

// Returns the level of an entry with these inputs, if theirs are all known.
fn level_above(inputs: [Id], levels: [Level]) -> Level {
  var level = 0
  for input in inputs {
    :known(below) = levels[input] else return :forgotten
    level = max(level, below + 1)
  }

  :known(level)
}

// Returns an entry's level, or none if it's on a cycle or depends on one.
fn find_level(nodes: [Node], edit levels: [Level], start: Id) -> Size? {
  if levels[start] is :known(level) { return level }

  // Each item is an entry, and how many of its inputs have been visited.
  var path: List<(Id, Size)> = [(start, 0)]
  levels[start] = :being_found
  while path.pop() is some((id, visited)) {
    inputs = nodes[id].inputs
    if visited == inputs.size {
      levels[id] = level_above(inputs, levels)
      continue
    }

    path.push((id, visited + 1))
    input = inputs[visited]
    match levels[input] {
      :known(_) => {}
      :forgotten => {
        levels[input] = :being_found
        path.push((input, 0))
      }
      :being_found => {
        for (unfinished, _) in path { levels[unfinished] = :forgotten }
        return none
      }
    }
  }

  if levels[start] is :known(level) { level } else { panic("the search ends by setting it") }
}

fn level_without_cycles(nodes: [Node], edit levels: [Level], id: Id) -> Size {
  find_level(nodes, edit levels, id) else panic("cycles are refused before order is asked for")
}

// Returns the cycle that step 9 reports, if there is one. There was none before `edited` were
// relinked, so any cycle passes through one of them.
pub fn Dependencies.find_cycle(edit self, edited: [Id]) -> List<Id>? {
  if edited.all(id => find_level(@nodes, edit @levels, id) is not none) { return none }

  // Only entries with no known level can be on a cycle. They're numbered by their place in this
  // set.
  suspects = graph.reachable(edited, id => @suspect_inputs(id))
  among_suspects = graph.Graph.filled_by(suspects.size, (edges, at) => {
    for input in @suspect_inputs(suspects.key_at(at)) {
      edges.add(suspects.position(input) else panic("a suspect's inputs were reached"))
    }
  })

  cycles = among_suspects.cycles()
  on_cycles = edited.filter(id => suspects.position(id) is some(at) and cycles[at] is not none)
  start = on_cycles.min_by(id => @name(id)) else panic("a cycle passes through an edited entry")
  @shortest_cycle(start)
}

fn Dependencies.suspect_inputs(self, id: Id) -> List<Id> {
  @inputs(id).filter(input => @levels[input] is :forgotten)
}

// A breadth-first search that tries inputs by name reaches each entry by its least shortest path.
fn Dependencies.shortest_cycle(self, start: Id) -> List<Id> {
  var named_by = Map.of_pairs([(start, start)]), done = 0
  while not @inputs(named_by.key_at(done)).has(start) {
    id = named_by.key_at(done)
    for input in @suspect_inputs(id).sorted_by(other => @name(other)) {
      _ = named_by.get_or_insert(input, id)
    }

    done += 1
  }

  var path: List<Id> = [start], id = named_by.key_at(done)
  while id != start {
    path.push(id)
    id = named_by[id]
  }

  path.push(start)
  path.reversed()
}

pub fn Dependencies.in_graph_order(self) -> List<Id> {
  var levels = copy @levels, ranked = List<(Size, Str, Id)>()
  for name, id in @ids {
    ranked.push((level_without_cycles(@nodes, edit levels, id), name, id))
  }

  ranked.sort()
  ranked.map(((_, _, id)) => id)
}
