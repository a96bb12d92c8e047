// Which entries name which, and the graph order that follows (R10). Nothing here recurses, since
// a chain may be 100,000 entries long.
part dependencies/levels, dependencies/sweep, dependencies/cycles, proofs/cycles

import graph
import ./ranking { Rank, Ranking }

// The id of a removed name is given to a later one.
pub type Id = Size

// `inputs` are the entries that a definition mentions. `sums` are those of them that it sums, so it
// also names their members, and `groups` are those that it's a member of. There's no link from a
// sum to each member, since a group may have very many of both.
pub data Links { inputs: List<Id> = [], sums: List<Id> = [], groups: List<Id> = [] }

pub spec fn Links.is_well_formed(self) -> Bool {
  (every group in @sums { @inputs.has(group) }) and every group in @groups { @inputs.has(group) }
}

// `users` are the entries that mention this one, and `summers` are those of them that sum it.
type Node { name: Text, links: Links = Links {}, users: Set<Id> = Set(), summers: Set<Id> = Set() }

pub type Dependencies {
  ids: Map<Text, Id>,
  nodes: List<Node> = [],
  levels: Levels,
  free_ids: List<Id> = [],
}
  claim are_linked(@nodes)
  claim @levels.are_right(@nodes) and not @levels.items.has(:being_found)
  // No two names share an id, and an id that isn't in use has no links.
  claim every name, id in @ids { id < @nodes.size and @nodes[id].name == name }
  claim every id, node in @nodes {
    @ids.get(node.name) == id or (node.links == Links {} and node.users.is_empty())
  }
  claim every i, id in @free_ids {
    id < @nodes.size and @ids.get(@nodes[id].name) != id and every j in 0..i { @free_ids[j] != id }
  }

// Each link is recorded at both of its ends.
spec fn are_linked(nodes: [Node]) -> Bool {
  every id, node in nodes {
    node.links.is_well_formed()
      and (every input in node.links.inputs { input < nodes.size and nodes[input].users.has(id) })
      and (every user in node.users { user < nodes.size and nodes[user].links.inputs.has(id) })
      and (every group in node.links.sums { group < nodes.size and nodes[group].summers.has(id) })
      and every summer in node.summers { summer < nodes.size and nodes[summer].links.sums.has(id) }
  }
}

spec fn groups_of(nodes: [Node], id: Int) -> [Id] {
  if 0 <= id < nodes.size { nodes[id].links.groups } else { [] }
}

// Whether one entry mentions another, or sums a group that the other is in (R13).
spec fn names(nodes: [Node], id: Int, other: Id) -> Bool {
  0 <= id < nodes.size
    and (nodes[id].links.inputs.has(other)
      or any group in nodes[id].links.sums { groups_of(nodes, other).has(group) })
}

// Whether the two differ only in which levels are known.
pub spec fn Dependencies.is_like(self, other: Dependencies) -> Bool {
  identical(@ids, other.ids) and identical(@nodes, other.nodes) and @free_ids == other.free_ids
}

pub spec fn Dependencies.id_count(self) -> Int { @nodes.size }

pub spec fn Dependencies.links_of(self, id: Int) -> Links {
  if 0 <= id < @nodes.size { @nodes[id].links } else { Links {} }
}

pub spec fn Dependencies.inputs_of(self, id: Int) -> [Id] { @links_of(id).inputs }

pub spec fn Dependencies.is_member(self, id: Int, group: Id) -> Bool {
  @links_of(id).groups.has(group)
}

pub spec fn Dependencies.names(self, id: Int, other: Id) -> Bool { names(@nodes, id, other) }

// This is none for an id that isn't in use.
pub spec fn Dependencies.name_of(self, id: Id) -> Text? {
  if id < @nodes.size and @ids.get(@nodes[id].name) == id { @nodes[id].name } else { none }
}

pub spec fn Dependencies.level(self, id: Int) -> Int { @levels.rank(id) }

pub fn Dependencies.new() -> Dependencies {
  Dependencies { ids: Map(), levels: Levels { rankings: Map() } }
}

pub fn Dependencies.count(self) -> Size { @ids.size }

pub fn Dependencies.find(self, name: Str) -> Id? {
  from self
  claim every id: Id {
    (result == id) == (@name_of(id) is some(other) and other == name)
  }

  @ids.get(name)
}

pub fn Dependencies.name(self, id: Id) -> Str { @nodes[id].name }

pub fn Dependencies.inputs(self, id: Id) -> [Id] { @nodes[id].links.inputs }

pub fn Dependencies.users(self, id: Id) -> read Set<Id> { @nodes[id].users }

pub fn Dependencies.groups(self, id: Id) -> [Id] { @nodes[id].links.groups }

// A group's ranking already has just its members, so they aren't stored a second time. Its users
// wouldn't do, since they include its sums, of which there may be very many.
pub fn Dependencies.members(self, group: Id) -> List<Id> {
  claim every id: Id { result.has(id) == @is_member(id, group) }

  (@levels.rankings.get(group) else return []).ranks.keys()
}

pub fn Dependencies.member_count(self, group: Id) -> Size {
  claim result > 0 or every id: Id { not @is_member(id, group) }

  @levels.rankings.get(group)?.ranks.size else 0
}

pub fn Dependencies.sums(self, id: Id) -> [Id] { @nodes[id].links.sums }

pub fn Dependencies.summers(self, group: Id) -> read Set<Id> {
  claim every id: Id { result.has(id) == @links_of(id).sums.has(group) }

  @nodes[group].summers
}

// Adds a new name, with no inputs.
pub fn Dependencies.add(edit self, name: Str) -> Id {
  proved require @find(name) is none
  claim (old self).name_of(result) is none and @name_of(result) is some(added) and added == name
  claim every id: Id { id == result or @name_of(id) == (old self).name_of(id) }
  claim every id: Id { @links_of(id) == (old self).links_of(id) }
  claim result <= (old self).id_count() and @id_count() == max((old self).id_count(), result + 1)

  id = @free_ids.pop() else @nodes.size
  if id < @nodes.size {
    @nodes[id] = Node { name }
    @levels.items[id] = :known(0)
  } else {
    @nodes.push(Node { name })
    @levels.items.push(:known(0))
  }

  @ids[name] = id
  id
}

pub fn Dependencies.remove(edit self, id: Id) {
  proved require @name_of(id) is not none
  require @nodes[id].links == Links {}, @users(id).is_empty()
  claim every other: Id {
    @name_of(other) == if other == id { none } else { (old self).name_of(other) }
  }

  claim every other: Id { @links_of(other) == (old self).links_of(other) }
  claim @id_count() == (old self).id_count()

  @ids.swap_remove(@nodes[id].name)
  @free_ids.push(id)
}

pub fn Dependencies.rename(edit self, id: Id, name: Str) {
  proved require @name_of(id) is not none, @find(name) is none
  claim @name_of(id) is some(given) and given == name
  claim every other: Id { other == id or @name_of(other) == (old self).name_of(other) }
  claim every other: Id { @links_of(other) == (old self).links_of(other) }
  claim @id_count() == (old self).id_count()

  @ids.swap_remove(@nodes[id].name)
  @ids[name] = id
  @nodes[id].name = name
}

// Replaces an entry's links, and returns those that it had. This may make a cycle.
pub fn Dependencies.relink(edit self, id: Id, take links: Links) -> Links {
  proved require @name_of(id) is not none, links.is_well_formed()
  proved require every input in links.inputs { @name_of(input) is not none }
  claim result == (old self).links_of(id) and @links_of(id) == links
  claim every other: Id {
    other == id or @links_of(other) == (old self).links_of(other)
  }

  claim every other: Id { @name_of(other) == (old self).name_of(other) }
  claim @id_count() == (old self).id_count()

  if links == @nodes[id].links { return links }
  previous = move_links(edit @nodes, id, links)
  @levels.follow_links(@nodes, id, previous.groups)
  previous
}

fn move_links(edit nodes: [Node], id: Id, take links: Links) -> Links {
  proved require are_linked(nodes), id < nodes.size, links.is_well_formed()
  proved require every input in links.inputs { input < nodes.size }
  claim are_linked(nodes) and result == (old nodes)[id].links
  claim every at, node in nodes {
    node.name == (old nodes)[at].name
      and node.links == if at == id { links } else { (old nodes)[at].links }
  }

  previous = replace(edit nodes[id].links, Links {})
  spec before = nodes
  for done, input in previous.inputs {
    invariant differ_at_one_user(nodes, before, id)
    invariant every at in previous.inputs[..done] {
      not nodes[at].users.has(id) and not nodes[at].summers.has(id)
    }

    invariant every at, node in nodes {
      previous.inputs.has(at) or not (node.users.has(id) or node.summers.has(id))
    }

    nodes[input].users.swap_remove(id)
    nodes[input].summers.swap_remove(id)
  }

  for done, input in links.inputs {
    invariant differ_at_one_user(nodes, before, id)
    invariant every at, node in nodes {
      node.users.has(id) == links.inputs[..done].has(at) and not node.summers.has(id)
    }

    nodes[input].users.add(id)
  }

  for done, group in links.sums {
    invariant differ_at_one_user(nodes, before, id)
    invariant every at, node in nodes {
      node.users.has(id) == links.inputs.has(at)
        and node.summers.has(id) == links.sums[..done].has(at)
    }

    nodes[group].summers.add(id)
  }

  nodes[id].links = links
  previous
}

// Whether the two differ only in where `id` is recorded as a user or a summer.
spec fn differ_at_one_user(nodes: [Node], before: [Node], id: Id) -> Bool {
  nodes.size == before.size and every at, node in nodes {
    node.name == before[at].name
      and node.links == before[at].links
      and (every user: Id {
        user == id or node.users.has(user) == before[at].users.has(user)
      })
      and every user: Id {
        user == id or node.summers.has(user) == before[at].summers.has(user)
      }
  }
}

// Returns these entries and all that they depend on, directly or through others.
pub fn Dependencies.reached_from(self, starts: [Id]) -> Set<Id> {
  var reached = Set.of(starts), listed_groups = Set<Id>(), done = 0
  while done < reached.size {
    id = reached.key_at(done)
    reached.extend(@inputs(id))
    for group in @sums(id) {
      if listed_groups.add(group) { reached.extend(@members(group)) }
    }

    done += 1
  }

  reached
}

pub fn Dependencies.in_graph_order(self) -> List<Id> {
  claim result.size == @ids.size and every _, id in @ids { result.has(id) }

  // No entry is listed before one that it names.
  claim every i, id in result {
    every j in i..result.size { not @names(id, result[j]) }
  }

  var levels = copy @levels, ranked = List<(Size, Str, Id)>()
  for name, id in @ids {
    invariant every item in ranked { levels.rank(item.2) == item.0 }
    invariant every key, other in @ids {
      _rest.has(key) or any item in ranked { item.2 == other }
    }

    ranked.push((levels.find_without_cycles(@nodes, id), name, id))
  }

  prove every item in ranked {
    every named: Id {
      if @names(item.2, named) { levels.rank(named) < item.0 }
    }
  } by {
    named_is_lower(@nodes, levels, item.2, named)
  }

  ranked.sort()

  ranked.map(((_, _, id)) => id)
}
