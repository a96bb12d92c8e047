// Keeps each entry's level (R10).
part of dependencies

// One edit can shift the level of every entry after it without changing any result. So levels are
// forgotten then, and found again only when they're needed.
type Level = known(Size) | forgotten | being_found

// `items` is indexed by id. A group that has no ranking has no members.
type Levels { items: List<Level> = [], rankings: Map<Id, Ranking> }

fn Level.rank(self) -> Rank {
  if self is :known(level) { level } else { ranking.unknown }
}

// An entry's level, or -1 if that isn't known.
spec fn Levels.rank(self, id: Int) -> Int {
  if @items.get(id) is some(:known(level)) { level } else { -1 }
}

// This is none if the entry isn't a member.
fn Levels.rank_in(self, group: Id, id: Id) -> Rank? { (try @rankings.get(group)).ranks.get(id) }

fn Levels.height(self, group: Id) -> Rank { @rankings.get(group)?.height else 0 }

spec fn Levels.are_right(self, nodes: [Node]) -> Bool {
  @are_ranked(nodes) and @are_right_except(nodes, [])
}

// Each group's ranking has just its members, at their levels.
spec fn Levels.are_ranked(self, nodes: [Node]) -> Bool {
  every id: Id { @is_ranked(id, groups_of(nodes, id)) }
}

spec fn Levels.is_ranked(self, id: Id, groups: [Id]) -> Bool {
  every group: Id {
    if groups.has(group) { @rank_in(group, id) == @rank(id) } else { @rank_in(group, id) is none }
  }
}

spec fn Levels.are_right_except(self, nodes: [Node], doubtful: [Id]) -> Bool {
  @items.size == nodes.size
    and every id, node in nodes { doubtful.has(id) or @is_right(id, node.links) }
}

// A known level is right, and those of the entries that it names are known too.
spec fn Levels.is_right(self, id: Id, links: Links) -> Bool {
  @rank(id) < 0 or @is_level_of(links, @rank(id))
}

// R10: a level is above that of each entry that's named, and is 0 or just above one of them.
spec fn Levels.is_level_of(self, links: Links, level: Int) -> Bool {
  (every input in links.inputs { 0 <= @rank(input) < level })
    and (every group in links.sums { 0 <= @height(group) <= level })
    and (level == 0
      or (any input in links.inputs { @rank(input) == level - 1 })
      or any group in links.sums { @height(group) == level })
}

spec fn Levels.keeps_known(self, before: Levels) -> Bool {
  @items.size == before.items.size and every id, level in before.items {
    if level is :known(_) { @items[id] == level }
  }
}

// Whether no level that was known is made wrong without being put in doubt.
spec fn Levels.doubts_enough(
  self,
  doubtful: [Id],
  before: Levels,
  doubted: [Id],
  nodes: [Node],
) -> Bool {
  every id, node in nodes {
    if doubted.has(id) or before.is_right(id, node.links) {
      doubtful.has(id) or @is_right(id, node.links)
    }
  }
}

// Whether an entry now has this rank in these groups, and every other rank is as it was.
spec fn Levels.has_reranked(self, before: Levels, id: Id, groups: [Id], rank: Rank?) -> Bool {
  @items == before.items and every group: Id {
    every other: Id {
      @rank_in(group, other)
        == if other == id and groups.has(group) { rank } else { before.rank_in(group, other) }
    }
  }
}

// Brings the levels up to date with an entry's new links. It was a member of `old_groups`.
fn Levels.follow_links(edit self, nodes: [Node], id: Id, old_groups: [Id]) {
  proved require are_linked(nodes), id < nodes.size, not @items.has(:being_found)
  proved require @are_right_except(nodes, [id]), @is_ranked(id, old_groups)
  proved require every other: Id { other == id or @is_ranked(other, groups_of(nodes, other)) }
  claim @are_right(nodes) and not @items.has(:being_found)

  var doubtful = List<Id>()
  @rerank(nodes, id, old_groups, none, edit doubtful)
  @change(nodes, id, @above(nodes[id].links), edit doubtful)
  while doubtful.pop() is some(other) {
    invariant @are_ranked(nodes) and @are_right_except(nodes, doubtful)
    invariant not @items.has(:being_found)

    if @items[other] is :known(_) { @change(nodes, other, :forgotten, edit doubtful) }
  }
}

// Sets an entry's level, and adds the entries whose known levels may no longer be right.
fn Levels.change(edit self, nodes: [Node], id: Id, level: Level, edit doubtful: List<Id>) {
  proved require are_linked(nodes), id < nodes.size, @items.size == nodes.size
  proved require every other, node in nodes {
    other == id or doubtful.has(other) or @is_right(other, node.links)
  }

  proved require level.rank() < 0 or @is_level_of(nodes[id].links, level.rank())
  proved require every other: Id { other == id or @is_ranked(other, groups_of(nodes, other)) }
  proved require every group: Id {
    nodes[id].links.groups.has(group) or @rank_in(group, id) is none
  }

  claim @are_ranked(nodes) and @are_right_except(nodes, doubtful)
  claim @items == (old @items).with_item_at(id, level)

  before = replace(edit @items[id], level)
  if before is :known(_) and before != level { @doubt(nodes[id].users, edit doubtful) }
  prove every other, node in nodes { doubtful.has(other) or @is_right(other, node.links) }

  @rerank(nodes, id, nodes[id].links.groups, level.rank(), edit doubtful)
}

fn Levels.rerank(
  edit self,
  nodes: [Node],
  id: Id,
  groups: [Id],
  rank: Rank?,
  edit doubtful: List<Id>,
) {
  proved require are_linked(nodes), @items.size == nodes.size
  claim @has_reranked(old self, id, groups, rank)
  claim @doubts_enough(doubtful, old self, old doubtful, nodes)

  for done, group in groups {
    // Only a new height can make a level wrong, and only that of an entry which sums the group.
    invariant @doubts_enough(doubtful, old self, old doubtful, nodes)

    // The entry has its new rank in just the groups that are done.
    invariant @has_reranked(old self, id, groups[..done], rank)

    spec earlier = self
    before = @height(group)
    @set_rank(group, id, rank)
    if before != ranking.unknown and before != @height(group) {
      @doubt(nodes[group].summers, edit doubtful)
    }

    prove every other, node in nodes {
      if earlier.is_right(other, node.links) { doubtful.has(other) or @is_right(other, node.links) }
    }
  }
}

fn Levels.set_rank(edit self, group: Id, id: Id, rank: Rank?) {
  claim @has_reranked(old self, id, [group], rank)
  claim every other: Id { other == group or @height(other) == (old self).height(other) }

  @rankings.get_or_insert(group, Ranking()).set(id, rank)
}

fn Levels.doubt(self, ids: Set<Id>, edit doubtful: List<Id>) {
  claim every id in old doubtful { doubtful.has(id) }
  claim every id in ids { @rank(id) < 0 or doubtful.has(id) }

  for id in ids {
    if @items[id] is :known(_) { doubtful.push(id) }
  }
}

// Returns the level of an entry with these links, if those that it names are all known.
fn Levels.above(self, links: Links) -> Level {
  claim if result is :known(level) { @is_level_of(links, level) } else { result == :forgotten }

  var level = 0
  for input in links.inputs {
    :known(below) = @items[input] else return :forgotten
    level = max(level, below + 1)
  }

  for group in links.sums {
    if @height(group) == ranking.unknown { return :forgotten }
    level = max(level, @height(group))
  }

  :known(level)
}

// Returns an entry's level, or none if it's on a cycle or depends on one.
fn Levels.find(edit self, nodes: [Node], start: Id) -> Size? {
  proved require @are_right(nodes), not @items.has(:being_found)
  claim @are_right(nodes) and not @items.has(:being_found)
  claim @keeps_known(old self)
  claim if result is some(level) { @rank(start) == level }

  if @items[start] is :known(level) { return level }

  // Each item is an entry, and how many of its inputs and sums have been visited.
  var path: List<(Id, Size)> = [(start, 0)]
  @items[start] = :being_found
  while path.pop() is some((id, visited)) {
    invariant @are_right(nodes) and @keeps_known(old self)
    invariant every i, step in path {
      @items.get(step.0) == :being_found and every j in 0..i { path[j].0 != step.0 }
    }

    invariant every at, level in @items {
      level != :being_found or any step in path { step.0 == at }
    }

    (input, now_visited) = @next_to_visit(nodes[id].links, visited) else {
      @settle(nodes, id)
      continue
    }

    path.push((id, now_visited))
    match @items[input] {
      :known(_) => {}
      :forgotten => {
        @items[input] = :being_found
        path.push((input, 0))
      }
      :being_found => {
        spec before = @items
        spec rankings = @rankings
        for done, (unfinished, _) in path {
          invariant @items.size == before.size and identical(@rankings, rankings)
          invariant every at, level in @items {
            level == if any step in path[..done] { step.0 == at } { :forgotten } else { before[at] }
          }

          @items[unfinished] = :forgotten
        }

        return none
      }
    }
  }

  if @items[start] is :known(level) { level } else { panic("the search ends by setting it") }
}

// Returns the next entry that a search should visit, and the new count of links that are done. A
// sum is done only when each of its members has a level.
fn Levels.next_to_visit(self, links: Links, visited: Size) -> (Id, Size)? {
  if visited < links.inputs.size { return (links.inputs[visited], visited + 1) }
  for at in visited - links.inputs.size..links.sums.size {
    members = @rankings.get(links.sums[at]) else continue
    if members.first_unknown() is some(member) { return (member, links.inputs.size + at) }
  }

  none
}

// Gives a level to an entry that has none. No known level rests on it, so none is put in doubt.
fn Levels.settle(edit self, nodes: [Node], id: Id) {
  proved require @are_right(nodes), @rank(id) < 0
  claim @are_right(nodes) and @items[id] != :being_found
  claim @items == (old @items).with_item_at(id, @items[id])

  level = @above(nodes[id].links)
  @items[id] = level
  spec settled = self
  groups = nodes[id].links.groups
  prove every group in groups { (old self).height(group) < 0 }
  for done, group in groups {
    invariant @has_reranked(settled, id, groups[..done], level.rank())
    invariant every other: Id {
      groups.has(other) or @height(other) == (old self).height(other)
    }

    @set_rank(group, id, level.rank())
  }
}

fn Levels.find_without_cycles(edit self, nodes: [Node], id: Id) -> Size {
  proved require @are_right(nodes), not @items.has(:being_found)
  claim @are_right(nodes) and not @items.has(:being_found)
  claim @keeps_known(old self) and @rank(id) == result

  @find(nodes, id) else panic("cycles are refused before order is asked for")
}

proof fn named_is_lower(nodes: [Node], levels: Levels, id: Id, named: Id) {
  require levels.are_right(nodes), names(nodes, id, named), levels.rank(id) >= 0
  claim 0 <= levels.rank(named) < levels.rank(id)
}
