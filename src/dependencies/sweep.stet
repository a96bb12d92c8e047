// Visits some entries in graph order, along with the users of any whose result changed.
part of dependencies

type Waiting { level: Size, id: Id }

fn is_lower(a: Waiting, b: Waiting) -> Bool { a.level < b.level }

// `turn` has the rest of the level that's being visited, with the next one last, and `later` has
// the higher levels. No entry is added twice.
pub type Sweep { level: Int = -1, turn: List<Id> = [], later: Heap<Waiting>, seen: Set<Id> }

pub fn Sweep.new(edit links: Dependencies, starts: [Id]) -> Sweep {
  var sweep = Sweep { later: Heap(), seen: Set() }
  for id in starts { sweep.add(links.nodes, edit links.levels, id) }
  sweep
}

pub fn Sweep.next(edit self, links: Dependencies) -> Id? {
  if @turn.is_empty() { @begin_level(links) }
  @turn.pop()
}

// Adds the users of the entry that `next` has just given. Their levels are above its own, so
// nothing joins a level once its turn has come.
pub fn Sweep.add_users(edit self, edit links: Dependencies, id: Id) {
  for user in links.nodes[id].users { @add(links.nodes, edit links.levels, user) }
}

fn Sweep.add(edit self, nodes: [Node], edit levels: [Level], id: Id) {
  if not @seen.add(id) { return }
  @later.push(Waiting { level: level_without_cycles(nodes, edit levels, id), id }, is_lower)
}

fn Sweep.begin_level(edit self, links: Dependencies) {
  @level = (@later.peek() else return).level
  while @later.peek()?.level == @level and @later.pop(is_lower) is some(next) {
    @turn.push(next.id)
  }

  @turn.sort_by(id => links.nodes[id].name[..])
  @turn.reverse()
}
