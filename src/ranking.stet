// The members of one group, ranked by level. A sum names every member, and this gives the highest
// of their levels without visiting them all.
import sorted { SortedMap }
import ./dependencies { Id }

// A level that isn't known is ranked as this, which puts it first.
pub const unknown = -1

pub type Rank = Int where it >= unknown

// `height` is the least level that's above every member's, or `unknown` if one of theirs is.
pub type Ranking {
  pub readonly ranks: Map<Id, Rank>,
  by_rank: SortedMap<(Rank, Id), ()>,
  pub readonly height: Rank = 0,
}
  claim are_in_step(@ranks, @by_rank)
  claim is_height_of(@ranks, @height)

spec fn are_in_step(ranks: Map<Id, Rank>, by_rank: SortedMap<(Rank, Id), ()>) -> Bool {
  by_rank.is_valid()
    and (every id, rank in ranks { by_rank.has((rank, id)) })
    and every entry in by_rank.entries() { ranks.get(entry.key.1) == entry.key.0 }
}

spec fn is_height_of(ranks: Map<Id, Rank>, height: Int) -> Bool {
  if height == unknown {
    return any _, rank in ranks { rank == unknown }
  }

  (every _, rank in ranks { 0 <= rank < height })
    and (height == 0 or any _, rank in ranks { rank == height - 1 })
}

pub fn Ranking.new() -> Ranking { Ranking { ranks: Map(), by_rank: SortedMap.new() } }

// Sets a member's rank, or takes it out of the group if that's none.
pub fn Ranking.set(edit self, id: Id, rank: Rank?) {
  claim every other: Id {
    @ranks.get(other) == if other == id { rank } else { (old @ranks).get(other) }
  }

  if @ranks.swap_remove(id) is some(before) { _ = @by_rank.remove((before, id)) }
  if rank is some(now) {
    @ranks[id] = now
    _ = @by_rank.put((now, id), ())
  }

  @height = height_of(@by_rank)
}

fn height_of(by_rank: SortedMap<(Rank, Id), ()>) -> Rank {
  if by_rank.first()?.key.0 == unknown { return unknown }
  (by_rank.last() else return 0).key.0 + 1
}

// Returns some member whose level isn't known.
pub fn Ranking.first_unknown(self) -> Id? {
  (rank, id) = (try @by_rank.first()).key
  if rank == unknown { id } else { none }
}

pub fn Ranking.all_unknown(self) -> List<Id> {
  claim every id in result { @ranks.has(id) }

  @by_rank.iter().less_than((0, 0)).map((key, _) => key.1)
}

test "the height follows the highest member, and is unknown while any member's level is" {
  var ranking = Ranking()
  expect ranking.height == 0
  for (id, rank) in [(7, 4), (8, 1), (9, 4)] { ranking.set(id, rank) }
  ranking.set(9, none)
  expect ranking.height == 5
  ranking.set(7, unknown)
  expect ranking.height == unknown and ranking.first_unknown() == 7
  expect ranking.all_unknown() == [7]
  ranking.set(7, 0)
  expect ranking.height == 2 and ranking.first_unknown() is none
}
