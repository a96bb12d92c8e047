// A list whose changes can be taken back.

pub type Journal<T: Owned> {
  pub readonly items: List<T> = [],
  // What `set` has replaced since the last commit, oldest first.
  overwritten: List<(Size, T)> = [],
}
  claim every change in @overwritten { change.0 < @items.size }

pub spec fn Journal.is_committed(self) -> Bool { @overwritten.is_empty() }

// The items as they were at the last commit.
pub spec fn Journal.committed(self) -> [T] { undone(@items, @overwritten) }

spec fn undone<T: Exact>(items: [T], overwritten: [(Size, T)]) -> [T] {
  (at, item) = overwritten.last() else return items
  if at >= items.size { return items }
  undone(items.with_item_at(at, item), overwritten[..overwritten.size - 1])
}

pub fn Journal.new() -> Journal<T> { Journal {} }

// Adds an item at the end. That isn't taken back.
pub fn Journal.push(edit self, take item: T) { @items.push(item) }

// Sets an item, and returns whether that changed it.
pub fn Journal.set<T: Owned + Equal>(edit self, at: Size, take item: T) -> Bool {
  claim @items == (old @items).with_item_at(at, item) and result == (@items != old @items)
  claim @committed() == (old self).committed()

  if @items[at] == item { return false }
  @overwritten.push((at, replace(edit @items[at], item)))
  true
}

pub fn Journal.commit(edit self) { @overwritten.clear() }

pub fn Journal.roll_back(edit self) {
  claim @is_committed() and identical(@items, (old self).committed())

  while @overwritten.pop() is some((at, item)) { @items[at] = item }
}

test "rolling back returns to the last commit" {
  var journal = Journal<Int>.new()
  journal.push(1)
  expect journal.set(0, 2) and not journal.set(0, 2)
  journal.commit()
  expect journal.set(0, 3) and journal.set(0, 4)
  journal.roll_back()
  expect journal.items == [2]
}
