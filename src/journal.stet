// A list whose changes can be taken back.

pub type Journal<T: Owned> {
  pub readonly items: List<T> = [],
  // What `set` has replaced since the last commit, oldest first.
  overwritten: List<(Size, T)> = [],
}

pub fn Journal.new() -> Journal<T> { Journal {} }

// Adds an item at the end. That isn't taken back.
pub fn Journal.push(edit self, take item: T) { @items.push(item) }

// Sets an item, and returns whether that changed it.
pub fn Journal.set<T: Owned + Equal>(edit self, at: Size, take item: T) -> Bool {
  if @items[at] == item { return false }
  @overwritten.push((at, replace(edit @items[at], item)))
  true
}

pub fn Journal.commit(edit self) { @overwritten.clear() }

pub fn Journal.roll_back(edit self) {
  while @overwritten.pop() is some((at, item)) { @items[at] = item }
}

test "rolling back returns to the last commit" {
  var journal = Journal<Int>.new()
  journal.push(1)
  expect journal.set(0, 2) and not journal.set(0, 2)
  journal.commit()
  expect journal.set(0, 3) and journal.set(0, 4)
  journal.roll_back()
  expect journal.items == [2]
}
