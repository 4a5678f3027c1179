// Decides which open branch takes the next step. The branches wait in a line, and one that has had
// its turn goes to the back.

import idmap { Id, IdMap }

// The line may still hold branches that have closed. They're dropped as they reach the front.
pub type Schedule<T: Owned> { branches: IdMap<T>, line: Deque<Id<T>> }
  claim every id: Id<T> {
    if @branches.has(id) { @line.items().has(id) }
  }

pub fn Schedule.new(take first: T) -> Schedule<T> {
  var branches = IdMap<T>.new()
  id = branches.add(first)
  Schedule { branches, line: Deque.of([id]) }
}

pub fn Schedule.size(self) -> Size { @branches.size() }

pub fn Schedule.is_open(self, id: Id<T>) -> Bool { @branches.has(id) }

pub fn Schedule.branch(self, id: Id<T>) -> edit T { @branches.at(id) }

// The most turns that can go to other branches before this one has its next.
pub spec fn Schedule.wait(self, id: Id<T>) -> Int { @line.items().find(id) else @line.size }

// Returns the branch whose turn it is, or none if they have all closed.
pub fn Schedule.next_turn(edit self) -> Id<T>? {
  claim every id: Id<T> {
    if (old self).is_open(id) {
      @is_open(id) and result is not none and (result == id or @wait(id) < (old self).wait(id))
    }
  }

  while @line.pop_front() is some(id) {
    if @branches.has(id) {
      @line.push_back(id)
      return id
    }
  }

  none
}

pub fn Schedule.add(edit self, take branch: T) {
  claim every id: Id<T> {
    if (old self).is_open(id) { @is_open(id) and @wait(id) == (old self).wait(id) }
  }

  @line.push_back(@branches.add(branch))
}

pub fn Schedule.close(edit self, closed: Id<T>) {
  claim every id: Id<T> {
    if (old self).is_open(id) and id != closed { @is_open(id) and @wait(id) == (old self).wait(id) }
  }

  _ = @branches.remove(closed)
}
