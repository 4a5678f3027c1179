// A branch's bindings, and the inequalities that they mustn't violate.

import ./bindings { Bindings, Equation }
import ./patterns { Frame, Unknown, Value }
import ./stack { Stack }
import ./trie { Trie }

// Each inequality that could still be violated is filed under one unbound unknown, which would
// have to be bound for that to happen. So a new binding only rechecks those that are filed under
// it.
pub type Store {
  pub readonly bindings: Bindings = Bindings.new(),
  watching: Trie<Stack<Apart>> = Trie.new(),
}

// Two values that must never become equal.
pub data Apart { left: Value, right: Value }

pub fn Store.new() -> Store { Store {} }

pub fn Store.add_frame(edit self, slot_count: Size, arguments: [Value] = []) -> Frame {
  @bindings.add_frame(slot_count, arguments)
}

// Returns false if the values can't be equal. The store is then spoiled, and has to be dropped.
pub fn Store.make_equal(edit self, left: Value, right: Value) -> Bool {
  added = @bindings.unify(left, right) else return false
  for equation in added {
    for apart in @filed_under(equation.unknown) {
      if not @keep_apart(apart) { return false }
    }
  }

  true
}

// Returns false if the values are already equal.
pub fn Store.keep_apart(edit self, take apart: Apart) -> Bool {
  var trial = copy @bindings
  needed = trial.unify(apart.left, apart.right) else return true
  [first, ..] = needed else return false

  // The first equation's value is compound or is an older unknown. Neither can come to stand for
  // its unknown, so that equation can only come true if its unknown is bound.
  var watchers = copy @watching.get(first.unknown) else Stack.new()
  watchers.push(apart)
  @watching.put(first.unknown, watchers)
  true
}

// Returns the inequalities that are filed under an unknown. Some may have been settled since.
pub fn Store.filed_under(self, unknown: Unknown) -> List<Apart> {
  if @watching.get(unknown) is some(watchers) { watchers.items() } else { [] }
}
