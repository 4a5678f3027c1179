// One line of the search, and what a step does to it.

import ./goals { Block, Relation, Task }
import ./patterns { Frame }
import ./stack { Stack }
import ./store { Apart, Store }

// What's known so far, and the tasks that are left. A copy takes constant time. An open branch
// always has a task.
pub type Branch { store: Store, agenda: Stack<Job> }

type Job { task: Task, frame: Frame }

// A branch can find a solution and still go on, if it has alternatives left to try.
pub data Step { fate: Fate, solution: Store? = none }

pub type Fate = goes_on | splits(Branch) | ends

// The query's unknowns are the first of the store's.
pub fn Branch.new(query: Relation) -> Branch {
  var store = Store.new(), agenda = Stack<Job>.new()
  frame = store.add_frame(query.slot_count)
  only_alternative: List<Block> = [query.body]
  agenda.push(Job { task: :choice(Frozen.of(only_alternative), 0), frame })
  Branch { store, agenda }
}

// Enters one relation, or tries one alternative.
pub fn Branch.step(edit self, relations: Map<Text, Relation>) -> Step {
  Job { task, frame } = @agenda.pop() else panic("an open branch has a task")
  match task {
    :call(call) => {
      callee = relations.get(call.name) else panic("a query's calls were checked")
      arguments = call.arguments.map(argument => argument.in_frame(frame))
      callee_frame = @store.add_frame(callee.slot_count, arguments)
      @attempt(callee.body, callee_frame, none)
    }
    :choice(alternatives, tried) => {
      alternative = alternatives.get(tried) else return Step { fate: :ends }
      if tried == alternatives.size - 1 { return @attempt(alternative, frame, none) }

      var others = copy self
      others.agenda.push(Job { task: :choice(copy alternatives, tried + 1), frame })
      @attempt(alternative, frame, others)
    }
  }
}

// Enters a block. `others` is the branch that will try the alternatives after it. If the block
// fails or is solved at once, this branch becomes that one, so that nothing has to split.
fn Branch.attempt(edit self, block: Block, frame: Frame, take others: Branch?) -> Step {
  holds = @enter(block, frame)
  if holds and not @agenda.is_empty() {
    return Step { fate: if take others is some(branch) { :splits(branch) } else { :goes_on } }
  }

  solution = if holds { some(@store) } else { none }
  self = others else return Step { fate: :ends, solution }
  Step { fate: :goes_on, solution }
}

// Applies the block's constraints, and puts its tasks first on the agenda. Returns false if a
// constraint can't be met, which spoils the branch.
fn Branch.enter(edit self, block: Block, frame: Frame) -> Bool {
  for constraint in block.constraints {
    (left, right) = (constraint.left.in_frame(frame), constraint.right.in_frame(frame))
    holds = if constraint.must_equal {
      @store.make_equal(left, right)
    } else {
      @store.keep_apart(Apart { left, right })
    }

    if not holds { return false }
  }

  for task in reverse block.tasks { @agenda.push(Job { task, frame }) }
  true
}
