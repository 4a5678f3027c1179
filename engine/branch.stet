// One line of the search, and what a step does to it.

import ./goals { Block, Relation, Task }
import ./patterns { Frame }
import ./stack { Stack }
import ./store { Apart, Store }

// What's known so far, and the tasks that are left. A copy takes constant time. An open branch
// always has a task.
pub type Branch { store: Store, agenda: Stack<Job> }

type Job { task: Task, frame: Frame }

// A branch can find a solution and still go on, if it has alternatives left to try.
pub data Step { fate: Fate, solution: Store? = none }

// A branch that comes to a choice tries the alternatives in order, and itself becomes the last one.
pub type Fate =
  | goes_on           // It has entered a relation or a last alternative.
  | tries_more        // An alternative failed or was solved at once, and there are more.
  | splits(Offshoot)  // An alternative goes on by itself, and there are more.
  | ends

// A fact is an alternative with no call or choice of its own. It goes on to the goals after it.
pub data Offshoot { branch: Branch, is_fact: Bool }

// The query's unknowns are the first of the store's.
pub fn Branch.new(query: Relation) -> Branch {
  var store = Store.new(), agenda = Stack<Job>.new()
  frame = store.add_frame(query.slot_count)
  only_alternative: List<Block> = [query.body]
  agenda.push(Job { task: :choice(Frozen.of(only_alternative), 0), frame })
  Branch { store, agenda }
}

// Enters one relation, or tries one alternative.
pub fn Branch.step(edit self, relations: Map<Text, Relation>) -> Step {
  Job { task, frame } = @agenda.pop() else panic("an open branch has a task")
  match task {
    :call(call) => {
      callee = relations.get(call.name) else panic("a query's calls were checked")
      arguments = call.arguments.map(argument => argument.in_frame(frame))
      callee_frame = @store.add_frame(callee.slot_count, arguments)
      @attempt(callee.body, callee_frame)
    }
    :choice(alternatives, tried) => {
      alternative = alternatives.get(tried) else return Step { fate: :ends }
      if tried == alternatives.size - 1 { return @attempt(alternative, frame) }

      var offshoot = copy self
      @agenda.push(Job { task: :choice(copy alternatives, tried + 1), frame })
      step = offshoot.attempt(alternative, frame)
      if step.fate is :ends { return Step { fate: :tries_more, solution: step.solution } }
      Step { fate: :splits(Offshoot { branch: offshoot, is_fact: alternative.tasks.is_empty() }) }
    }
  }
}

// Enters a block, which ends the branch if it fails or leaves nothing to do.
fn Branch.attempt(edit self, block: Block, frame: Frame) -> Step {
  if not @enter(block, frame) { return Step { fate: :ends } }
  if @agenda.is_empty() { Step { fate: :ends, solution: @store } } else { Step { fate: :goes_on } }
}

// Applies the block's constraints, and puts its tasks first on the agenda. Returns false if a
// constraint can't be met, which spoils the branch.
fn Branch.enter(edit self, block: Block, frame: Frame) -> Bool {
  for constraint in block.constraints {
    (left, right) = (constraint.left.in_frame(frame), constraint.right.in_frame(frame))
    holds = if constraint.must_equal {
      @store.make_equal(left, right)
    } else {
      @store.keep_apart(Apart { left, right })
    }

    if not holds { return false }
  }

  for task in reverse block.tasks { @agenda.push(Job { task, frame }) }
  true
}
