// One line of the search, and what a step does to it. proofs/branch.stet spells out the claims.

part proofs/branch

import ./bindings { Bindings }
import ./goals { Block, Call, Caller, Constraint, Relation, Task }
import ./memory { MemoId, Memory, Recalled, pays_for_call }
import ./patterns { Frame, Pattern }
import ./readings { Reading }
import ./stack { Stack }
import ./store { Apart, Store }

// What's known so far, and the tasks that are left. A copy takes constant time. An open branch
// always has a task.
pub type Branch {
  store: Store,
  agenda: Stack<Job>,
  pub readonly works_for: MemoId? = none,  // Who gets its solutions, if the query doesn't.
  steps_paid: Size = 0,                    // Toward its next task.
}

type Job { task: Task, frame: Frame }

// A branch can find a solution and still go on, if it has alternatives left to try.
pub data Step { fate: Fate, solution: Store? = none, waiter: Waiter? = none }

// A caller that has had all of a memo's answers so far, and can't go on until there's another.
pub data Waiter { memo: MemoId, branch: Frozen<Branch> }

// A branch that comes to a choice tries the alternatives in order, and itself becomes the last one.
pub type Fate =
  | goes_on           // It has entered a relation or a last alternative.
  | tries_more        // An alternative failed or was solved at once, and there are more.
  | splits(Offshoot)  // An alternative goes on by itself, and there are more.
  | pays              // Its next task has more to read than its steps have paid for so far.
  | ends

// A fact is an alternative with no call or choice of its own. It goes on to the goals after it.
pub data Offshoot { branch: Branch, is_fact: Bool }

// The query's unknowns are the first of the store's.
pub fn Branch.new(query: Relation) -> Branch {
  // It starts with the whole query to do, and has ruled nothing out.
  claim result.agenda.contents() is [only]
    and only.frame == 0
    and only.task is :choice([body], 0)
    and body == query.body
  claim result.store.bindings.unknown_count >= query.slot_count
  claim every reading: Reading {
    if reading.prefers_older() { result.store.allows(reading) }
  }

  var store = Store.new(), agenda = Stack<Job>.new()
  frame = store.add_frame(query.slot_count)
  only_alternative: List<Block> = [query.body]
  agenda.push(Job { task: :choice(Frozen.of(only_alternative), 0), frame })
  Branch { store, agenda }
}

// Does the branch's next task, unless it has a large remembered call or answer to read. That's paid
// for first, with steps that do nothing else, so no branch reads more than its own steps allow.
pub fn Branch.step(edit self, relations: Map<Text, Relation>, edit memory: Memory) -> Step {
  claim if result.fate is :pays {
    @has_only_paid(result, old self, relations) and identical(memory, old memory)
  } else {
    @has_done_its_task(result, memory, old self, relations, old memory)
  }

  claim if result.fate is :splits(_) { result.waiter is none }
  claim memory.has_same_answers(old memory)
  claim result.owes_its_waiter_nothing(memory)

  // Testing `is_needed` only saves time. Without remembered relations, no task has a price.
  if memory.is_needed and not @pays_for_task(@steps_paid + 1, relations, memory) {
    @steps_paid += 1
    return Step { fate: :pays }
  }

  was_held = @agenda.first()?.task is some(:solved)
  @steps_paid = 0
  step = @do_task(relations, edit memory)

  // A solution's price isn't known until it's found, so a large one is held until it's paid for.
  // One that was held has just been paid for, and would otherwise be held again, forever.
  if not was_held
      and @works_for is some(memo)
      and step.solution is some(store)
      and not memory.pays_for_solution(1, memo, store) {
    return @hold(store, step)
  }

  step
}

fn Branch.pays_for_task(self, steps: Size, relations: Map<Text, Relation>, memory: Memory) -> Bool {
  job = @agenda.first() else panic("an open branch has a task")
  match job.task {
    :choice(_, _) => true
    :call(call) => relations.get(call.name)?.is_remembered != true
      or pays_for_call(steps, @store.bindings, call.value, job.frame)
    :answers(caller, taken) => memory.pays_for_answer(steps, caller.memo, taken)
    :solved => {
      memo = @works_for else panic("only a remembered call's solution is held")
      memory.pays_for_solution(steps, memo, @store)
    }
  }
}

// Keeps the step's solution open as a branch, which has paid for it with that one step.
fn Branch.hold(edit self, solution: Store, step: Step) -> Step {
  var agenda = Stack<Job>.new()
  agenda.push(Job { task: :solved, frame: 0 })
  held = Branch { store: solution, agenda, works_for: @works_for, steps_paid: 1 }
  if step.fate is :tries_more {
    return Step { fate: :splits(Offshoot { branch: held, is_fact: true }) }
  }

  self = held
  Step { fate: :goes_on, waiter: step.waiter }
}

// Enters one relation, tries one alternative, takes one remembered answer or gives up a solution.
fn Branch.do_task(edit self, relations: Map<Text, Relation>, edit memory: Memory) -> Step {
  claim @makes_its_call(result, memory, old self, relations, old memory)
  claim @tries_its_choice(result, old self)
  claim @takes_its_answer(result, memory, old self)
  claim @gives_up_its_solution(result, old self)
  claim result.splits_plainly(old self) and result.is_for_a_done_task()
  claim memory.has_same_answers(old memory)
  claim result.owes_its_waiter_nothing(memory)

  Job { task, frame } = @agenda.pop() else panic("an open branch has a task")
  match task {
    :call(call) => {
      callee = relations.get(call.name) else panic("a query's calls were checked")
      if callee.is_remembered {
        return @call_remembered(callee, call.value, frame, edit memory)
      }

      @enter(callee, call.value, frame)
    }
    :choice(alternatives, tried) => {
      alternative = alternatives.get(tried) else return Step { fate: :ends }
      if tried == alternatives.size - 1 { return @attempt(alternative, frame) }

      var offshoot = copy self
      @agenda.push(Job { task: :choice(copy alternatives, tried + 1), frame })
      step = offshoot.attempt(alternative, frame)
      split_off(offshoot, step, is_fact: alternative.tasks.is_empty())
    }
    :answers(own, count) => @take_answer(own, count, memory)
    :solved => Step { fate: :ends, solution: @store }
  }
}

// The branch becomes a caller, which takes the memo's answers from the first. If the call is new,
// the caller waits and this branch works the call out, knowing nothing but its arguments.
fn Branch.call_remembered(
  edit self,
  callee: Relation,
  call: Call,
  frame: Frame,
  edit memory: Memory,
) -> Step {
  claim recalled_by(old memory, (old @store).bindings, call, frame) is (expected, later)
    and identical(memory, later)
    and @has_called(result, old self, (old @agenda).contents(), callee, expected, memory)
  claim result.fate is not :splits(_)
  claim memory.has_same_answers(old memory)
  claim result.owes_its_waiter_nothing(memory)

  recalled = memory.recall(@store.bindings, call, frame)
  memo = recalled.memo
  @agenda.push(Job { task: :answers(Frozen.of(caller_of(recalled)), 0), frame: 0 })
  if memory.answer_count(memo) > 0 { return Step { fate: :goes_on } }

  waiter = Waiter { memo, branch: Frozen.of(copy self) }
  if not recalled.is_new { return Step { fate: :ends, waiter } }

  self = Branch { store: blank_store(recalled.unknowns.size), agenda: Stack.new(), works_for: memo }
  Step { ..@enter(callee, recalled.call, 0), waiter }
}

// Its call is written in frame 0, where each slot is the unknown with the same number.
fn caller_of(recalled: Recalled) -> Caller {
  arguments = recalled.unknowns.map(unknown => Pattern.slot(unknown))
  Caller { memo: recalled.memo, call: Call { name: recalled.call.name, arguments } }
}

// The unknowns are frame 0.
fn blank_store(unknown_count: Size) -> Store {
  claim result.bindings.unknown_count >= unknown_count
  claim every reading: Reading {
    if reading.prefers_older() { result.allows(reading) }
  }

  var store = Store.new()
  _ = store.add_frame(unknown_count)
  store
}

// A memo's answers are like a choice's alternatives, except that more may follow the last.
fn Branch.take_answer(edit self, caller: Frozen<Caller>, taken: Size, memory: Memory) -> Step {
  claim @has_taken(result, old self, (old @agenda).contents(), caller.value, taken, memory)
  claim result.splits_plainly(old self)
  claim result.owes_its_waiter_nothing(memory)

  answer = memory.answer(caller.memo, taken)
  var later = copy self
  later.agenda.push(Job { task: :answers(copy caller, taken + 1), frame: 0 })

  step = @enter(answer, caller.call, 0)
  if taken + 1 == memory.answer_count(caller.memo) {
    return Step { ..step, waiter: Waiter { memo: caller.memo, branch: Frozen.of(later) } }
  }

  split_off(replace(edit self, later), step, is_fact: true)
}

// Turns an alternative's own step into its chooser's, which has more to try.
inline fn split_off(take offshoot: Branch, take step: Step, is_fact: Bool) -> Step {
  if step.fate is :ends { return Step { fate: :tries_more, solution: step.solution } }
  Step { fate: :splits(Offshoot { branch: offshoot, is_fact }) }
}

inline fn Branch.enter(edit self, callee: Relation, call: Call, frame: Frame) -> Step {
  callee_frame = add_frame(edit @store, callee, call, frame)
  @attempt(callee.body, callee_frame)
}

// Enters a block, which ends the branch if it fails or leaves nothing to do.
inline fn Branch.attempt(edit self, block: Block, frame: Frame) -> Step {
  claim @carries_on(
    result,
    constrained(old @store, block, frame),
    jobs_of(block, frame) + (old @agenda).contents(),
  )
  claim result.waiter is none and @works_for == old @works_for

  if not constrain(edit @store, block, frame) { return Step { fate: :ends } }

  put_first(edit @agenda, block, frame)
  if @agenda.is_empty() { Step { fate: :ends, solution: @store } } else { Step { fate: :goes_on } }
}

fn put_first(edit agenda: Stack<Job>, block: Block, frame: Frame) {
  claim identical(agenda.contents(), jobs_of(block, frame) + (old agenda).contents())

  for task in reverse block.tasks { agenda.push(Job { task, frame }) }
}

// Makes the frame for a call that's written in `frame`.
fn add_frame(edit store: Store, callee: Relation, call: Call, frame: Frame) -> Frame {
  // Each of the relation's unknowns is new, and no later frame will have it.
  claim result == (old store).bindings.unknown_count
  claim store.bindings.unknown_count >= result + callee.slot_count
  claim every reading: Reading {
    store.allows(reading)
      == ((old store).allows(reading) and every slot, argument in call.arguments {
        reading.of_unknown(result + slot) == reading.of_pattern(argument, frame)
      })
  }

  store.add_frame(callee.slot_count, call.arguments.map(argument => argument.in_frame(frame)))
}

// Applies the block's constraints. Returns false if one can't be met, which spoils the store.
fn constrain(edit store: Store, block: Block, frame: Frame) -> Bool {
  claim if result {
    store.bindings.unknown_count == (old store).bindings.unknown_count
  }

  claim every reading: Reading {
    (result and store.allows(reading))
      == ((old store).allows(reading) and meets(reading, block.constraints, frame))
  }

  for at, constraint in block.constraints {
    invariant store.bindings.unknown_count == (old store).bindings.unknown_count
    invariant every reading: Reading {
      store.allows(reading)
        == ((old store).allows(reading) and meets(reading, block.constraints[..at], frame))
    }

    (left, right) = (constraint.left.in_frame(frame), constraint.right.in_frame(frame))
    holds = if constraint.must_equal {
      store.make_equal(left, right)
    } else {
      store.keep_apart(Apart { left, right })
    }

    if not holds { return false }
  }

  true
}
