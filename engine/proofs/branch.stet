// The words in which branch.stet's claims say what a step does. None of this runs.

part of branch

// A claim can't edit a value, so the next five return a new one.

pub fn Branch.stepped(
  self,
  relations: Map<Text, Relation>,
  memory: Memory,
) -> (Branch, Step, Memory) {
  var after = copy self, later_memory = copy memory
  step = after.step(relations, edit later_memory)
  (after, step, later_memory)
}

fn with_task_done(
  branch: Branch,
  relations: Map<Text, Relation>,
  memory: Memory,
) -> (Branch, Step, Memory) {
  var after = copy branch, later_memory = copy memory
  after.steps_paid = 0
  step = after.do_task(relations, edit later_memory)
  (after, step, later_memory)
}

fn recalled_by(memory: Memory, bindings: Bindings, call: Call, frame: Frame) -> (Recalled, Memory) {
  var after = copy memory
  recalled = after.recall(bindings, call, frame)
  (recalled, after)
}

fn with_frame(store: Store, callee: Relation, call: Call, frame: Frame) -> (Store, Frame) {
  var after = copy store
  callee_frame = add_frame(edit after, callee, call, frame)
  (after, callee_frame)
}

fn constrained(store: Store, block: Block, frame: Frame) -> Store? {
  var after = copy store
  if constrain(edit after, block, frame) { after } else { none }
}

spec fn meets(reading: Reading, constraints: [Constraint], frame: Frame) -> Bool {
  every each in constraints {
    (reading.of_pattern(each.left, frame) == reading.of_pattern(each.right, frame))
      == each.must_equal
  }
}

spec fn jobs_of(block: Block, frame: Frame) -> [Job] {
  block.tasks.map(task => Job { task, frame })
}

spec fn Branch.is_at(self, store: Store, jobs: [Job]) -> Bool {
  identical(@store, store) and identical(@agenda.contents(), jobs)
}

// Whether the branch itself took on a block that left this store, if any, and these jobs.
spec fn Branch.carries_on(self, step: Step, store: Store?, jobs: [Job]) -> Bool {
  if store is some(met) and jobs.size > 0 {
    step.fate is :goes_on and step.solution is none and @is_at(met, jobs)
  } else {
    step.fate is :ends and identical(step.solution, store)
  }
}

// The same, for an alternative that has others after it.
spec fn Step.splits_off(self, store: Store?, jobs: [Job]) -> Bool {
  if store is some(met) and jobs.size > 0 {
    @fate is :splits(offshoot) and @solution is none and offshoot.branch.is_at(met, jobs)
  } else {
    @fate is :tries_more and identical(@solution, store)
  }
}

// Whether the step is as `done` was, except that its solution is now an open branch, which works
// for the same call and has only to hand that on.
spec fn Branch.has_held(self, step: Step, after: Branch, done: Step) -> Bool {
  solution = done.solution else return false
  held = if step.fate is :splits(offshoot) { offshoot.branch } else { self }
  held.is_at(solution, [Job { task: :solved, frame: 0 }])
    and held.works_for is not none
    and held.works_for == after.works_for
    and step.solution is none
    and identical(step.waiter, done.waiter)
    and if done.fate is :ends {
      step.fate is :goes_on
    } else {
      step.fate is :splits(_) and identical(self, after)
    }
}

// Whether the branch's next task is to take an answer that the memo doesn't have yet.
pub spec fn Branch.has_had_all(self, memo: MemoId, memory: Memory) -> Bool {
  @agenda.contents().first() is some(job)
    and job.task is :answers(caller, taken)
    and caller.memo == memo
    and taken == memory.answers_of(memo).size
}

// Whether this is the branch that was `before`, with its store as it was, which has had `taken` of
// the caller's answers and then has these jobs.
spec fn Branch.is_caller(self, before: Branch, caller: Caller, taken: Int, jobs: [Job]) -> Bool {
  identical(@store, before.store)
    and @works_for == before.works_for
    and @agenda.contents().first() is some(job)
    and job.task is :answers(own, count)
    and identical(own.value, caller)
    and count == taken
    and identical(@agenda.contents()[1..], jobs)
}

// Whether the caller is kept, to take every answer from the first. A call that's new is begun, from
// a store that has nothing of the caller's, and one that isn't new is not.
spec fn Branch.has_called(
  self,
  step: Step,
  before: Branch,
  jobs: [Job],
  callee: Relation,
  recalled: Recalled,
  memory: Memory,
) -> Bool {
  caller = caller_of(recalled)
  if memory.answers_of(recalled.memo).size > 0 {
    return step is Step { fate: :goes_on, solution: none, waiter: none }
      and @is_caller(before, caller, 0, jobs)
  }

  step.waiter is some(waiter)
    and waiter.memo == recalled.memo
    and waiter.branch.is_caller(before, caller, 0, jobs)
    and if recalled.is_new {
      (framed, inner) = with_frame(blank_store(recalled.unknowns.size), callee, recalled.call, 0)
      @works_for == recalled.memo
        and @carries_on(step, constrained(framed, callee.body, inner), jobs_of(callee.body, inner))
    } else {
      step.fate is :ends and step.solution is none
    }
}

// Whether the caller has tried its next answer, and is kept to take the later ones.
spec fn Branch.has_taken(
  self,
  step: Step,
  before: Branch,
  jobs: [Job],
  caller: Caller,
  taken: Int,
  memory: Memory,
) -> Bool {
  answers = memory.answers_of(caller.memo)
  answer = answers.get(taken) else return false
  (framed, inner) = with_frame(before.store, answer, caller.call, 0)
  (store, left) = (constrained(framed, answer.body, inner), jobs_of(answer.body, inner) + jobs)
  @works_for == before.works_for
    and if step.waiter is some(waiter) {
      waiter.memo == caller.memo
        and waiter.branch.is_caller(before, caller, taken + 1, jobs)
        and @carries_on(step, store, left)
    } else {
      taken + 1 < answers.size
        and @is_caller(before, caller, taken + 1, jobs)
        and step.splits_off(store, left)
    }
}
