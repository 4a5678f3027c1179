// The words in which branch.stet's claims say what a step does. None of this runs.

part of branch

// A claim can't edit a value, so the next five return a new one.

pub fn Branch.stepped(
  self,
  relations: Map<Text, Relation>,
  memory: Memory,
) -> (Branch, Step, Memory) {
  var after = copy self, later_memory = copy memory
  step = after.step(relations, edit later_memory)
  (after, step, later_memory)
}

fn with_task_done(
  branch: Branch,
  relations: Map<Text, Relation>,
  memory: Memory,
) -> (Branch, Step, Memory) {
  var after = copy branch, later_memory = copy memory
  after.steps_paid = 0
  step = after.do_task(relations, edit later_memory)
  (after, step, later_memory)
}

fn recalled_by(memory: Memory, bindings: Bindings, call: Call, frame: Frame) -> (Recalled, Memory) {
  var after = copy memory
  recalled = after.recall(bindings, call, frame)
  (recalled, after)
}

fn with_frame(store: Store, callee: Relation, call: Call, frame: Frame) -> (Store, Frame) {
  var after = copy store
  callee_frame = add_frame(edit after, callee, call, frame)
  (after, callee_frame)
}

fn constrained(store: Store, block: Block, frame: Frame) -> Store? {
  var after = copy store
  if constrain(edit after, block, frame) { after } else { none }
}

// In each of the next few, `before` has taken the step and is now `self`, and the memory was
// `earlier`.

// Paying changes nothing else, and an ordinary call or a choice is never paid for.
spec fn Branch.has_only_paid(
  self,
  step: Step,
  before: Branch,
  relations: Map<Text, Relation>,
) -> Bool {
  identical(self, Branch { ..before, steps_paid: before.steps_paid + 1 })
    and step.solution is none
    and step.waiter is none
    and before.agenda.contents().first() is some(job)
    and job.task is not :choice(_, _)
    and if job.task is :call(called) {
      relations.get(called.name)?.is_remembered == true
    } else {
      true
    }
}

// It's as `do_task` left it. A solution for a remembered call may be held, but isn't lost.
spec fn Branch.has_done_its_task(
  self,
  step: Step,
  memory: Memory,
  before: Branch,
  relations: Map<Text, Relation>,
  earlier: Memory,
) -> Bool {
  (after, done, later) = with_task_done(before, relations, earlier)
  identical(memory, later)
    and ((identical(self, after) and identical(step, done)) or @has_held(step, after, done))
}

// An ordinary call is replaced by the body of its relation, and a remembered one by its answers.
spec fn Branch.makes_its_call(
  self,
  step: Step,
  memory: Memory,
  before: Branch,
  relations: Map<Text, Relation>,
  earlier: Memory,
) -> Bool {
  jobs = before.agenda.contents()
  job = jobs.first() else return true
  :call(called) = job.task else return true
  relation = relations.get(called.name) else return false
  if relation.is_remembered {
    (recalled, later) = recalled_by(earlier, before.store.bindings, called.value, job.frame)
    return identical(memory, later)
      and @has_called(step, before, jobs[1..], relation, recalled, memory)
  }

  (framed, inner) = with_frame(before.store, relation, called.value, job.frame)
  left = jobs_of(relation.body, inner) + jobs[1..]
  @carries_on(step, constrained(framed, relation.body, inner), left)
    and step.waiter is none
    and @works_for == before.works_for
}

// A choice tries its next alternative, and keeps all of the later ones, with the store as it was.
spec fn Branch.tries_its_choice(self, step: Step, before: Branch) -> Bool {
  jobs = before.agenda.contents()
  job = jobs.first() else return true
  :choice(blocks, at) = job.task else return true
  if step.waiter is not none or @works_for != before.works_for { return false }
  if at >= blocks.size { return step.fate is :ends and step.solution is none }

  store = constrained(before.store, blocks[at], job.frame)
  left = jobs_of(blocks[at], job.frame) + jobs[1..]
  if at == blocks.size - 1 { return @carries_on(step, store, left) }

  later = Job { task: :choice(blocks, at + 1), frame: job.frame }
  step.splits_off(store, left) and @is_at(before.store, [later] + jobs[1..])
}

// A caller tries its next answer, and is kept for the later ones.
spec fn Branch.takes_its_answer(self, step: Step, memory: Memory, before: Branch) -> Bool {
  jobs = before.agenda.contents()
  job = jobs.first() else return true
  :answers(caller, taken) = job.task else return true
  @has_taken(step, before, jobs[1..], caller.value, taken, memory)
}

// A solution that was held is handed on as it is.
spec fn Branch.gives_up_its_solution(self, step: Step, before: Branch) -> Bool {
  if before.agenda.contents().first()?.task is not some(:solved) { return true }
  identical(step, Step { fate: :ends, solution: before.store }) and @works_for == before.works_for
}

// An offshoot works for whoever its chooser did, and the step that makes one leaves no waiter.
spec fn Step.splits_plainly(self, before: Branch) -> Bool {
  :splits(added) = @fate else return true
  added.branch.works_for == before.works_for and @waiter is none
}

// It doesn't pay, and only has a solution if its branch has ended or has more to try.
spec fn Step.is_for_a_done_task(self) -> Bool {
  @fate is not :pays
    and (@solution is none or @fate is :ends or (@fate is :tries_more and @waiter is none))
}

// A caller is only left waiting once it has had all of its memo's answers.
spec fn Step.owes_its_waiter_nothing(self, memory: Memory) -> Bool {
  if @waiter is some(waiter) { waiter.branch.has_had_all(waiter.memo, memory) } else { true }
}

spec fn meets(reading: Reading, constraints: [Constraint], frame: Frame) -> Bool {
  every each in constraints {
    (reading.of_pattern(each.left, frame) == reading.of_pattern(each.right, frame))
      == each.must_equal
  }
}

spec fn jobs_of(block: Block, frame: Frame) -> [Job] {
  block.tasks.map(task => Job { task, frame })
}

spec fn Branch.is_at(self, store: Store, jobs: [Job]) -> Bool {
  identical(@store, store) and identical(@agenda.contents(), jobs)
}

// Whether the branch itself took on a block that left this store, if any, and these jobs.
spec fn Branch.carries_on(self, step: Step, store: Store?, jobs: [Job]) -> Bool {
  if store is some(met) and jobs.size > 0 {
    step.fate is :goes_on and step.solution is none and @is_at(met, jobs)
  } else {
    step.fate is :ends and identical(step.solution, store)
  }
}

// The same, for an alternative that has others after it.
spec fn Step.splits_off(self, store: Store?, jobs: [Job]) -> Bool {
  if store is some(met) and jobs.size > 0 {
    @fate is :splits(offshoot) and @solution is none and offshoot.branch.is_at(met, jobs)
  } else {
    @fate is :tries_more and identical(@solution, store)
  }
}

// Whether the step is as `done` was, except that its solution is now an open branch, which works
// for the same call and has only to hand that on.
spec fn Branch.has_held(self, step: Step, after: Branch, done: Step) -> Bool {
  solution = done.solution else return false
  held = if step.fate is :splits(offshoot) { offshoot.branch } else { self }
  held.is_at(solution, [Job { task: :solved, frame: 0 }])
    and held.works_for is not none
    and held.works_for == after.works_for
    and step.solution is none
    and identical(step.waiter, done.waiter)
    and if done.fate is :ends {
      step.fate is :goes_on
    } else {
      step.fate is :splits(_) and identical(self, after)
    }
}

// Whether the branch's next task is to take an answer that the memo doesn't have yet.
pub spec fn Branch.has_had_all(self, memo: MemoId, memory: Memory) -> Bool {
  @agenda.contents().first() is some(job)
    and job.task is :answers(caller, taken)
    and caller.memo == memo
    and taken == memory.answers_of(memo).size
}

// Whether this is the branch that was `before`, with its store as it was, which has had `taken` of
// the caller's answers and then has these jobs.
spec fn Branch.is_caller(self, before: Branch, caller: Caller, taken: Int, jobs: [Job]) -> Bool {
  identical(@store, before.store)
    and @works_for == before.works_for
    and @agenda.contents().first() is some(job)
    and job.task is :answers(own, count)
    and identical(own.value, caller)
    and count == taken
    and identical(@agenda.contents()[1..], jobs)
}

// Whether the caller is kept, to take every answer from the first. A call that's new is begun, from
// a store that has nothing of the caller's, and one that isn't new is not.
spec fn Branch.has_called(
  self,
  step: Step,
  before: Branch,
  jobs: [Job],
  callee: Relation,
  recalled: Recalled,
  memory: Memory,
) -> Bool {
  caller = caller_of(recalled)
  if memory.answers_of(recalled.memo).size > 0 {
    return step is Step { fate: :goes_on, solution: none, waiter: none }
      and @is_caller(before, caller, 0, jobs)
  }

  step.waiter is some(waiter)
    and waiter.memo == recalled.memo
    and waiter.branch.is_caller(before, caller, 0, jobs)
    and if recalled.is_new {
      (framed, inner) = with_frame(blank_store(recalled.unknowns.size), callee, recalled.call, 0)
      @works_for == recalled.memo
        and @carries_on(step, constrained(framed, callee.body, inner), jobs_of(callee.body, inner))
    } else {
      step.fate is :ends and step.solution is none
    }
}

// Whether the caller has tried its next answer, and is kept to take the later ones.
spec fn Branch.has_taken(
  self,
  step: Step,
  before: Branch,
  jobs: [Job],
  caller: Caller,
  taken: Int,
  memory: Memory,
) -> Bool {
  answers = memory.answers_of(caller.memo)
  answer = answers.get(taken) else return false
  (framed, inner) = with_frame(before.store, answer, caller.call, 0)
  (store, left) = (constrained(framed, answer.body, inner), jobs_of(answer.body, inner) + jobs)
  @works_for == before.works_for
    and if step.waiter is some(waiter) {
      waiter.memo == caller.memo
        and waiter.branch.is_caller(before, caller, taken + 1, jobs)
        and @carries_on(step, store, left)
    } else {
      taken + 1 < answers.size
        and @is_caller(before, caller, taken + 1, jobs)
        and step.splits_off(store, left)
    }
}
