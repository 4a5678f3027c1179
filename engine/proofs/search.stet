// The words in which search.stet's claims say what a step does, and the claim that no branch
// starves. None of this runs.

part of search

// Each function that takes `earlier` compares a search with how it was before the step, which the
// branch with the ticket took.

// What that branch's own step comes to: the branch afterward, the Step and the memory.
spec fn Search.step_of(self, ticket: Ticket) -> (Branch, Step, Memory)? {
  before = @schedule.branch_of(ticket) else return none
  before.stepped(@relations.value, @memory)
}

// Whatever the step does, it leaves every other branch as it was, and nearer to its own turn.
spec fn Search.brings_others_nearer(self, ticket: Ticket, earlier: Search) -> Bool {
  every other: Ticket {
    if earlier.schedule.is_open(other) and other != ticket {
      @schedule.keeps(other, earlier.schedule)
        and @schedule.wait(other) < earlier.schedule.wait(other)
    }
  }
}

// The branch has taken its step, and what that leaves open stays open.
spec fn Search.keeps_what_goes_on(self, ticket: Ticket, earlier: Search) -> Bool {
  (after, taken, _) = earlier.step_of(ticket) else return false
  identical(@schedule.branch_of(ticket), if taken.fate is :ends { none } else { some(after) })
    and if taken.fate is :splits(added) {
      identical(@schedule.branch_of(earlier.schedule.unused_ticket()), some(added.branch))
    } else {
      true
    }
}

// Unless the step solves a remembered call, it opens no branch but one that it splits off.
spec fn Search.opens_no_other_branch(self, ticket: Ticket, earlier: Search) -> Bool {
  (after, taken, _) = earlier.step_of(ticket) else return false
  every other: Ticket {
    if @schedule.is_open(other) and not earlier.schedule.is_open(other) {
      (other == earlier.schedule.unused_ticket() and taken.fate is :splits(_))
        or (taken.solution is not none and after.works_for is not none)
    }
  }
}

// A solution goes to whoever its branch works for, and nothing else goes to either.
spec fn Search.hands_on_its_solution(self, turn: Turn, earlier: Search) -> Bool {
  (after, taken, memory) = earlier.step_of(turn.taken_by) else return false
  store = taken.solution else return turn.answer is none and identical(@memory, memory)
  if after.works_for is some(owner) {
    turn.answer is none and identical(@memory, with_answer(memory, owner, store))
  } else {
    identical(turn.answer, some(read_answer(store, @names))) and identical(@memory, memory)
  }
}

spec fn listed(answer: Answer?) -> [Answer] {
  if answer is some(given) { [given] } else { [] }
}

// The branch has taken its step, and nothing that came of that is dropped.
spec fn Search.has_advanced(self, move: Move, earlier: Search) -> Bool {
  (after, taken, memory) = earlier.step_of(move.taken_by) else return false
  records_fate(@schedule, move.taken_by, after, taken.fate, earlier.schedule)
    and records_waiter(@schedule, taken.waiter, earlier.schedule)
    and identical(@memory, memory)
    and identical(move.solution, taken.solution)
    and move.works_for == after.works_for
}

// The ticket's branch is `after` unless it has ended, and any that it split off has the next
// ticket.
spec fn records_fate(
  schedule: Schedule<Branch>,
  ticket: Ticket,
  after: Branch?,
  fate: Fate,
  earlier: Schedule<Branch>,
) -> Bool {
  identical(schedule.branch_of(ticket), if fate is :ends { none } else { after })
    and identical(
      schedule.branch_of(earlier.unused_ticket()),
      if fate is :splits(added) { some(added.branch) } else { none },
    )
}

// Every memo keeps its waiters, and the new one, if any, comes after its own memo's.
spec fn records_waiter(
  schedule: Schedule<Branch>,
  waiter: Waiter?,
  earlier: Schedule<Branch>,
) -> Bool {
  every memo: MemoId {
    identical(schedule.waiters_of(memo), earlier.waiters_of(memo) + left_for(memo, waiter))
  }
}

spec fn left_for(memo: MemoId, waiter: Waiter?) -> [Branch] {
  if waiter is some(left) and left.memo == memo { [left.branch.value] } else { [] }
}

// A new answer opens just its memo's waiters, and a repeat changes nothing.
spec fn Search.wakes_for_a_new_answer(self, memo: MemoId, earlier: Search) -> Bool {
  if @memory.answers_of(memo).size > earlier.memory.answers_of(memo).size {
    @schedule.has_woken(memo, earlier.schedule)
  } else {
    identical(@schedule, earlier.schedule)
  }
}

// A claim can't edit a value, so this returns a new one.
fn with_answer(memory: Memory, memo: MemoId, solution: Store) -> Memory {
  var after = copy memory
  _ = after.add_answer(memo, solution)
  after
}

// Nothing calls this. It's the claim that no branch starves, as a loop of real steps: whatever the
// other branches do, an open one gets its turn within two steps for each place in the line. The
// line grows slowly, so that's at most about three times the steps that were taken before.
internal fn Search.run_until_turn_of(edit self, ticket: Ticket) -> Turn {
  require @schedule.is_open(ticket)
  claim result.taken_by == ticket
  claim @steps_taken - old @steps_taken <= 2 * (old @schedule).line_size()
  claim @steps_taken - old @steps_taken <= 3 * (old @steps_taken + 1)

  loop {
    invariant @schedule.keeps(ticket, old @schedule)
    invariant @steps_taken + @schedule.wait(ticket)
      <= old @steps_taken + (old @schedule).wait(ticket)
    decreases @schedule.wait(ticket)

    turn = @step()
    if turn.taken_by == ticket { return turn }
  }
}
