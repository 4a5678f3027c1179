// The words in which search.stet's claims say what a step does, and the claim that no branch
// starves. None of this runs.

part of search

spec fn left_for(memo: MemoId, waiter: Waiter?) -> [Branch] {
  if waiter is some(left) and left.memo == memo { [left.branch.value] } else { [] }
}

// A claim can't edit a value, so this returns a new one.
fn with_answer(memory: Memory, memo: MemoId, solution: Store) -> Memory {
  var after = copy memory
  _ = after.add_answer(memo, solution)
  after
}

// Nothing calls this. It's the claim that no branch starves, as a loop of real steps: whatever the
// other branches do, an open one gets its turn within two steps for each place in the line. The
// line grows slowly, so that's at most about three times the steps that were taken before.
internal fn Search.run_until_turn_of(edit self, ticket: Ticket) -> Turn {
  require @schedule.is_open(ticket)
  claim result.taken_by == ticket
  claim @steps_taken - old @steps_taken <= 2 * (old @schedule).line_size()
  claim @steps_taken - old @steps_taken <= 3 * (old @steps_taken + 1)

  loop {
    invariant @schedule.keeps(ticket, old @schedule)
    invariant @steps_taken + @schedule.wait(ticket)
      <= old @steps_taken + (old @schedule).wait(ticket)
    decreases @schedule.wait(ticket)

    turn = @step()
    if turn.taken_by == ticket { return turn }
  }
}
