// The words in which claims speak of a schedule. None of this runs.

part of schedule

spec fn spares(line: [Place], ticket: Ticket, choice: Size) -> Int {
  line.count_of(:spare(ticket, choice))
}

// The most turns that can go to other branches before this one has its next.
pub spec fn Schedule.wait(self, ticket: Ticket) -> Int {
  2 * (@line.items().find(:own(ticket)) else @line.size) + if @is_line_next { 0 } else { 1 }
}

pub spec fn Schedule.line_size(self) -> Int { @line.size }

// Whether the line is no longer than this many finished turns can make it, even if every waiter
// woke. Each turn may add a branch, and every other one a spare place.
pub spec fn Schedule.is_within(self, turns: Int) -> Bool {
  @on_turn is none
    and 2 * (@line.size + @waiter_count) <= 3 * turns + if @is_line_next { 2 } else { 3 }
}

pub spec fn Schedule.is_on_turn(self, ticket: Ticket) -> Bool {
  @on_turn == ticket and @is_open(ticket)
}

// Whether the turn that was being taken earlier has ended, and has added one branch at most.
pub spec fn Schedule.has_ended_turn(self, earlier: Schedule<T>) -> Bool {
  @on_turn is none
    and @is_line_next == earlier.is_line_next
    and @line.size + @waiter_count <= earlier.line.size + earlier.waiter_count + 1
}

pub spec fn Schedule.waiters_of(self, memo: MemoId) -> [T] {
  if @waiters.get(memo) is some(all) { all.map(each => each.1) } else { [] }
}

pub spec fn Schedule.branch_of(self, ticket: Ticket) -> T? {
  if @entries.get(ticket) is some(entry) { entry.branch } else { none }
}

// The ticket that the next new branch will get.
pub spec fn Schedule.unused_ticket(self) -> Ticket { @next_ticket }

// Whether a branch that was open earlier is still open, and hasn't changed.
pub spec fn Schedule.keeps(self, ticket: Ticket, earlier: Schedule<T>) -> Bool {
  @is_open(ticket) and identical(@entries.get(ticket), earlier.entries.get(ticket))
}

// Whether every other branch that was open earlier is as it was, and as far from its turn.
pub spec fn Schedule.leaves_others_alone(self, ticket: Ticket, earlier: Schedule<T>) -> Bool {
  every other: Ticket {
    if earlier.is_open(other) and other != ticket {
      @keeps(other, earlier) and @wait(other) == earlier.wait(other)
    }
  }
}

// Whether no branch has been opened but the one with the next ticket.
pub spec fn Schedule.opens_one_at_most(self, earlier: Schedule<T>) -> Bool {
  every other: Ticket {
    if @is_open(other) { earlier.is_open(other) or other == earlier.unused_ticket() }
  }
}

pub spec fn Schedule.has_same_branches(self, earlier: Schedule<T>) -> Bool {
  @unused_ticket() == earlier.unused_ticket()
    and not @is_open(@unused_ticket())
    and every each: Ticket {
      identical(@branch_of(each), earlier.branch_of(each))
        and @is_open(each) == earlier.is_open(each)
    }
}

// Whether each branch that was open earlier is as it was, and as far from its turn, and any new
// ones have new tickets.
pub spec fn Schedule.only_adds_branches(self, earlier: Schedule<T>) -> Bool {
  (every ticket: Ticket {
    if earlier.is_open(ticket) {
      @keeps(ticket, earlier) and @wait(ticket) == earlier.wait(ticket)
    }
  })
    and every ticket: Ticket {
      if ticket < earlier.unused_ticket() or earlier.is_open(ticket) {
        identical(@branch_of(ticket), earlier.branch_of(ticket))
      }
    }
}

// Whether the memo's waiters have been opened, and no others.
pub spec fn Schedule.has_woken(self, memo: MemoId, earlier: Schedule<T>) -> Bool {
  woken = earlier.waiters_of(memo)
  @waiters_of(memo).size == 0
    and (every other: MemoId {
      other == memo or identical(@waiters_of(other), earlier.waiters_of(other))
    })
    and every ticket: Ticket {
      if ticket < earlier.next_ticket {
        identical(@branch_of(ticket), earlier.branch_of(ticket))
      } else {
        identical(@branch_of(ticket), woken.get(ticket - earlier.next_ticket))
      }
    }
}
