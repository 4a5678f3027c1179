// Decides which open branch takes the next step.
//
// Turns alternate between two ways of choosing, because each alone is fair only in the limit.
// - The line serves every branch in rotation. But a branch that splits without end fills the line,
//   and its neighbors then wait exponentially long.
// - The shares divide a choice's turns equally among its alternatives. But a branch that's inside n
//   choices, each with another endless alternative, is then left with one turn in 2^n.
//
// Four files do this, and each only calls those below it.
// - schedule.stet holds the branches and the line, and asks the shares for every other turn.
// - shares.stet takes such a turn down the query's tree of choices. If it comes to a waiter, it
//   goes on down the tree of a memo whose work the waiter needs, until it comes to an open branch.
// - choice_trees.stet has those trees, and says which side of each choice is next.
// - needs.stet knows which memos wait for which, so it says which tree a waiter's turn goes on to,
//   or that the waiter's memo has ended.
//
// They share these words.
// - An open branch has something to do, and is named by a Ticket.
// - A memo is one remembered call, and is named by a MemoId. Its work is the branches that find its
//   answers.
// - A waiter is a branch that has had all of a memo's answers so far, and is named by a WaiterId.
//   It isn't open until the next answer wakes it, and then it gets a new ticket.
// - A chooser is a branch that's partway through trying the alternatives of a choice.
// - An open branch has a place in the line, and a seat in a tree. A waiter only has a seat.

part proofs/schedule

import ./memory { MemoId }
import ./shares { Seat, Shares, WaiterId }

// The line may still hold places for branches that have closed, and spare ones for choices that
// have ended. They're dropped as they reach the front.
pub type Schedule<T: Owned> {
  // Not an IdMap, since an unoptimized build checks all of one each time that it grows.
  entries: Map<Ticket, Entry<T>>,
  next_ticket: Ticket,
  line: Deque<Place>,
  shares: Shares,
  waiters: Map<MemoId, List<(WaiterId, T)>> = Map(),  // These aren't open, and take no steps.
  waiter_count: Size = 0,
  is_line_next: Bool = true,
  most_open: ProofOnly<Size> = proof_only(1),      // The most branches that have been open at once.
  on_turn: ProofOnly<Ticket?> = proof_only(none),  // Its turn's outcome isn't recorded yet.
}
  claim every ticket: Ticket {
    if @entries.has(ticket) { ticket < @next_ticket and @line.items().has(:own(ticket)) }
  }
  claim @entries.size <= @most_open
  // No choice has as many spare places as there have been branches.
  claim every ticket: Ticket {
    every choice: Size { spares(@line.items(), ticket, choice) < @most_open }
  }
  // A choice earns each spare place by trying an alternative, and gets none for its first.
  claim every ticket: Ticket {
    if @entries.get(ticket) is some(entry) {
      spares(@line.items(), ticket, entry.progress.choice)
        <= if @on_turn == ticket { entry.progress.tried } else { max(entry.progress.tried - 1, 0) }
    }
  }
  // A choice that hasn't begun has none.
  claim every ticket: Ticket {
    every choice: Size {
      if ticket >= @next_ticket
          or (@entries.get(ticket) is some(entry) and choice > entry.progress.choice) {
        spares(@line.items(), ticket, choice) == 0
      }
    }
  }

// Names one branch, and is never used for another.
pub type Ticket = Size

// A place in the line. Each open branch has its own, and may have spare ones for one of its
// choices, which they name by number so that its next choice can't use them.
type Place = own(Ticket) | spare(Ticket, Size)

type Entry<T: Owned> { branch: T, seat: Seat, progress: Progress = Progress {} }

// How far a branch has got through the choice that it's in the middle of, if any.
type Progress { choice: Size = 0, tried: Size = 0, facts_opened: Size = 0 }

// Whether a choice has had little work, for a line of this many branches. While that's so, its
// places in the line double in each round. With only one, it would try one alternative in a round,
// and splitting branches can make each round twice as long as the last.
//
// Opening n facts is worth n^2 turns, as it is in the shares, so that a table doesn't fill the
// line.
fn Progress.is_behind(self, branch_count: Size) -> Bool {
  @tried > 0 and @tried + @facts_opened * @facts_opened < branch_count
}

pub fn Schedule.new(take first: T) -> Schedule<T> {
  var entries = Map<Ticket, Entry<T>>(), shares = Shares.new()
  entries[0] = Entry { branch: first, seat: shares.add_first(0) }
  Schedule { entries, next_ticket: 1, line: Deque<Place>.of([:own(0)]), shares }
}

pub fn Schedule.size(self) -> Size { @entries.size }

pub fn Schedule.is_open(self, ticket: Ticket) -> Bool { @entries.has(ticket) }

pub fn Schedule.branch(self, ticket: Ticket) -> edit T { @entries[ticket].branch }

// Returns the branch whose turn it is. The turn ends with `note_try`, `end_choice`,
// `pass` or `close`.
pub fn Schedule.next_turn(edit self) -> Ticket {
  require @size() > 0
  proved require @on_turn is none
  claim @on_turn == result and @is_line_next != old @is_line_next
  claim @line.size <= (old @line).size + if old @is_line_next { 1 } else { 0 }
  claim every ticket: Ticket {
    if (old self).is_open(ticket) {
      @keeps(ticket, old self) and (result == ticket or @wait(ticket) < (old self).wait(ticket))
    }
  }

  if not @is_line_next {
    @is_line_next = true
    ticket = @shares.next_turn() else panic("every open branch has a share")
    @on_turn = proof_only(some(ticket))
    return ticket
  }

  @is_line_next = false
  loop {
    front = @line.pop_front() else panic("every open branch is in the line")
    :own(ticket) | :spare(ticket, _) = front
    entry = @entries.get(ticket) else continue
    if front is :spare(_, choice) and choice != entry.progress.choice { continue }

    @line.push_back(front)
    if entry.progress.is_behind(@size()) { @line.push_back(:spare(ticket, entry.progress.choice)) }
    @on_turn = proof_only(some(ticket))
    return ticket
  }
}

// Adds a branch for an alternative of the choice that `parent` is making.
pub fn Schedule.split(edit self, parent: Ticket, take branch: T) {
  claim @opens_one_at_most(old self)
  claim every ticket: Ticket {
    if (old self).is_open(ticket) {
      @keeps(ticket, old self) and @wait(ticket) == (old self).wait(ticket)
    }
  }

  @open(branch, @shares.split(@entries[parent].seat, @next_ticket))
}

// Adds a branch that waits for the memo's next answer, as the rest of the choice that `parent` is
// making.
pub fn Schedule.add_waiter(edit self, parent: Ticket, take branch: T, memo: MemoId) {
  claim identical(self, Schedule {
    ..old self,
    shares: @shares,
    waiters: @waiters,
    waiter_count: old @waiter_count + 1,
  })

  claim identical(@waiters_of(memo), (old self).waiters_of(memo) + [branch])
  claim every other: MemoId {
    other == memo or identical(@waiters_of(other), (old self).waiters_of(other))
  }

  waiter = @shares.add_waiter(@entries[parent].seat, memo)
  @waiters.get_or_insert(memo, []).push((waiter, branch))
  @waiter_count += 1
}

// Records that a branch has begun a memo's work.
pub fn Schedule.begin_memo(edit self, ticket: Ticket, memo: MemoId) {
  claim identical(self, Schedule { ..old self, shares: @shares, entries: @entries })
  claim every each: Ticket { identical(@branch_of(each), (old self).branch_of(each)) }
  claim every other: Ticket {
    other == ticket or identical(@entries.get(other), (old @entries).get(other))
  }

  edit entry = @entries[ticket]
  entry.seat = @shares.begin_memo(entry.seat, memo, ticket)
}

// Opens the memo's waiters.
pub fn Schedule.wake(edit self, memo: MemoId) {
  claim @has_woken(memo, old self)
  claim @line.size + @waiter_count == (old @line).size + old @waiter_count
  claim @on_turn == old @on_turn and @is_line_next == old @is_line_next
  claim every ticket: Ticket {
    if (old self).is_open(ticket) {
      @keeps(ticket, old self) and @wait(ticket) == (old self).wait(ticket)
    }
  }

  woken = @waiters.swap_remove(memo) else return
  spec all = woken
  for at, (waiter, branch) in take woken {
    invariant @next_ticket == old @next_ticket + at
    invariant every ticket: Ticket {
      if ticket < old @next_ticket {
        identical(@entries.get(ticket), (old @entries).get(ticket))
      } else if ticket < @next_ticket {
        identical(@branch_of(ticket), some(all[ticket - old @next_ticket].1))
      }
    }

    @waiter_count -= 1
    @open(branch, @shares.wake(waiter, @next_ticket))
  }
}

// The seat has to have been made for the next ticket.
fn Schedule.open(edit self, take branch: T, seat: Seat) {
  claim identical(@branch_of(old @next_ticket), some(branch))
  claim every other: Ticket {
    other == old @next_ticket or identical(@entries.get(other), (old @entries).get(other))
  }

  claim every ticket: Ticket {
    if (old self).is_open(ticket) { @wait(ticket) == (old self).wait(ticket) }
  }

  added = @next_ticket
  @next_ticket += 1
  @entries[added] = Entry { branch, seat }
  @line.push_back(:own(added))
  @most_open = proof_only(max(@most_open, @entries.size))
}

// Records that a branch has tried an alternative, and has more to try.
//
// It stands for all of those, so it gets every other turn of its choice, and the last of n is tried
// within 2n turns. But after a fact that goes on to later goals, it waits for a whole round.
// Otherwise it would open all the rows of a table before the first few had got anywhere.
pub fn Schedule.note_try(edit self, chooser: Ticket, opened_fact: Bool) {
  proved require @on_turn == chooser

  edit entry = @entries[chooser]
  entry.progress.tried += 1
  if opened_fact { entry.progress.facts_opened += 1 } else { @shares.hasten(entry.seat) }
  @on_turn = proof_only(none)
}

// Records that a branch isn't in the middle of a choice.
pub fn Schedule.end_choice(edit self, ticket: Ticket) {
  proved require @on_turn == ticket

  edit entry = @entries[ticket]
  entry.progress = Progress { choice: entry.progress.choice + 1 }
  @shares.end_choice(entry.seat)
  @on_turn = proof_only(none)
}

// Records that a branch has got no further, whether or not it's in the middle of a choice.
pub fn Schedule.pass(edit self, ticket: Ticket) {
  proved require @on_turn == ticket

  // This turn may have earned its choice a spare place, so it counts as a try.
  edit progress = @entries[ticket].progress
  if progress.tried > 0 { progress.tried += 1 }
  @on_turn = proof_only(none)
}

pub fn Schedule.close(edit self, closed: Ticket) {
  proved require @on_turn == closed
  claim every ticket: Ticket {
    @is_open(ticket) == ((old self).is_open(ticket) and ticket != closed)
  }

  claim every ticket: Ticket {
    if (old self).is_open(ticket) and ticket != closed {
      @keeps(ticket, old self) and @wait(ticket) == (old self).wait(ticket)
    }
  }

  entry = @entries.swap_remove(closed) else panic("only an open branch is closed")
  @shares.remove(entry.seat, closed)
  @on_turn = proof_only(none)
}
