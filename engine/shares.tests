// Has a branch make a new call, and begin its memo's work. Returns the waiter, and the branch's new
// seat.
fn Shares.call_new(edit self, seat: Seat, memo: MemoId, ticket: Ticket) -> (WaiterId, Seat) {
  waiter = @add_waiter(seat, memo)
  (waiter, @begin_memo(seat, memo, ticket))
}

fn Shares.next_turns(edit self, count: Size) -> List<Ticket> {
  List.filled_by(count, _ => @next_turn() else panic("there are branches"))
}

test "a memo's work gets the shares of all of its waiters, however many memos it goes through" {
  // There are four alternatives. Branch 0 makes a chain of calls, and 1 waits for the first of
  // them.
  var shares = Shares.new()
  var worker = shares.add_first(0)
  others = [1, 2, 3].map(ticket => shares.split(worker, ticket))
  shares.end_choice(worker)
  for memo in 0..1000 { worker = shares.call_new(worker, memo, 0).1 }
  _ = shares.add_waiter(others[0], 0)
  shares.remove(others[0], 1)

  // The last memo's work has two alternatives of its own.
  _ = shares.split(worker, 4)
  expect shares.next_turns(40).sorted() == [0, 2, 3, 4].flat_map(each => List.filled(10, each))
}

test "a waiter whose memo has ended takes no share, even if that memo waits for itself" {
  var shares = Shares.new()
  var seat = shares.add_first(0)
  _ = shares.split(seat, 1)
  shares.end_choice(seat)
  for memo in 0..40 {
    (waiter, worker) = shares.call_new(seat, memo, 0)
    if memo % 2 == 0 { _ = shares.add_waiter(worker, memo) }
    shares.remove(worker, 0)
    seat = shares.wake(waiter, 0)
    _ = shares.add_waiter(seat, memo)
  }

  expect shares.next_turns(20).count(turn => turn == 0) == 10
}

// Branch 0 makes the same endless call four times, and goes on with an answer each time.
test "inner waiters of one memo take no share while they wait, and have their own again once woken" {
  var shares = Shares.new()
  seat = shares.add_first(0)
  waiters = List.filled_by(4, _ => shares.add_waiter(seat, 0))
  _ = shares.begin_memo(shares.split(seat, 5), 0, 5)
  shares.end_choice(seat)
  _ = shares.next_turns(100)
  expect shares.next_turns(16).count(turn => turn == 0) == 8

  has_ended = each(false, true)
  if has_ended { shares.remove(seat, 0) }
  for at in each([0, 1, 2, 3], [3, 2, 1, 0]) { _ = shares.wake(waiters[at], at + 1) }
  turns = shares.next_turns(16)
  expect [0, 1, 2, 3, 4].map(ticket => turns.count(turn => turn == ticket))
    == if has_ended { [0, 8, 4, 2, 2] } else { [1, 8, 4, 2, 1] }
}
