// Has a member call, and begin the call's work. Returns the caller, and the member's new seat.
fn Portions.call_new(edit self, seat: Seat, call: CallId, member: Member) -> (CallerId, Seat) {
  caller = @add_caller(seat, call)
  (caller, @begin_call(seat, call, member))
}

fn Portions.next_turns(edit self, count: Size) -> List<Member> {
  List.filled_by(count, _ => @next_turn() else panic("there are members"))
}

test "a call's work gets the shares of all of its callers, however many calls it goes through" {
  // There are four alternatives. Member 0 makes a chain of calls, and 1 waits for the first of
  // them.
  var portions = Portions<Int>.new()
  var worker = portions.add_first(0)
  others = [1, 2, 3].map(member => portions.split(worker, member))
  portions.end_choice(worker)
  for call in 0..1000 { worker = portions.call_new(worker, call, 0).1 }
  _ = portions.add_caller(others[0], 0)
  portions.remove(others[0], 1)

  // The last call's work has two alternatives of its own.
  _ = portions.split(worker, 4)
  expect portions.next_turns(40).sorted() == [0, 2, 3, 4].flat_map(each => List.filled(10, each))
}

test "a caller whose call has ended takes no share, even if that call waits for itself" {
  var portions = Portions<Int>.new()
  var seat = portions.add_first(0)
  _ = portions.split(seat, 1)
  portions.end_choice(seat)
  for call in 0..40 {
    (caller, worker) = portions.call_new(seat, call, 0)
    if call % 2 == 0 { _ = portions.add_caller(worker, call) }
    portions.remove(worker, 0)
    seat = portions.wake(caller, 0)
    _ = portions.add_caller(seat, call)
  }

  expect portions.next_turns(20).count(turn => turn == 0) == 10
}

// Member 0 makes the same endless call four times, and goes on with an answer each time.
test "inner callers of one call take no share while they wait, and have their own again once woken" {
  var portions = Portions<Int>.new()
  seat = portions.add_first(0)
  callers = List.filled_by(4, _ => portions.add_caller(seat, 0))
  _ = portions.begin_call(portions.split(seat, -1), 0, -1)
  portions.end_choice(seat)
  _ = portions.next_turns(100)
  expect portions.next_turns(16).count(turn => turn == 0) == 8

  has_ended = each(false, true)
  if has_ended { portions.remove(seat, 0) }
  for at in each([0, 1, 2, 3], [3, 2, 1, 0]) { _ = portions.wake(callers[at], at + 1) }
  turns = portions.next_turns(16)
  expect [0, 1, 2, 3, 4].map(member => turns.count(turn => turn == member))
    == if has_ended { [0, 8, 4, 2, 2] } else { [1, 8, 4, 2, 1] }
}
