fn next_names(edit schedule: Schedule<Text>, count: Size) -> Text {
  var names = ""
  for _ in 0..count {
    ticket = schedule.next_turn()
    names.add(schedule.branch(ticket))
  }

  names
}

test "open branches take turns, and closed ones get none" {
  var schedule = Schedule<Text>.new("a")
  first = schedule.next_turn()
  schedule.split(first, "b")
  schedule.split(first, "c")

  // The shares give "bac" over and over, and the line gives "abc".
  expect next_names(edit schedule, 12) == "baabccbaabcc"

  schedule.close(first)
  expect next_names(edit schedule, 4) == "bbcc"

  for _ in 0..2 { schedule.close(schedule.next_turn()) }
  expect schedule.size() == 0
}

test "a choice's spare places in the line end with it" {
  var schedule = Schedule<Text>.new("a")
  chooser = schedule.next_turn()
  for name in ["b", "c"] { schedule.split(chooser, name) }
  schedule.note_try(chooser, opened_fact: false)
  _ = next_names(edit schedule, 6)
  expect schedule.line.map(place => place) == [:own(0), :spare(0, 0), :own(1), :own(2)]

  schedule.end_choice(chooser)
  schedule.note_try(chooser, opened_fact: false)
  _ = next_names(edit schedule, 6)
  expect schedule.line.map(place => place) == [:own(0), :spare(0, 1), :own(1), :own(2)]
}

// Has the branch split off one with this name, which begins the next memo's work.
fn begin_memo_from(
  edit schedule: Schedule<Text>,
  parent: Ticket,
  name: Str,
  memo: MemoId,
) -> Ticket {
  worker = schedule.next_ticket
  schedule.split(parent, name)
  schedule.begin_memo(worker, memo)
  worker
}

test "a waiter gets no turns until its own memo has an answer, and is woken once" {
  var schedule = Schedule<Text>.new("a")
  first = schedule.next_turn()
  workers = [0, 1].map(memo => begin_memo_from(edit schedule, first, "a", memo))
  for (name, memo) in [("b", 0), ("c", 1), ("d", 0)] { schedule.add_waiter(first, name, memo) }
  expect next_names(edit schedule, 8) == "aaaaaaaa"

  for ticket in workers + [first] { schedule.close(ticket) }
  expect schedule.size() == 0

  for _ in 0..2 { schedule.wake(0) }
  names = next_names(edit schedule, 8)
  expect schedule.size() == 2 and names.count("b") == 4 and names.count("d") == 4
}

test "woken branches divide the share of the alternative that they came from" {
  var schedule = Schedule<Text>.new("a")
  first = schedule.next_turn()
  schedule.split(first, "b")
  schedule.end_choice(first)
  worker = begin_memo_from(edit schedule, first, "a", 0)
  for _ in 0..50 { schedule.add_waiter(first, "c", 0) }
  for ticket in [first, worker] { schedule.close(ticket) }
  schedule.wake(0)

  // Half of the turns are the shares', and half of those are b's.
  expect next_names(edit schedule, 100).count("b") >= 25
}
