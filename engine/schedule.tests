fn next_names(edit schedule: Schedule<Text>, count: Size) -> Text {
  var names = ""
  for _ in 0..count { names.add(schedule.branch(schedule.next_turn() else break)) }
  names
}

test "open branches take turns, and closed ones get none" {
  var schedule = Schedule<Text>.new("a")
  first = try schedule.next_turn()
  schedule.add("b")
  schedule.add("c")
  expect next_names(edit schedule, 6) == "abcabc"

  schedule.close(first)
  expect next_names(edit schedule, 4) == "bcbc"

  while schedule.next_turn() is some(id) { schedule.close(id) }
  expect schedule.size() == 0
}
