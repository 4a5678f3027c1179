test "one turn in 8 goes by call, and later calls take little from an early one" {
  // Member 0 works for the query, and has half of the turns by choice. The rest begin a call each.
  var portions = Portions<Int>.new()
  query = portions.add_first(0)
  chooser = portions.split(query, -1)
  for member in 1..=255 {
    _ = portions.begin_call(portions.split(chooser, member), member)
  }

  portions.remove(chooser)

  turns = List.filled_by(8 * 80, _ => portions.next_turn() else panic("there are members"))
  expect turns.count(turn => turn == 0) == 7 * 80 / 2

  // There are 8 generations, and the first call has one to itself.
  expect turns.chunks(8).map(round => round[7]).count(turn => turn == 1) == 80 / 8
}
