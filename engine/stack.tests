test "a copy keeps its items when the original changes" (items: List<Int>) {
  var stack = Stack<Int>.new()
  for item in items { stack.push(item) }

  kept = copy stack
  for item in reverse items { expect stack.pop() == item }
  expect stack.is_empty() and stack.pop() is none
  expect kept.items() == items
}
