import relations { Goal }

import ./samples { answers, numbers, peano, x, y }

fn endless_goal() -> Goal {
  each(:call("spin", []), :call("spread", []), :call("double", [y]))
}

test "an endless branch doesn't hide an answer on either side of it" {
  goal = Goal.any_of([:equal(x, :number(1)), endless_goal(), :equal(x, :number(2))])
  expect answers(["x"], :fresh(["y"], goal)) == ["x = 1", "x = 2", "out of steps"]
}

// With only a line, a neighbor that kept splitting would make this take over 2^200 steps.
test "a long computation gets a steady share of the steps beside an endless branch" {
  items = numbers(List.filled(200, 7))
  goal = Goal.any_of([endless_goal(), :call("join", [items, :empty, x])])

  // Alone, it takes 3 steps for each item.
  expect answers(["x"], :fresh(["y"], goal), count: 1, budget: 4 * 3 * 202) == ["x = {items}"]
}

// With only shares, this would take over 2^50 steps.
test "an answer is found behind many endless branches" {
  expect answers([], :call("litter", [numbers(List.filled(50, 7))]), count: 1, budget: 20_000)
    == ["yes"]
}

test "a relation that recurses first still answers" {
  found = answers(["x"], :call("natural_backward", [x]), count: 40)
  for number in 0..30 { expect found.has("x = {peano(number)}") }
}

test "two endless streams of answers are both heard" {
  found = answers(["x", "y"], :any_of([:call("natural", [x]), :call("natural", [y])]), count: 20)
  expect found.has("x = {peano(8)}, y = _0") and found.has("x = _0, y = {peano(8)}")
}

test "every pair from two endless streams comes up" {
  found = answers(["x", "y"], :all_of([:call("natural", [x]), :call("natural", [y])]), count: 2000)
  for (a, b) in [(0, 30), (30, 0), (15, 15)] { expect found.has("x = {peano(a)}, y = {peano(b)}") }
}
