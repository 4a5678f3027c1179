import relations { Goal, Term, list }

import ./samples { answers, numbers, sample_rules, x, y, z }

test "two lists can be joined, and either can be recovered" {
  (front, back, whole) = (numbers([1, 2]), numbers([3]), numbers([1, 2, 3]))
  expect answers(["z"], :call("join", [front, back, z])) == ["z = [1, 2, 3]", "finished"]
  expect answers(["y"], :call("join", [front, y, whole])) == ["y = [3]", "finished"]
  expect answers(["x"], :call("join", [x, back, whole])) == ["x = [1, 2]", "finished"]
  expect answers([], :call("join", [front, back, whole])) == ["yes", "finished"]
  expect answers([], :call("join", [back, front, whole])) == ["finished"]
}

test "a list can be split in every way" {
  expect answers(["x", "y"], :call("join", [x, y, numbers([1, 2])]))
    == ["x = [], y = [1, 2]", "x = [1], y = [2]", "x = [1, 2], y = []", "finished"]
}

test "all three lists can be unknown" {
  expect answers(["x", "y", "z"], :call("join", [x, y, z]), count: 3) == [
    "x = [], y = _0, z = _0",
    "x = [_0], y = _1, z = [_0 | _1]",
    "x = [_0, _1], y = _2, z = [_0, _1 | _2]",
  ]
}

test "a relation's inequalities reach the answer" {
  expect answers(["x"], :call("absent", [x, numbers([1, 2])]))
    == ["x = _0 where _0 != 1, _0 != 2", "finished"]
  expect answers([], :call("absent", [:number(2), numbers([1, 2])])) == ["finished"]
}

test "an inequality on a list of unknowns is shown only if that list is" {
  (a, b) = (Term.unknown("a"), Term.unknown("b"))
  (c, d) = (Term.unknown("c"), Term.unknown("d"))
  goal = Goal.fresh(["a", "b", "c", "d"], :all_of([
    :equal(x, list([a, b])),
    :equal(y, list([c, d])),
    :call("absent", [x, y]),
  ]))

  expect answers(["y"], :fresh(["x"], goal)) == ["y = [_0, _1]", "finished"]
  expect answers(["x", "y"], goal)
    == ["x = [_0, _1], y = [_2, _3] where _2 != [_0, _1], _3 != [_0, _1]", "finished"]
}

test "no list is itself with an item in front" {
  expect answers(["x"], :call("join", [numbers([1]), x, x])) == ["finished"]
  expect answers(["x"], :equal(x, list([x]))) == ["finished"]
}

test "an empty conjunction holds, and an empty choice doesn't" {
  expect answers(["x"], :all_of([])) == ["x = _0", "finished"]
  expect answers(["x"], :any_of([])) == ["finished"]
}

test "an answer comes once for each way that it holds" {
  expect answers(["x"], :any_of([:equal(x, :empty), :equal(:empty, x)]))
    == ["x = []", "x = []", "finished"]
}

test "a search works only when asked, and only within its budget" {
  var search = sample_rules().ask([], :call("spin", []))
  expect search.next(0) is :out_of_steps and search.steps_taken == 0
  expect search.next(50) is :out_of_steps and search.steps_taken == 50
}

test "a batch says why it stopped, and the next one carries on" {
  var search = sample_rules().ask(["x", "y"], :call("join", [x, y, numbers([1, 2, 3])]))
  first = search.collect(count: 1, budget: 100)
  second = search.collect(count: 9, budget: 4)
  third = search.collect(count: 9, budget: 100)
  expect [first.stop, second.stop, third.stop] == [:enough, :out_of_steps, :finished]
  expect [first, second, third].map(batch => batch.answers.map(answer => "{answer.bindings["x"]}"))
    == [["[]"], ["[1]"], ["[1, 2]", "[1, 2, 3]"]]
}

test "a finished search stays finished" {
  var search = sample_rules().ask([], :all_of([]))
  expect search.next(1) is :answer(_)
  expect search.next(0) is :finished and search.next(9) is :finished and search.steps_taken == 1
}

test "a copy of a search carries on by itself" {
  var search = sample_rules().ask(["x"], :call("natural", [x]))
  _ = search.next(100)

  var other = copy search
  later = List.filled_by(3, _ => search.next(100))
  expect List.filled_by(3, _ => other.next(100)) == later
}

// Both lists are compiled to the same shape ids, so only their frames tell them apart.
test "a relation with no unknowns doesn't mix its terms up with its callee's" {
  var rules = sample_rules()
  rules.define("compare", ["x"], :fresh(["y", "z"], :all_of([
    :equal(y, numbers([2])),
    :equal(z, numbers([1])),
    :differ(list([x, y]), list([z, z])),
  ])))
  rules.define("check", [], :call("compare", [numbers([1])]))

  var search = rules.ask([], :call("check", []))
  expect search.next(100) is :answer(_)
}
