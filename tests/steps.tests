// The exact answers, order and steps of a few searches, which tidying the engine mustn't change.

import relations { Goal, Rules, Search, Term, list }

import ./samples { numbers, sample_rules, spin, try_each_known_suffix, up_to, x, y }

// Returns each of the next few answers with the steps taken so far, and then the search's end.
fn timeline(take search: Search, count: Size = 10) -> List<Text> {
  var own = search, events = List<Text>()
  for _ in 0..count {
    match own.next(10_000) {
      :answer(answer) => events.push("{own.steps_taken}: {answer}")
      :finished => return events + ["{own.steps_taken}: finished"]
      :out_of_steps => return events + ["out of steps"]
    }
  }

  events
}

test "inequalities from different relations are told apart, and a repeat is shown once" {
  (is_remembered, steps) = each((false, 4), (true, 7))
  var rules = Rules.new()
  for (name, forbidden) in [("not_low", numbers([1, 2])), ("not_high", numbers([3, 4]))] {
    if is_remembered {
      rules.define_remembered(name, ["x"], :differ(x, forbidden))
    } else {
      rules.define(name, ["x"], :differ(x, forbidden))
    }
  }

  goal = Goal.all_of(["not_low", "not_high", "not_low"].map(name => Goal.call(name, [x])))
  expect timeline(rules.ask(["x"], goal))
    == ["{steps}: x = _0 where _0 != [1, 2], _0 != [3, 4]", "{steps}: finished"]
}

test "a list that came from a remembered answer isn't paid for again at each item" {
  var search = sample_rules().ask([], try_each_known_suffix(1000))
  batch = search.collect(count: 2, budget: 10_000)
  expect batch.answers.size == 1 and batch.stop is :finished and search.steps_taken == 4071
}

test "a large call is paid for even if it has been made before" {
  (count, steps) = each((1, 10), (2, 19))
  goal = Goal.all_of(List.filled(count, Goal.call("ok", [up_to(100)])))
  expect timeline(sample_rules().ask([], goal)) == ["{steps}: yes", "{steps}: finished"]
}

fn search_for_a_repeated_list() -> Search {
  var rules = Rules.new()
  rules.define_remembered("long", ["x"], :any_of(List.filled(2, Goal.equal(x, up_to(100)))))
  rules.ask(["x"], :call("long", [x]))
}

test "a large answer is paid for even if it's a repeat" {
  expect timeline(search_for_a_repeated_list()) == ["18: x = {up_to(100)}", "19: finished"]
}

test "collecting no answers takes no steps" {
  var search = search_for_a_repeated_list()
  batch = search.collect(count: 0, budget: 100)
  expect batch.answers.is_empty() and batch.stop is :enough and search.steps_taken == 0
}

test "a copy that's made partway through paying takes the same steps" {
  var search = search_for_a_repeated_list()
  for step in 1..=19 {
    answers: List<Text> = if step <= 18 { ["18: x = {up_to(100)}"] } else { [] }
    expect timeline(search) == answers + ["19: finished"]
    _ = search.next(1)
  }

  expect search.open_branches() == 0
}

test "a remembered stream, an endless branch and a join take their turns in one order" {
  goal = Goal.any_of([:call("nat", [x]), spin, :call("join", [x, y, up_to(2)])])
  expect timeline(sample_rules().ask(["x", "y"], goal), count: 6) == [
    "10: x = z, y = _0",
    "12: x = [], y = [1, 2]",
    "19: x = [1], y = [2]",
    "22: x = s(z), y = _0",
    "28: x = s(s(z)), y = _0",
    "30: x = [1, 2], y = []",
  ]
}

test "two uses of a remembered answer keep their own inequalities, and the one between them" {
  (a, b) = (Term.unknown("a"), Term.unknown("b"))
  var rules = Rules.new()
  rules.define_remembered("pair_of", ["x"], :fresh(["a", "b"], :all_of([
    :equal(x, list([a, b])),
    :differ(a, b),
    :differ(a, :number(0)),
  ])))

  goal = Goal.all_of([:call("pair_of", [x]), :call("pair_of", [y]), :differ(x, y)])
  var search = rules.ask(["x", "y"], goal)
  batch = search.collect(count: 2, budget: 100)
  expect batch.stop is :finished
  expect batch.answers.map(answer => "{answer}") == [
    "x = [_0, _1], y = [_2, _3] where _0 != 0, _0 != _1, (_0 != _2 or _1 != _3), _2 != 0, _2 != _3",
  ]
  expect "{batch.answers[0].filled_in()}" == "x = [1, 0], y = [2, 3]"
}
