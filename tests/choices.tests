// The alternatives of one choice are treated alike, wherever they're written.

import relations { Batch, Goal, Rules, Term, node }

import ./samples { answers, numbers, x, y, z }

const spread = Goal.call("spread", [])

// An expression is one of the operators on two expressions, or the atom `one`.
fn expressions(operator_count: Size, place_of_one: Size) -> Rules {
  var alternatives = List.filled_by(operator_count, at => Goal.fresh(["y", "z"], :all_of([
    :equal(x, node("op{at}", [y, z])),
    :call("expression", [y]),
    :call("expression", [z]),
  ])))
  alternatives.insert(place_of_one, :equal(x, :atom("one")))

  var rules = Rules.new()
  rules.define("expression", ["x"], :any_of(alternatives))
  rules
}

fn printed(batch: Batch) -> List<Text> { batch.answers.map(answer => "{answer}") }

test "the simplest expression comes first, though it's written after 24 operators" {
  var search = expressions(24, 24).ask(["x"], :call("expression", [x]))
  expect printed(search.collect(count: 1, budget: 5000)) == ["x = one"]
}

test "the simplest expression comes first, wherever it's written among 30 operators" {
  var search = expressions(30, each(0..=30)).ask(["x"], :call("expression", [x]))
  expect printed(search.collect(count: 1, budget: 5000)) == ["x = one"]
}

test "each of 30 operators is soon used" {
  var search = expressions(30, each(0, 30)).ask(["x"], :call("expression", [x]))
  var missing = Set.of(List.filled_by(30, at => "x = op{at}(one, one)"))
  while missing.size > 0 and search.next(200_000 - search.steps_taken) is :answer(answer) {
    _ = missing.swap_remove("{answer}")
  }

  expect missing.keys() == []
}

test "a given expression is recognized once" {
  given = node("op29", [:atom("one"), :atom("one")])
  var search = expressions(30, 30).ask([], :call("expression", [given]))
  batch = search.collect(count: 2, budget: 1000)
  expect printed(batch) == ["yes"] and batch.stop is :finished
}

test "a fact is found after 50 alternatives that split forever" {
  goal = Goal.any_of(List.filled(50, spread) + [Goal.equal(x, :empty)])
  expect answers(["x"], goal, count: 1, budget: 10_000) == ["x = []"]
}

test "a long join ends after alternatives that split forever" {
  (spread_count, budget) = each((1, 2500), (50, 200_000))
  items = numbers(List.filled(200, 7))
  goal = Goal.any_of(List.filled(spread_count, spread) + [Goal.call("append", [items, :empty, x])])
  expect answers(["x"], goal, count: 1, budget) == ["x = {items}"]
}
