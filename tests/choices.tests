// The alternatives of one choice are treated alike, wherever they're written.

import random { Rng }
import relations { Batch, Goal, Rules, Search, Term, node }

import ./samples { answers, numbers, sample_rules, spread, x, y, z }

// An expression is one of the operators on two expressions, or the atom `one`.
fn expressions(operator_count: Size, place_of_one: Size) -> Rules {
  var alternatives = List.filled_by(operator_count, at => Goal.fresh(["y", "z"], :all_of([
    :equal(x, node("op{at}", [y, z])),
    :call("expression", [y]),
    :call("expression", [z]),
  ])))
  alternatives.insert(place_of_one, :equal(x, :atom("one")))

  var rules = Rules.new()
  rules.define("expression", ["x"], :any_of(alternatives))
  rules
}

fn printed(batch: Batch) -> List<Text> { batch.answers.map(answer => "{answer}") }

test "the simplest expression comes first, though it's written after 24 operators" {
  var search = expressions(24, 24).ask(["x"], :call("expression", [x]))
  expect printed(search.collect(count: 1, budget: 5000)) == ["x = one"]
}

test "the simplest expression comes first, wherever it's written among 30 operators" {
  var search = expressions(30, each(0..=30)).ask(["x"], :call("expression", [x]))
  expect printed(search.collect(count: 1, budget: 5000)) == ["x = one"]
}

test "each of 30 operators is soon used" {
  var search = expressions(30, each(0, 30)).ask(["x"], :call("expression", [x]))
  var missing = Set.of(List.filled_by(30, at => "x = op{at}(one, one)"))
  while missing.size > 0 and search.next(200_000 - search.steps_taken) is :answer(answer) {
    _ = missing.swap_remove("{answer}")
  }

  expect missing.keys() == []
}

test "a given expression is recognized once" {
  given = node("op29", [:atom("one"), :atom("one")])
  var search = expressions(30, 30).ask([], :call("expression", [given]))
  batch = search.collect(count: 2, budget: 1000)
  expect printed(batch) == ["yes"] and batch.stop is :finished
}

test "a fact is found after 50 alternatives that split forever" {
  goal = Goal.any_of(List.filled(50, spread) + [Goal.equal(x, :empty)])
  expect answers(["x"], goal, count: 1, budget: 10_000) == ["x = []"]
}

test "a long join ends after alternatives that split forever" {
  (spread_count, budget) = each((1, 2500), (50, 200_000))
  items = numbers(List.filled(200, 7))
  goal = Goal.any_of(List.filled(spread_count, spread) + [Goal.call("join", [items, :empty, x])])
  expect answers(["x"], goal, count: 1, budget) == ["x = {items}"]
}

// These have no answers, and all but the last two run forever.
fn random_rivals(edit rng: Rng, count: Size) -> List<Goal> {
  kinds: List<Goal> = [
    spread,
    :call("spin", []),
    :any_of(List.filled(9, spread)),
    :all_of([:call("natural", [y]), :any_of([])]),
    :call("join", [numbers([1, 2, 3]), :empty, :empty]),
    :differ(x, x),
  ]
  List.filled_by(count, _ => kinds[rng.below(kinds.size)])
}

type Setting = in_query | in_relation | after_a_call | after_a_choice

fn search_in(setting: Setting, alternatives: [Goal]) -> Search {
  choice = Goal.any_of(alternatives)
  var rules = sample_rules()
  rules.define("choice", ["x", "y"], choice)
  rules.ask(["x"], :fresh(["y", "z"], match setting {
    :in_query => choice
    :in_relation => :call("choice", [x, y])
    :after_a_call => :all_of([:call("join", [numbers([1, 2]), :empty, z]), choice])
    :after_a_choice => :all_of([:any_of([:equal(z, :empty), :differ(z, z)]), choice])
  }))
}

test "an alternative's wait is in proportion to its choice's width" (setting: Setting, seed: u32) {
  var rng = random.new(seed)
  wanted = Goal.call("join", [numbers(List.filled(rng.below(20), 7)), :empty, x])
  var alone = search_in(setting, [wanted])
  expected = alone.next(1000)
  expect expected is :answer(_)

  var alternatives = random_rivals(edit rng, rng.below(80))
  alternatives.insert(rng.below(alternatives.size + 1), wanted)
  var search = search_in(setting, alternatives)
  expect search.next(2 * alternatives.size * (alone.steps_taken + 1)) == expected
}

test "endless streams in one choice are heard about equally" (setting: Setting, seed: u32) {
  var rng = random.new(seed), alternatives = random_rivals(edit rng, rng.below(20))
  stream_count = 2 + rng.below(10)
  for stream in 0..stream_count {
    goal = Goal.all_of([:equal(x, :number(stream)), :call("repeat", [])])
    alternatives.insert(rng.below(alternatives.size + 1), goal)
  }

  // An answer takes 3 steps, so an equal part of half of these steps is worth 30 answers.
  budget = 2 * alternatives.size * 3 * 30
  var search = search_in(setting, alternatives)
  found = printed(search.collect(count: budget, budget))
  counts = List.filled_by(stream_count, stream => found.count(answer => answer == "x = {stream}"))
  for count in counts {
    expect count >= 28 and counts.all(other => other <= count + 4)
  }
}

test "a table's first rows go on to the goals after it before the rest are opened" {
  rows = Goal.any_of(List.filled_by(5000, at => Goal.equal(x, :number(at))))
  join = Goal.call("join", [numbers([1, 2, 3]), :empty, y])
  var search = sample_rules().ask(["x", "y"], :all_of([rows, join]))

  // Each row takes 13 steps.
  expect search.collect(count: 100, budget: 1500).stop is :enough
  expect search.open_branches() < 20
}

// The goals after this are inside 50 choices, which leave them almost no share of the steps.
fn deep_inside() -> Goal { :call("litter", [numbers(List.filled(50, 7))]) }

test "a fact is found after 50 alternatives that split forever, deep inside other choices" {
  choice = Goal.any_of(List.filled(50, spread) + [Goal.equal(x, :empty)])
  expect answers(["x"], :all_of([deep_inside(), choice]), count: 1, budget: 20_000) == ["x = []"]
}

// What runs forever: the other alternatives, the goal after them, or a branch beside their choice.
type Crowd = rivals | later_goal | neighbor

test "a deep choice's alternatives cost about the same" (crowd: Crowd, seed: u32) {
  var rng = random.new(seed)
  count = rng.below(100)
  others = match crowd {
    :rivals => random_rivals(edit rng, count)
    :later_goal => List.filled_by(count, at => Goal.equal(x, :number(at)))
    :neighbor => List.filled(count, Goal.differ(x, x))
  }

  [first, elsewhere] = [0, rng.below(count + 1)].map(place => {
    choice = Goal.any_of(others[..place] + [Goal.equal(x, :empty)] + others[place..])
    goal = match crowd {
      :rivals => choice
      :later_goal => Goal.all_of([choice, :any_of([:equal(x, :empty), spread])])
      :neighbor => Goal.any_of([spread, choice])
    }

    var search = sample_rules().ask(["x"], :fresh(["y"], :all_of([deep_inside(), goal])))
    expect printed(search.collect(count: 1, budget: 30_000)) == ["x = []"]
    search.steps_taken
  }) else panic("there are two places")

  expect elsewhere <= 2 * first
}
