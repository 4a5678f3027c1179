// Searches with remembered calls that must answer within a given number of steps, and 10 seconds.

import relations { Goal, Outcome, Rules, Term, node }

import /tests/samples {
  delay, each_cell, head, never_holds, peano, sample_rules, spin, tail, try_each_known_suffix,
  up_to, x, y, z,
}
import ./timing { check }

fn stall_rules() -> Rules {
  var rules = sample_rules()
  (left, right) = (Term.unknown("left"), Term.unknown("right"))
  rules.define_remembered("perfect", ["x", "y"], :any_of([
    :fresh(["z"], :all_of([:equal(x, :atom("z")), :equal(y, node("leaf", [z]))])),
    :fresh(["z", "left", "right"], :all_of([
      :equal(x, node("s", [z])),
      :equal(y, node("fork", [left, right])),
      :call("perfect", [z, left]),
      :call("perfect", [z, right]),
    ])),
  ]))
  rules.define_remembered("two", ["x"], :any_of([
    :equal(x, :number(1)),
    :all_of([:equal(x, :number(2)), delay(5000)]),
  ]))
  rules.define("all_ok", ["x"], each_cell([:call("ok", [head]), :call("all_ok", [tail])]))
  rules.define("each", ["x"], each_cell([
    :fresh(["y"], :all_of([
      :call("two", [y]),
      :any_of([
        :all_of([:equal(y, :number(1)), :call("each", [tail])]),
        :all_of([:equal(y, :number(2)), spin]),
      ]),
    ])),
  ]))
  rules
}

fn check_yes(title: Str, rules: Rules, goal: Goal, budget: Size) {
  var search = rules.ask([], goal)
  check(title, limit: 10s, holds: () => search.next(budget) is :answer(_))
}

const orders_of_three = [[0, 1, 2], [0, 2, 1], [1, 0, 2], [1, 2, 0], [2, 0, 1], [2, 1, 0]]

fn check_shared_call(rules: Rules, size: Size, depth: Size, lag: Size) {
  is_list = Goal.call("is_list", [up_to(size)])
  alternatives: List<Goal> = [
    :all_of([:call("litter", [up_to(depth)]), is_list, never_holds]),
    :all_of([delay(lag), is_list]),
    :all_of([delay(lag), :call("grow", [:empty])]),
  ]

  for order in orders_of_three {
    title = "check {size} items, {lag} after a first caller that's {depth} deep, in order {order}"
    check_yes(title, rules, :any_of(order.map(at => alternatives[at])), 100_000)
  }
}

// Only goes on with one of the two answers. The choice keeps the equality from being applied first.
fn two_giving(number: Int) -> Goal {
  :fresh(["y"], :all_of([:call("two", [y]), :any_of([:equal(y, :number(number)), never_holds])]))
}

fn check_ended_calls(rules: Rules, ended_count: Size, size: Size) {
  rival = Goal.all_of([:call("each", [up_to(size)]), never_holds])
  wanted = Goal.all_of([two_giving(2), delay(10_000)])
  for choice in [Goal.any_of([rival, wanted]), Goal.any_of([wanted, rival])] {
    goal = Goal.all_of([two_giving(1), :call("all_ok", [up_to(ended_count)]), choice])
    check_yes("join beside {size} callers, after {ended_count} ended calls", rules, goal, 250_000)
  }
}

fn check_large_answers(rules: Rules, name: Str, endless: Goal, join_size: Size) {
  rival = Goal.all_of([endless, never_holds])
  var search = rules.ask([], rival)
  check("list all {name}", limit: 10s, holds: () => {
    search.next(100_000) is :out_of_steps and search.steps_taken == 100_000
  })

  wanted = delay(join_size)
  for choice in [Goal.any_of([rival, wanted]), Goal.any_of([wanted, rival])] {
    check_yes("join {join_size} items beside all {name}", rules, choice, 200_000)
  }
}

fn perfect_tree(height: Size) -> Term {
  var level = List.filled_by(1 << height, at => node("leaf", [:leftover(at)]))
  while level.size > 1 { level = level.chunks(2).map(both => node("fork", both)) }
  level[0]
}

fn check_one_tree(rules: Rules, height: Size) {
  var whole = rules.ask(["y"], :call("perfect", [peano(height), y])), paused = copy whole
  var outcome = Outcome.out_of_steps
  check("find the tree that's {height} high", limit: 10s, holds: () => {
    outcome = whole.next(200_000)
    outcome is :answer(tree) and tree.bindings["y"] == perfect_tree(height)
  })

  for step in 1..=whole.steps_taken {
    expected = if step == whole.steps_taken { copy outcome } else { Outcome.out_of_steps }
    if paused.next(1) != expected or paused.steps_taken != step { panic("pausing changed it") }
  }

  if whole.next(200_000) is not :finished { panic("more than one tree") }
}

// The list comes from a remembered answer, so it isn't read again at each item.
fn check_known_list() {
  var search = sample_rules().ask([], try_each_known_suffix(32_000))
  check("call a remembered relation on each suffix of 32,000 items", limit: 10s, holds: () => {
    batch = search.collect(count: 2, budget: 200_000)
    batch.answers.size == 1 and batch.stop is :finished and search.steps_taken == 130_055
  })
}

fn main() {
  check_known_list()

  rules = stall_rules()
  check_large_answers(rules, "lists", :fresh(["x"], :call("is_list", [x])), 5000)
  any_tree = Goal.fresh(["x", "y"], :call("perfect", [x, y]))
  for size in [100, 1000] { check_large_answers(rules, "trees", any_tree, size) }
  check_yes("join after the first tree", rules, :all_of([any_tree, delay(100)]), 200_000)
  for height in [1, 10] { check_one_tree(rules, height) }

  for ended_count in [0, 6, 7, 40] {
    for size in [10, 100, 1000] { check_ended_calls(rules, ended_count, size) }
  }

  for size in [10, 15, 20, 50, 200] {
    for depth in [20, size] {
      for lag in [150, 200] { check_shared_call(rules, size, depth, lag) }
    }
  }
}
