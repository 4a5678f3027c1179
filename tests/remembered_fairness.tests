// What endless branches may cost a caller of a remembered relation, and its neighbors.

import random { Rng }
import relations { Goal, Rules, Search, Term }

import ./samples { delay, each_cell, numbers, peano, sample_rules, spin, spread, tail, x, z }

fn items(count: Size) -> Term { numbers(List.filled(count, 7)) }

fn endless_rules() -> Rules {
  var rules = sample_rules()

  // These have no answers. They split into endlessly many branches and callers, as `grow` does into
  // calls.
  rules.define_remembered("hidden_spread", [], spread)
  rules.define("crowd", [], :fresh(["x"], :all_of([:call("nat", [x]), :call("crowd", [])])))
  rules
}

const endless_goals: List<Goal> = [
  spread,
  :call("hidden_spread", []),
  :call("grow", [:empty]),
  :call("crowd", []),
  :fresh(["z"], :all_of([:call("nat", [z]), spread])),
]

fn endless_goal() -> Goal { each(endless_goals) }

fn steps_to_answer(take search: Search, budget: Size) -> Size {
  var own = search
  expect own.next(budget) is :answer(_)
  own.steps_taken
}

test "a long computation keeps its share beside an endless one, whichever is remembered" {
  var rules = endless_rules()
  wanted = each(delay(100), :call("is_list", [items(100)]))
  alone = steps_to_answer(rules.ask([], wanted), 1000)

  choice =
    Goal.any_of(if each(true, false) { [wanted, endless_goal()] } else { [endless_goal(), wanted] })
  rules.define_remembered("choice", [], choice)
  _ = steps_to_answer(rules.ask([], each(choice, :call("choice", []))), 5 * alone)
}

test "a caller keeps its share of a call that an endless neighbor uses too" {
  patient = Goal.all_of([:call("nat", [x]), :any_of([:equal(x, peano(30))]), delay(100)])
  choice = Goal.any_of(
    if each(true, false) { [patient, endless_goal()] } else { [endless_goal(), patient] }
  )
  _ = steps_to_answer(endless_rules().ask(["x"], choice), 10_000)
}

// If the call's answers were handed over as fast as they're found, no row would ever get to its
// end.
test "a long goal after a call with endlessly many answers ends for each of them" {
  var search = endless_rules().ask(["x"], :all_of([:call("nat", [x]), delay(30)]))
  expect search.collect(count: 20, budget: 20_000).stop is :enough
}

// The first caller's share is about 2^-30, and the line is full of branches that split.
test "a call that was first made deep inside other choices isn't slow for a later caller" {
  var rules = endless_rules()
  rules.define_remembered("slow", [], :any_of([endless_goal(), delay(100)]))
  slow = Goal.call("slow", [])
  deep = Goal.all_of([:call("litter", [items(30)]), slow, :any_of([])])
  _ = steps_to_answer(rules.ask([], :any_of([deep, :all_of([delay(2000), slow])])), 100_000)
}

test "one more alternative that's remembered and endless doesn't double another's wait" {
  rules = endless_rules()
  alternatives = List.filled(each(2, 10), spread) + [delay(100)]
  before = steps_to_answer(rules.ask([], :any_of(alternatives)), 10_000)
  _ = steps_to_answer(rules.ask([], :any_of(alternatives + [endless_goal()])), 2 * before - 1)
}

// How each of a run of remembered calls waits for the later ones.
type Nest = chain | doubled | ladder | left_recursive | ring | both_ways

// Defines `name` as a run of `depth` remembered calls, with the goal at the bottom. Returns the
// call at the top, which has the same answer.
fn nested(edit rules: Rules, name: Str, nest: Nest, depth: Size, bottom: Goal) -> Goal {
  level = List.filled_by(depth + 2, at => Goal.call("{name}{min(at, depth)}", []))
  for at in 0..depth {
    rules.define_remembered("{name}{at}", [], match nest {
      :chain | :ring => level[at + 1]
      :doubled => :any_of([level[at + 1], level[at + 1]])
      :ladder => :any_of([level[at + 1], level[at + 2]])
      :left_recursive => :any_of([level[at], level[at + 1]])
      :both_ways => :any_of([level[max(at - 1, 0)], level[at + 1]])
    })
  }

  last = if nest is :ring { Goal.any_of([level[0], bottom]) } else { bottom }
  rules.define_remembered("{name}{depth}", [], last)
  level[0]
}

fn random_nest(edit rng: Rng) -> Nest { Nest.all[rng.below(Nest.all.size)] }

fn steps_to_finish(take search: Search) -> Size {
  var own = search
  expect own.collect(count: 1000, budget: 100_000).stop is :finished
  own.steps_taken
}

// Whatever the shape of the calls that an alternative needs, whoever made them first, whatever
// ended before and wherever the choice is, the alternative gets its part of every other step.
test "an alternative that needs remembered calls keeps its share" (seed: u32) {
  var rng = random.new(seed), rules = endless_rules()
  shared = nested(edit rules, "shared", random_nest(edit rng), rng.below(60), delay(100))
  earlier = Goal.all_of(List.filled_by(rng.below(12), at => {
    nested(edit rules, "ended{at}_", random_nest(edit rng), rng.below(4), :all_of([]))
  }))

  wanted = Goal.all_of([delay(rng.below(150)), shared, delay(100)])
  var alternatives: List<Goal> = [
    wanted,
    :all_of([:call("litter", [items(20)]), shared, :any_of([])]),
    :all_of([delay(rng.below(150)), endless_goals[rng.below(endless_goals.size)]]),
  ]
  rng.shuffle(edit alternatives)

  var queries = [wanted, Goal.any_of(alternatives)].map(goal => Goal.all_of([earlier, goal]))
  if rng.below(2) == 0 {
    (nest, depth) = (random_nest(edit rng), rng.below(60))
    for at in 0..2 {
      queries[at] = nested(edit rules, "around{at}_", nest, depth, queries[at])
    }
  }

  alone = steps_to_finish(rules.ask([], queries[0]))
  _ = steps_to_answer(rules.ask([], queries[1]), 2 * alternatives.size * alone)
}

// Each item leaves a caller waiting for more answers, and the next item goes on inside its choice.
test "a loop that keeps calling the same endless work keeps its share" {
  var rules = endless_rules()
  for name in ["maybe", "perhaps"] {
    rules.define_remembered(name, [], :any_of([:all_of([]), spin]))
  }

  rules.define_remembered("never", [], spin)
  rules.define_remembered("indirect", ["x"], :call("maybe", []))
  calls: List<Goal> = each(
    [:call("maybe", [])],
    [:call("indirect", [tail])],
    [:call("maybe", []), :call("perhaps", [])],
    [:any_of([:call("never", []), :all_of([])])],
  )

  rules.define("loop", ["x"], each_cell(calls + [Goal.call("loop", [tail])]))

  // An item takes 9 steps at most, and each of two endless calls may take half of what's left.
  goal = Goal.any_of([spread, :call("loop", [items(100)])])
  _ = steps_to_answer(rules.ask([], goal), 100 * 9 * 4 * 4)
}
