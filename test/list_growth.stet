// Checks that a rule about lists takes time in proportion to their length, however it's written.

import random { Rng }
import relations { Goal, Term, pair }

import /tests/samples {
  both_lists, head, list_rules, numbers_below, only_answer, rest, tail, x, y, z,
}
import ./timing { check_growth }

fn check_taking_apart() {
  var rules = list_rules()
  rules.define("copy_by_cons", ["x", "y"], both_lists([
    :call("cons", [head, tail, x]),
    :call("cons", [head, rest, y]),
    :call("copy_by_cons", [tail, rest]),
  ]))

  check_growth("take apart a list that the search built, through a helper relation", size => {
    goal = Goal.all_of([:call("copy", [numbers_below(size), x]), :call("copy_by_cons", [x, y])])
    only_answer(rules, ["x", "y"], goal).bindings["y"] == numbers_below(size)
  })
}

// The ways to say that a list has this first item and these others.
type Spelling = directly | by_cons | by_same | through_an_unknown

fn Spelling.goal(self, whole: Term, first: Term, others: Term) -> Goal {
  cell = Term.unknown("cell")
  match self {
    :directly => :equal(whole, pair(first, others))
    :by_cons => :call("cons", [first, others, whole])
    :by_same => :call("same", [pair(first, others), whole])
    :through_an_unknown => {
      :fresh(["cell"], :all_of([:equal(cell, pair(first, others)), :equal(cell, whole)]))
    }
  }
}

type Job = copy_numbers | copy_unknowns | list_suffixes

fn check_any_spelling(edit rng: Rng, job: Job, taking: Spelling, building: Spelling) {
  // A call that takes x apart has to come before the recursion. The rest may be in any order.
  var cell: List<Goal> = [taking.goal(x, head, tail), :call("walk", [tail, rest])]
  if taking is :directly | :through_an_unknown { rng.shuffle(edit cell) }
  item = if job is :list_suffixes { tail } else { head }
  cell.insert(rng.below(3), building.goal(y, item, rest))

  var rules = list_rules(), unknowns: List<Text> = ["x", "y"]
  rules.define("walk", ["x", "y"], both_lists(cell))
  rng.shuffle(edit unknowns)
  source = if job is :copy_unknowns { "same_length" } else { "copy" }

  check_growth("{job}, taking apart {taking} and building {building}", size => {
    goal = Goal.all_of([:call(source, [numbers_below(size), x]), :call("walk", [x, y])])
    only_answer(rules, unknowns, goal).bindings["y"].items()?.size == size
  })
}

fn check_trying_suffixes() {
  check_growth("try each suffix of a list that the search built", size => {
    goal = Goal.all_of([:call("copy", [numbers_below(size), x]), Use.try_each_suffix.goal(size)])
    only_answer(list_rules(), ["y", "x"], goal).bindings["y"] == :empty
  })
}

// Each binds an unknown to most of the list x once for each of its items, and has one answer.
type Use = try_each_suffix | try_in_each_row | keep_each_suffix | keep_between_items

fn Use.goal(self, size: Size) -> Goal {
  match self {
    :try_each_suffix => :all_of([:call("suffix", [x, y]), :call("same", [y, :empty])])
    :try_in_each_row => {
      rows = List.filled_by(size, at => Goal.equal(y, pair(:number(at), x)))
      :fresh(["tail"], :all_of([:any_of(rows), :call("cons", [:number(0), tail, y])]))
    }
    :keep_each_suffix => :call("suffixes", [x, y])
    :keep_between_items => :call("interleave", [x, y, x])
  }
}

type Direction = from_the_front | from_the_back | onto_another_list

fn check_any_use(use: Use, direction: Direction, has_unknowns: Bool) {
  item = if has_unknowns { z } else { head }
  var cell: List<Goal> = [:equal(x, pair(head, tail)), :call("build", [tail, rest])]
  cell.insert(if direction is :from_the_back { 2 } else { 0 }, :call("cons", [item, rest, y]))

  var rules = list_rules()
  rules.define("build", ["x", "y"], both_lists(cell))
  rules.define("interleave", ["x", "y", "filler"], both_lists([
    :equal(x, pair(head, tail)),
    :call("cons", [:unknown("filler"), rest, z]),
    :call("cons", [head, z, y]),
    :call("interleave", [tail, rest, :unknown("filler")]),
  ]))
  rules.define("pile", ["x", "y", "rest"], :any_of([
    :all_of([:equal(x, :empty), :equal(y, rest)]),
    :fresh(["head", "tail", "z"], :all_of([
      :equal(x, pair(head, tail)),
      :call("pile", [tail, y, pair(item, rest)]),
    ])),
  ]))

  check_growth(
    "{use} of {if has_unknowns { "unknowns" } else { "numbers" }} built {direction}",
    size => {
      build = if direction is :onto_another_list {
        Goal.call("pile", [numbers_below(size), x, :empty])
      } else {
        Goal.call("build", [numbers_below(size), x])
      }

      answer = only_answer(rules, ["y", "x"], :all_of([build, use.goal(size)]))
      answer.bindings["x"].items()?.size == size
    },
  )
}

fn main() {
  var rng = random.new(1)
  check_taking_apart()
  for job in Job.all {
    for taking in Spelling.all {
      for building in Spelling.all { check_any_spelling(edit rng, job, taking, building) }
    }
  }

  check_trying_suffixes()
  for use in Use.all {
    for direction in Direction.all {
      for has_unknowns in [false, true] { check_any_use(use, direction, has_unknowns) }
    }
  }
}
