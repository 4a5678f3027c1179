// Checks that the time spent on remembering grows with the budget, and not with the square of it.
// Each search here has something large to read at nearly every step, and must run out of steps.

import relations { Goal, Rules, Term, node, pair }

import /tests/samples { head, list_rules, never_holds, numbers_below, sample_rules, tail, x, y, z }
import ./timing { check_growth }

fn spends_all(rules: Rules, goal: Goal, budget: Size) -> Bool {
  var search = rules.ask([], :fresh(["x", "y", "z"], :all_of([goal, never_holds])))
  search.next(budget) is :out_of_steps and search.steps_taken == budget
}

// What gets larger each time round.
type Growth = unknowns | numbers | doubling | inequalities | long_inequality

// What's done with it each time round.
type Use = in_a_call | in_an_answer | in_a_caller_of_the_last_answer

fn check_any_growth(growth: Growth, use: Use) {
  // y is what x grows into.
  grows = Goal.fresh(["head", "tail"], match growth {
    :unknowns => :equal(y, pair(head, x))
    :numbers => :equal(y, pair(:number(1), x))
    :doubling => :all_of([:equal(y, node("f", [x, tail])), :call("renamed", [x, tail])])
    :inequalities => :all_of([:equal(y, pair(head, x)), :differ(head, :empty)])
    :long_inequality => :all_of([:equal(y, pair(head, x)), :differ(head, x)])
  })

  var rules = sample_rules()
  rules.define("renamed", ["x", "y"], :call("remembered_same", [x, y]))
  rules.define("calls", ["x"], :fresh(["y", "z"], :all_of([
    grows,
    :call("remembered_same", [y, z]),
    :call("calls", [y]),
  ])))
  rules.define("from", ["x", "z"], :any_of([
    :equal(x, z),
    :fresh(["y"], :all_of([grows, :call("from", [y, z])])),
  ]))
  rules.define_remembered("answers", ["z"], :call("from", [:empty, z]))
  rules.define_remembered("itself", ["y"], :any_of([
    :equal(y, :empty),
    :fresh(["x"], :all_of([:call("itself", [x]), grows])),
  ]))

  check_growth("spend a budget on {growth} {use}", size => {
    goal: Goal = match use {
      :in_a_call => :call("calls", [:empty])
      :in_an_answer => :call("answers", [x])
      :in_a_caller_of_the_last_answer => :call("itself", [x])
    }

    spends_all(rules, goal, 2 * size)
  })
}

// What each of many alternatives has to read, though it was only built once.
type Sharing = call | wide_call | taken_answer | own_answer | inequalities | equal_sides

fn check_any_sharing(sharing: Sharing) {
  check_growth("spend a budget on many alternatives that share a large {sharing}", size => {
    var rules = list_rules()
    long = numbers_below(size)
    many = Goal.any_of(List.filled(size, Goal.all_of([])))
    rules.define_remembered("unknowns", ["x"], :call("same_length", [long, x]))
    rules.define_remembered("large", ["x", "y"], :all_of([
      match sharing {
        :inequalities => :all_of(List.filled(size, Goal.differ(x, :empty)))
        :equal_sides => :fresh(["head", "tail"], :all_of([
          :differ(pair(x, head), pair(y, tail)),
          :equal(head, long),
          :equal(tail, long),
        ]))
        else => :equal(x, long)
      },
      many,
    ]))

    goals: List<Goal> = match sharing {
      :call => [many, :call("ok", [long])]
      :wide_call => [many, :call("ok", [node("f", List.filled(size, x))])]
      :taken_answer => [:call("unknowns", [y]), many, :call("unknowns", [x])]
      else => [:call("large", [x, y])]
    }

    spends_all(rules, :all_of(goals), 8 * size)
  })
}

// A caller's turn has to find the work at the far end of the calls that it waits for.
fn check_deep_calls() {
  next = node("s", [x])
  bodies: List<(Str, List<Term>)> = [
    ("chain", [next]),
    ("ladder", [next, node("s", [next])]),
    ("cycle", [next, :empty]),
  ]

  for (shape, arguments) in bodies {
    var rules = Rules.new()
    rules.define_remembered("deeper", ["x"], :any_of(arguments.map(each => {
      Goal.call("deeper", [each])
    })))

    check_growth("spend a budget on an endless {shape} of calls", size => {
      spends_all(rules, :call("deeper", [:empty]), 8 * size)
    })
  }
}

fn main() {
  for growth in Growth.all {
    for use in Use.all { check_any_growth(growth, use) }
  }

  for sharing in Sharing.all { check_any_sharing(sharing) }
  check_deep_calls()
}
