// Checks that a search's time grows with the size of its data, and not with the square of that.
// A budget can't show this, since it counts a slow step the same as a quick one.

import random { Rng }
import relations { Answer, Goal, Mistake, Rules, Term, list, pair }

const x = Term.unknown("x")
const y = Term.unknown("y")
const z = Term.unknown("z")
const head = Term.unknown("head")
const tail = Term.unknown("tail")
const rest = Term.unknown("rest")

// Sixteen times the size may take 64 times as long, where its square would take 256. The extra
// seconds are for a busy machine.
fn check(title: Str, holds: fn(Size) -> Bool fails Mistake) {
  [small, large] = [2000, 32_000].map(size => {
    start = Clock.monotonic()
    if not holds(size) { panic("wrong result: {title}") }
    Clock.monotonic() - start
  }) else panic("there are two sizes")

  Console.print("{small.ms()} ms, then {large.ms()} ms: {title}")
  if large > small * 64 + 2s { panic("grows too fast: {title}") }
}

fn only_answer(rules: Rules, unknowns: [Text], goal: Goal) -> Answer {
  var search = rules.ask(unknowns, goal)
  [only] = search.collect(count: 2, budget: 2_000_000).answers else panic("expected one answer")
  only
}

fn numbers(count: Size) -> Term { list(List.filled_by(count, at => Term.number(at))) }

// Relates two lists x and y of one length. `cell` has to take both apart and go on to their tails.
fn both_lists(cell: [Goal]) -> Goal {
  :any_of([
    :all_of([:equal(x, :empty), :equal(y, :empty)]),
    :fresh(["head", "tail", "rest", "z"], :all_of(cell)),
  ])
}

fn list_rules() -> Rules {
  var rules = Rules.new()
  rules.define("cons", ["x", "y", "z"], :equal(pair(x, y), z))
  rules.define("same", ["x", "y"], :equal(x, y))
  rules.define("same_length", ["x", "y"], both_lists([
    :equal(x, pair(head, tail)),
    :equal(y, pair(z, rest)),
    :call("same_length", [tail, rest]),
  ]))
  rules.define("copy", ["x", "y"], both_lists([
    :equal(x, pair(head, tail)),
    :equal(y, pair(head, rest)),
    :call("copy", [tail, rest]),
  ]))

  // y is what's left of x after any number of items.
  rules.define("suffix", ["x", "y"], :any_of([
    :equal(x, y),
    :fresh(["head", "tail"], :all_of([:equal(x, pair(head, tail)), :call("suffix", [tail, y])])),
  ]))
  rules.define("suffixes", ["x", "y"], both_lists([
    :equal(x, pair(head, tail)),
    :equal(y, pair(tail, rest)),
    :call("suffixes", [tail, rest]),
  ]))
  rules
}

fn check_taking_apart() {
  var rules = list_rules()
  rules.define("copy_by_cons", ["x", "y"], both_lists([
    :call("cons", [head, tail, x]),
    :call("cons", [head, rest, y]),
    :call("copy_by_cons", [tail, rest]),
  ]))

  check("take apart a list that the search built, through a helper relation", size => {
    goal = Goal.all_of([:call("copy", [numbers(size), x]), :call("copy_by_cons", [x, y])])
    only_answer(rules, ["x", "y"], goal).bindings["y"] == numbers(size)
  })
}

// The ways to say that a list has this first item and these others.
type Spelling = directly | by_cons | by_same | through_an_unknown

fn Spelling.goal(self, whole: Term, first: Term, others: Term) -> Goal {
  cell = Term.unknown("cell")
  match self {
    :directly => :equal(whole, pair(first, others))
    :by_cons => :call("cons", [first, others, whole])
    :by_same => :call("same", [pair(first, others), whole])
    :through_an_unknown => {
      :fresh(["cell"], :all_of([:equal(cell, pair(first, others)), :equal(cell, whole)]))
    }
  }
}

type Job = copy_numbers | copy_unknowns | list_suffixes

fn check_any_spelling(edit rng: Rng, job: Job, taking: Spelling, building: Spelling) {
  // A call that takes x apart has to come before the recursion. The rest may be in any order.
  var cell: List<Goal> = [taking.goal(x, head, tail), :call("walk", [tail, rest])]
  if taking is :directly | :through_an_unknown { rng.shuffle(edit cell) }
  item = if job is :list_suffixes { tail } else { head }
  cell.insert(rng.below(3), building.goal(y, item, rest))

  var rules = list_rules(), unknowns: List<Text> = ["x", "y"]
  rules.define("walk", ["x", "y"], both_lists(cell))
  rng.shuffle(edit unknowns)
  source = if job is :copy_unknowns { "same_length" } else { "copy" }

  check("{job}, taking apart {taking} and building {building}", size => {
    goal = Goal.all_of([:call(source, [numbers(size), x]), :call("walk", [x, y])])
    only_answer(rules, unknowns, goal).bindings["y"].items()?.size == size
  })
}

fn check_trying_suffixes() {
  check("try each suffix of a list that the search built", size => {
    goal = Goal.all_of([:call("copy", [numbers(size), x]), Use.try_each_suffix.goal(size)])
    only_answer(list_rules(), ["y", "x"], goal).bindings["y"] == :empty
  })
}

// Each binds an unknown to most of the list x once for each of its items, and has one answer.
type Use = try_each_suffix | try_in_each_row | keep_each_suffix

fn Use.goal(self, size: Size) -> Goal {
  match self {
    :try_each_suffix => :all_of([:call("suffix", [x, y]), :call("same", [y, :empty])])
    :try_in_each_row => {
      rows = List.filled_by(size, at => Goal.equal(y, pair(:number(at), x)))
      :fresh(["tail"], :all_of([:any_of(rows), :call("cons", [:number(0), tail, y])]))
    }
    :keep_each_suffix => :call("suffixes", [x, y])
  }
}

type Direction = from_the_front | from_the_back | onto_another_list

fn check_any_use(use: Use, direction: Direction, has_unknowns: Bool) {
  item = if has_unknowns { z } else { head }
  var cell: List<Goal> = [:equal(x, pair(head, tail)), :call("build", [tail, rest])]
  cell.insert(if direction is :from_the_back { 2 } else { 0 }, :call("cons", [item, rest, y]))

  var rules = list_rules()
  rules.define("build", ["x", "y"], both_lists(cell))
  rules.define("pile", ["x", "y", "rest"], :any_of([
    :all_of([:equal(x, :empty), :equal(y, rest)]),
    :fresh(["head", "tail", "z"], :all_of([
      :equal(x, pair(head, tail)),
      :call("pile", [tail, y, pair(item, rest)]),
    ])),
  ]))

  check("{use} of {if has_unknowns { "unknowns" } else { "numbers" }} built {direction}", size => {
    build = if direction is :onto_another_list {
      Goal.call("pile", [numbers(size), x, :empty])
    } else {
      Goal.call("build", [numbers(size), x])
    }

    answer = only_answer(rules, ["y", "x"], :all_of([build, use.goal(size)]))
    answer.bindings["x"].items()?.size == size
  })
}

fn check_all_alike() {
  // Every item of x is y. It compares the last items first.
  var rules = list_rules()
  rules.define("all_alike", ["x", "y"], :any_of([
    :equal(x, :empty),
    :fresh(["head", "tail"], :all_of([
      :equal(x, pair(head, tail)),
      :call("all_alike", [tail, head]),
      :call("same", [head, y]),
    ])),
  ]))

  check("make a list's unknown items equal, from the last to the first", size => {
    goal = Goal.all_of([:call("same_length", [numbers(size), x]), :call("all_alike", [x, y])])
    only_answer(rules, ["x", "y"], goal).bindings["x"] == list(List.filled(size, Term.leftover(0)))
  })
}

type Order = oldest_first | newest_first | shuffled

// Each unknown is made equal to the next: first within runs of this length, and then between them.
fn check_any_joining(order: Order, run: Size) {
  check("make unknowns equal in runs of {run}, {order}", size => {
    var rng = random.new(1), places = List.filled_by(size - 1, at => at + 1)
    match order {
      :oldest_first => {}
      :newest_first => places.reverse()
      :shuffled => rng.shuffle(edit places)
    }

    places.sort_by(at => at % run == 0)
    names = List.filled_by(size, at => "v{at}")
    joins = places.map(at => Goal.equal(:unknown(names[at - 1]), :unknown(names[at])))
    uses = names.map(name => Goal.equal(:unknown(name), :empty))
    answer = only_answer(Rules.new(), names, :all_of(joins + uses))
    answer.bindings.all((_, term) => term == :empty)
  })
}

fn check_forbidden_list() {
  check("build a list that mustn't be one that starts the same", size => {
    goal = Goal.all_of([:differ(x, numbers(size + 1)), :call("copy", [numbers(size), x])])
    only_answer(list_rules(), ["x"], goal).bindings["x"] == numbers(size)
  })
}

// x and y are filled in with the same numbers, so the inequality has to fail, wherever it comes.
fn check_any_filling(edit rng: Rng, first_way: Str, later_ways: [Text]) {
  var rules = list_rules()
  rules.define("unlike", ["x", "y"], :differ(x, y))
  rules.define("copy_backward", ["x", "y"], both_lists([
    :equal(x, pair(head, tail)),
    :equal(y, pair(z, rest)),
    :call("copy_backward", [tail, rest]),
    :call("same", [head, z]),
  ]))

  (first, later) = if rng.below(2) == 0 { (x, y) } else { (y, x) }
  place = rng.below(later_ways.size + 1)

  check("keep {first} by {first_way} apart from {later} by {later_ways.join(", ")}", size => {
    var goals: List<Goal> = [:call(first_way, [numbers(size), first])]
    for way in later_ways { goals.push(:call(way, [numbers(size), later])) }
    goals.insert(place, :call("unlike", [x, y]))
    var search = rules.ask(["x", "y"], :all_of(goals))
    search.next(2_000_000) is :finished
  })
}

fn check_forbidden_pairs() {
  check("show that a pair isn't in a table whose first column has two values", size => {
    rows = List.filled_by(size, at => list([:number(at % 2), :number(at)]))
    goal = Goal.all_of(rows.map(row => Goal.differ(list([x, y]), row)))
    only_answer(Rules.new(), ["x", "y"], goal).inequalities.size == size
  })
}

// What comes before the number that tells one forbidden term from another.
type Start = an_unknown | an_unknown_each | a_long_constant | binary_digits

// The terms are forbidden for one unknown, or part by part for several.
type Target = one_unknown | several_unknowns

fn check_any_inequalities(start: Start, target: Target) {
  check("show inequalities on {target} that start with {start}", size => {
    names = List.filled_by(size + 10, at => "v{at}")
    newest = names.last_items(10).map(name => Term.unknown(name))
    goals = List.filled_by(size, at => {
      row = at / 4
      var parts = match start {
        :an_unknown => [Term.unknown(names[0])]
        :an_unknown_each => [Term.unknown(names[row])]
        :a_long_constant => [numbers(10)]
        :binary_digits => List.filled_by(8, bit => Term.number((row >> bit) & 1))
      }

      // Each row comes twice. Once more it has an extra part, and once more another number too.
      parts.push(:number(if at % 4 == 3 { -row - 1 } else { row }))
      if at % 4 >= 2 { parts.push(:empty) }
      left = if target is :one_unknown { newest[0] } else { list(newest[..parts.size]) }
      Goal.differ(left, list(parts))
    })

    kept_count = only_answer(Rules.new(), names, :all_of(goals)).inequalities.size
    kept_count == size / 4 * if target is :one_unknown { 3 } else { 2 }
  })
}

fn main() {
  var rng = random.new(1)
  check_taking_apart()
  for job in Job.all {
    for taking in Spelling.all {
      for building in Spelling.all { check_any_spelling(edit rng, job, taking, building) }
    }
  }

  check_trying_suffixes()
  for use in Use.all {
    for direction in Direction.all {
      for has_unknowns in [false, true] { check_any_use(use, direction, has_unknowns) }
    }
  }

  check_all_alike()
  for order in Order.all {
    for run in [1, 2, 3, 8] { check_any_joining(order, run) }
  }

  check_forbidden_list()
  for first_way in ["same", "copy"] {
    for way in ["same", "copy", "copy_backward"] {
      check_any_filling(edit rng, first_way, [way])
      check_any_filling(edit rng, first_way, ["same_length", way])
    }
  }

  check_forbidden_pairs()
  for start in Start.all {
    for target in Target.all { check_any_inequalities(start, target) }
  }
}
