// Checks that equal unknowns and inequalities take time in proportion to their number and size.

import random { Rng }
import relations { Goal, Rules, Term, list, node, pair }

import /tests/samples {
  both_lists, head, list_rules, numbers_below, only_answer, rest, tail, x, y, z,
}
import ./timing { check_growth }

fn check_all_alike() {
  // Every item of x is y. It compares the last items first.
  var rules = list_rules()
  rules.define("all_alike", ["x", "y"], :any_of([
    :equal(x, :empty),
    :fresh(["head", "tail"], :all_of([
      :equal(x, pair(head, tail)),
      :call("all_alike", [tail, head]),
      :call("same", [head, y]),
    ])),
  ]))

  check_growth("make a list's unknown items equal, from the last to the first", size => {
    goal = Goal.all_of([:call("same_length", [numbers_below(size), x]), :call("all_alike", [x, y])])
    only_answer(rules, ["x", "y"], goal).bindings["x"] == list(List.filled(size, Term.leftover(0)))
  })
}

type Order = oldest_first | newest_first | shuffled

// Each unknown is made equal to the next: first within runs of this length, and then between them.
fn check_any_joining(order: Order, run: Size) {
  check_growth("make unknowns equal in runs of {run}, {order}", size => {
    var rng = random.new(1), places = List.filled_by(size - 1, at => at + 1)
    match order {
      :oldest_first => {}
      :newest_first => places.reverse()
      :shuffled => rng.shuffle(edit places)
    }

    places.sort_by(at => at % run == 0)
    names = List.filled_by(size, at => "v{at}")
    joins = places.map(at => Goal.equal(:unknown(names[at - 1]), :unknown(names[at])))
    uses = names.map(name => Goal.equal(:unknown(name), :empty))
    answer = only_answer(Rules.new(), names, :all_of(joins + uses))
    answer.bindings.all((_, term) => term == :empty)
  })
}

fn check_forbidden_list() {
  check_growth("build a list that mustn't be one that starts the same", size => {
    goal =
      Goal.all_of([:differ(x, numbers_below(size + 1)), :call("copy", [numbers_below(size), x])])
    only_answer(list_rules(), ["x"], goal).bindings["x"] == numbers_below(size)
  })
}

// x and y are filled in with the same numbers, so the inequality has to fail, wherever it comes.
fn check_any_filling(edit rng: Rng, first_way: Str, later_ways: [Text]) {
  var rules = list_rules()
  rules.define("unlike", ["x", "y"], :differ(x, y))
  rules.define("copy_backward", ["x", "y"], both_lists([
    :equal(x, pair(head, tail)),
    :equal(y, pair(z, rest)),
    :call("copy_backward", [tail, rest]),
    :call("same", [head, z]),
  ]))

  (first, later) = if rng.below(2) == 0 { (x, y) } else { (y, x) }
  place = rng.below(later_ways.size + 1)

  check_growth(
    "keep {first} by {first_way} apart from {later} by {later_ways.join(", ")}",
    size => {
      var goals: List<Goal> = [:call(first_way, [numbers_below(size), first])]
      for way in later_ways { goals.push(:call(way, [numbers_below(size), later])) }
      goals.insert(place, :call("unlike", [x, y]))
      var search = rules.ask(["x", "y"], :all_of(goals))
      search.next(2_000_000) is :finished
    },
  )
}

fn check_forbidden_pairs() {
  check_growth("show that a pair isn't in a table whose first column has two values", size => {
    rows = List.filled_by(size, at => list([:number(at % 2), :number(at)]))
    goal = Goal.all_of(rows.map(row => Goal.differ(list([x, y]), row)))
    only_answer(Rules.new(), ["x", "y"], goal).inequalities.size == size
  })
}

// What comes before the number that tells one forbidden term from another.
type Start = an_unknown | an_unknown_each | a_long_constant | binary_digits

// The terms are forbidden for one unknown, or part by part for several.
type Target = one_unknown | several_unknowns

fn check_any_inequalities(start: Start, target: Target) {
  check_growth("show inequalities on {target} that start with {start}", size => {
    names = List.filled_by(size + 10, at => "v{at}")
    newest = names.last_items(10).map(name => Term.unknown(name))
    goals = List.filled_by(size, at => {
      row = at / 4
      var parts = match start {
        :an_unknown => [Term.unknown(names[0])]
        :an_unknown_each => [Term.unknown(names[row])]
        :a_long_constant => [numbers_below(10)]
        :binary_digits => List.filled_by(8, bit => Term.number((row >> bit) & 1))
      }

      // Each row comes twice. Once more it has an extra part, and once more another number too.
      parts.push(:number(if at % 4 == 3 { -row - 1 } else { row }))
      if at % 4 >= 2 { parts.push(:empty) }
      left = if target is :one_unknown { newest[0] } else { list(newest[..parts.size]) }
      Goal.differ(left, list(parts))
    })

    kept_count = only_answer(Rules.new(), names, :all_of(goals)).inequalities.size
    kept_count == size / 4 * if target is :one_unknown { 3 } else { 2 }
  })
}

fn check_left_out() {
  var rules = list_rules()
  rules.define("differ_for_each", ["z", "x", "y"], :any_of([
    :equal(z, :empty),
    :fresh(["head", "tail"], :all_of([
      :equal(z, pair(head, tail)),
      :differ(x, y),
      :call("differ_for_each", [tail, x, y]),
    ])),
  ]))

  check_growth("leave out inequalities on a long list that isn't shown", size => {
    answer = only_answer(rules, ["y"], :fresh(["x"], :all_of([
      :call("same_length", [numbers_below(size), x]),
      :call("same_length", [numbers_below(size), y]),
      :call("absent", [x, y]),
    ])))

    answer.bindings["y"] == list(List.filled_by(size, at => Term.leftover(at)))
      and answer.inequalities.is_empty()
  })

  check_growth("leave out that a long list isn't one of its own items", size => {
    goal = Goal.all_of([:call("same_length", [numbers_below(size), y]), :call("absent", [y, y])])
    only_answer(rules, ["y"], goal).inequalities.is_empty()
  })

  check_growth("show an inequality once, though it was stated for each item", size => {
    answer = only_answer(rules, ["x"], :call("differ_for_each", [
      numbers_below(size),
      x,
      numbers_below(size),
    ]))
    "{answer}" == "x = _0 where _0 != {numbers_below(size)}"
  })
}

// Why an answer doesn't show an inequality.
type Reason = not_shown | not_shown_at_the_end | repeated | special_case | circular | settled_later

// The long list that all of the inequalities share.
type Shared = of_numbers | of_leftovers | written_in_a_relation

// Many inequalities share one long list z, and the answer shows one of them at most.
fn check_any_left_out(reason: Reason, shared: Shared, is_remembered: Bool) {
  check_growth(
    "leave out what's {reason}, on a list {shared}, remembered: {is_remembered}",
    size => {
      names = List.filled_by(size, at => "v{at}")
      items = List.filled_by(size, at => {
        if shared is :of_leftovers { Term.unknown(names[at]) } else { Term.number(at) }
      })

      // The relation is given a different number y each time, and makes its own terms around z.
      long = if shared is :written_in_a_relation { list(items) } else { z }
      (left, right, shown_count) = match reason {
        :not_shown => (x, list([y, rest], long), 0)
        :not_shown_at_the_end => (x, list([y, long, rest]), 0)
        :repeated => (pair(y, x), pair(y, node("f", [long])), 1)
        :special_case => (pair(x, head), pair(long, y), 1)
        :circular => (x, list([y, x, long]), 0)
        :settled_later => (pair(x, tail), pair(pair(y, long), :empty), 0)
      }

      var rules = Rules.new()
      parameters: List<Text> = ["x", "head", "tail", "z"]
      given = parameters.map(name => Term.unknown(name))
      rules.define("apart", parameters + ["y"], :fresh(["rest"], :differ(left, right)))

      var goals = List.filled_by(size, at => Goal.call("apart", given + [Term.number(at)]))
      goals.push(:equal(z, list(items)))
      goals.push(:any_of([:equal(tail, :number(0))]))
      if reason is :special_case { goals.push(:any_of([:differ(x, z)])) }

      body = Goal.fresh(names, :all_of(goals))
      if is_remembered {
        rules.define_remembered("all", parameters, body)
      } else {
        rules.define("all", parameters, body)
      }

      only_answer(rules, parameters, :call("all", given)).inequalities.size == shown_count
    },
  )
}

fn check_special_cases_of_a_pair() {
  check_growth("leave out special cases of an inequality on two unknowns", size => {
    goals = List.filled_by(size, at => {
      Goal.differ(list([x, y, head]), list([:empty, :empty, pair(:number(at), z)]))
    })

    general = Goal.differ(pair(x, y), pair(:empty, :empty))
    goal = Goal.fresh(["z"], :all_of([Goal.equal(z, numbers_below(size))] + goals + [general]))
    "{only_answer(Rules.new(), ["x", "y", "head"], goal).inequalities}"
      == "[(_0 != [] or _1 != [])]"
  })
}

fn main() {
  check_left_out()
  check_special_cases_of_a_pair()
  for reason in Reason.all {
    for shared in Shared.all {
      for is_remembered in [false, true] { check_any_left_out(reason, shared, is_remembered) }
    }
  }

  var rng = random.new(1)
  check_all_alike()
  for order in Order.all {
    for run in [1, 2, 3, 8] { check_any_joining(order, run) }
  }

  check_forbidden_list()
  for first_way in ["same", "copy"] {
    for way in ["same", "copy", "copy_backward"] {
      check_any_filling(edit rng, first_way, [way])
      check_any_filling(edit rng, first_way, ["same_length", way])
    }
  }

  check_forbidden_pairs()
  for start in Start.all {
    for target in Target.all { check_any_inequalities(start, target) }
  }
}
