// Checks that remembered calls take time in proportion to their number and size.

import relations { Goal, Rules, Term, list, pair }

import /tests/samples {
  both_lists, head, list_rules, numbers_below, only_answer, rest, sample_rules, tail, x, y, z,
}
import ./timing { check, check_growth }

fn check_ring() {
  var rules = Rules.new()
  rules.define("edge", ["x", "y"], :any_of(List.filled_by(1000, at => Goal.all_of([
    :equal(x, :number(at)),
    :equal(y, :number((at + 1) % 1000)),
  ]))))
  rules.define_remembered("path", ["x", "y"], :any_of([
    :call("edge", [x, y]),
    :fresh(["z"], :all_of([:call("path", [x, z]), :call("edge", [z, y])])),
  ]))

  check("go round a ring of 1,000 numbers", limit: 10s, holds: () => {
    var search = rules.ask(["y"], :call("path", [:number(0), y]))
    batch = search.collect(count: 2000, budget: 3_000_000)
    batch.stop is :finished
      and batch.answers.map(answer => "{answer}").sorted()
        == List.filled_by(1000, at => "y = {at}").sorted()
  })
}

fn check_shared_parts() {
  var rules = sample_rules()
  rules.define_remembered("remembered_unlike", ["x", "y"], :differ(x, y))

  twice = Goal.call("twice", [numbers_below(200), x, z])
  check("remember an answer with 2^200 leaves", limit: 10s, holds: () => {
    "{only_answer(rules, ["x"], :fresh(["z"], twice))}" == "x = _0"
  })

  check("remember a call and an inequality with 2^200 leaves", limit: 10s, holds: () => {
    goal = Goal.all_of([
      twice,
      :call("remembered_unlike", [y, z]),
      :call("twice", [numbers_below(200), x, y]),
    ])
    var search = rules.ask(["x"], :fresh(["y", "z"], goal))
    search.next(100_000) is :finished
  })
}

fn check_large_answers() {
  var rules = list_rules()
  rules.define_remembered("kept", ["x", "y"], :call("same_length", [x, y]))
  check_growth("remember a long list of unknowns, and pass it to another call", size => {
    goal = Goal.all_of([
      :call("kept", [numbers_below(size), x]),
      :call("kept", [x, numbers_below(size)]),
    ])
    only_answer(rules, ["x"], goal).bindings["x"]
      == list(List.filled_by(size, at => Term.leftover(at)))
  })

  check_growth("remember many inequalities, written in two orders", size => {
    goals = List.filled_by(size, at => Goal.differ(x, :number(at)))
    var own = Rules.new()
    own.define_remembered("other", ["x"], :any_of([:all_of(goals), :all_of(goals.reversed())]))
    only_answer(own, ["x"], :call("other", [x])).inequalities.size == size
  })
}

fn check_many_callers() {
  check_growth("hand one answer to many callers, and many answers to one", size => {
    var rules = Rules.new()
    rows = List.filled_by(2 * size, at => Goal.equal(x, :number(at % size)))
    rules.define_remembered("row", ["x"], :any_of(rows))
    rules.define_remembered("late", [], :call("row", [:number(size - 1)]))
    var search = rules.ask(["x"], :all_of([:call("row", [x]), :call("late", [])]))
    batch = search.collect(count: 2 * size, budget: 2_000_000)
    batch.answers.size == size and batch.stop is :finished
  })
}

// Each item leaves a caller waiting, and the next item's work goes on inside that caller's choice.
fn check_long_chains() {
  var rules = sample_rules()
  rules.define("copy_each", ["x", "y"], both_lists([
    :equal(x, pair(head, tail)),
    :equal(y, pair(z, rest)),
    :call("remembered_same", [head, z]),
    :call("copy_each", [tail, rest]),
  ]))
  rules.define_remembered("copy_rest", ["x", "y"], both_lists([
    :equal(x, pair(head, tail)),
    :equal(y, pair(head, rest)),
    :call("copy_rest", [tail, rest]),
  ]))

  for way in ["copy_each", "copy_rest"] {
    check_growth("copy a list by {way}", size => {
      only_answer(rules, ["x"], :call(way, [numbers_below(size), x])).bindings["x"]
        == numbers_below(size)
    })
  }

  // The first alternative works the rows out, and is slow enough to find them after the chain ends.
  check_growth("wake the last caller of a long chain again and again", size => {
    var own = copy rules
    rows = Goal.any_of(List.filled_by(8 * size, at => {
      if at % 8 == 0 { Goal.equal(x, :number(at)) } else { Goal.any_of([]) }
    }))

    delay = Goal.any_of(List.filled(10 * size, Goal.any_of([])) + [Goal.all_of([])])
    own.define_remembered("row", ["x"], :all_of([delay, rows]))

    row = Goal.call("row", [x])
    late = Goal.fresh(["y"], :all_of([:call("copy_each", [numbers_below(size), y]), row]))
    var search = own.ask(["x"], :any_of([row, late]))
    search.collect(count: 3 * size, budget: 100 * size).answers.size == 2 * size
  })
}

fn main() {
  check_ring()
  check_shared_parts()
  check_large_answers()
  check_many_callers()
  check_long_chains()
}
