// Runs large, deep and wide queries through the built package, and prints how long each took.

import relations { Answer, Goal, Rules, Term, list, node, pair }

import /tests/samples { head, numbers_below, sample_rules, tail, x, y, z }
import ./timing { check }

const size = 100_000

fn large_rules() -> Rules {
  var rules = sample_rules()

  // z is y after being paired with itself once for each item of x.
  rules.define("doubled", ["x", "y", "z"], :any_of([
    :all_of([:equal(x, :empty), :equal(y, z)]),
    :fresh(["head", "tail"], :all_of([
      :equal(x, pair(head, tail)),
      :call("doubled", [tail, pair(y, y), z]),
    ])),
  ]))

  rules.define("row", ["x"], :any_of(List.filled_by(size, at => Goal.equal(x, :number(at)))))
  rules.define("deepen", ["x"], :fresh(["y"], :all_of([
    :equal(y, node("s", [x])),
    :call("deepen", [y]),
  ])))
  rules
}

fn first_answers(rules: Rules, unknowns: [Text], goal: Goal, count: Size = 2) -> List<Answer> {
  var search = rules.ask(unknowns, goal)
  search.collect(count, budget: 2_000_000).answers
}

// Prints the answer too, since filling it in should take about as long as that.
fn check_filling(title: Str, rules: Rules, goal: Goal, expected: Term) {
  [answer] = first_answers(rules, ["x"], goal) else panic("expected one answer")
  check("print {title}", () => "{answer}".size > size)
  check("fill in {title}", limit: 10s, holds: () => answer.filled_in().bindings["x"] == expected)
}

fn nested(bottom: Term) -> Term {
  var term = bottom
  for _ in 0..size { term = node("s", [term]) }
  term
}

fn check_fillings(rules: Rules) {
  names = List.filled_by(size, at => "v{at}")
  unknowns = names.map(name => Term.unknown(name))
  all = Goal.equal(x, list(unknowns))
  check_filling("100,000 different leftovers", rules, :fresh(names, all), numbers_below(size))
  check_filling(
    "a leftover that's 100,000 deep",
    rules,
    :fresh(["y"], :equal(x, nested(y))),
    nested(:number(0)),
  )

  known = List.filled_by(size, at => Term.number(at))
  check_filling(
    "100,000 leftovers before as many numbers",
    rules,
    :fresh(names, :equal(x, list(unknowns + known))),
    list(List.filled_by(size, at => Term.number(size + at)) + known),
  )

  // Nobody takes 0, so each leftover has to get past it without trying all the others again.
  check_filling(
    "100,000 leftovers that mustn't be 0",
    rules,
    :fresh(names, :all_of([all] + unknowns.map(unknown => Goal.differ(unknown, :number(0))))),
    list(List.filled_by(size, at => Term.number(at + 1))),
  )

  // All the others then take the numbers that the first one passed over.
  check_filling(
    "100,000 leftovers whose first has as many inequalities",
    rules,
    :fresh(names, :all_of([all] + known.map(number => Goal.differ(unknowns[0], number)))),
    pair(:number(size), numbers_below(size - 1)),
  )

  check_filling(
    "100,000 leftovers that share one inequality",
    rules,
    :fresh(names, :all_of([all, :differ(x, numbers_below(size))])),
    list(known[..size - 1] + [Term.number(size)]),
  )
}

fn main() {
  rules = large_rules()
  long = numbers_below(size)

  check("join a long list, and walk down the result", () => {
    goal = Goal.all_of([:call("join", [long, y, x]), :call("join", [long, z, x])])
    first_answers(rules, ["x", "y", "z"], goal) is [only]
      and only.bindings["x"] == list(long.items() else [], :leftover(0))
      and only.bindings["z"] == :leftover(0)
  })

  check("recover the front of a long list", () => {
    first_answers(rules, ["x"], :call("join", [x, list([:number(size)]), numbers_below(size + 1)]))
        is [only]
      and only.bindings["x"] == long
  })

  check("compare and return terms with 2^100000 leaves", () => {
    goal = Goal.all_of([:call("doubled", [long, y, x]), :call("doubled", [long, z, x])])
    first_answers(rules, ["x", "y", "z"], goal) is [only]
      and only.bindings["y"] == only.bindings["z"]
  })

  // The engine compares each value that it meets again with the one that it saw. If that walked
  // down them, this would take 10^10 steps or run out of stack.
  check("check, compare and return lists that repeat one long list 100,000 times", () => {
    open_ended = list(long.items() else [], tail)
    goal = Goal.all_of([
      :equal(x, open_ended),
      :equal(y, open_ended),
      :equal(z, list(List.filled(size, x))),
      :equal(z, list(List.filled(size, x))),
      :equal(z, list(List.filled(size, y))),
    ])
    first_answers(rules, ["z", "x", "y", "tail"], goal) is [only]
      and only.bindings["z"].items()?.size == size
  })

  check("take the first pairs from a large table", () => {
    first_answers(rules, ["x", "y"], :all_of([:call("row", [x]), :call("row", [y])]), size).size
      == size
  })

  check("find a fact after 100,000 alternatives that split forever", () => {
    goal = Goal.any_of(List.filled(size, Goal.call("spread", [])) + [Goal.equal(x, :empty)])
    var search = rules.ask(["x"], goal)
    search.next(4 * size) is :answer(_)
  })

  check("read a large table that's written after endless alternatives", () => {
    rows = List.filled_by(size, at => Goal.equal(x, :number(at)))
    var search = rules.ask(["x"], :any_of(List.filled(50, Goal.call("spread", [])) + rows))
    search.collect(size, budget: 5 * size).stop is :enough
  })

  check("run a goal that's nested very deeply", () => {
    var goal = Goal.any_of([])
    for at in 0..size { goal = :any_of([:equal(x, :number(at)), goal]) }
    first_answers(rules, ["x"], goal, size + 1).size == size
  })

  check("show many inequalities on one unknown", () => {
    goal = Goal.all_of(List.filled_by(size, at => Goal.differ(x, :number(at / 2))))
    first_answers(rules, ["x"], goal) is [only] and only.inequalities.size == size / 2
  })

  check("show many inequalities whose terms start alike", () => {
    rows = List.filled_by(10_000, at => node("row", [:atom("same"), list([:number(at), y])]))
    goal = Goal.all_of(rows.map(row => Goal.differ(x, row)))
    first_answers(rules, ["x", "y"], goal) is [only] and only.inequalities.size == rows.size
  })

  check("keep 200 unknowns all different", () => {
    names = List.filled_by(200, at => "v{at}")
    goals =
      names.flat_map(a => names.filter(b => a < b).map(b => Goal.differ(:unknown(a), :unknown(b))))
    first_answers(rules, names, :all_of(goals)) is [only]
      and only.inequalities.size == 200 * 199 / 2
  })

  check("spend two million steps on endless branches", () => {
    first_answers(rules, ["x"], :any_of([
      :call("spread", []),
      :call("deepen", [x]),
      :equal(x, :empty),
    ])).size == 1
  })

  check_fillings(rules)
}
