// Relations and helpers that several tests share, here and in the scripts in test/.

import relations { Answer, Goal, Rules, Term, list, node, pair }

pub const x = Term.unknown("x")
pub const y = Term.unknown("y")
pub const z = Term.unknown("z")
pub const head = Term.unknown("head")
pub const tail = Term.unknown("tail")
pub const rest = Term.unknown("rest")

pub fn numbers(values: [Int]) -> Term { list(values.map(value => Term.number(value))) }

// The numbers from 0 up, and not `count` itself.
pub fn numbers_below(count: Size) -> Term { list(List.filled_by(count, at => Term.number(at))) }

// The numbers from 1 up.
pub fn up_to(count: Size) -> Term { list(List.filled_by(count, at => Term.number(at + 1))) }

pub fn successor(term: Term) -> Term { node("s", [term]) }

pub fn sample_rules() -> Rules {
  var rules = Rules.new()
  rules.define("join", ["x", "y", "z"], :any_of([
    :all_of([:equal(x, :empty), :equal(y, z)]),
    :fresh(["head", "tail", "rest"], :all_of([
      :equal(x, pair(head, tail)),
      :equal(z, pair(head, rest)),
      :call("join", [tail, y, rest]),
    ])),
  ]))

  // x isn't in the list y.
  rules.define("absent", ["x", "y"], :any_of([
    :equal(y, :empty),
    :fresh(["head", "tail"], :all_of([
      :call("absent", [x, tail]),
      :differ(x, head),
      :equal(y, pair(head, tail)),
    ])),
  ]))

  rules.define("natural", ["x"], :any_of([
    :equal(x, :atom("zero")),
    :fresh(["y"], :all_of([:equal(x, successor(y)), :call("natural", [y])])),
  ]))

  // This holds in endlessly many ways.
  rules.define("repeat", [], :any_of([:all_of([]), :call("repeat", [])]))

  // These never end, and have no answers.
  rules.define("spin", [], :call("spin", []))
  rules.define("spread", [], :any_of([:call("spread", []), :call("spread", [])]))
  rules.define("double", ["x"], :fresh(["y"], :all_of([
    :equal(y, pair(x, x)),
    :call("double", [y]),
  ])))

  // Splits off an endless branch for each item of x, and then holds.
  rules.define("litter", ["x"], :any_of([
    :equal(x, :empty),
    :call("spin", []),
    :fresh(["head", "tail"], :all_of([:equal(x, pair(head, tail)), :call("litter", [tail])])),
  ]))

  // The same numbers as `natural`, with the recursion before the case that ends it.
  rules.define("natural_backward", ["x"], :any_of([
    :fresh(["y"], :all_of([:call("natural_backward", [y]), :equal(x, successor(y))])),
    :equal(x, :atom("zero")),
  ]))

  rules
}

// Relates two lists x and y of one length. `cell` has to take both apart and go on to their tails.
pub fn both_lists(cell: [Goal]) -> Goal {
  :any_of([
    :all_of([:equal(x, :empty), :equal(y, :empty)]),
    :fresh(["head", "tail", "rest", "z"], :all_of(cell)),
  ])
}

// The sample rules, with more ways to go through lists.
pub fn list_rules() -> Rules {
  var rules = sample_rules()
  rules.define("cons", ["x", "y", "z"], :equal(pair(x, y), z))
  rules.define("same", ["x", "y"], :equal(x, y))
  rules.define("same_length", ["x", "y"], both_lists([
    :equal(x, pair(head, tail)),
    :equal(y, pair(z, rest)),
    :call("same_length", [tail, rest]),
  ]))
  rules.define("copy", ["x", "y"], both_lists([
    :equal(x, pair(head, tail)),
    :equal(y, pair(head, rest)),
    :call("copy", [tail, rest]),
  ]))

  // y is what's left of x after any number of items.
  rules.define("suffix", ["x", "y"], :any_of([
    :equal(x, y),
    :fresh(["head", "tail"], :all_of([:equal(x, pair(head, tail)), :call("suffix", [tail, y])])),
  ]))
  rules.define("suffixes", ["x", "y"], both_lists([
    :equal(x, pair(head, tail)),
    :equal(y, pair(tail, rest)),
    :call("suffixes", [tail, rest]),
  ]))
  rules
}

pub fn only_answer(rules: Rules, unknowns: [Text], goal: Goal) -> Answer {
  var search = rules.ask(unknowns, goal)
  [only] = search.collect(count: 2, budget: 2_000_000).answers else panic("expected one answer")
  only
}

// Returns the first few answers as text, and then "finished" or "out of steps" if that came first.
pub fn answers(unknowns: [Text], goal: Goal, count: Size = 100, budget: Size = 1000) -> List<Text> {
  var search = sample_rules().ask(unknowns, goal), found = List<Text>()
  for _ in 0..count {
    match search.next(budget) {
      :answer(answer) => found.push("{answer}")
      :finished => return found + ["finished"]
      :out_of_steps => return found + ["out of steps"]
    }
  }

  found
}
