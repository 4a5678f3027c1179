// Relations and helpers that several tests share.

import relations { Goal, Rules, Term, list, node, pair }

pub const x = Term.unknown("x")
pub const y = Term.unknown("y")
pub const z = Term.unknown("z")
const head = Term.unknown("head")
const tail = Term.unknown("tail")
const rest = Term.unknown("rest")

pub fn numbers(values: [Int]) -> Term { list(values.map(value => Term.number(value))) }

pub fn successor(term: Term) -> Term { node("s", [term]) }

pub fn sample_rules() -> Rules {
  var rules = Rules.new()
  rules.define("append", ["x", "y", "z"], :any_of([
    :all_of([:equal(x, :empty), :equal(y, z)]),
    :fresh(["head", "tail", "rest"], :all_of([
      :equal(x, pair(head, tail)),
      :equal(z, pair(head, rest)),
      :call("append", [tail, y, rest]),
    ])),
  ]))

  // x isn't in the list y.
  rules.define("absent", ["x", "y"], :any_of([
    :equal(y, :empty),
    :fresh(["head", "tail"], :all_of([
      :call("absent", [x, tail]),
      :differ(x, head),
      :equal(y, pair(head, tail)),
    ])),
  ]))

  rules.define("natural", ["x"], :any_of([
    :equal(x, :atom("zero")),
    :fresh(["y"], :all_of([:equal(x, successor(y)), :call("natural", [y])])),
  ]))

  // This holds in endlessly many ways.
  rules.define("again", [], :any_of([:all_of([]), :call("again", [])]))

  // These never end, and have no answers.
  rules.define("spin", [], :call("spin", []))
  rules.define("spread", [], :any_of([:call("spread", []), :call("spread", [])]))
  rules.define("double", ["x"], :fresh(["y"], :all_of([
    :equal(y, pair(x, x)),
    :call("double", [y]),
  ])))

  // Splits off an endless branch for each item of x, and then holds.
  rules.define("litter", ["x"], :any_of([
    :equal(x, :empty),
    :call("spin", []),
    :fresh(["head", "tail"], :all_of([:equal(x, pair(head, tail)), :call("litter", [tail])])),
  ]))

  // The same numbers as `natural`, with the recursion before the case that ends it.
  rules.define("natural_backward", ["x"], :any_of([
    :fresh(["y"], :all_of([:call("natural_backward", [y]), :equal(x, successor(y))])),
    :equal(x, :atom("zero")),
  ]))

  rules
}

// Returns the first few answers as text, and then "finished" or "out of steps" if that came first.
pub fn answers(unknowns: [Text], goal: Goal, count: Size = 100, budget: Size = 1000) -> List<Text> {
  var search = sample_rules().ask(unknowns, goal), found = List<Text>()
  for _ in 0..count {
    match search.next(budget) {
      :answer(answer) => found.push("{answer}")
      :finished => return found + ["finished"]
      :out_of_steps => return found + ["out of steps"]
    }
  }

  found
}
