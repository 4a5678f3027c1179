// Relations and helpers that several tests share, here and in the scripts in test/.

import relations { Answer, Goal, Rules, Term, list, node, pair }

pub const x = Term.unknown("x")
pub const y = Term.unknown("y")
pub const z = Term.unknown("z")
pub const head = Term.unknown("head")
pub const tail = Term.unknown("tail")
pub const rest = Term.unknown("rest")

pub const never_holds = Goal.any_of([])
pub const spin = Goal.call("spin", [])
pub const spread = Goal.call("spread", [])

pub fn numbers(values: [Int]) -> Term { list(values.map(value => Term.number(value))) }

// The numbers from 0 up, and not `count` itself.
pub fn numbers_below(count: Size) -> Term { list(List.filled_by(count, at => Term.number(at))) }

// The numbers from 1 up.
pub fn up_to(count: Size) -> Term { list(List.filled_by(count, at => Term.number(at + 1))) }

pub fn successor(term: Term) -> Term { node("s", [term]) }

pub fn peano(number: Size) -> Term {
  var term = Term.atom("z")
  for _ in 0..number { term = successor(term) }
  term
}

// A join that takes 3 steps for each item.
pub fn delay(count: Size) -> Goal { :fresh(["z"], :call("join", [up_to(count), :empty, z])) }

// x is empty, or the goals hold of its head and tail.
pub fn each_cell(goals: [Goal]) -> Goal {
  cell = Goal.fresh(["head", "tail"], :all_of([Goal.equal(x, pair(head, tail))] + goals))
  :any_of([:equal(x, :empty), cell])
}

pub fn sample_rules() -> Rules {
  var rules = Rules.new()
  define_ordinary_samples(edit rules)
  define_remembered_samples(edit rules)
  rules
}

fn define_ordinary_samples(edit rules: Rules) {
  rules.define("join", ["x", "y", "z"], :any_of([
    :all_of([:equal(x, :empty), :equal(y, z)]),
    :fresh(["head", "tail", "rest"], :all_of([
      :equal(x, pair(head, tail)),
      :equal(z, pair(head, rest)),
      :call("join", [tail, y, rest]),
    ])),
  ]))

  // x isn't in the list y.
  rules.define("absent", ["x", "y"], :any_of([
    :equal(y, :empty),
    :fresh(["head", "tail"], :all_of([
      :call("absent", [x, tail]),
      :differ(x, head),
      :equal(y, pair(head, tail)),
    ])),
  ]))

  rules.define("natural", ["x"], :any_of([
    :equal(x, :atom("z")),
    :fresh(["y"], :all_of([:equal(x, successor(y)), :call("natural", [y])])),
  ]))

  // This holds in endlessly many ways.
  rules.define("repeat", [], :any_of([:all_of([]), :call("repeat", [])]))

  // These never end, and have no answers.
  rules.define("spin", [], spin)
  rules.define("spread", [], :any_of([spread, spread]))
  rules.define("double", ["x"], :fresh(["y"], :all_of([
    :equal(y, pair(x, x)),
    :call("double", [y]),
  ])))

  // Splits off an endless branch for each item of x, and then holds.
  rules.define("litter", ["x"], :any_of([
    :equal(x, :empty),
    spin,
    :fresh(["head", "tail"], :all_of([:equal(x, pair(head, tail)), :call("litter", [tail])])),
  ]))

  // The same numbers as `natural`, with the recursion before the case that ends it.
  rules.define("natural_backward", ["x"], :any_of([
    :fresh(["y"], :all_of([:call("natural_backward", [y]), :equal(x, successor(y))])),
    :equal(x, :atom("z")),
  ]))
}

fn define_remembered_samples(edit rules: Rules) {
  rules.define_remembered("ok", ["x"], :all_of([]))
  rules.define_remembered("remembered_same", ["x", "y"], :equal(x, y))
  rules.define_remembered(
    "starts",
    ["x"],
    :fresh(["y"], :equal(x, list([:number(1), :number(2)], y))),
  )

  // The same numbers as `natural`.
  rules.define_remembered("nat", ["x"], :any_of([
    :equal(x, :atom("z")),
    :fresh(["y"], :all_of([:equal(x, successor(y)), :call("nat", [y])])),
  ]))

  // This makes a different call for each item.
  rules.define_remembered("is_list", ["x"], each_cell([:call("is_list", [tail])]))

  // This has no answers, and splits into endlessly many calls.
  rules.define_remembered("grow", ["x"], :any_of([
    :call("grow", [node("l", [x])]),
    :call("grow", [node("r", [x])]),
  ]))

  // z is a tree with x at each leaf, and one level for each item of y.
  rules.define_remembered("twice", ["y", "x", "z"], :any_of([
    :all_of([:equal(y, :empty), :equal(z, x)]),
    :fresh(["head", "tail", "rest"], :all_of([
      :equal(y, pair(head, tail)),
      :equal(z, node("f", [rest, rest])),
      :call("twice", [tail, x, rest]),
    ])),
  ]))
}

// Gets a list from a remembered answer, and then makes a remembered call on each of its suffixes.
pub fn try_each_known_suffix(size: Size) -> Goal {
  :fresh(["x", "y", "z"], :all_of([
    :call("remembered_same", [z, up_to(size)]),
    :call("join", [x, y, z]),
    :call("starts", [y]),
  ]))
}

// Relates two lists x and y of one length. `cell` has to take both apart and go on to their tails.
pub fn both_lists(cell: [Goal]) -> Goal {
  :any_of([
    :all_of([:equal(x, :empty), :equal(y, :empty)]),
    :fresh(["head", "tail", "rest", "z"], :all_of(cell)),
  ])
}

// The sample rules, with more ways to go through lists.
pub fn list_rules() -> Rules {
  var rules = sample_rules()
  rules.define("cons", ["x", "y", "z"], :equal(pair(x, y), z))
  rules.define("same", ["x", "y"], :equal(x, y))
  rules.define("same_length", ["x", "y"], both_lists([
    :equal(x, pair(head, tail)),
    :equal(y, pair(z, rest)),
    :call("same_length", [tail, rest]),
  ]))
  rules.define("copy", ["x", "y"], both_lists([
    :equal(x, pair(head, tail)),
    :equal(y, pair(head, rest)),
    :call("copy", [tail, rest]),
  ]))

  // y is what's left of x after any number of items.
  rules.define("suffix", ["x", "y"], :any_of([
    :equal(x, y),
    :fresh(["head", "tail"], :all_of([:equal(x, pair(head, tail)), :call("suffix", [tail, y])])),
  ]))
  rules.define("suffixes", ["x", "y"], both_lists([
    :equal(x, pair(head, tail)),
    :equal(y, pair(tail, rest)),
    :call("suffixes", [tail, rest]),
  ]))
  rules
}

pub fn only_answer(rules: Rules, unknowns: [Text], goal: Goal) -> Answer {
  var search = rules.ask(unknowns, goal)
  [only] = search.collect(count: 2, budget: 2_000_000).answers else panic("expected one answer")
  only
}

// Returns the first few answers as text, and then "finished" or "out of steps" if that came first.
pub fn answers(unknowns: [Text], goal: Goal, count: Size = 100, budget: Size = 1000) -> List<Text> {
  var search = sample_rules().ask(unknowns, goal), found = List<Text>()
  for _ in 0..count {
    match search.next(budget) {
      :answer(answer) => found.push("{answer}")
      :finished => return found + ["finished"]
      :out_of_steps => return found + ["out of steps"]
    }
  }

  found
}
