// Relations and helpers that several scripts share.

import relations { Answer, Goal, Rules, Term, list, pair }

pub const x = Term.unknown("x")
pub const y = Term.unknown("y")
pub const z = Term.unknown("z")
pub const head = Term.unknown("head")
pub const tail = Term.unknown("tail")
pub const rest = Term.unknown("rest")

pub fn only_answer(rules: Rules, unknowns: [Text], goal: Goal) -> Answer {
  var search = rules.ask(unknowns, goal)
  [only] = search.collect(count: 2, budget: 2_000_000).answers else panic("expected one answer")
  only
}

pub fn numbers(count: Size) -> Term { list(List.filled_by(count, at => Term.number(at))) }

// Relates two lists x and y of one length. `cell` has to take both apart and go on to their tails.
pub fn both_lists(cell: [Goal]) -> Goal {
  :any_of([
    :all_of([:equal(x, :empty), :equal(y, :empty)]),
    :fresh(["head", "tail", "rest", "z"], :all_of(cell)),
  ])
}

pub fn list_rules() -> Rules {
  var rules = Rules.new()
  rules.define("cons", ["x", "y", "z"], :equal(pair(x, y), z))
  rules.define("same", ["x", "y"], :equal(x, y))
  rules.define("same_length", ["x", "y"], both_lists([
    :equal(x, pair(head, tail)),
    :equal(y, pair(z, rest)),
    :call("same_length", [tail, rest]),
  ]))
  rules.define("copy", ["x", "y"], both_lists([
    :equal(x, pair(head, tail)),
    :equal(y, pair(head, rest)),
    :call("copy", [tail, rest]),
  ]))

  // y is what's left of x after any number of items.
  rules.define("suffix", ["x", "y"], :any_of([
    :equal(x, y),
    :fresh(["head", "tail"], :all_of([:equal(x, pair(head, tail)), :call("suffix", [tail, y])])),
  ]))
  rules.define("suffixes", ["x", "y"], both_lists([
    :equal(x, pair(head, tail)),
    :equal(y, pair(tail, rest)),
    :call("suffixes", [tail, rest]),
  ]))
  rules
}
