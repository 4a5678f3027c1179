// Checks that a search's time grows with the size of its data, and not with the square of that.
// A budget can't show this, since it counts a slow step the same as a quick one.

import relations { Answer, Goal, Mistake, Rules, Term, list, pair }

pub const x = Term.unknown("x")
pub const y = Term.unknown("y")
pub const z = Term.unknown("z")
pub const head = Term.unknown("head")
pub const tail = Term.unknown("tail")
pub const rest = Term.unknown("rest")

// Sixteen times the size may take 64 times as long, where its square would take 256. The extra
// seconds are for a busy machine.
pub fn check(title: Str, holds: fn(Size) -> Bool fails Mistake) {
  [small, large] = [2000, 32_000].map(size => {
    start = Clock.monotonic()
    if not holds(size) { panic("wrong result: {title}") }
    Clock.monotonic() - start
  }) else panic("there are two sizes")

  Console.print("{small.ms()} ms, then {large.ms()} ms: {title}")
  if large > small * 64 + 2s { panic("grows too fast: {title}") }
}

pub fn only_answer(rules: Rules, unknowns: [Text], goal: Goal) -> Answer {
  var search = rules.ask(unknowns, goal)
  [only] = search.collect(count: 2, budget: 2_000_000).answers else panic("expected one answer")
  only
}

pub fn numbers(count: Size) -> Term { list(List.filled_by(count, at => Term.number(at))) }

// Relates two lists x and y of one length. `cell` has to take both apart and go on to their tails.
pub fn both_lists(cell: [Goal]) -> Goal {
  :any_of([
    :all_of([:equal(x, :empty), :equal(y, :empty)]),
    :fresh(["head", "tail", "rest", "z"], :all_of(cell)),
  ])
}

pub fn list_rules() -> Rules {
  var rules = Rules.new()
  rules.define("cons", ["x", "y", "z"], :equal(pair(x, y), z))
  rules.define("same", ["x", "y"], :equal(x, y))
  rules.define("same_length", ["x", "y"], both_lists([
    :equal(x, pair(head, tail)),
    :equal(y, pair(z, rest)),
    :call("same_length", [tail, rest]),
  ]))
  rules.define("copy", ["x", "y"], both_lists([
    :equal(x, pair(head, tail)),
    :equal(y, pair(head, rest)),
    :call("copy", [tail, rest]),
  ]))

  // y is what's left of x after any number of items.
  rules.define("suffix", ["x", "y"], :any_of([
    :equal(x, y),
    :fresh(["head", "tail"], :all_of([:equal(x, pair(head, tail)), :call("suffix", [tail, y])])),
  ]))
  rules.define("suffixes", ["x", "y"], both_lists([
    :equal(x, pair(head, tail)),
    :equal(y, pair(tail, rest)),
    :call("suffixes", [tail, rest]),
  ]))
  rules
}
