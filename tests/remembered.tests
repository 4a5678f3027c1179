// Remembered relations, on cycles, grammars and endless branches.

import relations { Goal, Rules, Search, Term, list, node, pair }

import ./samples { numbers_below, sample_rules, successor, x, y, z }

const a = Term.atom("a")
const d = Term.atom("d")
const h = Term.unknown("h")
const m = Term.unknown("m")
const one = Term.number(1)
const two = Term.number(2)

// Returns the answers that are left, in the order that they come. The search has to finish.
fn remaining(edit search: Search, budget: Size = 10_000) -> List<Text> {
  batch = search.collect(count: budget, budget)
  expect batch.stop is :finished and search.open_branches() == 0
  batch.answers.map(answer => "{answer}")
}

fn all_answers(rules: Rules, unknowns: [Text], goal: Goal, budget: Size = 10_000) -> List<Text> {
  var search = rules.ask(unknowns, goal)
  remaining(edit search, budget).sorted()
}

// Each edge is written as two letters.
fn graph(edges: Str) -> Rules {
  var rules = Rules.new()
  rules.define("edge", ["x", "y"], :any_of(edges.words()
    .map(edge => Goal.all_of([:equal(x, :atom(edge[..1])), :equal(y, :atom(edge[1..]))]))))
  rules
}

fn joined(first: Str, second: Str) -> Goal {
  :fresh(["z"], :all_of([:call(first, [x, z]), :call(second, [z, y])]))
}

// A path is written in any of three ways.
fn path_rules() -> Rules {
  var rules = graph("ab bc ca cd")
  longer = each(joined("edge", "path"), joined("path", "edge"), joined("path", "path"))
  rules.define_remembered("path", ["x", "y"], :any_of([:call("edge", [x, y]), longer]))
  rules
}

test "a search round a cycle gives each answer once, and finishes" {
  rules = path_rules()
  expect all_answers(rules, ["y"], :call("path", [a, y])) == ["y = a", "y = b", "y = c", "y = d"]
  expect all_answers(rules, ["x"], :call("path", [x, d])) == ["x = a", "x = b", "x = c"]
  expect all_answers(rules, ["x"], :call("path", [x, x])) == ["x = a", "x = b", "x = c"]
  expect all_answers(rules, [], :call("path", [a, :atom("e")])) == []
  expect all_answers(rules, ["x", "y"], :call("path", [x, y]))
    == "a b c".words().list().flat_map(from => "a b c d".words().map(to => "x = {from}, y = {to}"))
}

test "pausing or copying a search changes none of its remembered answers" {
  fresh = path_rules().ask(["x", "y"], :call("path", each([a, y], [x, d], [x, x], [x, y])))
  var whole = copy fresh, paused = copy fresh, found = List<Text>()
  expected = remaining(edit whole)
  while paused.open_branches() > 0 {
    if paused.next(1) is :answer(answer) { found.push("{answer}") }
  }

  expect found == expected and paused.steps_taken == whole.steps_taken

  var original = copy fresh
  expect original.next(10_000) is :answer(_)
  var early = copy original, late = copy original
  expect remaining(edit early) == expected[1..]
  expect remaining(edit original) == expected[1..]
  expect remaining(edit late) == expected[1..]
}

test "a new search remembers nothing" {
  rules = path_rules()
  [first, second] = [0, 1].map(_ => {
    var search = rules.ask(["y"], :call("path", [a, y]))
    (remaining(edit search), search.steps_taken)
  }) else panic("there are two searches")

  expect first == second
}

test "remembered and ordinary relations call each other in a circle" {
  var rules = graph("ab bc cd da")
  rules.define_remembered("odd", ["x", "y"], :any_of([
    :call("edge", [x, y]),
    joined("even", "edge"),
  ]))
  rules.define("even", ["x", "y"], joined("odd", "edge"))
  expect all_answers(rules, ["y"], :call("odd", [a, y])) == ["y = b", "y = d"]
  expect all_answers(rules, ["y"], :call("even", [a, y])) == ["y = a", "y = c"]
}

test "a relation that only calls itself has no answers" {
  var rules = Rules.new()
  rules.define_remembered("itself", ["x"], :call("itself", [x]))
  expect all_answers(rules, ["x"], :call("itself", [x])) == []
}

const n = Term.atom("n")
const plus = Term.atom("plus")

fn sum_of(count: Size) -> List<Term> {
  List.filled_by(2 * count - 1, at => if at % 2 == 0 { n } else { plus })
}

test "an ambiguous grammar that starts with itself recognizes a long sum once" {
  var rules = Rules.new()
  rules.define_remembered("sum", ["x", "y"], :any_of([
    :equal(x, pair(n, y)),
    :fresh(["m"], :all_of([:call("sum", [x, pair(plus, m)]), :call("sum", [m, y])])),
  ]))

  expect all_answers(rules, [], :call("sum", [list(sum_of(30)), :empty]), 200_000) == ["yes"]
  expect all_answers(rules, [], :call("sum", [list(sum_of(30) + [plus]), :empty]), 200_000) == []
}

test "the same grammar gives each of a sum's trees" {
  (left, right) = (Term.unknown("left"), Term.unknown("right"))
  var rules = Rules.new()
  rules.define_remembered("sum", ["x", "y", "z"], :any_of([
    :all_of([:equal(x, pair(n, y)), :equal(z, n)]),
    :fresh(["m", "left", "right"], :all_of([
      :equal(z, node("add", [left, right])),
      :call("sum", [x, pair(plus, m), left]),
      :call("sum", [m, y, right]),
    ])),
  ]))

  trees = all_answers(rules, ["z"], :call("sum", [list(sum_of(5)), :empty, z]))
  expect trees.size == 14 and Set.of(trees).size == 14
}

test "answers keep their inequalities, and are told apart by them" {
  var rules = Rules.new()
  rules.define_remembered("other", ["x"], :any_of([
    :differ(x, one),
    :all_of([:call("other", [x]), :differ(two, x)]),
    :fresh(["h"], :all_of([:call("other", [x]), :differ(x, h)])),
  ]))

  expect all_answers(rules, ["x"], :call("other", [x]))
    == ["x = _0 where _0 != 1", "x = _0 where _0 != 1, _0 != 2"]
  expect all_answers(rules, [], :call("other", [two])) == ["yes"]
  expect all_answers(rules, ["x"], :all_of([:call("other", [x]), :any_of([:equal(x, one)])])) == []
}

fn hue_rules() -> Rules {
  var rules = sample_rules()
  hues = ["red", "green", "red"].map(name => Goal.equal(x, :atom(name)))
  rules.define_remembered("hue", ["x"], :any_of(hues))
  rules
}

test "one caller's inequalities don't restrict another's answers" {
  picky = Goal.all_of([:equal(y, one), :differ(x, :atom("red")), :call("hue", [x])])
  easy = Goal.all_of([:equal(y, two), :call("hue", [x])])
  expect all_answers(hue_rules(), ["x", "y"], :any_of(each([picky, easy], [easy, picky])))
    == ["x = green, y = 1", "x = green, y = 2", "x = red, y = 2"]
}

test "an answer's leftovers are new for each use" {
  var rules = Rules.new()
  rules.define_remembered("boxed", ["x"], :fresh(["h"], :equal(x, node("box", [h]))))
  expect all_answers(rules, ["x", "y"], :all_of([:call("boxed", [x]), :call("boxed", [y])]))
    == ["x = box(_0), y = box(_1)"]
}

test "a call is one step and each answer is one more, and its work isn't done again" {
  hue = Goal.call("hue", [x])
  for callers in 1..=3 {
    var search = hue_rules().ask(["x"], :any_of(List.filled(callers, hue)))
    expect remaining(edit search).size == 2 * callers

    // The query and the choice in `hue` take 1 + 3, and trying each caller takes one more.
    expect search.steps_taken == 4 + callers * (1 + 1 + 2)
  }
}

test "a large call or answer takes a step for each 32 parts, rounded up to a power of two" {
  (parts, steps) = each((1, 1), (64, 1), (65, 4), (128, 4), (129, 8), (1000, 32))
  large = node("f", List.filled(parts - 1, h))
  var rules = sample_rules()
  rules.define_remembered("large", ["x"], :fresh(["h"], :equal(x, large)))

  // The query takes a step, and the answer `yes` takes another.
  var call = rules.ask([], :call("ok", [node("f", List.filled(parts - 1, one))]))
  expect remaining(edit call) == ["yes"] and call.steps_taken == 2 + steps

  // The step that makes the call finds the answer too. That's then remembered, and handed over.
  var answer = rules.ask(["x"], :call("large", [x]))
  expect remaining(edit answer) == ["x = {node("f", List.filled(parts - 1, Term.leftover(0)))}"]
  expect answer.steps_taken == 1 + 2 * steps
}

test "a call with endlessly many answers gives each, between branches that split forever" {
  var rules = sample_rules()
  rules.define_remembered("crowded_nat", ["x"], :any_of([
    :call("spread", []),
    :equal(x, :atom("z")),
    :fresh(["m"], :all_of([:equal(x, successor(m)), :call("crowded_nat", [m])])),
  ]))

  var search = rules.ask(["x"], :any_of([:call("spread", []), :call("crowded_nat", [x])]))
  batch = search.collect(count: 50, budget: 100_000)
  expect batch.answers.map(answer => "{answer}")
    == List.filled_by(50, at => "x = {"s(".repeat(at)}z{")".repeat(at)}")
  expect search.collect(count: 5000, budget: 5000).stop is :out_of_steps
}

test "an answer with 2^200 leaves is remembered" {
  goal = Goal.fresh(["z"], :call("twice", [numbers_below(200), x, z]))
  expect all_answers(sample_rules(), ["x"], goal) == ["x = _0"]
}
