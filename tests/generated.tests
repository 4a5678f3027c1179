// Compares the package with the model, on random rules and queries.

import random { Rng }
import relations { Answer, Goal, Rules, Search, Term, list, node, pair }

import ./model { Definition, State, leaves, solve, substituted, unify, with_leaves }

const asked: List<Text> = ["x", "y", "z"]
const constants: List<Term> = [:atom("a"), :number(1), :empty]

data Puzzle { rules: Map<Text, Definition>, query: Goal }

fn random_term(edit rng: Rng, names: [Text], depth: Int) -> Term {
  match rng.below(if depth > 0 { 10 } else { 7 }) {
    0..=4 => :unknown(names[rng.below(names.size)])
    5 | 6 => constants[rng.below(constants.size)]
    7 | 8 => pair(random_term(edit rng, names, depth - 1), random_term(edit rng, names, depth - 1))
    else => node("f", List.filled_by(rng.below(3), _ => random_term(edit rng, names, depth - 1)))
  }
}

fn random_goal(edit rng: Rng, names: [Text], callable: [Text], depth: Int) -> Goal {
  kind = if depth > 0 { rng.below(12) } else { rng.below(6) }
  if kind >= 10 {
    name = "v{names.size}"
    return :fresh([name], random_goal(edit rng, names + [name], callable, depth))
  }

  if kind >= 6 {
    goals = List.filled_by(2 + rng.below(2), _ => random_goal(edit rng, names, callable, depth - 1))
    return if kind >= 8 { :any_of(goals) } else { :all_of(goals) }
  }

  (a, b) = (random_term(edit rng, names, 1), random_term(edit rng, names, 2))
  match kind {
    0 if rng.choice(callable) is some(name) => :call(name, [a, b])
    0..=2 => :equal(a, b)
    3 => :differ(pair(:unknown(names[0]), :unknown(names[1])), pair(a, b))
    else => :differ(a, b)
  }
}

type Kind = flat | recursive

fn random_puzzle(edit rng: Rng, kind: Kind) -> Puzzle {
  match kind {
    :flat => flat_puzzle(edit rng)
    :recursive => {
      levels = levels_of(1 + rng.below(4))
      recursive_puzzle(edit rng, levels)
    }
  }
}

fn flat_puzzle(edit rng: Rng) -> Puzzle {
  var rules = Map<Text, Definition>()
  for name in ["first", "second"] {
    body = random_goal(edit rng, ["x", "y"], rules.keys(), 1)
    rules[name] = Definition { parameters: ["x", "y"], body }
  }

  goals = List.filled_by(3, _ => random_goal(edit rng, asked, rules.keys(), 2))
  Puzzle { rules, query: :all_of(goals) }
}

const recursive_names: List<Text> = ["ping", "pong"]

// Two relations that call themselves and each other. Each level of calls uses up an item of the
// list `levels`, so the model can run them. If that's an unknown, nothing limits the recursion.
fn recursive_puzzle(edit rng: Rng, levels: Term) -> Puzzle {
  var rules = Map<Text, Definition>()
  for name in recursive_names { rules[name] = recursive_definition(edit rng) }

  var goals: List<Goal> = [
    random_call(edit rng, asked, levels),
    random_goal(edit rng, asked, [], 0),
  ]
  rng.shuffle(edit goals)
  Puzzle { rules, query: :all_of(goals) }
}

// The case that ends the recursion may be first or last, and so may the calls in the other case.
fn recursive_definition(edit rng: Rng) -> Definition {
  names: List<Text> = ["x", "y", "a", "b"]
  fewer = Term.unknown("fewer")
  var goals = List.filled_by(1 + rng.below(2), _ => random_call(edit rng, names, fewer))
  goals.push(:equal(:unknown(names[rng.below(2)]), random_term(edit rng, names[2..], 1)))
  goals.push(random_goal(edit rng, names, [], 0))
  rng.shuffle(edit goals)

  var cases: List<Goal> = [random_goal(edit rng, names[..2], [], 0), :all_of(goals)]
  rng.shuffle(edit cases)
  body = Goal.all_of([:equal(:unknown("levels"), pair(:empty, fewer)), :any_of(cases)])
  Definition { parameters: ["x", "y", "levels"], body: :fresh(["a", "b", "fewer"], body) }
}

fn random_call(edit rng: Rng, names: [Text], levels: Term) -> Goal {
  // Most are unknowns, or few calls would succeed.
  arguments = List.filled_by(2, _ => if rng.below(3) == 0 {
    random_term(edit rng, names, 1)
  } else {
    Term.unknown(names[rng.below(names.size)])
  })

  :call(recursive_names[rng.below(recursive_names.size)], arguments + [levels])
}

fn levels_of(count: Size) -> Term { list(List.filled(count, Term.empty)) }

fn Puzzle.search(self, unknowns: [Text] = asked) -> Search {
  var rules = Rules.new()
  for name, definition in @rules { rules.define(name, definition.parameters, definition.body) }
  rules.ask(unknowns, @query)
}

fn Puzzle.answers(self, budget: Size = 1000) -> List<Answer> {
  var search = @search(), found = List<Answer>()
  loop {
    match search.next(budget) {
      :answer(answer) => found.push(answer)
      :out_of_steps => {}
      :finished => return found
    }
  }
}

// Returns the model's solutions when the query's unknowns stand for these terms.
fn Puzzle.solutions(self, values: [Term]) -> List<State> {
  names = Map<Text, Term>.of_pairs(List.filled_by(asked.size, at => (asked[at], values[at])))
  solve(@rules, @query, names, State {})
}

// Turns leftovers into unknowns, which the model can bind.
fn opened(term: Term) -> Term {
  with_leaves(term, leaf => if leaf is :leftover(number) { :unknown("{number}") } else { leaf })
}

// Whether the answer stands for these values, among others.
fn covers(answer: Answer, values: [Term]) -> Bool {
  var state = State {}
  unify(edit state, opened(list(answer.bindings.values())), list(values))
    and answer.inequalities.all(inequality => inequality.differences.any(each => {
      substituted(opened(:leftover(each.leftover)), state.solved)
        != substituted(opened(each.term), state.solved)
    }))
}

// Fills in the terms' unknowns from only a few values, so that inequalities are often at stake.
fn random_instance(edit rng: Rng, terms: [Term]) -> List<Term> {
  choices = constants + [Term.atom("b"), pair(constants[0], :empty), node("f", [])]
  var values = Map<Text, Term>()
  for leaf in leaves(list(terms)) {
    if leaf is :unknown(name) { values[name] = choices[rng.below(choices.size)] }
  }

  terms.map(term => substituted(term, values))
}

// Expects the answers to stand for just what the model's solutions do.
fn compare_with_model(edit rng: Rng, puzzle: Puzzle, answers: [Answer]) {
  unknowns = asked.map(name => Term.unknown(name))
  solutions = puzzle.solutions(unknowns)
  expect answers.size == solutions.size

  // Values that fit an answer's bindings can show it wrong, and a solution's can show one missing.
  outlines = [unknowns]
    + answers.map(answer => answer.bindings.values().map(opened))
    + solutions.map(state => unknowns.map(unknown => substituted(unknown, state.solved)))

  for _ in 0..10 {
    values = random_instance(edit rng, outlines[rng.below(outlines.size)])
    expect answers.count(answer => covers(answer, values)) == puzzle.solutions(values).size
  }
}

test "values are covered by as many answers as there are ways for them to hold" (seed: u32) {
  kind = each(Kind.all)
  var rng = random.new(seed)
  for _ in 0..5 {
    puzzle = random_puzzle(edit rng, kind)
    compare_with_model(edit rng, puzzle, puzzle.answers())
  }
}

test "unlimited recursion gives just the model's answers, down to each depth" (seed: u32) {
  var rng = random.new(seed)
  for depth in 1..=3 {
    var same_rng = copy rng
    limited = recursive_puzzle(edit same_rng, levels_of(depth))
    expected_count = limited.solutions(asked.map(name => Term.unknown(name))).size

    var search = recursive_puzzle(edit rng, :unknown("levels")).search(asked + ["levels"])
    var shallow = List<Answer>()

    // It carries on for a while after it has enough, in case there's one too many.
    while search.steps_taken < if shallow.size < expected_count { 20_000 } else { 200 } {
      batch = search.collect(count: 50, budget: 50)
      for answer in batch.answers {
        var bindings = copy answer.bindings
        levels = bindings.swap_remove("levels") else panic("it was asked for")
        if leaves(levels).count(leaf => leaf is :empty) <= depth {
          shallow.push(Answer { ..answer, bindings })
        }
      }

      if batch.stop is :finished { break }
    }

    compare_with_model(edit rng, limited, shallow)
  }
}

test "leftovers are numbered as they appear, and inequalities mention no others" (seed: u32) {
  kind = each(Kind.all)
  var rng = random.new(seed)
  for _ in 0..5 {
    for answer in random_puzzle(edit rng, kind).answers() {
      expect answer.bindings.keys() == asked

      var count = 0
      for leaf in leaves(list(answer.bindings.values())) {
        if leaf is :leftover(number) {
          expect number <= count
          count = max(count, number + 1)
        }
      }

      for each in answer.inequalities.flat_map(inequality => inequality.differences) {
        mentioned = leaves(pair(:leftover(each.leftover), each.term))
        expect not mentioned.any(leaf => leaf is :leftover(number) and number >= count)
      }
    }
  }
}

test "each inequality in an answer can be broken without breaking another" (seed: u32) {
  kind = each(Kind.all)
  var rng = random.new(seed)
  for _ in 0..5 {
    for answer in random_puzzle(edit rng, kind).answers() {
      sides = answer.inequalities.map(
        inequality => (
          opened(list(inequality.differences.map(each => Term.leftover(each.leftover)))),
          opened(list(inequality.differences.map(each => each.term))),
        )
      )

      for (left, right) in sides {
        var state = State {}
        expect left != right and unify(edit state, left, right)
        expect sides.count(((a, b)) => substituted(a, state.solved) == substituted(b, state.solved))
          == 1
      }
    }
  }
}

// Random rules seldom leave more than two or three inequalities in one answer.
test "of many inequalities, an answer shows just those that follow from no other" (seed: u32) {
  var rng = random.new(seed), goals = List<Goal>(), broken = List<(Term, Term, State)>()
  for _ in 0..20 {
    left = list(List.filled_by(1 + rng.below(3), _ => random_term(edit rng, asked, 0)))
    right = list((left.items() else []).map(_ => random_term(edit rng, asked, rng.below(2))))
    if left == right { continue }

    goals.push(:differ(left, right))
    var state = State {}
    if unify(edit state, left, right) { broken.push((left, right, state)) }
  }

  follows = List.filled_by(broken.size, at => broken.map(((left, right, _)) => {
    substituted(left, broken[at].2.solved) == substituted(right, broken[at].2.solved)
  }))

  var needed_count = 0
  for at, row in follows {
    others =
      List.filled_by(row.size, other => row[other] and (other < at or not follows[other][at]))
    if not others.has(true) { needed_count += 1 }
  }

  puzzle = Puzzle { rules: Map(), query: :all_of(goals) }
  answers = puzzle.answers()
  expect answers.map(answer => answer.inequalities.size) == [needed_count]
  compare_with_model(edit rng, puzzle, answers)
}

test "pausing changes neither the answers nor their order" (seed: u32) {
  var rng = random.new(seed)
  puzzle = random_puzzle(edit rng, each(Kind.all))
  expect puzzle.answers(budget: 1 + rng.below(3)) == puzzle.answers()
}

test "endless neighbors hide none of a query's answers" (seed: u32) {
  var rng = random.new(seed), puzzle = random_puzzle(edit rng, each(Kind.all))
  expected = puzzle.answers().map(answer => "{answer}")
  spread = Goal.call("spread", [])
  puzzle.rules["spread"] = Definition { parameters: [], body: :any_of([spread, spread]) }
  puzzle.query = :any_of([spread, puzzle.query, spread])

  var search = puzzle.search()
  found = List.filled_by(expected.size, _ => {
    if search.next(100_000) is :answer(answer) { "{answer}" } else { "no answer" }
  })

  expect found.sorted() == expected.sorted()
}

// The tests above would pass on rules that never got past their first call.
test "many random recursive rules have answers that take three levels of calls" {
  var rng = random.new(1), deep_count = 0
  for _ in 0..200 {
    var same_rng = copy rng
    shallow = recursive_puzzle(edit same_rng, levels_of(2)).answers()
    if recursive_puzzle(edit rng, levels_of(3)).answers().size > shallow.size { deep_count += 1 }
  }

  expect deep_count >= 30
}
