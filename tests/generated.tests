// Compares the package with the model, on random rules and queries.

import random { Rng }
import relations { Answer, Goal, Rules, Search, Term, list, node, pair }

import ./model { Definition, State, leaves, solve, substituted, unify, with_leaves }

const asked: List<Text> = ["x", "y", "z"]
const constants: List<Term> = [:atom("a"), :number(1), :empty]

data Puzzle { rules: Map<Text, Definition>, query: Goal }

fn random_term(edit rng: Rng, names: [Text], depth: Int) -> Term {
  match rng.below(if depth > 0 { 10 } else { 7 }) {
    0..=4 => :unknown(names[rng.below(names.size)])
    5 | 6 => constants[rng.below(constants.size)]
    7 | 8 => pair(random_term(edit rng, names, depth - 1), random_term(edit rng, names, depth - 1))
    else => node("f", List.filled_by(rng.below(3), _ => random_term(edit rng, names, depth - 1)))
  }
}

fn random_goal(edit rng: Rng, names: [Text], callable: [Text], depth: Int) -> Goal {
  kind = if depth > 0 { rng.below(12) } else { rng.below(6) }
  if kind >= 10 {
    name = "v{names.size}"
    return :fresh([name], random_goal(edit rng, names + [name], callable, depth))
  }

  if kind >= 6 {
    goals = List.filled_by(2 + rng.below(2), _ => random_goal(edit rng, names, callable, depth - 1))
    return if kind >= 8 { :any_of(goals) } else { :all_of(goals) }
  }

  (a, b) = (random_term(edit rng, names, 1), random_term(edit rng, names, 2))
  match kind {
    0 if rng.choice(callable) is some(name) => :call(name, [a, b])
    0..=2 => :equal(a, b)
    3 => :differ(pair(:unknown(names[0]), :unknown(names[1])), pair(a, b))
    else => :differ(a, b)
  }
}

fn random_puzzle(edit rng: Rng) -> Puzzle {
  var rules = Map<Text, Definition>()
  for name in ["first", "second"] {
    body = random_goal(edit rng, ["x", "y"], rules.keys(), 1)
    rules[name] = Definition { parameters: ["x", "y"], body }
  }

  goals = List.filled_by(3, _ => random_goal(edit rng, asked, rules.keys(), 2))
  Puzzle { rules, query: :all_of(goals) }
}

fn Puzzle.search(self) -> Search {
  var rules = Rules.new()
  for name, definition in @rules { rules.define(name, definition.parameters, definition.body) }
  rules.ask(asked, @query)
}

fn Puzzle.answers(self, budget: Size = 1000) -> List<Answer> {
  var search = @search(), found = List<Answer>()
  loop {
    match search.next(budget) {
      :answer(answer) => found.push(answer)
      :out_of_steps => {}
      :finished => return found
    }
  }
}

// Returns the model's solutions when the query's unknowns stand for these terms.
fn Puzzle.solutions(self, values: [Term]) -> List<State> {
  names = Map<Text, Term>.of_pairs(List.filled_by(asked.size, at => (asked[at], values[at])))
  solve(@rules, @query, names, State {})
}

// Turns leftovers into unknowns, which the model can bind.
fn opened(term: Term) -> Term {
  with_leaves(term, leaf => if leaf is :leftover(number) { :unknown("{number}") } else { leaf })
}

// Whether the answer stands for these values, among others.
fn covers(answer: Answer, values: [Term]) -> Bool {
  var state = State {}
  unify(edit state, opened(list(answer.bindings.values())), list(values))
    and answer.inequalities.all(inequality => inequality.differences.any(each => {
      substituted(opened(:leftover(each.leftover)), state.solved)
        != substituted(opened(each.term), state.solved)
    }))
}

// Fills in the terms' unknowns from only a few values, so that inequalities are often at stake.
fn random_instance(edit rng: Rng, terms: [Term]) -> List<Term> {
  choices = constants + [Term.atom("b"), pair(constants[0], :empty), node("f", [])]
  var values = Map<Text, Term>()
  for leaf in leaves(list(terms)) {
    if leaf is :unknown(name) { values[name] = choices[rng.below(choices.size)] }
  }

  terms.map(term => substituted(term, values))
}

test "values are covered by as many answers as there are ways for them to hold" (seed: u32) {
  var rng = random.new(seed)
  for _ in 0..5 {
    puzzle = random_puzzle(edit rng)
    answers = puzzle.answers()
    unknowns = asked.map(name => Term.unknown(name))
    solutions = puzzle.solutions(unknowns)
    expect answers.size == solutions.size

    // Values that fit an answer's bindings can show it wrong, and a solution's can show one
    // missing.
    outlines = [unknowns]
      + answers.map(answer => answer.bindings.values().map(opened))
      + solutions.map(state => unknowns.map(unknown => substituted(unknown, state.solved)))

    for _ in 0..10 {
      values = random_instance(edit rng, outlines[rng.below(outlines.size)])
      expect answers.count(answer => covers(answer, values)) == puzzle.solutions(values).size
    }
  }
}

test "leftovers are numbered as they appear, and inequalities mention no others" (seed: u32) {
  var rng = random.new(seed)
  for _ in 0..5 {
    for answer in random_puzzle(edit rng).answers() {
      expect answer.bindings.keys() == asked

      var count = 0
      for leaf in leaves(list(answer.bindings.values())) {
        if leaf is :leftover(number) {
          expect number <= count
          count = max(count, number + 1)
        }
      }

      for each in answer.inequalities.flat_map(inequality => inequality.differences) {
        mentioned = leaves(pair(:leftover(each.leftover), each.term))
        expect not mentioned.any(leaf => leaf is :leftover(number) and number >= count)
      }
    }
  }
}

test "each inequality in an answer can be broken without breaking another" (seed: u32) {
  var rng = random.new(seed)
  for _ in 0..5 {
    for answer in random_puzzle(edit rng).answers() {
      sides = answer.inequalities.map(
        inequality => (
          opened(list(inequality.differences.map(each => Term.leftover(each.leftover)))),
          opened(list(inequality.differences.map(each => each.term))),
        )
      )

      for (left, right) in sides {
        var state = State {}
        expect left != right and unify(edit state, left, right)
        expect sides.count(((a, b)) => substituted(a, state.solved) == substituted(b, state.solved))
          == 1
      }
    }
  }
}

test "pausing changes neither the answers nor their order" (seed: u32) {
  var rng = random.new(seed)
  puzzle = random_puzzle(edit rng)
  expect puzzle.answers(budget: 1 + rng.below(3)) == puzzle.answers()
}

test "endless neighbors hide none of a query's answers" (seed: u32) {
  var rng = random.new(seed), puzzle = random_puzzle(edit rng)
  expected = puzzle.answers().map(answer => "{answer}")
  spread = Goal.call("spread", [])
  puzzle.rules["spread"] = Definition { parameters: [], body: :any_of([spread, spread]) }
  puzzle.query = :any_of([spread, puzzle.query, spread])

  var search = puzzle.search()
  found = List.filled_by(expected.size, _ => {
    if search.next(100_000) is :answer(answer) { "{answer}" } else { "no answer" }
  })

  expect found.sorted() == expected.sorted()
}
