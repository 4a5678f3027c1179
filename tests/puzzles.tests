// Makes random rules and queries, and runs them in the package or in the model.

import random { Rng }
import relations { Answer, Goal, Rules, Search, Term, list, node, pair }

import ./model { Definition, State, solve }

pub const asked: List<Text> = ["x", "y", "z"]
pub const constants: List<Term> = [:atom("a"), :number(1), :empty]

pub data Puzzle { rules: Map<Text, Definition>, query: Goal }

pub fn random_term(edit rng: Rng, names: [Text], depth: Int) -> Term {
  match rng.below(if depth > 0 { 10 } else { 7 }) {
    0..=4 => :unknown(names[rng.below(names.size)])
    5 | 6 => constants[rng.below(constants.size)]
    7 | 8 => pair(random_term(edit rng, names, depth - 1), random_term(edit rng, names, depth - 1))
    else => node("f", List.filled_by(rng.below(3), _ => random_term(edit rng, names, depth - 1)))
  }
}

fn random_goal(edit rng: Rng, names: [Text], callable: [Text], depth: Int) -> Goal {
  kind = if depth > 0 { rng.below(12) } else { rng.below(6) }
  if kind >= 10 {
    name = "v{names.size}"
    return :fresh([name], random_goal(edit rng, names + [name], callable, depth))
  }

  if kind >= 6 {
    goals = List.filled_by(2 + rng.below(2), _ => random_goal(edit rng, names, callable, depth - 1))
    return if kind >= 8 { :any_of(goals) } else { :all_of(goals) }
  }

  (a, b) = (random_term(edit rng, names, 1), random_term(edit rng, names, 2))
  match kind {
    0 if rng.choice(callable) is some(name) => :call(name, [a, b])
    0..=2 => :equal(a, b)
    3 => :differ(pair(:unknown(names[0]), :unknown(names[1])), pair(a, b))
    else => :differ(a, b)
  }
}

pub type Kind = flat | recursive

pub fn random_puzzle(edit rng: Rng, kind: Kind) -> Puzzle {
  match kind {
    :flat => flat_puzzle(edit rng)
    :recursive => {
      levels = levels_of(1 + rng.below(4))
      recursive_puzzle(edit rng, levels)
    }
  }
}

fn flat_puzzle(edit rng: Rng) -> Puzzle {
  var rules = Map<Text, Definition>()
  for name in ["first", "second"] {
    body = random_goal(edit rng, ["x", "y"], rules.keys(), 1)
    rules[name] = Definition { parameters: ["x", "y"], body }
  }

  goals = List.filled_by(3, _ => random_goal(edit rng, asked, rules.keys(), 2))
  Puzzle { rules, query: :all_of(goals) }
}

const recursive_names: List<Text> = ["ping", "pong"]

// Two relations that call themselves and each other. Each level of calls uses up an item of the
// list `levels`, so the model can run them. If that's an unknown, nothing limits the recursion.
pub fn recursive_puzzle(edit rng: Rng, levels: Term) -> Puzzle {
  var rules = Map<Text, Definition>()
  for name in recursive_names { rules[name] = recursive_definition(edit rng) }

  var goals: List<Goal> = [
    random_call(edit rng, asked, levels),
    random_goal(edit rng, asked, [], 0),
  ]
  rng.shuffle(edit goals)
  Puzzle { rules, query: :all_of(goals) }
}

// The case that ends the recursion may be first or last, and so may the calls in the other case.
fn recursive_definition(edit rng: Rng) -> Definition {
  names: List<Text> = ["x", "y", "a", "b"]
  fewer = Term.unknown("fewer")
  var goals = List.filled_by(1 + rng.below(2), _ => random_call(edit rng, names, fewer))
  goals.push(:equal(:unknown(names[rng.below(2)]), random_term(edit rng, names[2..], 1)))
  goals.push(random_goal(edit rng, names, [], 0))
  rng.shuffle(edit goals)

  var cases: List<Goal> = [random_goal(edit rng, names[..2], [], 0), :all_of(goals)]
  rng.shuffle(edit cases)
  body = Goal.all_of([:equal(:unknown("levels"), pair(:empty, fewer)), :any_of(cases)])
  Definition { parameters: ["x", "y", "levels"], body: :fresh(["a", "b", "fewer"], body) }
}

fn random_call(edit rng: Rng, names: [Text], levels: Term) -> Goal {
  // Most are unknowns, or few calls would succeed.
  arguments = List.filled_by(2, _ => if rng.below(3) == 0 {
    random_term(edit rng, names, 1)
  } else {
    Term.unknown(names[rng.below(names.size)])
  })

  :call(recursive_names[rng.below(recursive_names.size)], arguments + [levels])
}

pub fn levels_of(count: Size) -> Term { list(List.filled(count, Term.empty)) }

pub fn Puzzle.search(self, unknowns: [Text] = asked) -> Search {
  var rules = Rules.new()
  for name, definition in @rules {
    if definition.is_remembered {
      rules.define_remembered(name, definition.parameters, definition.body)
    } else {
      rules.define(name, definition.parameters, definition.body)
    }
  }

  rules.ask(unknowns, @query)
}

pub fn Puzzle.answers(self, budget: Size = 1000) -> List<Answer> {
  var search = @search(), found = List<Answer>()
  loop {
    match search.next(budget) {
      :answer(answer) => found.push(answer)
      :out_of_steps => {}
      :finished => return found
    }
  }
}

// Returns the model's solutions when the query's unknowns stand for these terms.
pub fn Puzzle.solutions(self, values: [Term]) -> List<State> {
  names = Map<Text, Term>.of_pairs(List.filled_by(asked.size, at => (asked[at], values[at])))
  solve(@rules, @query, names, State {})
}

// Makes the query a remembered relation, and each other relation remembered or not.
pub fn Puzzle.remembered(self, edit rng: Rng) -> Puzzle {
  var rules = copy @rules
  for name in rules.keys() { rules[name].is_remembered = rng.below(3) > 0 }
  rules["query"] = Definition { parameters: asked, body: @query, is_remembered: true }
  Puzzle { rules, query: :call("query", asked.map(name => Term.unknown(name))) }
}

// The rules name the first three. The others stand for all other terms, of which one alternative
// can tell only three apart.
pub const flat_values: List<Term> = "a b c p q r".words().map(name => Term.atom(name))

pub fn flat_term(edit rng: Rng, names: [Text]) -> Term {
  if rng.below(4) == 0 { flat_values[rng.below(3)] } else { :unknown(names[rng.below(names.size)]) }
}

// A call can have over 50 answers, so five in a row would take hundreds of millions of steps.
fn flat_goals(edit rng: Rng, callable: [Text], most_calls: Size) -> Goal {
  :all_of(List.filled_by(1 + rng.below(3), at => {
    (a, b) = (flat_term(edit rng, asked), flat_term(edit rng, asked))
    match rng.below(if at < most_calls { 5 } else { 2 }) {
      0 => Goal.equal(a, b)
      1 => Goal.differ(a, b)
      else => Goal.call(callable[rng.below(callable.size)], [a, b])
    }
  }))
}

// The relations call each other freely, except that the ordinary one doesn't call itself.
pub fn cyclic_puzzle(edit rng: Rng) -> Puzzle {
  names: List<Text> = ["ping", "pong", "plain"]
  var rules = Map<Text, Definition>()
  for name in names {
    is_remembered = name != "plain"
    (callable, most_calls) = if is_remembered { (names[..], 2) } else { (names[..2], 1) }
    var cases = List.filled_by(1 + rng.below(2), _ => {
      Goal.fresh(["z"], flat_goals(edit rng, callable, most_calls))
    })

    for _ in 0..rng.below(3) {
      row = List.filled_by(2, _ => flat_term(edit rng, asked[..2]))
      cases.push(:equal(list([:unknown("x"), :unknown("y")]), list(row)))
    }

    rng.shuffle(edit cases)
    rules[name] = Definition { parameters: ["x", "y"], body: :any_of(cases), is_remembered }
  }

  Puzzle { rules, query: flat_goals(edit rng, names, 2) }
}

// Random rules have only one number, so they seldom forbid one that a leftover would get.
pub fn numeric_puzzle(edit rng: Rng) -> Puzzle {
  hidden: List<Text> = ["a", "b"]
  unknowns = (asked[1..] + hidden).map(name => Term.unknown(name))
  small = List.filled_by(4, at => Term.number(at))
  terms = unknowns + small + [Term.number(-1), list([unknowns[0]])]
  shown = List.filled_by(rng.below(5), _ => terms[rng.below(terms.size)])

  var goals: List<Goal> = [:equal(:unknown("x"), node("f", shown))]
  for _ in 0..rng.below(60) {
    width = if rng.below(10) == 0 { 1 } else { 2 + rng.below(2) }
    var left = copy unknowns
    rng.shuffle(edit left)
    left.truncate(width)
    choices = if rng.below(4) == 0 { terms } else { small }
    right = left.map(_ => choices[rng.below(choices.size)])
    if left != right { goals.push(:differ(list(left), list(right))) }
  }

  Puzzle { rules: Map(), query: :fresh(hidden, :all_of(goals)) }
}
