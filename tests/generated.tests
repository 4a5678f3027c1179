// Compares the package with the model, on random rules and queries.

import random { Rng }
import relations { Answer, Goal, Rules, Search, Term, list, node, pair }

import ./model {
  Definition, State, assignments, filled_terms, leaves, solve, substituted, true_calls, unify,
  with_leaves,
}
import ./samples { spread }

const asked: List<Text> = ["x", "y", "z"]
const constants: List<Term> = [:atom("a"), :number(1), :empty]

data Puzzle { rules: Map<Text, Definition>, query: Goal }

fn random_term(edit rng: Rng, names: [Text], depth: Int) -> Term {
  match rng.below(if depth > 0 { 10 } else { 7 }) {
    0..=4 => :unknown(names[rng.below(names.size)])
    5 | 6 => constants[rng.below(constants.size)]
    7 | 8 => pair(random_term(edit rng, names, depth - 1), random_term(edit rng, names, depth - 1))
    else => node("f", List.filled_by(rng.below(3), _ => random_term(edit rng, names, depth - 1)))
  }
}

fn random_goal(edit rng: Rng, names: [Text], callable: [Text], depth: Int) -> Goal {
  kind = if depth > 0 { rng.below(12) } else { rng.below(6) }
  if kind >= 10 {
    name = "v{names.size}"
    return :fresh([name], random_goal(edit rng, names + [name], callable, depth))
  }

  if kind >= 6 {
    goals = List.filled_by(2 + rng.below(2), _ => random_goal(edit rng, names, callable, depth - 1))
    return if kind >= 8 { :any_of(goals) } else { :all_of(goals) }
  }

  (a, b) = (random_term(edit rng, names, 1), random_term(edit rng, names, 2))
  match kind {
    0 if rng.choice(callable) is some(name) => :call(name, [a, b])
    0..=2 => :equal(a, b)
    3 => :differ(pair(:unknown(names[0]), :unknown(names[1])), pair(a, b))
    else => :differ(a, b)
  }
}

type Kind = flat | recursive

fn random_puzzle(edit rng: Rng, kind: Kind) -> Puzzle {
  match kind {
    :flat => flat_puzzle(edit rng)
    :recursive => {
      levels = levels_of(1 + rng.below(4))
      recursive_puzzle(edit rng, levels)
    }
  }
}

fn flat_puzzle(edit rng: Rng) -> Puzzle {
  var rules = Map<Text, Definition>()
  for name in ["first", "second"] {
    body = random_goal(edit rng, ["x", "y"], rules.keys(), 1)
    rules[name] = Definition { parameters: ["x", "y"], body }
  }

  goals = List.filled_by(3, _ => random_goal(edit rng, asked, rules.keys(), 2))
  Puzzle { rules, query: :all_of(goals) }
}

const recursive_names: List<Text> = ["ping", "pong"]

// Two relations that call themselves and each other. Each level of calls uses up an item of the
// list `levels`, so the model can run them. If that's an unknown, nothing limits the recursion.
fn recursive_puzzle(edit rng: Rng, levels: Term) -> Puzzle {
  var rules = Map<Text, Definition>()
  for name in recursive_names { rules[name] = recursive_definition(edit rng) }

  var goals: List<Goal> = [
    random_call(edit rng, asked, levels),
    random_goal(edit rng, asked, [], 0),
  ]
  rng.shuffle(edit goals)
  Puzzle { rules, query: :all_of(goals) }
}

// The case that ends the recursion may be first or last, and so may the calls in the other case.
fn recursive_definition(edit rng: Rng) -> Definition {
  names: List<Text> = ["x", "y", "a", "b"]
  fewer = Term.unknown("fewer")
  var goals = List.filled_by(1 + rng.below(2), _ => random_call(edit rng, names, fewer))
  goals.push(:equal(:unknown(names[rng.below(2)]), random_term(edit rng, names[2..], 1)))
  goals.push(random_goal(edit rng, names, [], 0))
  rng.shuffle(edit goals)

  var cases: List<Goal> = [random_goal(edit rng, names[..2], [], 0), :all_of(goals)]
  rng.shuffle(edit cases)
  body = Goal.all_of([:equal(:unknown("levels"), pair(:empty, fewer)), :any_of(cases)])
  Definition { parameters: ["x", "y", "levels"], body: :fresh(["a", "b", "fewer"], body) }
}

fn random_call(edit rng: Rng, names: [Text], levels: Term) -> Goal {
  // Most are unknowns, or few calls would succeed.
  arguments = List.filled_by(2, _ => if rng.below(3) == 0 {
    random_term(edit rng, names, 1)
  } else {
    Term.unknown(names[rng.below(names.size)])
  })

  :call(recursive_names[rng.below(recursive_names.size)], arguments + [levels])
}

fn levels_of(count: Size) -> Term { list(List.filled(count, Term.empty)) }

fn Puzzle.search(self, unknowns: [Text] = asked) -> Search {
  var rules = Rules.new()
  for name, definition in @rules {
    if definition.is_remembered {
      rules.define_remembered(name, definition.parameters, definition.body)
    } else {
      rules.define(name, definition.parameters, definition.body)
    }
  }

  rules.ask(unknowns, @query)
}

fn Puzzle.answers(self, budget: Size = 1000) -> List<Answer> {
  var search = @search(), found = List<Answer>()
  loop {
    match search.next(budget) {
      :answer(answer) => found.push(answer)
      :out_of_steps => {}
      :finished => return found
    }
  }
}

// Returns the model's solutions when the query's unknowns stand for these terms.
fn Puzzle.solutions(self, values: [Term]) -> List<State> {
  names = Map<Text, Term>.of_pairs(List.filled_by(asked.size, at => (asked[at], values[at])))
  solve(@rules, @query, names, State {})
}

// Turns leftovers into unknowns, which the model can bind.
fn opened(term: Term) -> Term {
  with_leaves(term, leaf => if leaf is :leftover(number) { :unknown("{number}") } else { leaf })
}

// Whether the answer stands for these values, among others.
fn covers(answer: Answer, values: [Term]) -> Bool {
  var state = State {}
  unify(edit state, opened(list(answer.bindings.values())), list(values))
    and answer.inequalities.all(inequality => inequality.differences.any(each => {
      substituted(opened(:leftover(each.leftover)), state.solved)
        != substituted(opened(each.term), state.solved)
    }))
}

// Fills in the terms' unknowns from only a few values, so that inequalities are often at stake.
fn random_instance(edit rng: Rng, terms: [Term]) -> List<Term> {
  choices = constants + [Term.atom("b"), pair(constants[0], :empty), node("f", [])]
  var values = Map<Text, Term>()
  for leaf in leaves(list(terms)) {
    if leaf is :unknown(name) { values[name] = choices[rng.below(choices.size)] }
  }

  terms.map(term => substituted(term, values))
}

// Expects the answers to stand for just what the model's solutions do.
fn compare_with_model(edit rng: Rng, puzzle: Puzzle, answers: [Answer]) {
  unknowns = asked.map(name => Term.unknown(name))
  solutions = puzzle.solutions(unknowns)
  expect answers.size == solutions.size

  // Values that fit an answer's bindings can show it wrong, and a solution's can show one missing.
  outlines = [unknowns]
    + answers.map(answer => answer.bindings.values().map(opened))
    + solutions.map(state => unknowns.map(unknown => substituted(unknown, state.solved)))

  for _ in 0..10 {
    values = random_instance(edit rng, outlines[rng.below(outlines.size)])
    expect answers.count(answer => covers(answer, values)) == puzzle.solutions(values).size
  }
}

test "values are covered by as many answers as there are ways for them to hold" (seed: u32) {
  kind = each(Kind.all)
  var rng = random.new(seed)
  for _ in 0..5 {
    puzzle = random_puzzle(edit rng, kind)
    compare_with_model(edit rng, puzzle, puzzle.answers())
  }
}

test "unlimited recursion gives just the model's answers, down to each depth" (seed: u32) {
  var rng = random.new(seed)
  for depth in 1..=3 {
    var same_rng = copy rng
    limited = recursive_puzzle(edit same_rng, levels_of(depth))
    expected_count = limited.solutions(asked.map(name => Term.unknown(name))).size

    var search = recursive_puzzle(edit rng, :unknown("levels")).search(asked + ["levels"])
    var shallow = List<Answer>()

    // It carries on for a while after it has enough, in case there's one too many.
    while search.steps_taken < if shallow.size < expected_count { 20_000 } else { 200 } {
      batch = search.collect(count: 50, budget: 50)
      for answer in batch.answers {
        var bindings = copy answer.bindings
        levels = bindings.swap_remove("levels") else panic("it was asked for")
        if leaves(levels).count(leaf => leaf is :empty) <= depth {
          shallow.push(Answer { ..answer, bindings })
        }
      }

      if batch.stop is :finished { break }
    }

    compare_with_model(edit rng, limited, shallow)
  }
}

test "leftovers are numbered as they appear, and inequalities mention no others" (seed: u32) {
  kind = each(Kind.all)
  var rng = random.new(seed)
  for _ in 0..5 {
    for answer in random_puzzle(edit rng, kind).answers() {
      expect answer.bindings.keys() == asked

      var count = 0
      for leaf in leaves(list(answer.bindings.values())) {
        if leaf is :leftover(number) {
          expect number <= count
          count = max(count, number + 1)
        }
      }

      for each in answer.inequalities.flat_map(inequality => inequality.differences) {
        mentioned = leaves(pair(:leftover(each.leftover), each.term))
        expect not mentioned.any(leaf => leaf is :leftover(number) and number >= count)
      }
    }
  }
}

fn inequality_sides(answer: Answer) -> List<(Term, Term)> {
  answer.inequalities.map(
    inequality => (
      opened(list(inequality.differences.map(each => Term.leftover(each.leftover)))),
      opened(list(inequality.differences.map(each => each.term))),
    )
  )
}

test "each inequality in an answer can be broken without breaking another" (seed: u32) {
  kind = each(Kind.all)
  var rng = random.new(seed)
  for _ in 0..5 {
    for answer in random_puzzle(edit rng, kind).answers() {
      sides = inequality_sides(answer)
      for (left, right) in sides {
        var state = State {}
        expect left != right and unify(edit state, left, right)
        expect sides.count(((a, b)) => substituted(a, state.solved) == substituted(b, state.solved))
          == 1
      }
    }
  }
}

// Random rules seldom leave more than two or three inequalities in one answer.
test "of many inequalities, an answer shows just those that follow from no other" (seed: u32) {
  var rng = random.new(seed), goals = List<Goal>(), broken = List<(Term, Term, State)>()
  for _ in 0..20 {
    left = list(List.filled_by(1 + rng.below(3), _ => random_term(edit rng, asked, 0)))
    right = list((left.items() else []).map(_ => random_term(edit rng, asked, rng.below(2))))
    if left == right { continue }

    goals.push(:differ(left, right))
    var state = State {}
    if unify(edit state, left, right) { broken.push((left, right, state)) }
  }

  follows = List.filled_by(broken.size, at => broken.map(((left, right, _)) => {
    substituted(left, broken[at].2.solved) == substituted(right, broken[at].2.solved)
  }))

  var needed_count = 0
  for at, row in follows {
    others =
      List.filled_by(row.size, other => row[other] and (other < at or not follows[other][at]))
    if not others.has(true) { needed_count += 1 }
  }

  puzzle = Puzzle { rules: Map(), query: :all_of(goals) }
  answers = puzzle.answers()
  expect answers.map(answer => answer.inequalities.size) == [needed_count]
  compare_with_model(edit rng, puzzle, answers)
}

test "pausing changes neither the answers nor their order" (seed: u32) {
  var rng = random.new(seed)
  puzzle = random_puzzle(edit rng, each(Kind.all))
  expect puzzle.answers(budget: 1 + rng.below(3)) == puzzle.answers()
}

test "endless neighbors hide none of a query's answers" (seed: u32) {
  var rng = random.new(seed), puzzle = random_puzzle(edit rng, each(Kind.all))
  expected = puzzle.answers().map(answer => "{answer}")
  puzzle.rules["spread"] = Definition { parameters: [], body: :any_of([spread, spread]) }
  puzzle.query = :any_of([spread, puzzle.query, spread])

  var search = puzzle.search()
  found = List.filled_by(expected.size, _ => {
    if search.next(100_000) is :answer(answer) { "{answer}" } else { "no answer" }
  })

  expect found.sorted() == expected.sorted()
}

// The tests above would pass on rules that never got past their first call.
test "many random recursive rules have answers that take three levels of calls" {
  var rng = random.new(1), deep_count = 0
  for _ in 0..200 {
    var same_rng = copy rng
    shallow = recursive_puzzle(edit same_rng, levels_of(2)).answers()
    if recursive_puzzle(edit rng, levels_of(3)).answers().size > shallow.size { deep_count += 1 }
  }

  expect deep_count >= 30
}

// Whether the second answer's inequalities rule out all that the first one's do.
fn rules_out_as_much(first: Answer, second: Answer) -> Bool {
  inequality_sides(first).all(((left, right)) => {
    var state = State {}
    unify(edit state, left, right)
      and inequality_sides(second)
        .any(((a, b)) => substituted(a, state.solved) == substituted(b, state.solved))
  })
}

fn is_same(a: Answer, b: Answer) -> Bool {
  a.bindings == b.bindings and rules_out_as_much(a, b) and rules_out_as_much(b, a)
}

// Makes the query a remembered relation, and each other relation remembered or not.
fn Puzzle.remembered(self, edit rng: Rng) -> Puzzle {
  var rules = copy @rules
  for name in rules.keys() { rules[name].is_remembered = rng.below(3) > 0 }
  rules["query"] = Definition { parameters: asked, body: @query, is_remembered: true }
  Puzzle { rules, query: :call("query", asked.map(name => Term.unknown(name))) }
}

fn compare_with_ordinary(edit rng: Rng, puzzle: Puzzle) {
  (ordinary, remembered) = (puzzle.answers(), puzzle.remembered(edit rng).answers())
  for answer in ordinary {
    expect remembered.count(other => is_same(answer, other)) == 1
  }

  for answer in remembered { expect ordinary.any(other => is_same(answer, other)) }
}

test "a remembered call gives each of the ordinary one's different answers once" (seed: u32) {
  kind = each(Kind.all)
  var rng = random.new(seed)
  for _ in 0..5 {
    puzzle = random_puzzle(edit rng, kind)
    compare_with_ordinary(edit rng, puzzle)
  }
}

// Random rules seldom make a call or an answer that's large enough to take more than one step.
test "large calls and answers are remembered as small ones are, however they're paused" (
  seed: u32,
) {
  var rng = random.new(seed), puzzle = random_puzzle(edit rng, each(Kind.all))
  (x, y, z, small) =
    (Term.unknown("x"), Term.unknown("y"), Term.unknown("z"), Term.unknown("small"))
  large = node("f", List.filled(70, small))
  puzzle.rules["small"] = Definition { parameters: asked, body: puzzle.query }
  puzzle.rules["large"] = Definition {
    parameters: asked,
    body: :fresh(["small"], :all_of([:equal(z, large), :call("small", [x, y, small])])),
  }

  puzzle.query = if rng.below(2) == 0 {
    :call("large", [x, y, z])
  } else {
    :fresh(["small"], :all_of([:equal(z, large), :call("large", [x, y, z])]))
  }

  compare_with_ordinary(edit rng, puzzle)
  remembered = puzzle.remembered(edit rng)
  expect remembered.answers(budget: 1) == remembered.answers()
}

// Random rules seldom write the same inequalities in two ways.
test "answers are the same just when their inequalities allow the same values" (seed: u32) {
  var rng = random.new(seed)
  hidden: List<Text> = ["a", "b", "c"]
  alternatives = List.filled_by(30, _ => {
    // Which of the leftovers is the oldest differs from one alternative to the next.
    var ages = hidden.map(name => Term.unknown(name)), goals = List<Goal>()
    rng.shuffle(edit ages)
    goals.push(:equal(list(ages), list(ages)))
    goals.push(:equal(:unknown("x"), list(hidden.map(name => Term.unknown(name)))))

    terms = ages + [Term.empty, list([ages[0]])]
    for _ in 0..1 + rng.below(2) {
      left = List.filled_by(1 + rng.below(2), _ => ages[rng.below(ages.size)])
      goals.push(:differ(list(left), list(left.map(_ => terms[rng.below(terms.size)]))))
    }

    Goal.fresh(hidden, :all_of(goals))
  })

  // Each is a relation of its own, since one relation numbers an unknown once for all its uses.
  var puzzle = Puzzle { rules: Map(), query: :any_of([]) }, calls = List<Goal>()
  for at, body in alternatives {
    puzzle.rules["way{at}"] = Definition { parameters: ["x"], body }
    calls.push(:call("way{at}", [:unknown("x")]))
  }

  puzzle.query = :any_of(calls)
  compare_with_ordinary(edit rng, puzzle)
}

// The rules name the first three. The others stand for all other terms, of which one alternative
// can tell only three apart.
const flat_values: List<Term> = "a b c p q r".words().map(name => Term.atom(name))

fn flat_term(edit rng: Rng, names: [Text]) -> Term {
  if rng.below(4) == 0 { flat_values[rng.below(3)] } else { :unknown(names[rng.below(names.size)]) }
}

// A call can have over 50 answers, so five in a row would take hundreds of millions of steps.
fn flat_goals(edit rng: Rng, callable: [Text], most_calls: Size) -> Goal {
  :all_of(List.filled_by(1 + rng.below(3), at => {
    (a, b) = (flat_term(edit rng, asked), flat_term(edit rng, asked))
    match rng.below(if at < most_calls { 5 } else { 2 }) {
      0 => Goal.equal(a, b)
      1 => Goal.differ(a, b)
      else => Goal.call(callable[rng.below(callable.size)], [a, b])
    }
  }))
}

// The relations call each other freely, except that the ordinary one doesn't call itself.
fn cyclic_puzzle(edit rng: Rng) -> Puzzle {
  names: List<Text> = ["ping", "pong", "plain"]
  var rules = Map<Text, Definition>()
  for name in names {
    is_remembered = name != "plain"
    (callable, most_calls) = if is_remembered { (names[..], 2) } else { (names[..2], 1) }
    var cases = List.filled_by(1 + rng.below(2), _ => {
      Goal.fresh(["z"], flat_goals(edit rng, callable, most_calls))
    })

    for _ in 0..rng.below(3) {
      row = List.filled_by(2, _ => flat_term(edit rng, asked[..2]))
      cases.push(:equal(list([:unknown("x"), :unknown("y")]), list(row)))
    }

    rng.shuffle(edit cases)
    rules[name] = Definition { parameters: ["x", "y"], body: :any_of(cases), is_remembered }
  }

  Puzzle { rules, query: flat_goals(edit rng, names, 2) }
}

test "rules that go round in cycles finish, with just the values that follow from them" (
  seed: u32,
) {
  var rng = random.new(seed), puzzle = cyclic_puzzle(edit rng)
  var search = puzzle.search()
  batch = search.collect(count: 1_000_000, budget: 1_000_000)
  expect batch.stop is :finished
  expect puzzle.answers(budget: 1) == batch.answers

  puzzle.rules["query"] = Definition { parameters: asked, body: puzzle.query }
  known = true_calls(puzzle.rules, flat_values)
  different = Map<Text, Answer>.of(batch.answers, answer => ("{answer}", answer)).values()
  for names in assignments(asked, flat_values, Map()) {
    values = names.values()
    expect different.any(answer => covers(answer, values)) == known.has("query{values}")
  }
}

test "a call in a cycle gives no answer twice" (seed: u32) {
  var rng = random.new(seed), puzzle = cyclic_puzzle(edit rng)
  puzzle.query = :call("ping", List.filled_by(2, _ => flat_term(edit rng, asked)))
  answers = puzzle.answers()
  for answer in answers { expect answers.count(other => is_same(answer, other)) == 1 }
}

test "endless neighbors hide none of the answers from a cycle" (seed: u32) {
  var rng = random.new(seed), puzzle = cyclic_puzzle(edit rng)
  puzzle.query = :call("ping", [:unknown("x"), :unknown("y")])
  expected = puzzle.answers()

  // This makes endlessly many different calls, and leaves a caller waiting on the cycle in each.
  deeper = ["l", "r"].map(side => Goal.call("grow_and_wait", [node(side, [:unknown("z")])]))
  waits = Goal.fresh(["x", "y"], :all_of([puzzle.query, :any_of([])]))
  body = Goal.any_of(deeper + [waits])
  puzzle.rules["grow_and_wait"] = Definition { parameters: ["z"], body, is_remembered: true }
  grow = Goal.call("grow_and_wait", [:empty])
  puzzle.rules["ping"].body = :any_of([grow, puzzle.rules["ping"].body])
  puzzle.query = :any_of([grow, puzzle.query, grow])

  var search = puzzle.search()
  found = search.collect(count: expected.size, budget: 200_000).answers
  for answer in expected { expect found.any(other => is_same(answer, other)) }
}

// Random rules have only one number, so they seldom forbid one that a leftover would get.
fn numeric_puzzle(edit rng: Rng) -> Puzzle {
  hidden: List<Text> = ["a", "b"]
  unknowns = (asked[1..] + hidden).map(name => Term.unknown(name))
  small = List.filled_by(4, at => Term.number(at))
  terms = unknowns + small + [Term.number(-1), list([unknowns[0]])]
  shown = List.filled_by(rng.below(5), _ => terms[rng.below(terms.size)])

  var goals: List<Goal> = [:equal(:unknown("x"), node("f", shown))]
  for _ in 0..rng.below(60) {
    width = if rng.below(10) == 0 { 1 } else { 2 + rng.below(2) }
    var left = copy unknowns
    rng.shuffle(edit left)
    left.truncate(width)
    choices = if rng.below(4) == 0 { terms } else { small }
    right = left.map(_ => choices[rng.below(choices.size)])
    if left != right { goals.push(:differ(list(left), list(right))) }
  }

  Puzzle { rules: Map(), query: :fresh(hidden, :all_of(goals)) }
}

fn check_filling(puzzle: Puzzle, answers: [Answer]) {
  for answer in answers {
    example = answer.filled_in()
    values = example.bindings.values()
    expect example.bindings.keys() == asked and example.inequalities.is_empty()
    expect values == filled_terms(answer)
    expect example.filled_in() == example

    // Whatever numbers it chose, the example has to be true of the rules.
    expect covers(answer, values) and puzzle.solutions(values).size > 0
  }
}

test "a filled-in answer is true of the rules, and has the model's numbers" (seed: u32) {
  var rng = random.new(seed)
  for kind in Kind.all {
    puzzle = random_puzzle(edit rng, kind)
    check_filling(puzzle, puzzle.answers())
    check_filling(puzzle, puzzle.remembered(edit rng).answers())
  }
}

test "a filled-in answer meets many inequalities on small numbers" (seed: u32) {
  var rng = random.new(seed)
  for _ in 0..5 {
    puzzle = numeric_puzzle(edit rng)
    check_filling(puzzle, puzzle.answers())
  }
}

// The test above would pass on inequalities that never got in the way.
test "inequalities on one leftover, and on several, often change how an answer is filled in" {
  var rng = random.new(1), single_count = 0, joint_count = 0
  for _ in 0..300 {
    for answer in numeric_puzzle(edit rng).answers() {
      singles = answer.inequalities.filter(inequality => inequality.differences.size == 1)
      by_singles = Answer { ..answer, inequalities: singles }.filled_in()
      if by_singles != Answer { ..answer, inequalities: [] }.filled_in() { single_count += 1 }
      if by_singles != answer.filled_in() { joint_count += 1 }
    }
  }

  expect single_count >= 30 and joint_count >= 30
}
