// Compares remembered relations with ordinary ones and with the model, on random rules.

import random { Rng }
import relations { Answer, Goal, Term, list, node }

import ./comparing { covers, inequality_sides }
import ./model { Definition, State, assignments, substituted, true_calls, unify }
import ./puzzles { Kind, Puzzle, asked, cyclic_puzzle, flat_term, flat_values, random_puzzle }

// Whether the second answer's inequalities rule out all that the first one's do.
fn rules_out_as_much(first: Answer, second: Answer) -> Bool {
  inequality_sides(first).all(((left, right)) => {
    var state = State {}
    unify(edit state, left, right)
      and inequality_sides(second)
        .any(((a, b)) => substituted(a, state.solved) == substituted(b, state.solved))
  })
}

fn is_same(a: Answer, b: Answer) -> Bool {
  a.bindings == b.bindings and rules_out_as_much(a, b) and rules_out_as_much(b, a)
}

fn compare_with_ordinary(edit rng: Rng, puzzle: Puzzle) {
  (ordinary, remembered) = (puzzle.answers(), puzzle.remembered(edit rng).answers())
  for answer in ordinary {
    expect remembered.count(other => is_same(answer, other)) == 1
  }

  for answer in remembered { expect ordinary.any(other => is_same(answer, other)) }
}

test "a remembered call gives each of the ordinary one's different answers once" (seed: u32) {
  kind = each(Kind.all)
  var rng = random.new(seed)
  for _ in 0..5 {
    puzzle = random_puzzle(edit rng, kind)
    compare_with_ordinary(edit rng, puzzle)
  }
}

// Random rules seldom make a call or an answer that's large enough to take more than one step.
test "large calls and answers are remembered as small ones are, however they're paused" (
  seed: u32,
) {
  var rng = random.new(seed), puzzle = random_puzzle(edit rng, each(Kind.all))
  (x, y, z, small) =
    (Term.unknown("x"), Term.unknown("y"), Term.unknown("z"), Term.unknown("small"))
  large = node("f", List.filled(70, small))
  puzzle.rules["small"] = Definition { parameters: asked, body: puzzle.query }
  puzzle.rules["large"] = Definition {
    parameters: asked,
    body: :fresh(["small"], :all_of([:equal(z, large), :call("small", [x, y, small])])),
  }

  puzzle.query = if rng.below(2) == 0 {
    :call("large", [x, y, z])
  } else {
    :fresh(["small"], :all_of([:equal(z, large), :call("large", [x, y, z])]))
  }

  compare_with_ordinary(edit rng, puzzle)
  remembered = puzzle.remembered(edit rng)
  expect remembered.answers(budget: 1) == remembered.answers()
}

// Random rules seldom write the same inequalities in two ways.
test "answers are the same just when their inequalities allow the same values" (seed: u32) {
  var rng = random.new(seed)
  hidden: List<Text> = ["a", "b", "c"]
  alternatives = List.filled_by(30, _ => {
    // Which of the leftovers is the oldest differs from one alternative to the next.
    var ages = hidden.map(name => Term.unknown(name)), goals = List<Goal>()
    rng.shuffle(edit ages)
    goals.push(:equal(list(ages), list(ages)))
    goals.push(:equal(:unknown("x"), list(hidden.map(name => Term.unknown(name)))))

    terms = ages + [Term.empty, list([ages[0]])]
    for _ in 0..1 + rng.below(2) {
      left = List.filled_by(1 + rng.below(2), _ => ages[rng.below(ages.size)])
      goals.push(:differ(list(left), list(left.map(_ => terms[rng.below(terms.size)]))))
    }

    Goal.fresh(hidden, :all_of(goals))
  })

  // Each is a relation of its own, since one relation numbers an unknown once for all its uses.
  var puzzle = Puzzle { rules: Map(), query: :any_of([]) }, calls = List<Goal>()
  for at, body in alternatives {
    puzzle.rules["way{at}"] = Definition { parameters: ["x"], body }
    calls.push(:call("way{at}", [:unknown("x")]))
  }

  puzzle.query = :any_of(calls)
  compare_with_ordinary(edit rng, puzzle)
}

test "rules that go round in cycles finish, with just the values that follow from them" (
  seed: u32,
) {
  var rng = random.new(seed), puzzle = cyclic_puzzle(edit rng)
  var search = puzzle.search()
  batch = search.collect(count: 1_000_000, budget: 1_000_000)
  expect batch.stop is :finished
  expect puzzle.answers(budget: 1) == batch.answers

  puzzle.rules["query"] = Definition { parameters: asked, body: puzzle.query }
  known = true_calls(puzzle.rules, flat_values)
  different = Map<Text, Answer>.of(batch.answers, answer => ("{answer}", answer)).values()
  for names in assignments(asked, flat_values, Map()) {
    values = names.values()
    expect different.any(answer => covers(answer, values)) == known.has("query{values}")
  }
}

test "a call in a cycle gives no answer twice" (seed: u32) {
  var rng = random.new(seed), puzzle = cyclic_puzzle(edit rng)
  puzzle.query = :call("ping", List.filled_by(2, _ => flat_term(edit rng, asked)))
  answers = puzzle.answers()
  for answer in answers { expect answers.count(other => is_same(answer, other)) == 1 }
}

test "endless neighbors hide none of the answers from a cycle" (seed: u32) {
  var rng = random.new(seed), puzzle = cyclic_puzzle(edit rng)
  puzzle.query = :call("ping", [:unknown("x"), :unknown("y")])
  expected = puzzle.answers()

  // This makes endlessly many different calls, and leaves a caller waiting on the cycle in each.
  deeper = ["l", "r"].map(side => Goal.call("grow_and_wait", [node(side, [:unknown("z")])]))
  waits = Goal.fresh(["x", "y"], :all_of([puzzle.query, :any_of([])]))
  body = Goal.any_of(deeper + [waits])
  puzzle.rules["grow_and_wait"] = Definition { parameters: ["z"], body, is_remembered: true }
  grow = Goal.call("grow_and_wait", [:empty])
  puzzle.rules["ping"].body = :any_of([grow, puzzle.rules["ping"].body])
  puzzle.query = :any_of([grow, puzzle.query, grow])

  var search = puzzle.search()
  found = search.collect(count: expected.size, budget: 200_000).answers
  for answer in expected { expect found.any(other => is_same(answer, other)) }
}
