// Compares searches with the model, on random rules and queries.

import random { Rng }
import relations { Answer, Goal, Term, list, node, pair }

import ./comparing { covers, inequality_sides, opened }
import ./model { Definition, State, leaves, substituted, unify }
import ./puzzles {
  Kind, Puzzle, asked, constants, levels_of, random_puzzle, random_term, recursive_puzzle,
}
import ./samples { spread }

// Fills in the terms' unknowns from only a few values, so that inequalities are often at stake.
fn random_instance(edit rng: Rng, terms: [Term]) -> List<Term> {
  choices = constants + [Term.atom("b"), pair(constants[0], :empty), node("f", [])]
  var values = Map<Text, Term>()
  for leaf in leaves(list(terms)) {
    if leaf is :unknown(name) { values[name] = choices[rng.below(choices.size)] }
  }

  terms.map(term => substituted(term, values))
}

// Expects the answers to stand for just what the model's solutions do.
fn compare_with_model(edit rng: Rng, puzzle: Puzzle, answers: [Answer]) {
  unknowns = asked.map(name => Term.unknown(name))
  solutions = puzzle.solutions(unknowns)
  expect answers.size == solutions.size

  // Values that fit an answer's bindings can show it wrong, and a solution's can show one missing.
  outlines = [unknowns]
    + answers.map(answer => answer.bindings.values().map(opened))
    + solutions.map(state => unknowns.map(unknown => substituted(unknown, state.solved)))

  for _ in 0..10 {
    values = random_instance(edit rng, outlines[rng.below(outlines.size)])
    expect answers.count(answer => covers(answer, values)) == puzzle.solutions(values).size
  }
}

test "values are covered by as many answers as there are ways for them to hold" (seed: u32) {
  kind = each(Kind.all)
  var rng = random.new(seed)
  for _ in 0..5 {
    puzzle = random_puzzle(edit rng, kind)
    compare_with_model(edit rng, puzzle, puzzle.answers())
  }
}

test "unlimited recursion gives just the model's answers, down to each depth" (seed: u32) {
  var rng = random.new(seed)
  for depth in 1..=3 {
    var same_rng = copy rng
    limited = recursive_puzzle(edit same_rng, levels_of(depth))
    expected_count = limited.solutions(asked.map(name => Term.unknown(name))).size

    var search = recursive_puzzle(edit rng, :unknown("levels")).search(asked + ["levels"])
    var shallow = List<Answer>()

    // It carries on for a while after it has enough, in case there's one too many.
    while search.steps_taken < if shallow.size < expected_count { 20_000 } else { 200 } {
      batch = search.collect(count: 50, budget: 50)
      for answer in batch.answers {
        var bindings = copy answer.bindings
        levels = bindings.swap_remove("levels") else panic("it was asked for")
        if leaves(levels).count(leaf => leaf is :empty) <= depth {
          shallow.push(Answer { ..answer, bindings })
        }
      }

      if batch.stop is :finished { break }
    }

    compare_with_model(edit rng, limited, shallow)
  }
}

test "leftovers are numbered as they appear, and inequalities mention no others" (seed: u32) {
  kind = each(Kind.all)
  var rng = random.new(seed)
  for _ in 0..5 {
    for answer in random_puzzle(edit rng, kind).answers() {
      expect answer.bindings.keys() == asked

      var count = 0
      for leaf in leaves(list(answer.bindings.values())) {
        if leaf is :leftover(number) {
          expect number <= count
          count = max(count, number + 1)
        }
      }

      for each in answer.inequalities.flat_map(inequality => inequality.differences) {
        mentioned = leaves(pair(:leftover(each.leftover), each.term))
        expect not mentioned.any(leaf => leaf is :leftover(number) and number >= count)
      }
    }
  }
}

test "each inequality in an answer can be broken without breaking another" (seed: u32) {
  kind = each(Kind.all)
  var rng = random.new(seed)
  for _ in 0..5 {
    for answer in random_puzzle(edit rng, kind).answers() {
      sides = inequality_sides(answer)
      for (left, right) in sides {
        var state = State {}
        expect left != right and unify(edit state, left, right)
        expect sides.count(((a, b)) => substituted(a, state.solved) == substituted(b, state.solved))
          == 1
      }
    }
  }
}

// Random rules seldom leave more than two or three inequalities in one answer.
test "of many inequalities, an answer shows just those that follow from no other" (seed: u32) {
  var rng = random.new(seed), goals = List<Goal>(), broken = List<(Term, Term, State)>()
  for _ in 0..20 {
    left = list(List.filled_by(1 + rng.below(3), _ => random_term(edit rng, asked, 0)))
    right = list((left.items() else []).map(_ => random_term(edit rng, asked, rng.below(2))))
    if left == right { continue }

    goals.push(:differ(left, right))
    var state = State {}
    if unify(edit state, left, right) { broken.push((left, right, state)) }
  }

  follows = List.filled_by(broken.size, at => broken.map(((left, right, _)) => {
    substituted(left, broken[at].2.solved) == substituted(right, broken[at].2.solved)
  }))

  var needed_count = 0
  for at, row in follows {
    others =
      List.filled_by(row.size, other => row[other] and (other < at or not follows[other][at]))
    if not others.has(true) { needed_count += 1 }
  }

  puzzle = Puzzle { rules: Map(), query: :all_of(goals) }
  answers = puzzle.answers()
  expect answers.map(answer => answer.inequalities.size) == [needed_count]
  compare_with_model(edit rng, puzzle, answers)
}

test "pausing changes neither the answers nor their order" (seed: u32) {
  var rng = random.new(seed)
  puzzle = random_puzzle(edit rng, each(Kind.all))
  expect puzzle.answers(budget: 1 + rng.below(3)) == puzzle.answers()
}

test "endless neighbors hide none of a query's answers" (seed: u32) {
  var rng = random.new(seed), puzzle = random_puzzle(edit rng, each(Kind.all))
  expected = puzzle.answers().map(answer => "{answer}")
  puzzle.rules["spread"] = Definition { parameters: [], body: :any_of([spread, spread]) }
  puzzle.query = :any_of([spread, puzzle.query, spread])

  var search = puzzle.search()
  found = List.filled_by(expected.size, _ => {
    if search.next(100_000) is :answer(answer) { "{answer}" } else { "no answer" }
  })

  expect found.sorted() == expected.sorted()
}

// The tests above would pass on rules that never got past their first call.
test "many random recursive rules have answers that take three levels of calls" {
  var rng = random.new(1), deep_count = 0
  for _ in 0..200 {
    var same_rng = copy rng
    shallow = recursive_puzzle(edit same_rng, levels_of(2)).answers()
    if recursive_puzzle(edit rng, levels_of(3)).answers().size > shallow.size { deep_count += 1 }
  }

  expect deep_count >= 30
}
