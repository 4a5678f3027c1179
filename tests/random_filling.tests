// Compares filled-in answers with the model's, on random rules.

import random
import relations { Answer }

import ./comparing { covers }
import ./model { filled_terms }
import ./puzzles { Kind, Puzzle, asked, numeric_puzzle, random_puzzle }

fn check_filling(puzzle: Puzzle, answers: [Answer]) {
  for answer in answers {
    example = answer.filled_in()
    values = example.bindings.values()
    expect example.bindings.keys() == asked and example.inequalities.is_empty()
    expect values == filled_terms(answer)
    expect example.filled_in() == example

    // Whatever numbers it chose, the example has to be true of the rules.
    expect covers(answer, values) and puzzle.solutions(values).size > 0
  }
}

test "a filled-in answer is true of the rules, and has the model's numbers" (seed: u32) {
  var rng = random.new(seed)
  for kind in Kind.all {
    puzzle = random_puzzle(edit rng, kind)
    check_filling(puzzle, puzzle.answers())
    check_filling(puzzle, puzzle.remembered(edit rng).answers())
  }
}

test "a filled-in answer meets many inequalities on small numbers" (seed: u32) {
  var rng = random.new(seed)
  for _ in 0..5 {
    puzzle = numeric_puzzle(edit rng)
    check_filling(puzzle, puzzle.answers())
  }
}

// The test above would pass on inequalities that never got in the way.
test "inequalities on one leftover, and on several, often change how an answer is filled in" {
  var rng = random.new(1), single_count = 0, joint_count = 0
  for _ in 0..300 {
    for answer in numeric_puzzle(edit rng).answers() {
      singles = answer.inequalities.filter(inequality => inequality.differences.size == 1)
      by_singles = Answer { ..answer, inequalities: singles }.filled_in()
      if by_singles != Answer { ..answer, inequalities: [] }.filled_in() { single_count += 1 }
      if by_singles != answer.filled_in() { joint_count += 1 }
    }
  }

  expect single_count >= 30 and joint_count >= 30
}
