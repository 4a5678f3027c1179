// Answers whose leftovers are filled in with numbers.

import relations { Answer, Difference, Goal, Inequality, Rules, Term, list, node, pair }
import sim
import tasks

import ./samples { answers, numbers, sample_rules, x, y, z }

const a = Term.unknown("a")
const b = Term.unknown("b")
const c = Term.unknown("c")
const zero = Term.number(0)
const one = Term.number(1)
const two = Term.number(2)

// The goals may also use a, b and c.
fn answer_to(unknowns: [Text], goals: [Goal]) -> Answer {
  var search = sample_rules().ask(unknowns, :fresh(["a", "b", "c"], :all_of(goals)))
  :answer(answer) = search.next(100) else panic("expected an answer")
  answer
}

fn filled(unknowns: [Text], goals: [Goal]) -> Text { "{answer_to(unknowns, goals).filled_in()}" }

test "filling in changes neither the answer nor its search" {
  var search = sample_rules().ask(["x", "y", "z"], :call("join", [x, y, z]))
  var untouched = copy search, originals = List<Answer>(), examples = List<Text>()
  for _ in 0..3 {
    :answer(answer) = search.next(100) else panic("there are endlessly many")
    examples.push("{answer.filled_in()}")
    originals.push(answer)
  }

  expect examples
    == ["x = [], y = 0, z = 0", "x = [0], y = 1, z = [0 | 1]", "x = [0, 1], y = 2, z = [0, 1 | 2]"]
  expect originals.map(answer => "{answer}") == [
    "x = [], y = _0, z = _0",
    "x = [_0], y = _1, z = [_0 | _1]",
    "x = [_0, _1], y = _2, z = [_0, _1 | _2]",
  ]
  expect untouched.collect(count: 3, budget: 100).answers == originals
  expect search.steps_taken == 9 and untouched.steps_taken == 9
}

test "a filled-in answer's terms can go straight into a goal" {
  var search = sample_rules().ask(["x", "y", "z"], :call("join", [x, y, z]))
  second = search.collect(count: 2, budget: 100).answers[1].filled_in()
  expect answers([], :call("join", second.bindings.values())) == ["yes", "finished"]
}

test "a number that's in the bindings is passed over" {
  answer = answer_to(["x"], [:equal(x, list([zero, a, two, b, a, c]))])
  expect "{answer}" == "x = [0, _0, 2, _1, _0, _2]"
  expect "{answer.filled_in()}" == "x = [0, 1, 2, 3, 1, 4]"
  expect answer.filled_in().filled_in() == answer.filled_in()
  expect filled(["y", "x", "z"], [:equal(x, node("f", [y, :number(-1)])), :equal(z, list([zero]))])
    == "y = 1, x = f(1, -1), z = [0]"
}

test "an atom isn't a number, and nor is a label" {
  expect filled(["x"], [:equal(x, list([:atom("0"), :number(-1), a]))]) == `x = ["0", -1, 0]`
  expect filled(["x"], [:equal(x, node("0", [a]))]) == `x = "0"(0)`
}

test "the largest and smallest numbers get in nobody's way" {
  ends = [Int.min_value(), Int.max_value()]
  expect filled(["x", "y"], [:equal(x, numbers(ends))]) == "x = {numbers(ends)}, y = 0"
}

test "an answer with no leftovers comes back as it is" {
  known = answer_to(["x", "y"], [:equal(x, list([one])), :equal(y, list([two]))])
  expect known.filled_in() == known and "{known.filled_in()}" == "x = [1], y = [2]"
  expect filled([], []) == "yes"
}

test "each use of a remembered answer gets its own numbers" {
  var rules = Rules.new()
  rules.define_remembered("boxed", ["x"], :fresh(["a"], :equal(x, node("box", [a]))))
  var search = rules.ask(["x", "y"], :all_of([:call("boxed", [x]), :call("boxed", [y])]))
  expect search.collect(count: 9, budget: 100).answers.map(answer => "{answer.filled_in()}")
    == ["x = box(0), y = box(1)"]
}

test "a leftover never gets a number that an inequality forbids" {
  expect filled(["x"], [:differ(x, zero)]) == "x = 1"
  expect filled(["x"], [:call("absent", [x, numbers([1, 0, 3])])]) == "x = 2"
  expect filled(["x", "y"], [:equal(y, one), :differ(x, zero), :differ(x, two)]) == "x = 3, y = 1"
}

test "a number that's forbidden for one leftover is free for the next" {
  expect filled(["x", "y"], [:differ(x, zero)]) == "x = 1, y = 0"
  expect filled(["x", "y"], [:differ(y, zero)]) == "x = 0, y = 1"
  expect filled(["x", "y", "z"], [:differ(x, zero), :differ(x, one), :differ(y, zero)])
    == "x = 2, y = 1, z = 0"
}

test "an inequality on several leftovers only holds back the last, and only if it has to" {
  expect filled(["x", "y", "z"], [:differ(pair(x, y), pair(zero, one))]) == "x = 0, y = 2, z = 1"
  expect filled(["x", "y"], [:differ(pair(x, y), pair(two, one))]) == "x = 0, y = 1"
  expect filled(["x", "y"], [:differ(pair(x, y), pair(zero, :atom("1")))]) == "x = 0, y = 1"
}

test "an inequality that any different numbers meet holds nothing back" {
  expect filled(["x", "y"], [:differ(x, y), :differ(x, list([y])), :differ(y, list([one]))])
    == "x = 0, y = 1"
}

// The answer is `x = [_7, _2]`, with one inequality.
fn by_hand(differences: [(Size, Term)]) -> Answer {
  inequality = Inequality {
    differences: differences.map(((leftover, term)) => Difference { leftover, term }),
  }

  bindings = Map<Text, Term>.of_pairs([("x", list([:leftover(7), :leftover(2)]))])
  Answer { bindings, inequalities: [inequality] }
}

test "an answer that was built by hand is filled in by the same rules" {
  expect "{by_hand([(7, one), (2, zero)]).filled_in()}" == "x = [2, 0]"
  expect "{by_hand([(2, zero), (2, one)]).filled_in()}" == "x = [1, 0]"
  expect "{by_hand([(2, zero), (7, :leftover(7))]).filled_in()}" == "x = [0, 1]"
  expect "{by_hand([(2, zero), (each(0, 9), one)]).filled_in()}" == "x = [1, 0]"
}

test "an inequality that nothing can meet is a panic" {
  sim.allow_panics(1)
  answer = each(by_hand([]), by_hand([(2, :leftover(2))]))
  expect tasks.isolated(() => answer.filled_in()) fails tasks.StopReport { .. }
}

test "the examples in README.md" {
  goal = Goal.all_of([:call("join", [x, y, z]), :differ(y, zero)])
  var search = sample_rules().ask(["x", "y", "z"], goal)
  expect search.collect(count: 3, budget: 1000).answers.map(answer => "{answer.filled_in()}")
    == ["x = [], y = 1, z = 1", "x = [0], y = 1, z = [0 | 1]", "x = [0, 1], y = 2, z = [0, 1 | 2]"]
  expect filled(["x"], [:equal(x, list([zero, a, two, b, a]))]) == "x = [0, 1, 2, 3, 1]"
}
