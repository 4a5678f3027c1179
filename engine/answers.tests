import relations { list, node, pair }

import ./patterns { Scope }
import ./store { Apart }

const x = Term.unknown("x")
const y = Term.unknown("y")
const a = Term.unknown("a")
const b = Term.unknown("b")
const one = Term.number(1)
const two = Term.number(2)

// Returns the answer for x and y. The unknowns a and b aren't asked for.
fn shown(equal: [(Term, Term)], apart: [(Term, Term)] = []) -> Text {
  var scope = Scope.new(["x", "y", "a", "b"], relation_number: 0), store = Store.new()
  frame = store.add_frame(4)
  for (left, right) in apart {
    values = [left, right].map(term => scope.compile(term).in_frame(frame))
    expect store.keep_apart(Apart { left: values[0], right: values[1] })
  }

  for (left, right) in equal {
    values = [left, right].map(term => scope.compile(term).in_frame(frame))
    expect store.make_equal(values[0], values[1])
  }

  "{read_answer(store, ["x", "y"])}"
}

test "leftovers are numbered in order of first appearance" {
  expect shown([]) == "x = _0, y = _1"
  expect shown([(x, y)]) == "x = _0, y = _0"
  expect shown([(x, list([b, node("f", [a, b])], y))]) == "x = [_0, f(_1, _0) | _2], y = _2"
}

test "an answer shows what's left of each inequality" {
  expect shown([], [(y, two), (one, x)]) == "x = _0, y = _1 where _0 != 1, _1 != 2"
  expect shown([], [(y, x)]) == "x = _0, y = _1 where _0 != _1"
  expect shown([], [(pair(y, x), pair(two, one))]) == "x = _0, y = _1 where (_0 != 1 or _1 != 2)"
  expect shown([(x, one)], [(pair(x, y), pair(one, two))]) == "x = 1, y = _0 where _0 != 2"
  expect shown([(x, list([a]))], [(x, list([one]))]) == "x = [_0], y = _1 where _0 != 1"
}

test "an inequality that restricts nothing is left out" {
  expect shown([(y, one)], [(pair(x, y), pair(one, two))]) == "x = _0, y = 1"
  expect shown([], [(x, a)]) == "x = _0, y = _1"
  expect shown([], [(x, list([a]))]) == "x = _0, y = _1"
  expect shown([], [(pair(x, a), pair(one, two))]) == "x = _0, y = _1"
  expect shown([], [(x, list([x]))]) == "x = _0, y = _1"
}

test "an inequality that follows from another is left out" {
  both = (pair(x, y), pair(one, one))
  expect shown([], [(x, one), (one, x), (list([x]), list([one]))]) == "x = _0, y = _1 where _0 != 1"
  expect shown([], [both, (y, one)]) == "x = _0, y = _1 where _1 != 1"
  expect shown([], [(x, y), both]) == "x = _0, y = _1 where _0 != _1"
  expect shown([], [both, (pair(y, x), pair(x, one))])
    == "x = _0, y = _1 where (_0 != 1 or _1 != 1)"
  expect shown([(x, y)], [(x, one), (y, one)]) == "x = _0, y = _0 where _0 != 1"
}

test "an inequality follows from one whose term has an unknown or a shared part" {
  expect shown([], [(pair(x, y), pair(list([one]), one)), (x, list([y]))])
    == "x = _0, y = _1 where _0 != [_1]"
  expect shown([(a, list([one]))], [(pair(x, y), pair(list([one], a), one)), (x, pair(one, a))])
    == "x = _0, y = _1 where _0 != [1, 1]"
  expect shown(
    [(a, list([one]))],
    [(x, pair(a, a)), (x, list([list([one]), one])), (x, pair(a, y))],
  ) == "x = _0, y = _1 where _0 != [[1], 1], _0 != [[1] | _1]"
}

test "an answer with no unknowns says yes" { expect "{read_answer(Store.new(), [])}" == "yes" }
