import random
import relations { Term, list, node, pair }

import ./patterns { Scope }

const x = Term.unknown("x")
const y = Term.unknown("y")
const z = Term.unknown("z")
const one = Term.number(1)

fn can_unify(equations: [(Term, Term)], names: [Text] = ["x", "y", "z"]) -> Bool {
  var scope = Scope.new(names, relation_number: 0), bindings = Bindings.new()
  frame = bindings.add_frame(names.size)
  for (left, right) in equations {
    values = (scope.compile(left).in_frame(frame), scope.compile(right).in_frame(frame))
    if bindings.unify(values.0, values.1) is none { return false }
  }

  true
}

test "terms unify only if their symbols and sizes agree" {
  expect can_unify([(node("f", [x, one]), node("f", [y, y])), (x, one)])
  expect not can_unify([(node("f", [x, one]), node("f", [y, y])), (x, :number(2))])
  expect not can_unify([(node("f", [x]), node("g", [x]))])
  expect not can_unify([(node("f", [x]), node("f", [x, y]))])
  expect not can_unify([(node("f", []), :atom("f"))])
  expect not can_unify([(:atom("1"), one)])
}

test "an unknown isn't bound to a term that contains it" {
  expect can_unify([(x, x)])
  expect not can_unify([(z, list([z]))])
  expect not can_unify([(x, list([z])), (z, list([x]))])
  expect not can_unify([(z, list([x])), (x, list([z]))])
  expect not can_unify([(x, z), (y, list([x])), (z, pair(one, y))])
  expect not can_unify([(node("f", [x, y]), node("f", [list([y]), list([x])]))])
}

test "a circle of terms is refused when it closes, in any order" (size: u8, seed: u32) {
  var rng = random.new(seed), names = List.filled_by(1 + size % 12, at => "v{at}")
  var equations = List.filled_by(names.size, at => {
    next = Term.unknown(names[(at + 1) % names.size])
    (Term.unknown(names[at]), if at > 0 and rng.below(3) == 0 { next } else { list([one, next]) })
  })

  rng.shuffle(edit names)
  rng.shuffle(edit equations)
  expect can_unify(equations[1..], names) and not can_unify(equations, names)
}

test "an unknown resolves to the oldest that it's equal to" (joins: List<(u8, u8)>) {
  count = 24
  var bindings = Bindings.new(), oldest = List.filled_by(count, at => at)
  _ = bindings.add_frame(count)
  for (one_end, other_end) in joins {
    (a, b) = (Int(one_end) % count, Int(other_end) % count)
    expect bindings.unify(:unknown(a), :unknown(b)) is not none

    (kept, dropped) = (min(oldest[a], oldest[b]), max(oldest[a], oldest[b]))
    oldest = oldest.map(each => if each == dropped { kept } else { each })
    for at, expected in oldest { expect bindings.resolve(:unknown(at)) == :unknown(expected) }
  }
}

test "terms that double at each level are visited once per level" {
  var names = List<Text>(), equations = List<(Term, Term)>()
  for side in ["a", "b"] {
    names.push("{side}100")
    for level in reverse 0..100 {
      names.push("{side}{level}")
      below = Term.unknown("{side}{level + 1}")
      equations.push((:unknown("{side}{level}"), pair(below, below)))
    }
  }

  expect can_unify(equations + [(:unknown("a0"), :unknown("b0"))], names)
  expect not can_unify(equations + [(:unknown("a100"), :unknown("a0"))], names)
}
