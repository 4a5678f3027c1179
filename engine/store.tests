import relations { Term, list, pair }

import ./patterns { Scope }

const x = Term.unknown("x")
const y = Term.unknown("y")
const z = Term.unknown("z")
const one = Term.number(1)
const two = Term.number(2)

type Fact = equal(Term, Term) | differ(Term, Term)

fn is_consistent(facts: [Fact]) -> Bool {
  var scope = Scope.new(["x", "y", "z"], relation_number: 0), store = Store.new()
  frame = store.add_frame(3)
  for fact in facts {
    :equal(a, b) | :differ(a, b) = fact
    (left, right) = (scope.compile(a).in_frame(frame), scope.compile(b).in_frame(frame))
    holds = match fact {
      :equal(_, _) => store.make_equal(left, right)
      :differ(_, _) => store.keep_apart(Apart { left, right })
    }

    if not holds { return false }
  }

  true
}

// Returns the three facts in any one of their six orders.
fn in_any_order(facts: [Fact]) -> List<Fact> {
  var shuffled = copy facts
  shuffled.swap(0, each(0..3))
  shuffled.swap(1, each(1..3))
  shuffled
}

test "a violation is found whichever fact comes last" {
  expect not is_consistent(
    in_any_order(
      each(
        [:differ(x, y), :equal(x, one), :equal(y, one)],
        [:differ(x, y), :equal(x, z), :equal(y, z)],
        [:differ(z, y), :equal(x, z), :equal(y, x)],
        [:differ(pair(x, y), pair(one, two)), :equal(x, one), :equal(y, two)],
        [:differ(x, list([y])), :equal(x, list([z])), :equal(y, z)],
        [:differ(list([x, y]), list([list([y, z]), z])), :equal(x, list([z, y])), :equal(y, z)],
      )
    )
  )
}

test "terms differ if any part does" {
  expect is_consistent(
    in_any_order(
      each(
        [:differ(pair(x, y), pair(one, two)), :equal(x, one), :equal(y, one)],
        [:differ(x, y), :equal(x, list([y])), :equal(y, z)],
        [:differ(list([x, x]), list([one, two])), :equal(x, y), :equal(y, one)],
        [:differ(list([x, z]), list([list([y]), two])), :equal(x, list([one])), :equal(y, one)],
      )
    )
  )
}

test "nothing differs from itself" {
  expect not is_consistent([:differ(x, x)])
  expect not is_consistent([:differ(list([one]), list([one]))])
}
