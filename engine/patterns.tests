import relations { list, node }

const x = Term.unknown("x")
const y = Term.unknown("y")

test "parameters get the first slots, and fresh unknowns get theirs as they're used" {
  var scope = Scope.new(["x"], relation_number: 0)
  scope.declare(["y", "z"])
  expect scope.compile(:unknown("z")) == :slot(1)
  expect scope.compile(y) == :slot(2)
  expect scope.compile(x) == :slot(0)
}

test "a name that's declared again later is a new unknown" {
  var scope = Scope.new([], relation_number: 0)
  for slot in 0..2 {
    scope.declare(["x"])
    expect scope.compile(x) == :slot(slot)
    scope.forget(["x"])
  }

  expect scope.compile(x) fails :undeclared("x")
}

test "a name can't be declared while it's in scope" {
  expect Scope.new(["x", "x"], relation_number: 0) fails :declared_twice("x")
}

test "a value knows a bound on its unknowns" {
  var scope = Scope.new(["x", "y"], relation_number: 0)
  expect scope.compile(node("f", [list([y]), x])).in_frame(10).unknown_end() == 12
  expect scope.compile(list([:number(1)])).in_frame(10).unknown_end() == 0
}

test "an answer's leftover is refused" {
  var scope = Scope.new([], relation_number: 0)
  expect scope.compile(list([:leftover(3)])) fails :leftover_in_goal(3)
}
