const x = Term.unknown("x")
const y = Term.unknown("y")

fn compiled(parameters: [Text], body: Goal) -> Relation {
  compile(parameters, body, relation_number: 0)
}

test "nested conjunctions become one block" {
  relation = compiled(["x"], :all_of([
    :call("first", [x]),
    :fresh(["y"], :all_of([:differ(x, y), :call("second", [y])])),
    :equal(x, x),
  ]))

  expect relation.arity == 1 and relation.slot_count == 2
  expect relation.body.constraints.map(constraint => constraint.must_equal) == [false, true]
  expect relation.body.tasks is [:call(a), :call(b)] and a.name == "first" and b.name == "second"
}

test "each alternative gets its own block, in order" {
  relation = compiled(["x"], :any_of([:equal(x, x), :any_of([]), :call("last", [])]))
  [:choice([first, second, third], 0)] = relation.body.tasks else panic("expected one choice")
  expect first.constraints.size == 1 and first.tasks.is_empty()
  expect second.tasks is [:choice([], 0)]
  expect third.tasks is [:call(_)] and relation.calls.size == 1
}

test "a fresh unknown is only known inside its goal" {
  expect compiled([], :all_of([:fresh(["y"], :equal(y, y)), :equal(y, y)])) fails :undeclared("y")
  expect compiled(["x"], :fresh(["x"], :all_of([]))) fails :declared_twice("x")
}
