import relations { Term, list, node, pair }

test "terms print as they would be written" {
  expect "{list([])}" == "[]"
  expect "{list([:number(-1), :atom("tea"), list([:empty])])}" == "[-1, tea, [[]]]"
  expect "{list([:leftover(0), :leftover(1)], :unknown("rest"))}" == "[_0, _1 | ?rest]"
  expect "{node("add", [node("zero", []), pair(:number(1), :number(2))])}" == "add(zero(), [1 | 2])"
}

test "an atom can't be mistaken for another term" {
  atoms = list([:atom("1"), :atom("_0"), :atom(""), :atom("a, b"), :atom("\"")])
  expect "{atoms}" == `["1", "_0", "", "a, b", "\""]`
}

test "different terms print differently" (a: Term, b: Term) { expect ("{a}" == "{b}") == (a == b) }

test "a list gives its items back, unless its end is open" (items: List<Term>) {
  expect list(items).items() == items
  expect list(items, :leftover(0)).items() is none
}

fn nested(depth: Size) -> Term {
  var term = Term.empty
  for _ in 0..depth { term = node("f", [pair(term, :empty), :empty]) }
  term
}

test "a very deep term can be printed" {
  expect "{nested(100_000)}" == "f([".repeat(100_000) + "[]" + "], [])".repeat(100_000)
}

test "a very deep term can be compared" { expect nested(100_000) == nested(100_000) }
