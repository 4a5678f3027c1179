import relations { list, node, pair }

fn mixed() -> Term {
  list([:leftover(1), node("f", [:atom("a"), node("g", []), :leftover(0)])], :number(7))
}

test "leaves are found from left to right" {
  expect "{leaves_of(mixed())}" == "[_1, a, _0, 7]"
  expect leaves_of(:empty) == [:empty]
}

test "only the leftovers that have a number are replaced" {
  expect "{with_numbers(mixed(), Map.of_pairs([(0, 5), (1, 6)]))}" == "[6, f(a, g(), 5) | 7]"
  expect "{with_numbers(mixed(), Map.of_pairs([(1, 6), (7, 8)]))}" == "[6, f(a, g(), _0) | 7]"
}

test "an empty filling changes no term" (term: Term) { expect with_numbers(term, Map()) == term }

fn nested(bottom: Term) -> Term {
  var term = bottom
  for _ in 0..100_000 { term = node("f", [pair(term, :empty)]) }
  term
}

test "a very deep term can be searched and rebuilt" {
  deep = nested(:leftover(0))
  expect leaves_of(deep).first() == :leftover(0)
  expect with_numbers(deep, Map.of_pairs([(0, 5)])) == nested(:number(5))
}
