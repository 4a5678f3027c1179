import relations { Term, list, node, pair }

import ./patterns { Scope }

const x = Term.unknown("x")
const y = Term.unknown("y")
const z = Term.unknown("z")
const one = Term.number(1)

// Returns the term's code once the pairs are equal, with its unknowns numbered as they appear.
fn Catalog.code(edit self, term: Term, equal: [(Term, Term)] = []) -> Code {
  var scope = Scope.new(["x", "y", "z"], relation_number: 0)
  var bindings = Bindings.new()
  var slots = Map<Unknown, Size>()
  frame = bindings.add_frame(3)
  for (left, right) in equal {
    values = [left, right].map(side => scope.compile(side).in_frame(frame))
    expect bindings.unify(values[0], values[1]) is not none
  }

  value = scope.compile(term).in_frame(frame)
  code_of(@read(bindings, [value], unknown => slots.get_or_insert(unknown, slots.size))[0])
}

test "a term has one code, however it was built and whatever its unknowns are called" {
  var catalog = Catalog.new()
  expected = catalog.code(list([list([x, one]), list([x, one]), y]))
  expect catalog.code(list([list([z, one]), list([z, one]), x])) == expected
  expect catalog.code(list([z, z, x]), [(z, list([y, one]))]) == expected
  expect catalog.code(pair(z, pair(list([y, one]), list([x]))), [(list([y, one]), z)]) == expected
}

test "different terms have different codes" {
  terms: List<Term> = [
    x,
    one,
    :atom("1"),
    :atom("f"),
    :empty,
    node("f", []),
    node("g", []),
    node("f", [x]),
    node("f", [x, x]),
    node("f", [x, y]),
    node("f", [x, one]),
    node("f", [one, x]),
    pair(x, y),
  ]

  var catalog = Catalog.new()
  expect Set.of(terms.map(term => catalog.code(term))).size == terms.size
}

test "a term with 2^200 leaves is read, and read again from its own pattern" {
  var catalog = Catalog.new(), doubled = Pattern.slot(0), bindings = Bindings.new()
  for _ in 0..200 { doubled = catalog.compound(:pair, [doubled, doubled]) }

  frame = bindings.add_frame(1)
  expect catalog.read(bindings, [doubled.in_frame(frame)], _ => 0).map(code_of)
    == [code_of(doubled)]
  expect catalog.shapes.size == 200
}
