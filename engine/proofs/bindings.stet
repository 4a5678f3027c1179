// What the proofs of unification and of the occurs check need.

part of bindings

// The lead once `opened` has been seen. It moves to a child of that if it has to.
spec fn nearer(lead: Tree, opened: Tree, unknown: Int) -> Tree {
  claim result.weight() <= lead.weight()
  claim if opened is :node(_, _) and opened.contains(unknown) { result.weight() < opened.weight() }
  claim result == lead
    or (result.contains(unknown) and opened is :node(_, parts) and parts.has(result))

  proof children_are_lighter(opened)

  :node(_, children) = opened else return lead
  if opened.weight() > lead.weight() { return lead }
  children.first_where(child => child.contains(unknown)) else lead
}

spec fn equates_all(reading: Reading, pairs: [(Value, Value)]) -> Bool {
  every pair in pairs { reading.equates(pair.0, pair.1) }
}

// Whether a pair that's lighter than `weight` differs.
spec fn differs_below(reading: Reading, pairs: [(Value, Value)], weight: Int) -> Bool {
  any pair in pairs {
    not reading.equates(pair.0, pair.1) and reading.tree(pair.0).weight() < weight
  }
}
