// What the proofs of unification and of the occurs check need.

part of bindings

// The lead once `opened` has been seen. It moves to a child of that if it has to.
spec fn nearer(lead: Tree, opened: Tree, unknown: Int) -> Tree {
  claim result.weight() <= lead.weight()
  claim if opened is :node(_, _) and opened.contains(unknown) { result.weight() < opened.weight() }
  claim result == lead
    or (result.contains(unknown) and opened is :node(_, parts) and parts.has(result))

  proof children_are_lighter(opened)

  :node(_, children) = opened else return lead
  if opened.weight() > lead.weight() { return lead }
  children.first_where(child => child.contains(unknown)) else lead
}

spec fn equates_all(reading: Reading, pairs: [(Value, Value)]) -> Bool {
  every pair in pairs { reading.equates(pair.0, pair.1) }
}

// Whether a pair that's lighter than `weight` differs.
spec fn differs_below(reading: Reading, pairs: [(Value, Value)], weight: Int) -> Bool {
  any pair in pairs {
    not reading.equates(pair.0, pair.1) and reading.tree(pair.0).weight() < weight
  }
}

// The pairs from `start` on are the children of two nodes, last first.
proof fn compared_by_children(
  reading: Reading,
  pairs: [(Value, Value)],
  start: Int,
  symbol: Symbol,
  lefts: List<Tree>,
  rights: List<Tree>,
) {
  require start >= 0 and lefts.size == rights.size and pairs.size == start + lefts.size
  require every at in start..pairs.size {
    reading.tree(pairs[at].0) == lefts[pairs.size - 1 - at]
      and reading.tree(pairs[at].1) == rights[pairs.size - 1 - at]
  }

  claim (lefts == rights) == equates_all(reading, pairs[start..])
  claim lefts == rights or differs_below(reading, pairs, Tree.node(symbol, lefts).weight())

  children_are_lighter(:node(symbol, lefts))
  if range_list(0, lefts.size).first_where(at => lefts[at] != rights[at]) is some(at) {
    pair = pairs[pairs.size - 1 - at]
    prove reading.tree(pair.0) == lefts[at] and reading.tree(pair.1) == rights[at]
    prove pairs[start..][lefts.size - 1 - at] == pair
  } else {
    prove every at in 0..lefts.size { lefts[at] == rights[at] }
  }
}
