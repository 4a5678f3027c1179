// What the proof of unification needs.

part of bindings

spec fn equates_all(reading: Reading, pairs: [(Value, Value)]) -> Bool {
  every pair in pairs { reading.equates(pair.0, pair.1) }
}

// Whether a pair that's lighter than `weight` differs.
spec fn differs_below(reading: Reading, pairs: [(Value, Value)], weight: Int) -> Bool {
  any pair in pairs {
    not reading.equates(pair.0, pair.1) and reading.tree(pair.0).weight() < weight
  }
}
