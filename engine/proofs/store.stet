// Why rechecking only what's filed under a new binding catches every violation.

part of store

spec fn filed(watching: Watching, unknown: Int) -> [Apart] {
  if watching.at(unknown) is some(watchers) { watchers.contents() } else { [] }
}

spec fn has_all(watching: Watching, earlier: Watching) -> Bool {
  every unknown: Unknown {
    every apart in filed(earlier, unknown) { filed(watching, unknown).has(apart) }
  }
}

spec fn only_has(watching: Watching, accepted: [Apart], unknown_count: Int) -> Bool {
  every unknown: Unknown {
    every apart in filed(watching, unknown) { accepted.has(apart) and unknown < unknown_count }
  }
}

// Whether every way of violating the inequality fills in an unknown that it's filed under, which is
// either unbound or due to be rechecked.
spec fn is_watched(bindings: Bindings, watching: Watching, apart: Apart, due: [Equation]) -> Bool {
  every reading: Reading {
    if bindings.allows(reading) and reading.equates(apart.left, apart.right) {
      any unknown: Unknown {
        filed(watching, unknown).has(apart)
          and reading.of_unknown(unknown) != :leaf(unknown)
          and (not bindings.is_bound(unknown) or any each in due { each.unknown == unknown })
      }
    }
  }
}

// The first of the due unknowns has been rechecked.
proof fn still_watched(
  bindings: Bindings,
  before: Watching,
  after: Watching,
  apart: Apart,
  due: [Equation],
) {
  require due.size > 0 and has_all(after, before) and is_watched(bindings, before, apart, due)
  require if filed(before, due[0].unknown).has(apart) { is_watched(bindings, after, apart, []) }
  claim is_watched(bindings, after, apart, due[1..])
}
