// Why rechecking only what's filed under a new binding catches every violation.

part of store

spec fn filed(watching: Watching, unknown: Int) -> [Watch] {
  if watching.at(unknown) is some(watchers) { watchers.contents() } else { [] }
}

spec fn has_all(watching: Watching, earlier: Watching) -> Bool {
  every unknown: Unknown {
    every apart: Apart {
      if is_filed(earlier, unknown, apart) { is_filed(watching, unknown, apart) }
    }
  }
}

spec fn is_filed(watching: Watching, unknown: Int, apart: Apart) -> Bool {
  filed(watching, unknown).map(watch => watch.apart).has(apart)
}

spec fn all_equal(reading: Reading, pairs: [Apart]) -> Bool {
  every pair in pairs { reading.equates(pair.left, pair.right) }
}

// Whether the open pairs are equal just when the inequality is violated.
spec fn Watch.is_exact(self, bindings: Bindings) -> Bool {
  every reading: Reading {
    if bindings.allows(reading) {
      reading.equates(@apart.left, @apart.right) == all_equal(reading, @open.contents())
    }
  }
}

spec fn only_has(bindings: Bindings, watching: Watching, accepted: [Apart]) -> Bool {
  every unknown: Unknown {
    every watch in filed(watching, unknown) {
      accepted.has(watch.apart) and watch.is_exact(bindings) and unknown < bindings.unknown_count
    }
  }
}

// Whether every way of violating the inequality fills in an unknown that it's filed under, which is
// either unbound or due to be rechecked.
spec fn is_watched(bindings: Bindings, watching: Watching, apart: Apart, due: [Equation]) -> Bool {
  every reading: Reading {
    if bindings.allows(reading) and reading.equates(apart.left, apart.right) {
      any unknown: Unknown {
        is_filed(watching, unknown, apart)
          and reading.of_unknown(unknown) != :leaf(unknown)
          and (not bindings.is_bound(unknown) or any each in due { each.unknown == unknown })
      }
    }
  }
}

// The due unknown at this place has been rechecked.
proof fn still_watched(
  bindings: Bindings,
  before: Watching,
  after: Watching,
  apart: Apart,
  due: [Equation],
  at: Int,
) {
  require 0 <= at < due.size and has_all(after, before)
  require is_watched(bindings, before, apart, due[at..])
  require if is_filed(before, due[at].unknown, apart) { is_watched(bindings, after, apart, []) }
  claim is_watched(bindings, after, apart, due[at + 1..])
}
