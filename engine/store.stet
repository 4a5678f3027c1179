// A branch's bindings, and the inequalities that they mustn't violate.

part proofs/store

import ./bindings { Bindings, Equation }
import ./comparison { all_hold, needed_equations }
import ./patterns { Frame, Unknown, Value }
import ./readings { Reading }
import ./stack { Stack }
import ./trie { Trie }

// Each inequality that could still be violated is filed under one unbound unknown, which would
// have to be bound for that to happen. So a new binding only rechecks those that are filed under
// it.
pub type Store {
  pub readonly bindings: Bindings = Bindings.new(),
  watching: Watching = Trie.new(),
  accepted: ProofOnly<List<Apart>> = proof_only([]),  // Every inequality so far, even if settled.
}
  // The bindings violate no inequality.
  claim keeps_apart(@bindings.reading, @accepted)
  // That follows from this, since the bindings' own reading fills in no unbound unknown.
  claim every apart in @accepted { is_watched(@bindings, @watching, apart, []) }
  claim only_has(@bindings, @watching, @accepted)

type Watching = Trie<Stack<Watch>>

// An inequality is violated once all of its open pairs are equal. A recheck carries on from those,
// so that two long lists aren't compared from their fronts each time that one gets an item.
type Watch { apart: Apart, open: Stack<Apart> }

// Two values that must never become equal.
pub data Apart { left: Value, right: Value }

// Whether the reading meets every binding and every inequality.
pub spec fn Store.allows(self, reading: Reading) -> Bool {
  @bindings.allows(reading) and keeps_apart(reading, @accepted)
}

pub fn Store.new() -> Store { Store {} }

pub fn Store.add_frame(edit self, slot_count: Size, arguments: [Value] = []) -> Frame {
  claim every reading: Reading {
    @allows(reading) == ((old self).allows(reading) and reading.passes(arguments, result))
  }

  frame = @bindings.add_frame(slot_count, arguments)
  frame
}

// Returns false if the values can't be equal. The store is then emptied, and has to be dropped.
pub fn Store.make_equal(edit self, left: Value, right: Value) -> Bool {
  claim every reading: Reading {
    (result and @allows(reading)) == ((old self).allows(reading) and reading.equates(left, right))
  }

  if @bindings.unify(left, right) is some(added)
      and refile(@bindings, edit @watching, added, @accepted) {
    return true
  }

  self = Store.new()
  false
}

// Returns false if the values are already equal.
pub fn Store.keep_apart(edit self, apart: Apart) -> Bool {
  claim every reading: Reading {
    (result and @allows(reading))
      == ((old self).allows(reading) and not reading.equates(apart.left, apart.right))
  }

  var open = Stack<Apart>.new()
  open.push(apart)
  if not file(@bindings, edit @watching, Watch { apart, open }) { return false }

  @accepted = proof_only(@accepted + [apart])
  true
}

// Returns the inequalities that are filed under an unknown. Some may have been settled since.
pub fn Store.filed_under(self, unknown: Unknown) -> List<Apart> {
  watchers_of(@watching, unknown).map(watch => watch.apart)
}

// Returns how many there are of those, or `most` if there are more.
pub fn Store.count_filed_under(self, unknown: Unknown, most: Size) -> Size {
  if @watching.get(unknown) is some(watchers) { watchers.size_up_to(most) } else { 0 }
}

// Files again whatever was filed under the unknowns that have just been bound. Returns false if one
// of those is now violated.
fn refile(
  bindings: Bindings,
  edit watching: Watching,
  added: [Equation],
  accepted: ProofOnly<List<Apart>>,
) -> Bool {
  proved require only_has(bindings, watching, accepted)
  proved require every each in accepted { is_watched(bindings, watching, each, added) }
  claim only_has(bindings, watching, accepted)
  claim if result {
    every each in accepted { is_watched(bindings, watching, each, []) }
  }

  claim every reading: Reading {
    if bindings.allows(reading) and keeps_apart(reading, accepted) { result }
  }

  for at, equation in added {
    // The prover can find this, but it's why the loop is right: only the later unknowns are due.
    invariant every each in accepted { is_watched(bindings, watching, each, added[at..]) }

    spec before = watching
    if not refile_under(bindings, edit watching, equation.unknown, accepted) { return false }

    prove every each in accepted { is_watched(bindings, watching, each, added[at + 1..]) } by {
      still_watched(bindings, before, watching, each, added, at)
    }
  }

  true
}

// The same, for one unknown.
fn refile_under(
  bindings: Bindings,
  edit watching: Watching,
  unknown: Unknown,
  accepted: ProofOnly<List<Apart>>,
) -> Bool {
  proved require only_has(bindings, watching, accepted)
  claim only_has(bindings, watching, accepted) and has_all(watching, old watching)
  claim every apart: Apart {
    if result and is_filed(old watching, unknown, apart) {
      is_watched(bindings, watching, apart, [])
    }
  }

  claim every reading: Reading {
    if bindings.allows(reading) and keeps_apart(reading, accepted) { result }
  }

  due = watchers_of(watching, unknown)
  for done, watch in due {
    invariant only_has(bindings, watching, accepted) and has_all(watching, old watching)
    invariant every each in due[..done] { is_watched(bindings, watching, each.apart, []) }

    if not file(bindings, edit watching, watch) { return false }
  }

  true
}

// Files an inequality, unless its sides are seen to clash. Returns false if it's already violated.
fn file(bindings: Bindings, edit watching: Watching, watch: Watch) -> Bool {
  proved require watch.is_exact(bindings)
  claim if result { is_watched(bindings, watching, watch.apart, []) }
  claim every reading: Reading {
    if bindings.allows(reading) and not reading.equates(watch.apart.left, watch.apart.right) {
      result
    }
  }

  claim has_all(watching, old watching) and (result or identical(watching, old watching))
  claim every unknown: Unknown {
    every each in filed(watching, unknown) {
      filed(old watching, unknown).has(each)
        or (each.apart == watch.apart
          and each.is_exact(bindings)
          and unknown < bindings.unknown_count)
    }
  }

  var open = copy watch.open
  while open.pop() is some(pair) {
    invariant every reading: Reading {
      if bindings.allows(reading) {
        reading.equates(watch.apart.left, watch.apart.right) == all_equal(reading, open.contents())
      }
    }

    needed = needed_equations(bindings, pair.left, pair.right) else return true
    [first, ..] = needed else continue
    if first.unknown >= bindings.unknown_count { panic("a goal's unknowns have been made") }
    push_equations(edit open, needed)

    // The first equation's value is compound or is an older unknown. Neither can come to stand for
    // its unknown, so that equation can only come true if its unknown is bound.
    var watchers = copy watching.get(first.unknown) else Stack.new()
    watchers.push(Watch { apart: watch.apart, open })
    watching.put(first.unknown, watchers)
    return true
  }

  false
}

// Leaves the first equation on top.
fn push_equations(edit open: Stack<Apart>, equations: [Equation]) {
  claim every reading: Reading {
    all_equal(reading, open.contents())
      == (all_hold(reading, equations) and all_equal(reading, (old open).contents()))
  }

  for equation in reverse equations {
    open.push(Apart { left: :unknown(equation.unknown), right: equation.value })
  }
}

fn watchers_of(watching: Watching, unknown: Unknown) -> List<Watch> {
  claim every watch: Watch { result.has(watch) == filed(watching, unknown).has(watch) }

  if watching.get(unknown) is some(watchers) { watchers.items() } else { [] }
}

spec fn keeps_apart(reading: Reading, inequalities: [Apart]) -> Bool {
  every apart in inequalities { not reading.equates(apart.left, apart.right) }
}
