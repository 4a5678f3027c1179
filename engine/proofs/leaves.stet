// Why the loops over a term give what recursing over it would.

part of leaves

spec fn leaves_from_end(terms: [read Term]) -> [Term] {
  last = terms.last() else return []
  leaves(last) + leaves_from_end(terms[..terms.size - 1])
}

// Whether doing the pending work, from its end, turns the terms that are done into the one wanted.
spec fn leads_to(filling: Filling, pending: [Work], done: [Term], wanted: Term) -> Bool {
  decreases pending.size

  work = pending.last() else return done == [wanted]
  rest = pending[..pending.size - 1]
  match work {
    :visit(term) => leads_to(filling, rest, done + [filled(term, filling)], wanted)
    :build_pair => {
      at = done.size - 2
      if at < 0 { return false }
      pair = Term.pair(Frozen.of(done[at]), Frozen.of(done[at + 1]))
      leads_to(filling, rest, done[..at] + [pair], wanted)
    }
    :build_node(label, child_count) => {
      at = done.size - child_count
      if at < 0 or child_count > Size.max_items() { return false }
      leads_to(filling, rest, done[..at] + [Term.node(label, Frozen.of(done[at..]))], wanted)
    }
  }
}

// A leftover stays only if it has no number, and a term with no leftovers doesn't change.
pub proof fn leftovers_after_filling(term: Term, filling: Filling) {
  claim every leftover: Size {
    if leaves(filled(term, filling)).has(:leftover(leftover)) {
      leaves(term).has(:leftover(leftover)) and not filling.has(leftover)
    }
  }

  claim if not has_leftovers(term) { filled(term, filling) == term }

  match term {
    :pair(head, tail) => {
      leftovers_after_filling(head.value, filling)
      leftovers_after_filling(tail.value, filling)
    }
    :node(_, children) => {
      prove every child in children {
        (every leftover: Size {
          if leaves(filled(child, filling)).has(:leftover(leftover)) {
            leaves(child).has(:leftover(leftover)) and not filling.has(leftover)
          }
        }) and if not has_leftovers(child) { filled(child, filling) == child }
      } by {
        leftovers_after_filling(child, filling)
      }
    }
    else => {}
  }
}
