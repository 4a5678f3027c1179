// Finds a term's leaves, and puts numbers in place of those that are leftovers.

part proofs/leaves

import ./terms { Term }

// The number that each leftover becomes.
pub type Filling = Map<Size, Int>

pub spec fn leaves(term: Term) -> [Term] {
  match term {
    :pair(head, tail) => leaves(head.value) + leaves(tail.value)
    :node(_, children) => children.flat_map(child => leaves(child))
    else => [term]
  }
}

pub spec fn has_leftovers(term: Term) -> Bool {
  any leftover: Size { leaves(term).has(:leftover(leftover)) }
}

pub spec fn filled(term: Term, filling: Filling) -> Term {
  match term {
    :pair(head, tail) =>
      :pair(Frozen.of(filled(head.value, filling)), Frozen.of(filled(tail.value, filling)))
    :node(label, children) => :node(label, Frozen.of(children.map(child => filled(child, filling))))
    :leftover(leftover) if filling.get(leftover) is some(number) => :number(number)
    else => term
  }
}

// Returns the parts that are neither pairs nor nodes, from left to right.
pub fn leaves_of(term: Term) -> List<Term> {
  claim result == leaves(term)

  var found = List<Term>(), pending: List<read Term> = [term]
  while pending.pop() is some(part) {
    invariant found + leaves_from_end(pending) == leaves(term)

    match part {
      :pair(head, tail) => {
        pending.push(tail.value)
        pending.push(head.value)
      }
      :node(_, children) => for at, child in reverse children {
        invariant found + children[..at].flat_map(each => leaves(each)) + leaves_from_end(pending)
          == leaves(term)

        pending.push(child)
      }
      else => found.push(part)
    }
  }

  found
}

// The `build` cases make a term of the last few that were finished.
type Work = visit(read Term) | build_pair | build_node(Str, Size)

// Returns the term with the filling's number in place of each leftover that has one.
pub fn with_numbers(term: Term, filling: Filling) -> Term {
  claim result == filled(term, filling)

  var pending: List<Work> = [:visit(term)], finished = List<Term>()
  while pending.pop() is some(work) {
    invariant leads_to(filling, pending, finished, filled(term, filling))

    match work {
      :visit(:pair(head, tail)) => {
        pending.extend([:build_pair, :visit(tail.value), :visit(head.value)])
      }
      :visit(:node(label, children)) => {
        pending.push(:build_node(label, children.size))
        for at, child in reverse children {
          invariant leads_to(
            filling,
            pending,
            finished + children[..at].map(each => filled(each, filling)),
            filled(term, filling),
          )

          pending.push(:visit(child))
        }
      }
      :visit(:leftover(leftover)) if filling.get(leftover) is some(number) => {
        finished.push(:number(number))
      }
      :visit(leaf) => finished.push(leaf)
      :build_pair => {
        tail = finished.pop() else panic("a pair's tail was visited")
        head = finished.pop() else panic("a pair's head was visited")
        finished.push(:pair(Frozen.of(head), Frozen.of(tail)))
      }
      :build_node(label, child_count) => {
        children = finished.split_off(finished.size - child_count)
        finished.push(:node(label, Frozen.of(children)))
      }
    }
  }

  finished.pop() else panic("a visit leaves one term")
}
