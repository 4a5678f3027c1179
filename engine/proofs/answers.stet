// Why an answer's leftovers are numbered in order, and its terms are its store's.

part of answers

spec fn is_below(numbers: [Int], count: Int) -> Bool {
  every number in numbers { 0 <= number < count }
}

// Whether the numbers are in order, and are just those below `count`.
spec fn counts_up_to(numbers: [Int], count: Int) -> Bool {
  is_in_order(numbers)
    and is_below(numbers, count)
    and every number in 0..count { numbers.has(number) }
}

// A term may repeat earlier leftovers, or be the next one.
proof fn one_more(terms: [Term], term: Term, count: Int) {
  spec was_in_order = counts_up_to(leftovers_in(terms), count)
  claim if was_in_order and is_below(leftovers(term), count) {
    counts_up_to(leftovers_in(terms + [term]), count)
  }

  claim if was_in_order and term is :leftover(number) and number == count {
    counts_up_to(leftovers_in(terms + [term]), count + 1)
  }
}

// Making one term of the last few changes nothing.
proof fn regrouped(terms: [Term], at: Int, term: Term, count: Int) {
  require 0 <= at <= terms.size and leftovers(term) == leftovers_in(terms[at..])
  claim leftovers_in(terms[..at] + [term]) == leftovers_in(terms)
  claim if is_below(leftovers_in(terms), count) { is_below(leftovers(term), count) }
}

spec fn trees_of(terms: [Term], unknowns: [Unknown]) -> List<Tree> {
  terms.map(term => tree_of(term, unknowns))
}

// Whether doing the pending work, from its end, turns the trees that are done into those wanted.
spec fn leads_to(reading: Reading, pending: [Work], done: [Tree], wanted: [Tree]) -> Bool {
  decreases pending.size

  work = pending.last() else return done == wanted
  rest = pending[..pending.size - 1]
  match work {
    :visit(value) => leads_to(reading, rest, done + [reading.tree(value)], wanted)
    :build(shape, frame) => {
      at = done.size - shape.parts.size
      whole = reading.tree(:compound(shape, frame))
      at >= 0
        and whole == :node(shape.symbol, done[at..])
        and leads_to(reading, rest, done[..at] + [whole], wanted)
    }
  }
}

proof fn visited_next(
  reading: Reading,
  pending: [Work],
  value: Value,
  done: [Tree],
  wanted: [Tree],
) {
  claim leads_to(reading, pending + [Work.visit(value)], done, wanted)
    == leads_to(reading, pending, done + [reading.tree(value)], wanted)
}

proof fn one_more_tree(terms: [Term], term: Term) {
  claim every unknowns: List<Unknown> {
    trees_of(terms + [term], unknowns) == trees_of(terms, unknowns) + [tree_of(term, unknowns)]
  }
}

proof fn trees_split(terms: [Term], at: Int) {
  require 0 <= at <= terms.size
  claim every unknowns: List<Unknown> {
    trees_of(terms, unknowns)[..at] == trees_of(terms[..at], unknowns)
      and trees_of(terms, unknowns)[at..] == trees_of(terms[at..], unknowns)
  }
}
