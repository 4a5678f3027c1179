// Why an answer's leftovers are numbered in order.

part of answers

spec fn is_below(numbers: [Int], count: Int) -> Bool {
  every number in numbers { 0 <= number < count }
}

// Whether the numbers are in order, and are just those below `count`.
spec fn counts_up_to(numbers: [Int], count: Int) -> Bool {
  is_in_order(numbers)
    and is_below(numbers, count)
    and every number in 0..count { numbers.has(number) }
}

// A term may repeat earlier leftovers, or be the next one.
proof fn one_more(terms: [Term], term: Term, count: Int) {
  spec was_in_order = counts_up_to(leftovers_in(terms), count)
  claim if was_in_order and is_below(leftovers(term), count) {
    counts_up_to(leftovers_in(terms + [term]), count)
  }

  claim if was_in_order and term is :leftover(number) and number == count {
    counts_up_to(leftovers_in(terms + [term]), count + 1)
  }

  prove leftovers_in(terms + [term]) == leftovers_in(terms) + leftovers(term)
}

// Making one term of the last few changes nothing.
proof fn regrouped(terms: [Term], at: Int, term: Term, count: Int) {
  require 0 <= at <= terms.size and leftovers(term) == leftovers_in(terms[at..])
  claim leftovers_in(terms[..at] + [term]) == leftovers_in(terms)
  claim if is_below(leftovers_in(terms), count) { is_below(leftovers(term), count) }

  prove leftovers_in(terms) == leftovers_in(terms[..at]) + leftovers_in(terms[at..])
}

proof fn start_is_in_order(terms: [Term], size: Int) {
  require 0 <= size <= terms.size and is_in_order(leftovers_in(terms))
  claim is_in_order(leftovers_in(terms[..size]))

  prove leftovers_in(terms) == leftovers_in(terms[..size]) + leftovers_in(terms[size..])
}
