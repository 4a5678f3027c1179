// A first look at a store's inequalities, which drops most of those that an answer leaves out.
//
// Very many of them may share one long term. Working out what one restricts takes as long as its
// terms, so `restrictions_on` has this go first, and it reads each term once for them all.

import ./bindings { Bindings, Equation }
import ./codes { Code, build_up, code_of_unknown, unknown_number }
import ./meter { Cost, charged_equations }
import ./patterns { Symbol, TermId, Unknown, Value }
import ./store { Apart }

// Keeps the order of the rest. It drops every inequality that involves an unknown with no number,
// since an unknown that the answer doesn't show can always be made to differ. It also drops those
// that plainly can't be violated, or plainly follow from another. Those always include the repeats
// of one that forbids a single term for a single unknown, which `restrictions_on` relies on.
pub fn sifted<E>(
  bindings: Bindings,
  inequalities: [Apart],
  numbers: Map<Unknown, Size>,
  charge: fn(Cost) fails E,
) -> List<Apart> fails E {
  var sieve = Sieve {}, first_with = Map<List<Need>, Size>()
  for at, apart in inequalities {
    equations = charged_equations(bindings, apart.left, apart.right, charge) else continue
    needs = sieve.needs_of(bindings, equations, numbers) else continue
    _ = first_with.get_or_insert(needs, at)
  }

  first_with.filter_map((needs, at) => {
    is_special_case = needs.size > 1 and needs.any(need => first_with.has([need]))
    if is_special_case { none } else { inequalities[at] }
  })
}

// To violate an inequality, the unknown with this number has to be this term.
type Need { number: Size, term: Code }

Need is Ordered

// This has a table of its own, and not the search's catalog, since that keeps each term for good
// and can't be changed while a price is being found.
type Sieve {
  terms: Terms = Map(),
  codes: Map<TermId, Code?> = Map(),  // It's none if an unknown in the term has no number.
}

type Terms = Map<(Symbol, List<Code>), Span?>

// The lowest and highest numbers of a term's unknowns, and whether it's known to have all between.
type Span { low: Size, high: Size, is_full: Bool }

// Returns none if the inequality that these equations would violate is to be dropped.
fn Sieve.needs_of(
  edit self,
  bindings: Bindings,
  equations: [Equation],
  numbers: Map<Unknown, Size>,
) -> List<Need>? {
  var needs = List<Need>()
  for equation in equations {
    number = try numbers.get(equation.unknown)
    term = try @code(bindings, equation.value, numbers)
    if @contains(term, number) { return none }
    needs.push(Need { number, term })
  }

  needs.sort()
  needs.dedup()
  needs
}

// Returns none as soon as it meets an unknown with no number.
fn Sieve.code(edit self, bindings: Bindings, value: Value, numbers: Map<Unknown, Size>) -> Code? {
  codes = try build_up(
    bindings,
    [value],
    edit @codes,
    of_unknown: unknown => code_of_unknown(try numbers.get(unknown)),
    of_shape: _ => none,
    of_parts: (symbol, take parts) => {
      span = joined(parts.filter_map(part => span_of(@terms, part)))
      @terms.position_or_insert((symbol, parts), span)
    },
  )

  codes[0]
}

// Returns none if the term has no unknowns.
fn span_of(terms: Terms, term: Code) -> Span? {
  number = unknown_number(term) else return terms.value_at(term)
  Span { low: number, high: number, is_full: true }
}

fn joined(take spans: List<Span>) -> Span? {
  spans.sort_by(span => span.low)
  var whole = copy try spans.first()
  for span in spans[1..] {
    whole.is_full = whole.is_full and span.is_full and span.low <= whole.high + 1
    whole.high = max(whole.high, span.high)
  }

  whole
}

// Whether the term has the unknown with this number. An answer numbers its unknowns as they appear,
// so a long term's span is usually full, and this needn't look inside it.
fn Sieve.contains(self, whole: Code, number: Size) -> Bool {
  var pending: List<Code> = [whole], seen = Set<Code>()
  while pending.pop() is some(term) {
    span = span_of(@terms, term) else continue
    if number < span.low or number > span.high { continue }
    if span.is_full { return true }
    if seen.add(term) { pending.extend(@terms.key_at(term).1) }
  }

  false
}
