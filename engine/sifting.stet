// A first look at a store's inequalities, which drops most of those that an answer leaves out.
//
// Very many of them may share one long term. Working out what one restricts takes as long as its
// terms, so this goes first, and reads each term once for them all.

import ./bindings { Bindings, Equation }
import ./catalog { Code }
import ./meter { Cost, charged_equations }
import ./patterns { Frame, Shape, Symbol, TermId, Unknown, Value }
import ./store { Apart }

// Keeps the order of the rest. It drops every inequality that involves an unknown with no number,
// since an unknown that the answer doesn't show can always be made to differ. It also drops those
// that plainly can't be violated, or plainly follow from another.
pub fn sifted<E>(
  bindings: Bindings,
  inequalities: [Apart],
  numbers: Map<Unknown, Size>,
  charge: fn(Cost) fails E,
) -> List<Apart> fails E {
  var sieve = Sieve {}, first_with = Map<List<Need>, Size>()
  for at, apart in inequalities {
    equations = charged_equations(bindings, apart.left, apart.right, charge) else continue
    needs = sieve.needs_of(bindings, equations, numbers) else continue
    _ = first_with.get_or_insert(needs, at)
  }

  first_with.filter_map((needs, at) => {
    is_special_case = needs.size > 1 and needs.any(need => first_with.has([need]))
    if is_special_case { none } else { inequalities[at] }
  })
}

// To violate an inequality, the unknown with this number has to be this term.
type Need { number: Size, term: Code }

Need is Ordered

// Gives each different term a code. That of an unknown is negative, and that of any other term is
// its position in `terms`.
type Sieve {
  terms: Map<(Symbol, List<Code>), Span?> = Map(),
  codes: Map<TermId, Code?> = Map(),  // It's none if an unknown in the term has no number.
}

// The lowest and highest numbers of a term's unknowns, and whether it's known to have all between.
type Span { low: Size, high: Size, is_full: Bool }

// Returns none if the inequality that these equations would violate is to be dropped.
fn Sieve.needs_of(
  edit self,
  bindings: Bindings,
  equations: [Equation],
  numbers: Map<Unknown, Size>,
) -> List<Need>? {
  var needs = List<Need>()
  for equation in equations {
    number = try numbers.get(equation.unknown)
    term = try @code(bindings, equation.value, numbers)
    if @contains(term, number) { return none }
    needs.push(Need { number, term })
  }

  needs.sort()
  needs.dedup()
  needs
}

// `build` makes a code of the last few that were finished.
type Work = visit(Value) | build(Frozen<Shape>, Frame)

// Returns none as soon as it meets an unknown with no number.
fn Sieve.code(edit self, bindings: Bindings, whole: Value, numbers: Map<Unknown, Size>) -> Code? {
  var pending: List<Work> = [:visit(whole)], finished = List<Code>()
  while pending.pop() is some(work) {
    match take work {
      :visit(value) => match bindings.resolve(value) {
        :unknown(unknown) => finished.push(-1 - (try numbers.get(unknown)))
        :compound(shape, frame) => if @codes.get(shape.term_id(frame)) is some(known) {
          finished.push(try known)
        } else {
          // This is how it stays if one of its parts gives up.
          @codes[shape.term_id(frame)] = none
          pending.push(:build(shape, frame))
          for part in reverse shape.parts { pending.push(:visit(part.in_frame(frame))) }
        }
      }
      :build(shape, frame) => {
        parts = finished.split_off(finished.size - shape.parts.size)
        span = joined(parts.filter_map(part => @span(part)))
        code = @terms.position_or_insert((shape.symbol, parts), span)
        @codes[shape.term_id(frame)] = code
        finished.push(code)
      }
    }
  }

  finished[0]
}

// Returns none if the term has no unknowns.
fn Sieve.span(self, term: Code) -> Span? {
  if term >= 0 { return @terms.value_at(term) }
  Span { low: -1 - term, high: -1 - term, is_full: true }
}

fn joined(take spans: List<Span>) -> Span? {
  spans.sort_by(span => span.low)
  var whole = copy try spans.first()
  for span in spans[1..] {
    whole.is_full = whole.is_full and span.is_full and span.low <= whole.high + 1
    whole.high = max(whole.high, span.high)
  }

  whole
}

// Whether the term has the unknown with this number. An answer numbers its unknowns as they appear,
// so a long term's span is usually full, and this needn't look inside it.
fn Sieve.contains(self, whole: Code, number: Size) -> Bool {
  var pending: List<Code> = [whole], seen = Set<Code>()
  while pending.pop() is some(term) {
    span = @span(term) else continue
    if number < span.low or number > span.high { continue }
    if span.is_full { return true }
    if seen.add(term) { pending.extend(@terms.key_at(term).1) }
  }

  false
}
