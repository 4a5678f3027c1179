// Tells terms apart by what they are, however they were built.
//
// A table that gives each different symbol and list of parts' codes a code of its own can compare
// two terms in constant time. A search's catalog is one, and sifting makes another for each answer.

import ./bindings { Bindings }
import ./patterns { Shape, Symbol, TermId, Unknown, Value }

// Two terms have the same code in one table just when they're the same. That of an unknown is
// negative, and that of any other term is its position in the table.
pub type Code = Int

pub fn code_of_unknown(number: Size) -> Code { -1 - number }

// Returns none unless it's the code of an unknown.
pub fn unknown_number(code: Code) -> Size? { Size.of(-1 - code) }

// `build` makes a result of the last few that were finished, and keeps it at this position.
type Work = visit(Value) | build(Frozen<Shape>, Size)

// Builds a result for each value's term, out of those for its parts, from left to right.
// - `built` has the results so far, so a shared part is visited once, even over several calls.
// - If `of_unknown` has no result for an unbound unknown, this returns none at once.
// - If `of_shape` has a result for a shape, this doesn't look inside it.
pub fn build_up<T: Owned + Copy>(
  bindings: Bindings,
  values: [Value],
  edit built: Map<TermId, T?>,
  of_unknown: fn(Unknown) -> T?,
  of_shape: fn(Frozen<Shape>) -> T?,
  of_parts: fn(Symbol, take List<T>) -> T,
) -> List<T>? {
  var pending = List<Work>(), finished = List<T>()
  for value in reverse values { pending.push(:visit(value)) }

  while pending.pop() is some(work) {
    match take work {
      :visit(value) => match bindings.resolve(value) {
        :unknown(unknown) => finished.push(try of_unknown(unknown))
        :compound(shape, frame) => if of_shape(shape) is some(whole) {
          finished.push(whole)
        } else {
          // A new term has no result, and that's how it stays if one of its parts has none.
          count = built.size
          at = built.position_or_insert(shape.term_id(frame), none)
          if at < count {
            finished.push(try built.value_at(at))
          } else {
            pending.push(:build(shape, at))
            for part in reverse shape.parts { pending.push(:visit(part.in_frame(frame))) }
          }
        }
      }
      :build(shape, at) => {
        whole = of_parts(shape.symbol, finished.split_off(finished.size - shape.parts.size))
        built.value_at(at) = whole
        finished.push(whole)
      }
    }
  }

  finished
}
