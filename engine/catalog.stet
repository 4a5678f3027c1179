// Turns a branch's values back into patterns, which any other branch of the search can use.

import ./bindings { Bindings }
import ./patterns { Frame, Pattern, Shape, Symbol, TermId, Unknown, Value }

// Has one shape for each different term, so its patterns are compared by their codes. Comparing
// them part by part could take exponential time.
pub type Catalog { shapes: Map<(Symbol, List<Code>), Frozen<Shape>> = Map() }

// Two patterns of one catalog have the same code just when they're the same term.
pub type Code = Int

pub fn code_of(pattern: Pattern) -> Code {
  match pattern {
    :slot(slot) => -1 - slot
    :compound(shape) => shape.id
  }
}

pub fn Catalog.new() -> Catalog { Catalog {} }

// The parts have to be this catalog's.
pub fn Catalog.compound(edit self, symbol: Symbol, take parts: List<Pattern>) -> Pattern {
  id = @shapes.size
  key = (symbol, parts.map(code_of))
  :compound(
    @shapes.get_or_insert_by(key, () => Frozen.of(Shape.new(id, :cataloged, symbol, parts)))
  )
}

// `build` makes a pattern of the last few that were finished.
type Work = visit(Value) | build(Frozen<Shape>, Frame)

// Returns patterns for the terms that the values stand for. It asks `slot_of` about their unbound
// unknowns from left to right, and visits a shared part once.
pub fn Catalog.read(
  edit self,
  bindings: Bindings,
  values: [Value],
  slot_of: fn(Unknown) -> Size,
) -> List<Pattern> {
  var pending = List<Work>(), finished = List<Pattern>(), built = Map<TermId, Pattern>()
  for value in reverse values { pending.push(:visit(value)) }

  while pending.pop() is some(work) {
    match take work {
      :visit(value) => match bindings.resolve(value) {
        :unknown(unknown) => finished.push(:slot(slot_of(unknown)))
        :compound(shape, frame) => if shape.is_known() {
          // So a relation that walks down a known list doesn't read the rest of it at each call.
          finished.push(:compound(shape))
        } else if built.get(shape.term_id(frame)) is some(pattern) {
          finished.push(pattern)
        } else {
          pending.push(:build(shape, frame))
          for part in reverse shape.parts { pending.push(:visit(part.in_frame(frame))) }
        }
      }
      :build(shape, frame) => {
        pattern = @compound(shape.symbol, finished.split_off(finished.size - shape.parts.size))
        built[shape.term_id(frame)] = pattern
        finished.push(pattern)
      }
    }
  }

  finished
}
