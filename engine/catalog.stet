// Turns a branch's values back into patterns, which any other branch of the search can use.

import ./bindings { Bindings }
import ./codes { Code, build_up, code_of_unknown }
import ./patterns { Pattern, Shape, Symbol, TermId, Unknown, Value }

// Has one shape for each different term, so its patterns are compared by their codes. Comparing
// them part by part could take exponential time.
pub type Catalog { shapes: Map<(Symbol, List<Code>), Frozen<Shape>> = Map() }

pub fn code_of(pattern: Pattern) -> Code {
  match pattern {
    :slot(slot) => code_of_unknown(slot)
    :compound(shape) => shape.id
  }
}

pub fn Catalog.new() -> Catalog { Catalog {} }

// The parts have to be this catalog's.
pub fn Catalog.compound(edit self, symbol: Symbol, take parts: List<Pattern>) -> Pattern {
  id = @shapes.size
  key = (symbol, parts.map(code_of))
  :compound(
    @shapes.get_or_insert_by(key, () => Frozen.of(Shape.new(id, :cataloged, symbol, parts)))
  )
}

// Returns patterns for the terms that the values stand for. It asks `slot_of` about their unbound
// unknowns from left to right, and visits a shared part once.
pub fn Catalog.read(
  edit self,
  bindings: Bindings,
  values: [Value],
  slot_of: fn(Unknown) -> Size,
) -> List<Pattern> {
  var built = Map<TermId, Pattern?>()
  build_up(
    bindings,
    values,
    edit built,
    of_unknown: unknown => Pattern.slot(slot_of(unknown)),
    // So a relation that walks down a known list doesn't read the rest of it at each call.
    of_shape: shape => if shape.is_known() { Pattern.compound(shape) } else { none },
    of_parts: (symbol, take parts) => @compound(symbol, parts),
  ) else panic("every unknown gets a slot")
}
