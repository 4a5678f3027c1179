// The search's own form of terms.
//
// A relation's terms are compiled once, to patterns in which each unknown is a numbered slot. Each
// call gets a frame, which is a run of new unknowns with one for each slot. A pattern and a frame
// together stand for a term, so a call never has to copy or rename anything.

import ./mistakes { Mistake }
import ./terms { Term }

// What a term is, apart from its children.
pub type Symbol = atom(Text) | number(Int) | empty | pair | node(Text)

pub type Pattern = slot(Size) | compound(Frozen<Shape>)

pub type Shape {
  pub readonly id: Size,  // No other shape of the same relation, or of the same catalog, has this.
  pub readonly origin: Origin,
  pub readonly symbol: Symbol,
  pub readonly parts: List<Pattern>,
  // One more than the highest slot anywhere in the shape, or 0 if it has none.
  pub readonly slot_end: Size,
}
  claim every part in @parts { part.is_below(@slot_end) }

// A frame is only used with shapes of one origin, so that their ids can't be confused.
pub type Origin =
  | compiled(Size)  // It's written in the relation with this number.
  | cataloged

pub fn Shape.new(
  id: Size,
  origin: Origin,
  take symbol: Symbol,
  take parts: List<Pattern>,
) -> Shape {
  slot_end = parts.map(part => part.slot_end()).max() else 0
  Shape { id, origin, symbol, parts, slot_end }
}

// Unknowns are numbered in the order that their branch made them.
pub type Unknown = Size

// A frame is known by its first unknown.
pub type Frame = Size

pub type Value = unknown(Unknown) | compound(Frozen<Shape>, Frame)

// Bindings can lead to one compound value by exponentially many paths, so a walk keeps the ids that
// it has seen, and visits each value once. A new walk should use TermId, as `build_up` does. It
// gives a shape with no slots one id in all frames, so a long constant that's written in a relation
// is read once, however often that relation was entered.
pub data TermId { origin: Origin, id: CompoundId }

pub fn Shape.term_id(self, frame: Frame) -> TermId {
  TermId { origin: @origin, id: @id_in(if @slot_end == 0 { 0 } else { frame }) }
}

// This is just a shape and its frame, and is kept for two reasons.
// - Unification, ranks and reading an answer are proved. No proof shows that ids are unique, so
//   they test that a value is the very one that they saw, frame and all. A TermId would save
//   them little, and would be a larger key on the hottest path.
// - What `Comparison` and `Restriction.marks` see again decides the price of an answer's
//   inequalities, so giving them TermIds would change how many steps a search takes.
pub data CompoundId { shape: Size, frame: Frame }

pub fn Shape.id_in(self, frame: Frame) -> CompoundId { CompoundId { shape: @id, frame } }

// Whether it's a catalog's, and has no slots. Remembering never has to look inside such a shape.
pub fn Shape.is_known(self) -> Bool { @origin is :cataloged and @slot_end == 0 }

pub fn Pattern.in_frame(self, frame: Frame) -> Value {
  match self {
    :slot(slot) => :unknown(frame + slot)
    :compound(shape) => :compound(shape, frame)
  }
}

fn Pattern.slot_end(self) -> Size {
  match self {
    :slot(slot) => slot + 1
    :compound(shape) => shape.slot_end
  }
}

// Whether every slot in the pattern is below `end`.
pub spec fn Pattern.is_below(self, end: Int) -> Bool {
  match self {
    :slot(slot) => slot < end
    :compound(shape) => shape.slot_end <= end
  }
}

// Whether every unknown that's written in the value is below `end`.
pub spec fn Value.is_below(self, end: Int) -> Bool {
  match self {
    :unknown(unknown) => unknown < end
    :compound(shape, frame) => shape.slot_end == 0 or frame + shape.slot_end <= end
  }
}

// Returns a number that's above every unknown that's written in the value.
pub fn Value.unknown_end(self) -> Size {
  claim @is_below(result)

  match self {
    :unknown(unknown) => unknown + 1
    :compound(shape, frame) => if shape.slot_end == 0 { 0 } else { frame + shape.slot_end }
  }
}

// The unknowns that are declared at some point in a relation or a query.
//
// A fresh unknown gets its slot where it's first used, and not where it's declared. It's then
// usually the newest unknown around when it's bound, which makes the occurs check free.
pub type Scope {
  origin: Origin,
  slots: Map<Text, Size?> = Map(),
  pub readonly slot_count: Size = 0,
  shape_count: Size = 0,
}

// The parameters get the first slots, in order. No two relations of one search have the same
// number.
pub fn Scope.new(parameters: [Text], relation_number: Size) -> Scope {
  var scope = Scope { origin: :compiled(relation_number) }
  scope.declare(parameters)
  for name in parameters { _ = scope.slot_of(name) }
  scope
}

// A name can't hide an outer one. If it could, a function that builds a goal around its caller's
// terms would silently capture any of their unknowns that had the same name as one of its own.
pub fn Scope.declare(edit self, names: [Text]) {
  for name in names {
    if @slots.has(name) { fail Mistake.declared_twice(name) }
    @slots[name] = none
  }
}

pub fn Scope.forget(edit self, names: [Text]) {
  for name in names { _ = @slots.swap_remove(name) }
}

fn Scope.slot_of(edit self, name: Str) -> Size {
  edit assigned = @slots.get(name) else fail Mistake.undeclared(name)
  if assigned is some(slot) { return slot }

  assigned = @slot_count
  @slot_count += 1
  @slot_count - 1
}

// `build` makes a shape of the last few patterns that were finished.
type Work = visit(read Term) | build(Symbol, Size)

pub fn Scope.compile(edit self, term: Term) -> Pattern {
  var pending: List<Work> = [:visit(term)], finished = List<Pattern>()
  while pending.pop() is some(work) {
    match work {
      :visit(:unknown(name)) => finished.push(:slot(@slot_of(name)))
      // Treating it as an unknown would silently drop the inequalities that its answer put on it.
      :visit(:leftover(number)) => fail Mistake.leftover_in_goal(number)
      :visit(:atom(name)) => pending.push(:build(:atom(name), 0))
      :visit(:number(number)) => pending.push(:build(:number(number), 0))
      :visit(:empty) => pending.push(:build(:empty, 0))
      :visit(:pair(head, tail)) => {
        pending.extend([:build(:pair, 2), :visit(tail.value), :visit(head.value)])
      }
      :visit(:node(label, children)) => {
        pending.push(:build(:node(label), children.size))
        for child in reverse children { pending.push(:visit(child)) }
      }
      :build(symbol, part_count) => {
        parts = finished.split_off(finished.size - part_count)
        finished.push(:compound(Frozen.of(Shape.new(@shape_count, @origin, symbol, parts))))
        @shape_count += 1
      }
    }
  }

  finished.pop() else panic("a visit leaves one pattern")
}
