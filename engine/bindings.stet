// What a branch knows about its unknowns, and unification.

import ./patterns { CompoundId, Frame, Unknown, Value }
import ./trie { Trie }

// No unknown is ever bound to a term that contains it. If an unknown is bound to another, that one
// is older.
pub type Bindings {
  values: Trie<Value> = Trie.new(),
  unknown_count: Size = 0,
  mentioned_end: Size = 0,  // Above every unknown that's written in one of the values.
}

pub data Equation { unknown: Unknown, value: Value }

pub fn Bindings.new() -> Bindings { Bindings {} }

// Makes a frame whose first unknowns are bound to the arguments.
pub fn Bindings.add_frame(edit self, slot_count: Size, arguments: [Value] = []) -> Frame {
  require arguments.size <= slot_count

  frame = @unknown_count

  // Even a frame with no slots uses up a number, since that's part of each CompoundId.
  @unknown_count += max(slot_count, 1)
  for slot, argument in arguments { @bind(frame + slot, @resolve(argument)) }
  frame
}

// Follows bindings until it reaches a compound value or an unbound unknown.
pub fn Bindings.resolve(self, value: Value) -> Value {
  var current: read Value = value
  while current is :unknown(unknown) and @values.get(unknown) is some(bound) { current = bound }
  current
}

// Makes the two values equal with as few bindings as it can, and returns those in the order that
// it made them. If it can't, it returns none and leaves the work half done, so drop the Bindings.
pub fn Bindings.unify(edit self, left: Value, right: Value) -> List<Equation>? {
  var added = List<Equation>(), seen = Set<(CompoundId, CompoundId)>()
  var pending: List<(Value, Value)> = [(left, right)]
  while pending.pop() is some((one, other)) {
    match (@resolve(one), @resolve(other)) {
      (:unknown(a), :unknown(b)) => if a != b {
        added.push(Equation { unknown: max(a, b), value: :unknown(min(a, b)) })
        @bind(max(a, b), :unknown(min(a, b)))
      }
      (:unknown(unknown), value) | (value, :unknown(unknown)) => {
        if @occurs_in(unknown, value) { return none }
        added.push(Equation { unknown, value })
        @bind(unknown, value)
      }
      (:compound(a, a_frame), :compound(b, b_frame)) => {
        if a.symbol != b.symbol or a.parts.size != b.parts.size { return none }

        ids = (a.id_in(a_frame), b.id_in(b_frame))
        if a.parts.is_empty() or ids.0 == ids.1 or not seen.add(ids) { continue }
        for at, part in reverse a.parts {
          pending.push((part.in_frame(a_frame), b.parts[at].in_frame(b_frame)))
        }
      }
    }
  }

  added
}

fn Bindings.bind(edit self, unknown: Unknown, take value: Value) {
  @mentioned_end = max(@mentioned_end, value.unknown_end())
  @values.put(unknown, value)
}

fn Bindings.occurs_in(self, unknown: Unknown, value: Value) -> Bool {
  // This is the usual case. Without it, walking down a list would take quadratic time.
  if unknown >= max(@mentioned_end, value.unknown_end()) { return false }

  var pending: List<Value> = [value], seen = Set<CompoundId>()
  while pending.pop() is some(next) {
    match @resolve(next) {
      :unknown(other) => if other == unknown { return true }
      :compound(shape, frame) => if shape.slot_end > 0 and seen.add(shape.id_in(frame)) {
        for part in shape.parts { pending.push(part.in_frame(frame)) }
      }
    }
  }

  false
}
