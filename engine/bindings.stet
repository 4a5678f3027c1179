// What a branch knows about its unknowns, and unification.

import ./patterns { CompoundId, Frame, Shape, Unknown, Value }
import ./readings {
  Reading, Tree, children_are_lighter, ground_has_no_leaf, newest_is_absent, replacing_absent_leaf,
  replacing_in_value,
}
import ./trie { Trie }

pub type Bindings {
  values: Trie<Value> = Trie.new(),
  unknown_count: Size = 0,
  mentioned_end: Size = 0,  // Above every unknown that's written in one of the values.
  // What each unknown stands for, once all of the bindings have been followed.
  pub readonly reading: ProofOnly<Reading> = proof_only(Reading.blank),
}
  // A bound unknown stands for the same finite tree as its value, so that value can't contain it.
  claim solves(@reading, @values)
  // An unbound one stands for itself.
  claim every unknown: Unknown {
    if @values.at(unknown) is none { @reading.of_unknown(unknown) == :leaf(unknown) }
  }
  claim every unknown: Unknown {
    if @values.at(unknown) is some(value) { unknown < @unknown_count and may_bind(unknown, value) }
  }
  claim @mentioned_end <= @unknown_count
  claim every unknown: Unknown { unknown < @mentioned_end or @reading.never_adds(unknown) }

pub data Equation { unknown: Unknown, value: Value }

spec fn solves(reading: Reading, values: Trie<Value>) -> Bool {
  reading.prefers_older() and every unknown: Unknown {
    if values.at(unknown) is some(value) { reading.of_unknown(unknown) == reading.tree(value) }
  }
}

// If an unknown is bound to another, that one is older.
spec fn may_bind(unknown: Int, value: Value) -> Bool {
  if value is :unknown(other) { other < unknown } else { true }
}

// Whether every binding is true in the reading, which may fill in other unknowns too.
pub spec fn Bindings.allows(self, reading: Reading) -> Bool { solves(reading, @values) }

pub spec fn Bindings.is_bound(self, unknown: Int) -> Bool { @values.at(unknown) is not none }

pub fn Bindings.new() -> Bindings { Bindings {} }

// Makes a frame whose first unknowns are bound to the arguments.
pub fn Bindings.add_frame(edit self, slot_count: Size, arguments: [Value] = []) -> Frame {
  require arguments.size <= slot_count

  frame = @unknown_count

  // Even a frame with no slots uses up a number, since that's part of each CompoundId.
  @unknown_count += max(slot_count, 1)
  for slot, argument in arguments {
    invariant @mentioned_end <= frame
    invariant every unknown: Unknown {
      if @is_bound(unknown) { unknown < frame + slot }
    }

    value = @resolve(argument)
    if value.unknown_end() > frame {
      panic("an argument is older than the frame that it's passed to")
    }

    proof newest_is_absent(@reading, frame + slot, value)
    @bind(frame + slot, value)
  }

  frame
}

// Follows bindings until it reaches a compound value or an unbound unknown.
pub fn Bindings.resolve(self, value: Value) -> Value {
  claim if result is :unknown(last) { not @is_bound(last) }
  claim if value is :compound(_, _) { result == value }
  claim every reading: Reading {
    if @allows(reading) { reading.tree(result) == reading.tree(value) }
  }

  var current: read Value = value
  while current is :unknown(unknown) and @values.get(unknown) is some(bound) {
    invariant if value is :compound(_, _) { current == value }
    invariant every reading: Reading {
      if @allows(reading) { reading.tree(current) == reading.tree(value) }
    }

    current = bound
  }

  current
}

// Makes the two values equal with as few bindings as it can, and returns those in the order that
// it made them. If it can't, it returns none and leaves the work half done, so drop the Bindings.
pub fn Bindings.unify(edit self, left: Value, right: Value) -> List<Equation>? {
  var added = List<Equation>(), seen = Set<(CompoundId, CompoundId)>()
  var pending: List<(Value, Value)> = [(left, right)]
  while pending.pop() is some((one, other)) {
    match (@resolve(one), @resolve(other)) {
      (:unknown(a), :unknown(b)) => if a != b {
        added.push(Equation { unknown: max(a, b), value: :unknown(min(a, b)) })
        @bind(max(a, b), :unknown(min(a, b)))
      }
      (:unknown(unknown), value) | (value, :unknown(unknown)) => {
        if @occurs_in(unknown, value) { return none }
        added.push(Equation { unknown, value })
        @bind(unknown, value)
      }
      (:compound(a, a_frame), :compound(b, b_frame)) => {
        if a.symbol != b.symbol or a.parts.size != b.parts.size { return none }

        ids = (a.id_in(a_frame), b.id_in(b_frame))
        if a.parts.is_empty() or ids.0 == ids.1 or not seen.add(ids) { continue }
        for at, part in reverse a.parts {
          pending.push((part.in_frame(a_frame), b.parts[at].in_frame(b_frame)))
        }
      }
    }
  }

  added
}

fn Bindings.bind(edit self, unknown: Unknown, take value: Value) {
  require unknown < @unknown_count and value.unknown_end() <= @unknown_count
  proved require not @is_bound(unknown) and may_bind(unknown, value)
  proved require not @reading.tree(value).contains(unknown)
  claim @values.at(unknown) == value
  claim every other: Unknown {
    other == unknown or @values.at(other) == (old @values).at(other)
  }

  claim @mentioned_end == max(old @mentioned_end, value.unknown_end())

  spec tree = @reading.tree(value)
  spec next = Reading.replacing(@reading, unknown, tree)
  prove every each: Value {
    next.tree(each) == @reading.tree(each).replaced(unknown, tree)
  } by {
    replacing_in_value(@reading, unknown, tree, each)
  }

  prove next.of_unknown(unknown) == next.tree(value) by {
    replacing_absent_leaf(tree, unknown, tree)
  }

  prove next.prefers_older()
  prove every other: Unknown {
    if @reading.never_adds(other) and value.is_below(other) { next.never_adds(other) }
  } by {
    newest_is_absent(@reading, other, value)
  }

  @reading = proof_only(next)
  @mentioned_end = max(@mentioned_end, value.unknown_end())
  @values.put(unknown, value)
}

fn Bindings.occurs_in(self, unknown: Unknown, value: Value) -> Bool {
  spec occurs = @reading.tree(value).contains(unknown)
  claim if occurs { result }

  // This is the usual case. Without it, walking down a list would take quadratic time.
  proof newest_is_absent(@reading, unknown, value)
  if unknown >= max(@mentioned_end, value.unknown_end()) { return false }

  var pending: List<Value> = [value], seen = Map<CompoundId, Value>()

  // If the unknown occurs, this pending tree has it, and is lighter than any seen one that does.
  spec var lead = @reading.tree(value)
  while pending.pop() is some(next) {
    invariant if occurs {
      lead.contains(unknown) and any each in pending { @reading.tree(each) == lead }
    }

    invariant every _, each in seen {
      if @reading.tree(each).contains(unknown) { lead.weight() < @reading.tree(each).weight() }
    }

    resolved = @resolve(next)
    spec tree = @reading.tree(resolved)
    prove tree == @reading.tree(next)
    match resolved {
      :unknown(other) => if other == unknown { return true }
      :compound(shape, frame) => {
        proof ground_has_no_leaf(@reading, unknown, :compound(shape), frame)
        if shape.slot_end == 0 or seen.get(shape.id_in(frame)) == resolved { continue }

        seen[shape.id_in(frame)] = resolved
        push_parts(edit pending, shape, frame)
        spec lead = nearer(lead, tree, unknown)
      }
    }
  }

  false
}

fn push_parts(edit pending: List<Value>, shape: Frozen<Shape>, frame: Frame) {
  spec start = (old pending).size
  claim pending.size == start + shape.parts.size and pending[..start] == old pending
  claim every reading: Reading {
    reading.tree(:compound(shape, frame))
      == :node(shape.symbol, pending[start..].map(each => reading.tree(each)))
  }

  for at, part in shape.parts {
    invariant pending.size == start + at and pending[..start] == old pending
    invariant every reading: Reading {
      every done in start..pending.size {
        reading.tree(pending[done]) == reading.of_pattern(shape.parts[done - start], frame)
      }
    }

    pending.push(part.in_frame(frame))
  }
}

// The lead once `opened` has been seen. It moves to a child of that if it has to.
spec fn nearer(lead: Tree, opened: Tree, unknown: Int) -> Tree {
  claim result.weight() <= lead.weight()
  claim if opened is :node(_, _) and opened.contains(unknown) { result.weight() < opened.weight() }
  claim result == lead
    or (result.contains(unknown) and opened is :node(_, parts) and parts.has(result))

  proof children_are_lighter(opened)

  :node(_, children) = opened else return lead
  if opened.weight() > lead.weight() { return lead }
  children.first_where(child => child.contains(unknown)) else lead
}
