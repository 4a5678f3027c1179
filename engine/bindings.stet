// What a branch knows about its unknowns, and unification.

import ./aliases { Aliases }
import ./comparison { Comparison }
import ./patterns { Frame, Shape, Unknown, Value }
import ./ranks { Ranks, binding_keeps_limits, lowest }
import ./readings { Reading, replacing_absent_leaf, replacing_in_value }
import ./trie { Trie }

pub type Bindings {
  values: Trie<Value> = Trie.new(),
  pub readonly unknown_count: Size = 0,
  aliases: Aliases = Aliases.new(),
  ranks: Ranks = Ranks.new(),
  // What each unknown stands for, once all of the bindings have been followed.
  pub readonly reading: ProofOnly<Reading> = proof_only(Reading.blank),
}
  // A bound unknown stands for the same finite tree as its value, so that value can't contain it.
  claim solves(@reading, @values)
  // An unbound one stands for itself.
  claim every unknown: Unknown {
    if @values.at(unknown) is none { @reading.of_unknown(unknown) == :leaf(unknown) }
  }
  claim every unknown: Unknown {
    if @values.at(unknown) is some(value) { unknown < @unknown_count and may_bind(unknown, value) }
  }
  claim every reading: Reading {
    if solves(reading, @values) { @aliases.hold_in(reading) }
  }
  claim @ranks.suit(@reading)

pub data Equation { unknown: Unknown, value: Value }

spec fn solves(reading: Reading, values: Trie<Value>) -> Bool {
  reading.prefers_older() and every unknown: Unknown {
    if values.at(unknown) is some(value) { reading.of_unknown(unknown) == reading.tree(value) }
  }
}

// If an unknown is bound to another, that one is older.
pub spec fn may_bind(unknown: Int, value: Value) -> Bool {
  if value is :unknown(other) { other < unknown } else { true }
}

// Whether every binding is true in the reading, which may fill in other unknowns too.
pub spec fn Bindings.allows(self, reading: Reading) -> Bool { solves(reading, @values) }

pub spec fn Bindings.is_bound(self, unknown: Int) -> Bool { @values.at(unknown) is not none }

// Whether the equations are for just the unknowns that have been bound since `earlier`.
pub spec fn Bindings.adds(self, equations: [Equation], earlier: Bindings) -> Bool {
  (every each in equations {
    @is_bound(each.unknown) and not earlier.is_bound(each.unknown)
  })
    and every unknown: Unknown {
      if @is_bound(unknown) {
        earlier.is_bound(unknown) or any each in equations { each.unknown == unknown }
      }
    }
}

pub fn Bindings.new() -> Bindings { Bindings {} }

// Makes a frame whose first unknowns are bound to the arguments.
pub fn Bindings.add_frame(edit self, slot_count: Size, arguments: [Value] = []) -> Frame {
  require arguments.size <= slot_count
  claim result == old @unknown_count and @unknown_count >= result + slot_count
  claim every unknown in 0..result { @is_bound(unknown) == (old self).is_bound(unknown) }
  claim every reading: Reading {
    @allows(reading) == ((old self).allows(reading) and reading.passes(arguments, result))
  }

  frame = @unknown_count

  // Even a frame with no slots uses up a number, since that's part of each CompoundId.
  @unknown_count += max(slot_count, 1)
  for slot, argument in arguments {
    invariant every unknown: Unknown {
      if @is_bound(unknown) { unknown < frame + slot }
    }

    value = @resolve(argument)
    if value.unknown_end() > frame or not @bind(frame + slot, value) {
      panic("an argument is older than the frame that it's passed to")
    }
  }

  frame
}

// Follows bindings until it reaches a compound value or an unbound unknown.
pub fn Bindings.resolve(self, value: Value) -> Value {
  claim if result is :unknown(last) { not @is_bound(last) }
  claim if value is :compound(_, _) { result == value }
  claim every reading: Reading {
    if @allows(reading) { reading.tree(result) == reading.tree(value) }
  }

  :unknown(first) = value else return value
  last = @last_alias(first)
  @values.get(last) else :unknown(last)
}

// Follows bindings until it reaches an unknown that's unbound, or is bound to a compound value.
fn Bindings.last_alias(self, unknown: Unknown) -> Unknown {
  claim @values.at(result) is not some(:unknown(_))
  claim every reading: Reading {
    if @allows(reading) { reading.of_unknown(result) == reading.of_unknown(unknown) }
  }

  var current = unknown
  while @values.get(current) is some(:unknown(older)) {
    current = @aliases.shortcut(current) else older
  }

  current
}

// Makes the two values equal with as few bindings as it can, and returns those in the order that
// it made them. If it can't, it returns none and leaves the work half done, so drop the Bindings.
pub fn Bindings.unify(edit self, left: Value, right: Value) -> List<Equation>? {
  // It keeps just the readings in which the values are equal, and only fails if there are none.
  claim every reading: Reading {
    (result is not none and @allows(reading))
      == ((old self).allows(reading) and reading.equates(left, right))
  }

  claim if result is some(equations) { @adds(equations, old self) }
  claim if result is some([]) { identical(self, old self) }
  claim @unknown_count == old @unknown_count

  var added = List<Equation>(), comparison = Comparison.new(left, right)
  loop {
    invariant @adds(added, old self) and @unknown_count == old @unknown_count
    invariant every reading: Reading {
      if @allows(reading) { (old self).allows(reading) and comparison.is_sound(reading) }
    }

    invariant every reading: Reading {
      (@allows(reading) and comparison.agrees(reading))
        == ((old self).allows(reading) and reading.equates(left, right))
    }

    match take comparison.next(self) {
      :done => return added
      :clash => return none
      :needs(equation) => {
        if not @bind(equation.unknown, equation.value) { return none }
        if equation.value is :unknown(older) { @aliases.join(older, equation.unknown) }
        added.push(equation)
      }
    }
  }
}

// Returns false if the value contains the unknown.
fn Bindings.bind(edit self, unknown: Unknown, take value: Value) -> Bool {
  require unknown < @unknown_count and value.unknown_end() <= @unknown_count
  proved require not @is_bound(unknown) and may_bind(unknown, value)
  proved require if value is :unknown(other) { not @is_bound(other) }
  claim every reading: Reading {
    (result and @allows(reading))
      == ((old self).allows(reading) and reading.of_unknown(unknown) == reading.tree(value))
  }

  claim @unknown_count == old @unknown_count
  claim if result { @values.at(unknown) == value }
  claim every other: Unknown {
    other == unknown or @values.at(other) == (old @values).at(other)
  }

  if not @rank_below(unknown, value) { return false }

  spec tree = @reading.tree(value)
  spec next = Reading.replacing(@reading, unknown, tree)
  prove every each: Value {
    next.tree(each) == @reading.tree(each).replaced(unknown, tree)
  } by {
    replacing_in_value(@reading, unknown, tree, each)
  }

  prove next.of_unknown(unknown) == next.tree(value) by {
    replacing_absent_leaf(tree, unknown, tree)
  }

  proof binding_keeps_limits(@ranks, @reading, unknown, tree)
  @reading = proof_only(next)
  @values.put(unknown, value)
  true
}

// These only affect speed. A result that's built from its front falls by one rank for each piece.
// Once a walk has this many values pending, it's inside a large term. That's lowered much further
// than it has to be, so that it can go into many such pieces without being walked again.
const deep = 16
const headroom = 1 << 20

// The occurs check. Lowers each unknown in the value's tree until it ranks below `unknown`, and
// returns false if one of them is that unknown itself.
fn Bindings.rank_below(edit self, unknown: Unknown, value: Value) -> Bool {
  proved require if value is :unknown(other) { other != unknown and not @is_bound(other) }
  spec whole = (old @reading).tree(value)
  claim identical(self, Bindings { ..old self, ranks: @ranks })
  claim if result { @ranks.is_within(whole, @ranks.rank(unknown) - 1) }

  // It only refuses what no finite term could satisfy.
  claim every reading: Reading {
    if not result and @allows(reading) {
      reading.of_unknown(unknown).weight() < reading.tree(value).weight()
    }
  }

  rank = @ranks.of(unknown)
  if @limit(value) < rank { return true }

  var pending: List<Value> = [value]
  while pending.pop() is some(next) {
    invariant @ranks.rank(unknown) == rank
    invariant if pending.first() is some(outermost) {
      outermost == value
    } else {
      @ranks.is_within(whole, rank - 1)
    }

    invariant every reading: Reading {
      every each in pending {
        if @allows(reading) {
          each == value or reading.tree(each).weight() < reading.tree(value).weight()
        }
      }
    }

    (target, drop) = if pending.size < deep { (rank, 1) } else { (rank - headroom, headroom) }
    if @limit(next) < target { continue }

    resolved = @resolve(next)
    prove @reading.tree(resolved) == @reading.tree(next)
    match resolved {
      :unknown(other) => {
        if other == unknown { return false }
        @ranks.lower(other, target - drop, @reading)
      }
      :compound(shape, frame) => {
        limit = @limit_of_parts(shape, frame)
        if limit >= target {
          // It comes back to this value after its parts.
          pending.push(next)
          push_parts(edit pending, shape, frame)
        } else if not pending.is_empty() {
          // The outermost value needs no limit of its own, since its parts have theirs.
          @ranks.set_limit(shape, frame, limit, @reading)
        }
      }
    }
  }

  true
}

fn Bindings.limit(self, value: Value) -> Int {
  claim @ranks.is_within(@reading.tree(value), result)
  claim if @reading.tree(value) is :leaf(unbound) { result <= @ranks.rank(unbound) }

  :unknown(first) = value else return @ranks.limit(value, @reading)
  last = @last_alias(first)
  own = @ranks.limit(:unknown(last), @reading)
  if @values.get(last) is some(bound) { min(own, @ranks.limit(bound, @reading)) } else { own }
}

fn Bindings.limit_of_parts(self, shape: Frozen<Shape>, frame: Frame) -> Int {
  claim @ranks.is_within(@reading.tree(:compound(shape, frame)), result)

  var highest = lowest
  for at, part in shape.parts {
    invariant every done in shape.parts[..at] {
      @ranks.is_within(@reading.of_pattern(done, frame), highest)
    }

    highest = max(highest, @limit(part.in_frame(frame)))
  }

  highest
}

fn push_parts(edit pending: List<Value>, shape: Frozen<Shape>, frame: Frame) {
  spec start = (old pending).size
  claim pending.size == start + shape.parts.size and pending[..start] == old pending
  claim every reading: Reading {
    reading.tree(:compound(shape, frame))
      == :node(shape.symbol, pending[start..].map(each => reading.tree(each)))
  }

  claim every reading: Reading {
    every at in start..pending.size {
      reading.tree(pending[at]).weight() < reading.tree(:compound(shape, frame)).weight()
    }
  }

  for at, part in shape.parts {
    invariant pending.size == start + at and pending[..start] == old pending
    invariant every reading: Reading {
      every done in start..pending.size {
        reading.tree(pending[done]) == reading.of_pattern(shape.parts[done - start], frame)
      }
    }

    pending.push(part.in_frame(frame))
  }
}
