// Walks down two values side by side, to find what it would take for them to be equal.

import ./bindings { Bindings, Equation, may_bind }
import ./patterns { CompoundId, Frame, Shape, Value }
import ./readings { Reading }

pub type Comparison {
  pending: List<(Value, Value)>,
  seen: Map<(CompoundId, CompoundId), (Value, Value)> = Map(),
}

pub type Finding =
  | needs(Equation)  // Its unknown is unbound. Its value is compound, or an older unbound unknown.
  | clash            // No bindings could make them equal.
  | done

// Whether the reading equates all that's left to compare.
pub spec fn Comparison.agrees(self, reading: Reading) -> Bool { equates_all(reading, @pending) }

// Whether a pair that was seen can be skipped: if it differs, so does a lighter pending one.
pub spec fn Comparison.is_sound(self, reading: Reading) -> Bool {
  every _, pair in @seen {
    reading.equates(pair.0, pair.1)
      or differs_below(reading, @pending, reading.tree(pair.0).weight())
  }
}

pub spec fn Finding.holds_in(self, reading: Reading) -> Bool {
  match self {
    :needs(equation) => reading.equates(:unknown(equation.unknown), equation.value)
    :clash => false
    :done => true
  }
}

pub fn Comparison.new(left: Value, right: Value) -> Comparison {
  claim every reading: Reading {
    result.is_sound(reading) and result.agrees(reading) == reading.equates(left, right)
  }

  Comparison { pending: [(left, right)] }
}

// Goes on to the next place, from left to right, where the values aren't already the same.
pub fn Comparison.next(edit self, bindings: Bindings) -> Finding {
  claim every reading: Reading {
    if bindings.allows(reading) and (old self).is_sound(reading) {
      (old self).agrees(reading) == (result.holds_in(reading) and @agrees(reading))
        and (@is_sound(reading) or not result.holds_in(reading))
    }
  }

  claim every reading: Reading {
    if result is :done { @agrees(reading) }
  }

  claim if result is :needs(needed) {
    not bindings.is_bound(needed.unknown)
      and may_bind(needed.unknown, needed.value)
      and if needed.value is :unknown(older) { not bindings.is_bound(older) } else { true }
  }

  while @pending.pop() is some((one, other)) {
    invariant every reading: Reading {
      if bindings.allows(reading) and (old self).is_sound(reading) {
        @is_sound(reading) and @agrees(reading) == (old self).agrees(reading)
      }
    }

    resolved = (bindings.resolve(one), bindings.resolve(other))
    match resolved {
      (:unknown(a), :unknown(b)) => if a != b {
        return :needs(Equation { unknown: max(a, b), value: :unknown(min(a, b)) })
      }
      (:unknown(unknown), value) | (value, :unknown(unknown)) => {
        return :needs(Equation { unknown, value })
      }
      (:compound(a, a_frame), :compound(b, b_frame)) => {
        if a.symbol != b.symbol or a.parts.size != b.parts.size { return :clash }

        ids = (a.id_in(a_frame), b.id_in(b_frame))
        if a.parts.is_empty() or (ids.0 == ids.1 and a == b) or @seen.get(ids) == resolved {
          continue
        }

        @seen[ids] = resolved
        push_pairs(edit @pending, a, a_frame, b, b_frame)
      }
    }
  }

  :done
}

// How many pairs of parts it has gone down into.
pub fn Comparison.parts_seen(self) -> Size {
  @seen.values().sum(((one, _)) => if one is :compound(shape, _) { shape.parts.size } else { 0 })
}

// Returns the equations that have to hold for the values to be equal, or none if they clash. It
// doesn't look for a clash between one equation and another, or do the occurs check.
pub fn needed_equations(bindings: Bindings, left: Value, right: Value) -> List<Equation>? {
  claim every reading: Reading {
    if bindings.allows(reading) {
      reading.equates(left, right) == (result is some(all) and all_hold(reading, all))
    }
  }

  claim if result is some(all) {
    every each in all {
      not bindings.is_bound(each.unknown) and may_bind(each.unknown, each.value)
    }
  }

  var comparison = Comparison.new(left, right)
  comparison.finish(bindings)
}

// The same, for a caller that keeps the comparison to ask what it cost.
pub fn Comparison.finish(edit self, bindings: Bindings) -> List<Equation>? {
  claim every reading: Reading {
    if bindings.allows(reading) and (old self).is_sound(reading) {
      (old self).agrees(reading) == (result is some(all) and all_hold(reading, all))
    }
  }

  claim if result is some(all) {
    every each in all {
      not bindings.is_bound(each.unknown) and may_bind(each.unknown, each.value)
    }
  }

  var needed = List<Equation>()
  loop {
    invariant every reading: Reading {
      if bindings.allows(reading) and (old self).is_sound(reading) {
        (old self).agrees(reading) == (all_hold(reading, needed) and @agrees(reading))
          and (@is_sound(reading) or not all_hold(reading, needed))
      }
    }

    match take @next(bindings) {
      :done => return needed
      :clash => return none
      :needs(equation) => needed.push(equation)
    }
  }
}

pub spec fn all_hold(reading: Reading, equations: [Equation]) -> Bool {
  every each in equations { reading.equates(:unknown(each.unknown), each.value) }
}

fn push_pairs(
  edit pending: List<(Value, Value)>,
  a: Frozen<Shape>,
  a_frame: Frame,
  b: Frozen<Shape>,
  b_frame: Frame,
) {
  proved require a.symbol == b.symbol and a.parts.size == b.parts.size
  spec left = Value.compound(a, a_frame)
  spec right = Value.compound(b, b_frame)
  spec start = (old pending).size
  claim pending.size >= start and pending[..start] == old pending
  claim every reading: Reading {
    reading.equates(left, right) == equates_all(reading, pending[start..])
  }

  claim every reading: Reading {
    reading.equates(left, right) or differs_below(reading, pending, reading.tree(left).weight())
  }

  spec last = start + a.parts.size - 1
  for at, part in reverse a.parts {
    invariant pending.size == start + a.parts.size - at and pending[..start] == old pending
    invariant every reading: Reading {
      every done in start..pending.size {
        reading.tree(pending[done].0) == reading.of_pattern(a.parts[last - done], a_frame)
          and reading.tree(pending[done].1) == reading.of_pattern(b.parts[last - done], b_frame)
      }
    }

    pending.push((part.in_frame(a_frame), b.parts[at].in_frame(b_frame)))
  }

  prove every reading: Reading {
    reading.equates(left, right) == equates_all(reading, pending[start..])
      and (reading.equates(left, right)
        or differs_below(reading, pending, reading.tree(left).weight()))
  }
}

spec fn equates_all(reading: Reading, pairs: [(Value, Value)]) -> Bool {
  every pair in pairs { reading.equates(pair.0, pair.1) }
}

// Whether a pair that's lighter than `weight` differs.
spec fn differs_below(reading: Reading, pairs: [(Value, Value)], weight: Int) -> Bool {
  any pair in pairs {
    not reading.equates(pair.0, pair.1) and reading.tree(pair.0).weight() < weight
  }
}
