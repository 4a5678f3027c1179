// Counts the parts of terms that some work has to read, and stops it once they aren't paid for.

import ./bindings { Bindings, Equation }
import ./comparison { Comparison }
import ./patterns { TermId, Unknown, Value }

// Work that reads up to `small` parts takes one step, and a larger one takes a step for each
// `parts_per_step`. Remembering that many takes about as long as 20 ordinary steps.
const small = 64
const parts_per_step = 32

pub type Meter { pub readonly parts_left: Size? }

pub data Unpaid {}

pub fn Meter.unlimited() -> Meter { Meter { parts_left: none } }

// Whether this many steps pay for the work. It's only tried when they're a power of two, so that
// all of the tries together read no more than twice as much as the last.
pub fn pays_for(steps: Size, work: fn(edit Meter) fails Unpaid) -> Bool {
  if not steps.is_power_of_two() { return false }

  var meter = Meter { parts_left: max(small, steps * parts_per_step) }
  work(edit meter) catch _ { return false }
  true
}

pub fn Meter.spend(edit self, parts: Size) fails Unpaid {
  left = @parts_left else return
  if parts > left { fail Unpaid {} }
  @parts_left = left - parts
}

// Whether to count inside a part with no unknowns that came from a remembered call or answer.
pub type Known = skip | count

// Spends one for each child of each different term in the values. It tells `note` of their unbound
// unknowns, from left to right. If there's no limit, it reads nothing.
pub fn Meter.read(edit self, bindings: Bindings, values: [Value], known: Known, note: fn(Unknown))
    fails Unpaid {
  if @parts_left is none { return }

  var pending = values.reversed(), seen = Set<TermId>()
  while pending.pop() is some(value) {
    match bindings.resolve(value) {
      :unknown(unknown) => note(unknown)
      :compound(shape, frame) => {
        if shape.parts.is_empty() or (known is :skip and shape.is_known()) { continue }
        if not seen.add(shape.term_id(frame)) { continue }

        @spend(shape.parts.size)
        for part in reverse shape.parts { pending.push(part.in_frame(frame)) }
      }
    }
  }
}

// Returns the equations that have to hold for the values to be equal, or none if they clash. It
// spends once it has compared them, so they should have been read first.
pub fn Meter.compare(edit self, bindings: Bindings, left: Value, right: Value) -> List<Equation>?
    fails Unpaid {
  var comparison = Comparison.new(left, right)
  needed = comparison.finish(bindings)
  @spend(1 + comparison.parts_seen())
  needed
}
