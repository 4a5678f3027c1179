// Counts the parts of terms that some work has to read, and stops it once they aren't paid for.
//
// Work that may have to be paid for takes a `charge` function, and tells that of each Cost as it
// goes. To find its price, pass `Meter.charge`, which fails when the steps run out. To just do the
// work, pass a function that does nothing, and then it can't fail.

import ./bindings { Bindings, Equation }
import ./comparison { Comparison }
import ./patterns { TermId, Unknown, Value }
import ./store { Apart, Store }

// Work that reads up to `small` parts takes one step, and a larger one takes a step for each
// `parts_per_step`. Remembering that many takes about as long as 20 ordinary steps.
const small = 64
const parts_per_step = 32

pub type Meter { parts_left: Size }

pub data Unpaid {}

// Each says what's read and not how large it is, so work that's free never has to measure it.
pub type Cost =
  | parts(Size)
  | filed_under(read Store, Unknown)  // Listing the inequalities that are filed there.
  | sides(read Bindings, [Apart])     // Reading these inequalities' terms, even known ones.
  | compared(read Comparison)         // It's already done, so charge for its sides first.

// Whether this many steps pay for the work. It's only tried when they're a power of two, so that
// all of the tries together read no more than twice as much as the last.
pub fn pays_for(steps: Size, work: fn(edit Meter) fails Unpaid) -> Bool {
  if not steps.is_power_of_two() { return false }

  var meter = Meter { parts_left: max(small, steps * parts_per_step) }
  work(edit meter) catch _ { return false }
  true
}

// It stops measuring a cost as soon as that's more than it has left.
pub fn Meter.charge(edit self, cost: Cost) fails Unpaid {
  match cost {
    :parts(count) => @spend(count)
    :filed_under(store, unknown) => @spend(store.count_filed_under(unknown, @parts_left + 1))
    :sides(bindings, inequalities) => {
      @read(bindings, inequalities.flat_map(apart => [apart.left, apart.right]), :count, _ => {})
    }
    :compared(comparison) => @spend(1 + comparison.parts_seen())
  }
}

pub fn Meter.spend(edit self, parts: Size) fails Unpaid {
  if parts > @parts_left { fail Unpaid {} }
  @parts_left -= parts
}

// Whether to count inside a part with no unknowns that came from a remembered call or answer.
pub type Known = skip | count

// Spends one for each child of each different term in the values. It tells `note` of their unbound
// unknowns, from left to right. It doesn't use `build_up`, since it builds nothing, and has to
// spend on a term before it goes through its parts.
pub fn Meter.read(edit self, bindings: Bindings, values: [Value], known: Known, note: fn(Unknown))
    fails Unpaid {
  var pending = values.reversed(), seen = Set<TermId>()
  while pending.pop() is some(value) {
    match bindings.resolve(value) {
      :unknown(unknown) => note(unknown)
      :compound(shape, frame) => {
        if shape.parts.is_empty() or (known is :skip and shape.is_known()) { continue }
        if not seen.add(shape.term_id(frame)) { continue }

        @spend(shape.parts.size)
        for part in reverse shape.parts { pending.push(part.in_frame(frame)) }
      }
    }
  }
}

// Returns what `needed_equations` does, and charges for the comparison.
pub fn charged_equations<E>(
  bindings: Bindings,
  left: Value,
  right: Value,
  charge: fn(Cost) fails E,
) -> List<Equation>? fails E {
  var comparison = Comparison.new(left, right)
  needed = comparison.finish(bindings)
  charge(:compared(comparison))
  needed
}
