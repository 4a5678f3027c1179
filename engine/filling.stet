// Chooses the numbers that fill in an answer's leftovers.

part proofs/filling

import ./answers { Answer, Inequality }
import ./leaves { Filling, filled, has_leftovers, leaves, leaves_of, leftovers_after_filling }
import ./terms { Term }

spec fn has_leaf(answer: Answer, leaf: Term) -> Bool {
  any term in answer.bindings.values() { leaves(term).has(leaf) }
}

// Whether the inequality holds once it's filled in. A leftover with no number can differ from
// anything but itself.
spec fn is_met(inequality: Inequality, filling: Filling) -> Bool {
  any each in inequality.differences {
    filled(:leftover(each.leftover), filling) != filled(each.term, filling)
  }
}

// Whether just the answer's leftovers have numbers, which are new, different and meet its
// inequalities.
pub spec fn fits(answer: Answer, filling: Filling) -> Bool {
  (every leftover: Size {
    filling.has(leftover) == has_leaf(answer, :leftover(leftover))
  })
    and (every _, number in filling { number >= 0 and not has_leaf(answer, :number(number)) })
    and is_one_to_one(filling)
    and every inequality in answer.inequalities { is_met(inequality, filling) }
}

spec fn is_one_to_one(filling: Filling) -> Bool {
  every leftover, number in filling {
    every other, its_number in filling { other == leftover or its_number != number }
  }
}

// Whether no leftover could have a lower number, once those before it have theirs.
pub spec fn is_lowest(answer: Answer, filling: Filling) -> Bool {
  every leftover, number in filling {
    every lower in 0..number {
      has_leaf(answer, :number(lower))
        or is_given_before(filling, leftover, lower)
        or any inequality in answer.inequalities {
          would_break(inequality, filling, leftover, lower)
        }
    }
  }
}

spec fn is_given_before(filling: Filling, leftover: Size, number: Int) -> Bool {
  any other, its_number in filling { other < leftover and its_number == number }
}

// Whether giving the leftover this number would break the inequality, whatever the later ones get.
spec fn would_break(inequality: Inequality, filling: Filling, leftover: Size, number: Int) -> Bool {
  every each in inequality.differences {
    match each.term {
      :leftover(other) => other == each.leftover
      :number(forbidden) if each.leftover == leftover => forbidden == number
      :number(forbidden) => each.leftover < leftover and filling.get(each.leftover) == forbidden
      else => false
    }
  }
}

// Returns the number that each leftover in the answer's bindings is to become.
pub fn filling_for(answer: Answer) -> Filling {
  claim fits(answer, result) and is_lowest(answer, result)

  found = answer.bindings.values().flat_map(term => leaves_of(term))
  taken = Set.of(found.filter_map(leaf => if leaf is :number(number) { number } else { none }))
  var leftovers = found.filter_map(leaf => if leaf is :leftover(each) { each } else { none })
  leftovers.sort()
  leftovers.dedup()

  bans = answer.inequalities.filter_map(each => ban_of(each))
  filling = lowest_filling(leftovers, taken, bans)
  prove every leaf: Term { found.has(leaf) == has_leaf(answer, leaf) }
  prove every number: Int { taken.has(number) == found.has(:number(number)) }
  prove every leftover: Size { leftovers.has(leftover) == found.has(:leftover(leftover)) }
  prove every ban in bans {
    any inequality in answer.inequalities { covers(ban, inequality) }
  }

  filling
}

// Numbers that their leftovers mustn't all have at once.
type Ban = Map<Size, Int>

// Returns none if the inequality holds whatever different numbers its leftovers get.
fn ban_of(inequality: Inequality) -> Ban? {
  claim every filling: Filling {
    if is_one_to_one(filling) and not is_met(inequality, filling) {
      result is some(ban) and is_broken(ban, filling)
    }
  }

  claim if result is some(ban) { covers(ban, inequality) }

  var ban = Ban()
  for at, each in inequality.differences {
    invariant every leftover, number in ban {
      any done in inequality.differences[..at] {
        done.leftover == leftover and done.term == :number(number)
      }
    }

    match each.term {
      :number(number) => if ban.get_or_insert(each.leftover, number) != number { return none }
      :leftover(other) if other == each.leftover => {}
      else => return none
    }
  }

  ban
}

// The leftovers are in rising order. A ban only holds back the last of its leftovers, since the
// others can have any numbers and still leave that one a way out.
fn lowest_filling(leftovers: [Size], taken: Set<Int>, bans: [Ban]) -> Filling {
  proved require every later in 0..leftovers.size {
    every at in 0..later { leftovers[at] < leftovers[later] }
  }

  claim every leftover: Size { result.has(leftover) == leftovers.has(leftover) }
  claim every _, number in result { number >= 0 and not taken.has(number) }
  claim is_one_to_one(result)
  claim every ban in bans { not is_broken(ban, result) }
  claim every leftover, number in result {
    every lower in 0..number {
      taken.has(lower)
        or is_given_before(result, leftover, lower)
        or any ban in bans { completes(ban, result, leftover, lower) }
    }
  }

  bans_by_last = by_last_leftover(bans)

  // The lowest is at the end, so taking one only moves those that were refused.
  end = taken.size + leftovers.size + bans.size
  var spare = free_numbers(taken, end)

  var filling = Filling()
  for done, leftover in leftovers {
    invariant every each: Size { filling.has(each) == leftovers[..done].has(each) }
    invariant is_falling(spare)
    invariant every each in spare { 0 <= each < end and not taken.has(each) }
    invariant every _, number in filling {
      number >= 0 and not taken.has(number) and not spare.has(number)
    }

    invariant every each in 0..end {
      spare.has(each) or taken.has(each) or any _, number in filling { number == each }
    }

    invariant is_one_to_one(filling)
    invariant every ban in bans { not is_broken(ban, filling) }
    invariant every each, number in filling {
      every lower in 0..number {
        taken.has(lower)
          or is_given_before(filling, each, lower)
          or any ban in bans { completes(ban, filling, each, lower) }
      }
    }

    refused = refused_numbers(leftover, bans_by_last.get(leftover) else [], filling)
    prove every number: Int {
      refused.has(number) == any ban in bans { completes(ban, filling, leftover, number) }
    }

    at = spare.find_last_where(number => not refused.has(number))
      else panic("there's a spare number for each leftover and each ban")
    prove every lower in 0..spare[at] {
      if spare.has(lower) { refused.has(lower) }
    }

    spec before = filling
    filling[leftover] = spare.remove(at)
    proof one_more_number(bans, before, leftover, filling[leftover], filling)
    prove every lower in 0..filling[leftover] {
      taken.has(lower)
        or is_given_before(before, leftover, lower)
        or any ban in bans { completes(ban, before, leftover, lower) }
    }
  }

  filling
}

fn by_last_leftover(bans: [Ban]) -> Map<Size, List<Ban>> {
  claim every ban in bans {
    any leftover, _ in ban { ends_with(ban, leftover) }
  }

  claim every leftover, group in result {
    every ban in group {
      ends_with(ban, leftover) and any each in bans { identical(each, ban) }
    }
  }

  claim every ban in bans {
    every leftover: Size {
      if ends_with(ban, leftover) {
        result.get(leftover) is some(group) and any each in group { identical(each, ban) }
      }
    }
  }

  bans.group_by(ban => ban.keys().max() else panic("an answer's inequalities can be met"))
}

// Returns the numbers from 0 up to `end` that aren't taken, highest first.
fn free_numbers(taken: Set<Int>, end: Size) -> List<Int> {
  claim is_falling(result)
  claim every number: Int {
    result.has(number) == (0 <= number < end and not taken.has(number))
  }

  var free = List<Int>()
  for number in reverse 0..end {
    if not taken.has(number) { free.push(number) }
  }

  free
}

// Returns the numbers that would complete one of the bans, if the leftover were given them.
fn refused_numbers(leftover: Size, bans: [Ban], filling: Filling) -> Set<Int> {
  proved require every ban in bans { ends_with(ban, leftover) }
  claim every number: Int {
    result.has(number) == any ban in bans { completes(ban, filling, leftover, number) }
  }

  var refused = Set<Int>()
  for ban in bans {
    if ban.all((other, number) => other == leftover or filling.get(other) == number) {
      refused.add(ban[leftover])
    }
  }

  refused
}
