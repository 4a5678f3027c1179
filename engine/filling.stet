// Chooses the numbers that fill in an answer's leftovers.

import ./answers { Answer, Inequality }
import ./leaves { Filling, leaves_of }

// Returns the number that each leftover in the answer's bindings is to become.
pub fn filling_for(answer: Answer) -> Filling {
  leaves = answer.bindings.values().flat_map(term => leaves_of(term))
  taken = Set.of(leaves.filter_map(leaf => if leaf is :number(number) { number } else { none }))
  var leftovers = leaves.filter_map(leaf => if leaf is :leftover(each) { each } else { none })
  leftovers.sort()
  leftovers.dedup()

  lowest_filling(leftovers, taken, answer.inequalities.filter_map(each => ban_of(each)))
}

// Numbers that their leftovers mustn't all have at once.
type Ban = Map<Size, Int>

// Returns none if the inequality holds whatever different numbers its leftovers get.
fn ban_of(inequality: Inequality) -> Ban? {
  var ban = Ban()
  for each in inequality.differences {
    match each.term {
      :number(number) => if ban.get_or_insert(each.leftover, number) != number { return none }
      :leftover(other) if other == each.leftover => {}
      else => return none
    }
  }

  ban
}

// The leftovers are in rising order. A ban only holds back the last of its leftovers, since the
// others can have any numbers and still leave that one a way out.
fn lowest_filling(leftovers: [Size], taken: Set<Int>, bans: [Ban]) -> Filling {
  bans_by_last =
    bans.group_by(ban => ban.keys().max() else panic("an answer's inequalities can be met"))

  // The lowest is at the end, so taking one only moves those that were refused.
  var spare = List<Int>()
  for number in reverse 0..taken.size + leftovers.size + bans.size {
    if not taken.has(number) { spare.push(number) }
  }

  var filling = Filling()
  for leftover in leftovers {
    refused = refused_numbers(leftover, bans_by_last.get(leftover) else [], filling)
    at = spare.find_last_where(number => not refused.has(number))
      else panic("there's a spare number for each leftover and each ban")
    filling[leftover] = spare.remove(at)
  }

  filling
}

// Returns the numbers that would complete one of the bans, if the leftover were given them.
fn refused_numbers(leftover: Size, bans: [Ban], filling: Filling) -> Set<Int> {
  var refused = Set<Int>()
  for ban in bans {
    if ban.all((other, number) => other == leftover or filling.get(other) == number) {
      refused.add(ban[leftover])
    }
  }

  refused
}
