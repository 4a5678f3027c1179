// What the proofs in filling.stet say about bans, spare numbers and the terms that are filled in.

part of filling

spec fn is_broken(ban: Ban, filling: Filling) -> Bool {
  every leftover, number in ban { filling.get(leftover) == number }
}

// Whether the leftover is the ban's last, and this number is all that's needed to break it.
spec fn completes(ban: Ban, filling: Filling, leftover: Size, number: Int) -> Bool {
  ban.get(leftover) == number and every other, its_number in ban {
    other == leftover or (other < leftover and filling.get(other) == its_number)
  }
}

// Whether the ban's numbers leave the inequality no difference that could hold.
spec fn covers(ban: Ban, inequality: Inequality) -> Bool {
  every each in inequality.differences {
    each.term == :leftover(each.leftover)
      or (each.term is :number(number) and ban.get(each.leftover) == number)
  }
}

spec fn ends_with(ban: Ban, leftover: Size) -> Bool {
  ban.has(leftover) and every other, _ in ban { other <= leftover }
}

spec fn is_falling(numbers: [Int]) -> Bool {
  every later in 0..numbers.size {
    every at in 0..later { numbers[at] > numbers[later] }
  }
}

// Numbering the next leftover only breaks a ban that it completes, and whatever held back an
// earlier one still does.
proof fn one_more_number(bans: [Ban], before: Filling, next: Size, number: Int, after: Filling) {
  require every leftover, _ in before { leftover < next }
  require every leftover: Size {
    after.get(leftover) == if leftover == next { number } else { before.get(leftover) }
  }

  claim every ban in bans {
    if is_broken(ban, after) {
      is_broken(ban, before) or completes(ban, before, next, number)
    }
  }

  claim every ban in bans {
    every leftover: Size {
      every lower: Int {
        if leftover <= next and completes(ban, before, leftover, lower) {
          completes(ban, after, leftover, lower)
        }
      }
    }
  }

  claim every leftover: Size {
    every lower: Int {
      if is_given_before(before, leftover, lower) { is_given_before(after, leftover, lower) }
    }
  }
}

pub proof fn fills_every_leftover(answer: Answer, filling: Filling) {
  require fits(answer, filling)
  claim every term in answer.bindings.values() {
    not has_leftovers(filled(term, filling))
      and (has_leftovers(term) or filled(term, filling) == term)
  } by {
    leftovers_after_filling(term, filling)
  }
}
