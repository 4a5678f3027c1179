// What the proofs in filling.stet say about bans, spare numbers and the terms that are filled in.

part of filling

spec fn is_broken(ban: Ban, filling: Filling) -> Bool {
  every leftover, number in ban { filling.get(leftover) == number }
}

// Whether the leftover is the ban's last, and this number is all that's needed to break it.
spec fn completes(ban: Ban, filling: Filling, leftover: Size, number: Int) -> Bool {
  ban.get(leftover) == number and every other, its_number in ban {
    other == leftover or (other < leftover and filling.get(other) == its_number)
  }
}

// Whether the ban's numbers leave the inequality no difference that could hold.
spec fn covers(ban: Ban, inequality: Inequality) -> Bool {
  every each in inequality.differences {
    each.term == :leftover(each.leftover)
      or (each.term is :number(number) and ban.get(each.leftover) == number)
  }
}

spec fn ends_with(ban: Ban, leftover: Size) -> Bool {
  ban.has(leftover) and every other, _ in ban { other <= leftover }
}

spec fn is_falling(numbers: [Int]) -> Bool {
  every later in 0..numbers.size {
    every at in 0..later { numbers[at] > numbers[later] }
  }
}

pub proof fn fills_every_leftover(answer: Answer, filling: Filling) {
  require fits(answer, filling)
  claim every term in answer.bindings.values() {
    not has_leftovers(filled(term, filling))
      and (has_leftovers(term) or filled(term, filling) == term)
  } by {
    leftovers_after_filling(term, filling)
  }
}
