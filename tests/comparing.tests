// What an answer stands for, in terms that the model can work with.

import relations { Answer, Term, list }

import ./model { State, substituted, unify, with_leaves }

// Turns leftovers into unknowns, which the model can bind.
pub fn opened(term: Term) -> Term {
  with_leaves(term, leaf => if leaf is :leftover(number) { :unknown("{number}") } else { leaf })
}

// Whether the answer stands for these values, among others.
pub fn covers(answer: Answer, values: [Term]) -> Bool {
  var state = State {}
  unify(edit state, opened(list(answer.bindings.values())), list(values))
    and answer.inequalities.all(inequality => inequality.differences.any(each => {
      substituted(opened(:leftover(each.leftover)), state.solved)
        != substituted(opened(each.term), state.solved)
    }))
}

pub fn inequality_sides(answer: Answer) -> List<(Term, Term)> {
  answer.inequalities.map(
    inequality => (
      opened(list(inequality.differences.map(each => Term.leftover(each.leftover)))),
      opened(list(inequality.differences.map(each => each.term))),
    )
  )
}
