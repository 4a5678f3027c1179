// A relational search. Rules are built as values, and can be queried in any direction.

pub module

import ./engine/answers
import ./engine/goals
import ./engine/mistakes
import ./engine/rules
import ./engine/search
import ./engine/terms

pub type Term = terms.Term
pub type Goal = goals.Goal
pub type Rules = rules.Rules
pub type Search = search.Search
pub type Outcome = search.Outcome
pub type Batch = search.Batch
pub type Stop = search.Stop
pub type Answer = answers.Answer
pub type Inequality = answers.Inequality
pub type Difference = answers.Difference
pub type Mistake = mistakes.Mistake
pub type BadCall = mistakes.BadCall

// Returns the list that starts with `head` and goes on with the list `tail`.
pub fn pair(take head: Term, take tail: Term) -> Term { :pair(Frozen.of(head), Frozen.of(tail)) }

// Returns a list of the items. With a `tail`, such as an unknown, the list goes on with that.
pub fn list(items: [Term], take tail: Term = :empty) -> Term {
  var built = tail
  for item in reverse items { built = pair(item, built) }
  built
}

// Returns a tree. Two nodes are equal if they have the same label and the same children.
pub fn node(label: Str, take children: List<Term>) -> Term { :node(label, Frozen.of(children)) }
