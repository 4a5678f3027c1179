// A slow and obvious solver, written from the spec. It shares only the types of terms and goals
// with the package, and it searches depth first, so any recursion in its rules has to end.

import relations { Goal, Term }

pub data Definition { parameters: List<Text>, body: Goal }

// Each binding is applied to the whole state as soon as it's made.
pub data State {
  solved: Map<Text, Term> = Map(),
  apart: List<(Term, Term)> = [],
  fresh_count: Int = 0,
}

// Returns a state for each way that the goal holds. `names` says what its unknowns stand for.
pub fn solve(
  rules: Map<Text, Definition>,
  goal: Goal,
  names: Map<Text, Term>,
  state: State,
) -> List<State> {
  var next = copy state
  match goal {
    :equal(a, b) => if not unify(edit next, substituted(a, names), substituted(b, names)) {
      return []
    }
    :differ(a, b) => next.apart.push((substituted(a, names), substituted(b, names)))
    :any_of(goals) => return goals.flat_map(each => solve(rules, each, names, state))
    :all_of(goals) => {
      var states: List<State> = [state]
      for each in goals {
        states = states.flat_map(before => solve(rules, each, names, before))
      }

      return states
    }
    :fresh(declared, body) => {
      var inner = copy names
      for name in declared {
        inner[name] = :unknown("fresh {next.fresh_count}")
        next.fresh_count += 1
      }

      return solve(rules, body, inner, next)
    }
    :call(name, arguments) => {
      var inner = Map<Text, Term>()
      for at, parameter in rules[name].parameters {
        inner[parameter] = substituted(arguments[at], names)
      }

      return solve(rules, rules[name].body, inner, state)
    }
  }

  is_violated =
    next.apart.any(((a, b)) => substituted(a, next.solved) == substituted(b, next.solved))
  if is_violated { [] } else { [next] }
}

pub fn unify(edit state: State, left: Term, right: Term) -> Bool {
  (a, b) = (substituted(left, state.solved), substituted(right, state.solved))
  if a == b { return true }

  match (a, b) {
    (:unknown(name), term) | (term, :unknown(name)) => {
      if leaves(term).has(:unknown(name)) { return false }

      binding = Map<Text, Term>.of_pairs([(name, term)])
      for key in state.solved.keys() { state.solved[key] = substituted(state.solved[key], binding) }
      state.solved[name] = term
      true
    }
    (:pair(a_head, a_tail), :pair(b_head, b_tail)) => {
      unify(edit state, a_head.value, b_head.value)
        and unify(edit state, a_tail.value, b_tail.value)
    }
    (:node(a_label, a_children), :node(b_label, b_children)) => {
      if a_label != b_label or a_children.size != b_children.size { return false }
      for at, child in a_children {
        if not unify(edit state, child, b_children[at]) { return false }
      }

      true
    }
    else => false
  }
}

pub fn substituted(term: Term, values: Map<Text, Term>) -> Term {
  with_leaves(term, leaf => if leaf is :unknown(name) and values.get(name) is some(value) {
    value
  } else {
    leaf
  })
}

pub fn with_leaves(term: Term, change: fn(Term) -> Term) -> Term {
  match term {
    :pair(head, tail) => {
      :pair(Frozen.of(with_leaves(head.value, change)), Frozen.of(with_leaves(tail.value, change)))
    }
    :node(label, children) =>
      :node(label, Frozen.of(children.map(child => with_leaves(child, change))))
    else => change(term)
  }
}

// Returns the leaves from left to right.
pub fn leaves(term: Term) -> List<Term> {
  match term {
    :pair(head, tail) => leaves(head.value) + leaves(tail.value)
    :node(_, children) => children.flat_map(child => leaves(child))
    else => [term]
  }
}
