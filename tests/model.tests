// A slow and obvious solver, written from the spec. It shares only the types of terms, goals
// and answers with the package, and it searches depth first, so any recursion in its rules has to
// end.

import relations { Answer, Goal, Term }

// Remembering a relation doesn't change what it holds of, so the model takes no notice of that.
pub data Definition { parameters: List<Text>, body: Goal, is_remembered: Bool = false }

// Each binding is applied to the whole state as soon as it's made.
pub data State {
  solved: Map<Text, Term> = Map(),
  apart: List<(Term, Term)> = [],
  fresh_count: Int = 0,
}

// Returns a state for each way that the goal holds. `names` says what its unknowns stand for.
pub fn solve(
  rules: Map<Text, Definition>,
  goal: Goal,
  names: Map<Text, Term>,
  state: State,
) -> List<State> {
  var next = copy state
  match goal {
    :equal(a, b) => if not unify(edit next, substituted(a, names), substituted(b, names)) {
      return []
    }
    :differ(a, b) => next.apart.push((substituted(a, names), substituted(b, names)))
    :any_of(goals) => return goals.flat_map(each => solve(rules, each, names, state))
    :all_of(goals) => {
      var states: List<State> = [state]
      for each in goals {
        states = states.flat_map(before => solve(rules, each, names, before))
      }

      return states
    }
    :fresh(declared, body) => {
      var inner = copy names
      for name in declared {
        inner[name] = :unknown("fresh {next.fresh_count}")
        next.fresh_count += 1
      }

      return solve(rules, body, inner, next)
    }
    :call(name, arguments) => {
      var inner = Map<Text, Term>()
      for at, parameter in rules[name].parameters {
        inner[parameter] = substituted(arguments[at], names)
      }

      return solve(rules, rules[name].body, inner, state)
    }
  }

  is_violated =
    next.apart.any(((a, b)) => substituted(a, next.solved) == substituted(b, next.solved))
  if is_violated { [] } else { [next] }
}

// For rules that go round in cycles. Returns each call on these values that holds, as text, by
// adding what follows from the calls that are known until nothing more does.
pub fn true_calls(rules: Map<Text, Definition>, values: [Term]) -> Set<Text> {
  var known = Set<Text>()
  loop {
    count = known.size
    for name, definition in rules {
      for names in assignments(definition.parameters, values, Map()) {
        if is_true(definition.body, names, values, known) { known.add("{name}{names.values()}") }
      }
    }

    if known.size == count { return known }
  }
}

fn is_true(goal: Goal, names: Map<Text, Term>, values: [Term], known: Set<Text>) -> Bool {
  match goal {
    :equal(a, b) => substituted(a, names) == substituted(b, names)
    :differ(a, b) => substituted(a, names) != substituted(b, names)
    :all_of(goals) => goals.all(each => is_true(each, names, values, known))
    :any_of(goals) => goals.any(each => is_true(each, names, values, known))
    :fresh(declared, body) => {
      assignments(declared, values, names).any(inner => is_true(body, inner, values, known))
    }
    :call(name, arguments) => known.has("{name}{arguments.map(each => substituted(each, names))}")
  }
}

// Returns each way of adding values for the declared names.
pub fn assignments(
  declared: [Text],
  values: [Term],
  names: Map<Text, Term>,
) -> List<Map<Text, Term>> {
  first = declared.first() else return [names]
  values.flat_map(value => {
    var more = copy names
    more[first] = value
    assignments(declared[1..], values, more)
  })
}

// Fills in one leftover at a time, trying each number from 0 up. Returns the terms.
pub fn filled_terms(answer: Answer) -> List<Term> {
  var terms = answer.bindings.values(), numbers = List<Term>()
  while terms.flat_map(leaves).any(leaf => leaf is :leftover(_)) {
    var number = 0
    while terms.flat_map(leaves).has(:number(number))
        or breaks_inequality(answer, numbers + [Term.number(number)]) {
      number += 1
    }

    numbers.push(:number(number))
    terms = terms.map(term => with_first_leftovers(term, numbers))
  }

  terms
}

fn breaks_inequality(answer: Answer, values: [Term]) -> Bool {
  answer.inequalities.any(inequality => inequality.differences.all(each => {
    with_first_leftovers(:leftover(each.leftover), values)
      == with_first_leftovers(each.term, values)
  }))
}

fn with_first_leftovers(term: Term, values: [Term]) -> Term {
  with_leaves(term, leaf => if leaf is :leftover(at) and at < values.size {
    values[at]
  } else {
    leaf
  })
}

pub fn unify(edit state: State, left: Term, right: Term) -> Bool {
  (a, b) = (substituted(left, state.solved), substituted(right, state.solved))
  if a == b { return true }

  match (a, b) {
    (:unknown(name), term) | (term, :unknown(name)) => {
      if leaves(term).has(:unknown(name)) { return false }

      binding = Map<Text, Term>.of_pairs([(name, term)])
      for key in state.solved.keys() { state.solved[key] = substituted(state.solved[key], binding) }
      state.solved[name] = term
      true
    }
    (:pair(a_head, a_tail), :pair(b_head, b_tail)) => {
      unify(edit state, a_head.value, b_head.value)
        and unify(edit state, a_tail.value, b_tail.value)
    }
    (:node(a_label, a_children), :node(b_label, b_children)) => {
      if a_label != b_label or a_children.size != b_children.size { return false }
      for at, child in a_children {
        if not unify(edit state, child, b_children[at]) { return false }
      }

      true
    }
    else => false
  }
}

pub fn substituted(term: Term, values: Map<Text, Term>) -> Term {
  with_leaves(term, leaf => if leaf is :unknown(name) and values.get(name) is some(value) {
    value
  } else {
    leaf
  })
}

pub fn with_leaves(term: Term, change: fn(Term) -> Term) -> Term {
  match term {
    :pair(head, tail) => {
      :pair(Frozen.of(with_leaves(head.value, change)), Frozen.of(with_leaves(tail.value, change)))
    }
    :node(label, children) =>
      :node(label, Frozen.of(children.map(child => with_leaves(child, change))))
    else => change(term)
  }
}

// Returns the leaves from left to right.
pub fn leaves(term: Term) -> List<Term> {
  match term {
    :pair(head, tail) => leaves(head.value) + leaves(tail.value)
    :node(_, children) => children.flat_map(child => leaves(child))
    else => [term]
  }
}
