// Answers, and how one is read from a branch that has met all its goals.

part proofs/answers

import ./bindings { Bindings }
import ./filling { filling_for, fills_every_leftover, fits, is_lowest }
import ./leaves { Filling, filled, has_leftovers, with_numbers }
import ./patterns { CompoundId, Frame, Shape, Symbol, Unknown, Value }
import ./readings { Reading, Tree }
import ./restrictions { Restriction, restrictions_on }
import ./store { Store }
import ./terms { Term, spelled }

// Stands for every way of filling in its leftovers that meets all its inequalities.
pub data Answer {
  bindings: Map<Text, Term>,  // Each of the query's unknowns, in the order that it listed them.
  inequalities: List<Inequality>,
}

// At least one of these leftovers must differ from the term beside it.
pub data Inequality { differences: List<Difference> }

pub data Difference { leftover: Size, term: Term }

// Returns one example of what the answer stands for, with a different number for each leftover.
// `_0` gets the lowest from 0 up that isn't in the bindings and breaks no inequality, then `_1`
// does, and so on.
pub fn Answer.filled_in(self) -> Answer {
  claim result.bindings.keys() == @bindings.keys() and result.inequalities.is_empty()
  claim any filling: Filling {
    fits(self, filling)
      and is_lowest(self, filling)
      and result.bindings.values() == @bindings.values().map(term => filled(term, filling))
  }

  claim not result.bindings.values().any(term => has_leftovers(term))
  claim if not @bindings.values().any(term => has_leftovers(term)) {
    result.bindings.values() == @bindings.values()
  }

  filling = filling_for(self)
  proof fills_every_leftover(self, filling)

  var bindings = Map<Text, Term>()
  for at, name in @bindings.keys() {
    invariant bindings.keys() == @bindings.keys()[..at]
    invariant bindings.values() == @bindings.values()[..at].map(term => filled(term, filling))

    bindings[name] = with_numbers(@bindings[name], filling)
  }

  prove bindings.values() == @bindings.values().map(term => filled(term, filling))
  Answer { bindings, inequalities: [] }
}

pub Answer is Shown {
  fn text(self) -> Text {
    if @bindings.is_empty() { return "yes" }

    bindings = @bindings.map((name, term) => "{spelled(name)} = {term}").join(", ")
    if @inequalities.is_empty() { return bindings }
    "{bindings} where {@inequalities.map(inequality => "{inequality}").join(", ")}"
  }
}

pub Inequality is Shown {
  fn text(self) -> Text {
    either = @differences.map(each => "_{each.leftover} != {each.term}").join(" or ")
    if @differences.size == 1 { either } else { "({either})" }
  }
}

// The numbers of a term's leftovers, from left to right.
spec fn leftovers(term: Term) -> [Int] {
  match term {
    :leftover(number) => [number]
    :pair(head, tail) => leftovers(head.value) + leftovers(tail.value)
    :node(_, children) => children.flat_map(child => leftovers(child))
    else => []
  }
}

spec fn leftovers_in(terms: [Term]) -> [Int] { terms.flat_map(term => leftovers(term)) }

// Whether each number but 0 comes after the one below it.
spec fn is_in_order(numbers: [Int]) -> Bool {
  every at, number in numbers { number == 0 or numbers[..at].has(number - 1) }
}

// The tree that a term stands for, if leftover n is `unknowns[n]`.
spec fn tree_of(term: Term, unknowns: [Unknown]) -> Tree {
  match term {
    :atom(name) => :node(:atom(name), [])
    :number(number) => :node(:number(number), [])
    :empty => :node(:empty, [])
    :pair(head, tail) =>
      :node(:pair, [tree_of(head.value, unknowns), tree_of(tail.value, unknowns)])
    :node(label, children) => :node(:node(label), children.map(child => tree_of(child, unknowns)))
    :leftover(number) if number < unknowns.size => :leaf(unknowns[number])
    else => :leaf(-1)  // No unknown has this number.
  }
}

// Whether the terms are what the reading gives for its first unknowns.
spec fn shows(terms: [Term], unknowns: [Unknown], reading: Reading) -> Bool {
  (every later in 0..unknowns.size {
    every at in 0..later { unknowns[at] != unknowns[later] }
  }) and every at, term in terms { tree_of(term, unknowns) == reading.of_unknown(at) }
}

// The names are those of the store's first unknowns.
pub fn read_answer(store: Store, names: [Text]) -> Answer {
  claim is_in_order(leftovers_in(result.bindings.values()))

  // Its terms are the store's, with a different leftover for each unbound unknown.
  claim result.bindings.keys() == names
  claim any unknowns: List<Unknown> {
    shows(result.bindings.values(), unknowns, store.bindings.reading)
  }

  var numbers = Map<Unknown, Size>()
  values = List.filled_by(names.size, unknown => Value.unknown(unknown))
  terms = read_terms(store.bindings, values, edit numbers)

  var bindings = Map<Text, Term>()
  for at, name in names {
    invariant bindings.values() == terms[..at] and bindings.keys() == names[..at]

    if bindings.has(name) { panic("a query's unknowns have different names") }
    bindings[name] = terms[at]
  }

  prove bindings.values() == terms
  prove shows(terms, numbers.keys(), store.bindings.reading)

  var inequalities = restrictions_on(store, numbers, charge: _ => {})
    .map(restriction => read_inequality(restriction, edit numbers))
  inequalities.sort_by(inequality => inequality.differences.map(each => each.leftover))
  Answer { bindings, inequalities }
}

fn read_inequality(restriction: Restriction, edit numbers: Map<Unknown, Size>) -> Inequality {
  values = restriction.equations.map(equation => equation.value)
  terms = read_terms(restriction.violating, values, edit numbers)

  var differences = List<Difference>()
  for at, equation in restriction.equations {
    differences.push(difference(numbers[equation.unknown], terms[at]))
  }

  differences.sort_by(each => each.leftover)
  Inequality { differences }
}

// Of two leftovers, the lower one goes on the left.
fn difference(leftover: Size, take term: Term) -> Difference {
  if term is :leftover(other) and other < leftover {
    return Difference { leftover: other, term: :leftover(leftover) }
  }

  Difference { leftover, term }
}

// `build` makes a term of the last few that were finished.
type Work = visit(Value) | build(Frozen<Shape>, Frame)

// Returns the terms that the values stand for, and numbers each unbound unknown that's new. What
// the bindings share is shared in the terms too.
fn read_terms(bindings: Bindings, values: [Value], edit numbers: Map<Unknown, Size>) -> List<Term> {
  // The claims are for the first call, which numbers the leftovers.
  spec is_first = (old numbers).size == 0
  spec wanted = values.map(value => bindings.reading.tree(value))
  claim if is_first {
    is_in_order(leftovers_in(result)) and trees_of(result, numbers.keys()) == wanted
  }

  var pending = List<Work>(), finished = List<Term>(), built = Map<CompoundId, (Value, Term)>()
  for at, value in reverse values {
    invariant leads_to(bindings.reading, pending, wanted[..at], wanted)

    proof visited_next(bindings.reading, pending, value, wanted[..at], wanted)
    pending.push(:visit(value))
  }

  while pending.pop() is some(work) {
    invariant if is_first { counts_up_to(leftovers_in(finished), numbers.size) }
    invariant if is_first {
      every unknown, number in numbers {
        number < numbers.size and numbers.keys()[number] == unknown
      }
    }

    invariant if is_first {
      every _, known in built { is_below(leftovers(known.1), numbers.size) }
    }

    // These hold however the unknowns that are still to come are numbered.
    invariant every unknowns: List<Unknown> {
      if is_first and numbers.keys().is_prefix_of(unknowns) {
        leads_to(bindings.reading, pending, trees_of(finished, unknowns), wanted)
      }
    }

    invariant every unknowns: List<Unknown> {
      if is_first and numbers.keys().is_prefix_of(unknowns) {
        every _, known in built { tree_of(known.1, unknowns) == bindings.reading.tree(known.0) }
      }
    }

    spec before = finished
    match take work {
      :visit(value) => {
        resolved = bindings.resolve(value)
        prove bindings.reading.tree(resolved) == bindings.reading.tree(value)
        match resolved {
          :unknown(unknown) => {
            count = numbers.size
            number = numbers.get_or_insert(unknown, count)
            proof one_more(finished, :leftover(number), count)
            proof one_more_tree(finished, :leftover(number))
            finished.push(:leftover(number))
          }
          :compound(shape, frame) => {
            if built.get(shape.id_in(frame)) is some((source, term)) and source == resolved {
              proof one_more(finished, term, numbers.size)
              proof one_more_tree(finished, term)
              finished.push(term)
            } else {
              push_work(edit pending, shape, frame, bindings.reading, proof_only(wanted))
            }
          }
        }
      }
      :build(shape, frame) => {
        term = term_of(shape.symbol, finished.split_off(finished.size - shape.parts.size))
        proof regrouped(before, finished.size, term, numbers.size)
        proof one_more_tree(finished, term)
        proof trees_split(before, finished.size)
        if shape.parts.size > 0 { built[shape.id_in(frame)] = (:compound(shape, frame), term) }
        finished.push(term)
      }
    }
  }

  finished
}

// Plans to visit the shape's parts from left to right, and then to build its term.
fn push_work(
  edit pending: List<Work>,
  shape: Frozen<Shape>,
  frame: Frame,
  reading: ProofOnly<Reading>,
  wanted: ProofOnly<List<Tree>>,
) {
  spec whole = reading.tree(:compound(shape, frame))
  claim every done: List<Tree> {
    if leads_to(reading, old pending, done + [whole], wanted) {
      leads_to(reading, pending, done, wanted)
    }
  }

  spec children = shape.parts.map(part => reading.of_pattern(part, frame))

  pending.push(:build(shape, frame))
  for at, part in reverse shape.parts {
    invariant every done: List<Tree> {
      if leads_to(reading, old pending, done + [whole], wanted) {
        leads_to(reading, pending, done + children[..at], wanted)
      }
    }

    value = part.in_frame(frame)

    pending.push(:visit(value))
  }
}

fn term_of(symbol: Symbol, take children: List<Term>) -> Term {
  require symbol is :node(_) or children.size == if symbol is :pair { 2 } else { 0 }
  claim leftovers(result) == leftovers_in(children)
  claim every unknowns: List<Unknown> {
    tree_of(result, unknowns) == :node(symbol, trees_of(children, unknowns))
  }

  match symbol {
    :atom(name) => :atom(name)
    :number(number) => :number(number)
    :empty => :empty
    :pair => :pair(Frozen.of(children[0]), Frozen.of(children[1]))
    :node(label) => :node(label, Frozen.of(children))
  }
}
