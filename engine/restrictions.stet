// Finds the inequalities that an answer has to show.
//
// Those that follow from another are left out in two passes, for speed. `without_redundant` is
// right by itself, but needs a Restriction for each, and making one takes as long as its terms. So
// `sifted` first drops the plain cases, and reads a term that many of them share only once.

import ./bindings { Bindings, Equation }
import ./meter { Cost, charged_equations }
import ./patterns { CompoundId, Symbol, Unknown, Value }
import ./sifting { sifted }
import ./stack { Stack }
import ./store { Apart, Store }

// An inequality that restricts the leftovers. Adding its equations to the answer's bindings gives
// `violating`, which is the most general way to break it.
pub data Restriction { equations: List<Equation>, violating: Bindings }

// Returns the inequalities that restrict the numbered unknowns and follow from no other. They
// involve no other unknowns. Its time is in proportion to what it charges.
pub fn restrictions_on<E>(
  store: Store,
  numbers: Map<Unknown, Size>,
  charge: fn(Cost) fails E,
) -> List<Restriction> fails E {
  var filed = List<Apart>()
  for unknown, _ in numbers {
    charge(:filed_under(store, unknown))
    filed.append(store.filed_under(unknown))
  }

  if filed.is_empty() { return [] }

  // Sifting reads their terms once for them all. Each that's left is then read by itself.
  charge(:sides(store.bindings, filed))
  var restrictions = List<Restriction>()
  for apart in sifted(store.bindings, filed, numbers, charge) {
    charge(:sides(store.bindings, [apart]))
    if restriction(store.bindings, apart) is some(each) { restrictions.push(each) }
  }

  // One with a single equation only follows from the same again, and sifting has dropped those.
  if restrictions.size < 2 or restrictions.all(each => each.equations.size == 1) {
    return restrictions
  }

  without_redundant(restrictions, charge)
}

// Returns none if the inequality's sides can no longer be equal.
fn restriction(bindings: Bindings, apart: Apart) -> Restriction? {
  var violating = copy bindings
  equations = try violating.unify(apart.left, apart.right)
  if equations.is_empty() { panic("a store holds no violated inequality") }
  Restriction { equations, violating }
}

// Leaves out each inequality that follows from another. Of equivalent ones, it keeps the first.
fn without_redundant<E>(restrictions: [Restriction], charge: fn(Cost) fails E) -> List<Restriction>
    fails E {
  // One only follows from those with fewer equations, or from equivalent ones, which have as many.
  // So in this order, one that's left out is never spelled out in the index.
  var order = List.filled_by(restrictions.size, at => at)
  order.sort_by_int(at => restrictions[at].equations.size)

  var index = Index {}, kept = List<Size>()
  for at in order {
    each = restrictions[at]
    if not index.has_more_general(each, restrictions, charge) {
      index.add(each.marks(), at)
      kept.push(at)
    }
  }

  kept.sorted().map(at => restrictions[at])
}

// Whether every way of breaking this restriction breaks the other too.
fn Restriction.follows_from<E>(self, other: Restriction, charge: fn(Cost) fails E) -> Bool fails E {
  other.equations.all(
    equation => charged_equations(@violating, :unknown(equation.unknown), equation.value, charge)
      is some([])
  )
}

type Mark =
  | symbol(Symbol, Size)  // It has this many parts, which come next.
  | unknown(Unknown)
  | repeat  // A value that came earlier. Spelling those out again could take exponential time.

// Spells out each equation's unknown, and then the term that's forbidden for it.
fn Restriction.marks(self) -> List<Mark> {
  var marks = List<Mark>(), seen = Set<CompoundId>()
  for equation in @equations {
    marks.push(:unknown(equation.unknown))
    var pending: List<Value> = [equation.value]
    while pending.pop() is some(value) {
      match @violating.resolve(value) {
        :unknown(unknown) => marks.push(:unknown(unknown))
        :compound(shape, frame) => if shape.parts.is_empty() or seen.add(shape.id_in(frame)) {
          marks.push(:symbol(shape.symbol, shape.parts.size))
          for part in reverse shape.parts { pending.push(part.in_frame(frame)) }
        } else {
          marks.push(:repeat)
        }
      }
    }
  }

  marks
}

// A tree in which each restriction's marks are a path from node 0. It saves comparing every two.
type Index { nodes: List<Node> = [Node {}], edges: Map<(Size, Mark), Size> = Map() }

type Node {
  ends: List<Size> = [],         // The restrictions whose paths end here.
  unknowns: List<Unknown> = [],  // Those that have an edge from here.
}

fn Index.add(edit self, marks: [Mark], restriction: Size) {
  var at: Size = 0
  for mark in marks {
    next = @edges.get_or_insert((at, mark), @nodes.size)
    if next == @nodes.size {
      @nodes.push(Node {})
      if mark is :unknown(unknown) { @nodes[at].unknowns.push(unknown) }
    }

    at = next
  }

  @nodes[at].ends.push(restriction)
}

// Whether the restriction follows from one in the index. If it does, it binds all of that one's
// unknowns, to terms that fit that one's marks, so only such paths are tried.
fn Index.has_more_general<E>(
  self,
  restriction: Restriction,
  all: [Restriction],
  charge: fn(Cost) fails E,
) -> Bool fails E {
  bound = Set.of(restriction.equations.map(equation => equation.unknown))

  // Each is a node, and the values that the next marks have to fit.
  var pending: List<(Size, Stack<Value>)> = [(0, Stack.new())]
  while pending.pop() is some((at, values)) {
    node = @nodes[at]
    charge(:parts(1 + min(node.unknowns.size, bound.size)))

    var rest = values, ways = List<(Mark, Stack<Value>)>()
    if rest.pop() is some(value) {
      resolved = restriction.violating.resolve(value)
      if resolved is :compound(shape, _) { charge(:parts(shape.parts.size)) }
      ways.push(first_mark(resolved, rest))

      // Either of these may stand for any value.
      ways.push((:repeat, rest))
      for unknown in node.unknowns_among(bound) { ways.push((:unknown(unknown), rest)) }
    } else {
      if node.ends.any(other => restriction.follows_from(all[other], charge)) { return true }

      for unknown in node.unknowns_among(bound) {
        var forbidden = Stack<Value>.new()
        forbidden.push(:unknown(unknown))
        ways.push((:unknown(unknown), forbidden))
      }
    }

    for (mark, left) in take ways {
      if @edges.get((at, mark)) is some(next) { pending.push((next, left)) }
    }
  }

  false
}

// Returns a resolved value's own mark, and the values that come after that.
fn first_mark(value: Value, take later: Stack<Value>) -> (Mark, Stack<Value>) {
  match value {
    :unknown(unknown) => (:unknown(unknown), later)
    :compound(shape, frame) => {
      var values = later
      for part in reverse shape.parts { values.push(part.in_frame(frame)) }
      (:symbol(shape.symbol, shape.parts.size), values)
    }
  }
}

// It may return others of the set too. Either can be large, so it only goes through the smaller.
fn Node.unknowns_among(self, set: Set<Unknown>) -> List<Unknown> {
  if @unknowns.size <= set.size {
    @unknowns.filter(unknown => set.has(unknown))
  } else {
    set.keys()
  }
}
