// The remembered calls that one search has made, and the answers that it has found for each.

import ./bindings { Bindings }
import ./catalog { Catalog, code_of }
import ./codes { Code }
import ./goals { Block, Call, Constraint, Relation }
import ./meter { Cost, Meter, Unpaid, pays_for }
import ./patterns { Frame, Pattern, Unknown, Value }
import ./restrictions { Restriction, restrictions_on }
import ./store { Store }

pub type Memory {
  // Whether the search could reach a remembered relation. This is only here for speed: if it can't,
  // nothing has a price, so its steps needn't look for one.
  pub readonly is_needed: Bool,
  catalog: Catalog = Catalog.new(),
  memos: Map<(Text, List<Code>), Memo> = Map(),
}

// An answer is a relation with only equalities and inequalities. Its parameters are the call's
// unknowns, so handing it to a caller is like entering it, and makes its leftovers anew.
type Memo { unknown_count: Size, answers: Map<List<Code>, Relation> = Map() }

// A memo is one remembered call, whose work and answers are shared by all who make that call. Memos
// are numbered as they're begun, and none is ever removed.
pub type MemoId = Size

pub data Recalled {
  memo: MemoId,
  is_new: Bool,
  call: Call,               // Its slots are numbered in order of first appearance.
  unknowns: List<Unknown>,  // What each of those slots is to this caller.
}

// A memo's answers, in the order that they were found.
pub spec fn Memory.answers_of(self, memo: Int) -> [Relation] {
  if 0 <= memo < @memos.size { @memos.value_at(memo).answers.values() } else { [] }
}

pub spec fn Memory.has_same_answers(self, earlier: Memory) -> Bool {
  every memo: MemoId { identical(@answers_of(memo), earlier.answers_of(memo)) }
}

pub fn Memory.new(is_needed: Bool) -> Memory { Memory { is_needed } }

// Finds or adds the memo for a call that's written in `frame`. It only looks at the caller's
// bindings, since other callers needn't have the same inequalities.
pub fn Memory.recall(edit self, bindings: Bindings, call: Call, frame: Frame) -> Recalled {
  claim @has_same_answers(old self)
  claim if result.is_new { @answers_of(result.memo).size == 0 }

  var slots = Map<Unknown, Size>()
  arguments = read_call(
    edit @catalog,
    bindings,
    call,
    frame,
    unknown => slots.get_or_insert(unknown, slots.size),
  )

  memo_count = @memos.size
  key = (call.name, arguments.map(code_of))
  memo = @memos.position_or_insert(key, Memo { unknown_count: slots.size })
  Recalled {
    memo,
    is_new: memo == memo_count,
    call: Call { name: call.name, arguments },
    unknowns: slots.keys(),
  }
}

pub fn Memory.answer_count(self, memo: MemoId) -> Size {
  claim result == @answers_of(memo).size

  @memos.value_at(memo).answers.size
}

pub fn Memory.answer(self, memo: MemoId, at: Size) -> read Relation {
  claim at < @answers_of(memo).size and identical(result, @answers_of(memo)[at])

  @memos.value_at(memo).answers.value_at(at)
}

// Remembers what a solution says about the call's unknowns, which are the first of its store's.
// Returns false if the memo has that answer already.
pub fn Memory.add_answer(edit self, memo: MemoId, solution: Store) -> Bool {
  // No answer is lost or moved, so a caller only has to count those that it has had.
  spec earlier = (old self).answers_of(memo)
  claim @answers_of(memo).size == earlier.size + if result { 1 } else { 0 }
  claim identical(@answers_of(memo)[..earlier.size], earlier)
  claim every other: MemoId {
    other == memo or identical(@answers_of(other), (old self).answers_of(other))
  }

  (key, answer) = keyed_answer(edit @catalog, solution, @memos.value_at(memo).unknown_count)
  edit answers = @memos.value_at(memo).answers
  if answers.has(key) { return false }

  answers[key] = answer
  true
}

// The next three say whether this many steps pay for all that has to be read: to recall a call, to
// hand over an answer and to add one. Each takes time in proportion to the steps, at most.

pub fn pays_for_call(steps: Size, bindings: Bindings, call: Call, frame: Frame) -> Bool {
  pays_for(steps, (edit meter) => _ = read_call(edit meter, bindings, call, frame, _ => 0))
}

pub fn Memory.pays_for_answer(self, steps: Size, memo: MemoId, at: Size) -> Bool {
  constraints = @answer(memo, at).body.constraints
  pays_for(steps, (edit meter) => {
    meter.spend(constraints.size)
    sides = constraints.flat_map(each => [each.left.in_frame(0), each.right.in_frame(0)])
    meter.read(Bindings.new(), sides, :skip, _ => {})
  })
}

pub fn Memory.pays_for_solution(self, steps: Size, memo: MemoId, solution: Store) -> Bool {
  arity = @memos.value_at(memo).unknown_count
  pays_for(steps, (edit meter) => _ = read_solution(edit meter, solution, arity))
}

// Remembering something and finding its price both go through `read_call` or `read_solution`, so
// the price can't drift from the work. They only differ in who the reader is.
trait Reader {
  type Failure

  // It asks `slot_of` about the values' unbound unknowns, from left to right.
  read_terms(
    edit self,
    bindings: Bindings,
    values: [Value],
    slot_of: fn(Unknown) -> Size,
  ) -> List<Pattern> fails Self.Failure

  note_cost(edit self, cost: Cost) fails Self.Failure
}

// A catalog keeps the terms, which have been paid for by then.
Catalog is Reader {
  fn read_terms(
    edit self,
    bindings: Bindings,
    values: [Value],
    slot_of: fn(Unknown) -> Size,
  ) -> List<Pattern> {
    @read(bindings, values, slot_of)
  }

  fn note_cost(edit self, _cost: Cost) {}
}

// A meter only counts their parts, and returns no patterns.
Meter is Reader {
  fn read_terms(
    edit self,
    bindings: Bindings,
    values: [Value],
    slot_of: fn(Unknown) -> Size,
  ) -> List<Pattern> fails Unpaid {
    @read(bindings, values, :skip, unknown => _ = slot_of(unknown))
    []
  }

  fn note_cost(edit self, cost: Cost) fails Unpaid { @charge(cost) }
}

fn read_call<R: Reader>(
  edit reader: R,
  bindings: Bindings,
  call: Call,
  frame: Frame,
  slot_of: fn(Unknown) -> Size,
) -> List<Pattern> fails R.Failure {
  reader.note_cost(:parts(call.arguments.size))
  reader.read_terms(bindings, call.arguments.map(argument => argument.in_frame(frame)), slot_of)
}

// What a solution says about its call's unknowns. Its leftovers get the slots after theirs.
type Findings { terms: List<Pattern>, slots: Map<Unknown, Size>, restrictions: List<Restriction> }

fn read_solution<R: Reader>(edit reader: R, solution: Store, arity: Size) -> Findings
    fails R.Failure {
  reader.note_cost(:parts(arity))
  var slots = Map<Unknown, Size>()
  terms = reader.read_terms(
    solution.bindings,
    List.filled_by(arity, unknown => Value.unknown(unknown)),
    unknown => slots.get_or_insert(unknown, arity + slots.size),
  )

  restrictions = restrictions_on(solution, slots, cost => reader.note_cost(cost))
  Findings { terms, slots, restrictions }
}

// Returns the answer, and a key that's the same for two answers just when they are the same.
//
// There are endlessly many terms, so an inequality only follows from several if it follows from one
// of them. So once those are left out, two sets that allow the same values match one to one.
fn keyed_answer(edit catalog: Catalog, solution: Store, arity: Size) -> (List<Code>, Relation) {
  Findings { terms, slots, restrictions } = read_solution(edit catalog, solution, arity)
  var inequalities = restrictions.map(each => inequality(edit catalog, each, slots))
  inequalities.sort_by(each => (code_of(each.left), code_of(each.right)))

  var key = terms.map(code_of)
  for each in inequalities { key.extend([code_of(each.left), code_of(each.right)]) }

  equalities =
    List.filled_by(arity, at => Constraint { must_equal: true, left: :slot(at), right: terms[at] })
  body = Block { constraints: equalities + inequalities }
  (key, Relation { arity, slot_count: arity + slots.size, body, calls: [] })
}

// Writes a restriction in the one form that it shares with all that are equivalent to it. On the
// left are the slots that breaking it would bind or make equal, in order. On the right is what each
// would then be, where slots that would be equal are all written as the lowest of them.
fn inequality(
  edit catalog: Catalog,
  restriction: Restriction,
  slots: Map<Unknown, Size>,
) -> Constraint {
  var involved = restriction.equations.map(equation => equation.unknown)
  var lowest = Map<Unknown, Size>()  // For each group, by its oldest unknown.
  for unknown in involved {
    if restriction.violating.resolve(:unknown(unknown)) is :unknown(oldest) {
      edit slot = lowest.get_or_insert(oldest, slots[oldest])
      slot = min(slot, slots[unknown])
    }
  }

  involved.append(lowest.keys())
  involved.sort_by(unknown => slots[unknown])
  forbidden = catalog.read(
    restriction.violating,
    involved.map(unknown => Value.unknown(unknown)),
    unknown => lowest.get(unknown) else slots[unknown],
  )

  Constraint {
    must_equal: false,
    left: catalog.compound(:node(""), involved.map(unknown => Pattern.slot(slots[unknown]))),
    right: catalog.compound(:node(""), forbidden),
  }
}
