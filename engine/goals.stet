// The goals that callers build, and the compiled form that a search runs.

import ./memory { MemoId }
import ./patterns { Pattern, Scope }
import ./terms { Term }

pub type Goal =
  | equal(Term, Term)
  | differ(Term, Term)       // The terms must never become equal.
  | all_of(List<Goal>)       // This holds if the list is empty.
  | any_of(List<Goal>)       // This doesn't hold if the list is empty.
  | fresh(List<Text>, Goal)  // Declares new unknowns for the goal inside it.
  | call(Text, List<Term>)   // The named relation holds of these arguments.

// A compiled relation or query.
pub data Relation {
  arity: Size,
  slot_count: Size,
  body: Block,
  calls: List<Frozen<Call>>,
  is_remembered: Bool = false,
}

// A conjunction. Its constraints are all applied before any of its tasks, wherever they were
// written, since they always end and may save a recursion from running forever.
pub data Block { constraints: List<Constraint> = [], tasks: List<Task> = [] }

pub data Constraint { must_equal: Bool, left: Pattern, right: Pattern }

pub type Task =
  | call(Frozen<Call>)
  | choice(Frozen<List<Block>>, Size)  // The alternatives, and how many have been tried.
  | answers(Frozen<Caller>, Size)  // A remembered call becomes this. It has had this many.
  | solved  // The branch is a large solution of a remembered call, and hasn't been paid for yet.

pub data Call { name: Text, arguments: List<Pattern> }

// A caller takes a memo's answers one by one, and `call` passes its unknowns to each. Its branch is
// open while there are answers that it hasn't had, and is a waiter otherwise.
pub data Caller { memo: MemoId, call: Call }

type Work =
  | visit(read Goal)
  | forget([Text])
  | begin_alternative
  | end_choice(Size)  // The number of alternatives.

// No two relations of one search may have the same number, and nor may its query, or their terms
// would be confused. This doesn't recurse, so a goal that was built by folding a long list is fine.
pub fn compile(parameters: [Text], body: Goal, relation_number: Size) -> Relation {
  var scope = Scope.new(parameters, relation_number), calls = List<Frozen<Call>>()
  var pending: List<Work> = [:visit(body)], blocks: List<Block> = [Block {}]
  while pending.pop() is some(work) {
    match work {
      :visit(:equal(left, right)) => innermost(edit blocks).add(edit scope, true, left, right)
      :visit(:differ(left, right)) => innermost(edit blocks).add(edit scope, false, left, right)
      :visit(:all_of(goals)) => for goal in reverse goals { pending.push(:visit(goal)) }
      :visit(:any_of(goals)) => {
        pending.push(:end_choice(goals.size))
        for goal in reverse goals { pending.extend([:visit(goal), :begin_alternative]) }
      }
      :visit(:fresh(names, goal)) => {
        scope.declare(names)
        pending.extend([:forget(names), :visit(goal)])
      }
      :visit(:call(name, terms)) => {
        call = Frozen.of(Call { name, arguments: terms.map(term => scope.compile(term)) })
        calls.push(call)
        innermost(edit blocks).tasks.push(:call(call))
      }
      :forget(names) => scope.forget(names)
      :begin_alternative => blocks.push(Block {})
      :end_choice(count) => {
        alternatives = blocks.split_off(blocks.size - count)
        innermost(edit blocks).tasks.push(:choice(Frozen.of(alternatives), 0))
      }
    }
  }

  Relation { arity: parameters.size, slot_count: scope.slot_count, body: blocks.remove(0), calls }
}

fn innermost(edit blocks: List<Block>) -> edit Block { blocks[blocks.size - 1] }

fn Block.add(edit self, edit scope: Scope, must_equal: Bool, left: Term, right: Term) {
  @constraints.push(Constraint {
    must_equal,
    left: scope.compile(left),
    right: scope.compile(right),
  })
}
