import relations { Goal, Term, list, pair }

import ./goals { compile }
import ./store { Apart }

const x = Term.unknown("x")
const y = Term.unknown("y")
const a = Term.unknown("a")
const b = Term.unknown("b")
const c = Term.unknown("c")
const one = Term.number(1)
const two = Term.number(2)

// Applies the goals' equalities and inequalities, and returns the store and the goals' calls.
fn applied(goals: [Goal]) -> (Store, List<Frozen<Call>>) {
  query = compile(["x", "y", "a", "b", "c"], :all_of(goals), relation_number: 0)
  var store = Store.new()
  frame = store.add_frame(query.slot_count)
  for each in query.body.constraints {
    (left, right) = (each.left.in_frame(frame), each.right.in_frame(frame))
    expect if each.must_equal {
      store.make_equal(left, right)
    } else {
      store.keep_apart(Apart { left, right })
    }
  }

  (store, query.calls)
}

fn Memory.recall_after(edit self, goals: [Goal], name: Str, arguments: [Term]) -> Recalled {
  (store, calls) = applied(goals + [Goal.call(name, arguments)])
  @recall(store.bindings, calls[0].value, 0)
}

test "calls share a memo if they differ only in their unknowns' names and inequalities" {
  var memory = Memory.new(is_needed: true)
  first = memory.recall_after([], "r", [pair(x, one), y])
  second = memory.recall_after([:equal(a, pair(b, one)), :differ(b, x)], "r", [a, x])
  expect first.is_new and not second.is_new and second.memo == first.memo
  expect first.unknowns == [0, 1] and second.unknowns == [3, 0]

  expect memory.recall_after([], "s", [pair(x, one), y]).is_new
  expect memory.recall_after([], "r", [pair(x, one), x]).is_new
  expect memory.recall_after([], "r", [pair(x, two), y]).is_new
}

// Whether the second goals give a new answer for x and y, after the first have given theirs.
fn is_new(first: [Goal], second: [Goal]) -> Bool {
  var memory = Memory.new(is_needed: true)
  memo = memory.recall_after([], "r", [x, y]).memo
  expect memory.add_answer(memo, applied(first).0)
  was_added = memory.add_answer(memo, applied(second).0)
  expect memory.answer_count(memo) == if was_added { 2 } else { 1 }
  was_added
}

test "an answer is the same whatever its leftovers are called" {
  expect not is_new([:equal(x, list([a, b]))], [:equal(x, list([c, a]))])
  expect not is_new([:equal(x, y)], [:equal(x, a), :equal(a, y)])
}

test "an answer is the same however its inequalities are written" {
  expect not is_new([], [:differ(x, a), :differ(x, list([x])), :differ(pair(x, one), pair(y, two))])
  expect not is_new([:differ(x, one), :differ(x, two)], [:differ(two, x), :differ(one, x)])
  expect not is_new([:differ(x, one)], [:differ(pair(x, y), pair(one, two)), :differ(x, one)])
  expect not is_new([:differ(pair(x, y), pair(one, one))], [:differ(pair(y, x), pair(x, one))])

  // The oldest of the unknowns is the first leftover in one, and the last in the other.
  expect not is_new(
    [:equal(x, list([a, b, c])), :differ(list([a, b, y]), list([b, c, list([c])]))],
    [:equal(x, list([c, b, a])), :differ(list([y, a, b]), list([list([b]), c, c]))],
  )
}

test "a special case of an answer is another answer" {
  expect is_new([], [:equal(x, one)])
  expect is_new([], [:equal(x, y)])
  expect is_new([], [:differ(x, y)])
  expect is_new([:differ(x, one)], [:differ(y, one)])
  expect is_new([:differ(x, one), :differ(y, one)], [:differ(pair(x, y), pair(one, one))])
}
