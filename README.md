# relations
This package lets a Stet program describe how some values are related, and then ask for any of them. For example, you define once what it means for two lists to join into a third. The same rule can then join two lists, find the missing one, or list every way to split one. That suits parsers, type checkers, puzzles and making test data.

Rules are ordinary values. Answers come one at a time under a budget of steps, and a branch of the search that runs forever doesn't keep the others from answering.

## Define a relation and ask it a question
Add the package to a project with `stet add DIR local/relations`, where DIR is this folder. Then put this in src/main.stet, and run it with `stet run`.

```stet
import local/relations { Goal, Rules, Term, list, pair }

fn main() {
  (x, y, z) = (Term.unknown("x"), Term.unknown("y"), Term.unknown("z"))
  (head, tail, rest) = (Term.unknown("head"), Term.unknown("tail"), Term.unknown("rest"))

  var rules = Rules.new()
  rules.define("join", ["x", "y", "z"], :any_of([
    :all_of([:equal(x, :empty), :equal(y, z)]),
    :fresh(["head", "tail", "rest"], :all_of([
      :equal(x, pair(head, tail)),
      :equal(z, pair(head, rest)),
      :call("join", [tail, y, rest]),
    ])),
  ]))

  // Which two different lists join into [1, z]?
  goal = Goal.all_of([:call("join", [x, y, list([:number(1), z])]), :differ(x, y)])
  var search = rules.ask(["x", "y", "z"], goal)
  loop {
    match search.next(budget: 1000) {
      :answer(answer) => Console.print("{answer}")
      :finished => break
      :out_of_steps => return Console.print("gave up, though there may be more")
    }
  }
}
```
```
x = [], y = [1, _0], z = _0
x = [1], y = [_0], z = _0 where _0 != 1
x = [1, _0], y = [], z = _0
```
The rule says that either `x` is empty and `y` is `z`, or `x` and `z` start with the same item and the rest of `x` joins `y` into the rest of `z`.

In an answer, `_0` is a *leftover*, which is an unknown that the search didn't have to bind. It can be any term that meets the inequalities after `where`. demo/main.stet is a longer program.

## Terms and goals
A `Term` is `:atom("tea")`, `:number(3)`, `:unknown("x")`, `:empty`, `pair(head, tail)`, `list(items)`, `list(items, tail)` or `node("label", children)`. `term.items()` takes a list apart.

| A `Goal` | Holds when |
|-|-|
| `:equal(a, b)` | The terms are the same. |
| `:differ(a, b)` | They aren't the same, whatever is bound later. |
| `:all_of(goals)` | All of the goals hold. |
| `:any_of(goals)` | One of them holds. |
| `:fresh(names, goal)` | The goal holds for some values of these new unknowns. |
| `:call(name, arguments)` | The named relation holds of the arguments. |

In a conjunction, equalities and inequalities are applied first, and then calls and choices run from left to right. An endless call holds up the goals after it, so put the call that narrows the search most first.

## Asking
| Call | What it does |
|-|-|
| `rules.define(name, parameters, goal)` | Adds a relation. It may call itself, and relations that are defined later. |
| `rules.define_remembered(name, parameters, goal)` | Adds a [remembered](#remembered-relations) relation, in the same way. |
| `rules.ask(unknowns, goal)` | Returns a `Search`, which hasn't taken any steps yet. |
| `search.next(budget)` | Returns `:answer(answer)`, `:finished` or `:out_of_steps`. Call it again to carry on. |
| `search.collect(count, budget)` | Returns up to `count` `answers`, and its `stop`: `:enough`, `:finished` or `:out_of_steps`. |
| `search.steps_taken`, `search.open_branches()` | Say how far it has got. No branch is open just when it's finished. |

`define`, `define_remembered` and `ask` fail with a `Mistake` if a name is undeclared, undefined or used twice, if a call has the wrong number of arguments, or if a goal holds an answer's leftover.

An `Answer` has `bindings`, a Map from each unknown that you asked for to its term. Its leftovers are `:leftover(0)`, `:leftover(1)` and so on, in order of first appearance. Each of its `inequalities` lists `differences`, of which at least one must hold, and prints as `_0 != 1` or `(_0 != 1 or _1 != 2)`.

A budget counts *steps*. A step enters one relation or tries one alternative, along with the equalities and inequalities that are written directly in it. So a step always ends, but takes longer on larger terms. Handing one remembered answer to one caller is a step too, and a large remembered call or answer takes several. The alternatives of a choice take turns, and get about equal shares of the steps.

[LIMITS.md](LIMITS.md) gives the exact costs and limits. Read it if a search is slow or doesn't finish.

## Filling in an answer
`answer.filled_in()` returns another answer, with a whole number in place of each leftover. Its terms can go straight into a goal, or into your own code as test data. This uses the `rules` from the first example.

```stet
var search = rules.ask(["x", "y", "z"], :all_of([:call("join", [x, y, z]), :differ(y, :number(0))]))
for answer in search.collect(count: 3, budget: 1000).answers {
  Console.print("{answer}")
  Console.print("  {answer.filled_in()}")
}
```
```
x = [], y = _0, z = _0 where _0 != 0
  x = [], y = 1, z = 1
x = [_0], y = _1, z = [_0 | _1] where _1 != 0
  x = [0], y = 1, z = [0 | 1]
x = [_0, _1], y = _2, z = [_0, _1 | _2] where _2 != 0
  x = [0, 1], y = 2, z = [0, 1 | 2]
```
`_0` gets the lowest number from 0 up that will do, then `_1` does, and so on. A number won't do if it's already in the bindings, if another leftover has it, or if it breaks an inequality. So `x = [0, _0, 2, _1, _0]` becomes `x = [0, 1, 2, 3, 1]`, and an answer with no leftovers comes back as it is. Filling in takes none of a search's steps, and leaves the original answer as it was.

## Remembered relations
An ordinary relation that goes round a cycle repeats its answers forever. Define it as remembered, and the search can finish, even if the relation calls itself before anything else.

```stet
import local/relations { Goal, Rules, Term }

fn main() {
  (x, y, z) = (Term.unknown("x"), Term.unknown("y"), Term.unknown("z"))
  edges = [("a", "b"), ("b", "c"), ("c", "a"), ("c", "d")]

  var rules = Rules.new()
  rules.define("edge", ["x", "y"], :any_of(edges.map(((from, to)) => {
    Goal.all_of([:equal(x, :atom(from)), :equal(y, :atom(to))])
  })))
  rules.define_remembered("path", ["x", "y"], :any_of([
    :call("edge", [x, y]),
    :fresh(["z"], :all_of([:call("path", [x, z]), :call("edge", [z, y])])),
  ]))

  var search = rules.ask(["y"], :call("path", [:atom("a"), y]))
  batch = search.collect(count: 100, budget: 1000)
  for answer in batch.answers { Console.print("{answer}") }
  Console.print("{batch.stop}")
}
```
```
y = b
y = c
y = a
y = d
finished
```
A remembered relation holds of the same values as an ordinary one, and the two kinds may call each other. A search works out each different call once, and gives each different answer once to each caller. A caller that's waiting for an answer takes no steps, and isn't an open branch. The search still won't finish if a call has endlessly many answers, or if the calls keep changing, and LIMITS.md lists [the other cases](LIMITS.md#when-a-search-finishes).

## What's proved
These hold whenever one of the package's functions returns. A *branch* is one way through the choices so far. It's *open* while it has something to do, and is a *solution* once it has met all of its goals.

- **Bindings.** No unknown is ever bound to a term that contains it, and a branch's bindings never violate one of its inequalities. An equality or an inequality rules out just the values that break it, and ends a branch only if none are left.
- **Answers.** An answer's terms are just what its branch bound your unknowns to, with a different leftover for each unbound unknown. Those are numbered in order of first appearance.
- **Budgets.** `next` and `collect` never take more steps than their budget. They say `:out_of_steps` only when it's all spent, and `:finished` only when no branch is open. They hand over an answer for each solution of the query that their steps come to, in order, and no others.
- **Steps.** A search starts with the whole query to do. A step replaces an ordinary call by the relation's body, with new unknowns, or tries a choice's next alternative. It loses none of the later goals or alternatives. A step that pays for something large changes nothing else, and an ordinary call or a choice is never paid for.
- **Remembering.** A call's work is begun only if the call is found to be new, and starts with none of its caller's inequalities. Its solutions go to that call, and not to the query. A remembered answer is never lost or changed. Each caller tries those answers once each, in order, and keeps its own bindings, inequalities and later goals. When a search is finished, no caller is still owed one.
- **Fairness.** A branch that's open after n steps gets its turn within 3 × (n + 1) more, and the others leave it as it was until then. That bounds the wait for one turn, and not for an answer.
- **Filling in.** A filled-in answer has the original's names and terms, with a different number for each leftover. None is negative or already in the bindings, and together they meet each inequality that the original lists. No leftover could have had a lower number, given those before it.

The proofs rely on [checks](LIMITS.md#whats-checked-at-run-time) that panic if the engine breaks one of its own rules, such as that each call is to a defined relation, and that a caller only takes an answer that's there. Filling in also panics on an inequality that nothing can meet, such as `_0 != _0`, which only an answer that you built yourself can have.

## What's only tested
- **Answers are true of your rules as you wrote them, and none is missed.** The proofs start after your goals have been compiled, and are about one step at a time. Random rules, with and without recursion, are compared with a plain solver, and so are their filled-in answers.
- **An answer lists just the inequalities that restrict its leftovers.** The proofs stop at its `bindings`.
- **Remembering changes no values, gives no answer twice and lets a cycle finish.** The proofs say who gets which answers. They don't show that a call is worked out for its caller's arguments, that an answer's terms and inequalities reach the caller intact, or that repeats are recognized. Random rules are compared with the same rules left ordinary, and random cycles with a plain solver.
- **Each alternative keeps its share of the steps,** wherever it's written and whatever remembered calls it needs.
- **Each step ends without a panic,** as does filling in a search's answer, and pausing or copying a search changes nothing.
- **Steps and time grow as LIMITS.md says.** Scripts time about 165 kinds of rule at two sizes, and run lists, tables and nesting of size 100,000. Memory is only measured by hand.
- **A program that imports the package can be released.** slow/release_caller.sh tries that with the first example, and takes too long to run with the other tests.
