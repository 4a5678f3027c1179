# relations
A relational search for Stet programs. Define once what it means for two lists to join into a third, and then ask for any of the three. Rules are values, answers come one at a time under a budget of steps, and a branch that runs forever doesn't keep the others from answering.

Add it to a project with `stet add DIR local/relations`, where DIR is this folder.

```stet
import local/relations { Goal, Rules, Term, list, pair }

fn main() {
  (x, y, z) = (Term.unknown("x"), Term.unknown("y"), Term.unknown("z"))
  (head, tail, rest) = (Term.unknown("head"), Term.unknown("tail"), Term.unknown("rest"))

  var rules = Rules.new()
  rules.define("join", ["x", "y", "z"], :any_of([
    :all_of([:equal(x, :empty), :equal(y, z)]),
    :fresh(["head", "tail", "rest"], :all_of([
      :equal(x, pair(head, tail)),
      :equal(z, pair(head, rest)),
      :call("join", [tail, y, rest]),
    ])),
  ]))

  // Which two different lists join into [1, z]?
  goal = Goal.all_of([:call("join", [x, y, list([:number(1), z])]), :differ(x, y)])
  var search = rules.ask(["x", "y", "z"], goal)
  loop {
    match search.next(budget: 1000) {
      :answer(answer) => Console.print("{answer}")
      :finished => break
      :out_of_steps => return Console.print("gave up, though there may be more")
    }
  }
}
```
```
x = [], y = [1, _0], z = _0
x = [1], y = [_0], z = _0 where _0 != 1
x = [1, _0], y = [], z = _0
```
demo/main.stet is a longer program.

## Terms and goals
A `Term` is `:atom("tea")`, `:number(3)`, `:unknown("x")`, `:empty`, `pair(head, tail)`, `list(items)`, `list(items, tail)` or `node("label", children)`. `term.items()` takes a list apart.

| A `Goal` | Holds when |
|-|-|
| `:equal(a, b)` | The terms are the same. |
| `:differ(a, b)` | They aren't the same, whatever is bound later. |
| `:all_of(goals)` | All of the goals hold. |
| `:any_of(goals)` | One of them holds. |
| `:fresh(names, goal)` | The goal holds for some values of these new unknowns. |
| `:call(name, arguments)` | The named relation holds of the arguments. |

## Asking
| Call | What it does |
|-|-|
| `rules.define(name, parameters, goal)` | Adds a relation. It may call itself, and relations that are defined later. |
| `rules.define_remembered(name, parameters, goal)` | Adds a [remembered](#remembered-relations) relation, in the same way. |
| `rules.ask(unknowns, goal)` | Returns a `Search`, which hasn't taken any steps yet. |
| `search.next(budget)` | Returns `:answer(answer)`, `:finished` or `:out_of_steps`. Call it again to carry on. |
| `search.collect(count, budget)` | Returns up to `count` `answers`, and its `stop`: `:enough`, `:finished` or `:out_of_steps`. |
| `search.steps_taken`, `search.open_branches()` | Say how far it has got. No branch is open just when it's finished. |

`define`, `define_remembered` and `ask` fail with a `Mistake` if a name is undeclared, undefined or used twice, if a call has the wrong number of arguments, or if a goal holds an answer's leftover.

An `Answer` has `bindings`, a Map from each unknown that you asked for to its term. What's still unknown is `:leftover(0)`, `:leftover(1)` and so on, in order of first appearance. Each of its `inequalities` lists `differences`, of which at least one must hold, and prints as `_0 != 1` or `(_0 != 1 or _1 != 2)`.

## Filling in an answer
`answer.filled_in()` returns another answer, with a whole number in place of each leftover. Its terms can go straight into a goal, or into your own code as test data. With the `rules` from the first example:

```stet
var search = rules.ask(["x", "y", "z"], :all_of([:call("join", [x, y, z]), :differ(y, :number(0))]))
for answer in search.collect(count: 3, budget: 1000).answers {
  Console.print("{answer}")
  Console.print("  {answer.filled_in()}")
}
```
```
x = [], y = _0, z = _0 where _0 != 0
  x = [], y = 1, z = 1
x = [_0], y = _1, z = [_0 | _1] where _1 != 0
  x = [0], y = 1, z = [0 | 1]
x = [_0, _1], y = _2, z = [_0, _1 | _2] where _2 != 0
  x = [0, 1], y = 2, z = [0, 1 | 2]
```

- **`_0` gets the lowest number from 0 up that will do,** then `_1`, and so on. A number won't do if it's already in the bindings, or another leftover has it. So `x = [0, _0, 2, _1, _0]` becomes `x = [0, 1, 2, 3, 1]`.
- **Nor will one that breaks an inequality,** since the example wouldn't be true of your rules. So `x = _0, y = _1 where _0 != 0` becomes `x = 1, y = 0`, and has no inequalities left to show.
- An answer with no leftovers comes back as it is, so filling in twice changes nothing.
- It needs only the answer, leaves that as it was and takes none of a search's steps. Its time grows with the answer's printed size: 100,000 leftovers take about 20 ms, which is a few times as long as printing them.

## Remembered relations
An ordinary relation that goes round a cycle repeats its answers forever. Define it as remembered, and the search can finish, even if the relation calls itself before anything else.

```stet
import local/relations { Goal, Rules, Term }

fn main() {
  (x, y, z) = (Term.unknown("x"), Term.unknown("y"), Term.unknown("z"))
  edges = [("a", "b"), ("b", "c"), ("c", "a"), ("c", "d")]

  var rules = Rules.new()
  rules.define("edge", ["x", "y"], :any_of(edges.map(((from, to)) => {
    Goal.all_of([:equal(x, :atom(from)), :equal(y, :atom(to))])
  })))
  rules.define_remembered("path", ["x", "y"], :any_of([
    :call("edge", [x, y]),
    :fresh(["z"], :all_of([:call("path", [x, z]), :call("edge", [z, y])])),
  ]))

  var search = rules.ask(["y"], :call("path", [:atom("a"), y]))
  batch = search.collect(count: 100, budget: 1000)
  for answer in batch.answers { Console.print("{answer}") }
  Console.print("{batch.stop}")
}
```
```
y = b
y = c
y = a
y = d
finished
```

It holds of just the same values as an ordinary one, and the two kinds may call each other.
- **Each call is worked out once in a search.** Two calls are the same if their arguments differ only in the names of their unknowns. Every caller gets all of the answers, as they're found. A new search remembers nothing, and a copy carries on by itself.
- **A call gives each different answer once.** Two answers are the same if they differ only in the names of their unknowns, and their inequalities allow the same values. A special case of another answer is a different one. A query can still repeat an answer, as when it has two callers or doesn't show all of a call's unknowns.
- **Callers stay apart.** An answer keeps its inequalities, and its leftovers are new for each use. A caller's own inequalities only restrict what that caller gets.

**A search finishes** if it reaches finitely many different remembered calls, each with finitely many different answers, and no branch runs forever through ordinary relations. So it still won't finish if:
- A call has endlessly many answers, such as all lists, or all the routes round a cycle. Each is still delivered.
- The calls keep changing, as when `r(x)` calls `r(s(x))`, or passes on a list of where it has been.
- An ordinary relation recurses forever, even if it calls a remembered one on the way. Remember a relation in each cycle of calls.
- Only the caller's inequalities or later goals would have stopped the work. The work doesn't see those, so remembering a relation can make such a search endless.

**What it costs**
- Making a small call is a step, and so is handing one small answer to one caller. A caller that's waiting takes no steps, and isn't an open branch. Several calls in a row still try every combination of their answers.
- **A call or an answer of more than 64 parts takes a step for each 32,** rounded up to a power of two. An answer takes those once to be remembered, and again for each caller. They come out of that branch's own share, before the work is done, so the budget limits the time and memory that remembering takes.
- A call's parts are its arguments and everything inside them, and an answer's are the same for the call's unknowns. So a list of n numbers has 2 × n + 1. A shared part counts once, and nothing counts inside a *known* part, which has no unknowns and came from a remembered call or answer.
- In remembering an answer, its inequalities' parts count a few times over, even if they're known. A part that several of them share counts for each one that the answer keeps, so 2,000 inequalities on one list of 2,000 items take about 260,000 steps.
- Every call, answer and caller is kept until the search is dropped.
- A call's work goes on even if no caller needs more answers.

**Walking down a list of n items with no unknowns** takes steps and time in proportion to n if:
- The list came from a remembered call or answer, as it has in a remembered relation that calls itself on the tail. It's then read once.
- Or the walk only passes the items to remembered relations, and not the rest of the list.

Otherwise each remembered call that's given the list, or the rest of it, costs that length again. So `join(a, s, long)` followed by a remembered `starts(s)` takes n², and so do n calls that are each given a long list that's written in a rule. To avoid that, get the list from a remembered relation first, even one that only says `x = y`. A remembered walk down a list of unknowns always takes n².

## Steps and fairness
A step enters one relation, tries one alternative or hands one remembered answer to one caller, or else pays toward a [large](#remembered-relations) call or answer. Every other step goes to the branch at the front of a line, which then goes to the back. The steps between are divided equally among the alternatives of each choice, so that one which keeps splitting can't crowd out the rest.

**The alternatives of one choice are treated alike,** wherever they're written and wherever the choice is. They're tried in order, and then take turns. In a choice of n with nothing running beside it, each alternative gets about one step in 2 × n, whatever the others do. So a computation that takes m steps alone, such as joining two known lists, ends within about 2 × n × m. One that leaves branches of its own running can take far longer, as the next limit says.

**Choices inside one another divide the work at each level,** so the promise above doesn't cover an alternative with endless choices inside it. Inside three choices of 10 alternatives that all run forever, a branch can count on only one step in 2,000. A choice that comes after another in a conjunction is inside it too, while the earlier one has other alternatives running. The line still reaches a deep branch, but if anything else keeps splitting, each further level can multiply the wait, and so can a long computation down there. For example, an answer 20 levels down, with an endless branch left at each, takes about 2,000 steps alone, and over 5,000,000 beside one alternative that splits forever. To keep the wait short:
- Put all of the alternatives in one `:any_of`. Don't fold them into pairs, or pass "the rest" on to another relation.
- Give each alternative an equality that makes it fail at once where it doesn't apply, since one that has ended takes no share.
- Bound the recursion, for example by a list that gets shorter at each level, and ask again with a longer one.

**A table with goals after it** opens its matching rows one in each round, and they take turns too. If those goals take m steps for each row, the first answer comes after about m² / 2 steps, and then one about every m. If they run forever, row n is reached after about n² steps. So bind what you can before the table, to make fewer rows match. A remembered call's answers are opened in the same way.

**A remembered call's work** is done out of the shares of all the callers that are waiting for it, whoever made the call first. So an alternative that takes m steps alone, with the calls that it needs, still ends within about 2 × n × m. What a caller does with an answer is done out of its own share.
- A call that has ended takes no share, and changes nobody else's.
- A call that still has work is like an alternative that's running, so what its caller goes on to do is inside that choice. A loop that keeps calling the same few endless calls only loses that share once for each.
- The choices inside a call divide its turns as any others do, under any number of calls that each wait for just one other. Under more than 15 that each wait for several, the turns still go to work that the caller needs, but are only divided evenly in the long run.

In a conjunction, equalities and inequalities are applied first, and then calls and choices run from left to right. So an endless call does hold up the goals after it in the same branch. Put the call that narrows the search most first.

## Time and memory
A step takes a microsecond or two on small terms, and one that pays for something large takes 10 to 50. Memory can grow with each step, so the budget limits that too. With ordinary relations, walking down a list or building one takes time in proportion to its length, whether the rule uses equalities or helper relations. So does keeping a list different from another, or showing an answer's inequalities. Those that an answer leaves out cost little, however many of them share one long term.

The budget counts steps, and doesn't limit these:
- A step may have to look through a long term that the search built, to see that an unknown isn't bound to a term that contains it. That's usually done once for each term, but unusual rules can repeat it at every step. One example is a rule that adds eight or more items to its result at a time, with a long list of unknowns among them.
- Binding an unknown rechecks the inequalities on it, so trying each row of a large table against very many of those is slow. So is running a lookup backward, if it says that the key differs from each one that it passes: listing n entries takes n², which is about 18 s for 16,000.
- An inequality may take as long as its terms before it's left out of an answer, if it compares two long terms that have become equal, or follows from another in a less plain way than `(x != 1 or y != 2)` does from `x != 1`.
- Terms share their parts, so a search can quickly return one that's far too large to print, fill in, compare or put in another goal.

Stet's own `==` runs out of stack on nodes that are nested about a million deep. Searching with those and printing them both work.

## What's proved
These hold whenever one of the package's functions returns. That it does return, without a panic, is only tested. So is turning your goals into the form that a search runs, which is where the proofs start.

A *branch* is one way through the choices so far, with its own bindings and inequalities. It's *open* while it has something to do, and is a *solution* once it has met all of its goals.

**Answers**
- No unknown is ever bound to a term that contains it, directly or through other unknowns.
- A branch's bindings never violate one of its inequalities, whether they were made before it or after.
- An equality or an inequality rules out just the values that break it, and ends a branch only if none are left.
- An answer's terms are just what its branch bound your unknowns to, with a different leftover for each unknown that's unbound. The leftovers in those terms are numbered in order of first appearance.

These stop at an answer's `bindings`. Its list of `inequalities` is only tested.

**Filling in**
- A filled-in answer has the same names in the same order, and no leftovers or inequalities. Its terms are the original's, with one number for each leftover, wherever that appears.
- Different leftovers get different numbers. None is negative or already in the bindings, and together they meet each inequality that the answer lists.
- No leftover could have had a lower number, given those before it.
- An answer with no leftovers keeps its terms.

These take the original answer as given. That a filled-in answer is true of your rules is only tested.

**Steps**
- `next` and `collect` never take more steps than their budget. They say `:out_of_steps` only when it's all spent, and `:finished` only when no branch is open.
- A search starts with one branch, which has the whole query to do. At an ordinary call, a step puts the relation's body in its place, and at a choice it tries the next alternative. Either way it keeps the goals after that. Each call gets new unknowns.
- A step that pays changes nothing else, and an ordinary call or a choice is never paid for. A large solution of a remembered call stays open as a branch, which hands it on unchanged.
- A choice loses no alternative. The one that's tried fails, is a solution or goes on as an open branch, and all of the later ones are kept, with the bindings as they were.
- `next` and `collect` hand over an answer for each solution of the query that their steps come to, in order, and no others.

These are about each step. That the steps add up to all of a query's answers is only tested.

**Remembered relations**
- A caller tries its call's answers in order from the first, each once and with new unknowns, and keeps its own bindings, inequalities and later goals.
- A caller only waits once it has had every answer so far, and a new answer wakes all that wait for it. So when a search is finished, no waiting caller is owed an answer.
- A call's work is begun only if the call is found to be new, and starts with none of its caller's inequalities. Its solutions go to that call, and not to the query.
- An answer that has been remembered is never lost or changed.

These are about who gets which answers, and not about what the answers say. It's only tested that a call is worked out for its caller's arguments, that an answer's terms and inequalities reach the caller's unknowns intact, and that repeated calls and answers are told from new ones. So the proofs don't show that an answer which came through a remembered relation meets that relation's equalities and inequalities.

**Fairness**
- A branch that's open after n steps gets its turn within 3 × (n + 1) more, whatever the others do. Until then, their steps leave it as it was.
- More exactly, it waits at most two steps for each place in [the line](#steps-and-fairness), which has at most 1.5 × (n + 1) places after n steps.
- Each open branch has a place in the line. One that's partway through a choice may have spare places too, but fewer than the most branches that have been open at once. It also has at most one for each step that it has spent on that choice after its first, though counting those is only tested.

That bounds the wait for one turn, and not for an answer, since each wait can be a few times as long as the last. That a long computation or a remembered call's work keeps its share of the steps is only tested.

## What's checked at run time
A search panics if the engine breaks one of these, and the proofs rely on that: a binding mentions only unknowns that have been made, an inequality waits only for such an unknown, a call's arguments are older than the relation's own unknowns, a term has as many children as its kind needs, a query's unknowns have different names, each call is to a defined relation, a caller only takes an answer that's there, no more callers wake than were waiting, a caller that wakes still has its share, and each turn goes to an open branch that has something to do.

Filling in panics in the same way if it runs out of numbers to try or loses a part of a term. It also panics on an inequality that nothing can meet, such as `_0 != _0`, which only an answer that you built yourself can have.

## What's only tested
- That goals are compiled correctly, and so that answers are true of your rules as you wrote them and none is missed. Random rules are compared with a plain solver: without recursion, with up to four levels of it, and with no limit on it, where the answers that take up to three levels are compared.
- That an answer lists just the inequalities that restrict its leftovers, and that those mention no other leftovers.
- That remembering changes no values, gives no answer twice and lets a cycle finish. Random rules are compared with the same rules left ordinary, and random cycles over a few atoms with a plain solver that adds facts until no more follow.
- That a long computation keeps its share beside endless remembered calls and callers. Random chains and cycles of remembered calls are tried with a deep first caller, and after calls that have ended.
- That paying for a large call or answer ends, after as many steps as is said above, and that the time for remembering is in proportion to the budget. About 25 kinds of large call, answer and inequality are timed at two budgets. Memory is only measured by hand.
- That a program which imports the package can be released, and can prove the package's claims. slow/release_caller.sh tries that, and takes too long to run with the other tests.
- That a filled-in answer is true of your rules, and that filling in a search's answer doesn't panic. The answers to random rules are filled in, put to the plain solver and compared with a plain way of filling in. Answers with 100,000 leftovers, levels or inequalities are timed.
- That each step ends, and doesn't panic.
- That the alternatives of a choice get equal shares, and that an alternative's place does little to its wait. Random choices are tried in a query, in a relation, after other goals and deep inside other choices.
- That pausing a search changes nothing, and that lists, tables and nesting of size 100,000 work.
- That time grows in proportion to size. About 140 ways of writing list rules, equalities and inequalities are timed at two sizes.
