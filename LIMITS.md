# Costs and limits
This page says exactly what a search costs, and where its promises stop. [README.md](README.md) introduces the package, and says what's proved and what's only tested.

## Steps and fairness
A step enters one relation, tries one alternative or hands one remembered answer to one caller, or else pays toward a [large](#what-remembering-costs) call or answer. Every other step goes to the branch at the front of a line, which then goes to the back. The steps between are divided equally among the alternatives of each choice, so that one which keeps splitting can't crowd out the rest.

An open branch waits at most two steps for each place in the line, which has at most 1.5 × (n + 1) places after n steps. So each wait can be a few times as long as the last. Each open branch has a place. One that's partway through a choice may have spare places too, but fewer than the most branches that have been open at once, and at most one for each step that it has spent on that choice after its first.

**The alternatives of one choice are treated alike,** wherever they're written and wherever the choice is. They're tried in order, and then take turns. In a choice of n with nothing running beside it, each alternative gets about one step in 2 × n, whatever the others do. So a computation that takes m steps alone, such as joining two known lists, ends within about 2 × n × m. One that leaves branches of its own running can take far longer, as the next limit says.

**Choices inside one another divide the work at each level,** so the promise above doesn't cover an alternative with endless choices inside it. Inside three choices of 10 alternatives that all run forever, a branch can count on only one step in 2,000. A choice that comes after another in a conjunction is inside it too, while the earlier one has other alternatives running. The line still reaches a deep branch, but if anything else keeps splitting, each further level can multiply the wait, and so can a long computation down there. For example, an answer 20 levels down, with an endless branch left at each, takes about 2,000 steps alone, and over 5,000,000 beside one alternative that splits forever. To keep the wait short:
- Put all of the alternatives in one `:any_of`. Don't fold them into pairs, or pass "the rest" on to another relation.
- Give each alternative an equality that makes it fail at once where it doesn't apply, since one that has ended takes no share.
- Bound the recursion, for example by a list that gets shorter at each level, and ask again with a longer one.

**A table with goals after it** opens its matching rows one in each round, and they take turns too. If those goals take m steps for each row, the first answer comes after about m² / 2 steps, and then one about every m. If they run forever, row n is reached after about n² steps. So bind what you can before the table, to make fewer rows match. A remembered call's answers are opened in the same way.

**A remembered call's work** is done out of the shares of all the callers that are waiting for it, whoever made the call first. So an alternative that takes m steps alone, with the calls that it needs, still ends within about 2 × n × m. What a caller does with an answer is done out of its own share.
- A call that has ended takes no share, and changes nobody else's.
- A call that still has work is like an alternative that's running, so what its caller goes on to do is inside that choice. A loop that keeps calling the same few endless calls only loses that share once for each.
- The choices inside a call divide its turns as any others do, under any number of calls that each wait for just one other. Under more than 15 that each wait for several, the turns still go to work that the caller needs, but are only divided evenly in the long run.

## Time and memory
A step takes a microsecond or two on small terms, and one that pays for something large takes 10 to 50. Memory can grow with each step, so the budget limits that too. With ordinary relations, walking down a list or building one takes time in proportion to its length, whether the rule uses equalities or helper relations. So does keeping a list different from another, or showing an answer's inequalities. Those that an answer leaves out cost little, however many of them share one long term.

The budget counts steps, and doesn't limit these:
- A step may have to look through a long term that the search built, to see that an unknown isn't bound to a term that contains it. That's usually done once for each term, but unusual rules can repeat it at every step. One example is a rule that adds eight or more items to its result at a time, with a long list of unknowns among them.
- Binding an unknown rechecks the inequalities on it, so trying each row of a large table against very many of those is slow. So is running a lookup backward, if it says that the key differs from each one that it passes: listing n entries takes n², which is about 18 s for 16,000.
- An inequality may take as long as its terms before it's left out of an answer, if it compares two long terms that have become equal, or follows from another in a less plain way than `(x != 1 or y != 2)` does from `x != 1`.
- Terms share their parts, so a search can quickly return one that's far too large to print, fill in, compare or put in another goal.

Stet's own `==` runs out of stack on nodes that are nested about a million deep. Searching with those and printing them both work.

Filling in an answer takes time in proportion to its printed size. 100,000 leftovers take about 20 ms, which is a few times as long as printing them.

## What counts as the same call or answer
- **Each call is worked out once in a search.** Two calls are the same if their arguments differ only in the names of their unknowns. Every caller gets all of the answers, as they're found. A new search remembers nothing, and a copy carries on by itself.
- **A call gives each different answer once.** Two answers are the same if they differ only in the names of their unknowns, and their inequalities allow the same values. A special case of another answer is a different one. A query can still repeat an answer, as when it has two callers or doesn't show all of a call's unknowns.
- **Callers stay apart.** An answer keeps its inequalities, and its leftovers are new for each use. A caller's own inequalities only restrict what that caller gets.

## When a search finishes
A search finishes if it reaches finitely many different remembered calls, each with finitely many different answers, and no branch runs forever through ordinary relations. So it still won't finish if:
- A call has endlessly many answers, such as all lists, or all the routes round a cycle. Each is still delivered.
- The calls keep changing, as when `r(x)` calls `r(s(x))`, or passes on a list of where it has been.
- An ordinary relation recurses forever, even if it calls a remembered one on the way. Remember a relation in each cycle of calls.
- Only the caller's inequalities or later goals would have stopped the work. The work doesn't see those, so remembering a relation can make such a search endless.

## What remembering costs
- Making a small call is a step, and so is handing one small answer to one caller. A caller that's waiting takes no steps, and isn't an open branch. Several calls in a row still try every combination of their answers.
- **A call or an answer of more than 64 parts takes a step for each 32,** rounded up to a power of two. An answer takes those once to be remembered, and again for each caller. They come out of that branch's own share, before the work is done, so the budget limits the time and memory that remembering takes.
- A call's parts are its arguments and everything inside them, and an answer's are the same for the call's unknowns. So a list of n numbers has 2 × n + 1. A shared part counts once, and nothing counts inside a *known* part, which has no unknowns and came from a remembered call or answer.
- In remembering an answer, its inequalities' parts count a few times over, even if they're known. A part that several of them share counts for each one that the answer keeps, so 2,000 inequalities on one list of 2,000 items take about 260,000 steps.
- Every call, answer and caller is kept until the search is dropped.
- A call's work goes on even if no caller needs more answers.

**Walking down a list of n items with no unknowns** takes steps and time in proportion to n if:
- The list came from a remembered call or answer, as it has in a remembered relation that calls itself on the tail. It's then read once.
- Or the walk only passes the items to remembered relations, and not the rest of the list.

Otherwise each remembered call that's given the list, or the rest of it, costs that length again. So `join(a, s, long)` followed by a remembered `starts(s)` takes n², and so do n calls that are each given a long list that's written in a rule. To avoid that, get the list from a remembered relation first, even one that only says `x = y`. A remembered walk down a list of unknowns always takes n².

## What's checked at run time
A search panics if the engine breaks one of these: a binding mentions only unknowns that have been made, an inequality waits only for such an unknown, a call's arguments are older than the relation's own unknowns, a term has as many children as its kind needs, a query's unknowns have different names, each call is to a defined relation, a caller only takes an answer that's there, no more callers wake than were waiting, a caller that wakes still has its share, and each turn goes to an open branch that has something to do.

Filling in panics in the same way if it runs out of numbers to try or loses a part of a term. It also panics on an inequality that nothing can meet, such as `_0 != _0`, which only an answer that you built yourself can have.
