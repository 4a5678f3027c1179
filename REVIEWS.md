# Reviews
Nothing below is still open. Bugs 1, 2, 4, 5 and 6 have been fixed. The owner settled bug 3 and the two questions as the program had them, and NOTES.md and README.md say how.

## 2027-01-07, at 7ffc8e7
Three bugs, all in how long an answer takes. I saw no wrong, missing or repeated answer, and no panic.

**What I tried,** through a built caller:
- About 25,000 random sets of rules without recursion, both ordinary and remembered, against a separate solver. The terms, the inequalities and the numbering all matched, and each filled-in answer was an example of its original.
- 2,500 random sets of freely recursive rules, for 20,000 steps each, both with and without remembering. 37 of those runs were cut off for time. The 36 with remembered relations slow down with about the square of the steps, and the other keeps an inequality between terms that keep growing.
- About 40 everyday rules at two sizes (lists, queues, lookups, type inference, left-recursive grammars), recursion a million deep, odd names and numbers, a budget of 0, a copied search and an answer built by hand.
- Long computations beside endless alternatives, with the alternatives in each order.

Below, `,` is `:all_of` and `;` is `:any_of`, and capitals are unknowns, which are fresh unless they're parameters or asked for. `1..n` is a known list of n different numbers, `fail` is `:any_of([])`, and `join` is as in README.md.
```
spin               :- spin
spread             :- spread ; spread
litter(X)          :- X = [] ; spin ; X = [H | T], litter(T)
same_length(X, Y)  :- X = [], Y = [] ; X = [A | S], Y = [B | T], same_length(S, T)
absent(X, Y)       :- Y = [] ; Y = [H | T], X != H, absent(X, T)
is_list(X)         :- X = [] ; X = [H | T], is_list(T)    remembered
grow(X)            :- grow(l(X)) ; grow(r(X))             remembered
```

### Bug 1. Endless alternatives starve one that only checks a 20-item list with a remembered relation
**Input.** A query with no unknowns, and one choice of three alternatives:
```
  litter(1..20), is_list(1..20), fail
; join(1..150, [], X), is_list(1..20)
; join(1..150, [], X), grow([])
```
**Right answer.** `yes`, within a few thousand steps. The second alternative takes 538 steps alone, and has no endless choice inside it. README.md gives it about 2 × 3 × 538 steps "whatever the others do", and says that a call first made deep inside other choices "doesn't starve a later caller". SPEC.md and NOTES.md rule 1 say the same of any endless branch. README.md does allow such a call to run "much more slowly", but here each item about doubles the wait.

**What it did.** `:out_of_steps` after 5,000,000 steps and 13 s, in all six orders of the alternatives.

| Items in both `is_list` calls | Steps | With `is_list` ordinary |
|-|-|-|
| 10 | 5,750 | 2,438 |
| 15 | 284,966 | 2,534 |
| 20 | over 5,000,000 | 2,630 |
| 50 | over 5,000,000 | 3,226 |

With 20 items it takes 1,242 steps without the first alternative, 1,836 without the third, and 3,254 with `spread` in place of `grow([])`. It depends on timing: with `1..200` in both joins, 20 items take 3,174 steps, and 50 take over 5,000,000.

### Bug 2. Handing over an answer takes minutes, for inequalities that it doesn't even show
**Input.** Ask for `M` alone, in `same_length(1..n, L), same_length(1..n, M), absent(L, M)`.

**Right answer.** `M = [_0, _1, …]` with no inequalities, in well under a second for n = 8,000. README.md says that showing an answer's inequalities takes time in proportion to length. Its warning about many inequalities on one list is only for remembered answers.

**What it did.** One `next` took 4 s for n = 2,000, 18 s for 4,000 and 114 s for 8,000, and hadn't ended after 330 s for 32,000. With `fail` after it, so that there's no answer to hand over, the search for 4,000 takes 34 ms.

### Bug 3. One more alternative can nearly triple another's wait
**Input.** `join(1..200, [], X) ; spin`, and then the same with `; spread` added.

**Right answer.** Fewer than twice the steps, by NOTES.md rule 7: "one more never doubles the wait". The join has no endless choice inside it, so the rule's exception doesn't apply.

**What it did.** 1,205 steps, and then 3,502. With nine `spin`s it's 5,990 and then 12,636, or 14,510 if the one added is `grow([])`. The counts are the same as with `spread` if the added alternative is a finite tree of choices, 12 deep. The waits with `spread` are within README.md's 2 × n × m, so the owner may prefer to reword the rule.

### For the owner to decide
README.md names these limits, but everyday rules run into them.
- **Should an ordinary relation be able to walk down a known list, and call a remembered one at each place, in linear time?** With `starts(S) :- S = [0, 1 | T]` remembered, `join(A, S, 1..32000), starts(S)` takes 275 s to finish. With `starts` ordinary it takes 0.24 s. README.md allows each call time in proportion to its size, but also says "walking down a known list of n items takes time in proportion to n", which a reader could take to cover this. A long constant list that a remembered relation's body passes to another is slow in the same way: 16,000 calls with a list of 4,000 take 17 s.
- **Is a lookup that's run backward fast enough?** `lookup(K, L, V) :- L = [p(K, V) | T] ; L = [p(J, W) | T], K != J, lookup(K, T, V)` takes 18 s to list the entries of a 16,000-item list, and 0.3 s for 2,000. README.md says that binding an unknown rechecks its inequalities.

## 2027-01-07, a second look, at 124deb8
Three more bugs, numbered on from those above, which are still open. Again I saw no wrong, missing or repeated answer, and no panic.

**What I tried,** from separate programs that added the package as README.md says:
- Running README.md's two whole programs, a development build, and proving and releasing a caller.
- 1,500 random graphs of up to 60 nodes, and 1,500 random grammars with left recursion and empty rules, on up to 29 words. All were remembered, finished, and gave just the answers of a separate solver.
- Memory as well as time, for endless remembered calls and for about 35 list rules at two sizes.
- The same choice after different numbers of remembered calls.
- Goals nested a million deep, chains and cycles of a million relations, refused definitions and queries, defining while a search is kept, the largest budget, and filling in an edited answer.

The notation is as above, and `true` is `:all_of([])`.
```
perfect(N, T)  :- N = z, T = leaf(V) ; N = s(M), T = fork(L, R), perfect(M, L), perfect(M, R)    remembered
ok(X)          :- true                                                                           remembered
two(X)         :- X = 1 ; X = 2, join(1..5000, [], Y)                                            remembered
all_ok(L)      :- L = [] ; L = [H | T], ok(H), all_ok(T)
each(L)        :- L = [] ; L = [H | T], two(X), (X = 1, each(T) ; X = 2, spin)
again(L, X, W) :- L = [] ; L = [H | T], X != W, again(T, X, W)
```

### Bug 4. README.md's first example can't be released
**Input.** Run `stet new caller tool`, and in it `stet add DIR local/relations`. Put README.md's first example in src/main.stet, remove the starter's other sources and its tests, commit, and run `stet release`.

**Right answer.** A release. SPEC.md asks for "a package that other programs import", and the caller has no claim or `must` line of its own. The starter releases without the package.

**What it did.** `release: FAILED: the claim at deps/local.relations/engine/ranks.stet:121 isn't proved`, since "the search reached its limit". That holds up 34 more claims.
- `stet release --thorough` and `stet prove --thorough` fail in the same way, and so did two runs of `stet prove --fresh`. So does releasing a different caller.
- `stet prove deps` fails too, at engine/store.stet:117.
- `stet run` and `stet build` work, but aren't for shipping.
- In a clone of this repository, `stet release` and `stet prove --fresh` both pass, so nothing here shows it. I don't know whether the package or the toolchain is at fault.

### Bug 5. A budget of a few hundred steps takes minutes and gigabytes, and holds up another alternative's answer
**Input.** A query with no unknowns, `perfect(N, T), fail ; join(1..n, [], X)`, and `next(budget: 1000)`. `perfect` lists the perfect binary trees, with an unknown at each leaf.

**Right answer.** `yes`, at once. SPEC.md says that an endless branch never keeps another from delivering its answers. README.md says "Memory can grow with each step, so the budget limits that too", and its list of what the budget doesn't limit has nothing like this. It does say that remembering an answer takes time in proportion to its size, but here that size doubles every few steps, and the query never shows it.

**What it did.**

| n | Steps | Time | Memory |
|-|-|-|-|
| 50 | 326 | 0.4 s | 36 MB |
| 60 | 389 | 5 s | 264 MB |
| 70 | 452 | 49 s | 2 GB |
| 100 | no answer | I stopped it after 137 s | over 6 GB |

With `perfect` ordinary, n = 50 takes 482 steps and under 1 ms. No choice is needed in the query: `perfect(N, T), fail` takes 95 s and 4 GB to spend a budget of 250. `perfect(N, T), join(1..100, [], X)` only needs the first tree, but passed 6 GB with no answer, against 1 ms if `perfect` is ordinary.

Plain lists do it too, more slowly. With `is_list` remembered, `is_list(Y), fail ; join(1..5000, [], X)` takes 34,296 steps, 59 s and 4.6 GB. With it ordinary, that's 30,007 steps, 22 ms and under 20 MB.

### Bug 6. After a few remembered calls that have ended, one alternative takes nearly all of another's share
**Input.** A query with no unknowns. The choices around `W` and `Y` keep those equalities from being applied before the calls.
```
two(W), (W = 1 ; fail), all_ok(1..7),
( each(1..k), fail
; two(Y), (Y = 2 ; fail), join(1..10000, [], X) )
```
**Right answer.** `yes`, within about 180,000 steps for any k. With only the second alternative, the query takes 45,064, and that one has no endless choice inside it. README.md promises 2 × n × m steps "whatever the others do" and "wherever the choice is", and says that what a caller does with an answer "is done out of its own" share. Only the work for `two` runs beside the choice, and that ends before the long join begins.

**What it did.** The wait grows with k, in either order of the alternatives.

| k | Steps | With `ok` ordinary |
|-|-|-|
| 10 | 345,160 | 116,682 |
| 100 | 3,045,970 | 133,448 |
| 1,000 | 30,054,070 | 141,840 |

With `all_ok(1..6)` and k = 1,000 it takes 141,842 steps. So one more call that succeeds at once makes the wait over 200 times as long.

### Another input for bug 2
It also happens when the inequalities are shown, if they're repeats. Asking for `X` in `again(1..4000, X, 1..4000)` gives one inequality, but takes 8 s and 1.5 GB. With `fail` after it, the search takes 6 ms.
