# Notes

## Rules that must always hold
1. A branch that runs forever never keeps another branch from delivering its answers, whatever remembered calls they share and whatever calls came before.
2. No answer violates an inequality, and an answer shows each inequality that still restricts its unknowns.
3. No answer binds an unknown to a term that contains it.
4. Every answer is true of my rules, and a search that says it's finished has missed none, whichever arguments I left unknown.
5. Leftover unknowns are numbered in order of first appearance.
6. A search never takes more steps than I gave it, pausing it changes none of its answers, and my budget limits the time and memory spent on remembering.
7. Where I write an alternative in a choice doesn't decide whether I can afford its answers. Twice as many alternatives may make one wait a few times as long, but adding one more like those that are there never doubles the wait. This doesn't cover an alternative with endless choices inside it.
8. Remembering a relation never changes which values it holds of.
9. One call of a remembered relation never gives the same answer twice, and a cycle that finds nothing new ends.
10. A filled-in answer has no leftovers, so each of its terms can go straight into a goal. Rules 2 and 4 hold of it too.
11. The same answer is always filled in the same way, and filling it in again changes nothing.
12. A program that imports the package can be released.

## Other rules
- A step is entering one relation, or trying one alternative, along with the equalities and inequalities written directly in it. Handing one small remembered answer to one caller is a step too. So a step always ends, but takes longer on larger terms.
- There are endlessly many terms. So an inequality that involves an unknown which the answer doesn't show can always be met, and is left out of the answer.
- An answer comes once for each way that it holds, so the same one can come twice. A call of a remembered relation holds in one way for each of its different answers.
- A remembered call takes the same steps whether or not it has been made before, and a large answer is paid for even if it turns out to be a repeat.
- A caller that's waiting for a remembered answer isn't counted as an open branch.
- Ordinary and remembered relations share one set of names.
- The order of answers is the same on every run, but needn't be the order that the alternatives were written in.
- A `fresh` can't reuse a name that's in scope, since a goal built by a helper function could then capture its caller's unknown.
- A relation can't be defined again, and a search doesn't see relations that are defined after it began.
- A query is refused if any call that it could reach is undefined or has the wrong number of arguments, even on a branch that would never run.
- An answer leaves out an inequality that follows from another, and sorts the rest by their leftovers' numbers.
- An answer with no unknowns prints as `yes`. A name that isn't a plain word prints in quotes.
- In filling in, an inequality on several leftovers only holds back the last of them. So `x = _0, y = _1 where (_0 != 0 or _1 != 1)` becomes `x = 0, y = 2`.
- An answer that I built or edited myself is filled in by the same rules. An inequality on a leftover that isn't in its bindings can always be met.
