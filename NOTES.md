# Notes

## Rules that must always hold
1. Every answer is true of my rules, and a search that says it's finished has missed none, whichever arguments I left unknown and whichever relations are remembered.
2. No answer violates an inequality or binds an unknown to a term that contains it. An answer shows each inequality that still restricts its unknowns.
3. Leftover unknowns are numbered in order of first appearance.
4. A branch that runs forever never keeps another branch from delivering its answers, whatever remembered calls they share and whatever calls came before. Nor does where I write an alternative decide whether I can afford its answers, unless it has endless choices inside it. Twice as many alternatives may make it wait a few times as long, but adding one more like those that are there never doubles the wait.
5. A search never takes more steps than I gave it, pausing it changes none of its answers, and my budget limits the time and memory spent on remembering.
6. One call of a remembered relation never gives the same answer twice, and a cycle that finds nothing new ends.
7. A filled-in answer is true of my rules, violates no inequality and has no leftovers, so each of its terms can go straight into a goal. The same answer is always filled in the same way, and filling it in again changes nothing.
8. A program that imports the package can be released.

## Other rules
- An answer comes once for each way that it holds, so the same one can come twice. A call of a remembered relation holds in one way for each of its different answers.
- The order of answers is the same on every run, but needn't be the order that the alternatives were written in.
- There are endlessly many terms, so an inequality that involves an unknown which the answer doesn't show can always be met. An answer leaves those out, along with any that follows from another, and sorts the rest by their leftovers' numbers.
- An answer with no unknowns prints as `yes`. A name that isn't a plain word prints in quotes.
- A `fresh` can't reuse a name that's in scope, since a goal built by a helper function could then capture its caller's unknown.
- A relation can't be defined again, whether it's ordinary or remembered. A search or a copy of the rules doesn't see relations that are defined after it was made.
- A query is refused if any call that it could reach is undefined or has the wrong number of arguments, even on a branch that would never run.
- A remembered call takes the same steps whether or not it has been made before, and a large answer is paid for even if it turns out to be a repeat.
- In filling in, an inequality on several leftovers only holds back the last of them. So `x = _0, y = _1 where (_0 != 0 or _1 != 1)` becomes `x = 0, y = 2`.
- An answer that I built or edited myself is filled in by the same rules. An inequality on a leftover that isn't in its bindings can always be met.
