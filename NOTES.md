# Notes

## Open questions
- **What is a step?** The spec doesn't say. Here it's entering one relation, or trying one alternative, along with the equalities and inequalities written directly in it. So a step always ends, but takes longer on larger terms.
- **Are there endlessly many terms?** It's assumed so. An inequality that involves an unknown which the answer doesn't show can then always be met, and is left out of the answer.

## Rules that must always hold
1. A branch that runs forever never keeps another branch from delivering its answers.
2. No answer violates an inequality, and an answer shows each inequality that still restricts its unknowns.
3. No answer binds an unknown to a term that contains it.
4. Every answer is true of my rules, and a search that says it's finished has missed none, whichever arguments I left unknown.
5. Leftover unknowns are numbered in order of first appearance.
6. A search never takes more steps than I gave it, and pausing it changes none of its answers.

## Other rules
- An answer comes once for each way that it holds, so the same one can come twice.
- The order of answers is the same on every run, but needn't be the order that the alternatives were written in.
- A `fresh` can't reuse a name that's in scope, since a goal built by a helper function could then capture its caller's unknown.
- A relation can't be defined again, and a search doesn't see relations that are defined after it began.
- A query is refused if any call that it could reach is undefined or has the wrong number of arguments, even on a branch that would never run.
- An answer leaves out an inequality that follows from another, and sorts the rest by their leftovers' numbers.
- An answer with no unknowns prints as `yes`. A name that isn't a plain word prints in quotes.
