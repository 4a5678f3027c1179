# Notes

## Open questions
- **How fast should a table's rows be opened when goals come after it?** Opening them all at once would treat them most alike, but a table of 100,000 facts would then give nothing until every row was open. So they're opened one in each round. If the later goals run forever for most rows, row n waits about n² steps, where the nth alternative of another choice is tried within about 4n.
- **Does rule 7 cover an alternative that has endless choices inside it?** It's taken not to, since nested choices may divide the work at each level. But the result is steep. An answer 20 levels down, with an endless branch left at each, takes 1,729 steps alone, and isn't found in 5,000,000 once one more alternative that splits forever is put beside it. Giving each alternative a line of its own would limit that to a few times the wait, but every nested choice would then lose half of its share.

## Rules that must always hold
1. A branch that runs forever never keeps another branch from delivering its answers.
2. No answer violates an inequality, and an answer shows each inequality that still restricts its unknowns.
3. No answer binds an unknown to a term that contains it.
4. Every answer is true of my rules, and a search that says it's finished has missed none, whichever arguments I left unknown.
5. Leftover unknowns are numbered in order of first appearance.
6. A search never takes more steps than I gave it, and pausing it changes none of its answers.
7. Where I write an alternative in a choice doesn't decide whether I can afford its answers. Twice as many alternatives may make one wait a few times as long, but one more never doubles the wait.

## Other rules
- A step is entering one relation, or trying one alternative, along with the equalities and inequalities written directly in it. So a step always ends, but takes longer on larger terms.
- There are endlessly many terms. So an inequality that involves an unknown which the answer doesn't show can always be met, and is left out of the answer.
- An answer comes once for each way that it holds, so the same one can come twice.
- The order of answers is the same on every run, but needn't be the order that the alternatives were written in.
- A `fresh` can't reuse a name that's in scope, since a goal built by a helper function could then capture its caller's unknown.
- A relation can't be defined again, and a search doesn't see relations that are defined after it began.
- A query is refused if any call that it could reach is undefined or has the wrong number of arguments, even on a branch that would never run.
- An answer leaves out an inequality that follows from another, and sorts the rest by their leftovers' numbers.
- An answer with no unknowns prints as `yes`. A name that isn't a plain word prints in quotes.
