# Notes

## Open questions about the spec
None.

## Rules that must always hold
1. No gain at a lower level ever makes up for a loss at a higher one.
2. A summed level is judged by its total. A worst-first level is judged by its worst penalty, then its next worst, and so on.
3. Undoing a change gives me back exactly what I had, with every source. That goes for subtracting a score that I added, and for putting back what a replacement took out.
4. A comparison names the level that really decided it, and the sources or groups that account for the whole difference there.
5. Flattened scores compare just as the scores do. If they can't, flattening is refused, and never overflows.
6. A change that's refused leaves my score as it was.
7. After a replacement, those labels select exactly the fresh score, and every other penalty is untouched.
8. The fresh score wins, ties or loses against the selected one just as my whole score after the replacement does against my score before it.
9. A breakdown's groups add up to exactly my score.

## Other rules
- Names of levels and sources are compared exactly, so "Ann" and "ann" are two sources.
- Two declarations are the same levels if their names, order, rules and bounds all match.
- With no levels at all, every score ties.
- An amount of zero isn't recorded.
- Penalties aren't merged, even on a summed level or within a group. Subtracting a source's 7 from its 3 and 4 gives a total of zero, but leaves two penalties and a credit, and a breakdown still has a group for them.
- Bounds limit only a score's flattening. A score that's out of bounds can still be added to and compared.
- A call on labels checks its labels or its position first, even if the score is empty, then the levels, and then the fresh score's sources. It names the first label that has a slash, but may name any one of the sources that have none of the labels.
