# Notes

## Open questions about the spec
None.

## Rules that must always hold
1. No gain at a lower level ever makes up for a loss at a higher one.
2. A summed level is judged by its total. A worst-first level is judged by its worst penalty, then its next worst, and so on.
3. Adding a score and then subtracting it gives me back exactly what I had, with every source.
4. A comparison names the level that really decided it, and the sources that account for the whole difference there.
5. Flattened scores compare just as the scores do. If they can't, flattening is refused, and never overflows.
6. A change that's refused leaves my score as it was.
7. After a replacement, those labels select exactly the fresh score, and every other penalty is untouched. Undoing it restores my score exactly.
8. The fresh score wins, ties or loses against the selected one just as my whole score after the replacement does against my score before it.
9. A breakdown's groups add up to exactly my score, and a comparison's groups account for the whole difference.

## Other rules
- Levels are refused if two have the same name, or if one's min is above its max. With no levels at all, every score ties.
- Names of levels and sources are compared exactly, so "Ann" and "ann" are two sources.
- Two declarations are the same levels if their names, order, rules and bounds all match.
- A negative amount is refused, and an amount of zero isn't recorded.
- Subtracting a penalty that isn't there is never refused for that. It leaves a credit, so the difference of two scores is a score.
- Penalties aren't merged, even on a summed level. Subtracting a source's 7 from its 3 and 4 gives a total of zero, but leaves two penalties and a credit.
- A source whose share is the same in both scores isn't named in a comparison.
- On a worst-first level, the sources of the deciding amount are to blame. Ann 5 and Bob 4 is worse than Bob 5 and Ann 3, and only Bob's 4 is named.

### Flattening
- Bounds limit only a score's flattening. A score that's out of bounds can still be added to and compared.
- A score is never flattened in part. Flattening is refused unless every level is summed and bounded.
- The flattening limit covers the flattened number, each weight, and the sum from each level down. So a level with a max of 0 above one with a max of `Int.max_value()` is refused for its weight. It doesn't cover one total times its weight, which can pass it if some level's bounds leave out zero, or if the top total overshoots.
- The flattening limit applies on both sides of zero, so `Int.min_value()` is never a flattened score.
- A flattener that accepts overshoot is made or refused just as an ordinary one is, with the same weights and limit. A score within its bounds gets the same number from either.
- Such a flattener also takes a top-level total that's above its max or below its min, unclipped, if the flattened number is no further from zero than the limit. Every lower total has to be within its bounds.
- A score that's refused for its totals fails with `:out_of_bounds`, which names the lowest level that's out of bounds. That includes an overshoot that passes the limit.

### Labels
Here "penalties" includes credits.
- A source's labels are the pieces of its name between slashes. Empty pieces count, and labels match exactly and whole.
- Selecting gives the penalties whose source has any of the labels, in any position, once each. An empty list selects nothing.
- Replacing takes out what the labels select, puts the fresh score in, and returns what it took out. It's never refused for overflow.
- Selecting and replacing refuse a label with a slash, and name the first. After that, replacing refuses different levels, and then a fresh score that has a source with none of the labels. If there are several such sources, it names one.
- Selecting and replacing take time for the penalties concerned, and not for the rest of the score, even after adding or subtracting. The caller prepares a score for that once, and programs that don't pay nothing for it.
- A source's group is its label at a position, counted from 1, or its whole name if it has too few. Groups with the same name are one group, so at position 2 `budget` goes with `over/budget`.
- A breakdown has the worst group first, and groups that tie in order of name. No group is empty, though its penalties and credits may cancel out.
- Comparing by position gives the usual verdict, level and numbers, with a share for each group whose shares differ. A group's penalties aren't merged.
- Breaking down and comparing by position refuse a position below 1, even if there's nothing to group, and before they look at the levels.
