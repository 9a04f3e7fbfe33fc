# Notes

## Open questions about the spec
- **Can a score with a worst-first or unbounded level be flattened in part?** Not here: flattening is refused unless every level is summed and bounded. Leaving a level out would turn some wins into ties, and the spec says that every comparison is preserved.
- **What does subtracting a penalty that isn't there mean?** Here it leaves a credit, which is that penalty with a negative count, so the difference of any two scores is a score. A planner needs that to describe a move. The other choice was to refuse it.
- **Do bounds limit a score, or only its flattening?** Only its flattening. A plan that's out of bounds can still be added to and compared.

## Rules that must always hold
1. No gain at a lower level ever makes up for a loss at a higher one.
2. A summed level is judged by its total. A worst-first level is judged by its worst penalty, then its next worst, and so on.
3. Adding a score and then subtracting it gives me back exactly what I had, with every source.
4. A comparison names the level that really decided it, and the sources that account for the whole difference there.
5. Flattened scores compare just as the scores do. If they can't, flattening is refused, and never overflows.
6. A change that's refused leaves my score as it was.

## Other rules
- Levels are refused if two have the same name, or if one's min is above its max. With no levels at all, every score ties.
- Names of levels and sources are compared exactly, so "Ann" and "ann" are two sources.
- Two declarations are the same levels if their names, order, rules and bounds all match.
- A negative amount is refused, and an amount of zero isn't recorded.
- Penalties aren't merged, even on a summed level. Subtracting a source's 7 from its 3 and 4 gives a total of zero, but leaves two penalties and a credit.
- A source whose share is the same in both scores isn't named in a comparison. On a worst-first level, only penalties of the deciding amount count as shares.
- The flattening limit applies on both sides of zero, so `Int.min_value()` is never a flattened score. It also applies to the sum from each level down, which only matters if some level's bounds leave out zero.
