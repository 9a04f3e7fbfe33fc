# Notes

## Open questions about the spec
- **Is the flattening limit for the flattened number alone, or also for a tool that multiplies by the weights itself?** Here it covers the number, each weight, and the sum from each level down, which falls between the two.
  - For the number alone, that refuses too much. A level with a max of 0 above one with a max of `Int.max_value()` is refused for its weight of 2^63, though every flattened score would fit. Accepting it means giving such a level another weight, which changes some flattened numbers.
  - For a tool that uses the weights, it accepts too much, though only if some level's bounds leave out zero. Bounds of -100 to -100 above 100 to 101 pass a limit of 101, but the first total times its weight is -200. Covering that means refusing some levels that flatten correctly today.
- **Can a score with a worst-first or unbounded level be flattened in part?** Not here: flattening is refused unless every level is summed and bounded. Leaving a level out would turn some wins into ties, and the spec says that every comparison is preserved.
- **What does subtracting a penalty that isn't there mean?** Here it leaves a credit, which is that penalty with a negative count, so the difference of any two scores is a score. A planner needs that to describe a move. The other choice was to refuse it.
- **Who is to blame on a worst-first level?** Here it's the sources of the deciding amount. If Ann has 5 and Bob 4, that's worse than Bob 5 and Ann 3, and only Bob's 4 is named, though Bob has less than he had and Ann has more. The other choice is to name every source whose penalties differ at that amount or above.
- **Do bounds limit a score, or only its flattening?** Only its flattening. A plan that's out of bounds can still be added to and compared.

## Rules that must always hold
1. No gain at a lower level ever makes up for a loss at a higher one.
2. A summed level is judged by its total. A worst-first level is judged by its worst penalty, then its next worst, and so on.
3. Adding a score and then subtracting it gives me back exactly what I had, with every source.
4. A comparison names the level that really decided it, and the sources that account for the whole difference there.
5. Flattened scores compare just as the scores do. If they can't, flattening is refused, and never overflows.
6. A change that's refused leaves my score as it was.

## Other rules
- Levels are refused if two have the same name, or if one's min is above its max. With no levels at all, every score ties.
- Names of levels and sources are compared exactly, so "Ann" and "ann" are two sources.
- Two declarations are the same levels if their names, order, rules and bounds all match.
- A negative amount is refused, and an amount of zero isn't recorded.
- Penalties aren't merged, even on a summed level. Subtracting a source's 7 from its 3 and 4 gives a total of zero, but leaves two penalties and a credit.
- A source whose share is the same in both scores isn't named in a comparison.
- The flattening limit applies on both sides of zero, so `Int.min_value()` is never a flattened score.
