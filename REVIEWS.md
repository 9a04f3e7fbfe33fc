# Reviews

## 2027-01-08, at f1a1426
**No bug found.**

### What I tried
All of it was from a separate project that added the package.
- 480,000 random calls in a built program, against a Python model with unbounded integers. Every result, printed comparison and error matched. They covered each call on scores, labels and flatteners, with no levels up to five, many ties, credits, numbers at both ends of Int, and a score added to or replaced by itself. Labels were empty, repeated, non-ASCII or a NUL.
- Overshoot at the limit and just past it on both sides, scores with different levels, and the demo. Editing a flattener, its levels or a prepared score's `score` from outside doesn't compile.
- Speed. A million moves by `replace` took 2 s among 1,000 sources and 3 s among 200,000. Breaking down, listing and comparing 200,000 sources took 0.6 s, even when all of them tie.

### For the owner to decide
These gaps are known or deliberate. I saw each one, and each could hurt a user.
1. **A lower level can't overshoot.** With the ticket's levels, totals 88, 150, 35 are refused, naming overtime, so that first plan still gets no number. This is the open question in NOTES.md.
2. **One kind of existing caller no longer compiles,** though the overshoot ticket says that programs need no change. `Flattener { levels, weights, limit } = flattener` runs at 529b2d4, and now fails with `fields-left`, which asks for a `..`. Neither README.md nor NOTES.md says so.
3. **A breakdown takes memory for levels times groups.** With a level for each nurse, as for strict seniority, and one penalty each, breaking down by nurse took 330 MB for 1,000 nurses, and 8 GB and 7 s for 5,000.
4. **A source takes memory by the square of its labels.** One penalty whose source has 10,000 labels took 570 MB in a prepared score.
5. **Some calls are too slow for a search's inner loop.** With 200,000 distinct amounts on a worst-first level, `is_better_than` on whole scores took 7 ms a call. A one-penalty move that began as the difference of two such scores took 0.6 ms for each `plus`, against under a microsecond for one that was never large.
6. **A tool that multiplies by the weights in floats can turn a win into a tie.** With bounds 0 to 9 above 0 to 2, a limit of `1 << 53` and overshoot, totals -3002399751580331, 2 and -3002399751580330, 0 both come to -9007199254740990 in floats. `flatten` tells them apart. Bounds that leave out zero can do the same without overshoot.
7. **A label matches in any position.** Replacing a nurse named `may` also takes out `rest/Ann/may`, with no warning. The labels ticket asked for this.

Two more are as the owner already settled them. Taking 48 from Ann, who had 40, and giving her 44 beats an empty score on a worst-first level. Ann 5 and Bob 4 against Bob 5 and Ann 3 blames only Bob.

## 2027-01-08, a second review, at afa6c06
**No bug found.**

### What I tried
I looked where the first review didn't, again from separate projects that added the package.
- Every set of three levels with bounds inside -2 to 2, under five limits, with overshoot. Each of the 8,010 flatteners that could be made took every score in bounds, and gave each number from -limit to limit to exactly one set of totals, in the right order.
- 60,000 random changes to a prepared score, with copies saved and gone back to. No saved copy or its selections changed. Each score could be rebuilt exactly from `penalties`, on levels that were declared again.
- Those runs printed the same in an optimized build, a development build and JavaScript. They had amounts around 2^53 and at the top of Int, and labels such as `__proto__` or ones that sort differently in UTF-16.
- Sixteen searches from one prepared score ended the same in parallel as one after another.
- Speed and memory. I saw no slowdown for 200,000 amounts that are multiples of a large power of two, or in selecting and comparing after a score shrank from 200,000 sources to one. Three million replacements, each with a new label, took under 5 s. Memory didn't build up from those or from 18 million refused calls.
- Forging a score or a flattener by `..`, `swap`, `edit_value` or JSON doesn't compile. README.md's example passes `stet release` in a new project.

### For the owner to decide
None of these gives a wrong answer. I saw each one, and each could hurt a user.
1. **A caller under `must not panic` can't be released,** though README.md says that nothing in the package panics. With that line above its example, `stet release` rejects 8 calls, as in "`penalize` may panic". One `penalize` or `total` is enough. I saw no actual panic, and `must only panic explicitly` passes. It was the same before the labels ticket.
2. **Threads that share one `Levels` gain little, or lose.** On four cores, sixteen searches of 300,000 moves took 4.2 s one after another. By `parallel.map`, each with its own copy of one prepared score, they took 3.7 s in one run and 6.6 s in another. When each declared its own equal levels, they took 1.1 s. README.md doesn't mention it.
3. **Catching a failure of `plus` can make a running sum take minutes.** Adding up 200,000 one-penalty scores by `sum = sum.plus(part) catch _ { continue }` took 328 s, against 0.05 s by `sum.add(part)` with the same `catch`. README.md says that `plus` may copy, and `stet check` warns of it there, so I didn't count it as a bug.
