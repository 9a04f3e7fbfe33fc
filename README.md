# layered
This package scores plans, such as rotas or timetables, and tells you which of two plans is better and why. It's for planners in which one broken requirement has to count for more than any number of small annoyances.

You declare *levels* in order of importance, and give a plan a *penalty* for each thing that's wrong with it. The first level where two plans don't tie decides between them, so no gain at a lower level makes up for a loss at a higher one. That rule and most of the others are [proved](#whats-proved), and the rest are [only tested](#whats-only-tested).

## Comparing two plans
Add the package to your project with `stet add PATH/TO/THIS/FOLDER plan/layered`. Then put this program in src/main.stet, and run it with `stet run src/main.stet`. Every example on this page is a whole program, and the comment above each `Console.print` shows what it prints.

```stet
import plan/layered { Level, Levels, Score }

fn main() {
  // The most important level comes first.
  levels = Levels([Level.summed("rules"), Level.worst_first("overtime"), Level.summed("wishes")])

  // Each penalty has a level, a source that says where it came from, and an amount.
  var uneven = Score(levels)
  uneven.penalize("overtime", "Ann", 6)

  var even = Score(levels)
  even.penalize("overtime", "Ann", 4)
  even.penalize("overtime", "Bob", 4)
  even.penalize("wishes", "Bob works on Sunday", 500)

  // true
  Console.print("{even.is_better_than(uneven)}")
  // better on overtime, by penalties of size 6: 0 vs 1 (Ann 0 vs 1)
  Console.print("{even.compare(uneven)}")
}
```

Neither plan breaks a rule, so overtime decides. That level is *worst first*, which means that it goes by each plan's worst penalty, and not by their total. The even plan has no penalty of size 6, while the uneven plan has one, which is Ann's. So the even plan is better, and its 500 on wishes doesn't matter.

| Call | What it does |
|-|-|
| `Level.summed(name)` | Makes a level where the smaller total wins. |
| `Level.worst_first(name)` | Makes a level where the smaller worst penalty wins, then the smaller next worst, and so on. So 4, 4, 4 beats 5, and 5 beats 5, 1. |
| `Levels(list)` | Ranks the levels, with the most important first. |
| `Score(levels)` | Makes a score with no penalties. |
| `penalize(level, source, amount, count = 1)` | Adds a penalty. A negative count takes penalties away. |
| `is_better_than(other)` | Says whether this score wins. |
| `compare(other)` | Returns `:better(reason)`, `:tie` or `:worse(reason)`. The reason has the deciding `level`, what was measured there, and the `sources` whose shares of that differ, with the most to blame first. |
| `total(level)` | Gives a level's exact total, as an i128. |
| `penalties()` | Lists every penalty with its source, by level, then largest amount, then source. |

Scores only mix if their levels are equal. `==` compares sources too, so two scores can tie without being equal.

That's all that you need to compare plans. The next sections cover [adding and subtracting](#adding-and-subtracting) scores, picking out parts of them by [labels](#labels), and [flattening](#flattening) them to one integer. demo/main.stet is a small planner that uses all three, and `stet run demo/main.stet` runs it from this folder.

## Adding and subtracting
`add(other)` and `subtract(other)` change a score in place, while `plus` and `minus` return a new one. They're exact, and they keep every source.

Subtracting a penalty that isn't there leaves a *credit*, which is that penalty with a negative count. It compares as the same penalty on the other side would. So you can describe a move as what it adds minus what it removes, and it's an improvement if it's better than an empty score.

```stet
import plan/layered { Level, Levels, Score }

fn main() {
  levels = Levels([Level.summed("rules"), Level.worst_first("overtime"), Level.summed("wishes")])
  var plan = Score(levels)
  plan.penalize("overtime", "Ann", 6)

  // This move cuts Ann's overtime from 6 to 4.
  var move = Score(levels)
  move.penalize("overtime", "Ann", 4)
  move.penalize("overtime", "Ann", 6, count: -1)

  // true
  Console.print("{move.is_better_than(Score(levels))}")
  // 4
  Console.print("{plan.plus(move).total("overtime")}")
  // true
  Console.print("{plan.plus(move).minus(move) == plan}")
}
```

Penalties with the same level, source and amount have to add up to at most `Int.max_value()`, and so do credits. A change that would pass that limit fails.

## Labels
A source's *labels* are the pieces of its name between slashes, so `rest/Ann/mon` has three and `budget` has one. Empty pieces count, and labels match exactly and whole. In this section, "penalties" includes credits.

Labels let a search score a move without scoring the whole plan again. It scores just the people that the move touched, and replaces all that they had. Labels also let you group a score's penalties, for instance by person.

```stet
import plan/layered { IndexedScore, Level, Levels, Score }

fn main() {
  levels = Levels([Level.summed("rules"), Level.worst_first("overtime"), Level.summed("wishes")])

  // An IndexedScore is a score that's prepared for finding penalties by their labels.
  var plan = IndexedScore(Score(levels))
  plan.penalize("overtime", "load/Ann", 6)
  plan.penalize("wishes", "late/Bob/sun", 5)

  // Try a new week for Ann, and put the old one back unless the new one is better.
  var fresh = Score(levels)
  fresh.penalize("overtime", "load/Ann", 4)
  removed = plan.replace(["Ann"], fresh)
  if not fresh.is_better_than(removed) { plan.replace(["Ann"], removed) }
  // 4
  Console.print("{plan.select(["Ann"]).total("overtime")}")

  // The second label is a person, so this lists the people with the worst off first.
  people = plan.score.break_down(2).map(group => group.name)
  // Ann, Bob
  Console.print(people.join(", "))
}
```

| Call | What it does |
|-|-|
| `IndexedScore(score)` | Prepares a score for `select` and `replace`. It has its own `penalize`, `add` and `subtract`. For anything else, including `==`, use its `score`. |
| `select(labels)` | Returns a score with just the penalties whose source has any of the labels, in any position. An empty list selects nothing. |
| `replace(labels, fresh)` | Takes out all that the labels select, puts the fresh score's penalties in, and returns what it took out. Replacing again with that undoes it. It fails if the levels differ, or if a fresh source has none of the labels, but never for overflow. |
| `break_down(position)` | Groups any score's penalties by the label at that position, counted from 1, and lists each group's `name` and `score`. A source with too few labels goes under its whole name, so at position 2 `budget` is grouped with `over/budget`. The worst group is first, and ties are in order of name. |
| `compare_by(other, position)` | Works like `compare`, but the reason's `sources` has one share for each of those groups whose shares differ. |

The last four fail with a `LabelError`, and refuse a label that contains a slash or a position below 1.

The fresh score has to have everything that still applies under those labels. Replacing Ann takes out `clash/Ann/Bob` too, and a nurse named `rest` would select every `rest/…` source.

## Flattening
Some tools can only minimize one number. If every level is summed and has bounds on its total, a `Flattener` turns each score into an integer, and the better score always gets the smaller one.

```stet
import plan/layered { Flattener, Level, Levels, Score }

fn main() {
  levels = Levels([Level.bounded("rules", max: 9), Level.bounded("wishes", max: 999)])
  var score = Score(levels)
  score.penalize("rules", "double booking", 2)
  score.penalize("wishes", "late start", 35)

  flattener = Flattener(levels)
  // [1000, 1]
  Console.print("{flattener.weights}")
  // 2035
  Console.print("{flattener.flatten(score)}")
}
```

| Call | What it does |
|-|-|
| `Level.bounded(name, max, min = 0)` | Makes a summed level with bounds on its total, so that it can be flattened. |
| `Flattener(levels, limit = Int.max_value(), accept_overshoot = false)` | Works out the levels' `weights`. It fails if a level isn't a bounded sum, or if a weight, a flattened score or its part from some level down could be further from zero than the limit. Pass a limit of `1 << 53` for a tool that uses floats. |
| `flatten(score)` | Adds up each total times its weight. It fails for a score outside the bounds, except as [Overshoot](#overshoot) says. |

If a tool takes the `weights` and does the multiplying itself, give every level bounds that include zero. Otherwise one total times its weight can pass the limit even though the flattened score doesn't, and the tool may overflow, or round a win to a tie.

### Overshoot
A search often starts from a plan that's worse than the bounds allow for. `Flattener(levels, accept_overshoot: true)` also flattens a score whose total on the **top level** is above its max or below its min. It has the same weights and limit as an ordinary flattener, and totals aren't clipped, so 80 broken rules still beat 88.

```stet
import plan/layered { Flattener, Level, Levels, Score }

fn main() {
  levels = Levels([Level.bounded("rules", max: 9), Level.bounded("wishes", max: 999)])
  var score = Score(levels)
  score.penalize("rules", "no rest", 88)
  score.penalize("wishes", "late start", 35)

  // 88035
  Console.print("{Flattener(levels, accept_overshoot: true).flatten(score)}")
}
```

It fails with `:out_of_bounds`, naming the lowest level that's out of bounds, in two cases:
- The number would be further from zero than the limit.
- A lower level's total is out of bounds. With these levels, 1500 on wishes would flatten to 1500, and so look worse than one broken rule at 1000. So give the lower levels bounds that are wide enough for a poor plan.

With overshoot, the top total times its weight can pass the limit even though the flattened score doesn't, whatever the bounds are. So give a tool the number from `flatten`, and don't leave the multiplying to it.

## Costs
**Memory.** A score's memory, and the time to copy it, follow what it holds now, however large it once was. That goes for a prepared score too.
- Spare room is given up once three quarters of it is empty, so a score that has shrunk can take a few times what a new one would.
- Every score takes about 150 bytes for each of its top eight levels, even if they're empty. A lower level takes room only while it has penalties, so a breakdown of 5,000 people on 5,000 levels takes about 25 MB.
- A prepared score's index takes memory in step with its sources' names, at a few hundred bytes for each label of each penalty. A plain `Score` has no index, and pays nothing for it.

**Time.**
- `penalize`, `add` and `subtract` take time for what changes, and not for what's already in the score. That's averaged over a run, since now and then a change grows or shrinks the score's room. `plus` and `minus` may first copy the whole score.
- `is_better_than` takes a step for each summed level, and for each distinct amount on a worst-first one. `compare` also reads all of the deciding level's penalties.
- Preparing a score reads all of it, so do that once. After that, `select` and `replace` take time for the labels given and the penalties concerned.
- Adding, subtracting, comparing and replacing also take a step for each level, even an empty one. In a comparison, a step below the top eight levels costs about half as much again.
- Putting a penalty in a prepared score, or taking one out, reads its source's name once for each of its labels. With 20,000 labels, that's about 30 ms.

### Parallel searches
Give each search its own `Levels`. Scores that come from one `Levels`, including copies of one prepared score, share a count of its users. Threads slow each other down by changing that count whenever they make or drop a score. So have each search declare the levels again, inside its own thread, and build its plan on those.

```stet
import parallel
import plan/layered { IndexedScore, Level, Levels, Score }

// A real search would try many moves. This one tries just one amount of overtime for Ann.
fn search(start: Score, hours: Int) -> Score {
  levels = Levels(start.levels.ranked.value)
  var plan = IndexedScore(Score(levels).plus(start))

  var fresh = Score(levels)
  fresh.penalize("overtime", "load/Ann", hours)
  removed = plan.replace(["Ann"], fresh)
  if not fresh.is_better_than(removed) { plan.replace(["Ann"], removed) }
  plan.score
}

fn main() {
  var start = Score(Levels([Level.summed("rules"), Level.worst_first("overtime")]))
  start.penalize("overtime", "load/Ann", 6)

  choices: List<Int> = [4, 8]
  results = parallel.map(choices, hours => search(start, hours))
  // [true, false]
  Console.print("{results.map(found => found.is_better_than(start))}")
}
```

Here `start` is the `Score` that they all begin from, such as a prepared score's `score`. Make each search's fresh scores from its own `levels` too. Those are equal to the original ones, so the results still compare and mix with each other.

## What's proved
`stet prove` checks each of these statements for every possible input.

**Levels and order**
- Levels are accepted, in the order given, unless two share a name or one's min is above its max. A refusal names a level that has that fault. Levels that were declared alike are equal.
- The better score is the one that wins at the first level where the two don't tie. A summed level goes by its total. On a worst-first level, each side's penalties are lined up with the worst first, and the first pair that differs decides. A source's penalties stay separate there, so Ann's 4, 4, 4 beats her 5.
- A score that gets one more penalty is worse for it, whatever is then gained at lower levels.
- The order never goes in a circle, even through ties, and adding the same score to two others doesn't change which is better.
- A comparison names the deciding level, and gives what each score measures there. That's the total on a summed level. On a worst-first level, it's the number of penalties of the one amount that decided.
- It also names just the sources whose shares of that measure differ, once each, with the right numbers and the most to blame first. Their differences add up to the whole difference. So on a worst-first level, a source that differs only in other amounts isn't named, even if those are larger.

**Changing and reading a score**
- `penalize` adds just the penalty that it's given. It's refused only for an unknown level, a negative amount or an overflow.
- A score that could be added can be subtracted again, which restores the original exactly, and the same holds the other way round. Adding and subtracting are refused only for different levels or an overflow.
- Two scores are `==` just if they have the same levels, penalties and credits, however they grew and shrank.
- A refused change leaves the score as it was, and gives a true reason. The error names the level that's unknown, the amount that's negative, or a source whose penalties would overflow.
- `penalties` lists every penalty and credit in the score once, and nothing else. They're in order of level, then largest amount, then source. `total` is the exact sum of a level's penalties, less its credits, and is refused only for an unknown level.

**Labels**
- An `IndexedScore` starts as the score that it was given, and its `penalize`, `add` and `subtract` do just what a plain score's do.
- After any changes, `select` gives exactly the penalties that have one of the labels. It's refused only for a label with a slash, which it names.
- `replace` returns what the labels selected. They then select exactly the fresh score, and every other penalty is untouched. Replacing again with what it returned always succeeds, and restores the score exactly.
- `replace` is refused just for a slash in a label, different levels or a fresh source with none of the labels. It then gives a true reason, and changes nothing.
- The fresh score wins, ties or loses against the one that was taken out just as the whole score after the replacement does against the one before.
- A breakdown has one group for each name, with just the penalties that go under it. None is empty, the worst is first, and ties are in order of name. Adding them up always succeeds, and gives exactly the score.
- `compare_by` follows the rules for a comparison above, with groups in place of sources. It and `break_down` are refused just for a position below 1 or, in comparing, different levels.

**Flattening**
- Making a flattener is refused only if a level isn't a bounded sum, or if a weight or the sum from some level down could pass the limit. A refusal names a level that has that fault. Asking for overshoot changes neither that nor the weights.
- A score with the flattener's levels always gets a number if it's within the bounds, and gets the same one with or without overshoot.
- A score outside the bounds gets a number just when overshoot was asked for, only its top total is out of bounds, and the number is within the limit. Otherwise the error names the lowest level that's out of bounds.
- Every number from `flatten` is each total times its weight, added up. It's never further from zero than the limit, however large the totals are.
- Of two scores that get numbers, the better gets the smaller one, and only a tie gets the same one.

Nothing in the package overflows or panics, as long as memory lasts, so a program that says `must not panic` can be released, whichever calls it makes. A flattener's `limit` has to be above zero. Passing one that isn't panics at your call, so such a program has to rule that out.

The proofs rely on Stet's own lists, maps, sets, sorting and splitting of text working as its library says. They start from the `Level` records, and stop at the values that the calls return. So they don't cover printing, or what another tool does with the `weights`.

## What's only tested
`stet test --scripts` checks the following, but only on some inputs.
- Each comparison and each error prints the right text.
- `Level.summed`, `Level.bounded` and `Level.worst_first` make the levels that they say, and `min`, `count`, `limit` and `accept_overshoot` have the defaults that are shown above.
- Each call copes with 200,000 levels, sources or amounts, and selecting and replacing stay quick among 200,000 sources. Nothing about speed or memory is proved.
- A score that has shrunk, a breakdown with a level for each person, and a source with 20,000 labels all take little memory. The figures under [Costs](#costs) were measured by hand.
- Parallel searches that are set up as above give the same results as searches that run in turn.
- A call on labels that has several faults reports them in the order that NOTES.md gives, and the index forgets labels that are out of use.
- No more overshoot could be accepted, since every number within the limit already belongs to a score.
- The demo prints what it should, and so does every example on this page.

The tests also compare the package with a plain model, in case the code and a claim share a mistake. That covers penalizing, adding, subtracting, listing, comparing, selecting, replacing and grouping, on up to five levels of any kinds, at the top or below unused ones, with amounts and counts up to `Int.max_value()`.

Two more checks are too slow for `stet test`, so run them by hand from this folder. slow/new-user.sh releases each example in a new project under `must not panic`, and slow/strict-user.sh does the same for a program that makes every call.
