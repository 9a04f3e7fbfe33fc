#!/bin/sh
# Releases a program that says `must not panic` and makes every one of the package's calls. The
# package's own proofs don't show that this works, since a caller's release proves it again.
set -eu

package=$PWD
work=$(mktemp -d)
trap 'rm -rf "$work"' EXIT
stet new "$work/project" tool empty >/dev/null
cd "$work/project"
stet add "$package" plan/layered >../added 2>&1 || { cat ../added; exit 1; }

cat >src/main.stet <<'END'
must not panic

import plan/layered { Flattener, IndexedScore, Level, Levels, Score }

fn make_every_call(name: Text, number: Int) {
  levels = Levels([Level.summed("rules"), Level.worst_first(name)])
  var score = Score(levels)
  score.penalize(name, "load/{name}", number, count: number)
  other = score.plus(score).minus(score)
  score.add(other)
  score.subtract(other)
  Console.print("{levels.rank_of(name) else -1} {score.total(name)} {score.penalties().size}")
  Console.print("{score == other} {levels == other.levels} {score.is_better_than(other)}")
  Console.print("{score.compare(other)} {score.compare_by(other, number)}")

  var indexed = IndexedScore(score)
  indexed.penalize(name, name, number)
  indexed.add(other)
  indexed.subtract(other)
  removed = indexed.replace([name], indexed.select([name]))
  Console.print("{removed.break_down(number) == score.break_down(number)}")

  bounded = Levels([Level.bounded(name, max: number)])
  flattener = Flattener(bounded, limit: max(number, 1000), accept_overshoot: number > 1)
  Console.print("{flattener.weights} {flattener.flatten(Score(bounded))}")
}

fn main() -> u8 {
  [name, number] = Env.args() else return 2
  make_every_call("{name}", number.to_int() else return 2) catch error {
    Console.print("{error}")
    return 1
  }

  0
}
END

for call in $(sed -n 's/^pub fn \([A-Za-z_.]*\).*/\1/p' "$package"/parts/*.stet); do
  call=${call%.new}
  grep -q "${call#*.}(" src/main.stet || { echo "this script has to call $call too" >&2; exit 1; }
done

stet release
out/main Ann 2
