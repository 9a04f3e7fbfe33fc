import layered { IndexedScore, Level, Levels, Score }
import ./helpers { fresh_pair, rota, whole_rota }

test "a comparison by position names the groups whose shares differ" {
  var moved = IndexedScore(whole_rota())
  moved.replace(["Ann", "Bob"], fresh_pair())
  expect "{moved.score.compare_by(whole_rota(), 1)}"
    == "better on rules, by total: 4 vs 6 (clash 0 vs 2)"
  expect "{moved.score.compare_by(whole_rota(), 2)}"
    == "better on rules, by total: 4 vs 6 (Ann 0 vs 3, Bob 1 vs 0)"
  expect "{whole_rota().compare_by(moved.score, 2)}"
    == "worse on rules, by total: 6 vs 4 (Ann 3 vs 0, Bob 0 vs 1)"
  expect moved.score.compare_by(whole_rota(), Int.max_value()) == moved.score.compare(whole_rota())
  expect whole_rota().compare_by(whole_rota(), 1) == :tie
}

test "a group's penalties aren't merged" {
  a = rota([("overtime", "load/Ann", 4), ("overtime", "load/Bob", 4)])
  b = rota([("overtime", "load/Ann", 4), ("overtime", "load/Bob", 3)])
  expect "{a.compare_by(b, 1)}" == "worse on overtime, by penalties of size 4: 2 vs 1 (load 2 vs 1)"
}

test "groups that are equally to blame are in order of name, and not of source" {
  score = rota([("rules", "a/Cat", 2), ("rules", "b/Ann", 1), ("rules", "Ann", 1)])
  expect "{score.compare_by(rota([]), 2)}"
    == "worse on rules, by total: 4 vs 0 (Ann 2 vs 0, Cat 2 vs 0)"
}

test "scores compare by position even if their groups and their difference would overflow" {
  most = Int.max_value()
  a = rota([("rules", "cost/Ann", most), ("rules", "cost/Bob", most)])
  twice = "18446744073709551614"
  expect "{a.compare_by(rota([]).minus(a), 1)}"
    == "worse on rules, by total: {twice} vs -{twice} (cost {twice} vs -{twice})"
}

test "a position below 1 is refused, even for a tie, and then different levels" {
  position = each(0, -1, Int.min_value())
  other = Score(Levels([Level.summed("rules")]))
  expect whole_rota().compare_by(each(whole_rota(), other), position) fails :bad_position(position)
  expect whole_rota().compare_by(other, 1) fails :different_levels
}
