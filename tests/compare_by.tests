import layered { IndexedScore, Level, Levels, Score }
import ./helpers { fresh_pair, ward, whole_ward }

test "a comparison by position names the groups whose shares differ" {
  var moved = IndexedScore(whole_ward())
  moved.replace(["Ann", "Bob"], fresh_pair())
  expect "{moved.score.compare_by(whole_ward(), 1)}"
    == "better on rules, by total: 4 vs 6 (clash 0 vs 2)"
  expect "{moved.score.compare_by(whole_ward(), 2)}"
    == "better on rules, by total: 4 vs 6 (Ann 0 vs 3, Bob 1 vs 0)"
  expect "{whole_ward().compare_by(moved.score, 2)}"
    == "worse on rules, by total: 6 vs 4 (Ann 3 vs 0, Bob 0 vs 1)"
  expect moved.score.compare_by(whole_ward(), Int.max_value()) == moved.score.compare(whole_ward())
  expect whole_ward().compare_by(whole_ward(), 1) == :tie
}

test "a group's penalties aren't merged" {
  a = ward([("hours", "load/Ann", 4), ("hours", "load/Bob", 4)])
  b = ward([("hours", "load/Ann", 4), ("hours", "load/Bob", 3)])
  expect "{a.compare_by(b, 1)}" == "worse on hours, by penalties of size 4: 2 vs 1 (load 2 vs 1)"
}

test "groups that are equally to blame are in order of name, and not of source" {
  score = ward([("rules", "a/Cat", 2), ("rules", "b/Ann", 1), ("rules", "Ann", 1)])
  expect "{score.compare_by(ward([]), 2)}"
    == "worse on rules, by total: 4 vs 0 (Ann 2 vs 0, Cat 2 vs 0)"
}

test "scores compare by position even if their groups and their difference would overflow" {
  most = Int.max_value()
  a = ward([("rules", "cost/Ann", most), ("rules", "cost/Bob", most)])
  twice = "18446744073709551614"
  expect "{a.compare_by(ward([]).minus(a), 1)}"
    == "worse on rules, by total: {twice} vs -{twice} (cost {twice} vs -{twice})"
}

test "a position below 1 is refused, even for a tie, and then different levels" {
  position = each(0, -1, Int.min_value())
  other = Score(Levels([Level.summed("rules")]))
  expect whole_ward().compare_by(each(whole_ward(), other), position) fails :bad_position(position)
  expect whole_ward().compare_by(other, 1) fails :different_levels
}
