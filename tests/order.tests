import layered { Level, Levels, Score }
import ./generated { Entry, SmallAmount, each_contest }
import ./helpers { rota }

fn overtime(hours: [Int]) -> Score { rota(hours.map(amount => ("overtime", "Ann", amount))) }

fn wins(a: Score, b: Score) -> Bool { a.is_better_than(b) and not b.is_better_than(a) }

test "one broken rule counts for more than any number of annoyances" {
  var annoying = rota([("overtime", "Ann", Int.max_value())])
  annoying.penalize("wishes", "Bob", 1, count: Int.max_value())
  expect wins(annoying, rota([("rules", "Cat", 1)]))
}

test "a summed level goes by its total alone" {
  expect wins(rota([("wishes", "Ann", 5)]), rota([("wishes", "Ann", 3), ("wishes", "Bob", 3)]))
}

test "a worst-first level goes by its worst penalty, and then its next worst" {
  expect wins(overtime([4, 4, 4]), overtime([5]))
  expect wins(overtime([2, 5, 2]), overtime([5, 3]))
  expect wins(overtime([5, 4, 4]), overtime([5, 5]))
  expect wins(overtime([5]), overtime([5, 1]))
}

test "a worst-first level compares as its sorted amounts do" (
  a: List<SmallAmount>,
  b: List<SmallAmount>,
) {
  worst_a = a.filter(amount => amount > 0).sorted().reversed()
  worst_b = b.filter(amount => amount > 0).sorted().reversed()
  expect overtime(a).is_better_than(overtime(b)) == (worst_a < worst_b)
}

test "who has a penalty doesn't matter, so a tie goes to the next level" {
  a = rota([("rules", "Ann", 1), ("rules", "Bob", 1), ("overtime", "Ann", 3)])
  b = rota([("rules", "Cat", 2), ("overtime", "Cat", 3)])
  expect not a.is_better_than(b) and not b.is_better_than(a)
  expect wins(a, b.plus(rota([("wishes", "Ann", 1)])))
}

test "scores with different levels can't be compared" {
  expect rota([]).is_better_than(Score(Levels([Level.summed("rules")]))) fails :different_levels
}

test "the order agrees with a plain model" (a: List<Entry>, b: List<Entry>) {
  contest = each_contest(a, b)
  expect contest.left.is_better_than(contest.right) == (contest.expected is :better(_))
}
