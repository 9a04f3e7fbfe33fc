import layered { Level, Levels, Penalty, Score }
import ./generated { Entry, score_of }
import ./helpers { rota, seniority }

test "a sum has the penalties of both scores" (a: List<Entry>, b: List<Entry>) {
  expect score_of(a).plus(score_of(b)) == score_of(a + b)
}

test "adding and then subtracting restores the original" (a: List<Entry>, b: List<Entry>) {
  original = score_of(a)
  restored = original.plus(score_of(b)).minus(score_of(b))
  expect restored == original and restored.penalties() == original.penalties()
}

test "subtracting a penalty that isn't there leaves a credit" {
  difference = rota([("overtime", "Ann", 5)]).minus(rota([("overtime", "Bob", 5)]))
  expect difference.penalties() == [
    Penalty { level: "overtime", source: "Ann", amount: 5, count: 1 },
    Penalty { level: "overtime", source: "Bob", amount: 5, count: -1 },
  ]
}

test "a score can be added to itself, or subtracted from itself" {
  var score = rota([("rules", "Ann", 1), ("wishes", "Bob", 2)])
  score.add(score)
  expect score.total("wishes") == 4
  score.subtract(score)
  expect score == rota([])
}

test "an overflow on the last level leaves the first unchanged" {
  big = rota([("rules", "Ann", 1), ("wishes", "Cat", 1), ("wishes", "Bob", Int.max_value())])
  var score = copy big
  expect score.add(big) fails :overflow("Bob")
  expect score.subtract(rota([]).minus(big)) fails :overflow("Bob")
  expect score == big
}

test "an overflow on the tenth level leaves the others unchanged" {
  var score = Score(seniority(10))
  score.penalize("n1", "Ann", 1)
  score.penalize("n9", "Cy", 2)
  score.penalize("n10", "Bob", 9223372036854775807)
  before = copy score
  expect score.add(score) fails :overflow("Bob")
  expect score == before
  score.subtract(score)
  expect score == Score(seniority(10))
}

test "scores with different levels don't mix" {
  var score = Score(Levels([Level.summed("a"), Level.summed("b")]))
  other = Score(match each(0..4) {
    0 => Levels([Level.summed("a")])
    1 => Levels([Level.summed("b"), Level.summed("a")])
    2 => Levels([Level.summed("a"), Level.worst_first("b")])
    else => Levels([Level.summed("a"), Level.bounded("b", max: 9)])
  })

  expect score.add(other) fails :different_levels
  expect score.subtract(other) fails :different_levels
}
