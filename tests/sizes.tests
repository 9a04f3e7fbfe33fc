// Every call, on a score that's large in each way that one can be. At this size, work that grows by
// the square of the input runs past a test's limit on steps, however fast the machine is.

import layered { Flattener, Level, Levels, Penalty, Score }

const many = 200_000

// Gives a score the penalties and then takes them away, one call at a time, and reads all of it in
// between. They have to be in the order that a score lists them.
fn use_every_call(levels: Levels, penalties: [Penalty], sources_to_blame: Int) {
  empty = Score(levels)
  var score = Score(levels)
  for each in penalties { score.penalize(each.level, each.source, each.amount) }

  expect score.penalties() == penalties
  expect levels.ranked.sum(level => Int(score.total(level.name)))
    == penalties.sum(each => each.amount)
  expect empty.is_better_than(score)
  expect score.compare(empty) is :worse(reason) and reason.sources.size == sources_to_blame
  expect score.compare(score) == :tie
  expect score.plus(score).minus(score) == score

  for each in penalties {
    score.penalize(each.level, each.source, each.amount, count: -1)
  }

  expect score == empty
}

test "every call copes with many levels" {
  levels = Levels(List.filled_by(many, rank => Level.bounded("nurse {rank}", max: 0)))
  penalties =
    levels.ranked.map(level => Penalty { level: level.name, source: "Ann", amount: 1, count: 1 })
  use_every_call(levels, penalties, sources_to_blame: 1)
  expect Flattener(levels).flatten(Score(levels)) == 0
}

test "every call copes with many sources" {
  penalties = List.filled_by(many, at => {
    Penalty { level: "hours", source: "nurse {at.zero_pad(6)}", amount: 8, count: 1 }
  })

  level = each(Level.summed("hours"), Level.worst_first("hours"))
  use_every_call(Levels([level]), penalties, sources_to_blame: many)
}

test "every call copes with many amounts" {
  penalties = List.filled_by(many, at => Penalty {
    level: "hours",
    source: "Ann",
    amount: many - at,
    count: 1,
  })

  level = each(Level.summed("hours"), Level.worst_first("hours"))
  use_every_call(Levels([level]), penalties, sources_to_blame: 1)
}

test "a small move costs little, however large the score that it's added to" {
  levels = Levels([Level.worst_first("hours")])
  var score = Score(levels), move = Score(levels)
  move.penalize("hours", "Ann", 1)
  for amount in 1..=many {
    score.penalize("hours", "Bob", amount)
    score.add(move)
  }

  for _ in 0..many { score.subtract(move) }
  expect score.total("hours") == many * (many + 1) / 2
}
