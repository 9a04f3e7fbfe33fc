// Every call, on a score that's large in each way that one can be. At this size, work that grows by
// the square of the input runs past a test's limit on steps, however fast the machine is.

import layered { Flattener, Group, IndexedScore, Level, Levels, Penalty, Score }
import ./helpers { rota, score_with, totals }

const many = 200_000

// Gives a score the penalties and then takes them away, one call at a time, and reads all of it in
// between. They have to be in the order that a score lists them.
fn use_every_call(levels: Levels, penalties: [Penalty], sources_to_blame: Int) {
  empty = Score(levels)
  var score = score_with(levels, penalties)
  expect score.penalties() == penalties
  expect levels.ranked.sum(level => Int(score.total(level.name)))
    == penalties.sum(each => each.amount)
  expect empty.is_better_than(score)
  expect score.compare(empty) is :worse(reason) and reason.sources.size == sources_to_blame
  expect score.compare(score) == :tie
  expect score.plus(score).minus(score) == score

  for each in penalties {
    score.penalize(each.level, each.source, each.amount, count: -1)
  }

  expect score == empty
}

test "every call copes with many levels" {
  levels = Levels(List.filled_by(many, rank => Level.bounded("nurse {rank}", max: 0)))
  penalties =
    levels.ranked.map(level => Penalty { level: level.name, source: "Ann", amount: 1, count: 1 })
  use_every_call(levels, penalties, sources_to_blame: 1)
  expect Flattener(levels).flatten(Score(levels)) == 0
}

test "an overshoot from many sources is flattened above many levels" {
  levels = Levels(List.filled_by(many, rank => Level.bounded("rule {rank}", max: 0)))
  flattener = Flattener(levels, accept_overshoot: true)
  var score = Score(levels)
  for nurse in 0..many { score.penalize("rule 0", "nurse {nurse}", 1) }
  expect flattener.flatten(score) == many

  for nurse in 0..many { score.penalize("rule 0", "nurse {nurse}", Int.max_value()) }
  expect flattener.flatten(score) fails :out_of_bounds("rule 0")
}

test "every call copes with many sources" {
  penalties = List.filled_by(many, at => {
    Penalty { level: "hours", source: "nurse {at.zero_pad(6)}", amount: 8, count: 1 }
  })

  level = each(Level.summed("hours"), Level.worst_first("hours"))
  use_every_call(Levels([level]), penalties, sources_to_blame: many)
}

test "every call copes with many amounts" {
  penalties = List.filled_by(many, at => Penalty {
    level: "hours",
    source: "Ann",
    amount: many - at,
    count: 1,
  })

  level = each(Level.summed("hours"), Level.worst_first("hours"))
  use_every_call(Levels([level]), penalties, sources_to_blame: 1)
}

test "a small move costs little, however large the score that it's added to" {
  levels = Levels([Level.worst_first("hours")])
  var score = Score(levels), move = Score(levels)
  move.penalize("hours", "Ann", 1)
  for amount in 1..=many {
    score.penalize("hours", "Bob", amount)
    score.add(move)
  }

  for _ in 0..many { score.subtract(move) }
  expect score.total("hours") == many * (many + 1) / 2
}

fn nurse_score(nurse: Int, amount: Int) -> Score {
  rota([
    ("rules", "rest/n{nurse}/mon", amount),
    ("rules", "rest/n{nurse}/tue", amount),
    ("overtime", "load/n{nurse}", amount),
    ("wishes", "late/n{nurse}/sat", amount),
    ("wishes", "late/n{nurse}/sun", amount),
  ])
}

// Each has five sources.
const nurses = many / 5

test "selecting and replacing cost little among many sources, with other changes in between" {
  var score = rota([])
  for nurse in 0..nurses { score.add(nurse_score(nurse, nurse + 1)) }

  var indexed = IndexedScore(score)
  for nurse in 0..nurses {
    extra = rota([("wishes", "late/n{nurse}/fri", 1)])
    indexed.add(extra)
    indexed.penalize("wishes", "late/n{nurse}/fri", 1)
    indexed.subtract(extra)
    expect indexed.replace(["n{nurse}"], nurse_score(nurse, 1)).total("wishes") == 2 * nurse + 3

    // Many sources have had this label, but none has it now.
    expect indexed.select(["fri"]) == rota([])
  }

  expect totals(indexed.score) == [2 * nurses, nurses, 2 * nurses]
}

test "selecting and replacing cope with many labels, and with one that's given many times" {
  labels = List.filled_by(many, at => "n{at}") + List.filled<Text>(many, "load")
  var score = rota([])
  for at in 0..many { score.penalize("overtime", "load/n{at}", 8) }

  var indexed = IndexedScore(score)
  expect indexed.replace(labels, score) == score
  expect indexed.replace(["load"], rota([])) == score
  expect indexed.score == rota([])
}

// The large group sorts last, so a sort may compare it with each of the others.
test "grouping copes with many groups beside one that has many amounts" {
  var score = rota([])
  for amount in 1..=many / 2 { score.penalize("overtime", "load/pool", amount) }
  for at in 1..=many / 2 { score.penalize("overtime", "load/n{at}", many + at % 2) }

  groups = score.break_down(2)
  expect groups.size == many / 2 + 1
  expect groups.first()?.name == "n1" and groups.last()?.name == "pool"
  expect score.compare_by(rota([]), 2) is :worse(reason) and reason.sources.size == many / 4
}

test "selecting and replacing cope with one source that has many amounts" {
  var score = rota([])
  for amount in 1..=many { score.penalize("overtime", "load/Ann", amount) }

  var indexed = IndexedScore(score)
  expect indexed.select(["Ann"]) == score
  expect indexed.replace(["load"], rota([])) == score
}

test "the calls on labels cope with many levels" {
  levels = Levels(List.filled_by(many, rank => Level.worst_first("level {rank}")))
  var score = Score(levels)
  for level in levels.ranked { score.penalize(level.name, "load/Ann", 1) }

  expect score.break_down(2) == [Group { name: "Ann", score }]
  expect score.compare_by(score, 2) == :tie
  var indexed = IndexedScore(score)
  expect indexed.replace(["Ann"], Score(levels)) == score
}
