import layered { Level, Levels, Penalty, Score }

pub fn rota_levels() -> Levels {
  Levels([Level.summed("rules"), Level.worst_first("overtime"), Level.summed("wishes")])
}

// Adds the penalties one call at a time, in the order given.
pub fn score_with(levels: Levels, penalties: [Penalty]) -> Score {
  var score = Score(levels)
  for each in penalties {
    score.penalize(each.level, each.source, each.amount, each.count)
  }

  score
}

// A score with these totals, from the top level down.
pub fn with_totals(levels: Levels, totals: [Int]) -> Score {
  score_with(levels, List.filled_by(totals.size, rank => {
    Penalty { level: levels.ranked[rank].name, source: "Ann", amount: 1, count: totals[rank] }
  }))
}

// A score on the rota's levels, from each penalty's level, source and amount.
pub fn rota(penalties: [(Str, Str, Int)]) -> Score {
  score_with(
    rota_levels(),
    penalties.map(((level, source, amount)) => Penalty { level, source, amount, count: 1 }),
  )
}

pub fn whole_rota() -> Score {
  rota([
    ("rules", "clash/Ann/Bob", 2),
    ("rules", "rest/Ann/mon", 1),
    ("rules", "rest/Cat/tue", 3),
    ("overtime", "load/Ann", 40),
    ("overtime", "load/Bob", 44),
    ("overtime", "load/Cat", 36),
    ("wishes", "late/Bob/sun", 5),
    ("wishes", "budget", 7),
  ])
}

// Ann's and Bob's part of the rota after a move.
pub fn fresh_pair() -> Score {
  rota([
    ("rules", "rest/Bob/wed", 1),
    ("overtime", "load/Ann", 42),
    ("overtime", "load/Bob", 42),
    ("wishes", "late/Ann/sun", 90),
  ])
}

pub fn totals(score: Score) -> List<i128> {
  score.levels.ranked.map(level => score.total(level.name))
}

pub fn sources(score: Score) -> List<Text> { score.penalties().map(each => each.source) }

// Strict seniority, where each person's wishes are a level.
pub fn seniority(people: Size) -> Levels {
  Levels(List.filled_by(people, rank => Level.summed("n{rank + 1}")))
}
