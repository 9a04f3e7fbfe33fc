import layered { Level, Levels, Penalty, Score }

pub fn rota_levels() -> Levels {
  Levels([Level.summed("rules"), Level.worst_first("overtime"), Level.summed("wishes")])
}

// A score on the rota's levels, from each penalty's level, source and amount.
pub fn rota(penalties: [(Str, Str, Int)]) -> Score {
  var score = Score(rota_levels())
  for (level, source, amount) in penalties { score.penalize(level, source, amount) }
  score
}

// Generated penalties have only a few levels, sources and amounts, so that they often meet.
pub type LevelName = rules | overtime | wishes
pub type Person = ann | bob | cat
pub type SmallAmount = Int where 0 <= it <= 4
pub data Entry { level: LevelName, person: Person, amount: SmallAmount, is_credit: Bool }

pub fn penalties_of(entries: [Entry]) -> List<Penalty> {
  entries.map(entry => Penalty {
    level: entry.level.name,
    source: entry.person.name,
    amount: entry.amount,
    count: if entry.is_credit { -1 } else { 1 },
  })
}

pub fn score_of(entries: [Entry]) -> Score {
  var score = rota([])
  for each in penalties_of(entries) {
    score.penalize(each.level, each.source, each.amount, each.count)
  }

  score
}

// A score on a ward's levels, from each penalty's level, source and amount.
pub fn ward(penalties: [(Str, Str, Int)]) -> Score {
  levels = Levels([Level.summed("rules"), Level.worst_first("hours"), Level.summed("wishes")])
  var score = Score(levels)
  for (level, source, amount) in penalties { score.penalize(level, source, amount) }
  score
}

pub fn whole_ward() -> Score {
  ward([
    ("rules", "clash/Ann/Bob", 2),
    ("rules", "rest/Ann/mon", 1),
    ("rules", "rest/Cat/tue", 3),
    ("hours", "load/Ann", 40),
    ("hours", "load/Bob", 44),
    ("hours", "load/Cat", 36),
    ("wishes", "late/Bob/sun", 5),
    ("wishes", "budget", 7),
  ])
}

// Ann's and Bob's part of the ward after a move.
pub fn fresh_pair() -> Score {
  ward([
    ("rules", "rest/Bob/wed", 1),
    ("hours", "load/Ann", 42),
    ("hours", "load/Bob", 42),
    ("wishes", "late/Ann/sun", 90),
  ])
}

pub fn totals(score: Score) -> List<i128> {
  score.levels.ranked.map(level => score.total(level.name))
}

pub fn sources(score: Score) -> List<Text> { score.penalties().map(each => each.source) }

// Strict seniority, where each person's wishes are a level.
pub fn seniority(people: Size) -> Levels {
  Levels(List.filled_by(people, rank => Level.summed("n{rank + 1}")))
}
