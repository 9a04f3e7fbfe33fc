import layered { Level, Levels, Penalty, Score }

pub fn rota_levels() -> Levels {
  Levels([Level.summed("rules"), Level.worst_first("overtime"), Level.summed("wishes")])
}

// A score on the rota's levels, from each penalty's level, source and amount.
pub fn rota(penalties: [(Str, Str, Int)]) -> Score {
  var score = Score(rota_levels())
  for (level, source, amount) in penalties { score.penalize(level, source, amount) }
  score
}

// Generated penalties have only a few levels, sources and amounts, so that they often meet.
pub type LevelName = rules | overtime | wishes
pub type Person = ann | bob | cat
pub type SmallAmount = Int where 0 <= it <= 4
pub data Entry { level: LevelName, person: Person, amount: SmallAmount, is_credit: Bool }

pub fn penalties_of(entries: [Entry]) -> List<Penalty> {
  entries.map(entry => Penalty {
    level: entry.level.name,
    source: entry.person.name,
    amount: entry.amount,
    count: if entry.is_credit { -1 } else { 1 },
  })
}

pub fn score_of(entries: [Entry]) -> Score {
  var score = rota([])
  for each in penalties_of(entries) {
    score.penalize(each.level, each.source, each.amount, each.count)
  }

  score
}
