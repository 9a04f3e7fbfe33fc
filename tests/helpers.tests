import layered { Level, Levels, Score }

pub fn rota_levels() -> Levels {
  Levels([Level.summed("rules"), Level.worst_first("overtime"), Level.summed("wishes")])
}

// A score on the rota's levels, from each penalty's level, source and amount.
pub fn rota(penalties: [(Str, Str, Int)]) -> Score {
  var score = Score(rota_levels())
  for (level, source, amount) in penalties { score.penalize(level, source, amount) }
  score
}
