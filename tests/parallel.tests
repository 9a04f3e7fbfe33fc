import layered { IndexedScore, Levels, Score }
import parallel
import ./helpers { whole_rota }

// Tries shorter and shorter weeks for Ann, down to a limit.
fn search(take plan: IndexedScore, least_hours: Int) -> Score {
  for hours in reverse least_hours..50 {
    var fresh = Score(plan.score.levels)
    fresh.penalize("overtime", "load/Ann", hours)
    removed = plan.replace(["Ann"], fresh)
    if not fresh.is_better_than(removed) { plan.replace(["Ann"], removed) }
  }

  plan.score
}

test "parallel searches that are set up as README.md says agree with copies searched in turn" {
  start = whole_rota()
  results = parallel.filled_by(16, least_hours => {
    levels = Levels(start.levels.ranked.value)
    search(IndexedScore(Score(levels).plus(start)), least_hours)
  })

  prepared = IndexedScore(start)
  expect results == List.filled_by(16, least_hours => search(prepared, least_hours))
  expect results[0].is_better_than(results[1]) and results[1].is_better_than(start)
}
