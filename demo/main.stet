// A small planner that uses the package. It starts with Ann on every shift, and hands a shift to
// someone else for as long as that improves the score.

import layered { Flattener, Level, Levels, Score }

table Shift | hours: Int {
  monday    | 8
  tuesday   | 8
  wednesday | 12
  thursday  | 8
  friday    | 8
  saturday  | 4
  sunday    | 4
}

table Nurse | title: Str | leave: Shift | dislikes: Shift {
  ann       | "Ann"      | :monday      | :saturday
  bob       | "Bob"      | :friday      | :sunday
  cat       | "Cat"      | :tuesday     | :friday
}

type Rota = Map<Shift, Nurse>

// One nurse's part of a rota's score.
fn score_for(levels: Levels, rota: Rota, nurse: Nurse) -> Score {
  var score = Score(levels), hours = 0
  for shift, assigned in rota {
    if assigned != nurse { continue }
    hours += shift.hours
    source = "{nurse.title} on {shift.name}"
    if shift == nurse.leave { score.penalize("leave", source, 1) }
    if shift == nurse.dislikes { score.penalize("wishes", source, 1) }
  }

  score.penalize("hours", nurse.title, hours)
  score
}

// Makes the first handover that improves the score, and returns false if there isn't one.
fn improve(edit rota: Rota, edit score: Score) -> Bool {
  for shift in Shift.all {
    for nurse in Nurse.all.filter(each => each != rota[shift]) {
      var next = copy rota, change = Score(score.levels)
      next[shift] = nurse

      // Only the two nurses who are involved are scored again.
      for involved in [rota[shift], nurse] {
        change.subtract(score_for(score.levels, rota, involved))
        change.add(score_for(score.levels, next, involved))
      }

      // A change is an improvement if it's better than no change. That's quick to find out, however
      // large the whole score is.
      if change.is_better_than(Score(score.levels)) {
        next_score = score.plus(change)
        Console.print("{nurse.title} takes {shift.name}: {next_score.compare(score)}")
        (rota, score) = (next, next_score)
        return true
      }
    }
  }

  false
}

fn plan_rota() {
  levels = Levels([Level.summed("leave"), Level.worst_first("hours"), Level.summed("wishes")])
  var rota = Map.of(Shift.all, shift => (shift, Nurse.ann)), score = Score(levels)
  for nurse in Nurse.all { score.add(score_for(levels, rota, nurse)) }

  while improve(edit rota, edit score) {}
  for penalty in score.penalties() {
    Console.print("left on {penalty.level}: {penalty.source}, {penalty.amount}")
  }
}

// A tool that minimizes one number needs levels that are all summed and bounded.
fn flatten_for_a_solver() {
  levels = Levels([Level.bounded("leave", max: 3), Level.bounded("overtime", max: 99)])
  flattener = Flattener(levels)
  var score = Score(levels)
  score.penalize("leave", "Ann on monday", 1)
  score.penalize("overtime", "Bob", 12)
  Console.print("weights {flattener.weights} flatten a score to {flattener.flatten(score)}")
}

fn main() {
  plan_rota()
  flatten_for_a_solver()
}
