// A small planner that uses the package. It starts with Ann on every shift, and hands a shift to
// someone else for as long as that improves the score.

import layered { Flattener, IndexedScore, Level, Levels, Score }

table Shift | hours: Int {
  monday    | 8
  tuesday   | 8
  wednesday | 12
  thursday  | 8
  friday    | 8
  saturday  | 4
  sunday    | 4
}

table Nurse | title: Str | leave: Shift | dislikes: Shift {
  ann       | "Ann"      | :monday      | :saturday
  bob       | "Bob"      | :friday      | :sunday
  cat       | "Cat"      | :tuesday     | :friday
}

type Rota = Map<Shift, Nurse>

// Each source's name has a rule and then a nurse, as in "leave/Ann/monday".
const rule_position = 1
const nurse_position = 2

// One nurse's part of a rota's score.
fn score_for(levels: Levels, rota: Rota, nurse: Nurse) -> Score {
  var score = Score(levels), hours = 0
  for shift, assigned in rota {
    if assigned != nurse { continue }
    hours += shift.hours
    who_and_when = "{nurse.title}/{shift.name}"
    if shift == nurse.leave { score.penalize("leave", "leave/{who_and_when}", 1) }
    if shift == nurse.dislikes { score.penalize("wishes", "dislike/{who_and_when}", 1) }
  }

  score.penalize("hours", "load/{nurse.title}", hours)
  score
}

// Makes the first handover that improves the score, and returns false if there isn't one.
fn improve(levels: Levels, edit rota: Rota, edit indexed: IndexedScore) -> Bool {
  for shift in Shift.all {
    for nurse in Nurse.all.filter(each => each != rota[shift]) {
      var next = copy rota
      next[shift] = nurse

      // Only the two nurses who are involved are scored again.
      labels: List<Text> = [rota[shift].title, nurse.title]
      fresh = score_for(levels, next, rota[shift]).plus(score_for(levels, next, nurse))
      removed = indexed.replace(labels, fresh)

      // The whole score is better if their part is. That's quick to find out, however large it is.
      if fresh.is_better_than(removed) {
        Console.print(
          "{nurse.title} takes {shift.name}: {fresh.compare_by(removed, nurse_position)}"
        )
        rota = next
        return true
      }

      indexed.replace(labels, removed)
    }
  }

  false
}

fn print_groups(heading: Str, score: Score, position: Int) {
  Console.print(heading)
  for group in score.break_down(position) {
    totals = score.levels.ranked.map(level => "{level.name} {group.score.total(level.name)}")
    Console.print("  {group.name}: {totals.join(", ")}")
  }
}

fn plan_rota() {
  levels = Levels([Level.summed("leave"), Level.worst_first("hours"), Level.summed("wishes")])
  var rota = Map.of(Shift.all, shift => (shift, Nurse.ann)), indexed = IndexedScore(Score(levels))
  for nurse in Nurse.all { indexed.add(score_for(levels, rota, nurse)) }

  while improve(levels, edit rota, edit indexed) {}
  print_groups("left, by rule:", indexed.score, rule_position)
  print_groups("left, by nurse:", indexed.score, nurse_position)
}

// A tool that minimizes one number needs levels that are all summed and bounded.
fn flatten_for_a_solver() {
  levels = Levels([Level.bounded("leave", max: 3), Level.bounded("overtime", max: 99)])
  flattener = Flattener(levels)
  var score = Score(levels)
  score.penalize("leave", "Ann on monday", 1)
  score.penalize("overtime", "Bob", 12)
  Console.print("weights {flattener.weights} flatten a score to {flattener.flatten(score)}")
}

fn main() {
  flatten_for_a_solver()
  plan_rota()
}
