// Takes the same steps on a prepared score and in the model, and after each one compares what every
// label selects and how every position groups.

import layered { IndexedScore, Level, Levels, Penalty, Score }
import ./generated { Change, LevelKinds, Unused, below, levels_of }
import ./helpers { score_with }
import ./model

// There are few labels, so that sources often share or repeat one. One is the start of another,
// and one makes names that are too long for the index to copy.
table Label | word: Str {
  empty     | ""
  short     | "Zo"
  long      | "Zoë"
  rule      | "load"
  wordy     | "no more than two night shifts in a row, and none before leave"
}

type Labels = List<Label> where it.size <= 3
data Labeled { change: Change, labels: Labels }
type Batch = List<Labeled> where it.size <= 5

type Step =
  | penalize(Labeled)
  | add(Batch)
  | subtract(Batch)
  | replace(Labels, Batch)
  | replace_with_those_that_match(Labels, Batch)

type Steps = List<Step> where it.size <= 16

fn words(labels: [Label]) -> List<Text> { labels.map(label => label.word) }

fn Labeled.penalty(self, levels: [Level]) -> Penalty {
  Penalty { ..@change.penalty(levels), source: words(@labels).join("/") }
}

// Those of the batch that a score can hold.
fn penalties_in(batch: [Labeled], levels: [Level]) -> List<Penalty> {
  var held = List<Penalty>()
  for each in batch {
    if model.overflowing(held + [each.penalty(levels)]) == [] { held.push(each.penalty(levels)) }
  }

  model.penalties(levels, held)
}

// A prepared score, and the model of it.
data Pair {
  // The levels that get penalties, which are all that the model has.
  levels: List<Level>,
  // The same below the unused ones. They're declared apart from the prepared score's own, so the
  // steps also show that equal levels mix.
  declared: Levels,
  real: IndexedScore,
  plain: List<Penalty>,
}

fn Pair.take_step(edit self, step: Step) {
  match step {
    :penalize(labeled) => {
      each = labeled.penalty(@levels)
      @change(
        [each],
        (edit real) => real.penalize(each.level, each.source, each.amount, each.count),
      )
    }
    :add(batch) => {
      other = score_with(@declared, penalties_in(batch, @levels))
      @change(other.penalties(), (edit real) => real.add(other))
    }
    :subtract(batch) => {
      other = score_with(@declared, penalties_in(batch, @levels))
      @change(model.negated(other.penalties()), (edit real) => real.subtract(other))
    }
    :replace(labels, batch) => @replace(words(labels), penalties_in(batch, @levels))
    :replace_with_those_that_match(labels, batch) => {
      @replace(words(labels), model.select(penalties_in(batch, @levels), words(labels)))
    }
  }
}

fn Pair.change<E>(edit self, added: [Penalty], call: fn(edit IndexedScore) fails E) {
  fits = model.overflowing(@plain + added) == []
  call(edit @real) catch _ {
    expect not fits
    return
  }

  expect fits
  @plain = model.penalties(@levels, @plain + added)
}

fn Pair.replace(edit self, labels: [Text], penalties: [Penalty]) {
  before = copy @real.score
  fresh = score_with(@declared, penalties)
  strays = penalties.map(each => each.source).filter(each => not model.has_any_label(each, labels))
  removed = @real.replace(labels, fresh) catch error {
    expect error is :stray_source(source) and strays.has(source)
    return
  }

  expect strays == []
  expect removed.penalties() == model.select(@plain, labels)
  expect fresh.is_better_than(removed) == @real.score.is_better_than(before)
  expect removed.is_better_than(fresh) == before.is_better_than(@real.score)
  @plain = model.penalties(@levels, model.replace(@plain, labels, penalties))

  var undone = copy @real
  expect undone.replace(labels, removed) == fresh
  expect undone.score == before
}

fn Pair.expect_agreement(self, earlier: Pair) {
  expect @real.score.penalties() == @plain
  for label in words(Label.all) {
    expect @real.select([label]) == score_with(@declared, model.select(@plain, [label]))
  }

  for position in 1..=4 {
    groups = @real.score.break_down(position)
    expect groups.map(group => (group.name, group.score.penalties()))
      == model.break_down(@levels, @plain, position)
    expect @real.score.compare_by(earlier.real.score, position)
      == model.compare_by(@levels, @plain, earlier.plain, position)
  }
}

fn take_steps(kinds: LevelKinds, start: Batch, steps: Steps, unused: Unused = 0) {
  levels = levels_of(kinds)
  plain = penalties_in(start, levels)
  var pair = Pair {
    levels,
    declared: below(unused, levels),
    real: IndexedScore(score_with(below(unused, levels), plain)),
    plain,
  }

  for step in steps {
    earlier = copy pair
    pair.take_step(step)
    pair.expect_agreement(earlier)
  }
}

test "the model agrees on labels" (kinds: LevelKinds, start: Batch, steps: Steps) {
  take_steps(kinds, start, steps)
}

test "the model agrees on labels far from the top" (kinds: LevelKinds, start: Batch, steps: Steps) {
  take_steps(kinds, start, steps, unused: 7)
}
