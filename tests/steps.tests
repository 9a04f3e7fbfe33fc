// Takes the same steps in the package and in the model, on generated levels and with numbers of
// every size, and compares all that a user can see after each step.

import layered { Level, Levels, Penalty, Score }
import ./generated { Change, LevelKind, LevelKinds, Person, Unused, below, level_names, levels_of }
import ./model

// The first three change only the left score. A penalty on both sides, from different people, keeps
// a level tied without its being the same, so that a lower one decides.
type Step = penalize(Change) | add | subtract | penalize_both(Change, Person) | swap_sides
type Steps = List<Step> where it.size <= 40

// A score, and the model of it.
data Pair { real: Score, plain: List<Penalty> = [] }

fn Pair.penalize(edit self, penalty: Penalty) {
  @real.penalize(penalty.level, penalty.source, penalty.amount, penalty.count) catch error {
    expect error is :overflow(source) and model.overflowing(@plain + [penalty]).has(source)
    return
  }

  @plain.push(penalty)
}

fn Pair.combine(edit self, other: Pair, is_subtracted: Bool) {
  // Merging the model's lists keeps them from doubling at every step.
  listed = model.penalties(other.real.levels.ranked, other.plain)
  next = @plain + if is_subtracted { model.negated(listed) } else { listed }
  {
    if is_subtracted { @real.subtract(other.real) } else { @real.add(other.real) }
  } catch error {
    expect error is :overflow(source) and model.overflowing(next).has(source)
    return
  }

  @plain = next
}

fn expect_agreement(levels: [Level], left: Pair, right: Pair) {
  expect model.overflowing(left.plain) == []
  listed = model.penalties(levels, left.plain)
  expect left.real.penalties() == listed
  expect (left.real == right.real) == (listed == model.penalties(levels, right.plain))
  for level in levels {
    expect left.real.total(level.name) == model.total(left.plain, level)
  }

  comparison = model.compare(levels, left.plain, right.plain)
  expect left.real.compare(right.real) == comparison
  expect left.real.is_better_than(right.real) == (comparison is :better(_))
}

fn take_steps(kinds: [LevelKind], steps: [Step], unused: Unused = 0) {
  levels = levels_of(kinds)
  var left = Pair { real: Score(below(unused, levels)) }
  var right = Pair { real: Score(below(unused, levels)) }
  for step in steps {
    match step {
      :penalize(change) => left.penalize(change.penalty(levels))
      :add => left.combine(right, is_subtracted: false)
      :subtract => left.combine(right, is_subtracted: true)
      :penalize_both(change, person) => {
        left.penalize(change.penalty(levels))
        right.penalize(Change { ..change, person }.penalty(levels))
      }
      :swap_sides => swap(edit left, edit right)
    }

    expect_agreement(levels, left, right)
    expect_agreement(levels, right, left)
  }
}

test "the model agrees on generated levels" (kinds: LevelKinds, steps: Steps) {
  take_steps(kinds, steps)
}

test "the model agrees on levels that are far from the top" (kinds: LevelKinds, steps: Steps) {
  take_steps(kinds, steps, unused: each(6, 10))
}

test "the model agrees on every two kinds of level" (steps: Steps) {
  take_steps([each(LevelKind.all), each(LevelKind.all)], steps)
}

// Generated steps seldom tie four levels, or have two huge amounts that differ by one.
test "the least difference decides at any rank, against the greatest at all those below" {
  levels = levels_of(List.filled(level_names.size, each(LevelKind.all)))
  deciding = each(0..levels.size)
  amount = each(2, (1 << 53) + 1, Int.max_value())
  var a = Pair { real: Score(Levels(levels)) }, b = Pair { real: Score(Levels(levels)) }
  for rank, level in levels {
    penalty = Penalty { level: level.name, source: "Ann", amount, count: 1 }
    if rank < deciding { a.penalize(penalty) }
    if rank == deciding { a.penalize(Penalty { ..penalty, amount: amount - 1 }) }
    if rank > deciding { a.penalize(Penalty { ..penalty, amount: Int.max_value() }) }
    if rank <= deciding { b.penalize(Penalty { ..penalty, source: "Bob" }) }
  }

  expect a.real.compare(b.real) is :better(reason) and reason.level == levels[deciding].name
  expect_agreement(levels, a, b)
  expect_agreement(levels, b, a)
}
