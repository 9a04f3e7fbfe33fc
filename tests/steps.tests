// Takes the same steps in the package and in the model, on generated levels and with numbers of
// every size, and compares all that a user can see after each step.

import layered { Level, Levels, Penalty, Score }
import ./helpers { Person }
import ./model

pub type LevelKind = summed | bounded | worst_first
pub type LevelKinds = List<LevelKind> where 1 <= it.size <= 5

// Most numbers are one of a few, so that large penalties meet, tie and overflow as small ones do.
pub type Number =
  | one
  | small(Offset)
  | near_2_to_32(Offset)
  | near_half(Offset)
  | near_max(Offset)
  | other(Natural)

pub type Offset = Int where 0 <= it <= 3
pub type Natural = Int where it >= 0

fn Number.value(self) -> Int {
  match self {
    :one => 1
    :small(offset) => offset
    :near_2_to_32(offset) => (1 << 32) - 1 + offset
    :near_half(offset) => Int.max_value() / 2 - 1 + offset
    :near_max(offset) => Int.max_value() - offset
    :other(number) => number
  }
}

// One of the amount and the count is usually small, or nearly every change would overflow.
pub type Sizes = large_amount(Number, Offset) | large_count(Offset, Number) | both(Number, Number)
pub data Change { rank: u8, person: Person, sizes: Sizes, is_credit: Bool }

pub fn Change.penalty(self, levels: [Level]) -> Penalty {
  (amount, count): (Int, Int) = match @sizes {
    :large_amount(large, small) => (large.value(), small)
    :large_count(small, large) => (small, large.value())
    :both(first, second) => (first.value(), second.value())
  }

  level = levels[@rank % levels.size].name
  Penalty { level, source: @person.name, amount, count: if @is_credit { -count } else { count } }
}

// The first three change only the left score. A penalty on both sides, from different people, keeps
// a level tied without its being the same, so that a lower one decides.
type Step = penalize(Change) | add | subtract | penalize_both(Change, Person) | swap_sides
type Steps = List<Step> where it.size <= 40

// A score, and the model of it.
data Pair { real: Score, plain: List<Penalty> = [] }

fn Pair.penalize(edit self, penalty: Penalty) {
  @real.penalize(penalty.level, penalty.source, penalty.amount, penalty.count) catch error {
    expect error is :overflow(source) and model.overflowing(@plain + [penalty]).has(source)
    return
  }

  @plain.push(penalty)
}

fn Pair.combine(edit self, other: Pair, is_subtracted: Bool) {
  // Merging the model's lists keeps them from doubling at every step.
  listed = model.penalties(other.real.levels.ranked, other.plain)
  next = @plain + if is_subtracted { model.negated(listed) } else { listed }
  {
    if is_subtracted { @real.subtract(other.real) } else { @real.add(other.real) }
  } catch error {
    expect error is :overflow(source) and model.overflowing(next).has(source)
    return
  }

  @plain = next
}

fn expect_agreement(levels: [Level], left: Pair, right: Pair) {
  expect model.overflowing(left.plain) == []
  listed = model.penalties(levels, left.plain)
  expect left.real.penalties() == listed
  expect (left.real == right.real) == (listed == model.penalties(levels, right.plain))
  for level in levels {
    expect left.real.total(level.name) == model.total(left.plain, level)
  }

  comparison = model.compare(levels, left.plain, right.plain)
  expect left.real.compare(right.real) == comparison
  expect left.real.is_better_than(right.real) == (comparison is :better(_))
}

// The names aren't in alphabetical order, so that sorting by name can't pass for sorting by rank.
const level_names: List<Text> = ["rules", "hours", "wishes", "cost", "travel"]

pub fn levels_of(kinds: [LevelKind]) -> List<Level> {
  List.filled_by(kinds.size, rank => match kinds[rank] {
    :summed => Level.summed(level_names[rank])
    :bounded => Level.bounded(level_names[rank], max: 3, min: -1)
    :worst_first => Level.worst_first(level_names[rank])
  })
}

// A score stores its top few levels in one way, and the rest in another. So the levels that a test
// uses go below some that it doesn't.
pub type Unused = Int where 0 <= it <= 10

pub fn below(unused: Unused, levels: [Level]) -> Levels {
  Levels(List.filled_by(unused, rank => Level.summed("unused {rank}")) + levels)
}

fn take_steps(kinds: [LevelKind], steps: [Step], unused: Unused = 0) {
  levels = levels_of(kinds)
  var left = Pair { real: Score(below(unused, levels)) }
  var right = Pair { real: Score(below(unused, levels)) }
  for step in steps {
    match step {
      :penalize(change) => left.penalize(change.penalty(levels))
      :add => left.combine(right, is_subtracted: false)
      :subtract => left.combine(right, is_subtracted: true)
      :penalize_both(change, person) => {
        left.penalize(change.penalty(levels))
        right.penalize(Change { ..change, person }.penalty(levels))
      }
      :swap_sides => swap(edit left, edit right)
    }

    expect_agreement(levels, left, right)
    expect_agreement(levels, right, left)
  }
}

test "the model agrees on generated levels" (kinds: LevelKinds, steps: Steps) {
  take_steps(kinds, steps)
}

test "the model agrees on levels that are far from the top" (kinds: LevelKinds, steps: Steps) {
  take_steps(kinds, steps, unused: each(6, 10))
}

test "the model agrees on every two kinds of level" (steps: Steps) {
  take_steps([each(LevelKind.all), each(LevelKind.all)], steps)
}

// Generated steps seldom tie four levels, or have two huge amounts that differ by one.
test "the least difference decides at any rank, against the greatest at all those below" {
  levels = levels_of(List.filled(level_names.size, each(LevelKind.all)))
  deciding = each(0..levels.size)
  amount = each(2, (1 << 53) + 1, Int.max_value())
  var a = Pair { real: Score(Levels(levels)) }, b = Pair { real: Score(Levels(levels)) }
  for rank, level in levels {
    penalty = Penalty { level: level.name, source: "Ann", amount, count: 1 }
    if rank < deciding { a.penalize(penalty) }
    if rank == deciding { a.penalize(Penalty { ..penalty, amount: amount - 1 }) }
    if rank > deciding { a.penalize(Penalty { ..penalty, amount: Int.max_value() }) }
    if rank <= deciding { b.penalize(Penalty { ..penalty, source: "Bob" }) }
  }

  expect a.real.compare(b.real) is :better(reason) and reason.level == levels[deciding].name
  expect_agreement(levels, a, b)
  expect_agreement(levels, b, a)
}
