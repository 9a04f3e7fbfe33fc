// The inputs that several files' tests generate, and the scores and levels that they stand for.

import layered { Comparison, Level, Levels, Penalty, Score }
import ./helpers { rota_levels, score_with }
import ./model

// Generated penalties have only a few levels, sources and amounts, so that they often meet.
pub type LevelName = rules | overtime | wishes
pub type Person = ann | bob | cat
pub type SmallAmount = Int where 0 <= it <= 4
pub data Entry { level: LevelName, person: Person, amount: SmallAmount, is_credit: Bool }

fn penalties_of(entries: [Entry]) -> List<Penalty> {
  entries.map(entry => Penalty {
    level: entry.level.name,
    source: entry.person.name,
    amount: entry.amount,
    count: if entry.is_credit { -1 } else { 1 },
  })
}

pub fn score_of(entries: [Entry]) -> Score { score_with(rota_levels(), penalties_of(entries)) }

// Two scores, and how the model compares them.
pub data Contest { left: Score, right: Score, expected: Comparison }

// Tries each level as the highest, since leaving out the higher ones lets the lower ones decide.
pub fn each_contest(a: [Entry], b: [Entry]) -> Contest {
  highest = Int(each(LevelName.all))
  left = a.filter(entry => Int(entry.level) >= highest)
  right = b.filter(entry => Int(entry.level) >= highest)
  expected = model.compare(rota_levels().ranked, penalties_of(left), penalties_of(right))
  Contest { left: score_of(left), right: score_of(right), expected }
}

// Most numbers are one of a few, so that large penalties meet, tie and overflow as small ones do.
pub type Number =
  | one
  | small(Offset)
  | near_2_to_32(Offset)
  | near_half(Offset)
  | near_max(Offset)
  | other(Natural)

pub type Offset = Int where 0 <= it <= 3
pub type Natural = Int where it >= 0

fn Number.value(self) -> Int {
  match self {
    :one => 1
    :small(offset) => offset
    :near_2_to_32(offset) => (1 << 32) - 1 + offset
    :near_half(offset) => Int.max_value() / 2 - 1 + offset
    :near_max(offset) => Int.max_value() - offset
    :other(number) => number
  }
}

// One of the amount and the count is usually small, or nearly every change would overflow.
pub type Sizes = large_amount(Number, Offset) | large_count(Offset, Number) | both(Number, Number)
pub data Change { rank: u8, person: Person, sizes: Sizes, is_credit: Bool }

pub fn Change.penalty(self, levels: [Level]) -> Penalty {
  (amount, count): (Int, Int) = match @sizes {
    :large_amount(large, small) => (large.value(), small)
    :large_count(small, large) => (small, large.value())
    :both(first, second) => (first.value(), second.value())
  }

  level = levels[@rank % levels.size].name
  Penalty { level, source: @person.name, amount, count: if @is_credit { -count } else { count } }
}

pub type LevelKind = summed | bounded | worst_first
pub type LevelKinds = List<LevelKind> where 1 <= it.size <= 5

// The names aren't in alphabetical order, so that sorting by name can't pass for sorting by rank.
pub const level_names: List<Text> = ["rules", "hours", "wishes", "cost", "travel"]

pub fn levels_of(kinds: [LevelKind]) -> List<Level> {
  List.filled_by(kinds.size, rank => match kinds[rank] {
    :summed => Level.summed(level_names[rank])
    :bounded => Level.bounded(level_names[rank], max: 3, min: -1)
    :worst_first => Level.worst_first(level_names[rank])
  })
}

// A score stores its top few levels in one way, and the rest in another. So the levels that a test
// uses go below some that it doesn't.
pub type Unused = Int where 0 <= it <= 10

pub fn below(unused: Unused, levels: [Level]) -> Levels {
  Levels(List.filled_by(unused, rank => Level.summed("unused {rank}")) + levels)
}
