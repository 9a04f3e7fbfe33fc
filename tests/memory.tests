// What scores cost to keep and to copy. These count the bytes that are asked of the heap, which
// doesn't depend on the machine's speed. A copy asks for as much room as its original keeps.

import layered { Group, IndexedScore, Level, Levels, Penalty, Score }
import sim
import ./generated { LevelName }
import ./helpers { rota, seniority }

fn bytes_to_copy<T: Copy + Owned>(value: T) -> Int {
  var copies = List<T>()
  copies.reserve(1)
  sim.bytes_allocated(() => copies.push(value))
}

test "the difference that a move makes to a large plan is small" {
  var plan = rota([])
  for at in 1..=20_000 { plan.penalize("wishes", "wish/n{at}", 1) }

  for at in 1..=10 {
    before = copy plan
    plan.penalize("wishes", "late/n{at}", 2)
    move = plan.minus(before)
    expect move.penalties()
      == [Penalty { level: "wishes", source: "late/n{at}", amount: 2, count: 1 }]
    expect bytes_to_copy(move) < 10_000
  }
}

fn many_loads() -> Score {
  var score = rota([])
  for at in 1..=200_000 { score.penalize("overtime", "load/n{at}", at) }
  score
}

test "a small difference of two large scores is as cheap to copy as a new score" {
  ann = rota([("overtime", "load/Ann", 3)])
  loads = many_loads()
  difference = loads.plus(ann).minus(loads)
  expect difference == ann
  expect difference.plus(difference).total("overtime") == 6
  expect bytes_to_copy(difference) <= 2 * bytes_to_copy(ann)
}

test "a prepared score is cheap to copy once most of it has been replaced" {
  ann = rota([("overtime", "extra/Ann", 3)])
  whole = many_loads().plus(ann)
  var indexed = IndexedScore(whole)
  removed = indexed.replace(["load"], rota([]))
  expect indexed.score == ann
  expect bytes_to_copy(indexed) <= 2 * bytes_to_copy(IndexedScore(ann))

  indexed.replace(["load"], removed)
  expect indexed.score == whole
}

type Team = day | night
type Headcount = nobody | few(Few) | many(Few)
type Few = Int where 1 <= it <= 9
type Way = penalizing | adding | subtracting | replacing

// Changes how many of a team have a penalty, and on which level.
data Resize { team: Team, level: LevelName, to: Headcount, has_equal_amounts: Bool, way: Way }
type Resizes = List<Resize> where it.size <= 6

fn Resize.fresh(self) -> Score {
  people = match @to {
    :nobody => 0
    :few(few) => few
    :many(hundreds) => 100 * hundreds
  }

  var fresh = rota([])
  for at in 1..=people {
    fresh.penalize(@level.name, "{@team.name}/n{at}", if @has_equal_amounts { 1 } else { at })
  }

  fresh
}

fn Resize.apply(self, edit indexed: IndexedScore) {
  (had, fresh) = (indexed.select([@team.name]), @fresh())
  match @way {
    :penalizing => for each in fresh.minus(had).penalties() {
      indexed.penalize(each.level, each.source, each.amount, each.count)
    }
    :adding => indexed.add(fresh.minus(had))
    :subtracting => indexed.subtract(had.minus(fresh))
    :replacing => indexed.replace([@team.name], fresh)
  }
}

test "however a score grew and shrank, it costs about what a new one would" (resizes: Resizes) {
  var indexed = IndexedScore(rota([]))
  for resize in resizes {
    resize.apply(edit indexed)
    new = rota([]).plus(indexed.score)
    expect indexed.score == new
    expect bytes_to_copy(indexed.score) <= 4 * bytes_to_copy(new)
    expect bytes_to_copy(indexed) <= 4 * bytes_to_copy(IndexedScore(new))
  }
}

fn try_a_move(edit indexed: IndexedScore) {
  indexed.penalize("overtime", "load/Ann", 1000)
  indexed.penalize("overtime", "load/Ann", 1000, count: -1)
}

test "there's no size at which a score keeps giving up room and taking it again" {
  var indexed = IndexedScore(rota([]))
  when_empty = sim.bytes_allocated(() => try_a_move(edit indexed))
  for count in [1, -1] {
    for at in 1..=300 {
      indexed.penalize("overtime", "load/n{at}", at, count)
      try_a_move(edit indexed)
      expect sim.bytes_allocated(() => try_a_move(edit indexed)) <= when_empty
    }
  }
}

fn one_wish_each(people: Size) -> Score {
  var score = Score(seniority(people))
  for at in 1..=people { score.penalize("n{at}", "wish/n{at}", at) }
  score
}

test "breaking down by seniority takes room for the penalties, and not for levels times groups" {
  people = each(1000, 5000)
  score = one_wish_each(people)
  var groups = List<Group>()
  expect sim.bytes_allocated(() => { groups = score.break_down(2) }) < people * 10_000
  expect groups.map(group => group.name) == score.levels.ranked.map(level => level.name)

  var sum = Score(score.levels)
  for group in groups { sum.add(group.score) }
  expect sum == score
}

// Eight are the fewest lower levels whose room is worth giving up. A copy doesn't show whether so
// little room was kept, but filling the score again does.
test "a sum gives up the room of its lower levels when they're subtracted again" {
  wishes = one_wish_each(16)
  var shrunk = Score(wishes.levels), never_large = Score(wishes.levels)
  shrunk.add(wishes)
  shrunk.subtract(wishes)
  for at in 1..=8 {
    for count in [1, -1] { never_large.penalize("n{at}", "wish/n{at}", at, count) }
  }

  // It shrinks when two levels are left, so it may keep the room of those.
  kept = sim.bytes_allocated(() => never_large.add(wishes))
    - sim.bytes_allocated(() => shrunk.add(wishes))
  expect kept < 500
}

type Ranks = List<u16> where it.size <= 5

test "no call gives a score that takes room for its empty levels" (hundreds: Few, ranks: Ranks) {
  levels = Levels(List.filled_by(100 * hundreds, rank => {
    if rank % 2 == 0 { Level.summed("n{rank}") } else { Level.worst_first("n{rank}") }
  }))

  var small = Score(levels), full = Score(levels)
  for rank in ranks {
    small.penalize("n{rank % levels.ranked.size}", "wish/n{rank}", 1)
  }

  for level in levels.ranked { full.penalize(level.name, "load", 1) }

  most = 3000 + 1000 * ranks.size
  var indexed = IndexedScore(full.plus(small))
  expect bytes_to_copy(small) < most
  expect bytes_to_copy(indexed.score.minus(full)) < most
  expect bytes_to_copy(indexed.select(["wish"])) < most
  for group in small.break_down(2) { expect bytes_to_copy(group) < most }

  indexed.replace(["load"], Score(levels))
  expect bytes_to_copy(indexed) < most
}

test "a source with thousands of labels takes little room in a prepared score" {
  labels = each(10_000, 20_000)
  score = rota([("rules", List.filled_by(labels, at => "n{at + 1}").join("/"), 1)])
  bytes = sim.bytes_allocated(() => {
    var indexed = IndexedScore(score)
    expect indexed.select(["n7", "n10000"]) == score
    removed = indexed.replace(["n7"], rota([]))
    expect indexed.select(["n10000"]) == rota([])
    indexed.replace(["n7"], removed)
    expect indexed.select(["n10000"]) == score
  })

  expect bytes < 40_000_000
}

test "however a source gets in, it takes room in step with its name" (
  hundreds: Few,
  width: u8,
  way: Way?,
) {
  labels = List.filled_by(100 * hundreds, at => at.zero_pad(width))
  source = labels.join("/")
  score = rota([("rules", source, 1)])
  var indexed = IndexedScore(rota([]))
  bytes = sim.bytes_allocated(() => {
    match way {
      none => indexed = IndexedScore(score)
      some(:penalizing) => indexed.penalize("rules", source, 1)
      some(:adding) => indexed.add(score)
      some(:subtracting) => indexed.subtract(score)
      some(:replacing) => _ = indexed.replace(labels[..1], score)
    }
  })

  expect indexed.score.penalties().size == 1
  expect max(bytes, bytes_to_copy(indexed)) < 10 * source.size + 1000 * labels.size
}
