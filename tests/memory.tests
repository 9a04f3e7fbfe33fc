// What scores cost to keep and to copy. These count the bytes that are asked of the heap, which
// doesn't depend on the machine's speed. A copy asks for as much room as its original keeps.

import layered { IndexedScore, Penalty, Score }
import sim
import ./helpers { rota }

fn bytes_to_copy<T: Copy + Owned>(value: T) -> Int {
  var copies = List<T>()
  copies.reserve(1)
  sim.bytes_allocated(() => copies.push(value))
}

test "the difference that a move makes to a large plan is small" {
  var plan = rota([])
  for at in 1..=20_000 { plan.penalize("wishes", "wish/n{at}", 1) }

  for at in 1..=10 {
    before = copy plan
    plan.penalize("wishes", "late/n{at}", 2)
    move = plan.minus(before)
    expect move.penalties()
      == [Penalty { level: "wishes", source: "late/n{at}", amount: 2, count: 1 }]
    expect bytes_to_copy(move) < 10_000
  }
}

fn many_loads() -> Score {
  var score = rota([])
  for at in 1..=200_000 { score.penalize("overtime", "load/n{at}", at) }
  score
}

test "a small difference of two large scores is as cheap to copy as a new score" {
  ann = rota([("overtime", "load/Ann", 3)])
  loads = many_loads()
  difference = loads.plus(ann).minus(loads)
  expect difference == ann
  expect difference.plus(difference).total("overtime") == 6
  expect bytes_to_copy(difference) <= 2 * bytes_to_copy(ann)
}

test "a prepared score is cheap to copy once most of it has been replaced" {
  ann = rota([("overtime", "extra/Ann", 3)])
  whole = many_loads().plus(ann)
  var indexed = IndexedScore(whole)
  removed = indexed.replace(["load"], rota([]))
  expect indexed.score == ann
  expect bytes_to_copy(indexed) <= 2 * bytes_to_copy(IndexedScore(ann))

  indexed.replace(["load"], removed)
  expect indexed.score == whole
}
