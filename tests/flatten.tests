import layered { Flattener, Level, Levels, Score }
import ./helpers { with_totals }

// Levels named "0", "1" and so on, from each one's min and max.
fn bounded(ranges: [(Int, Int)]) -> Levels {
  Levels(List.filled_by(ranges.size, rank => {
    Level.bounded("{rank}", max: ranges[rank].1, min: ranges[rank].0)
  }))
}

test "each weight is one more than the levels below can differ by" {
  levels = bounded([(0, 5), (-4, 5), (0, 99)])
  flattener = Flattener(levels)
  expect flattener.weights == [1000, 100, 1]
  expect flattener.flatten(with_totals(levels, [2, 3, 45])) == 2345
  expect flattener.flatten(with_totals(levels, [0, -4, 1])) == -399
  expect flattener.flatten(Score(levels)) == 0
}

test "every two scores within small bounds flatten in the order that they compare" {
  levels = bounded([(-1, 1), each((0, 0), (2, 3), (-3, -1)), (-2, 1)])
  :summed(some(middle)) = levels.ranked[1].rule else panic("it was just declared")
  flattener = Flattener(levels)
  var scores = List<Score>()
  for a in -1..=1 {
    for b in middle.min..=middle.max {
      for c in -2..=1 { scores.push(with_totals(levels, [a, b, c])) }
    }
  }

  for a in scores {
    for b in scores {
      expect (flattener.flatten(a) < flattener.flatten(b)) == a.is_better_than(b)
      expect (flattener.flatten(a) == flattener.flatten(b)) == (a.compare(b) == :tie)
    }
  }
}

test "a worst-first or unbounded level can't be flattened" {
  level = each(Level.worst_first("b"), Level.summed("b"))
  expect Flattener(Levels([Level.bounded("a", max: 1), level])) fails :not_bounded("b")
}

test "a score outside the bounds is refused, and so is one with other levels" {
  levels = bounded([(0, 5), (0, 9)])
  flattener = Flattener(levels)
  expect flattener.flatten(with_totals(levels, [0, each(-1, 10)])) fails :out_of_bounds("1")
  expect flattener.flatten(with_totals(levels, [6, 0])) fails :out_of_bounds("0")
  expect flattener.flatten(Score(bounded([(0, 5), (0, 8)]))) fails :different_levels
}

test "a total that's too large for an Int is out of bounds" {
  levels = bounded([(0, Int.max_value())])
  var score = with_totals(levels, [Int.max_value()])
  expect Flattener(levels).flatten(score) == Int.max_value()
  score.penalize("0", "Bob", 1)
  expect Flattener(levels).flatten(score) fails :out_of_bounds("0")
}

test "63 levels of one bit each just fit, and 64 are refused" {
  levels = bounded(List.filled(63, (0, 1)))
  expect Flattener(levels).flatten(with_totals(levels, List.filled(63, 1))) == Int.max_value()
  expect Flattener(bounded(List.filled(64, (0, 1)))) fails :overflow("0")
}

test "the widest bounds are refused, and don't overflow the check itself" {
  (least, most) = (Int.min_value(), Int.max_value())
  expect Flattener(bounded([(least, 0)])) fails :overflow("0")
  expect Flattener(bounded([(least, most), (-most, most)])) fails :overflow("0")
  expect Flattener(bounded([(least, most), (1, most)])) fails :overflow("0")
}

test "a smaller limit holds on both sides of zero" {
  levels = bounded(each([(0, 9), (0, 99)], [(-9, 0), (-99, 0)]))
  expect Flattener(levels, limit: 999).weights == [100, 1]
  expect Flattener(levels, limit: 998) fails :overflow("0")
}

test "a weight may reach the limit, but not pass it" {
  levels = bounded([(0, 0), (0, 0), (0, 99)])
  expect Flattener(levels, limit: 100).weights == [100, 100, 1]
  expect Flattener(levels, limit: 99) fails :overflow("1")
}

test "the limit holds for the sum from each level down, and not just for the whole" {
  // The top level brings every flattened score back to 0 or 1.
  levels = bounded([(-50, -50), (100, 101)])
  expect Flattener(levels, limit: 101).flatten(with_totals(levels, [-50, 101])) == 1
  expect Flattener(levels, limit: 100) fails :overflow("1")
}

test "the limit doesn't hold for one total times its weight, if some bounds leave out zero" {
  levels = bounded([(-100, -100), (100, 101)])
  flattener = Flattener(levels, limit: 101)
  expect flattener.weights[0] * -100 == -200
  expect flattener.flatten(with_totals(levels, [-100, 100])) == -100
}

// Three levels this wide can flatten to about 2^62, so they always fit.
type Edge = Int where -(1 << 20) <= it <= 1 << 20

test "one more on a level outweighs the whole range of those below" (edges: [(Edge, Edge); 3]) {
  ranges = edges.map(((a, b)) => (min(a, b), max(a, b) + 1))
  levels = bounded(ranges)
  deciding = each(0..ranges.size)
  better = List.filled_by(3, rank => if rank > deciding { ranges[rank].1 } else { ranges[rank].0 })
  worse = List.filled_by(3, rank => ranges[rank].0 + if rank == deciding { 1 } else { 0 })
  flattener = Flattener(levels)
  expect flattener.flatten(with_totals(levels, better)) + 1
    == flattener.flatten(with_totals(levels, worse))
}
