import layered { Flattener, Level, Levels, Score }
import ./helpers { with_totals }

const most = Int.max_value()

fn bounded_levels() -> Levels {
  Levels([
    Level.bounded("rules", max: 9),
    Level.bounded("overtime", max: 99),
    Level.bounded("wishes", max: 999),
  ])
}

fn plan(totals: [Int]) -> Score { with_totals(bounded_levels(), totals) }

test "a top total above its max is flattened unclipped, but only on request" {
  flattener = Flattener(bounded_levels(), accept_overshoot: true)
  expect flattener.weights == [100_000, 1000, 1]
  expect flattener.flatten(plan([88, 12, 35])) == 8_812_035
  expect flattener.flatten(plan([80, 99, 999])) == 8_099_999

  ordinary = Flattener(bounded_levels())
  expect ordinary.flatten(plan([88, 12, 35])) fails :out_of_bounds("rules")
  expect ordinary.flatten(plan([80, 99, 999])) fails :out_of_bounds("rules")
}

test "overshoot carries on from the last number within the bounds" {
  flattener = Flattener(bounded_levels(), accept_overshoot: true)
  expect Flattener(bounded_levels()).flatten(plan([9, 99, 999])) == 999_999
  expect flattener.flatten(plan([9, 99, 999])) == 999_999
  expect flattener.flatten(plan([10, 0, 0])) == 1_000_000
}

test "a top total below its min is flattened too" {
  expect Flattener(bounded_levels(), accept_overshoot: true).flatten(plan([-2, 0, 35])) == -199_965
}

test "overshoot may reach the limit on either side of zero, but not pass it" {
  flattener = Flattener(bounded_levels(), limit: 1_500_000, accept_overshoot: true)
  expect flattener.flatten(plan([15, 0, 0])) == 1_500_000
  expect flattener.flatten(plan([-15, 0, 0])) == -1_500_000
  expect flattener.flatten(plan([15, 0, 1])) fails :out_of_bounds("rules")
  expect flattener.flatten(plan([-16, 99, 999])) fails :out_of_bounds("rules")
}

test "the lower levels can bring an overshoot back within the limit" {
  flattener = Flattener(bounded_levels(), limit: 1_500_001, accept_overshoot: true)
  expect flattener.flatten(plan([-16, 99, 999])) == -1_500_001
}

test "two of the largest penalties pass the limit" {
  var score = Score(bounded_levels())
  for source in ["Ann", "Bob"] { score.penalize("rules", source, most) }
  flattener = Flattener(bounded_levels(), accept_overshoot: true)
  expect flattener.flatten(score) fails :out_of_bounds("rules")
}

test "an overshoot that's too large for an i128 is refused, and doesn't wrap" {
  levels = Levels([Level.bounded("rules", max: 0), Level.bounded("wishes", max: (1 << 62) - 1)])
  flattener = Flattener(levels, accept_overshoot: true)
  sign = each(1, -1)

  // The total is 2^66 and its weight is 2^62, so their product would wrap to zero.
  var score = Score(levels)
  for nurse in 0..16 {
    score.penalize("rules", "nurse {nurse}", 1 << 62, count: sign)
  }

  expect flattener.flatten(score) fails :out_of_bounds("rules")
}

test "a total that's too large for an Int is flattened if its number fits" {
  levels = Levels([Level.bounded("rules", max: 0), Level.bounded("wishes", max: -most, min: -most)])
  var score = with_totals(levels, [most, -most])
  score.penalize("rules", "Bob", most)
  expect Flattener(levels, accept_overshoot: true).flatten(score) == most
}

test "an only level can overshoot, and different levels are still refused" {
  levels = Levels([Level.bounded("wishes", max: 999)])
  score = with_totals(levels, [1200])
  expect Flattener(levels, accept_overshoot: true).flatten(score) == 1200
  expect Flattener(bounded_levels(), accept_overshoot: true).flatten(score) fails :different_levels
}

test "with no levels there's nothing to overshoot" {
  expect Flattener(Levels([]), accept_overshoot: true).flatten(Score(Levels([]))) == 0
}

test "making a flattener that accepts overshoot is refused as an ordinary one is" {
  expect Flattener(bounded_levels(), limit: 999_998, accept_overshoot: true) fails :overflow(
    "rules"
  )

  levels = Levels([
    Level.bounded("rules", max: 9),
    Level.worst_first("overtime"),
    Level.bounded("wishes", max: 999),
  ])

  expect Flattener(levels, accept_overshoot: true) fails :not_bounded("overtime")
}

test "a lower level can't overshoot, since it would outweigh the one above" {
  flattener = Flattener(bounded_levels(), accept_overshoot: true)
  rules = each(-2, 0, 9, 88)
  expect flattener.flatten(plan([rules, each(-1, 100, 150), 0])) fails :out_of_bounds("overtime")
  expect flattener.flatten(plan([rules, each(0, 150), each(-1, 1000)])) fails :out_of_bounds(
    "wishes"
  )
}

// No number is left over, so any other score that was accepted would tie with one that it
// shouldn't.
test "from best to worst, the accepted scores take each number within the limit once" {
  (top_min, top_max) = each((0, 0), (-1, 1), (1, 2))
  (middle_min, middle_max) = each((0, 0), (2, 3), (-3, -1))
  levels = Levels([
    Level.bounded("rules", max: top_max, min: top_min),
    Level.bounded("overtime", max: middle_max, min: middle_min),
    Level.bounded("wishes", max: 1, min: -2),
  ])

  flattener = Flattener(levels, limit: 30, accept_overshoot: true)
  var numbers = List<Int>()
  for rules in -10..=10 {
    for overtime in -5..=5 {
      for wishes in -4..=4 {
        score = with_totals(levels, [rules, overtime, wishes])
        number = flattener.flatten(score) catch :out_of_bounds(_) { continue }
        numbers.push(number)
      }
    }
  }

  expect numbers == List.filled_by(61, at => at - 30)
}

test "of ten levels, only the top one can overshoot" {
  levels = Levels(List.filled_by(10, rank => Level.bounded("n{rank + 1}", max: 9)))
  (ordinary, lenient) = (Flattener(levels), Flattener(levels, accept_overshoot: true))
  var score = with_totals(levels, [1, 0, 0, 0, 0, 0, 0, 2, 3, 4])
  expect ordinary.flatten(score) == 1_000_000_234 and lenient.flatten(score) == 1_000_000_234

  score.penalize("n1", "Bob", 11)
  expect ordinary.flatten(score) fails :out_of_bounds("n1")
  expect lenient.flatten(score) == 12_000_000_234

  score.penalize("n9", "Bob", 7)
  expect ordinary.flatten(score) fails :out_of_bounds("n9")
  expect lenient.flatten(score) fails :out_of_bounds("n9")
}
