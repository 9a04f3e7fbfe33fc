import layered { Penalty }
import ./helpers { rota, rota_levels, score_with }

test "a score lists its penalties by level, then amount, then source" {
  score = rota([
    ("wishes", "Ann", 2),
    ("overtime", "Cat", 3),
    ("overtime", "Bob", 3),
    ("overtime", "Cat", 8),
    ("wishes", "Ann", 2),
  ])

  expect score.penalties() == [
    Penalty { level: "overtime", source: "Cat", amount: 8, count: 1 },
    Penalty { level: "overtime", source: "Bob", amount: 3, count: 1 },
    Penalty { level: "overtime", source: "Cat", amount: 3, count: 1 },
    Penalty { level: "wishes", source: "Ann", amount: 2, count: 2 },
  ]
  expect score.total("rules") == 0 and score.total("overtime") == 14 and score.total("wishes") == 4
}

test "the largest amounts, counts and credits are listed too" {
  most = Int.max_value()
  listed: List<Penalty> = [
    Penalty { level: "rules", source: "Ann", amount: most, count: -1 },
    Penalty { level: "rules", source: "Bob", amount: most, count: 1 },
    Penalty { level: "rules", source: "Ann", amount: 100, count: 1000 },
    Penalty { level: "overtime", source: "Ann", amount: 1, count: most },
    Penalty { level: "wishes", source: "Ann", amount: 1, count: -most },
  ]

  expect score_with(rota_levels(), listed.reversed()).penalties() == listed
}

test "names that differ at all are different sources" {
  names: List<Text> = ["", "Ann", "Ann ", "Zoe", "ann", "Änn"]
  var score = rota([])
  for name in reverse names { score.penalize("rules", name, 1) }
  expect score.penalties().map(penalty => penalty.source) == names
}

test "scores are equal in any order, but not with other sources" {
  score = rota([("rules", "Ann", 1), ("rules", "Bob", 2)])
  expect score == rota([("rules", "Bob", 2), ("rules", "Ann", 1)])
  expect score != rota([("rules", "Bob", 1), ("rules", "Ann", 2)])
}

test "a penalty of zero, or one that's taken back, leaves no trace" {
  var score = rota([("overtime", "Ann", 0), ("overtime", "Bob", 4)])
  score.penalize("overtime", "Cat", 7, count: 0)
  score.penalize("overtime", "Bob", 4, count: -1)
  expect score == rota([])
}

test "an unknown level or a negative amount is refused" {
  var score = rota([])
  expect score.penalize("rule", "Ann", each(0, 1)) fails :unknown_level("rule")
  expect score.total("rule") fails :unknown_level("rule")
  expect score.penalize("rules", "Ann", -1) fails :negative_amount(-1)
  expect score == rota([])
}

test "a total is exact beyond the range of an Int" {
  most = Int.max_value()
  score = rota([("rules", "Ann", most), ("rules", "Bob", most), ("rules", "Ann", most - 1)])
  expect score.total("rules") == i128(most) * 3 - 1
}

test "equal penalties from one source have to add up to an Int" {
  sign = each(1, -1)
  amount = each(1, 2, Int.max_value())
  var score = rota([])
  score.penalize("rules", "Ann", amount, count: sign * (Int.max_value() / amount))
  full = copy score
  expect score.penalize("rules", "Ann", amount, count: sign) fails :overflow("Ann")
  expect score.penalize("rules", "Bob", amount, count: Int.min_value()) fails :overflow("Bob")
  expect score == full
}
