import layered { Level, Levels, Reason, Score, Share }
import ./generated { Entry, each_contest }
import ./helpers { rota }

test "a summed level names the sources that differ, with the most to blame first" {
  a = rota([
    ("rules", "Dan", 1),
    ("wishes", "Eve", 2),
    ("wishes", "Cat", 2),
    ("wishes", "Dan", 4),
    ("wishes", "Ann", 7),
  ])
  b = rota([
    ("rules", "Eve", 1),
    ("wishes", "Bob", 5),
    ("wishes", "Dan", 1),
    ("wishes", "Ann", 3),
    ("wishes", "Ann", 4),
  ])
  expect a.compare(b) == :worse(Reason {
    level: "wishes",
    measure: :total,
    left: 15,
    right: 13,
    sources: [
      Share { source: "Dan", left: 4, right: 1 },
      Share { source: "Cat", left: 2, right: 0 },
      Share { source: "Eve", left: 2, right: 0 },
      Share { source: "Bob", left: 0, right: 5 },
    ],
  })

  expect b.compare(a) is :better(reason)
    and reason.sources.map(share => share.source) == ["Dan", "Cat", "Eve", "Bob"]
}

test "a worst-first level names only the sources of the deciding amount" {
  a = rota([("overtime", "Ann", 5), ("overtime", "Bob", 2), ("overtime", "Dan", 2)])
  b = rota([("overtime", "Cat", 5), ("overtime", "Bob", 3)])
  expect a.compare(b) == :better(Reason {
    level: "overtime",
    measure: :count_of(3),
    left: 0,
    right: 1,
    sources: [Share { source: "Bob", left: 0, right: 1 }],
  })
}

test "a worst-first level doesn't name a source for a worse amount that only changed hands" {
  a = rota([("overtime", "Ann", 5), ("overtime", "Bob", 4)])
  b = rota([("overtime", "Bob", 5), ("overtime", "Ann", 3)])
  expect a.compare(b) is :worse(reason)
    and reason.sources == [Share { source: "Bob", left: 1, right: 0 }]
}

test "a comparison prints its level and sources" {
  a = rota([("rules", "Ann", 3)])
  b = rota([("rules", "Bob", 1)])
  expect "{a.compare(b)}" == "worse on rules, by total: 3 vs 1 (Ann 3 vs 0, Bob 0 vs 1)"
  expect "{a.compare(a)}" == "tied on every level"
  expect "{rota([]).compare(rota([("overtime", "Cat", 4)]))}"
    == "better on overtime, by penalties of size 4: 0 vs 1 (Cat 0 vs 1)"
}

test "a printed comparison has every source, with credits and totals beyond an Int" {
  most = Int.max_value()
  a = rota([("rules", "Ann", most), ("rules", "Bob", most), ("rules", "Cat", 5)])
    .minus(rota([("rules", "Dan", 2)]))
  b = rota([]).minus(rota([("rules", "Eve", 7)]))
  expect "{a.compare(b)}"
    == "worse on rules, by total: 18446744073709551617 vs -7 (Ann {most} vs 0, Bob {most} vs 0, "
      + "Eve 0 vs -7, Cat 5 vs 0, Dan -2 vs 0)"
  expect "{b.compare(a)}"
    == "better on rules, by total: -7 vs 18446744073709551617 (Ann 0 vs {most}, Bob 0 vs {most}, "
      + "Eve -7 vs 0, Cat 0 vs 5, Dan 0 vs -2)"
}

test "scores with different levels have no comparison" {
  expect rota([]).compare(Score(Levels([Level.summed("rules")]))) fails :different_levels
}

test "scores with no levels tie" {
  empty = Score(Levels([]))
  expect empty.compare(empty) == :tie
}

test "the model agrees on the level, and the sources account for the whole gap" (
  a: List<Entry>,
  b: List<Entry>,
) {
  contest = each_contest(a, b)
  comparison = contest.left.compare(contest.right)
  expect comparison == contest.expected
  if comparison is :better(reason) | :worse(reason) {
    gaps = reason.sources.map(share => Int(share.left - share.right))
    expect gaps.sum() == reason.left - reason.right
    expect Set.of(reason.sources.map(share => share.source)).size == gaps.size
    expect (if comparison is :better(_) { gaps } else { gaps.reversed() }).is_sorted()
  }
}
