import layered { IndexedScore, Level, Levels, Score }
import ./helpers { rota, sources, totals, whole_rota }

test "a label selects its penalties in any position" {
  bob = IndexedScore(whole_rota()).select(["Bob"])
  expect sources(bob) == ["clash/Ann/Bob", "load/Bob", "late/Bob/sun"]
  expect totals(bob) == [2, 44, 5]
  expect IndexedScore(whole_rota()).select(["budget"]) == rota([("wishes", "budget", 7)])
}

test "a penalty is selected once, however many labels match" {
  both = IndexedScore(whole_rota()).select(["Ann", "Bob"])
  expect both.penalties().size == 5
  expect totals(both) == [3, 84, 5]

  twice = rota([("rules", "Ann/Ann", 2)])
  expect IndexedScore(twice).select(["Ann", "Ann"]) == twice
}

test "labels match exactly and whole, and no labels select nothing" {
  expect IndexedScore(whole_rota()).select(["ann", "An"]) == rota([])
  expect IndexedScore(whole_rota()).select([]) == rota([])
}

test "an empty piece is a label" {
  score = rota(["", "/a", "a", "a/", "a//b", "a/b"].map(source => ("rules", source, 1)))
  expect sources(IndexedScore(score).select([""])) == ["", "/a", "a/", "a//b"]
}

test "a label with a slash is refused" {
  indexed = IndexedScore(whole_rota())
  expect indexed.select(["load/Ann"]) fails :slash_in_label("load/Ann")
  expect indexed.select(["Ann", "/", "a/b"]) fails :slash_in_label("/")
}

test "selecting sees the penalties and credits that came after the score was prepared" {
  var indexed = IndexedScore(whole_rota())
  indexed.penalize("overtime", "load/Cat", 36, count: -1)
  indexed.penalize("overtime", "load/Cat", 0)
  indexed.penalize("overtime", "load/Cat", 30)
  indexed.add(rota([("wishes", "late/Cat", 2)]))
  indexed.subtract(rota([("rules", "rest/Cat/tue", 3), ("rules", "clash/Cat", 4)]))
  expect indexed.select(["Cat"])
    == rota([("overtime", "load/Cat", 30), ("wishes", "late/Cat", 2)])
      .minus(rota([("rules", "clash/Cat", 4)]))
}

test "selecting follows a count that's left alone, and then goes down through zero" {
  one = rota([("wishes", "late/Ann", 5)])
  two = one.plus(one)
  var indexed = IndexedScore(two)
  for source in ["late/Ann", "late/Bob"] { indexed.penalize("wishes", source, 5, count: 0) }
  expect indexed.score == two and indexed.select(["late"]) == two

  for left in [one, rota([]), rota([]).minus(one)] {
    indexed.penalize("wishes", "late/Ann", 5, count: -1)
    expect indexed.select(["late"]) == left
  }
}

test "a prepared score refuses the changes that a plain one does" {
  full = rota([("rules", "cost/Ann", Int.max_value())])
  var indexed = IndexedScore(full)
  expect indexed.penalize("rule", "Bob", 1) fails :unknown_level("rule")
  expect indexed.penalize("rules", "Bob", -1) fails :negative_amount(-1)
  expect indexed.add(full.plus(rota([("rules", "Bob", 1)]))) fails :overflow("cost/Ann")
  expect indexed.subtract(Score(Levels([Level.summed("rules")]))) fails :different_levels
  expect indexed.score == full
  expect indexed.select(["Ann", "Bob"]) == full
}
