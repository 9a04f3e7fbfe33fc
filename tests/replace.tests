import layered { Group, IndexedScore, Level, Levels, Reason, Score }
import ./helpers { fresh_pair, rota, totals, whole_rota }

test "replacing returns what was selected, and replacing with that undoes it" {
  var indexed = IndexedScore(whole_rota())
  selected = indexed.select(["Ann", "Bob"])
  removed = indexed.replace(["Ann", "Bob"], fresh_pair())
  expect removed == selected
  expect indexed.score.penalties().size == 7
  expect totals(indexed.score) == [4, 120, 97]
  expect indexed.select(["Ann", "Bob"]) == fresh_pair()

  expect indexed.replace(["Ann", "Bob"], removed) == fresh_pair()
  expect indexed.score == whole_rota()
}

test "the fresh score stands against the selected one as the new score does against the old" {
  var indexed = IndexedScore(whole_rota())
  removed = indexed.replace(["Ann", "Bob"], fresh_pair())
  expect fresh_pair().compare(removed) is :better(Reason { level: "rules", left: 1, right: 3, .. })
  expect indexed.score.compare(whole_rota())
    is :better(Reason { level: "rules", left: 4, right: 6, .. })
}

test "a fresh source with none of the labels is refused, and nothing changes" {
  var indexed = IndexedScore(whole_rota())
  fresh = rota([("overtime", "load/Cat", 30), ("overtime", "load/Ann", 46)])
  expect indexed.replace(["Cat"], fresh) fails :stray_source("load/Ann")
  expect indexed.replace(["Cat"], rota([]).minus(fresh)) fails :stray_source("load/Ann")
  expect indexed.score == whole_rota()
  expect indexed.select(["Cat"]) == IndexedScore(whole_rota()).select(["Cat"])
}

test "a slash is refused first, and then different levels" {
  var indexed = IndexedScore(whole_rota())
  var other = Score(Levels([Level.summed("rules")]))
  other.penalize("rules", "Dan", 1)
  expect indexed.replace(["Ann", "load/Ann"], other) fails :slash_in_label("load/Ann")
  expect indexed.replace(["Ann"], other) fails :different_levels
  expect indexed.score == whole_rota()
}

test "with no labels, only an empty score can be put in" {
  var indexed = IndexedScore(whole_rota())
  expect indexed.replace([], rota([])) == rota([])
  expect indexed.replace([], rota([("wishes", "budget", 7)])) fails :stray_source("budget")
  expect indexed.score == whole_rota()
}

test "replacing is never refused for overflow" {
  penalty = rota([("rules", "cost/Ann", 9223372036854775807)])
  credit = rota([]).minus(penalty)
  var indexed = IndexedScore(credit)
  expect indexed.replace(["Ann"], penalty) == credit
  expect indexed.score == penalty
  expect indexed.replace(["Ann"], penalty) == penalty
  expect indexed.score == penalty
}

test "what's replaced under one label is gone from its other labels too" {
  var indexed = IndexedScore(whole_rota())
  indexed.replace(["Ann"], rota([("rules", "clash/Cat/Ann", 1)]))
  expect indexed.select(["clash"]) == rota([("rules", "clash/Cat/Ann", 1)])
  expect indexed.select(["Bob"])
    == rota([("overtime", "load/Bob", 44), ("wishes", "late/Bob/sun", 5)])
}

// The index copies a name of up to 64 bytes, and shares a longer one.
test "names of 64 and 65 bytes are selected and replaced alike" {
  (shorter, longer) = ("x".repeat(55), "x".repeat(56))
  score = rota([("rules", "load/Ann/{shorter}", 1), ("rules", "load/Ann/{longer}", 2)])
  var indexed = IndexedScore(score)
  expect indexed.select(["Ann"]).total("rules") == 3
  removed = indexed.replace([longer], rota([]))
  expect indexed.select(["Ann"]).total("rules") == 1
  indexed.replace([longer], removed)
  expect indexed.score == score and indexed.select(["Ann"]) == score
}

test "a label selects more than its group, so replacing it with its group loses the rest" {
  (clash, load) = (rota([("rules", "clash/Ann/Bob", 2)]), rota([("overtime", "load/Bob", 4)]))
  var indexed = IndexedScore(clash.plus(load))
  groups = indexed.score.break_down(2)
  expect groups == [Group { name: "Ann", score: clash }, Group { name: "Bob", score: load }]
  expect indexed.replace(["Bob"], groups[1].score) == clash.plus(load)
  expect indexed.score == load
  expect indexed.select(["Ann"]) == rota([])
}

test "a prepared score with no levels has nothing to select, replace or group" {
  empty = Score(Levels([]))
  var indexed = IndexedScore(empty)
  expect indexed.select(["Ann"]) == empty
  expect indexed.replace(["Ann"], empty) == empty
  expect indexed.score.break_down(1) == []
  expect indexed.score.compare_by(indexed.score, 1) == :tie
  expect indexed.penalize("rules", "Ann", 1) fails :unknown_level("rules")
}
