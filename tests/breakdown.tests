import layered { Group, Level, Levels, Score }
import ./helpers { rota, seniority, sources, totals, whole_rota }

fn summary(score: Score, position: Int) -> List<Text> {
  score.break_down(position).map(group => "{group.name} {totals(group.score)}")
}

fn names(score: Score, position: Int) -> List<Text> {
  score.break_down(position).map(group => group.name)
}

test "the worst group comes first" {
  expect summary(whole_rota(), 1) == [
    "rest [4, 0, 0]", "clash [2, 0, 0]", "load [0, 120, 0]", "budget [0, 0, 7]", "late [0, 0, 5]",
  ]
  expect summary(whole_rota(), 2)
    == ["Ann [3, 40, 0]", "Cat [3, 36, 0]", "Bob [0, 44, 5]", "budget [0, 0, 7]"]
}

test "a position below 1 is refused, even with nothing to group" {
  position = each(0, -1, Int.min_value())
  expect each(whole_rota(), rota([])).break_down(position) fails :bad_position(position)
}

test "ties are in order of name, and a group whose penalties cancel out is kept" {
  cat = rota([("rules", "rest/Cat", 3)]).minus(rota([("rules", "clash/Cat", 3)]))
  score = rota([("wishes", "late/Bob", 2), ("wishes", "late/Ann", 2)]).plus(cat)
  expect summary(score, 2) == ["Ann [0, 0, 2]", "Bob [0, 0, 2]", "Cat [0, 0, 0]"]
  expect score.break_down(2)[2] == Group { name: "Cat", score: cat }
  expect names(score, each(3, Int.max_value())) == ["rest/Cat", "late/Ann", "late/Bob", "clash/Cat"]
}

test "a short source shares a group with a label of the same name" {
  score = rota([("rules", "budget", 1), ("wishes", "over/budget", 2), ("wishes", "over/", 1)])
  expect names(score, 2) == ["budget", ""]
  expect sources(score.break_down(2)[0].score) == ["budget", "over/budget"]
}

test "an empty score has no groups" { expect rota([]).break_down(1) == [] }

test "a worst-first level orders groups by their worst penalties, and credits count the other way" {
  penalties = [("h", 5), ("h", 5), ("g", 5), ("g", 1), ("f", 5), ("e", 5), ("d", 4), ("d", 4)]
  credits = [("e", 1), ("c", 4), ("b", 5), ("a", 5), ("a", 5)]
  score = rota(penalties.map(((name, amount)) => ("overtime", name, amount)))
    .minus(rota(credits.map(((name, amount)) => ("overtime", name, amount))))
    .plus(rota([("wishes", "no overtime", 1)]))
  expect names(score, 1) == ["h", "g", "f", "e", "d", "no overtime", "c", "b", "a"]
}

test "a group's total may be more than an Int holds" {
  most = Int.max_value()
  score = rota([("rules", "a/1", most), ("rules", "b/1", most), ("rules", "b/2", most)])
  expect summary(score, 1) == ["b [18446744073709551614, 0, 0]", "a [{most}, 0, 0]"]
}

test "groups on different levels of many are in order of their highest level that counts" {
  var score = Score(seniority(5000))
  score.penalize("n1", "wish/Ann", 5, count: -1)
  score.penalize("n2", "wish/Cy", 3)
  score.penalize("n2", "wish/Cy", 4)
  score.penalize("n2", "wish/Cy", 7, count: -1)
  score.penalize("n4999", "wish/Ed", 1, count: -1)
  score.penalize("n5000", "wish/Di", 1)
  score.penalize("n5000", "wish/Bob", 1)
  expect names(score, 2) == ["Bob", "Di", "Cy", "Ed", "Ann"]
}

test "groups on low worst-first levels are in order of their worst penalties and credits" {
  var score = Score(Levels(List.filled_by(10, rank => Level.worst_first("n{rank + 1}"))))
  score.penalize("n8", "w/Ed", 1)
  score.penalize("n9", "w/Di", 5)
  score.penalize("n9", "w/Cy", 5)
  score.penalize("n9", "w/Bob", 4, count: 3)
  score.penalize("n9", "w/Ann", 1, count: -1)
  score.penalize("n10", "w/Cy", 1, count: -1)
  score.penalize("n10", "w/Ann", 9)
  expect names(score, 2) == ["Ed", "Di", "Cy", "Bob", "Ann"]
}
