import layered { Bounds, Level, Levels }

// The proofs and the model both start from these records, so neither would see a wrong one.
test "a level has just the name and the bounds that it was given" (name: Text, min: Int, max: Int) {
  expect Level.summed(name) == Level { name, rule: :summed(none) }
  expect Level.worst_first(name) == Level { name, rule: :worst_first }
  expect Level.bounded(name, max, min) == Level { name, rule: :summed(Bounds { min, max }) }
  expect Level.bounded(name, max) == Level { name, rule: :summed(Bounds { min: 0, max }) }
}

test "levels keep the order that they were declared in" {
  levels =
    Levels([Level.bounded("rules", max: 9), Level.worst_first("overtime"), Level.summed("wishes")])
  expect levels.ranked.map(level => level.name) == ["rules", "overtime", "wishes"]
  expect levels.rank_of("rules") == 0 and levels.rank_of("wishes") == 2
  expect levels.rank_of("Rules") is none
}

test "two levels can't share a name" {
  expect Levels([
    Level.summed("a"),
    Level.summed("b"),
    Level.worst_first("a"),
  ]) fails :repeated_name("a")
}

test "bounds have to allow some total" {
  expect Levels([Level.bounded("a", max: 2, min: 3)]) fails :empty_bounds("a")
  expect Levels([Level.bounded("a", max: 2, min: 2)]).ranked.size == 1
}

test "names that differ at all are different levels" {
  names: List<Text> = ["a", "A", "a ", "aa", ""]
  levels = Levels(names.map(name => Level.summed(name)))
  for rank, name in names { expect levels.rank_of(name) == rank }
}

// A rota that goes by strict seniority has a level for each person.
test "a great many levels can be declared" {
  levels = Levels(List.filled_by(300_000, rank => Level.summed("nurse {rank}")))
  expect levels.rank_of("nurse 299999") == 299_999
}
