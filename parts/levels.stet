// The declaration of a score's levels.

part of layered

// The least and the greatest total that a summed level may have when it's flattened.
pub data Bounds { min: Int, max: Int }

// How a level compares two sets of penalties.
pub type Rule = summed(Bounds?) | worst_first

pub data Level { name: Text, rule: Rule }

// A level where the smaller total wins.
pub fn Level.summed(take name: Text) -> Level { Level { name, rule: :summed(none) } }

// A summed level that can be flattened while its total is from min to max.
pub fn Level.bounded(take name: Text, max: Int, min: Int = 0) -> Level {
  Level { name, rule: :summed(Bounds { min, max }) }
}

// A level where the smaller worst penalty wins, then the smaller next worst, and so on.
pub fn Level.worst_first(take name: Text) -> Level { Level { name, rule: :worst_first } }

pub type LevelsError = repeated_name(Text) | empty_bounds(Text)

pub LevelsError is Shown {
  fn text(self) -> Text {
    match self {
      :repeated_name(name) => "two levels are named \"{name}\""
      :empty_bounds(name) => "the level \"{name}\" has a min that's above its max"
    }
  }
}

// Levels in order of rank, with the most important first. Copies share their memory.
pub type Levels { pub readonly ranked: Frozen<List<Level>>, ranks: Frozen<Map<Text, Size>> }
  claim are_valid_levels(@ranked)
  // The map finds a level without a search. It has each level's rank, and nothing else.
  claim every rank, level in @ranked { @ranks.get(level.name) == rank }
  claim every name, rank in @ranks { rank < @ranked.size and @ranked[rank].name == name }

// Every call on two scores compares their levels, so this skips the map, which follows from them.
pub Levels is Equal {
  fn equals(self, other: Levels) -> Bool { @ranked == other.ranked }
}

pub fn Levels.new(take ranked: List<Level>) -> Levels fails LevelsError {
  claim succeeds == are_valid_levels(old ranked)
  claim if succeeds { result.ranked.value == old ranked }
  claim if fails :repeated_name(name) { (old ranked).count(level => level.name == name) > 1 }
  claim if fails :empty_bounds(name) {
    any level in old ranked { level.name == name and not allows_some_total(level) }
  }

  var ranks = Map<Text, Size>()
  for rank, level in ranked {
    invariant every higher in 0..rank { ranks.get(ranked[higher].name) == higher }
    invariant every name, higher in ranks { higher < rank and ranked[higher].name == name }

    if ranks.has(level.name) { fail :repeated_name(level.name) }
    if level.has_empty_bounds() { fail :empty_bounds(level.name) }
    ranks[level.name] = rank
  }

  Levels { ranked: Frozen.of(ranked), ranks: Frozen.of(ranks) }
}

// A level's position, where 0 is the most important.
pub fn Levels.rank_of(self, name: Str) -> Size? {
  claim if result is some(rank) { rank < @ranked.size and @ranked[rank].name == name }
  claim (result is none) == every level in @ranked { level.name != name }

  @ranks.get(name)
}

fn Level.has_empty_bounds(self) -> Bool {
  @rule is :summed(some(bounds)) and bounds.min > bounds.max
}

spec fn are_valid_levels(ranked: [Level]) -> Bool {
  ranked.all_distinct(level => level.name) and every level in ranked { allows_some_total(level) }
}

spec fn allows_some_total(level: Level) -> Bool {
  if level.rule is :summed(some(bounds)) { bounds.min <= bounds.max } else { true }
}
