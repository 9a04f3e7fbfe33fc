// Why a breakdown's groups add up to the score.

part of layered

spec fn count_in(scores: Map<Text, Score>, name: Str, place: Place) -> Int {
  if scores.get(name) is some(score) { score.count(place) } else { 0 }
}

// This score has just those of the whole one's penalties that go under the groups' names.
internal spec fn Score.is_part_in(self, groups: [Group], whole: Score, position: Position) -> Bool {
  @levels == whole.levels and every place: Place {
    @count(place)
      == if any group in groups { group.name == group_of(place.kind.source, position) } {
        whole.count(place)
      } else {
        0
      }
  }
}

internal proof fn next_group_fits(
  whole: Score,
  position: Position,
  groups: [Group],
  at: Size,
  sum: Score,
) {
  require are_groups_of(groups, whole, position), at < groups.size
  require sum.is_part_in(groups[..at], whole, position)
  claim sum.can_add(groups[at].score, 1)

  prove every rank in 0..whole.layers.size {
    every kind, _ in groups[at].score.layers.at(rank).counts {
      groups[at].score.count(Place { rank, kind }) != 0 and sum.count(Place { rank, kind }) == 0
    }
  }
}

internal proof fn next_group_is_added(
  whole: Score,
  position: Position,
  groups: [Group],
  at: Size,
  before: Score,
  after: Score,
) {
  require are_groups_of(groups, whole, position), at < groups.size
  require before.is_part_in(groups[..at], whole, position),
    after.is_sum(before, groups[at].score, 1)
  claim after.is_part_in(groups[..at + 1], whole, position)
}

internal proof fn all_groups_are_the_whole(
  whole: Score,
  position: Position,
  groups: [Group],
  sum: Score,
) {
  require are_groups_of(groups, whole, position), sum.is_part_in(groups, whole, position)
  claim sum == whole

  same_penalties_are_equal(sum, whole)
}
