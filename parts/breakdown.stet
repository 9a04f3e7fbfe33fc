// Splitting a score into groups, by the label that each source has at one position.

part of layered

// One group's penalties, under their full sources.
pub data Group { name: Text, score: Score }

// Groups the penalties by their source's label at a position, counted from 1. A source with too few
// labels goes under its whole name. The worst group is first, and ties are in order of name.
pub fn Score.break_down(self, position: Int) -> List<Group> fails LabelError {
  claim if position < 1 { fails :bad_position(given) and given == position } else { succeeds }
  claim if succeeds and position >= 1 { are_groups_of(result, self, position) }
  claim if succeeds { are_worst_first(result) }

  checked = Position.of(position) else fail :bad_position(position)
  groups = @group_scores(checked).into_list().map(((name, score)) => Group { name, score })
  prove are_groups_of(groups, self, checked)
  prove have_same_levels(groups)
  sorted = sort_groups(groups)
  prove are_groups_of(sorted, self, checked)
  sorted
}

// Each group's penalties, under the group's name.
fn Score.group_scores(self, position: Position) -> Map<Text, Score> {
  claim every name, score in result { score.is_group(self, position, name) }
  claim every place: Place {
    @count(place) == 0 or result.has(group_of(place.kind.source, position))
  }

  var scores = Map<Text, Score>()
  for rank in 0..@layers.size {
    invariant every _, score in scores { score.levels == @levels and score.has_penalties() }
    invariant every name: Text {
      every place: Place {
        count_in(scores, name, place)
          == if place.rank < rank and group_of(place.kind.source, position) == name {
            @count(place)
          } else {
            0
          }
      }
    }

    layer = @layers.at(rank)
    for kind, count in layer.counts {
      // A group is only made for a penalty, so none is empty.
      invariant every _, score in scores { score.levels == @levels and score.has_penalties() }
      invariant every name: Text {
        every place: Place {
          count_in(scores, name, place)
            == if (place.rank < rank or place.rank == rank and not _rest.has(place.kind))
                and group_of(place.kind.source, position) == name {
                  @count(place)
                } else {
                  0
                }
        }
      }

      prove count_in(scores, group_of(kind.source, position), Place { rank, kind }) == 0
      edit score = scores.get_or_insert_by(group_of(kind.source, position), () => Score(@levels))

      // The penalty fits here as it did in the whole score. See layer.Overflow for the `catch`.
      score.layers.change_count(rank, kind, count) catch _ { never }
      prove score.count(Place { rank, kind }) != 0
    }
  }

  scores
}

// Each group is right, no two have the same name, and every penalty has its group.
spec fn are_groups_of(groups: [Group], whole: Score, position: Position) -> Bool {
  (every group in groups { group.score.is_group(whole, position, group.name) })
    and groups.all_distinct(group => group.name)
    and every place: Place {
      whole.count(place) == 0
        or any group in groups { group.name == group_of(place.kind.source, position) }
    }
}

// This score has just those of the whole one's penalties that go under the name, and there are
// some.
spec fn Score.is_group(self, whole: Score, position: Position, name: Str) -> Bool {
  @levels == whole.levels and @has_penalties() and every place: Place {
    @count(place)
      == if group_of(place.kind.source, position) == name { whole.count(place) } else { 0 }
  }
}

spec fn Score.has_penalties(self) -> Bool {
  any place: Place { @count(place) != 0 }
}
