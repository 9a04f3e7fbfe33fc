// Splitting a score into groups, by the label that each source has at one position.

part of layered

// One group's penalties, under their full sources.
pub data Group { name: Text, score: Score }

// Groups the penalties by their source's label at a position, counted from 1. A source with too few
// labels goes under its whole name. The worst group is first, and ties are in order of name.
pub fn Score.break_down(self, position: Int) -> List<Group> fails LabelError {
  claim if position < 1 { fails :bad_position(given) and given == position } else { succeeds }
  claim if succeeds and position >= 1 { are_groups_of(result, self, position) }
  claim if succeeds {
    every later in 0..result.size {
      every earlier in 0..later { result[earlier].comes_before(result[later]) }
    }
  }

  checked = Position.of(position) else fail :bad_position(position)
  groups = @by_group(checked).into_list().map(((name, score)) => Group { name, score })
  prove are_groups_of(groups, self, checked)
  sorted = sort_groups(groups)
  prove are_groups_of(sorted, self, checked)
  prove every later in 0..sorted.size {
    every earlier in 0..later { sorted[earlier].comes_before(sorted[later]) }
  } by {
    prove sorted[earlier].score.levels == sorted[later].score.levels
    prove sorted[earlier].name != sorted[later].name
  }

  sorted
}

// A group with its sort key, which is too costly to work out for each comparison.
type KeyedGroup { key: List<RankedKey>, group: Group }
  claim is_sort_key(@key, @group.score)

type LevelKey = List<(i128, i128)>

// A level's key, after its height, which is 1 for the lowest level. The height is negated if the
// score is worse there than an empty one.
type RankedKey = (Int, LevelKey)

fn sort_groups(take groups: List<Group>) -> List<Group> {
  claim is_permutation(result, old groups)
  claim every later in 0..result.size {
    every earlier in 0..later { are_in_order(result[earlier], result[later]) }
  }

  var keyed = List<KeyedGroup>()
  for at, group in take groups {
    invariant identical(keyed.map(each => each.group), (old groups)[..at])

    keyed.push(KeyedGroup { key: group.score.sort_key(), group })
  }

  proof keys_can_be_sorted(keyed)
  keyed.sort_with((a, b) => a.is_before(b))
  prove every later in 0..keyed.size {
    every earlier in 0..later { are_in_order(keyed[earlier].group, keyed[later].group) }
  } by {
    keys_order_groups(keyed[earlier], keyed[later])
  }

  keyed.map(each => each.group)
}

fn KeyedGroup.is_before(self, other: KeyedGroup) -> Bool {
  (@key[..], @group.name[..]) < (other.key[..], other.group.name[..])
}

fn Score.by_group(self, position: Position) -> Map<Text, Score> {
  claim every name, score in result { score.is_group(self, position, name) }
  claim every place: Place {
    @count(place) == 0 or result.has(group_of(place.kind.source, position))
  }

  var scores = Map<Text, Score>()
  for rank in 0..@layers.size {
    invariant every _, score in scores { score.levels == @levels and score.has_penalties() }
    invariant every name: Text {
      every place: Place {
        count_in(scores, name, place)
          == if place.rank < rank and group_of(place.kind.source, position) == name {
            @count(place)
          } else {
            0
          }
      }
    }

    layer = @layers.at(rank)
    for kind, count in layer.counts {
      // A group is only made for a penalty, so none is empty.
      invariant every _, score in scores { score.levels == @levels and score.has_penalties() }
      invariant every name: Text {
        every place: Place {
          count_in(scores, name, place)
            == if (place.rank < rank or place.rank == rank and not _rest.has(place.kind))
                and group_of(place.kind.source, position) == name {
                  @count(place)
                } else {
                  0
                }
        }
      }

      prove count_in(scores, group_of(kind.source, position), Place { rank, kind }) == 0
      edit score = scores.get_or_insert_by(group_of(kind.source, position), () => Score(@levels))
      score.layers.change_count(rank, kind, count) catch _ { never }
      prove score.count(Place { rank, kind }) != 0
    }
  }

  scores
}

// The worse score has the smaller key. Sorting by is_better_than would read all of a large group's
// amounts each time that it met a small one, but two keys are only read as far as they agree.
// A level that ties with an empty one is left out, and the zero at the end stands for all of those.
fn Score.sort_key(self) -> List<RankedKey> {
  claim never panics
  claim is_sort_key(result, self)

  ranks = @layers.stored_ranks()
  var key = List<RankedKey>()
  for at, rank in ranks {
    invariant is_key_above(key, self, ranks.get(at) else @layers.size)

    level = level_key(@levels.ranked[rank].rule, @layers.at(rank))
    height = @layers.size - rank
    if level[0].0 != 0 {
      key.push((if level[0].0 < 0 { -height } else { height }, level))
    }
  }

  key.push((0, []))
  key
}

// It starts below zero if the layer is worse than an empty one, and above zero if it's better.
fn level_key(rule: Rule, layer: Layer) -> LevelKey {
  claim never panics
  claim is_level_key(result, rule, layer)

  proof sums_are_within(layer.counts, 0)
  match rule {
    :summed(_) => [(-layer.total, 0)]
    :worst_first => worst_first_key(layer)
  }
}

// An item for each amount, with the largest first. A penalty's item is below zero and a credit's is
// above, so the zero at the end puts a layer that has run out between the two.
fn worst_first_key(layer: Layer) -> LevelKey {
  claim never panics
  claim is_worst_first_key(result, layer)

  amounts = layer.amounts()
  var key = amounts.map(amount => {
    proof sums_are_within(layer.counts, amount)
    count = layer.count_of_amount(amount)
    (if count > 0 { -i128(amount) } else { i128(amount) }, -count)
  })

  key.push((0, 0))
  prove every at, amount in amounts { amount_in(key[at]) == amount }
  key
}

// Each group is right, no two have the same name, and every penalty has its group.
spec fn are_groups_of(groups: [Group], whole: Score, position: Position) -> Bool {
  (every group in groups { group.score.is_group(whole, position, group.name) })
    and groups.all_distinct(group => group.name)
    and every place: Place {
      whole.count(place) == 0
        or any group in groups { group.name == group_of(place.kind.source, position) }
    }
}

// This score has just those of the whole one's penalties that go under the name, and there are
// some.
spec fn Score.is_group(self, whole: Score, position: Position, name: Str) -> Bool {
  @levels == whole.levels and @has_penalties() and every place: Place {
    @count(place)
      == if group_of(place.kind.source, position) == name { whole.count(place) } else { 0 }
  }
}

spec fn Score.has_penalties(self) -> Bool {
  any place: Place { @count(place) != 0 }
}

spec fn Group.comes_before(self, other: Group) -> Bool {
  other.score.beats(@score)
    or @score.ties_above(other.score, @score.layers.size) and @name < other.name
}
