// Splitting a score into groups, by the label that each source has at one position.

part of layered

// One group's penalties, under their full sources.
pub data Group { name: Text, score: Score }

// Groups the penalties by their source's label at a position, counted from 1. A source with too few
// labels goes under its whole name. The worst group is first, and ties are in order of name.
pub fn Score.break_down(self, position: Int) -> List<Group> fails LabelError {
  checked = Position.of(position) else fail :bad_position(position)
  var groups = @by_group(checked).into_list().map(((name, score)) => Group { name, score })
  groups.sort_by(group => (group.score.sort_key(), group.name[..]))
  groups
}

fn Score.by_group(self, position: Position) -> Map<Text, Score> {
  var scores = Map<Text, Score>()
  for rank, layer in @layers {
    for kind, count in layer.counts {
      edit score = scores.get_or_insert_by(group_of(kind.source, position), () => Score(@levels))
      score.layers[rank].change_count(kind, count)
    }
  }

  scores
}

// The worse score has the smaller key. Sorting by is_better_than would read all of a large group's
// amounts each time that it met a small one, but two keys are only read as far as they agree.
fn Score.sort_key(self) -> List<List<(i128, i128)>> {
  List.filled_by(@layers.size, rank => match @levels.ranked[rank].rule {
    :summed(_) => [(-@layers[rank].total, 0)]
    :worst_first => worst_first_key(@layers[rank])
  })
}

// An item for each amount, with the largest first. A penalty's item is below zero and a credit's is
// above, so the zero at the end puts a layer that has run out between the two.
fn worst_first_key(layer: Layer) -> List<(i128, i128)> {
  var key = layer.amounts().map(amount => {
    count = layer.count_of_amount(amount)
    (if count > 0 { -i128(amount) } else { i128(amount) }, -count)
  })

  key.push((0, 0))
  key
}
