// Why replacing can't overflow, and changes just what its labels select.

part of layered

proof fn selection_can_be_taken_out(whole: Score, labels: [Text], selected: Score) {
  require selected.is_selection(whole, labels)
  claim whole.can_add(selected, -1)

  prove every rank, layer in selected.layers {
    every kind, count in layer.counts {
      selected.count(Place { rank, kind }) == count and whole.count(Place { rank, kind }) == count
    }
  }
}

proof fn fresh_can_be_put_in(
  whole: Score,
  labels: [Text],
  selected: Score,
  rest: Score,
  fresh: Score,
) {
  require selected.is_selection(whole, labels), rest.is_sum(whole, selected, -1)
  require fresh.levels == whole.levels, fresh.is_all_under(labels)
  claim rest.can_add(fresh, 1)

  prove every rank, layer in fresh.layers {
    every kind, _ in layer.counts {
      selected.count(Place { rank, kind }) == whole.count(Place { rank, kind })
        and rest.layers[rank].count(kind) == 0
    }
  }
}

proof fn swap_is_a_replacement(
  whole: Score,
  labels: [Text],
  selected: Score,
  rest: Score,
  fresh: Score,
  after: Score,
) {
  require selected.is_selection(whole, labels), rest.is_sum(whole, selected, -1)
  require fresh.is_all_under(labels), after.is_sum(rest, fresh, 1)
  claim after.is_replacement(whole, labels, fresh)
}
