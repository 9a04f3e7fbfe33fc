// Why replacing can't overflow, and changes just what its labels select.

part of layered

proof fn selection_can_be_taken_out(whole: Score, labels: [Text], selected: Score) {
  require selected.is_selection(whole, labels)
  claim whole.can_add(selected, -1)

  prove every rank in 0..selected.layers.size {
    every kind, count in selected.layers.at(rank).counts {
      selected.count(Place { rank, kind }) == count and whole.count(Place { rank, kind }) == count
    }
  }
}

proof fn fresh_can_be_put_in(
  whole: Score,
  labels: [Text],
  selected: Score,
  rest: Score,
  fresh: Score,
) {
  require selected.is_selection(whole, labels), rest.is_sum(whole, selected, -1)
  require fresh.levels == whole.levels, fresh.is_all_under(labels)
  claim rest.can_add(fresh, 1)

  prove every rank in 0..fresh.layers.size {
    every kind, _ in fresh.layers.at(rank).counts {
      selected.count(Place { rank, kind }) == whole.count(Place { rank, kind })
        and rest.layers.at(rank).count(kind) == 0
    }
  }
}

proof fn swap_is_a_replacement(
  whole: Score,
  labels: [Text],
  selected: Score,
  rest: Score,
  fresh: Score,
  after: Score,
) {
  require selected.is_selection(whole, labels), rest.is_sum(whole, selected, -1)
  require fresh.is_all_under(labels), after.is_sum(rest, fresh, 1)
  claim after.is_replacement(whole, labels, fresh)
}

// What a replacement took out can be put back, and would restore the score.
internal proof fn replacement_can_be_undone(
  before: Score,
  labels: [Text],
  removed: Score,
  fresh: Score,
  after: Score,
) {
  require removed.is_selection(before, labels), after.is_replacement(before, labels, fresh)
  require fresh.levels == before.levels, fresh.is_all_under(labels)
  claim removed.is_all_under(labels), fresh.is_selection(after, labels)

  prove every rank in 0..removed.layers.size {
    every kind, _ in removed.layers.at(rank).counts { removed.count(Place { rank, kind }) != 0 }
  }
}

// The two differences are the same in every total and every count, so they compare alike.
proof fn same_change_compares_alike(
  before: Score,
  removed: Score,
  rest: Score,
  fresh: Score,
  after: Score,
) {
  require rest.is_sum(before, removed, -1), after.is_sum(rest, fresh, 1)
  claim fresh.compares_like(removed, after, before)

  prove every rank in 0..before.layers.size {
    fresh.ties_at(removed, rank) == after.ties_at(before, rank)
      and removed.ties_at(fresh, rank) == before.ties_at(after, rank)
      and fresh.wins_at(removed, rank) == after.wins_at(before, rank)
      and removed.wins_at(fresh, rank) == before.wins_at(after, rank)
  }
}
