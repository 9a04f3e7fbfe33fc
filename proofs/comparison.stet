// Why a comparison's shares account for the whole difference.

part of layered

// The shares of some groups, added together.
spec fn shares_in(
  entries: [MapEntry<Kind, Int>],
  measure: Measure,
  position: Position?,
  groups: [Text],
) -> Int {
  groups.sum(group => share_in(entries, measure, position, group))
}

// If no group is repeated, and none that counts is left out, their shares add up to the measure.
proof fn shares_add_up(layer: Layer, measure: Measure, position: Position?, groups: [Text]) {
  require groups.all_distinct(group => group)
  require every kind, _ in layer.counts {
    contribution_of(kind.amount, measure) == 0 or groups.has(group_of(kind.source, position))
  }

  claim shares_in(layer.counts.entry_list(), measure, position, groups) == measured(layer, measure)

  each_entry_counts_once(layer.counts.entry_list(), measure, position, groups)
}

proof fn each_entry_counts_once(
  entries: [MapEntry<Kind, Int>],
  measure: Measure,
  position: Position?,
  groups: [Text],
) {
  require groups.all_distinct(group => group)
  claim shares_in(entries, measure, position, groups) == entries.sum(entry => {
    if groups.has(group_of(entry.key.source, position)) {
      contribution_of(entry.key.amount, measure) * entry.value
    } else {
      0
    }
  })

  decreases groups.size

  if groups.size > 0 {
    each_entry_counts_once(entries, measure, position, groups[..groups.size - 1])
  }
}
