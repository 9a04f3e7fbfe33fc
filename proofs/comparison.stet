// Why a comparison's sources account for the whole difference.

part of layered

// The shares of some sources, added together.
spec fn shares_in(
  entries: [MapEntry<Kind, Int>],
  measure: Measure,
  position: Position?,
  sources: [Text],
) -> Int {
  sources.sum(source => share_in(entries, measure, position, source))
}

// If no source is repeated, and none that counts is left out, their shares add up to the measure.
proof fn shares_add_up(layer: Layer, measure: Measure, position: Position?, sources: [Text]) {
  require sources.all_distinct(source => source)
  require every kind, _ in layer.counts {
    weight_of(kind.amount, measure) == 0 or sources.has(group_of(kind.source, position))
  }

  claim shares_in(layer.counts.entry_list(), measure, position, sources) == measured(layer, measure)

  each_entry_counts_once(layer.counts.entry_list(), measure, position, sources)
}

proof fn each_entry_counts_once(
  entries: [MapEntry<Kind, Int>],
  measure: Measure,
  position: Position?,
  sources: [Text],
) {
  require sources.all_distinct(source => source)
  claim shares_in(entries, measure, position, sources) == entries.sum(entry => {
    if sources.has(group_of(entry.key.source, position)) {
      weight_of(entry.key.amount, measure) * entry.value
    } else {
      0
    }
  })

  decreases sources.size

  if sources.size > 0 {
    each_entry_counts_once(entries, measure, position, sources[..sources.size - 1])
  }
}
