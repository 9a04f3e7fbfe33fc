// Why scores with the same penalties are equal, however they were made.

part of layered

internal spec fn Score.has_same_penalties(self, other: Score) -> Bool {
  @levels == other.levels and every place: Place { @count(place) == other.count(place) }
}

internal proof fn same_penalties_are_equal(a: Score, b: Score) {
  require a.has_same_penalties(b)
  claim a == b

  prove every rank in 0..a.layers.size { a.layers.at(rank) == b.layers.at(rank) } by {
    prove every kind: Kind {
      a.count(Place { rank, kind }) == b.count(Place { rank, kind })
        and a.layers.at(rank).count(kind) == b.layers.at(rank).count(kind)
    }

    same_counts_are_equal(a.layers.at(rank), b.layers.at(rank))
  }

  same_layers_are_equal(a.layers, b.layers)
}
