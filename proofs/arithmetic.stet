// Steps toward the laws of adding and subtracting.

part of layered

internal proof fn change_can_be_undone(before: Score, other: Score, sign: Int, after: Score) {
  require sign == 1 or sign == -1, after.is_sum(before, other, sign)
  claim after.can_add(other, -sign)

  prove every rank in 0..after.layers.size {
    after.layers.at(rank).can_add(other.layers.at(rank), -sign)
  } by {
    layer_can_be_restored(
      before.layers.at(rank),
      other.layers.at(rank),
      sign,
      after.layers.at(rank),
    )
  }
}

proof fn layer_can_be_restored(before: Layer, other: Layer, sign: Sign, after: Layer) {
  require after.is_sum(before, other, sign)
  claim after.can_add(other, -sign)
}

// Where a gain has nothing, subtracting it doesn't change how a score stands against a rival.
internal proof fn empty_levels_change_nothing(
  rival: Score,
  before: Score,
  gain: Score,
  after: Score,
) {
  require rival.levels == before.levels, after.is_sum(before, gain, -1)
  claim every rank in 0..after.layers.size {
    if gain.layers.at(rank).counts.is_empty() {
      rival.ties_at(after, rank) == rival.ties_at(before, rank)
        and rival.wins_at(after, rank) == rival.wins_at(before, rank)
    }
  }
}
