// Why flattening preserves every comparison.

part of layered

// Of two scores that are flattened, the better gets the smaller number, and only a tie gets the
// same one. That includes scores that overshoot.
pub proof fn flattening_preserves_comparisons(flattener: Flattener, a: Score, b: Score) {
  require flattener.accepts(a), flattener.accepts(b)
  claim (flattener.flatten(a) < flattener.flatten(b)) == a.is_better_than(b)
  claim (flattener.flatten(a) == flattener.flatten(b)) == (a.compare(b) is :tie)

  keeps_order_from(a, b, 0)
}

// If the scores tie above a rank, then the sums from that rank down compare as the scores do.
proof fn keeps_order_from(a: Score, b: Score, rank: Int) {
  require a.levels == b.levels, a.is_in_bounds_from(1), b.is_in_bounds_from(1)
  require every level in a.levels.ranked { level.rule is :summed(_) }
  require 0 <= rank <= a.layers.size, a.ties_above(b, rank)
  claim (flat_from(a, rank) < flat_from(b, rank)) == a.beats(b)
  claim (flat_from(a, rank) == flat_from(b, rank)) == a.ties_above(b, a.layers.size)
  decreases a.layers.size - rank

  if rank == a.layers.size { return }
  if a.ties_at(b, rank) {
    keeps_order_from(a, b, rank + 1)
  } else {
    higher_total_flattens_higher(a, b, rank)
    higher_total_flattens_higher(b, a, rank)
    prove a.layers.at(rank).total != b.layers.at(rank).total
    prove a.beats(b) == a.wins_at(b, rank)
    prove a.wins_at(b, rank) == (a.layers.at(rank).total < b.layers.at(rank).total)
  }
}

// The totals differ by at least one weight, and the levels below by less than that.
proof fn higher_total_flattens_higher(a: Score, b: Score, rank: Int) {
  require a.levels == b.levels, a.is_in_bounds_from(1), b.is_in_bounds_from(1)
  require 0 <= rank < a.layers.size
  claim if a.layers.at(rank).total < b.layers.at(rank).total {
    flat_from(a, rank) < flat_from(b, rank)
  }

  stays_in_range(a, rank + 1)
  stays_in_range(b, rank + 1)
}

proof fn stays_in_range(score: Score, rank: Int) {
  require score.is_in_bounds_from(rank), 0 <= rank <= score.layers.size
  claim least_from(score.levels.ranked, rank) <= flat_from(score, rank)
  claim flat_from(score, rank) <= greatest_from(score.levels.ranked, rank)
  decreases score.layers.size - rank

  if rank < score.layers.size { stays_in_range(score, rank + 1) }
}
