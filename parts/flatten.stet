// Turning a score into one integer, for tools that only take a number.

part of layered

pub type FlattenError = not_bounded(Text) | overflow(Text) | out_of_bounds(Text) | different_levels

pub FlattenError is Shown {
  fn text(self) -> Text {
    match self {
      :not_bounded(level) => "the level \"{level}\" isn't a bounded sum, so it can't be flattened"
      :overflow(level) => "flattening from the level \"{level}\" down could pass the limit"
      :out_of_bounds(level) => "the total on the level \"{level}\" is outside its bounds"
      :different_levels => "the score and the flattener were made with different levels"
    }
  }
}

// The furthest from zero that a flattened number may be.
pub type Limit = Int where it > 0

// Flattens a score by multiplying each level's total by its weight, and adding those up. A level's
// weight is one more than the most that all the levels below it can differ by.
pub type Flattener {
  pub readonly levels: Levels,
  pub readonly weights: List<Int>,
  pub readonly limit: Limit,
  pub readonly accepts_overshoot: Bool,
} where weights.size == levels.ranked.size
  claim can_flatten(@levels.ranked, @limit)
  claim every rank, weight in @weights { weight == weight_at(@levels.ranked, rank) }

// Fails unless every score within the bounds can be flattened, so a search can't overflow later.
// For a tool that holds numbers as 64-bit floats, pass a limit of 1 << 53.
// With accept_overshoot, the top level's total may be out of bounds, as far as the limit allows.
pub fn Flattener.new(
  levels: Levels,
  limit: Limit = Int.max_value(),
  accept_overshoot: Bool = false,
) -> Flattener fails FlattenError {
  claim never panics
  claim succeeds == can_flatten(levels.ranked, limit)
  claim if succeeds { result.levels == levels and result.limit == limit }
  claim if succeeds { result.accepts_overshoot == accept_overshoot }
  claim if fails FlattenError(error) {
    any rank, level in levels.ranked {
      if level.rule is :summed(some(_)) {
        error == :overflow(level.name) and not fits_from(levels.ranked, rank, limit)
      } else {
        error == :not_bounded(level.name)
      }
    }
  }

  var weights = List.filled(levels.ranked.size, 0), least: i128 = 0, greatest: i128 = 0
  for rank, level in reverse levels.ranked {
    invariant least == least_from(levels.ranked, rank)
      and greatest == greatest_from(levels.ranked, rank)
    invariant -limit <= least <= greatest <= limit
    invariant every done in rank..weights.size {
      fits_from(levels.ranked, done, limit) and weights[done] == weight_at(levels.ranked, done)
    }

    :summed(some(bounds)) = level.rule else fail :not_bounded(level.name)
    weight = greatest - least + 1
    if weight > limit { fail :overflow(level.name) }

    least += weight * bounds.min
    greatest += weight * bounds.max
    if least < -limit or greatest > limit { fail :overflow(level.name) }
    weights[rank] = Int(weight)
  }

  Flattener { levels, weights, limit, accepts_overshoot: accept_overshoot }
}

// The better score gets the smaller number, and scores that tie get the same one.
pub fn Flattener.flatten(self, score: Score) -> Int fails FlattenError {
  claim never panics
  claim succeeds == @accepts(score)
  claim if succeeds {
    result == flat_from(score, 0) and -@limit <= result <= @limit
  }

  claim if score.levels != @levels { fails :different_levels }
  claim if score.levels == @levels and fails FlattenError(error) {
    any rank, level in @levels.ranked {
      error == :out_of_bounds(level.name)
        and not is_within_bounds(level, score.layers.at(rank))
        and score.is_in_bounds_from(rank + 1)
    }
  }

  if score.levels != @levels { fail :different_levels }

  // This goes from the lowest level up, since those are the partial sums that are known to fit.
  var flat = 0
  for rank, level in reverse @levels.ranked {
    invariant least_from(@levels.ranked, rank) <= flat <= greatest_from(@levels.ranked, rank)

    total = score.layers.at(rank).total
    if not level.allows(total) {
      // Only the top level may overshoot. A lower one would spill into the level above it,
      // and could give the better of two scores the larger number.
      if rank == 0 and @accepts_overshoot {
        if add_within_limit(flat, @weights[rank], total, @limit) is some(sum) { return sum }
      }

      fail :out_of_bounds(level.name)
    }

    prove fits_from(@levels.ranked, rank, @limit)
    prove least_from(@levels.ranked, rank)
      <= @weights[rank] * total + flat
      <= greatest_from(@levels.ranked, rank)
    flat = Int(@weights[rank] * total + flat)
  }

  flat
}

// Adds weight * total to the sum of the levels below, unless that passes the limit. A total can be
// larger than an Int, so even an i128 may not hold the product.
fn add_within_limit(below: Int, weight: Int, total: i128, limit: Limit) -> Int? {
  product = try total.checked_mul(weight)
  sum = try product.checked_add(below)
  if -limit <= sum <= limit { Int(sum) } else { none }
}

fn Level.allows(self, total: i128) -> Bool {
  @rule is :summed(some(bounds)) and bounds.min <= total <= bounds.max
}

// The scores that get a number.
pub spec fn Flattener.accepts(self, score: Score) -> Bool {
  may_overshoot =
    @accepts_overshoot and score.is_in_bounds_from(1) and -@limit <= flat_from(score, 0) <= @limit
  score.levels == @levels and (score.is_in_bounds() or may_overshoot)
}

// Every level is a bounded sum, and the score's total there is within its bounds.
pub spec fn Score.is_in_bounds(self) -> Bool {
  every rank, level in @levels.ranked { is_within_bounds(level, @layers.at(rank)) }
}

// The same, for the levels from one rank down.
spec fn Score.is_in_bounds_from(self, first: Int) -> Bool {
  every rank, level in @levels.ranked { rank < first or is_within_bounds(level, @layers.at(rank)) }
}

spec fn is_within_bounds(level: Level, layer: Layer) -> Bool {
  level.rule is :summed(some(bounds)) and bounds.min <= total_of(layer.counts) <= bounds.max
}

spec fn can_flatten(ranked: [Level], limit: Int) -> Bool {
  every rank in 0..ranked.size { fits_from(ranked, rank, limit) }
}

// The level is a bounded sum, and neither its weight nor the sum from there down can pass the
// limit.
spec fn fits_from(ranked: [Level], rank: Int, limit: Int) -> Bool {
  ranked.get(rank)?.rule is some(:summed(some(_)))
    and weight_at(ranked, rank) <= limit
    and -limit <= least_from(ranked, rank)
    and greatest_from(ranked, rank) <= limit
}

// The product of the number of totals that each lower level allows.
spec fn weight_at(ranked: [Level], rank: Int) -> Int {
  decreases ranked.size - rank

  below = ranked.get(rank + 1) else return 1
  weight_at(ranked, rank + 1) * (bounds_of(below).max - bounds_of(below).min + 1)
}

spec fn least_from(ranked: [Level], rank: Int) -> Int {
  decreases ranked.size - rank

  level = ranked.get(rank) else return 0
  weight_at(ranked, rank) * bounds_of(level).min + least_from(ranked, rank + 1)
}

spec fn greatest_from(ranked: [Level], rank: Int) -> Int {
  claim result - least_from(ranked, rank) + 1 == weight_at(ranked, rank - 1)
  decreases ranked.size - rank

  level = ranked.get(rank) else return 0
  weight_at(ranked, rank) * bounds_of(level).max + greatest_from(ranked, rank + 1)
}

spec fn flat_from(score: Score, rank: Int) -> Int {
  decreases score.layers.size - rank

  if rank < 0 or rank >= score.layers.size { return 0 }
  weight_at(score.levels.ranked, rank) * score.layers.at(rank).total + flat_from(score, rank + 1)
}

spec fn bounds_of(level: Level) -> Bounds {
  if level.rule is :summed(some(bounds)) { bounds } else { Bounds { min: 0, max: 0 } }
}
