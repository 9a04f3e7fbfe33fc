// Scores, and the penalties that they hold.

part of layered

// Penalties from one source that have the same level and amount. A negative count is a credit,
// which is what's left by subtracting a penalty that wasn't there.
pub data Penalty { level: Text, source: Text, amount: Int, count: Int }

pub type ScoreError = unknown_level(Text) | negative_amount(Int) | overflow(Text) | different_levels

pub ScoreError is Shown {
  fn text(self) -> Text {
    match self {
      :unknown_level(name) => "there's no level named \"{name}\""
      :negative_amount(amount) => "a penalty can't be negative, but this one is {amount}"
      :overflow(source) => "equal penalties from \"{source}\" add up to more than an Int holds"
      :different_levels => "the scores were made with different levels"
    }
  }
}

// Two scores are == if they have the same levels and the same penalties from the same sources.
pub type Score { pub readonly levels: Levels, layers: Layers }
  where layers.size == levels.ranked.size

pub Score is Equal

// A score with no penalties.
pub fn Score.new(levels: Levels) -> Score {
  claim result.levels == levels
    and every rank in 0..result.layers.size { result.layers.at(rank).counts.is_empty() }

  Score { levels, layers: Layers(levels.ranked.size) }
}

// Adds a penalty, count times over. A negative count takes penalties away, and an amount of zero
// is no penalty at all.
pub fn Score.penalize(edit self, level: Str, source: Str, amount: Int, count: Int = 1)
    fails ScoreError {
  claim succeeds == (old self).can_penalize(level, source, amount, count)
  claim if succeeds {
    @is_penalized(old self, level, source, amount, count)
  } else {
    identical(self, old self)
  }

  claim if fails ScoreError(error) { @refuses_penalty_for(error, level, source, amount) }

  rank = @levels.rank_of(level) else fail :unknown_level(level)
  if amount < 0 { fail :negative_amount(amount) }
  if amount == 0 { return }

  @layers.change_count(rank, Kind { source, amount }, count) catch _ { fail :overflow(source) }
}

// The sum of a level's penalties, whichever way that level is judged.
pub fn Score.total(self, level: Str) -> i128 fails ScoreError {
  claim if @levels.rank_of(level) is some(at) {
    succeeds and result == total_of(@layers.at(at).counts)
  } else {
    fails :unknown_level(name) and name == level
  }

  rank = @levels.rank_of(level) else fail :unknown_level(level)
  @layers.at(rank).total
}

// All the penalties, in order of level, then with the largest amount first, and then by source.
pub fn Score.penalties(self) -> List<Penalty> {
  // None is left out, none is made up, and the order is strict, so none is listed twice.
  claim every rank, level in @levels.ranked { lists_all(result, level.name, @layers.at(rank)) }
  claim every penalty in result { @holds(penalty) }
  claim are_in_listing_order(result, @levels)

  var all = List<Penalty>()
  for rank, level in @levels.ranked {
    // The list has all of the levels above, and nothing from this one or below.
    invariant every done in 0..rank { lists_all(all, @levels.ranked[done].name, @layers.at(done)) }
    invariant every penalty in all { @levels.rank_of(penalty.level) is some(done) and done < rank }

    prove @levels.rank_of(level.name) == rank
    all.append(penalties_on(level.name, @layers.at(rank)))
  }

  all
}

// How many penalties the score has at that place, or below zero for credits.
fn Score.count(self, place: Place) -> Int {
  // The claims on selecting, replacing and grouping use this, so it needs one of its own.
  claim result
    == if place.rank < @layers.size { @layers.at(place.rank).count(place.kind) } else { 0 }

  @layers.at(place.rank).count(place.kind)
}

fn penalties_on(level: Str, layer: Layer) -> List<Penalty> {
  claim lists_all(result, level, layer)
  claim every penalty in result { penalty.level == level and penalty.is_in(layer) }
  claim every later in 0..result.size {
    every earlier in 0..later { result[earlier].comes_before(result[later]) }
  }

  var penalties = layer.counts.map((kind, count) => {
    Penalty { level, source: kind.source, amount: kind.amount, count }
  })

  penalties.sort_by(penalty => (-penalty.amount, penalty.source[..]))
  penalties
}

spec fn Score.can_penalize(self, level: Str, source: Str, amount: Int, count: Int) -> Bool {
  @levels.rank_of(level) is some(at)
    and amount >= 0
    and (amount == 0 or @layers.at(at).can_change_count(Kind { source, amount }, count))
}

// Whether this score is the earlier one with just that penalty added.
spec fn Score.is_penalized(
  self,
  earlier: Score,
  level: Str,
  source: Str,
  amount: Int,
  count: Int,
) -> Bool {
  @levels == earlier.levels
    and @levels.rank_of(level) is some(changed)
    and @layers.at(changed).has_gained(earlier.layers.at(changed), source, amount, count)
    and @layers.differs_only_at(earlier.layers, changed)
}

// The error gives a true reason why the penalty can't be added.
spec fn Score.refuses_penalty_for(
  self,
  error: ScoreError,
  level: Str,
  source: Str,
  amount: Int,
) -> Bool {
  match error {
    :unknown_level(name) => name == level and @levels.rank_of(level) is none
    :negative_amount(given) => given == amount and amount < 0
    :overflow(name) => name == source and @levels.rank_of(level) is not none and amount > 0
    :different_levels => false
  }
}

// The score has no penalties or credits at this rank or above it.
pub spec fn Score.is_only_below(self, rank: Int) -> Bool {
  every at in 0..@layers.size { at > rank or @layers.at(at).counts.is_empty() }
}

spec fn lists_all(penalties: [Penalty], level: Str, layer: Layer) -> Bool {
  every kind, count in layer.counts {
    penalties.has(Penalty { level, source: kind.source, amount: kind.amount, count })
  }
}

spec fn Score.holds(self, penalty: Penalty) -> Bool {
  @levels.rank_of(penalty.level) is some(rank) and penalty.is_in(@layers.at(rank))
}

spec fn Penalty.is_in(self, layer: Layer) -> Bool {
  @amount > 0 and layer.counts.get(Kind { source: @source, amount: @amount }) == @count
}

spec fn are_in_listing_order(penalties: [Penalty], levels: Levels) -> Bool {
  every later in 0..penalties.size {
    every earlier in 0..later {
      levels.rank_of(penalties[earlier].level) is some(a)
        and levels.rank_of(penalties[later].level) is some(b)
        and (a < b or a == b and penalties[earlier].comes_before(penalties[later]))
    }
  }
}

// The order within one level.
spec fn Penalty.comes_before(self, other: Penalty) -> Bool {
  @amount > other.amount or @amount == other.amount and @source < other.source
}
