// Scores, and the penalties that they hold.

part of layered

// Penalties from one source that have the same level and amount. A negative count is a credit,
// which is what's left by subtracting a penalty that wasn't there.
pub data Penalty { level: Text, source: Text, amount: Int, count: Int }

pub type ScoreError = unknown_level(Text) | negative_amount(Int) | overflow(Text) | different_levels

pub ScoreError is Shown {
  fn text(self) -> Text {
    match self {
      :unknown_level(name) => "there's no level named \"{name}\""
      :negative_amount(amount) => "a penalty can't be negative, but this one is {amount}"
      :overflow(source) => "equal penalties from \"{source}\" add up to more than an Int holds"
      :different_levels => "the scores were made with different levels"
    }
  }
}

// Two scores are == if they have the same levels and the same penalties from the same sources.
pub type Score { pub readonly levels: Levels, layers: List<Layer> }
  where layers.size == levels.ranked.size

pub Score is Equal

// A score with no penalties.
pub fn Score.new(levels: Levels) -> Score {
  claim result.levels == levels and every layer in result.layers { layer.counts.is_empty() }

  Score { levels, layers: List.filled(levels.ranked.size, Layer()) }
}

// Adds a penalty, count times over. A negative count takes penalties away, and an amount of zero
// is no penalty at all.
pub fn Score.penalize(edit self, level: Str, source: Str, amount: Int, count: Int = 1)
    fails ScoreError {
  claim succeeds
    == ((old @levels).rank_of(level) is some(at)
      and amount >= 0
      and (amount == 0 or (old @layers)[at].has_room(Kind { source, amount }, count)))
  claim if fails { identical(self, old self) }
  claim @levels == old @levels
  claim if succeeds and @levels.rank_of(level) is some(changed) {
    @layers[changed].has_gained((old @layers)[changed], source, amount, count)
      and every other, layer in @layers {
        other == changed or identical(layer, (old @layers)[other])
      }
  }

  rank = @levels.rank_of(level) else fail :unknown_level(level)
  if amount < 0 { fail :negative_amount(amount) }
  if amount == 0 { return }

  kind = Kind { source, amount }
  if not @layers[rank].has_room(kind, count) { fail :overflow(source) }
  @layers[rank].change_count(kind, count)
}

// The sum of a level's penalties, whichever way that level is judged.
pub fn Score.total(self, level: Str) -> i128 fails ScoreError {
  claim if @levels.rank_of(level) is some(at) {
    succeeds and result == total_of(@layers[at].counts)
  } else {
    fails
  }

  rank = @levels.rank_of(level) else fail :unknown_level(level)
  @layers[rank].total
}

// All the penalties, in order of level, then with the largest amount first, and then by source.
pub fn Score.penalties(self) -> List<Penalty> {
  var all = List<Penalty>()
  for rank, layer in @layers {
    level = @levels.ranked[rank].name
    var penalties = layer.counts.map((kind, count) => {
      Penalty { level, source: kind.source, amount: kind.amount, count }
    })

    penalties.sort_by(penalty => (-penalty.amount, penalty.source[..]))
    all.append(penalties)
  }

  all
}

// The score has no penalties or credits at this rank or above it.
pub spec fn Score.is_only_below(self, rank: Int) -> Bool {
  every at, layer in @layers { at > rank or layer.counts.is_empty() }
}
