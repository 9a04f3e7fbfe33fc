// Adding and subtracting scores.

part of layered

// Adds another score's penalties. On average, the time that it takes depends only on the other
// score's size.
pub fn Score.add(edit self, other: Score) fails ScoreError {
  claim succeeds == (old self).can_add(other, 1)
  claim if succeeds { @is_sum(old self, other, 1) } else { identical(self, old self) }
  claim if fails ScoreError(error) { (old self).is_refused_for(error, other, 1) }

  @add_signed(other, 1)
}

// Takes another score's penalties away. Any that aren't in this score are left as credits.
pub fn Score.subtract(edit self, other: Score) fails ScoreError {
  claim succeeds == (old self).can_add(other, -1)
  claim if succeeds { @is_sum(old self, other, -1) } else { identical(self, old self) }
  claim if fails ScoreError(error) { (old self).is_refused_for(error, other, -1) }

  @add_signed(other, -1)
}

// Like add, but returns a new score.
pub fn Score.plus(take self, other: Score) -> Score fails ScoreError {
  claim succeeds == (old self).can_add(other, 1)
  claim if succeeds { result.is_sum(old self, other, 1) }
  claim if fails ScoreError(error) { (old self).is_refused_for(error, other, 1) }

  @add(other)
  self
}

// Like subtract, but returns a new score.
pub fn Score.minus(take self, other: Score) -> Score fails ScoreError {
  claim succeeds == (old self).can_add(other, -1)
  claim if succeeds { result.is_sum(old self, other, -1) }
  claim if fails ScoreError(error) { (old self).is_refused_for(error, other, -1) }

  @subtract(other)
  self
}

fn Score.add_signed(edit self, other: Score, sign: Sign) fails ScoreError {
  claim succeeds == (old self).can_add(other, sign)
  claim if succeeds { @is_sum(old self, other, sign) } else { identical(self, old self) }
  claim if fails ScoreError(error) { (old self).is_refused_for(error, other, sign) }

  if @levels != other.levels { fail :different_levels }

  // Every level is checked before any is changed, so that a refusal changes nothing.
  for rank in 0..@layers.size {
    // None of the levels above would overflow.
    invariant every done in 0..rank { @layers.at(done).can_add(other.layers.at(done), sign) }

    layer = other.layers.at(rank)
    if layer.counts.is_empty() { continue }
    if @layers.at(rank).find_overflow(layer, sign) is some(source) { fail :overflow(source) }
  }

  // The loop found nothing that would overflow. See layer.Overflow for why this takes a `catch`.
  @layers.add(other.layers, sign) catch _ { never }
}

// The scores have the same levels, and self + sign * other doesn't overflow.
pub spec fn Score.can_add(self, other: Score, sign: Int) -> Bool {
  @levels == other.levels and @layers.can_add(other.layers, sign)
}

// The error gives a true reason why self + sign * other can't be worked out.
spec fn Score.is_refused_for(self, error: ScoreError, other: Score, sign: Int) -> Bool {
  match error {
    :different_levels => @levels != other.levels
    :overflow(source) => @levels == other.levels and any rank in 0..@layers.size {
      @layers.at(rank).would_overflow(other.layers.at(rank), sign, source)
    }
    else => false
  }
}

// Whether this score is a + sign * b.
pub spec fn Score.is_sum(self, a: Score, b: Score, sign: Int) -> Bool {
  @levels == a.levels and @levels == b.levels and @layers.is_sum(a.layers, b.layers, sign)
}
