// The laws that take several calls to state. This file is only here for its proofs, and the
// package's users can't import it.

import ./layered {
  Flattener, IndexedScore, Levels, Score, next_group_is_added, next_group_fits,
  all_groups_are_the_whole, change_can_be_undone, empty_levels_change_nothing,
  replacement_can_be_undone, same_penalties_are_equal,
}

// Levels that were declared alike are equal, so their scores mix.
pub proof fn levels_are_equal_if_declared_alike(a: Levels, b: Levels) {
  claim (a == b) == (a.ranked == b.ranked)
}

// The laws below say "exactly" with ==. That ignores the room that a score keeps, and nothing else.
pub proof fn scores_are_equal_just_if_their_penalties_are(a: Score, b: Score) {
  claim (a == b) == a.has_same_penalties(b)

  if a.has_same_penalties(b) { same_penalties_are_equal(a, b) }
}

// Whatever could be added can be subtracted again, which restores the original exactly.
pub fn subtracting_undoes_adding(original: Score, other: Score) -> Bool {
  claim succeeds and result

  var score = copy original
  score.add(other) catch _ { return score == original }
  proof change_can_be_undone(original, other, 1, score)
  score.subtract(other)
  proof same_penalties_are_equal(score, original)
  score == original
}

pub fn adding_undoes_subtracting(original: Score, other: Score) -> Bool {
  claim succeeds and result

  var score = copy original
  score.subtract(other) catch _ { return score == original }
  proof change_can_be_undone(original, other, -1, score)
  score.add(other)
  proof same_penalties_are_equal(score, original)
  score == original
}

// A score that gets one more penalty is worse for it, whatever is then gained at lower levels.
pub fn no_gain_makes_up_for_a_higher_loss(
  original: Score,
  level: Str,
  source: Str,
  amount: Int,
  gain: Score,
) -> Bool {
  require amount > 0
  claim if succeeds and original.levels.rank_of(level) is some(rank) and gain.is_only_below(rank) {
    result
  }

  var score = copy original
  score.penalize(level, source, amount)
  spec penalized = score
  score.subtract(gain)
  proof empty_levels_change_nothing(original, penalized, gain, score)

  // The levels above still tie, so the one that got the penalty decides.
  prove if original.levels.rank_of(level) is some(rank) and gain.is_only_below(rank) {
    original.ties_above(score, rank)
      and original.wins_at(score, rank)
      and not score.ties_at(original, rank)
      and every higher in 0..=rank { not score.wins_at(original, higher) }
  }

  original.is_better_than(score) and not score.is_better_than(original)
}

// The order never goes round in a circle, so a search can't improve its way back to its start.
pub proof fn the_order_has_no_circles(a: Score, b: Score, c: Score) {
  require a.levels == b.levels, b.levels == c.levels
  claim not a.is_better_than(a)
  claim if a.is_better_than(b) and b.is_better_than(c) { a.is_better_than(c) }

  // Nor can one that also moves between scores that tie.
  claim if a.compare(b) is :tie {
    a.is_better_than(c) == b.is_better_than(c) and c.is_better_than(a) == c.is_better_than(b)
  }
}

// Adding the same score to two others doesn't change which is better. So a move can be judged by
// comparing what it changes with an empty score.
pub fn adding_to_both_keeps_the_order(a: Score, b: Score, extra: Score) -> Bool {
  claim if succeeds { result }

  a_sum = a.plus(extra)
  b_sum = b.plus(extra)
  prove every rank in 0..a.levels.ranked.size {
    if a.levels == b.levels {
      a_sum.ties_at(b_sum, rank) == a.ties_at(b, rank)
        and a_sum.wins_at(b_sum, rank) == a.wins_at(b, rank)
    }
  }

  a_sum.is_better_than(b_sum) == a.is_better_than(b)
}

// Asking for overshoot changes neither the weights nor the number of a score within its bounds.
pub proof fn flatteners_agree_within_bounds(a: Flattener, b: Flattener, score: Score) {
  require a.levels == score.levels, b.levels == score.levels
  claim a.weights == b.weights
  claim if score.is_in_bounds() { a.flatten(score) == b.flatten(score) }
}

// After a replacement, those labels select exactly the fresh score.
pub fn replacing_leaves_the_fresh_score(
  original: IndexedScore,
  labels: [Text],
  fresh: Score,
) -> Bool {
  claim succeeds and result

  var indexed = copy original
  removed = indexed.replace(labels, fresh) catch _ { return indexed.score == original.score }
  selected = indexed.select(labels)
  proof replacement_can_be_undone(original.score, labels, removed, fresh, indexed.score)
  proof same_penalties_are_equal(selected, fresh)
  selected == fresh
}

// What a replacement took out can always be put back, which restores the original exactly.
pub fn replacing_again_undoes_it(original: IndexedScore, labels: [Text], fresh: Score) -> Bool {
  claim succeeds and result

  var indexed = copy original
  removed = indexed.replace(labels, fresh) catch _ { return indexed.score == original.score }
  proof replacement_can_be_undone(original.score, labels, removed, fresh, indexed.score)
  returned = indexed.replace(labels, removed)
  proof same_penalties_are_equal(returned, fresh)
  proof same_penalties_are_equal(indexed.score, original.score)
  returned == fresh and indexed.score == original.score
}

// A breakdown's groups can be added together without overflow, and make exactly the score.
pub fn groups_add_up_to_the_score(score: Score, position: Int) -> Bool {
  require position >= 1
  claim succeeds and result

  groups = score.break_down(position)
  var sum = Score(score.levels)
  for at, group in groups {
    // The sum has just the penalties of the groups so far.
    invariant sum.is_part_in(groups[..at], score, position)

    spec before = sum
    proof next_group_fits(score, position, groups, at, sum)
    sum.add(group.score)
    proof next_group_is_added(score, position, groups, at, before, sum)
  }

  proof all_groups_are_the_whole(score, position, groups, sum)
  sum == score
}
