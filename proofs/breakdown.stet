// Why a breakdown's groups add up to the score, and why their keys put them in the order of scores.

part of layered

spec fn count_in(scores: Map<Text, Score>, name: Str, place: Place) -> Int {
  if scores.get(name) is some(score) { score.count(place) } else { 0 }
}

// This score has just those of the whole one's penalties that go under the groups' names.
internal spec fn Score.is_part_in(self, groups: [Group], whole: Score, position: Position) -> Bool {
  @levels == whole.levels and every place: Place {
    @count(place)
      == if any group in groups { group.name == group_of(place.kind.source, position) } {
        whole.count(place)
      } else {
        0
      }
  }
}

internal proof fn next_group_fits(
  whole: Score,
  position: Position,
  groups: [Group],
  at: Size,
  sum: Score,
) {
  require are_groups_of(groups, whole, position), at < groups.size
  require sum.is_part_in(groups[..at], whole, position)
  claim sum.can_add(groups[at].score, 1)

  prove every rank in 0..whole.layers.size {
    every kind, _ in groups[at].score.layers.at(rank).counts {
      groups[at].score.count(Place { rank, kind }) != 0 and sum.count(Place { rank, kind }) == 0
    }
  }
}

internal proof fn next_group_is_added(
  whole: Score,
  position: Position,
  groups: [Group],
  at: Size,
  before: Score,
  after: Score,
) {
  require are_groups_of(groups, whole, position), at < groups.size
  require before.is_part_in(groups[..at], whole, position),
    after.is_sum(before, groups[at].score, 1)
  claim after.is_part_in(groups[..at + 1], whole, position)
}

internal proof fn all_groups_are_the_whole(
  whole: Score,
  position: Position,
  groups: [Group],
  sum: Score,
) {
  require are_groups_of(groups, whole, position), sum.is_part_in(groups, whole, position)
  claim sum == whole

  same_penalties_are_equal(sum, whole)
}

spec fn is_sort_key(key: [RankedKey], score: Score) -> Bool {
  key.size > 0
    and key[key.size - 1].0 == 0
    and key[key.size - 1].1.size == 0
    and is_key_above(key[..key.size - 1], score, score.layers.size)
}

// The key has just the levels above that rank which don't tie with an empty one, in order.
spec fn is_key_above(key: [RankedKey], score: Score, end: Int) -> Bool {
  (every item in key { is_ranked_key(item, score) and rank_in(item, score) < end })
    and (every later in 0..key.size {
      every earlier in 0..later { rank_in(key[earlier], score) < rank_in(key[later], score) }
    })
    and every rank, level in score.levels.ranked {
      rank >= end
        or counts_for_nothing(level.rule, score.layers.at(rank))
        or any item in key { rank_in(item, score) == rank }
    }
}

spec fn is_ranked_key(item: RankedKey, score: Score) -> Bool {
  rank = rank_in(item, score)
  0 <= rank < score.layers.size
    and is_level_key(item.1, score.levels.ranked[rank].rule, score.layers.at(rank))
    and item.1[0].0 != 0
    and (item.0 < 0) == (item.1[0].0 < 0)
}

spec fn rank_in(item: RankedKey, score: Score) -> Int {
  score.layers.size - if item.0 < 0 { -item.0 } else { item.0 }
}

spec fn counts_for_nothing(rule: Rule, layer: Layer) -> Bool {
  match rule {
    :summed(_) => layer.total == 0
    :worst_first => every amount: Int { count_at(layer.counts, amount) == 0 }
  }
}

spec fn is_level_key(key: [(i128, i128)], rule: Rule, layer: Layer) -> Bool {
  match rule {
    :summed(_) => key.size == 1 and key[0].0 == -layer.total and key[0].1 == 0
    :worst_first => is_worst_first_key(key, layer)
  }
}

spec fn is_worst_first_key(key: [(i128, i128)], layer: Layer) -> Bool {
  key.size > 0
    and key[key.size - 1] == (0, 0)
    and (every at in 0..key.size - 1 { is_item_of(key[at], layer) })
    and (every later in 0..key.size {
      every earlier in 0..later { amount_in(key[earlier]) > amount_in(key[later]) }
    })
    and every amount: Int {
      count_at(layer.counts, amount) == 0
        or any at in 0..key.size - 1 { amount_in(key[at]) == amount }
    }
}

spec fn is_item_of(item: (i128, i128), layer: Layer) -> Bool {
  0 < amount_in(item) <= Int.max_value()
    and item.1 == -count_at(layer.counts, amount_in(item))
    and item.1 != 0
    and (item.0 < 0) == (item.1 < 0)
}

spec fn amount_in(item: (i128, i128)) -> Int {
  if item.0 < 0 { -item.0 } else { item.0 }
}

proof fn keys_can_be_sorted(groups: [KeyedGroup]) {
  claim is_strict_weak_order(groups, (a, b) => a.is_before(b))

  prove every a in groups {
    every b in groups {
      every c in groups {
        not (a.is_before(b) and b.is_before(a))
          and (not a.is_before(c) or a.is_before(b) or b.is_before(c))
      }
    }
  } by {
    keys_have_no_circles(a, b, c)
  }
}

proof fn keys_have_no_circles(a: KeyedGroup, b: KeyedGroup, c: KeyedGroup) {
  claim not (a.is_before(b) and b.is_before(a))
  claim not a.is_before(c) or a.is_before(b) or b.is_before(c)
}

// Only groups with the same levels and different names have an order.
spec fn are_in_order(a: Group, b: Group) -> Bool {
  a.score.levels != b.score.levels or a.name == b.name or a.comes_before(b)
}

proof fn keys_order_groups(a: KeyedGroup, b: KeyedGroup) {
  require not b.is_before(a)
  claim are_in_order(a.group, b.group)

  if a.group.score.levels != b.group.score.levels or a.group.name == b.group.name { return }
  prove a.key < b.key or a.key == b.key and a.group.name < b.group.name

  keys_order_scores(a.group.score, a.key, b.group.score, b.key, 0)
}

// The keys agree before `at`, and the scores tie above the first level that's left in either.
proof fn keys_order_scores(a: Score, left: [RankedKey], b: Score, right: [RankedKey], at: Int) {
  require a.levels == b.levels, is_sort_key(left, a), is_sort_key(right, b)
  require 0 <= at < min(left.size, right.size)
  require rank_after(left, a, at) == rank_after(right, b, at)
  require a.ties_above(b, rank_after(left, a, at)), b.ties_above(a, rank_after(left, a, at))
  claim if left[at..] < right[at..] { b.beats(a) }
  claim if left[at..] == right[at..] { a.ties_above(b, a.layers.size) }
  decreases left.size - at

  next_item(a, left, at)
  next_item(b, right, at)
  rank = min(rank_in(left[at], a), rank_in(right[at], b))
  prove a.ties_above(b, rank) and b.ties_above(a, rank)
  if rank == a.layers.size { return }

  rule = a.levels.ranked[rank].rule
  if rank_in(right[at], b) > rank {
    key_orders_against_nothing(rule, a.layers.at(rank), left[at].1, b.layers.at(rank))
  } else if rank_in(left[at], a) > rank {
    key_orders_against_nothing(rule, b.layers.at(rank), right[at].1, a.layers.at(rank))
  } else {
    keys_order_layers(rule, a.layers.at(rank), left[at].1, b.layers.at(rank), right[at].1)
  }

  prove if left[at] < right[at] { b.wins_at(a, rank) }
  if left[at] == right[at] { keys_order_scores(a, left, b, right, at + 1) }
}

// The rank just below those of the items before `at`.
spec fn rank_after(key: [RankedKey], score: Score, at: Int) -> Int {
  if 0 < at <= key.size { rank_in(key[at - 1], score) + 1 } else { 0 }
}

proof fn next_item(score: Score, key: [RankedKey], at: Int) {
  require is_sort_key(key, score), 0 <= at < key.size

  spec next = rank_in(key[at], score)

  claim 0 <= rank_after(key, score, at) <= next <= score.layers.size
  claim if at == key.size - 1 { key[at].0 == 0 } else { is_ranked_key(key[at], score) }
  claim every rank, level in score.levels.ranked {
    if rank_after(key, score, at) <= rank < next {
      counts_for_nothing(level.rule, score.layers.at(rank))
    }
  }
}

proof fn key_orders_against_nothing(rule: Rule, layer: Layer, key: [(i128, i128)], nothing: Layer) {
  require is_level_key(key, rule, layer), counts_for_nothing(rule, nothing)
  claim if key[0].0 < 0 { wins(rule, nothing, layer) }
  claim if key[0].0 > 0 { wins(rule, layer, nothing) }
}

proof fn keys_order_layers(
  rule: Rule,
  a: Layer,
  left: [(i128, i128)],
  b: Layer,
  right: [(i128, i128)],
) {
  require is_level_key(left, rule, a), is_level_key(right, rule, b)
  claim if left < right { wins(rule, b, a) }
  claim if left == right { ties(rule, a, b) }

  if rule is :worst_first and left < right { first_unequal_item_decides(a, left, b, right, 0) }
}

proof fn first_unequal_item_decides(
  a: Layer,
  left: [(i128, i128)],
  b: Layer,
  right: [(i128, i128)],
  at: Int,
) {
  require is_worst_first_key(left, a), is_worst_first_key(right, b)
  require 0 <= at < min(left.size, right.size), every same in 0..at { left[same] == right[same] }
  require left[at..] < right[at..]
  claim wins(:worst_first, b, a)
  decreases left.size - at

  if left[at] == right[at] {
    first_unequal_item_decides(a, left, b, right, at + 1)
  } else {
    spec amount = max(amount_in(left[at]), amount_in(right[at]))
    prove left[at] < right[at]

    // A key whose item is for a smaller amount has none of this one.
    prove count_at(a.counts, amount) == if amount_in(left[at]) == amount { -left[at].1 } else { 0 }
    prove count_at(b.counts, amount)
      == if amount_in(right[at]) == amount { -right[at].1 } else { 0 }
    prove count_at(b.counts, amount) < count_at(a.counts, amount)
    prove every worse: Int {
      if worse > amount { count_at(b.counts, worse) == count_at(a.counts, worse) }
    }
  }
}
