// Why a breakdown's groups add up to the score, and why their keys put them in the order of scores.

part of layered

spec fn count_in(scores: Map<Text, Score>, name: Str, place: Place) -> Int {
  if scores.get(name) is some(score) { score.count(place) } else { 0 }
}

// This score has just those of the whole one's penalties that go under the groups' names.
internal spec fn Score.is_part_in(self, groups: [Group], whole: Score, position: Position) -> Bool {
  @levels == whole.levels and every place: Place {
    @count(place)
      == if any group in groups { group.name == group_of(place.kind.source, position) } {
        whole.count(place)
      } else {
        0
      }
  }
}

internal proof fn next_group_fits(
  whole: Score,
  position: Position,
  groups: [Group],
  at: Size,
  sum: Score,
) {
  require are_groups_of(groups, whole, position), at < groups.size
  require sum.is_part_in(groups[..at], whole, position)
  claim sum.can_add(groups[at].score, 1)

  prove every rank, layer in groups[at].score.layers {
    every kind, _ in layer.counts {
      groups[at].score.count(Place { rank, kind }) != 0 and sum.count(Place { rank, kind }) == 0
    }
  }
}

internal proof fn next_group_is_added(
  whole: Score,
  position: Position,
  groups: [Group],
  at: Size,
  before: Score,
  after: Score,
) {
  require are_groups_of(groups, whole, position), at < groups.size
  require before.is_part_in(groups[..at], whole, position),
    after.is_sum(before, groups[at].score, 1)
  claim after.is_part_in(groups[..at + 1], whole, position)
}

internal proof fn all_groups_are_the_whole(
  whole: Score,
  position: Position,
  groups: [Group],
  sum: Score,
) {
  require are_groups_of(groups, whole, position), sum.is_part_in(groups, whole, position)
  claim sum == whole

  same_penalties_are_equal(sum, whole)
}

spec fn is_sort_key(key: [LevelKey], score: Score) -> Bool {
  key.size == score.layers.size and every rank, layer in score.layers {
    is_level_key(key[rank], score.levels.ranked[rank].rule, layer)
  }
}

spec fn is_level_key(key: [(i128, i128)], rule: Rule, layer: Layer) -> Bool {
  match rule {
    :summed(_) => key.size == 1 and key[0].0 == -layer.total and key[0].1 == 0
    :worst_first => is_worst_first_key(key, layer)
  }
}

spec fn is_worst_first_key(key: [(i128, i128)], layer: Layer) -> Bool {
  key.size > 0
    and key[key.size - 1] == (0, 0)
    and (every at in 0..key.size - 1 { is_item_of(key[at], layer) })
    and (every later in 0..key.size {
      every earlier in 0..later { amount_in(key[earlier]) > amount_in(key[later]) }
    })
    and every amount: Int {
      count_at(layer.counts, amount) == 0
        or any at in 0..key.size - 1 { amount_in(key[at]) == amount }
    }
}

spec fn is_item_of(item: (i128, i128), layer: Layer) -> Bool {
  0 < amount_in(item) <= Int.max_value()
    and item.1 == -count_at(layer.counts, amount_in(item))
    and item.1 != 0
    and (item.0 < 0) == (item.1 < 0)
}

spec fn amount_in(item: (i128, i128)) -> Int {
  if item.0 < 0 { -item.0 } else { item.0 }
}

proof fn keys_can_be_sorted(groups: [KeyedGroup]) {
  claim is_strict_weak_order(groups, (a, b) => a.is_before(b))

  prove every a in groups {
    every b in groups {
      every c in groups {
        not (a.is_before(b) and b.is_before(a))
          and (not a.is_before(c) or a.is_before(b) or b.is_before(c))
      }
    }
  } by {
    keys_have_no_circles(a, b, c)
  }
}

proof fn keys_have_no_circles(a: KeyedGroup, b: KeyedGroup, c: KeyedGroup) {
  claim not (a.is_before(b) and b.is_before(a))
  claim not a.is_before(c) or a.is_before(b) or b.is_before(c)
}

// Only groups with the same levels and different names have an order.
spec fn are_in_order(a: Group, b: Group) -> Bool {
  a.score.levels != b.score.levels or a.name == b.name or a.comes_before(b)
}

proof fn keys_order_groups(a: KeyedGroup, b: KeyedGroup) {
  require not b.is_before(a)
  claim are_in_order(a.group, b.group)

  if a.group.score.levels != b.group.score.levels or a.group.name == b.group.name { return }
  prove a.key < b.key or a.key == b.key and a.group.name < b.group.name

  keys_order_scores(a.group.score, a.key, b.group.score, b.key)
}

proof fn keys_order_scores(a: Score, left: [LevelKey], b: Score, right: [LevelKey]) {
  require a.levels == b.levels, is_sort_key(left, a), is_sort_key(right, b)
  claim if left < right { b.beats(a) }
  claim if left == right { a.ties_above(b, a.layers.size) }

  prove every rank in 0..left.size {
    (if left[rank] < right[rank] { b.wins_at(a, rank) })
      and if left[rank] == right[rank] { a.ties_at(b, rank) and b.ties_at(a, rank) }
  } by {
    keys_order_layers(
      a.levels.ranked[rank].rule,
      a.layers[rank],
      left[rank],
      b.layers[rank],
      right[rank],
    )
  }
}

proof fn keys_order_layers(
  rule: Rule,
  a: Layer,
  left: [(i128, i128)],
  b: Layer,
  right: [(i128, i128)],
) {
  require is_level_key(left, rule, a), is_level_key(right, rule, b)
  claim if left < right { wins(rule, b, a) }
  claim if left == right { ties(rule, a, b) }

  if rule is :worst_first and left < right { first_unequal_item_decides(a, left, b, right, 0) }
}

proof fn first_unequal_item_decides(
  a: Layer,
  left: [(i128, i128)],
  b: Layer,
  right: [(i128, i128)],
  at: Int,
) {
  require is_worst_first_key(left, a), is_worst_first_key(right, b)
  require 0 <= at < min(left.size, right.size), every same in 0..at { left[same] == right[same] }
  require left[at..] < right[at..]
  claim wins(:worst_first, b, a)
  decreases left.size - at

  if left[at] == right[at] {
    first_unequal_item_decides(a, left, b, right, at + 1)
  } else {
    spec amount = max(amount_in(left[at]), amount_in(right[at]))
    prove left[at] < right[at]
    prove count_at(a.counts, amount) == if amount_in(left[at]) == amount { -left[at].1 } else { 0 }
    prove count_at(b.counts, amount)
      == if amount_in(right[at]) == amount { -right[at].1 } else { 0 }
    prove count_at(b.counts, amount) < count_at(a.counts, amount)
    prove every worse: Int {
      if worse > amount { count_at(b.counts, worse) == count_at(a.counts, worse) }
    }
  }
}
