// Why sort keys put groups in the order of their scores.

part of layered

proof fn keyed_groups_can_be_sorted(groups: [KeyedGroup]) {
  claim if have_same_levels(groups.map(each => each.group)) {
    is_strict_weak_order(groups, (a, b) => a.sorts_before(b))
  }

  if not have_same_levels(groups.map(each => each.group)) { return }
  prove every a in groups {
    every b in groups {
      every c in groups {
        not (a.sorts_before(b) and b.sorts_before(a))
          and (not a.sorts_before(c) or a.sorts_before(b) or b.sorts_before(c))
      }
    }
  } by {
    groups_have_no_circles(a.group, b.group, c.group)
  }
}

// After a sort, no two groups are the wrong way round. With different names they can't tie either.
proof fn sorted_groups_are_worst_first(groups: [Group]) {
  require have_same_levels(groups), groups.all_distinct(group => group.name)
  require every later in 0..groups.size {
    every earlier in 0..later { not groups[later].comes_before(groups[earlier]) }
  }

  claim are_worst_first(groups)

  prove every later in 0..groups.size {
    every earlier in 0..later { groups[earlier].comes_before(groups[later]) }
  } by {
    just_one_verdict_holds(groups[earlier].score, groups[later].score)
  }
}

proof fn groups_have_no_circles(a: Group, b: Group, c: Group) {
  require a.score.levels == b.score.levels, b.score.levels == c.score.levels
  claim not (a.comes_before(b) and b.comes_before(a))
  claim not a.comes_before(c) or a.comes_before(b) or b.comes_before(c)

  just_one_verdict_holds(a.score, b.score)
  just_one_verdict_holds(b.score, c.score)
  just_one_verdict_holds(a.score, c.score)
  verdicts_carry_over(a.score, b.score, c.score)
}

proof fn just_one_verdict_holds(a: Score, b: Score) {
  require a.levels == b.levels
  claim a.ties_above(b, a.layers.size) == (not a.beats(b) and not b.beats(a))
  claim not (a.beats(b) and b.beats(a))

  prove a.is_better_than(b) == a.beats(b) and b.is_better_than(a) == b.beats(a)
}

proof fn verdicts_carry_over(a: Score, b: Score, c: Score) {
  require a.levels == b.levels, b.levels == c.levels
  claim if a.beats(b) and b.beats(c) { a.beats(c) }
  claim if a.ties_above(b, a.layers.size) { a.beats(c) == b.beats(c) }
  claim if b.ties_above(c, b.layers.size) { a.beats(b) == a.beats(c) }
  claim if a.ties_above(b, a.layers.size) and b.ties_above(c, b.layers.size) {
    a.ties_above(c, a.layers.size)
  }
}

proof fn keys_order_scores(a: Score, left: [Tally], b: Score, right: [Tally], at: Int) {
  require is_sort_key(left, a), is_sort_key(right, b), first_differ_at(left, right, at)

  spec counts = first_counts(left.get(at), right.get(at))

  claim if a.levels == b.levels {
    b.beats(a) == (counts.0 > counts.1) and a.ties_above(b, a.layers.size) == (counts.0 == counts.1)
  }

  if a.levels != b.levels { return }
  if at == left.size and at == right.size {
    equal_tallies_tie(a, b, a.layers.size, 0)
    return
  }

  is_right_first = at == left.size or at < right.size and right[at].outranks(left[at])
  first = if is_right_first { right[at] } else { left[at] }
  prove a.tallies_agree_before(b, first.rank, first.amount)
  prove counts.0 == a.tallied(first.rank, first.amount)
  prove counts.1 == b.tallied(first.rank, first.amount)
  first_unequal_tally_decides(a, b, first.rank, first.amount)
}

// The scores have the same count in every tally that's more important than this one.
spec fn Score.tallies_agree_before(self, other: Score, rank: Int, amount: Int) -> Bool {
  every higher in 0..=rank {
    every worse: Int {
      if higher < rank or worse > amount { @tallied(higher, worse) == other.tallied(higher, worse) }
    }
  }
}

proof fn equal_tallies_tie(a: Score, b: Score, rank: Int, amount: Int) {
  require a.levels == b.levels, rank <= a.layers.size, a.tallies_agree_before(b, rank, amount)
  claim a.ties_above(b, rank), b.ties_above(a, rank)

  prove every higher in 0..rank { a.ties_at(b, higher) and b.ties_at(a, higher) } by {
    prove a.tallied(higher, 1) == b.tallied(higher, 1)
  }
}

proof fn first_unequal_tally_decides(a: Score, b: Score, rank: Int, amount: Int) {
  require a.levels == b.levels, a.tallies_agree_before(b, rank, amount)
  require a.tallied(rank, amount) != b.tallied(rank, amount)
  claim b.beats(a) == (a.tallied(rank, amount) > b.tallied(rank, amount))
  claim not a.ties_above(b, a.layers.size)

  equal_tallies_tie(a, b, rank, amount)
  prove if a.tallied(rank, amount) > b.tallied(rank, amount) { b.wins_at(a, rank) }
  prove if a.tallied(rank, amount) < b.tallied(rank, amount) { a.wins_at(b, rank) }
}
