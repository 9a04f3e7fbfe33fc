// Sorting a breakdown's groups, with the worst first.
//
// Sorting by is_better_than would read all of a large group's amounts each time that it met a small
// one. So each group gets a key, and two keys are only read as far as they agree.

part of layered

// How many penalties of one amount a score has on one level, less its credits. A summed level only
// cares about its total, so there a total of 7 counts as seven penalties of 1.
data Tally { rank: Size, amount: Int, count: i128 }

// A score's tallies, with the most important first, and without those whose count is zero. Of two
// scores, the worse is the one with the larger count in the first tally where they differ.
type SortKey = List<Tally>

type KeyedGroup { key: SortKey, group: Group }
  claim is_sort_key(@key, @group.score)

fn sort_groups(take groups: List<Group>) -> List<Group> {
  claim is_permutation(result, old groups)
  claim if have_same_levels(old groups) and (old groups).all_distinct(group => group.name) {
    are_worst_first(result)
  }

  var keyed = List<KeyedGroup>()
  for at, group in take groups {
    invariant identical(keyed.map(each => each.group), (old groups)[..at])

    keyed.push(KeyedGroup { key: group.score.sort_key(), group })
  }

  proof keyed_groups_can_be_sorted(keyed)
  keyed.sort_with((a, b) => a.sorts_before(b))
  sorted = keyed.map(each => each.group)
  prove if have_same_levels(old groups) and (old groups).all_distinct(group => group.name) {
    are_worst_first(sorted)
  } by {
    sorted_groups_are_worst_first(sorted)
  }

  sorted
}

fn KeyedGroup.sorts_before(self, other: KeyedGroup) -> Bool {
  claim never panics
  claim if @group.score.levels == other.group.score.levels {
    result == @group.comes_before(other.group)
  }

  at = matching_tallies(@key, other.key)
  (left, right) = first_counts(@key.get(at), other.key.get(at))
  proof keys_order_scores(@group.score, @key, other.group.score, other.key, at)
  if left == right { @group.name < other.group.name } else { left > right }
}

// How many tallies the keys have in common before they first differ.
fn matching_tallies(left: [Tally], right: [Tally]) -> Size {
  claim first_differ_at(left, right, result)

  shorter = min(left.size, right.size)
  for at in 0..shorter {
    if left[at] != right[at] { return at }
  }

  shorter
}

// Each side's count at the level and amount of whichever tally is more important. A key that has
// skipped that one, or run out, has a count of zero there.
fn first_counts(left: Tally?, right: Tally?) -> (i128, i128) {
  match (left, right) {
    (some(a), some(b)) if a.outranks(b) => (a.count, 0)
    (some(a), some(b)) if b.outranks(a) => (0, b.count)
    else => (left?.count else 0, right?.count else 0)
  }
}

fn Tally.outranks(self, other: Tally) -> Bool {
  @rank < other.rank or @rank == other.rank and @amount > other.amount
}

fn Score.sort_key(self) -> SortKey {
  claim never panics
  claim is_sort_key(result, self)

  ranks = @layers.stored_ranks()
  var key: SortKey = []
  for at, rank in ranks {
    invariant is_key_above(key, self, ranks.get(at) else @layers.size)

    layer = @layers.at(rank)
    match @levels.ranked[rank].rule {
      :summed(_) => if layer.total != 0 { key.push(Tally { rank, amount: 1, count: layer.total }) }
      :worst_first => key.append(worst_first_tallies(rank, layer))
    }
  }

  key
}

fn worst_first_tallies(rank: Size, layer: Layer) -> List<Tally> {
  claim never panics

  layer.amounts().map(amount => Tally { rank, amount, count: layer.count_of_amount(amount) })
}

// The worst group is first, and groups that tie are in order of name.
spec fn are_worst_first(groups: [Group]) -> Bool {
  every later in 0..groups.size {
    every earlier in 0..later { groups[earlier].comes_before(groups[later]) }
  }
}

spec fn Group.comes_before(self, other: Group) -> Bool {
  other.score.beats(@score)
    or @score.ties_above(other.score, @score.layers.size) and @name < other.name
}

spec fn is_sort_key(key: [Tally], score: Score) -> Bool {
  is_key_above(key, score, score.layers.size)
}

// The key has just the score's tallies from above that rank whose counts aren't zero, in order.
spec fn is_key_above(key: [Tally], score: Score, end: Int) -> Bool {
  (every tally in key {
    tally.rank < end and tally.count != 0 and tally.count == score.tallied(tally.rank, tally.amount)
  })
    and (every later in 0..key.size {
      every earlier in 0..later { key[earlier].outranks(key[later]) }
    })
    and every rank in 0..end {
      every amount: Int {
        score.tallied(rank, amount) == 0
          or any tally in key { tally.rank == rank and tally.amount == amount }
      }
    }
}

// The count that a tally of this level and amount has.
spec fn Score.tallied(self, rank: Int, amount: Int) -> Int {
  match @levels.ranked.get(rank)?.rule {
    some(:summed(_)) => if amount == 1 { total_of(@layers.at(rank).counts) } else { 0 }
    some(:worst_first) => count_at(@layers.at(rank).counts, amount)
    none => 0
  }
}

spec fn first_differ_at(left: [Tally], right: [Tally], at: Int) -> Bool {
  0 <= at <= min(left.size, right.size)
    and (every same in 0..at { left[same] == right[same] })
    and (at == min(left.size, right.size) or left[at] != right[at])
}

spec fn have_same_levels(groups: [Group]) -> Bool {
  every a in groups {
    every b in groups { a.score.levels == b.score.levels }
  }
}
