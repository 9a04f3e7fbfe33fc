// Why one score is better than another.

part of layered

// How the left score stands against the right one, as in left.compare(right).
pub type Comparison = better(Reason) | tie | worse(Reason)

// The level that decided a comparison, and what each score measures there.
pub data Reason {
  level: Text,
  measure: Measure,
  left: i128,
  right: i128,
  // The sources whose shares differ. The first is the one that counts most against the loser, and
  // any that count in the loser's favor are last. Those that count equally are in order of name.
  sources: List<Share>,
}

// One source's part of what each score measures. From compare_by, `source` is a group's name.
pub data Share { source: Text, left: i128, right: i128 }

// Says which score is better, and why. It reads all of the deciding level's penalties, so a search
// that doesn't need the reason should use is_better_than.
pub fn Score.compare(self, other: Score) -> Comparison fails ScoreError {
  claim if @levels == other.levels { succeeds } else { fails :different_levels }
  claim if succeeds { result.is_right_for(self, other, none) }

  @compare_with_shares(other, none)
}

// Like compare, but with one share for each group that break_down would make at that position.
pub fn Score.compare_by(self, other: Score, position: Int) -> Comparison fails LabelError {
  claim if position < 1 {
    fails :bad_position(given) and given == position
  } else if @levels != other.levels {
    fails :different_levels
  } else {
    succeeds and result.is_right_for(self, other, position)
  }

  checked = Position.of(position) else fail :bad_position(position)
  @compare_with_shares(other, checked) catch _ { fail :different_levels }
}

// A reason has a share for each group. With no position, each source is a group of its own, so from
// here on `group` is what a Share calls its `source`.
fn Score.compare_with_shares(self, other: Score, position: Position?) -> Comparison
    fails ScoreError {
  claim if @levels == other.levels { succeeds } else { fails :different_levels }
  claim if succeeds { result.is_right_for(self, other, position) }

  Difference { rank, measure, left, right } = @first_difference(other) else return :tie
  var shares = differing_shares(measure, position, @layers.at(rank), other.layers.at(rank))
  toward_loser = if left < right { 1 } else { -1 }
  shares.sort_by(share => (toward_loser * (share.left - share.right), share.source[..]))

  reason = Reason { level: @levels.ranked[rank].name, measure, left, right, sources: shares }
  if left < right { :better(reason) } else { :worse(reason) }
}

fn differing_shares(
  measure: Measure,
  position: Position?,
  left: Layer,
  right: Layer,
) -> List<Share> {
  claim are_differing_shares(result, measure, position, left, right)
  claim gap_of(result) == measured(left, measure) - measured(right, measure)
  claim every share in result {
    is_within(share.left - share.right, left.counts.size + right.counts.size)
  }

  on_left = measure.group_shares(left, position)
  on_right = measure.group_shares(right, position)
  groups = Set.of(on_left.keys()).union(Set.of(on_right.keys())).keys()
  var shares = List<Share>()
  for at, group in groups {
    invariant every done in groups[..at] {
      if share_of(left, measure, position, done) != share_of(right, measure, position, done) {
        any each in shares { each.source == done }
      }
    }

    invariant every share in shares { groups[..at].has(share.source) }
    invariant shares.all_distinct(share => share.source)
    invariant gap_of(shares)
      == shares_in(left.counts.entry_list(), measure, position, groups[..at])
        - shares_in(right.counts.entry_list(), measure, position, groups[..at])

    // The groups come from a Set, so this one hasn't been named yet.
    prove not groups[..at].has(group)
    share = Share {
      source: group,
      left: on_left.get(group) else 0,
      right: on_right.get(group) else 0,
    }

    if share.left != share.right { shares.push(share) }
  }

  prove every group: Text {
    if on_left.has(group) or on_right.has(group) { groups.has(group) }
  }

  proof shares_add_up(left, measure, position, groups)
  proof shares_add_up(right, measure, position, groups)
  shares
}

// Each group's share of what the layer measures.
fn Measure.group_shares(self, layer: Layer, position: Position?) -> Map<Text, i128> {
  claim never panics
  claim every group: Text {
    (result.get(group) else 0) == share_of(layer, self, position, group)
  }

  claim every group: Text { is_within(result.get(group) else 0, layer.counts.size) }
  claim every kind, _ in layer.counts {
    contribution_of(kind.amount, self) == 0 or result.has(group_of(kind.source, position))
  }

  var shares = Map<Text, i128>()
  for kind, count in layer.counts {
    spec done = layer.counts.entry_list()[..layer.counts.size - _rest.size()]

    invariant every group: Text {
      (shares.get(group) else 0) == share_in(done, self, position, group)
    }

    invariant every group: Text { is_within(shares.get(group) else 0, done.size) }

    if self is :count_of(amount) and kind.amount != amount { continue }
    part = if self is :total { i128(kind.amount) * count } else { i128(count) }
    shares.get_or_insert(group_of(kind.source, position), 0) += part
  }

  shares
}

// Prints as "worse on rules, by total: 3 vs 1 (Ann 3 vs 0, Bob 0 vs 1)".
pub Comparison is Shown {
  fn text(self) -> Text {
    match self {
      :better(reason) => "better on {reason}"
      :tie => "tied on every level"
      :worse(reason) => "worse on {reason}"
    }
  }
}

pub Reason is Shown {
  fn text(self) -> Text {
    what = match @measure {
      :total => "total"
      :count_of(amount) => "penalties of size {amount}"
    }

    shares = @sources.map(share => "{share.source} {share.left} vs {share.right}")
    "{@level}, by {what}: {@left} vs {@right} ({shares.join(", ")})"
  }
}

spec fn Comparison.is_right_for(self, left: Score, right: Score, position: Position?) -> Bool {
  match self {
    :better(reason) => reason.accounts_for_all() and any rank in 0..left.layers.size {
      left.ties_above(right, rank)
        and left.wins_at(right, rank)
        and reason.describes(left, right, rank, position)
    }
    :tie => left.ties_above(right, left.layers.size)
    :worse(reason) => reason.accounts_for_all() and any rank in 0..left.layers.size {
      left.ties_above(right, rank)
        and right.wins_at(left, rank)
        and reason.describes(left, right, rank, position)
    }
  }
}

// The shares account for the whole difference, and the most to blame comes first.
spec fn Reason.accounts_for_all(self) -> Bool {
  gap_of(@sources) == @left - @right and @is_in_order_of_blame()
}

spec fn Reason.describes(self, left: Score, right: Score, rank: Int, position: Position?) -> Bool {
  0 <= rank < min(left.layers.size, right.layers.size)
    and @level == left.levels.ranked[rank].name
    and decides(
      @measure,
      left.levels.ranked[rank].rule,
      left.layers.at(rank),
      right.layers.at(rank),
    )
    and @left == measured(left.layers.at(rank), @measure)
    and @right == measured(right.layers.at(rank), @measure)
    and are_differing_shares(
      @sources,
      @measure,
      position,
      left.layers.at(rank),
      right.layers.at(rank),
    )
}

// Each share is right, and they name just the groups whose shares differ, once each.
spec fn are_differing_shares(
  shares: [Share],
  measure: Measure,
  position: Position?,
  left: Layer,
  right: Layer,
) -> Bool {
  (every share in shares {
    share.left == share_of(left, measure, position, share.source)
      and share.right == share_of(right, measure, position, share.source)
      and share.left != share.right
  })
    and shares.all_distinct(share => share.source)
    and every group: Text {
      if share_of(left, measure, position, group) != share_of(right, measure, position, group) {
        any share in shares { share.source == group }
      }
    }
}

spec fn gap_of(shares: [Share]) -> Int { shares.sum(share => share.left - share.right) }

spec fn Reason.is_in_order_of_blame(self) -> Bool {
  every later in 0..@sources.size {
    every earlier in 0..later { @names_first(@sources[earlier], @sources[later]) }
  }
}

spec fn Reason.names_first(self, a: Share, b: Share) -> Bool {
  @blame(a) > @blame(b) or @blame(a) == @blame(b) and a.source < b.source
}

// How much more a group has in the losing score than in the winning one.
spec fn Reason.blame(self, share: Share) -> Int {
  if @left > @right { share.left - share.right } else { share.right - share.left }
}

spec fn share_of(layer: Layer, measure: Measure, position: Position?, group: Str) -> Int {
  share_in(layer.counts.entry_list(), measure, position, group)
}

spec fn share_in(
  entries: [MapEntry<Kind, Int>],
  measure: Measure,
  position: Position?,
  group: Str,
) -> Int {
  entries.sum(entry => {
    if group_of(entry.key.source, position) == group {
      contribution_of(entry.key.amount, measure) * entry.value
    } else {
      0
    }
  })
}

// What one penalty adds to a measure.
spec fn contribution_of(amount: Int, measure: Measure) -> Int {
  match measure {
    :total => amount
    :count_of(counted) => if amount == counted { 1 } else { 0 }
  }
}
