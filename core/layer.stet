// The penalties on one level of a score. The sums that comparisons need are kept beside them, so a
// change costs the same however many penalties there are.

import ./room { Room }

// Penalties with the same source and amount can't be told apart, so they're only counted.
pub data Kind { source: Text, amount: Int } where amount > 0

type Ceiling = Int where it >= 0

pub type Layer {
  pub readonly counts: Map<Kind, Int> = Map(),
  counts_by_amount: Map<Int, i128> = Map(),
  pub readonly total: i128 = 0,
  // No kind's penalties or credits have ever added up to more than this. While it's small, adding
  // can't overflow, which saves looking each kind up twice.
  ceiling: Ceiling = 0,
  // There are never more amounts than kinds, so both maps shrink when the kinds do.
  room: Room = Room(),
}
  // Neither map keeps a zero, so layers with the same penalties are equal, however they were made.
  claim every kind, count in @counts { count != 0 and fits(kind, count) }
  claim every _, count in @counts_by_amount { count != 0 }
  claim every kind, count in @counts { -@ceiling <= kind.amount * count <= @ceiling }
  // The sums are never out of date.
  claim @total == total_of(@counts)
  claim every amount: Int {
    (@counts_by_amount.get(amount) else 0) == count_at(@counts, amount)
  }

// This leaves out the ceiling, which remembers penalties that have gone. With it, adding a score
// and then subtracting it wouldn't give back an equal one.
pub Layer is Equal {
  fn equals(self, other: Layer) -> Bool {
    @counts == other.counts
      and @counts_by_amount == other.counts_by_amount
      and @total == other.total
  }
}

// The sum of all the penalties.
pub spec fn total_of(counts: Map<Kind, Int>) -> Int {
  counts.entry_list().sum(entry => entry.key.amount * entry.value)
}

// The number of penalties of one amount, from all sources.
pub spec fn count_at(counts: Map<Kind, Int>, amount: Int) -> Int {
  counts.entry_list().sum(entry => if entry.key.amount == amount { entry.value } else { 0 })
}

// The penalties of one kind have to add up to an Int, and so does their negation. A Map has fewer
// than 2^32 entries, so any sum over a layer then fits in an i128.
pub spec fn fits(kind: Kind, count: Int) -> Bool {
  -Int.max_value() <= kind.amount * count <= Int.max_value()
}

// The sum is no further from zero than this many Ints could add up to.
pub spec fn is_within(sum: Int, terms: Int) -> Bool {
  -Int.max_value() * terms <= sum <= Int.max_value() * terms
}

pub fn Layer.new() -> Layer {
  claim result.counts.is_empty() and result.total == 0

  Layer {}
}

pub fn Layer.count(self, kind: Kind) -> Int {
  // The claims on adding and subtracting are stated with this, so it needs one of its own.
  claim if @counts.has(kind) { result == @counts[kind] } else { result == 0 }

  @counts.get(kind) else 0
}

// The number of penalties of one amount, from all sources.
pub fn Layer.count_of_amount(self, amount: Int) -> i128 {
  claim result == count_at(@counts, amount)

  @counts_by_amount.get(amount) else 0
}

// The amounts whose penalties and credits don't cancel out, with the largest first.
pub fn Layer.amounts(self) -> List<Int> {
  claim every amount: Int { result.has(amount) == (count_at(@counts, amount) != 0) }
  claim every amount in result { amount > 0 }
  claim every later in 0..result.size {
    every earlier in 0..later { result[earlier] > result[later] }
  }

  @counts_by_amount.keys().sorted_by(amount => -amount)
}

// The largest amount that the two layers have different numbers of. If you line up each layer's
// penalties with the worst first, it's the larger one in the first pair that differs.
pub fn Layer.worst_difference(self, other: Layer) -> Int? {
  claim if result is some(worst) { count_at(@counts, worst) != count_at(other.counts, worst) }
  claim every amount: Int {
    if count_at(@counts, amount) != count_at(other.counts, amount) {
      result is some(worst) and amount <= worst
    }
  }

  var worst: Int? = none
  for amount, count in @counts_by_amount {
    if is_above(amount, worst) and count != other.count_of_amount(amount) { worst = amount }
  }

  for amount, count in other.counts_by_amount {
    if is_above(amount, worst) and count != @count_of_amount(amount) { worst = amount }
  }

  worst
}

fn is_above(amount: Int, worst: Int?) -> Bool {
  if worst is some(known) { amount > known } else { true }
}

// A change would make one kind's penalties, or its credits, add up to more than an Int holds.
//
// A caller that has already ruled this out ends its call with `catch _ { never }`, which the prover
// shows can't be reached. A `proved require` here would be shorter, but then a program that uses
// the package couldn't be released under its own `must not panic`.
pub type Overflow {}

// What that many of one kind add up to, without its sign. Returns none if that would overflow.
fn extent_of(kind: Kind, count: Int) -> Int? { Int.of((i128(kind.amount) * count).abs()) }

pub fn Layer.can_change_count(self, kind: Kind, change: Int) -> Bool {
  claim result == fits(kind, @count(kind) + change)

  @count(kind).checked_add(change) is some(count) and extent_of(kind, count) is not none
}

pub fn Layer.change_count(edit self, kind: Kind, change: Int) fails Overflow {
  claim never panics
  claim succeeds == fits(kind, (old self).count(kind) + change)
  claim if succeeds {
    @has_gained(old self, kind.source, kind.amount, change)
  } else {
    identical(self, old self)
  }

  proof sums_are_within(@counts, kind.amount)
  count = @count(kind).checked_add(change) else fail Overflow {}
  extent = extent_of(kind, count) else fail Overflow {}

  @ceiling = max(@ceiling, extent)
  if count == 0 { @counts.swap_remove(kind) } else { @counts.set(kind, count) }

  edit at_amount = @counts_by_amount.get_or_insert(kind.amount, 0)
  at_amount += change
  if at_amount == 0 { @counts_by_amount.swap_remove(kind.amount) }

  @total += i128(kind.amount) * change
  if count == 0 and @room.should_shrink(@counts.size) {
    @counts.shrink_to_fit()
    @counts_by_amount.shrink_to_fit()
  }
}

// Whether a layer is added or subtracted.
pub type Sign = Int where it == 1 or it == -1

// A source whose penalties wouldn't fit if the other layer were added with this sign.
pub fn Layer.find_overflow(self, other: Layer, sign: Sign) -> Text? {
  claim (result is none) == @can_add(other, sign)
  claim if result is some(source) { @would_overflow(other, sign, source) }

  if @ceiling <= Int.max_value() - other.ceiling { return none }
  for kind, count in other.counts {
    if not @can_change_count(kind, sign * count) { return kind.source }
  }

  none
}

// A failure leaves part of the other layer added, so call find_overflow first. It never leaves this
// layer empty, which Layers relies on, since only a kind that's already here can overflow.
pub fn Layer.add(edit self, other: Layer, sign: Sign) fails Overflow {
  claim if (old self).can_add(other, sign) { succeeds }
  claim if succeeds { @is_sum(old self, other, sign) } else { not @counts.is_empty() }

  for kind, count in other.counts {
    spec done = other.counts.entry_list()[..other.counts.size - _rest.size()]

    invariant every each: Kind {
      @count(each)
        == (old self).count(each) + if _rest.has(each) { 0 } else { sign * other.count(each) }
    }

    invariant @total == old @total + sign * done.sum(entry => entry.key.amount * entry.value)
    invariant every amount: Int {
      count_at(@counts, amount)
        == count_at(old @counts, amount)
          + sign * done.sum(entry => if entry.key.amount == amount { entry.value } else { 0 })
    }

    @change_count(kind, sign * count)
  }
}

// Whether this layer is the earlier one with count more penalties of one source and amount.
pub spec fn Layer.has_gained(self, earlier: Layer, source: Str, amount: Int, count: Int) -> Bool {
  (every kind: Kind {
    @count(kind)
      == earlier.count(kind)
        + if kind.source == source and kind.amount == amount { count } else { 0 }
  })
    and @total == earlier.total + amount * count
    and every each: Int {
      count_at(@counts, each)
        == count_at(earlier.counts, each) + if each == amount and amount > 0 { count } else { 0 }
    }
}

pub spec fn Layer.can_add(self, other: Layer, sign: Int) -> Bool {
  every kind, count in other.counts { fits(kind, @count(kind) + sign * count) }
}

pub spec fn Layer.would_overflow(self, other: Layer, sign: Int, source: Str) -> Bool {
  any kind, count in other.counts {
    kind.source == source and not fits(kind, @count(kind) + sign * count)
  }
}

// Whether this layer is a + sign * b.
pub spec fn Layer.is_sum(self, a: Layer, b: Layer, sign: Int) -> Bool {
  (every kind: Kind { @count(kind) == a.count(kind) + sign * b.count(kind) })
    and @total == a.total + sign * b.total
    and every amount: Int {
      count_at(@counts, amount) == count_at(a.counts, amount) + sign * count_at(b.counts, amount)
    }
}

pub proof fn sums_are_within(counts: Map<Kind, Int>, amount: Int) {
  require every kind, count in counts { fits(kind, count) }
  claim is_within(total_of(counts), counts.size)
  claim is_within(count_at(counts, amount), counts.size)

  most = Int.max_value()
  sum_bounds(counts.entry_list(), entry => entry.key.amount * entry.value, -most, most)
  sum_bounds(
    counts.entry_list(),
    entry => if entry.key.amount == amount { entry.value } else { 0 },
    -most,
    most,
  )
}

// A layer's sums follow from its penalties, in whatever order those were added.
pub proof fn same_counts_are_equal(a: Layer, b: Layer) {
  require every kind: Kind { a.count(kind) == b.count(kind) }
  claim a == b

  permutation_of_equal_maps(a.counts, b.counts)
  prove every amount: Int { count_at(a.counts, amount) == count_at(b.counts, amount) }
}
