// Why counting each amount is the same as comparing the worst penalties, and then the next worst.

part of layered

// Line up the amounts of each score's penalties on a worst-first level, with the worst first, and
// with a credit as a penalty on the other side. The winner has the smaller amount in the first pair
// that differs, or else runs out first.
pub proof fn worst_first_compares_in_line(
  a: Score,
  b: Score,
  rank: Int,
  left: [Int],
  right: [Int],
) {
  require a.levels == b.levels, 0 <= rank < a.layers.size
  require a.levels.ranked[rank].rule is :worst_first
  require is_worst_first(left), is_worst_first(right)
  require every amount: Int {
    excess(left, right, amount)
      == count_at(a.layers.at(rank).counts, amount) - count_at(b.layers.at(rank).counts, amount)
  }

  claim a.wins_at(b, rank) == (left < right)
  claim a.ties_at(b, rank) == (left == right)

  if left < right { smaller_has_fewer(left, right) }
  if right < left { smaller_has_fewer(right, left) }
}

// The smaller line has fewer of the worst amount that the two have different numbers of.
proof fn smaller_has_fewer(left: [Int], right: [Int]) {
  require is_worst_first(left), is_worst_first(right), left < right
  claim any amount in right {
    excess(left, right, amount) < 0 and every worse: Int {
      if worse > amount { excess(left, right, worse) == 0 }
    }
  }

  decreases left.size

  if left.size > 0 and left[0] == right[0] {
    smaller_has_fewer(left[1..], right[1..])
  } else {
    // The right line's worst is worse than anything in the left one.
    prove every amount: Int {
      if amount >= right[0] { left.count_of(amount) == 0 }
    }
  }
}

spec fn is_worst_first(amounts: [Int]) -> Bool {
  every later in 0..amounts.size {
    every earlier in 0..later { amounts[earlier] >= amounts[later] }
  }
}

// How many more of one amount the left line has.
spec fn excess(left: [Int], right: [Int], amount: Int) -> Int {
  left.count_of(amount) - right.count_of(amount)
}
