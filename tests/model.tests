// A slow, plain version of the order, written from the spec. It calls nothing in the package.

import ./helpers { Entry, LevelName }

pub data Outcome { level: LevelName, left_wins: Bool }

// Returns none for a tie.
pub fn judge(left: [Entry], right: [Entry]) -> Outcome? {
  for level in LevelName.all {
    // A credit on one side counts as a penalty on the other.
    a = amounts(left, level, is_credit: false) + amounts(right, level, is_credit: true)
    b = amounts(right, level, is_credit: false) + amounts(left, level, is_credit: true)
    if level == :overtime {
      (worst_a, worst_b) = (a.sorted().reversed(), b.sorted().reversed())
      if worst_a != worst_b { return Outcome { level, left_wins: worst_a < worst_b } }
    } else if a.sum() != b.sum() {
      return Outcome { level, left_wins: a.sum() < b.sum() }
    }
  }

  none
}

fn amounts(entries: [Entry], level: LevelName, is_credit: Bool) -> List<Int> {
  entries
    .filter(entry => entry.level == level and entry.is_credit == is_credit and entry.amount > 0)
    .map(entry => Int(entry.amount))
}
