// Which of two scores is better.

part of layered

// What decides a level: its total, or its number of penalties of one amount. Less is better.
pub type Measure = total | count_of(Int)

// Where two scores first differ, and what each of them has there.
data Difference { rank: Size, measure: Measure, left: i128, right: i128 }

// Whether this score wins at the most important level where the two don't tie.
pub fn Score.is_better_than(self, other: Score) -> Bool fails ScoreError {
  claim if @levels == other.levels { succeeds } else { fails :different_levels }
  claim if succeeds { result == @beats(other) }

  @first_difference(other) is some(difference) and difference.left < difference.right
}

fn Score.first_difference(self, other: Score) -> Difference? fails ScoreError {
  claim if @levels == other.levels { succeeds } else { fails :different_levels }
  claim if succeeds and result is none { @ties_above(other, @layers.size) }
  claim if succeeds and result is some(found) {
    found.rank < @layers.size
      and @ties_above(other, found.rank)
      and found.left == measured(@layers.at(found.rank), found.measure)
      and found.right == measured(other.layers.at(found.rank), found.measure)
      and decides(
        found.measure,
        @levels.ranked[found.rank].rule,
        @layers.at(found.rank),
        other.layers.at(found.rank),
      )
      and not @ties_at(other, found.rank)
      and @wins_at(other, found.rank) == (found.left < found.right)
      and other.wins_at(self, found.rank) == (found.left >= found.right)
  }

  if @levels != other.levels { fail :different_levels }

  for rank, level in @levels.ranked {
    left = @layers.at(rank)
    right = other.layers.at(rank)
    if deciding_measure(level.rule, left, right) is some(measure) {
      return Difference { rank, measure, left: measure.of(left), right: measure.of(right) }
    }
  }

  none
}

// Returns none if the layers tie.
fn deciding_measure(rule: Rule, left: Layer, right: Layer) -> Measure? {
  claim (result is none) == ties(rule, left, right)
  claim if result is some(measure) {
    decides(measure, rule, left, right)
      and wins(rule, left, right) == (measured(left, measure) < measured(right, measure))
      and wins(rule, right, left) == (measured(left, measure) > measured(right, measure))
  }

  match rule {
    :summed(_) => if left.total == right.total { none } else { :total }
    :worst_first => :count_of(try left.worst_difference(right))
  }
}

fn Measure.of(self, layer: Layer) -> i128 {
  claim result == measured(layer, self)

  match self {
    :total => layer.total
    :count_of(amount) => layer.count_of_amount(amount)
  }
}

// The order that the claims hold the code to. It reads only the penalties, and not the sums that
// are kept beside them.

pub spec fn Score.beats(self, other: Score) -> Bool {
  any rank in 0..@layers.size { @ties_above(other, rank) and @wins_at(other, rank) }
}

pub spec fn Score.ties_above(self, other: Score, rank: Int) -> Bool {
  every higher in 0..rank { @ties_at(other, higher) }
}

pub spec fn Score.ties_at(self, other: Score, rank: Int) -> Bool {
  0 <= rank < min(@layers.size, other.layers.size)
    and ties(@levels.ranked[rank].rule, @layers.at(rank), other.layers.at(rank))
}

pub spec fn Score.wins_at(self, other: Score, rank: Int) -> Bool {
  0 <= rank < min(@layers.size, other.layers.size)
    and wins(@levels.ranked[rank].rule, @layers.at(rank), other.layers.at(rank))
}

spec fn ties(rule: Rule, a: Layer, b: Layer) -> Bool {
  match rule {
    :summed(_) => total_of(a.counts) == total_of(b.counts)
    :worst_first => every amount: Int { count_at(a.counts, amount) == count_at(b.counts, amount) }
  }
}

spec fn wins(rule: Rule, a: Layer, b: Layer) -> Bool {
  match rule {
    :summed(_) => total_of(a.counts) < total_of(b.counts)
    :worst_first => any amount: Int {
      count_at(a.counts, amount) < count_at(b.counts, amount) and every worse: Int {
        if worse > amount { count_at(a.counts, worse) == count_at(b.counts, worse) }
      }
    }
  }
}

// The measure is the rule's own, and is the first of those that the layers differ in.
spec fn decides(measure: Measure, rule: Rule, a: Layer, b: Layer) -> Bool {
  measured(a, measure) != measured(b, measure) and match measure {
    :total => rule is :summed(_)
    :count_of(amount) => rule is :worst_first and every worse: Int {
      if worse > amount { count_at(a.counts, worse) == count_at(b.counts, worse) }
    }
  }
}

spec fn measured(layer: Layer, measure: Measure) -> Int {
  match measure {
    :total => total_of(layer.counts)
    :count_of(amount) => count_at(layer.counts, amount)
  }
}
