// A slow, plain version of the package, written from the spec. A score is just a list of all that
// was added to it. It uses the package's records, but calls none of its functions.

import layered { Comparison, Level, Measure, Penalty, Reason, Share }

pub fn negated(score: [Penalty]) -> List<Penalty> {
  score.map(each => Penalty { ..each, count: -each.count })
}

pub fn total(score: [Penalty], level: Level) -> i128 { measured(on_level(score, level), :total) }

// The sources whose equal penalties add up to more than an Int holds. A score mustn't have any.
pub fn overflowing(score: [Penalty]) -> List<Text> {
  score
    .filter(each => (net_count(score, each) * each.amount).abs() > Int.max_value())
    .map(each => each.source)
}

pub fn penalties(levels: [Level], score: [Penalty]) -> List<Penalty> {
  var listed = List<Penalty>()
  for level in levels {
    for each in on_level(score, level).sorted_by(each => (-each.amount, each.source[..])) {
      count = net_count(score, each)
      if each.amount > 0 and count != 0 {
        listed.push_unique(Penalty { ..each, count: Int(count) })
      }
    }
  }

  listed
}

pub fn compare(levels: [Level], left: [Penalty], right: [Penalty]) -> Comparison {
  for level in levels {
    (a, b) = (on_level(left, level), on_level(right, level))
    (left_has, right_has) = match level.rule {
      :summed(_) => (measured(a, :total), measured(b, :total))
      :worst_first => first_unequal_pair(a, b)
    }

    if left_has == right_has { continue }

    measure: Measure = match level.rule {
      :summed(_) => :total
      :worst_first => :count_of(Int(max(left_has, right_has)))
    }

    reason = reason_for(level, measure, a, b)
    return if left_has < right_has { :better(reason) } else { :worse(reason) }
  }

  :tie
}

pub fn has_any_label(source: Str, labels: [Text]) -> Bool {
  labels_of(source).any(label => labels.has(label))
}

pub fn select(score: [Penalty], labels: [Text]) -> List<Penalty> {
  score.filter(each => has_any_label(each.source, labels))
}

pub fn replace(score: [Penalty], labels: [Text], fresh: [Penalty]) -> List<Penalty> {
  score.filter(each => not has_any_label(each.source, labels)) + fresh
}

pub fn break_down(levels: [Level], score: [Penalty], position: Int) -> List<(Text, List<Penalty>)> {
  listed = penalties(levels, score)
  names = Set.of(listed.map(each => group_name(each.source, position))).keys().sorted()
  var groups =
    names.map(name => (name, listed.filter(each => group_name(each.source, position) == name)))
  groups.sort_with((a, b) => compare(levels, a.1, b.1) is :worse(_))
  groups
}

// Each penalty is renamed for its group. Nothing here can overflow, since a list isn't merged.
pub fn compare_by(levels: [Level], left: [Penalty], right: [Penalty], position: Int) -> Comparison {
  compare(
    levels,
    left.map(each => Penalty { ..each, source: group_name(each.source, position) }),
    right.map(each => Penalty { ..each, source: group_name(each.source, position) }),
  )
}

fn group_name(source: Str, position: Int) -> Text {
  labels = labels_of(source)
  if position > labels.size { source } else { labels[position - 1] }
}

fn labels_of(source: Str) -> List<Text> {
  var labels: List<Text> = [""]
  for character in source.chars {
    if character == '/' { labels.push("") } else { labels[labels.size - 1].push_char(character) }
  }

  labels
}

// Lines up each side's penalties, worst first, and strikes out pairs until two amounts differ. A
// side that has run out gives 0. Counts can be huge, so a run of equal pairs goes all at once.
fn first_unequal_pair(left: [Penalty], right: [Penalty]) -> (i128, i128) {
  var a = lined_up(left, right), b = lined_up(right, left)
  while a.size > 0 and b.size > 0 and a[0].amount == b[0].amount {
    pairs = min(a[0].count, b[0].count)
    strike_out(edit a, pairs)
    strike_out(edit b, pairs)
  }

  (a.first()?.amount else 0, b.first()?.amount else 0)
}

data Run { amount: Int, count: i128 }

// A credit on the other side counts as a penalty on this one.
fn lined_up(side: [Penalty], other_side: [Penalty]) -> List<Run> {
  own = side.map(each => Run { amount: each.amount, count: each.count })
  owed = other_side.map(each => Run { amount: each.amount, count: -i128(each.count) })
  (own + owed).filter(run => run.amount > 0 and run.count > 0).sorted_by(run => -run.amount)
}

fn strike_out(edit line: List<Run>, count: i128) {
  line[0].count -= count
  if line[0].count == 0 { line.remove(0) }
}

fn reason_for(level: Level, measure: Measure, a: [Penalty], b: [Penalty]) -> Reason {
  (left, right) = (measured(a, measure), measured(b, measure))
  names = Set.of((a + b).map(each => each.source)).keys().sorted()
  shares = names.map(source => Share {
    source,
    left: measured(a.filter(each => each.source == source), measure),
    right: measured(b.filter(each => each.source == source), measure),
  })

  sources = shares.filter(share => share.left != share.right).sorted_by(share => if left < right {
    share.left - share.right
  } else {
    share.right - share.left
  })

  Reason { level: level.name, measure, left, right, sources }
}

fn measured(score: [Penalty], measure: Measure) -> i128 {
  var sum: i128 = 0
  for each in score {
    match measure {
      :total => sum += i128(each.amount) * each.count
      :count_of(amount) => if each.amount == amount { sum += each.count }
    }
  }

  sum
}

// How many penalties the score has with this one's level, source and amount.
fn net_count(score: [Penalty], like: Penalty) -> i128 {
  alike = score.filter(each => each.level == like.level and each.source == like.source)
  measured(alike, :count_of(like.amount))
}

fn on_level(score: [Penalty], level: Level) -> List<Penalty> {
  score.filter(each => each.level == level.name)
}
