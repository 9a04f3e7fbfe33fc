// Selecting and replacing penalties by the labels of their sources.

part of layered

// A score that's been prepared for selecting and replacing. It's a type of its own so that other
// scores don't pay to keep an index.
pub type IndexedScore { pub readonly score: Score, index: LabelIndex }
  // The index is never out of date.
  claim is_index_of(@index, @score)

// Reads the whole score, so do it once and keep the result.
pub fn IndexedScore.new(take score: Score) -> IndexedScore {
  claim identical(result.score, old score)

  var index = LabelIndex()
  reindex(edit index, changed: score, is_held: _ => true)
  IndexedScore { score, index }
}

// The penalties whose source has any of the labels, in any position.
pub fn IndexedScore.select(self, labels: [Text]) -> Score fails LabelError {
  claim succeeds == are_labels(labels)
  claim if succeeds { result.is_selection(@score, labels) }
  claim if fails {
    fails :slash_in_label(label) and labels.has(label) and label.has('/')
  }

  @with_any(label_set(labels))
}

// Takes out all that the labels select, puts the fresh score's penalties in, and returns what was
// taken out. Replacing again with that undoes it.
pub fn IndexedScore.replace(edit self, labels: [Text], fresh: Score) -> ignorable Score
    fails LabelError {
  claim succeeds
    == (are_labels(labels) and (old @score).levels == fresh.levels and fresh.is_all_under(labels))
  claim if succeeds {
    result.is_selection(old @score, labels) and @score.is_replacement(old @score, labels, fresh)
  } else {
    identical(self, old self)
  }

  // So a move can be judged without reading the rest of the score.
  claim if succeeds { fresh.compares_like(result, @score, old @score) }
  claim if fails LabelError(error) {
    match error {
      :slash_in_label(label) => labels.has(label) and label.has('/')
      :different_levels => @score.levels != fresh.levels
      :stray_source(source) => fresh.has_source(source) and not has_any_label(source, labels)
      :bad_position(_) => false
    }
  }

  wanted = label_set(labels)
  if @score.levels != fresh.levels { fail :different_levels }
  if fresh.find_stray_source(wanted) is some(source) { fail :stray_source(source) }

  // Taking out comes first, so each fresh penalty lands on a count of zero and can't overflow.
  // See layer.Overflow for why each step still takes a `catch`.
  removed = @with_any(wanted)
  proof selection_can_be_taken_out(@score, labels, removed)
  @score.layers.add(removed.layers, -1) catch _ { never }
  reindex(edit @index, changed: removed, is_held: _ => false)
  spec rest = @score
  proof fresh_can_be_put_in(old @score, labels, removed, rest, fresh)
  @score.layers.add(fresh.layers, 1) catch _ { never }
  reindex(edit @index, changed: fresh, is_held: _ => true)
  proof swap_is_a_replacement(old @score, labels, removed, rest, fresh, @score)
  proof same_change_compares_alike(old @score, removed, rest, fresh, @score)
  removed
}

// Like Score.penalize.
pub fn IndexedScore.penalize(edit self, level: Str, source: Str, amount: Int, count: Int = 1)
    fails ScoreError {
  claim succeeds == (old @score).can_penalize(level, source, amount, count)
  claim if succeeds {
    @score.is_penalized(old @score, level, source, amount, count)
  } else {
    identical(self, old self)
  }

  claim if fails ScoreError(error) { @score.refuses_penalty_for(error, level, source, amount) }

  @score.penalize(level, source, amount, count)
  if amount > 0 and @score.levels.rank_of(level) is some(rank) {
    place = Place { rank, kind: Kind { source, amount } }
    @index.update(place, @score.count(place) != 0)
  }
}

// Like Score.add.
pub fn IndexedScore.add(edit self, other: Score) fails ScoreError {
  claim succeeds == (old @score).can_add(other, 1)
  claim if succeeds { @score.is_sum(old @score, other, 1) } else { identical(self, old self) }
  claim if fails ScoreError(error) { (old @score).is_refused_for(error, other, 1) }

  @score.add(other)
  reindex(edit @index, changed: other, is_held: place => @score.count(place) != 0)
}

// Like Score.subtract.
pub fn IndexedScore.subtract(edit self, other: Score) fails ScoreError {
  claim succeeds == (old @score).can_add(other, -1)
  claim if succeeds { @score.is_sum(old @score, other, -1) } else { identical(self, old self) }
  claim if fails ScoreError(error) { (old @score).is_refused_for(error, other, -1) }

  @score.subtract(other)
  reindex(edit @index, changed: other, is_held: place => @score.count(place) != 0)
}

fn IndexedScore.with_any(self, labels: Set<Text>) -> Score {
  claim result.is_selection(@score, labels.keys())

  var selected = Score(@score.levels)
  for label in labels {
    invariant selected.levels == @score.levels
    invariant every each: Place {
      selected.count(each) == 0
        or selected.count(each) == @score.count(each)
          and has_any_label(each.kind.source, labels.keys())
    }

    invariant every done in labels {
      every each: Place {
        if not _rest.has(done) and @index.lists(done, each) { selected.count(each) != 0 }
      }
    }

    spec before = selected
    for place in @index.places_under(label) {
      invariant selected.levels == @score.levels
      invariant every each: Place {
        if _rest.has_ahead(each) { @index.lists(label, each) }
      }

      invariant every each: Place {
        selected.count(each)
          == if @index.lists(label, each) and not _rest.has_ahead(each) {
            @score.count(each)
          } else {
            before.count(each)
          }
      }

      // A penalty with several of the labels is found under each of them. It's only copied
      // once, so it fits as it did in the whole score. See layer.Overflow for the `catch`.
      if selected.count(place) == 0 {
        selected.layers.change_count(place.rank, place.kind, @score.count(place)) catch _ { never }
      }
    }
  }

  selected
}

// Brings the index up to date at each place where `changed` has a penalty. `is_held` says whether
// the score holds anything there now, which a caller often knows without looking it up.
fn reindex(edit index: LabelIndex, changed: Score, is_held: pure fn(Place) -> Bool) {
  claim every label: Text {
    every place: Place {
      index.lists(label, place)
        == if changed.count(place) != 0 and has_label(place.kind.source, label) {
          is_held(place)
        } else {
          (old index).lists(label, place)
        }
    }
  }

  for rank in 0..changed.layers.size {
    invariant every label: Text {
      every each: Place {
        index.lists(label, each)
          == if each.rank < rank
              and changed.count(each) != 0
              and has_label(each.kind.source, label) {
                is_held(each)
              } else {
                (old index).lists(label, each)
              }
      }
    }

    layer = changed.layers.at(rank)
    spec before = index
    for kind, _ in layer.counts {
      invariant every label: Text {
        every each: Place {
          index.lists(label, each)
            == if each.rank == rank
                and layer.counts.has(each.kind)
                and not _rest.has(each.kind)
                and has_label(each.kind.source, label) {
                  is_held(each)
                } else {
                  before.lists(label, each)
                }
        }
      }

      place = Place { rank, kind }
      index.update(place, is_held(place))
    }
  }
}

// The index lists each of the score's penalties under each of its labels, and nothing else.
spec fn is_index_of(index: LabelIndex, score: Score) -> Bool {
  every label: Text {
    every place: Place {
      index.lists(label, place) == (score.count(place) != 0 and has_label(place.kind.source, label))
    }
  }
}

// This score has those of the whole one's penalties that have any of the labels, and no others.
spec fn Score.is_selection(self, whole: Score, labels: [Text]) -> Bool {
  @levels == whole.levels and every place: Place {
    @count(place) == if has_any_label(place.kind.source, labels) { whole.count(place) } else { 0 }
  }
}

// This score has the fresh one's penalties under the labels, and the earlier one's elsewhere.
spec fn Score.is_replacement(self, earlier: Score, labels: [Text], fresh: Score) -> Bool {
  @levels == earlier.levels and every place: Place {
    @count(place)
      == if has_any_label(place.kind.source, labels) {
        fresh.count(place)
      } else {
        earlier.count(place)
      }
  }
}

// This score wins, ties or loses against the other just as a does against b.
spec fn Score.compares_like(self, other: Score, a: Score, b: Score) -> Bool {
  @beats(other) == a.beats(b)
    and other.beats(self) == b.beats(a)
    and @ties_above(other, @layers.size) == a.ties_above(b, a.layers.size)
}
