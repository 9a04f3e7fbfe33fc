// Selecting and replacing penalties by the labels of their sources.

part of layered

// A score that's been prepared for selecting and replacing. It's a type of its own so that other
// scores don't pay to keep an index.
pub type IndexedScore { pub readonly score: Score, index: LabelIndex }

// Reads the whole score, so do it once and keep the result.
pub fn IndexedScore.new(take score: Score) -> IndexedScore {
  var index = LabelIndex()
  reindex(edit index, score, changed: score)
  IndexedScore { score, index }
}

// The penalties whose source has any of the labels, in any position.
pub fn IndexedScore.select(self, labels: [Text]) -> Score fails LabelError {
  @with_any(label_set(labels))
}

// Takes out all that the labels select, puts the fresh score's penalties in, and returns what was
// taken out. Replacing again with that undoes it.
pub fn IndexedScore.replace(edit self, labels: [Text], fresh: Score) -> ignorable Score
    fails LabelError {
  wanted = label_set(labels)
  if @score.levels != fresh.levels { fail :different_levels }
  if fresh.find_stray_source(wanted) is some(source) { fail :stray_source(source) }

  // Taking out comes first, so each fresh penalty lands on a count of zero and can't overflow.
  removed = @with_any(wanted)
  @add_layers(removed, -1)
  @add_layers(fresh, 1)
  removed
}

// Like Score.penalize.
pub fn IndexedScore.penalize(edit self, level: Str, source: Str, amount: Int, count: Int = 1)
    fails ScoreError {
  @score.penalize(level, source, amount, count)
  if amount > 0 and @score.levels.rank_of(level) is some(rank) {
    place = Place { rank, kind: Kind { source, amount } }
    @index.update(place, @score.count(place) != 0)
  }
}

// Like Score.add.
pub fn IndexedScore.add(edit self, other: Score) fails ScoreError {
  @score.add(other)
  reindex(edit @index, @score, changed: other)
}

// Like Score.subtract.
pub fn IndexedScore.subtract(edit self, other: Score) fails ScoreError {
  @score.subtract(other)
  reindex(edit @index, @score, changed: other)
}

fn IndexedScore.add_layers(edit self, other: Score, sign: Sign) {
  proved require @score.can_add(other, sign)

  @score.add_layers(other, sign)
  reindex(edit @index, @score, changed: other)
}

fn IndexedScore.with_any(self, labels: Set<Text>) -> Score {
  var selected = Score(@score.levels)
  for label in labels {
    places = @index.places.get(label) else continue
    for place in places {
      // A penalty with several of the labels is found under each of them.
      if selected.count(place) == 0 {
        selected.layers[place.rank].change_count(place.kind, @score.count(place))
      }
    }
  }

  selected
}

// Brings the index up to date with the score, at each place where `changed` has a penalty.
fn reindex(edit index: LabelIndex, score: Score, changed: Score) {
  for rank, layer in changed.layers {
    for kind, _ in layer.counts {
      place = Place { rank, kind }
      index.update(place, score.count(place) != 0)
    }
  }
}

fn Score.count(self, place: Place) -> Int {
  if @layers.get(place.rank) is some(layer) { layer.count(place.kind) } else { 0 }
}
