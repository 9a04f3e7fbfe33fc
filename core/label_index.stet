// Finds a score's penalties by the labels of their sources.

import ./layer { Kind }

// Where a score keeps one kind of penalty.
pub data Place { rank: Size, kind: Kind }

pub type LabelIndex { pub readonly places: Map<Text, Set<Place>> = Map() }

pub fn LabelIndex.new() -> LabelIndex { LabelIndex {} }

// Lists the place under each of its source's labels, or takes it off their lists if the score no
// longer holds anything there.
pub fn LabelIndex.update(edit self, place: Place, is_held: Bool) {
  for label in place.kind.source.split('/') {
    if is_held { @places.get_or_insert(label, Set()).add(place) } else { @remove(label, place) }
  }
}

fn LabelIndex.remove(edit self, label: Str, place: Place) {
  edit listed = @places.get(label) else return
  listed.swap_remove(place)

  // A long search may go through any number of labels, so those that are out of use are dropped.
  if listed.is_empty() { @places.swap_remove(label) }
}
