// Finds a score's penalties by the labels of their sources.

import ./layer { Kind }
import ./room { Room }

// Where a score keeps one kind of penalty.
pub data Place { rank: Size, kind: Kind }

// The places whose sources have one label.
pub type Listing { pub readonly places: Set<Place> = Set(), room: Room = Room() }

pub type LabelIndex { pub readonly listings: Map<Text, Listing> = Map(), room: Room = Room() }

pub fn LabelIndex.new() -> LabelIndex {
  claim result.listings.is_empty()

  LabelIndex {}
}

// Lists the place under each of its source's labels, or takes it off their lists if the score no
// longer holds anything there.
pub fn LabelIndex.update(edit self, place: Place, is_held: Bool) {
  claim every label: Text {
    every each: Place {
      @lists(label, each)
        == if each == place and has_label(place.kind.source, label) {
          is_held
        } else {
          (old self).lists(label, each)
        }
    }
  }

  spec labels = place.kind.source.parts('/')
  for label in place.kind.source.split('/') {
    spec done = labels[..labels.size - _rest.remaining().size]

    invariant every name: Text {
      every each: Place {
        @lists(name, each)
          == if each == place and done.has(name) { is_held } else { (old self).lists(name, each) }
      }
    }

    if is_held {
      @listings.get_or_insert(label, Listing {}).places.add(place)
    } else {
      @remove(label, place)
    }
  }
}

fn LabelIndex.remove(edit self, label: Str, place: Place) {
  claim every name: Text {
    every each: Place {
      @lists(name, each) == ((old self).lists(name, each) and not (name == label and each == place))
    }
  }

  edit listing = @listings.get(label) else return
  listing.places.swap_remove(place)

  // A long search may go through any number of labels, so those that are out of use are dropped.
  if listing.places.is_empty() {
    @listings.swap_remove(label)
    if @room.should_shrink(@listings.size) { @listings.shrink_to_fit() }
  } else if listing.room.should_shrink(listing.places.size) {
    listing.places.shrink_to_fit()
  }
}

pub spec fn LabelIndex.lists(self, label: Str, place: Place) -> Bool {
  @listings.get(label) is some(listing) and listing.places.has(place)
}

pub spec fn has_label(source: Str, label: Str) -> Bool { source.parts('/').has(label) }
