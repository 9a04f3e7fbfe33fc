// Finds a score's penalties by the labels of their sources.

import ./layers { Place }
import ./room { Room }

// A place as it's listed under each of its source's labels. It has the source's whole name, so a
// long one is shared among them. A short one is quicker to copy than to share.
type Entry = short(ShortPlace) | long(Frozen<LongPlace>)
type ShortPlace = Place where it.kind.source.size <= longest_copied_name
type LongPlace = Place where it.kind.source.size > longest_copied_name

const longest_copied_name = 64

spec fn entry_for(place: Place) -> Entry {
  if place.kind.source.size <= longest_copied_name {
    :short(place)
  } else {
    :long(Frozen.of(place))
  }
}

fn Entry.place(self) -> read Place {
  match self {
    :short(place) => place
    :long(place) => place.value
  }
}

// The places whose sources have one label.
type Listing { entries: Set<Entry> = Set(), room: Room = Room() }

pub type LabelIndex { listings: Map<Text, Listing> = Map(), room: Room = Room() }

pub fn LabelIndex.new() -> LabelIndex {
  claim every label: Text {
    every place: Place { not result.lists(label, place) }
  }

  LabelIndex {}
}

// The places whose sources have the label, for a `for` loop.
pub fn LabelIndex.places_under(self, label: Str) -> Places {
  claim every place: Place { result.has_ahead(place) == @lists(label, place) }

  Places { entries: @listings.get(label)?.entries else no_entries, at: 0 }
}

const no_entries = Set<Entry>()

// Goes through one label's places without copying them.
pub type Places { entries: read Set<Entry>, at: Size }

pub Places is Iterator {
  fn next(edit self) -> read Place? {
    claim if result is some(place) { (old self).has_ahead(place) }
    claim every each: Place {
      @has_ahead(each)
        == ((old self).has_ahead(each) and not (result is some(place) and place == each))
    }

    claim if result is none {
      every each: Place { not @has_ahead(each) }
    }

    if @at >= @entries.size { return none }
    @at += 1
    @entries.key_at(@at - 1).place()
  }
}

// The place is still to come.
pub spec fn Places.has_ahead(self, place: Place) -> Bool {
  @entries.position(entry_for(place)) is some(position) and position >= @at
}

// Lists the place under each of its source's labels, or takes it off their lists if the score no
// longer holds anything there.
pub fn LabelIndex.update(edit self, place: Place, is_held: Bool) {
  claim every label: Text {
    every each: Place {
      @lists(label, each)
        == if each == place and has_label(place.kind.source, label) {
          is_held
        } else {
          (old self).lists(label, each)
        }
    }
  }

  // A short entry that's made in the call borrows the place, and doesn't copy its name.
  if place.kind.source.size <= longest_copied_name {
    @update_entry(:short(place), is_held)
  } else {
    @update_entry(:long(Frozen.of(place)), is_held)
  }
}

fn LabelIndex.update_entry(edit self, entry: Entry, is_held: Bool) {
  claim every label: Text {
    every each: Entry {
      @has(label, each)
        == if each == entry and has_label(entry.place().kind.source, label) {
          is_held
        } else {
          (old self).has(label, each)
        }
    }
  }

  spec labels = entry.place().kind.source.parts('/')
  for label in entry.place().kind.source.split('/') {
    spec done = labels[..labels.size - _rest.remaining().size]

    invariant every name: Text {
      every each: Entry {
        @has(name, each)
          == if each == entry and done.has(name) { is_held } else { (old self).has(name, each) }
      }
    }

    if is_held {
      @listings.get_or_insert_by(label, () => Listing {}).entries.add(entry)
    } else {
      @remove(label, entry)
    }
  }
}

fn LabelIndex.remove(edit self, label: Str, entry: Entry) {
  claim every name: Text {
    every each: Entry {
      @has(name, each) == ((old self).has(name, each) and not (name == label and each == entry))
    }
  }

  edit listing = @listings.get(label) else return
  listing.entries.swap_remove(entry)

  // A long search may go through any number of labels, so those that are out of use are dropped.
  if listing.entries.is_empty() {
    @listings.swap_remove(label)
    if @room.should_shrink(@listings.size) { @listings.shrink_to_fit() }
  } else if listing.room.should_shrink(listing.entries.size) {
    listing.entries.shrink_to_fit()
  }
}

spec fn LabelIndex.has(self, label: Str, entry: Entry) -> Bool {
  @listings.get(label) is some(listing) and listing.entries.has(entry)
}

pub spec fn LabelIndex.lists(self, label: Str, place: Place) -> Bool {
  @has(label, entry_for(place))
}

pub spec fn has_label(source: Str, label: Str) -> Bool { source.parts('/').has(label) }
