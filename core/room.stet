// Decides when a Map or a Set should give up its spare room, which is the memory that it no longer
// needs. By itself, one keeps all that it needed at its largest, and so does each of its copies.

// Giving up the room for so few entries would cost a search more than it saves.
const always_kept = 8

pub type Room { largest_size: Size = 0 }

// Room is no part of a value, so it never makes two scores unequal.
pub Room is Equal {
  fn equals(self, _other: Room) -> Bool { true }
}

pub fn Room.new() -> Room { Room {} }

// This is only needed for a size that should_shrink won't see, which is one before any removal.
pub fn Room.note_size(edit self, size: Size) { @largest_size = max(@largest_size, size) }

// Call this with the size after each removal, and shrink the collection if it returns true. That's
// when three quarters of the entries have gone, so their removals pay for the shrinking.
pub fn Room.should_shrink(edit self, size: Size) -> Bool {
  @note_size(size)
  if @largest_size < always_kept or size > @largest_size / 4 { return false }
  @largest_size = size
  true
}
