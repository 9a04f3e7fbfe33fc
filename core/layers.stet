// A score's layers, by rank. Under strict seniority there can be thousands, and a small score
// mustn't pay for those that it has nothing on.

import ./layer { Kind, Layer, Overflow, Sign, fits }
import ./room { Room }

// An ordinary search has no more levels than this, and empties and refills them all the time.
const always_stored = 8
const empty_layer = Layer()

// Where a score keeps one kind of penalty.
pub data Place { rank: Size, kind: Kind }

// The top few layers are always stored, and a lower one only while it has something in it.
pub type Layers {
  pub readonly size: Size,
  top: List<Layer>,
  lower: Map<Int, Layer> = Map(),
  room: Room = Room(),
}
  // So layers with the same penalties are equal, however they were made.
  claim @top.size == min(@size, always_stored)
  claim every rank, layer in @lower { @top.size <= rank < @size and not layer.counts.is_empty() }

pub Layers is Equal

pub fn Layers.new(size: Size) -> Layers {
  claim result.size == size and every rank: Int { result.at(rank).counts.is_empty() }

  Layers { size, top: List.filled_by(min(size, always_stored), _ => Layer()) }
}

pub inline fn Layers.at(self, rank: Int) -> read Layer {
  @top.get(rank) else @lower.get(rank) else empty_layer
}

// The ranks of the stored layers, in order. All the others are empty.
pub fn Layers.stored_ranks(self) -> List<Int> {
  claim every rank in result { 0 <= rank < @size }
  claim every rank: Int { result.has(rank) or @at(rank).counts.is_empty() }
  claim every later in 0..result.size {
    every earlier in 0..later { result[earlier] < result[later] }
  }

  List.filled_by(@top.size, rank => Int(rank)) + @lower.keys().sorted()
}

pub fn Layers.change_count(edit self, rank: Size, kind: Kind, change: Int) fails Overflow {
  require rank < @size
  claim succeeds == fits(kind, (old self).at(rank).count(kind) + change)
  claim if succeeds {
    @at(rank).has_gained((old self).at(rank), kind.source, kind.amount, change)
      and @differs_only_at(old self, rank)
  } else {
    identical(self, old self)
  }

  if rank < @top.size {
    @top[rank].change_count(kind, change)
  } else {
    @change_lower(rank, (edit layer) => layer.change_count(kind, change))
  }
}

// A failure leaves the layers half changed, so check each of them for overflow first.
pub fn Layers.add(edit self, other: Layers, sign: Sign) fails Overflow {
  require @size == other.size
  claim @size == old @size
  claim if (old self).can_add(other, sign) { succeeds }
  claim if succeeds { @is_sum(old self, other, sign) }

  for rank, layer in other.top { @top[rank].add(layer, sign) }
  for rank, layer in other.lower {
    invariant @size == old @size
    invariant every each in 0..@size {
      if _rest.has(each) {
        identical(@at(each), (old self).at(each))
      } else {
        @at(each).is_sum((old self).at(each), other.at(each), sign)
      }
    }

    @add_lower(rank, layer, sign)
  }
}

fn Layers.add_lower(edit self, rank: Int, other: Layer, sign: Sign) fails Overflow {
  require @top.size <= rank < @size
  claim @differs_only_at(old self, rank)
  claim if (old self).at(rank).can_add(other, sign) { succeeds }
  claim if succeeds { @at(rank).is_sum((old self).at(rank), other, sign) }

  @change_lower(rank, (edit layer) => layer.add(other, sign))

  // So a sum gives up its room as soon as it may. Doing this for each penalty would cost time.
  @room.note_size(@lower.size)
}

// Every change to a lower layer goes through here, so that it's stored only while it has penalties.
inline fn Layers.change_lower(edit self, rank: Int, change: fn(edit Layer) fails Overflow)
    fails Overflow {
  if edit @lower.get(rank) is some(layer) {
    change(edit layer)
    if layer.counts.is_empty() {
      @lower.swap_remove(rank)
      if @room.should_shrink(@lower.size) { @lower.shrink_to_fit() }
    }
  } else {
    var layer = Layer()
    change(edit layer)
    if not layer.counts.is_empty() { @lower[rank] = layer }
  }
}

pub spec fn Layers.can_add(self, other: Layers, sign: Int) -> Bool {
  every rank in 0..@size { @at(rank).can_add(other.at(rank), sign) }
}

// Whether these layers are a + sign * b.
pub spec fn Layers.is_sum(self, a: Layers, b: Layers, sign: Int) -> Bool {
  every rank in 0..@size { @at(rank).is_sum(a.at(rank), b.at(rank), sign) }
}

pub spec fn Layers.differs_only_at(self, earlier: Layers, rank: Int) -> Bool {
  @size == earlier.size
    and every other in 0..@size { other == rank or identical(@at(other), earlier.at(other)) }
}

pub proof fn same_layers_are_equal(a: Layers, b: Layers) {
  require a.size == b.size, every rank in 0..a.size { a.at(rank) == b.at(rank) }
  claim a == b

  prove every rank, layer in a.lower { b.lower.get(rank) is some(same) and layer == same } by {
    prove a.at(rank) == b.at(rank)
  }

  prove every rank, _ in b.lower { a.lower.has(rank) } by { prove a.at(rank) == b.at(rank) }
}
