// A parcel is a route between two different owners that has at least one item. It's what a user
// packs and unpacks by.

import ./copying { Moves }
import ./indexes { are_distinct, is_rising }
import ./problem { Problem }
import ./route { Route }

// Describes all the items that one owner has to send to another. It doesn't hold them.
pub type Parcel {
  pub readonly sender: Size,
  pub readonly receiver: Size,
  internal readonly route: Route,
}
  claim @sender != @receiver and @route.size() > 0

internal fn Parcel.if_needed(sender: Size, receiver: Size, take route: Route) -> Parcel? {
  if sender == receiver or route.size() == 0 { none } else { Parcel { sender, receiver, route } }
}

// How many items the parcel carries, which is at least one.
pub fn Parcel.size(self) -> Size { @route.size() }

// Copies the parcel's items out of the sender's old list. It fails if that list is of the wrong
// size.
pub fn Parcel.pack<T: Copy + Owned>(self, old_items: [T]) -> List<T> fails Problem {
  claim succeeds == (old_items.size == @sender_size())
  claim if succeeds {
    result.size == @size() and every n, item in result { identical(item, old_items[@sources()[n]]) }
  }

  @route.pack(old_items)
}

// Copies what `pack` returned into the receiver's new list, and leaves the rest of that list alone.
// It fails if either list is of the wrong size.
pub fn Parcel.unpack<T: Copy + Owned>(self, packed: [T], edit new_items: [T]) fails Problem {
  claim succeeds == (packed.size == @size() and new_items.size == @receiver_size())
  claim if fails { identical(new_items, old new_items) }
  claim if succeeds {
    every n, target in @targets() { identical(new_items[target], packed[n]) }
  }

  claim every index, item in new_items {
    @targets().has(index) or identical(item, (old new_items)[index])
  }

  @route.unpack(packed, edit new_items)
  proof {
    moves = Moves { sources: range_list(0, packed.size), targets: @targets() }
    copying.copied_places(old new_items, packed, moves, packed.size)
  }
}

// Visits the items in the order that they're packed, which is that of their positions. `visit` gets
// an item's index in the sender's old list and in the receiver's new one. It stops at the first
// call that fails.
pub fn Parcel.each<E>(self, visit: fn(Size, Size) fails E) fails E {
  // The nth call gets the nth item, and there's a call for each.
  claim before route.visit_item(source, target, _) {
    n = route.visit_item.calls.size
    @sources().get(n) == source and @targets().get(n) == target
  } except [visit]

  claim if succeeds { route.visit_item.calls.size == @size() } except [visit]

  @route.each(visit)
}

// The claims about parcels are written in these terms.

// The index of each of a parcel's items in the sender's old list, and in the receiver's new one.
pub spec fn Parcel.sources(self) -> [Int] {
  claim result.size == @size() and is_rising(result)

  @route.indexes(:source)
}

pub spec fn Parcel.targets(self) -> [Int] {
  claim result.size == @size() and are_distinct(result)

  @route.indexes(:target)
}

// The size of the list that a parcel is packed from.
pub spec fn Parcel.sender_size(self) -> Int { @route.old_size() }

// The size of the list that a parcel is unpacked into.
pub spec fn Parcel.receiver_size(self) -> Int { @route.new_size() }

// The receivers rise, so that none has two parcels, and they're all below `limit`.
pub spec fn is_by_receiver(parcels: [Parcel], limit: Int) -> Bool {
  every j, parcel in parcels {
    parcel.receiver < limit and every i in 0..j { parcels[i].receiver < parcel.receiver }
  }
}

pub spec fn is_by_sender(parcels: [Parcel], limit: Int) -> Bool {
  every j, parcel in parcels {
    parcel.sender < limit and every i in 0..j { parcels[i].sender < parcel.sender }
  }
}

pub spec fn has_pair(parcels: [Parcel], sender: Int, receiver: Int) -> Bool {
  any parcel in parcels { parcel.sender == sender and parcel.receiver == receiver }
}
