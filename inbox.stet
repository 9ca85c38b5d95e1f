// Builds one owner's new list from parcels that arrive in any order. It only gives the list out
// once every parcel has come, so a lost one can't go unnoticed.

import ./plan { Parcel, Plan }
import ./problem { Mismatch, Problem }

pub type Inbox<T: Copy + Owned> {
  size: Size,
  awaited: Map<Size, Parcel>,  // By their senders.

  // This is empty until there is an item to fill it with, since a T has no default. Every copy of
  // that item is overwritten before the list is finished.
  items: List<T>,
}
  claim @items.size <= @size
  claim every _, parcel in @awaited { parcel.receiver_size() == @size }

internal fn Inbox.open(plan: Plan, owner: Size, old_items: [T]) -> Inbox<T> fails Problem {
  expected = plan.from.local_size(owner)
  if old_items.size != expected {
    fail :wrong_old_size(Mismatch { expected, found: old_items.size })
  }

  size = plan.to.local_size(owner)
  var items = List<T>()
  if old_items.first() is some(filler) {
    items.grow_to(size, filler)
    plan.keep(owner, old_items, edit items)
  }

  Inbox { size, awaited: Map.of(plan.receives(owner), parcel => (parcel.sender, parcel)), items }
}

// The owners whose parcels haven't been unpacked yet, in order.
pub fn Inbox.awaited_senders(self) -> List<Size> { @awaited.keys().sorted() }

// Whether every parcel has been unpacked.
pub fn Inbox.is_complete(self) -> Bool { @awaited.is_empty() }

// Takes in what `sender` packed for this owner. It fails if the plan has no such parcel, if that
// has been unpacked already, or if it's of the wrong size.
pub fn Inbox.unpack(edit self, sender: Size, packed: [T]) fails Problem {
  claim succeeds == ((old @awaited).get(sender) is some(parcel) and packed.size == parcel.size())
  claim if fails { identical(self, old self) } else { not @awaited.has(sender) }
  claim every other: Size {
    other == sender or @awaited.has(other) == (old @awaited).has(other)
  }

  parcel = @awaited.get(sender) else fail :unexpected_parcel(sender)
  if packed.size != parcel.size() {
    fail :wrong_parcel_size(Mismatch { expected: parcel.size(), found: packed.size })
  }

  @items.grow_to(@size, packed[0])
  parcel.unpack(packed, edit @items)
  _ = @awaited.swap_remove(sender)
}

// Returns the owner's new list. It fails if a parcel is still awaited, and names its sender.
pub fn Inbox.finish(take self) -> List<T> fails Problem {
  claim succeeds == (old self).is_complete()

  if @awaited_senders().first() is some(sender) { fail :missing_parcel(sender) }
  @items
}
