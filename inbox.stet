// Builds one owner's new list from parcels that arrive in any order. It only gives the list out
// once every parcel has come, so a lost one can't go unnoticed.

import ./plan { Parcel, Plan, parcel_is_owed, was_held }
import ./problem { Mismatch, Problem }

pub type Inbox<T: Copy + Owned> {
  size: Size,
  awaited: Map<Size, Parcel>,  // By their senders.

  // This is empty until there is an item to fill it with, since a T has no default. Every copy of
  // that item is overwritten before the list is finished.
  items: List<T>,
}
  claim @items.size <= @size
  claim every _, parcel in @awaited { parcel.receiver_size() == @size }

internal fn Inbox.open(plan: Plan, owner: Size, old_items: [T]) -> Inbox<T> fails Problem {
  claim succeeds == (old_items.size == plan.from.local_size(owner))
  claim if succeeds { result.is_opened(plan, owner, old_items) }

  expected = plan.from.local_size(owner)
  if old_items.size != expected {
    fail :wrong_old_size(Mismatch { expected, found: old_items.size })
  }

  size = plan.to.local_size(owner)
  var items = List<T>()
  if old_items.first() is some(filler) {
    items.grow_to(size, filler)
    plan.keep(owner, old_items, edit items)
  }

  prove every index in 0..size {
    if plan.old_owner(owner, index) == owner { old_items.size > 0 }
  } by {
    was_held(plan, owner, index)
  }

  parcels = plan.receives(owner)
  awaited = Map.of(parcels, parcel => (parcel.sender, parcel))
  prove every sender: Size { awaited.has(sender) == plan.owes(sender, owner) } by {
    if awaited.get(sender) is some(parcel) { parcel_is_owed(plan, parcel) }
  }

  Inbox { size, awaited, items }
}

// The owners whose parcels haven't been unpacked yet, in order.
pub fn Inbox.awaited_senders(self) -> List<Size> { @awaited.keys().sorted() }

// Whether every parcel has been unpacked.
pub fn Inbox.is_complete(self) -> Bool {
  claim result == every sender: Size { not @awaits(sender) }

  prove if @awaited.entry_list().first() is some(entry) { @awaits(entry.key) }
  @awaited.is_empty()
}

// Takes in what `sender` packed for this owner. It fails if the plan has no such parcel, if that
// has been unpacked already, or if it's of the wrong size.
pub fn Inbox.unpack(edit self, sender: Size, packed: [T]) fails Problem {
  claim succeeds == ((old @awaited).get(sender) is some(parcel) and packed.size == parcel.size())
  claim if fails { identical(self, old self) } else { not @awaited.has(sender) }
  claim every other: Size {
    other == sender or identical(@awaited.get(other), (old @awaited).get(other))
  }

  // The parcel's items go to their places, and those that were at other places stay.
  claim @size == old @size
  claim if succeeds and (old @awaited).get(sender) is some(parcel) {
    (every n, target in parcel.targets() { identical(@items.get(target), packed[n]) })
      and every index, item in old @items {
        parcel.targets().has(index) or identical(@items.get(index), item)
      }
  }

  parcel = @awaited.get(sender) else fail :unexpected_parcel(sender)
  if packed.size != parcel.size() {
    fail :wrong_parcel_size(Mismatch { expected: parcel.size(), found: packed.size })
  }

  if packed.first() is some(filler) { @items.grow_to(@size, filler) }
  parcel.unpack(packed, edit @items)
  _ = @awaited.swap_remove(sender)
}

// Returns the owner's new list. It fails if a parcel is still awaited, and names its sender.
pub fn Inbox.finish(take self) -> List<T> fails Problem {
  claim succeeds == (old self).is_complete()
  claim if succeeds { identical(result, old @items) }

  if @awaited_senders().first() is some(sender) { fail :missing_parcel(sender) }
  @items
}

// The claims about inboxes are written in these terms.

pub spec fn Inbox.new_size(self) -> Int { @size }

pub spec fn Inbox.item(self, index: Int) -> T? { @items.get(index) }

pub spec fn Inbox.parcel_from(self, sender: Int) -> Parcel? { @awaited.get(sender) }

pub spec fn Inbox.awaits(self, sender: Int) -> Bool { @awaited.has(sender) }

// It's the inbox of this owner, and all that it awaits are the plan's parcels for that owner.
pub spec fn Inbox.is_for(self, plan: Plan, owner: Size) -> Bool {
  @size == plan.to.local_size(owner) and every sender, parcel in @awaited {
    parcel.sender == sender and parcel.receiver == owner and plan.has_parcel(parcel)
  }
}

// It has the items that the owner keeps, and awaits everyone who has others for it.
pub spec fn Inbox.is_opened(self, plan: Plan, owner: Size, old_items: [T]) -> Bool {
  @is_for(plan, owner)
    and (every sender: Size { @awaits(sender) == plan.owes(sender, owner) })
    and every index in 0..@size {
      if plan.old_owner(owner, index) == owner {
        @item(index) is some(item) and identical(old_items.get(plan.old_index(owner, index)), item)
      }
    }
}
