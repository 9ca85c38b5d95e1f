// Builds one owner's new list from parcels that arrive in any order. It only gives the list out
// once every parcel has come, so a lost one can't go unnoticed.

import ./copying { Moves }
import ./parcel { Parcel }
import ./plan {
  Message, Plan, admit_sender, has_message_from, parcel_is_owed, route_places, sizes_add_up,
}
import ./problem { Problem }
import ./route { Route }

// The items wait as they were packed, since a T has no default to fill a list's other places with.
pub type Inbox<T: Copy + Owned> {
  size: Size,
  backdrop: List<T>,  // The target list as it was. It may be left empty if every place is filled.
  awaited: Map<Size, Parcel>,  // By their senders.
  arrived: List<Delivery<T>>,  // The first is what the owner keeps.
}
  claim every _, parcel in @awaited { parcel.receiver_size() == @size }
  claim every delivery in @arrived { delivery.route.new_size() == @size }
  claim @backdrop.size == @size or @backdrop.size == 0
  claim if @backdrop.size != @size {
    @size
      == @arrived.sum(delivery => delivery.packed.size)
        + @awaited.values().sum(parcel => parcel.targets().size)
  }

type Delivery<T: Copy + Owned> { route: Route, packed: List<T> }
  claim @packed.size == @route.size()

// The owner's target list may be left out if the plan fills the whole target array.
internal fn Inbox.open(plan: Plan, owner: Size, old_items: [T], take target: List<T>?) -> Inbox<T>
    fails Problem {
  spec new_size = plan.to.local_size(owner)
  claim succeeds
    == (old_items.size == plan.from.local_size(owner) and match old target {
      some(items) => items.size == new_size
      none => plan.fills_target() or new_size == 0
    })

  claim if succeeds { result.is_opened(plan, owner, old_items) }
  claim if succeeds and old target is some(items) { identical(result.untouched(), items) }

  is_needed = target is not none or not plan.fills_target()
  backdrop = (take target) else []
  staying = plan.route(owner, owner)
  proof route_places(plan, owner, owner, staying)
  kept = Delivery { route: staying, packed: staying.pack(old_items) }
  if is_needed { staying.check_new(backdrop.size) }
  parcels = plan.receives(owner)
  awaited = Map.of(parcels, parcel => (parcel.sender, parcel))
  prove every sender: Size { awaited.has(sender) == plan.owes(sender, owner) } by {
    if awaited.get(sender) is some(parcel) { parcel_is_owed(plan, parcel) }
  }

  prove identical(awaited.values(), parcels)
  proof if not is_needed { sizes_add_up(plan, owner, kept.route, parcels) }
  Inbox { size: plan.to.local_size(owner), backdrop, awaited, arrived: [kept] }
}

// The owners whose parcels haven't been unpacked yet, in order.
pub fn Inbox.awaited_senders(self) -> List<Size> {
  claim every sender: Size { result.has(sender) == @awaits(sender) }
  claim result.strictly_sorted((a, b) => a < b)

  @awaited.keys().sorted()
}

// Whether every parcel has been unpacked.
pub fn Inbox.is_complete(self) -> Bool {
  claim result == every sender: Size { not @awaits(sender) }

  prove if @awaited.entry_list().first() is some(entry) { @awaits(entry.key) }
  @awaited.is_empty()
}

// Takes in what `sender` packed for this owner. It fails if the plan has no such parcel, if that
// has been unpacked already, or if it's of the wrong size. `sender` may be any number, since it
// often comes from a message.
pub fn Inbox.unpack(edit self, sender: Int, packed: [T]) fails Problem {
  claim succeeds == ((old @awaited).get(sender) is some(parcel) and packed.size == parcel.size())
  claim if fails { identical(self, old self) } else { not @awaited.has(sender) }
  claim every other: Int {
    other == sender or identical(@awaited.get(other), (old @awaited).get(other))
  }

  // The parcel's items go to their places, and those that were at other places stay.
  claim @size == old @size and identical(@backdrop, old @backdrop)
  claim if succeeds and (old @awaited).get(sender) is some(parcel) {
    (every n, target in parcel.targets() { identical(@item(target), packed[n]) })
      and every index in 0..@size {
        parcel.targets().has(index) or identical(@item(index), (old self).item(index))
      }
  }

  parcel = @awaited.get(sender) else fail :unexpected_parcel(sender)
  parcel.route.check_packed(packed.size)
  @arrived.push(Delivery { route: parcel.route, packed })
  _ = @awaited.swap_remove(sender)
}

// Does what `unpack` would for each message in turn. If that would refuse one, it fails with the
// first such refusal, and takes in none of them.
pub fn Inbox.unpack_batch(edit self, batch: [Message<T>]) fails Problem {
  claim succeeds == (old self).accepts(batch)
  claim if fails { identical(self, old self) } else { @is_after(old self, batch) }

  var seen = Set<Int>()
  for n, message in batch {
    invariant @accepts(batch[..n])
    invariant every sender: Int { seen.has(sender) == has_message_from(batch[..n], sender) }

    parcel = @awaited.get(message.sender) else fail :unexpected_parcel(message.sender)
    admit_sender(message.sender, edit seen)
    parcel.route.check_packed(message.packed.size)
  }

  for n, message in batch {
    invariant @is_after(old self, batch[..n])

    @unpack(message.sender, message.packed)
  }
}

// Returns the owner's new list. It fails if a parcel is still awaited, and names its sender.
pub fn Inbox.finish(take self) -> List<T> fails Problem {
  claim succeeds == (old self).is_complete()
  claim if succeeds {
    result.size == old @size and has_their_items(result, old @arrived)
  }

  claim if succeeds { keeps_the_rest(result, old @backdrop, old @arrived) }

  if @awaited_senders().first() is some(sender) { fail :missing_parcel(sender) }

  Inbox { size, backdrop, arrived, .. } = take self
  var items = backdrop
  if items.size != size {
    // Each item holds one place until it's overwritten, so a large one isn't copied many times.
    items.reserve_exact(size)
    for n, delivery in arrived {
      invariant items.size == arrived[..n].sum(earlier => earlier.packed.size)

      items.extend(delivery.packed)
    }
  }

  for n, delivery in arrived {
    invariant items.size == size and has_their_items(items, arrived[..n])
    invariant keeps_the_rest(items, old @backdrop, arrived[..n])

    delivery.place(edit items)
  }

  items
}

fn Delivery.place(self, edit items: [T]) fails Problem {
  claim succeeds == (items.size == @route.new_size())
  claim if succeeds {
    every index, item in items { identical(item, @item(index) else (old items)[index]) }
  }

  @route.unpack(@packed, edit items)
  proof {
    moves = Moves { sources: range_list(0, @packed.size), targets: @route.indexes(:target) }
    copying.copied_places(old items, @packed, moves, @packed.size)
  }
}

// The claims about inboxes are written in these terms.

pub spec fn Inbox.new_size(self) -> Int { @size }

// The item that has come for this place in the new list, if any has.
pub spec fn Inbox.item(self, index: Int) -> T? { item_among(@arrived, index) }

spec fn item_among<T: Copy + Owned>(deliveries: [Delivery<T>], index: Int) -> T? {
  last = try deliveries.last()
  last.item(index) else item_among(deliveries[..deliveries.size - 1], index)
}

spec fn Delivery.item(self, index: Int) -> T? {
  @packed.get(try @route.indexes(:target).find(index))
}

spec fn has_their_items<T: Copy + Owned>(items: [T], deliveries: [Delivery<T>]) -> Bool {
  every index, item in items {
    if item_among(deliveries, index) is some(due) { identical(item, due) }
  }
}

// Each place that no item has come for is as it was in the backdrop, if there is one.
spec fn keeps_the_rest<T: Copy + Owned>(
  items: [T],
  backdrop: [T],
  deliveries: [Delivery<T>],
) -> Bool {
  every index, item in backdrop {
    if item_among(deliveries, index) is none { identical(items.get(index), item) }
  }
}

// The target list that the inbox was started with.
pub spec fn Inbox.untouched(self) -> [T] { @backdrop }

pub spec fn Inbox.parcel_from(self, sender: Int) -> Parcel? { @awaited.get(sender) }

pub spec fn Inbox.awaits(self, sender: Int) -> Bool { @awaited.has(sender) }

// Each message is its sender's first, and is of the size of a parcel that's awaited from it.
pub spec fn Inbox.accepts(self, batch: [Message<T>]) -> Bool {
  every n, message in batch {
    not has_message_from(batch[..n], message.sender)
      and @parcel_from(message.sender) is some(parcel)
      and message.packed.size == parcel.size()
  }
}

// It's the earlier inbox with the batch's items, and no longer awaits the batch's senders.
pub spec fn Inbox.is_after(self, earlier: Inbox<T>, batch: [Message<T>]) -> Bool {
  @size == earlier.size
    and identical(@backdrop, earlier.backdrop)
    and (every index in 0..@size { identical(@item(index), earlier.item_after(batch, index)) })
    and every sender: Int {
      if has_message_from(batch, sender) {
        not @awaits(sender)
      } else {
        identical(@parcel_from(sender), earlier.parcel_from(sender))
      }
    }
}

pub spec fn Inbox.item_after(self, batch: [Message<T>], index: Int) -> T? {
  last = batch.last() else return @item(index)
  if @parcel_from(last.sender) is some(parcel) and parcel.targets().find(index) is some(n) {
    last.packed.get(n)
  } else {
    @item_after(batch[..batch.size - 1], index)
  }
}

// It's the inbox of this owner, and all that it awaits are the plan's parcels for that owner.
pub spec fn Inbox.is_for(self, plan: Plan, owner: Size) -> Bool {
  @size == plan.to.local_size(owner) and every sender, parcel in @awaited {
    parcel.sender == sender and parcel.receiver == owner and plan.has_parcel(parcel)
  }
}

// It has the items that the owner keeps, and awaits everyone who has others for it.
pub spec fn Inbox.is_opened(self, plan: Plan, owner: Size, old_items: [T]) -> Bool {
  @is_for(plan, owner)
    and (every sender: Size { @awaits(sender) == plan.owes(sender, owner) })
    and every index in 0..@size {
      if plan.old_owner(owner, index) == owner {
        @item(index) is some(item) and identical(old_items.get(plan.old_index(owner, index)), item)
      } else {
        @item(index) is none
      }
    }
}
