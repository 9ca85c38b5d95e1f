// A batch is a list of messages for one owner. A refused call changes nothing, so all of a batch is
// checked before any of it is unpacked.

part of plan

// What a sender packed, and its number, which may be any number at all.
pub data Message<T: Copy + Owned> { sender: Int, packed: List<T> }

// Checks a message against its sender's parcel, and adds that sender to those `seen` in the batch.
internal fn Message.check(self, parcel: Parcel, edit seen: Set<Int>) fails Problem {
  spec is_repeat = (old seen).has(@sender)
  claim succeeds == (not is_repeat and @packed.size == parcel.size())
  claim every sender: Int {
    seen.has(sender) == (sender == @sender or (old seen).has(sender))
  }

  if not seen.add(@sender) { fail :unexpected_parcel(@sender) }
  parcel.route.check_packed(@packed.size)
}

// Copies each message to its parcel's places in the owner's new list. It fails if that list is of
// the wrong size, or else as a new inbox would for this batch, and then it writes nothing.
pub fn Plan.unpack_batch<T: Copy + Owned>(
  self,
  owner: Size,
  batch: [Message<T>],
  edit new_items: [T],
) fails Problem {
  claim succeeds
    == (new_items.size == @to.local_size(owner) and every n, message in batch {
      not has_message_from(batch[..n], message.sender) and @is_due(owner, message)
    })

  claim if fails { identical(new_items, old new_items) }
  claim if succeeds {
    every message in batch { @is_unpacked(owner, message, new_items) }
  }

  claim every index, item in new_items {
    has_message_from(batch, @old_owner(owner, index)) or identical(item, (old new_items)[index])
  }

  expected = @to.local_size(owner)
  if new_items.size != expected {
    fail :wrong_new_size(Mismatch { expected, found: new_items.size })
  }

  // If there are too many links to keep, they're along the longer axis.
  shape = @to.local_shape(owner)
  is_wide = shape.columns > shape.rows
  var first_bad = first_repeat(batch), order = @grouped(batch, by_columns: is_wide)
  var parcels = @lookup(owner, batch.size)
  var refusal = batch.get(first_bad).map(repeat => Problem.unexpected_parcel(repeat.sender))
  for done, n in order {
    invariant first_bad <= batch.size and (refusal is none) == (first_bad == batch.size)
    invariant every i, earlier in batch[..first_bad] {
      not has_message_from(batch[..i], earlier.sender)
    }

    // The messages are checked out of order, so this keeps the earliest bad one that it has seen.
    invariant every i in order[..done] { i >= first_bad or @is_due(owner, batch[i]) }
    invariant if batch.get(first_bad) is some(bad) {
      has_message_from(batch[..first_bad], bad.sender) or not @is_due(owner, bad)
    }

    if n >= first_bad { continue }
    prefetch(batch, order[done..])
    parcels.check(batch[n]) catch problem { (first_bad, refusal) = (n, problem) }
  }

  if refusal is some(problem) { fail problem }

  // Row by row is the list's own order, which is the quickest to write.
  if is_wide and parcels.columns.has_kept_all() { order = @grouped(batch, by_columns: false) }
  for done, n in order {
    invariant identical(parcels.plan, self) and parcels.owner == owner and parcels.is_sound()

    // No two senders share a place, so a message never overwrites an earlier one.
    invariant every i in order[..done] { @is_unpacked(owner, batch[i], new_items) }

    prefetch(batch, order[done..])
    parcel = parcels.parcel(batch[n].sender)
    proof parcel_facts(self, parcel)
    parcel.unpack(batch[n].packed, edit new_items)
  }
}

// The indexes of a batch's messages, with those together whose senders have the same columns, or
// else the same rows. A link that isn't kept is then worked out only once for all of them.
fn Plan.grouped<T: Copy + Owned>(self, batch: [Message<T>], by_columns: Bool) -> List<Size> {
  claim every n in result { n < batch.size }
  claim every n in 0..batch.size { result.has(n) }

  width = @from.columns.owners
  var order = List.filled_by(batch.size, n => Size(n))
  order.sort_by_int(n => if by_columns { batch[n].sender % width } else { batch[n].sender })
  order
}

// The index of the first message that's its sender's second, or the batch's size if there's none.
fn first_repeat<T: Copy + Owned>(batch: [Message<T>]) -> Size {
  claim result <= batch.size
  claim every n, message in batch[..result] { not has_message_from(batch[..n], message.sender) }
  claim if batch.get(result) is some(repeat) { has_message_from(batch[..result], repeat.sender) }

  var seen = Set<Int>()
  for n, message in batch {
    invariant every sender: Int { seen.has(sender) == has_message_from(batch[..n], sender) }

    if not seen.add(message.sender) { return n }
  }

  batch.size
}

// Looks up one owner's parcels by their senders.
type ParcelLookup { plan: read Plan, owner: Size, rows: LinkCache, columns: LinkCache }
  claim @rows.inward.is_for(
    @plan.rows,
    @plan.from.rows,
    @plan.to.rows,
    @owner / @plan.to.columns.owners,
    :target,
  )
  claim @columns.inward.is_for(
    @plan.columns,
    @plan.from.columns,
    @plan.to.columns,
    @owner % @plan.to.columns.owners,
    :target,
  )

fn Plan.lookup(self, owner: Size, messages: Size) -> ParcelLookup {
  claim identical(result.plan, self) and result.owner == owner
  claim result.is_sound()

  // A survey is of all the owner's partners, so it's given up if there are far fewer messages.
  limits = Limits { partners: 2 * messages, bytes: link_room }
  (row_owner, column_owner) = @to.axis_owners(owner)
  rows = LinkFinder(@rows, @from.rows, @to.rows, row_owner, :target, limits)
  columns = LinkFinder(@columns, @from.columns, @to.columns, column_owner, :target, limits)
  ParcelLookup { plan: self, owner, rows: LinkCache(rows), columns: LinkCache(columns) }
}

fn ParcelLookup.parcel(edit self, sender: Int) -> Parcel fails Problem {
  claim identical(@plan, old @plan) and @owner == old @owner
  claim if (old self).is_sound() { @is_sound() and succeeds == @plan.owes(sender, @owner) }
  claim if (old self).is_sound() and succeeds { @plan.is_parcel(sender, @owner, result) }

  if not (0 <= sender < @plan.from.owners() and @owner < @plan.to.owners()) {
    fail :unexpected_parcel(sender)
  }

  (row_owner, column_owner) = @plan.from.axis_owners(sender)
  (rows, columns) = (@rows.link(row_owner), @columns.link(column_owner))
  route = Route { rows, columns }
  proof if (old self).is_sound() { links_make_route(@plan, sender, @owner, route) }
  Parcel.if_needed(sender, @owner, route) else fail :unexpected_parcel(sender)
}

fn ParcelLookup.check<T: Copy + Owned>(edit self, message: Message<T>) fails Problem {
  claim identical(@plan, old @plan) and @owner == old @owner
  claim if (old self).is_sound() { @is_sound() and succeeds == @plan.is_due(@owner, message) }

  parcel = @parcel(message.sender)
  proof if (old self).is_sound() { parcel_facts(@plan, parcel) }
  parcel.route.check_packed(message.packed.size)
}

// Starts loading the messages that are soon to be read. If small ones are read out of order,
// waiting for memory would otherwise take most of the time.
inline fn prefetch<T: Copy + Owned>(batch: [Message<T>], coming: [Size]) {
  if coming.get(8) is some(n) { batch.prefetch(n) }
  if coming.get(4) is some(n) and batch.get(n) is some(message) { message.packed.prefetch(0) }
}

// The claims about batches are written in these terms.

pub spec fn has_message_from<T: Copy + Owned>(batch: [Message<T>], sender: Int) -> Bool {
  any message in batch { message.sender == sender }
}

// The message's sender has items for this owner, and the message has that many.
pub spec fn Plan.is_due<T: Copy + Owned>(self, owner: Size, message: Message<T>) -> Bool {
  @owes(message.sender, owner) and message.packed.size == @count_from(message.sender, owner)
}

// The message's items are at its parcel's places in the owner's list.
pub spec fn Plan.is_unpacked<T: Copy + Owned>(
  self,
  owner: Size,
  message: Message<T>,
  items: [T],
) -> Bool {
  every parcel: Parcel {
    if @is_parcel(message.sender, owner, parcel) {
      every n, target in parcel.targets() { identical(items.get(target), message.packed.get(n)) }
    }
  }
}

spec fn ParcelLookup.is_sound(self) -> Bool { @rows.is_sound() and @columns.is_sound() }
