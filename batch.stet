// A batch is a list of messages for one owner. A refused call changes nothing, so all of a batch is
// checked before any of it is unpacked.

part of plan

// What a sender packed, and its number, which may be any number at all.
pub data Message<T: Copy + Owned> { sender: Int, packed: List<T> }

// Adds a message's sender to those `seen` in its batch, and refuses one that's there already.
internal fn admit_sender(sender: Int, edit seen: Set<Int>) fails Problem {
  claim fails == (old seen).has(sender)
  claim every other: Int {
    seen.has(other) == (other == sender or (old seen).has(other))
  }

  if not seen.add(sender) { fail :unexpected_parcel(sender) }
}

// A message's index in its batch, and why it's refused.
data BadMessage { index: Size, problem: Problem }

// Copies each message to its parcel's places in the owner's new list. It fails if that list is of
// the wrong size, or else as a new inbox would for this batch, and then it writes nothing.
pub fn Plan.unpack_batch<T: Copy + Owned>(
  self,
  owner: Size,
  batch: [Message<T>],
  edit new_items: [T],
) fails Problem {
  claim succeeds
    == (new_items.size == @to.local_size(owner) and every n, message in batch {
      not has_message_from(batch[..n], message.sender) and @is_due(owner, message)
    })

  claim if fails { identical(new_items, old new_items) }
  claim if succeeds {
    every message in batch { @is_unpacked(owner, message, new_items) }
  }

  claim every index, item in new_items {
    has_message_from(batch, @old_owner(owner, index)) or identical(item, (old new_items)[index])
  }

  expected = @to.local_size(owner)
  if new_items.size != expected {
    fail :wrong_new_size(Mismatch { expected, found: new_items.size })
  }

  repeat = first_repeat(batch)

  // If there are too many links to keep, they're along the longer axis.
  shape = @to.local_shape(owner)
  is_wide = shape.columns > shape.rows
  var order = @grouped(batch, by_columns: is_wide), parcels = @lookup(owner, batch.size)
  if parcels.first_bad(batch, order, repeat) is some(bad) { fail bad.problem }

  // Row by row is the list's own order, which is the quickest to write.
  if is_wide and parcels.columns.has_kept_all() { order = @grouped(batch, by_columns: false) }
  parcels.unpack_all(batch, order, edit new_items)
}

// The first message that's its sender's second.
fn first_repeat<T: Copy + Owned>(batch: [Message<T>]) -> BadMessage? {
  claim if result is some(repeat) { repeat.index < batch.size }
  claim if result is some(repeat) {
    has_message_from(batch[..repeat.index], batch[repeat.index].sender)
  }

  claim every n, message in batch[..result?.index else batch.size] {
    not has_message_from(batch[..n], message.sender)
  }

  var seen = Set<Int>()
  for n, message in batch {
    invariant every sender: Int { seen.has(sender) == has_message_from(batch[..n], sender) }

    admit_sender(message.sender, edit seen) catch problem {
      return BadMessage { index: n, problem }
    }
  }

  none
}

// The indexes of a batch's messages, with those together whose senders have the same columns, or
// else the same rows. A link that isn't kept is then worked out only once for all of them.
fn Plan.grouped<T: Copy + Owned>(self, batch: [Message<T>], by_columns: Bool) -> List<Size> {
  claim every n in result { n < batch.size }
  claim every n in 0..batch.size { result.has(n) }

  width = @from.columns.owners
  var order = List.filled_by(batch.size, n => Size(n))
  order.sort_by_int(n => if by_columns { batch[n].sender % width } else { batch[n].sender })
  order
}

// Looks up one owner's parcels by their senders.
type ParcelLookup { plan: read Plan, owner: Size, rows: LinkCache, columns: LinkCache }
  claim @rows.inward.is_for(
    @plan.rows,
    @plan.from.rows,
    @plan.to.rows,
    @owner / @plan.to.columns.owners,
    :target,
  )
  claim @columns.inward.is_for(
    @plan.columns,
    @plan.from.columns,
    @plan.to.columns,
    @owner % @plan.to.columns.owners,
    :target,
  )

fn Plan.lookup(self, owner: Size, messages: Size) -> ParcelLookup {
  claim identical(result.plan, self) and result.owner == owner
  claim result.is_sound()

  // A survey is of all the owner's partners, so it's given up if there are far fewer messages.
  limits = Limits { partners: 2 * messages, bytes: link_room }
  (row_owner, column_owner) = @to.axis_owners(owner)
  rows = LinkFinder(@rows, @from.rows, @to.rows, row_owner, :target, limits)
  columns = LinkFinder(@columns, @from.columns, @to.columns, column_owner, :target, limits)
  ParcelLookup { plan: self, owner, rows: LinkCache(rows), columns: LinkCache(columns) }
}

fn ParcelLookup.parcel(edit self, sender: Int) -> Parcel fails Problem {
  claim identical(@plan, old @plan) and @owner == old @owner
  claim if (old self).is_sound() { @is_sound() and succeeds == @plan.owes(sender, @owner) }
  claim if (old self).is_sound() and succeeds { @plan.is_parcel(sender, @owner, result) }

  if not (0 <= sender < @plan.from.owners() and @owner < @plan.to.owners()) {
    fail :unexpected_parcel(sender)
  }

  (row_owner, column_owner) = @plan.from.axis_owners(sender)
  (rows, columns) = (@rows.link(row_owner), @columns.link(column_owner))
  route = Route { rows, columns }
  proof if (old self).is_sound() { links_make_route(@plan, sender, @owner, route) }
  Parcel.if_needed(sender, @owner, route) else fail :unexpected_parcel(sender)
}

// Refuses a message whose sender has no parcel for this owner, or has one of another size.
fn ParcelLookup.check_due<T: Copy + Owned>(edit self, message: Message<T>) fails Problem {
  claim identical(@plan, old @plan) and @owner == old @owner
  claim if (old self).is_sound() { @is_sound() and succeeds == @plan.is_due(@owner, message) }

  parcel = @parcel(message.sender)
  proof if (old self).is_sound() { parcel_facts(@plan, parcel) }
  parcel.route.check_packed(message.packed.size)
}

// The earliest in the batch of `repeat` and the messages that aren't due. It goes through them in
// `order`, so it can't stop at the first bad one that it meets.
fn ParcelLookup.first_bad<T: Copy + Owned>(
  edit self,
  batch: [Message<T>],
  order: [Size],
  repeat: BadMessage?,
) -> BadMessage? {
  proved require every n in order { n < batch.size }
  claim identical(@plan, old @plan) and @owner == old @owner
  claim if (old self).is_sound() {
    @is_sound() and @plan.is_first_bad(@owner, batch, order, repeat, result)
  }

  var earliest = repeat
  for done, n in order {
    // `earliest` is the answer for the messages that have been checked so far.
    invariant if (old self).is_sound() {
      @is_sound() and @plan.is_first_bad(@owner, batch, order[..done], repeat, earliest)
    }

    if earliest is some(bad) and bad.index <= n { continue }
    prefetch(batch, order[done..])
    @check_due(batch[n]) catch problem { earliest = BadMessage { index: n, problem } }
  }

  earliest
}

// Writes the messages in `order`. It doesn't fail if they and the list have been checked.
fn ParcelLookup.unpack_all<T: Copy + Owned>(
  edit self,
  batch: [Message<T>],
  order: [Size],
  edit new_items: [T],
) fails Problem {
  spec change = old @plan
  spec owner = old @owner
  spec is_checked = (old self).is_sound()
    and new_items.size == change.to.local_size(owner)
    and every n, message in batch {
      not has_message_from(batch[..n], message.sender) and change.is_due(owner, message)
    }

  proved require every n in order { n < batch.size }
  claim if is_checked {
    succeeds and every n in order { change.is_unpacked(owner, batch[n], new_items) }
  }

  claim if is_checked {
    every index, item in new_items {
      has_message_from(batch, change.old_owner(owner, index))
        or identical(item, (old new_items)[index])
    }
  }

  for done, n in order {
    invariant identical(@plan, change) and @owner == owner and (@is_sound() or not is_checked)

    // No two senders share a place, so a message never overwrites an earlier one.
    invariant if is_checked {
      every i in order[..done] { change.is_unpacked(owner, batch[i], new_items) }
    }

    prefetch(batch, order[done..])
    parcel = @parcel(batch[n].sender)
    proof if is_checked { parcel_facts(change, parcel) }
    parcel.unpack(batch[n].packed, edit new_items)
  }
}

// How many messages ahead a message starts loading, which is enough to hide the wait for memory.
// Its items start halfway there, since their address is in the message, which has to have come
// first.
const message_lookahead = 8
const items_lookahead = message_lookahead / 2

// Starts loading the messages that are soon to be read. If small ones are read out of order,
// waiting for memory would otherwise take most of the time.
inline fn prefetch<T: Copy + Owned>(batch: [Message<T>], coming: [Size]) {
  if coming.get(message_lookahead) is some(n) { batch.prefetch(n) }
  if coming.get(items_lookahead) is some(n) and batch.get(n) is some(message) {
    message.packed.prefetch(0)
  }
}

// The claims about batches are written in these terms.

pub spec fn has_message_from<T: Copy + Owned>(batch: [Message<T>], sender: Int) -> Bool {
  any message in batch { message.sender == sender }
}

// The message's sender has items for this owner, and the message has that many.
pub spec fn Plan.is_due<T: Copy + Owned>(self, owner: Size, message: Message<T>) -> Bool {
  @owes(message.sender, owner) and message.packed.size == @count_from(message.sender, owner)
}

// Of the messages in `order`, all those before `found` are due. It's `repeat`, or else an earlier
// message that isn't due.
spec fn Plan.is_first_bad<T: Copy + Owned>(
  self,
  owner: Size,
  batch: [Message<T>],
  order: [Size],
  repeat: BadMessage?,
  found: BadMessage?,
) -> Bool {
  (every n in order {
    if n < (found?.index else batch.size) and batch.get(n) is some(message) {
      @is_due(owner, message)
    }
  })
    and (found == repeat
      or (found is some(bad)
        and bad.index < (repeat?.index else batch.size)
        and batch.get(bad.index) is some(message)
        and not @is_due(owner, message)))
}

// The message's items are at its parcel's places in the owner's list.
pub spec fn Plan.is_unpacked<T: Copy + Owned>(
  self,
  owner: Size,
  message: Message<T>,
  items: [T],
) -> Bool {
  every parcel: Parcel {
    if @is_parcel(message.sender, owner, parcel) {
      every n, target in parcel.targets() { identical(items.get(target), message.packed.get(n)) }
    }
  }
}

spec fn ParcelLookup.is_sound(self) -> Bool { @rows.is_sound() and @columns.is_sound() }
