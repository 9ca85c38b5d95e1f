// The rules in NOTES.md that take several calls, stated in terms of `locate` and `position`. Each
// function makes the calls that a user would. Users can't import this file.

// Rule 8. This covers the modules that are imported here. If it's in shards.stet, a project that
// adds the package is told of unproved guards.
must terminate

part proofs/proved

import ./axis { Axis }
import ./division { Division, picked }
import ./inbox { Inbox }
import ./parcel { Parcel }
import ./plan { Message, Plan, has_message_from, same_route, was_held }
import ./problem { Problem }
import ./slice { Pick, SlicePart, StridedSlice }

// Rule 2. An owner lists each of the slice's items that it holds, once, and nothing else.
pub fn picks_of_line(along: Axis, owner: Size, slice: StridedSlice) -> List<Pick> fails Problem {
  claim succeeds == slice.fits(along.size)
  claim if succeeds { are_in_order(result) }
  claim if succeeds {
    every pick in result {
      pick.in_slice < slice.size()
        and along.position(owner, pick.local) == slice.position(pick.in_slice)
    }
  }

  claim if succeeds {
    every in_slice in 0..slice.size() {
      if along.locate(slice.position(in_slice)) is some(place) and place.owner == owner {
        any pick in result { pick.local == place.index and pick.in_slice == in_slice }
      }
    }
  }

  found = along.part_of(owner, slice)
  picks = found.list()
  prove every n, pick in picks {
    along.position(owner, pick.local) == slice.position(pick.in_slice)
  } by {
    prove found.in_slices()[n] == pick.in_slice
    axis.is_located(along, Size(slice.position(pick.in_slice)))
  }

  prove every in_slice in 0..slice.size() {
    if along.locate(slice.position(in_slice)) is some(place) and place.owner == owner {
      any pick in picks { pick.local == place.index and pick.in_slice == in_slice }
    }
  } by {
    axis.is_located(along, Size(slice.position(in_slice)))
    if found.in_slices().find(in_slice) is some(n) { prove picks[n].in_slice == in_slice }
  }

  picks
}

// The same in two dimensions, where `picked` gives the row and column of one of the slice's items.
pub fn picks_of_grid(
  whole: Division,
  owner: Size,
  rows: StridedSlice,
  columns: StridedSlice,
) -> List<Pick> fails Problem {
  spec slice_size = rows.size() * columns.size()
  claim succeeds == (rows.fits(whole.rows.size) and columns.fits(whole.columns.size))
  claim if succeeds { are_in_order(result) }
  claim if succeeds {
    every pick in result {
      pick.in_slice < slice_size
        and whole.position(owner, pick.local) is some(cell)
        and picked(rows, columns, pick.in_slice) == (cell.row, cell.column)
    }
  }

  claim if succeeds {
    every in_slice in 0..slice_size {
      (row, column) = picked(rows, columns, in_slice)
      if whole.owner_of(row, column) == owner {
        any pick in result {
          pick.local == whole.index_of(row, column) and pick.in_slice == in_slice
        }
      }
    }
  }

  found = whole.part_of(owner, rows, columns)
  picks = found.list()
  prove every n, pick in picks {
    whole.position(owner, pick.local) is some(cell)
      and picked(rows, columns, pick.in_slice) == (cell.row, cell.column)
  } by {
    prove found.in_slices()[n] == pick.in_slice
    (row, column) = picked(rows, columns, pick.in_slice)
    division.leads_back(whole, row, column)
  }

  picks
}

// A slice is never taken as empty if it would have positions in a language where negative ones
// count from the end. `part_of` and `Plan.of_slices` both accept only slices that fit.
pub proof fn empty_either_way(slice: StridedSlice, axis_size: Size) {
  spec start = if slice.start < 0 { slice.start + axis_size } else { slice.start }
  spec stop = if slice.stop < 0 { slice.stop + axis_size } else { slice.stop }

  claim if slice.fits(axis_size) and slice.size() == 0 {
    if slice.step > 0 { stop <= start } else { stop >= start }
  }
}

// Rules 3 and 6. Whatever order the senders come in, an inbox ends up with every item at the
// place that the plan gives it. If it's started over a target list, the other places are as they
// were. `before` has each owner's old list.
pub fn with_inbox(
  change: Plan,
  owner: Size,
  before: [List<Int>],
  order: [Size],
  target: List<Int>?,
) -> List<Int> fails Problem {
  spec has_room = match target {
    some(list) => list.size == change.to.local_size(owner)
    none => change.fills_target()
  }

  require owner < before.size, every sender in order { sender < before.size }
  claim if succeeds { is_new_list(change, owner, before, result) }
  claim if succeeds and target is some(list) { leaves_the_rest(change, owner, list, result) }
  claim if has_room and are_old_lists(change, before) and has_each_once(order, before.size) {
    succeeds
  }

  var arriving = match target {
    some(list) => change.inbox_over(owner, before[owner], list)
    none => change.inbox(owner, before[owner])
  }

  spec untouched = arriving.untouched()
  for turn, sender in order {
    invariant arriving.is_for(change, owner) and arriving.untouched() == untouched
    invariant every other: Size {
      arriving.awaits(other) == (change.owes(other, owner) and not order[..turn].has(other))
    }

    invariant every index in 0..arriving.new_size() {
      if change.old_owner(owner, index) < 0 { arriving.item(index) is none }
    }

    invariant every index in 0..arriving.new_size() {
      if change.old_owner(owner, index) >= 0
          and not arriving.awaits(change.old_owner(owner, index)) {
        is_old_item(change, owner, before, index, arriving.item(index))
      }
    }

    prove order[..turn + 1] == order[..turn] + [sender]
    parcels = change.sends(sender)
    parcel = parcels.first_where(parcel => parcel.receiver == owner) else continue
    packed = parcel.pack(before[sender])
    proof {
      plan.parcel_is_owed(change, parcel)
      plan.parcel_places(change, parcel)
      if arriving.parcel_from(sender) is some(awaited) { same_route(change, parcel, awaited) }
    }

    arriving.unpack(sender, packed)
    prove every index in 0..arriving.new_size() {
      if change.old_owner(owner, index) == sender {
        is_old_item(change, owner, before, index, arriving.item(index))
      }
    } by {
      if parcel.targets().find(index) is some(n) { prove arriving.item(index) == packed[n] }
    }
  }

  prove if are_old_lists(change, before) and has_each_once(order, before.size) {
    every other: Size { not arriving.awaits(other) }
  } by {
    owed_are_owners(change, owner)
  }

  prove if are_old_lists(change, before) and has_each_once(order, before.size) {
    arriving.is_complete()
  }

  spec full = arriving
  items = arriving.finish()
  prove every index in 0..change.to.local_size(owner) {
    if change.old_owner(owner, index) >= 0 {
      is_old_item(change, owner, before, index, items.get(index))
    }
  } by {
    was_held(change, owner, index)
    prove not full.awaits(change.old_owner(owner, index))
    prove full.item(index) == items.get(index)
  }

  prove every index, item in untouched {
    if change.old_owner(owner, index) < 0 { items.get(index) == item }
  } by {
    prove full.item(index) is none
  }

  proof {
    all_items_arrived(change, owner, before, items)
    if target is some(list) { rest_is_left(change, owner, list, items) }
  }

  items
}

// The same for a list of the caller's own, whatever it held. A parcel may even be unpacked twice.
pub fn with_own_list(
  change: Plan,
  owner: Size,
  before: [List<Int>],
  order: [Size],
  edit items: [Int],
) fails Problem {
  require owner < before.size, every sender in order { sender < before.size }
  require items.size == change.to.local_size(owner)
  claim if succeeds and every sender in 0..change.from.owners() { order.has(sender) } {
    is_new_list(change, owner, before, items)
  }

  claim if succeeds { leaves_the_rest(change, owner, old items, items) }
  claim if are_old_lists(change, before) { succeeds }

  spec target = items
  for turn, sender in order {
    invariant has_old_items(change, owner, target, items)
    invariant every index in 0..items.size {
      if has_sender(order[..turn], change.old_owner(owner, index)) {
        is_old_item(change, owner, before, index, items[index])
      }
    }

    prove order[..turn + 1] == order[..turn] + [sender]
    if sender == owner {
      change.keep(owner, before[owner], edit items)
    } else if change.parcel(sender, owner) is some(parcel) {
      proof plan.parcel_places(change, parcel)
      parcel.unpack(parcel.pack(before[sender]), edit items)
    }
  }

  proof rest_is_left(change, owner, target, items)
  proof if every sender in 0..change.from.owners() { order.has(sender) } {
    owed_are_owners(change, owner)
    all_items_arrived(change, owner, before, items)
  }
}

// Rule 3 within one array. The owner's one list starts as it is in `before`, which is what the
// senders packed from. It moves what stays, and then unpacks in any order.
pub fn in_one_list(change: Plan, owner: Size, before: [List<Int>], order: [Size]) -> List<Int>
    fails Problem {
  require owner < before.size, every sender in order { sender < before.size }
  claim if succeeds and every sender in 0..change.from.owners() { order.has(sender) } {
    is_new_list(change, owner, before, result)
  }

  claim if succeeds { leaves_the_rest(change, owner, before[owner], result) }
  claim if are_old_lists(change, before) and identical(change.from, change.to) { succeeds }

  var items = copy before[owner]
  change.keep_in_place(owner, edit items)
  for turn, sender in order {
    invariant items.size == change.to.local_size(owner)
    invariant has_old_items(change, owner, before[owner], items)
    invariant every index in 0..items.size {
      if change.old_owner(owner, index) == owner
          or has_sender(order[..turn], change.old_owner(owner, index)) {
        is_old_item(change, owner, before, index, items[index])
      }
    }

    prove order[..turn + 1] == order[..turn] + [sender]
    if change.parcel(sender, owner) is some(parcel) {
      proof plan.parcel_places(change, parcel)
      parcel.unpack(parcel.pack(before[sender]), edit items)
    }
  }

  proof rest_is_left(change, owner, before[owner], items)
  proof if every sender in 0..change.from.owners() { order.has(sender) } {
    owed_are_owners(change, owner)
    all_items_arrived(change, owner, before, items)
  }

  items
}

// Rule 4. If the item that goes to this row and column stays with its owner, it's in none of that
// owner's parcels.
pub fn parcels_of(change: Plan, owner: Size, row: Int, column: Int) -> List<Parcel> {
  spec from_row = change.old_row(row)
  spec from_column = change.old_column(column)
  claim if change.from.locate(from_row, from_column) is some(was)
      and was.owner == owner
      and change.to.locate(row, column) is some(now)
      and now.owner == owner {
    every parcel in result { not parcel.sources().has(was.index) }
  }

  parcels = change.sends(owner)
  proof if change.from.locate(from_row, from_column) is some(was)
      and was.owner == owner
      and change.to.locate(row, column) is some(now)
      and now.owner == owner {
    prove every parcel in parcels { not parcel.sources().has(was.index) } by {
      if parcel.sources().find(was.index) is some(n) {
        sent_to_new_owner(change, parcel, n, row, column)
      }
    }
  }

  parcels
}

// Rule 8 for the two `each` functions. That and their own claims are only checked where they're
// given a closure.
pub fn visit_all(parcel: Parcel, found: SlicePart) {
  claim never panics

  parcel.each((_, _) => {})
  found.each(_ => {})
}

// Rule 8. A message can name any sender. One that isn't awaited is refused by that very number,
// and no parcel is taken for another owner's.
pub fn unpack_message(edit arriving: Inbox<Int>, sender: Int, packed: [Int]) fails Problem {
  claim never panics
  claim if not (old arriving).awaits(sender) {
    fails :unexpected_parcel(named) and named == sender and identical(arriving, old arriving)
  }

  claim every other: Int {
    other == sender or arriving.awaits(other) == (old arriving).awaits(other)
  }

  arriving.unpack(sender, packed)
}

// The same for a worker that looks the parcel up. It only finds one between those very owners.
pub fn parcel_for_message(change: Plan, sender: Int, receiver: Int) -> Parcel? {
  // The only recursion is `steps_to_land`, which counts down from 114.
  claim never panics except ["deep recursion"]
  claim if result is some(parcel) { parcel.sender == sender and parcel.receiver == receiver }
  claim if not (0 <= sender < change.from.owners() and 0 <= receiver < change.to.owners()) {
    result is none
  }

  change.parcel(sender, receiver)
}

// Rules 6 and 7. An inbox accepts a batch just when it would accept each message in turn, and then
// has the same items and awaits the same parcels. Otherwise it's as it was.
pub fn batch_into_inbox(start: Inbox<Int>, batch: [Message<Int>]) -> ProofOnly<Bool> {
  claim never panics
  claim result

  var at_once = copy start, singly = copy start, is_refused = false
  at_once.unpack_batch(batch) catch _ { is_refused = true }
  for n, message in batch {
    invariant start.accepts(batch[..n]) and singly.is_after(start, batch[..n])

    singly.unpack(message.sender, message.packed) catch _ {
      return proof_only(is_refused and identical(at_once, start))
    }
  }

  proof_only(not is_refused and are_alike(at_once, singly))
}

// The same for a list of the caller's own, if the batch is accepted.
pub fn batch_into_list(change: Plan, owner: Size, batch: [Message<Int>], start: [Int]) -> Bool
    fails Problem {
  claim never panics except ["deep recursion"]
  claim succeeds and result

  var at_once = copy start, singly = copy start
  change.unpack_batch(owner, batch, edit at_once) catch _ { return at_once == start }
  for n, message in batch {
    invariant every index, item in singly {
      item
        == if has_message_from(batch[..n], change.old_owner(owner, index)) {
          at_once[index]
        } else {
          start[index]
        }
    }

    parcel = change.parcel(message.sender, owner) else return false
    proof {
      plan.parcel_places(change, parcel)
      plan.parcel_facts(change, parcel)
    }

    parcel.unpack(message.packed, edit singly)
  }

  at_once == singly
}

// These are all that an inbox's calls depend on.
spec fn are_alike(one: Inbox<Int>, other: Inbox<Int>) -> Bool {
  one.new_size() == other.new_size()
    and one.untouched() == other.untouched()
    and (every index in 0..one.new_size() { one.item(index) == other.item(index) })
    and every sender: Int {
      identical(one.parcel_from(sender), other.parcel_from(sender))
    }
}

// None is there twice, since their places in the owner's list rise.
spec fn are_in_order(picks: [Pick]) -> Bool {
  every j, pick in picks {
    every i in 0..j { picks[i].local < pick.local }
  }
}

// Every owner of either division has a list of the right size.
spec fn are_old_lists(change: Plan, before: [List<Int>]) -> Bool {
  before.size == change.owners()
    and every owner, items in before { items.size == change.from.local_size(Size(owner)) }
}

spec fn has_each_once(order: [Size], owners: Int) -> Bool {
  (every owner in 0..owners { order.has(owner) })
    and every j, owner in order { not order[..j].has(owner) }
}

// Each of the owner's positions in the target slice has the item that its partner had before. The
// claims of `Plan.new` and `Plan.of_slices` say which positions are partners.
spec fn is_new_list(change: Plan, owner: Size, before: [List<Int>], items: [Int]) -> Bool {
  items.size == change.to.local_size(owner) and every row in 0..change.to.rows.size {
    every column in 0..change.to.columns.size {
      (from_row, from_column) = (change.old_row(row), change.old_column(column))
      if change.to.owner_of(row, column) == owner and from_row >= 0 and from_column >= 0 {
        before.get(change.from.owner_of(from_row, from_column)) is some(old_items)
          and old_items.get(change.from.index_of(from_row, from_column)) is some(item)
          and items.get(change.to.index_of(row, column)) == item
      }
    }
  }
}

// Each of its other positions has the item that it had in `target`.
spec fn leaves_the_rest(change: Plan, owner: Size, target: [Int], items: [Int]) -> Bool {
  every row in 0..change.to.rows.size {
    every column in 0..change.to.columns.size {
      if change.to.owner_of(row, column) == owner
          and (change.old_row(row) < 0 or change.old_column(column) < 0) {
        target.get(change.to.index_of(row, column)) is some(item)
          and items.get(change.to.index_of(row, column)) == item
      }
    }
  }
}
