// What has to be sent to copy a slice of one divided array into a slice of another. A change of
// division is the copy of a whole array, so the source's lists are called the old ones, and the
// target's the new ones. A plan holds just the divisions and the slices, and works out an owner's
// parcels when it's asked. So each worker can make the plan for itself, and pays only for its own
// part of it.

part batch, crossing, proofs/plan

import ./axis { Axis, Count, is_placed }
import ./copying { Moves }
import ./division { Division, Shape, is_located }
import ./finder {
  LinkFinder, all_links, are_links, are_within, has_link, receivers_rise, senders_rise,
}
import ./inbox { Inbox }
import ./indexes { all_below, are_distinct, crossed, crossed_from, crossed_has, is_rising }
import ./link_cache { LinkCache, link_room }
import ./pairing { Pairing, has_rank, rank_is_paired, source_is_inside }
import ./parcel { Parcel, has_pair, is_by_receiver, is_by_sender }
import ./problem { Mismatch, Problem }
import ./route { Link, Route }
import ./section { Section }
import ./slice { StridedSlice }
import ./survey { Limits }

pub type Plan {
  pub readonly from: Division,
  pub readonly to: Division,
  rows: Pairing,
  columns: Pairing,
}
  claim @rows.fits(@from.rows.size, @to.rows.size)
  claim @columns.fits(@from.columns.size, @to.columns.size)

// The two divisions need the same shape, but may have different numbers of owners. An owner is the
// same in both if it has the same number. A refusal names the old shape, and then the new one.
pub fn Plan.new(take from: Division, take to: Division) -> Plan fails Problem {
  claim succeeds == (from.rows.size == to.rows.size and from.columns.size == to.columns.size)
  claim if succeeds { identical(result.from, from) and identical(result.to, to) }
  claim if succeeds {
    result.fills_target()
      and result.is_forward()
      and (every row in 0..to.rows.size { result.old_row(row) == row })
      and every column in 0..to.columns.size { result.old_column(column) == column }
  }

  claim if fails {
    fails :shapes_differ(first, second)
      and first == Shape { rows: from.rows.size, columns: from.columns.size }
      and second == Shape { rows: to.rows.size, columns: to.columns.size }
  }

  if from.shape() != to.shape() { fail :shapes_differ(from.shape(), to.shape()) }
  (rows, columns) = (Pairing.whole(to.rows.size), Pairing.whole(to.columns.size))
  Plan { from, to, rows, columns }
}

// Copies row i and column j of the source's slices to row i and column j of the target's, each
// counted in its slice's own direction. It fails for the first slice that's outside its array or
// has no step, and then if the shapes of the slices differ, naming the source's first.
pub fn Plan.of_slices(take source: Section, take target: Section) -> Plan fails Problem {
  claim succeeds
    == (source.fits()
      and target.fits()
      and source.rows.size() == target.rows.size()
      and source.columns.size() == target.columns.size())
  claim if succeeds { result.copies(source, target) }
  claim if fails and source.fits() and target.fits() {
    fails :shapes_differ(first, second) and source.has_shape(first) and target.has_shape(second)
  }

  from_rows = source.rows.progression(source.division.rows.size)
  from_columns = source.columns.progression(source.division.columns.size)
  to_rows = target.rows.progression(target.division.rows.size)
  to_columns = target.columns.progression(target.division.columns.size)
  from_shape = Shape { rows: from_rows.size, columns: from_columns.size }
  to_shape = Shape { rows: to_rows.size, columns: to_columns.size }
  if from_shape != to_shape { fail :shapes_differ(from_shape, to_shape) }
  (rows, columns) = (Pairing(from_rows, to_rows), Pairing(from_columns, to_columns))
  Plan { from: source.division, to: target.division, rows, columns }
}

// How many owners either division has.
pub fn Plan.owners(self) -> Count {
  claim result == @from.owners() or result == @to.owners()
  claim result >= @from.owners() and result >= @to.owners()

  max(@from.owners(), @to.owners())
}

// The parcels that an owner has to send, in the order of their receivers.
pub fn Plan.sends(self, owner: Size) -> List<Parcel> {
  claim every parcel in result { parcel.sender == owner }
  claim is_by_receiver(result, @to.owners())
  claim every parcel in result { @has_parcel(parcel) }
  claim every receiver: Size {
    if @owes(owner, receiver) { has_pair(result, owner, receiver) }
  }

  if not @from.holds_any(owner, @rows.source, @columns.source) {
    prove every receiver: Size { not @owes(owner, receiver) } by {
      owed_by_axes(self, owner, receiver)
    }

    return []
  }

  (row_owner, column_owner) = @from.axis_owners(owner)
  rows = all_links(@rows, @from.rows, @to.rows, row_owner, :source)
  columns = all_links(@columns, @from.columns, @to.columns, column_owner, :source)
  parcels = @parcels_along(rows, columns)
  prove every receiver: Size {
    if @owes(owner, receiver) { has_pair(parcels, owner, receiver) }
  } by {
    owed_by_axes(self, owner, receiver)
    owed_is_paired(self, parcels, rows, columns, owner, receiver)
  }

  parcels
}

// The parcels that an owner has to receive, in the order of their senders.
pub fn Plan.receives(self, owner: Size) -> List<Parcel> {
  claim every parcel in result { parcel.receiver == owner }
  claim every parcel in result { parcel.receiver_size() == @to.local_size(owner) }
  claim is_by_sender(result, @from.owners())
  claim every parcel in result { @has_parcel(parcel) }
  claim every sender: Size {
    if @owes(sender, owner) { has_pair(result, sender, owner) }
  }

  if not @to.holds_any(owner, @rows.target, @columns.target) {
    prove every sender: Size { not @owes(sender, owner) } by { owed_by_axes(self, sender, owner) }
    return []
  }

  (row_owner, column_owner) = @to.axis_owners(owner)
  rows = all_links(@rows, @from.rows, @to.rows, row_owner, :target)
  columns = all_links(@columns, @from.columns, @to.columns, column_owner, :target)
  parcels = @parcels_along(rows, columns)
  prove every sender: Size {
    if @owes(sender, owner) { has_pair(parcels, sender, owner) }
  } by {
    owed_by_axes(self, sender, owner)
    owed_is_paired(self, parcels, rows, columns, sender, owner)
  }

  parcels
}

// The parcel from one owner to another, or none if there is nothing to send. Either may be any
// number, since they often come from a message, and it's none if one isn't an owner.
pub fn Plan.parcel(self, sender: Int, receiver: Int) -> Parcel? {
  claim (result is not none) == @owes(sender, receiver)
  claim if result is some(parcel) {
    parcel.sender == sender and parcel.receiver == receiver and @has_parcel(parcel)
  }

  if not (0 <= sender < @from.owners() and 0 <= receiver < @to.owners()) { return none }
  route = @route(sender, receiver)
  Parcel.if_needed(sender, receiver, route)
}

// How many of an owner's items stay with it.
pub fn Plan.kept_size(self, owner: Size) -> Size {
  claim result
    == range_list(0, @to.local_size(owner)).count(index => @old_owner(owner, index) == owner)

  route = @route(owner, owner)
  proof route_counts(self, owner, owner, route)
  route.size()
}

// Starts an owner's new list with the items that it keeps, ready for its parcels. It fails if the
// old list is of the wrong size. If the plan leaves some of the target array alone, this is the
// same as `inbox_over` an empty list. To fill a list of your own instead, use `keep`, and
// `unpack_batch` or `Parcel.unpack`.
pub fn Plan.inbox<T: Copy + Owned>(self, owner: Size, old_items: [T]) -> Inbox<T> fails Problem {
  claim succeeds
    == (old_items.size == @from.local_size(owner)
      and (@fills_target() or @to.local_size(owner) == 0))
  claim if succeeds { result.is_opened(self, owner, old_items) }

  Inbox.open(self, owner, old_items, none)
}

// The same for a copy into part of an array. The inbox takes the owner's target list, and finishes
// as that list with the copied items in their places. It fails if either list is of the wrong size.
pub fn Plan.inbox_over<T: Copy + Owned>(
  self,
  owner: Size,
  old_items: [T],
  take new_items: List<T>,
) -> Inbox<T> fails Problem {
  claim succeeds
    == (old_items.size == @from.local_size(owner) and new_items.size == @to.local_size(owner))
  claim if succeeds {
    result.is_opened(self, owner, old_items) and identical(result.untouched(), new_items)
  }

  Inbox.open(self, owner, old_items, new_items)
}

// Whether an item is copied to every place of the target array.
internal fn Plan.fills_target(self) -> Bool {
  @rows.target.size == @to.rows.size and @columns.target.size == @to.columns.size
}

// Copies the items that stay with an owner from its old list to its new one. It fails if either
// list isn't of the owner's local size in that division.
pub fn Plan.keep<T: Copy + Owned>(self, owner: Size, old_items: [T], edit new_items: [T])
    fails Problem {
  claim succeeds
    == (old_items.size == @from.local_size(owner) and new_items.size == @to.local_size(owner))
  claim if fails { identical(new_items, old new_items) }
  claim if succeeds {
    every index, item in new_items {
      if @old_owner(owner, index) == owner {
        identical(old_items.get(@old_index(owner, index)), item)
      } else {
        identical((old new_items)[index], item)
      }
    }
  }

  route = @route(owner, owner)
  route.transfer(old_items, edit new_items)
  proof {
    moves = Moves { sources: route.indexes(:source), targets: route.indexes(:target) }
    copying.copied_places(old new_items, old_items, moves, moves.targets.size)
  }
}

// The same where the source and the target are one list. It's as if every item were read before any
// is written, and it needs no more room. Pack the owner's parcels before this, and unpack after it.
pub fn Plan.keep_in_place<T: Copy + Owned>(self, owner: Size, edit items: [T]) fails Problem {
  claim succeeds == (items.size == @from.local_size(owner) and items.size == @to.local_size(owner))
  claim if fails { identical(items, old items) }
  claim if succeeds {
    every index, item in items {
      if @old_owner(owner, index) == owner {
        identical((old items).get(@old_index(owner, index)), item)
      } else {
        identical((old items)[index], item)
      }
    }
  }

  route = @route(owner, owner)
  route.transfer_in_place(edit items)
}

internal fn Plan.route(self, sender: Size, receiver: Size) -> Route {
  claim @is_route(sender, receiver, result)

  (from_row, from_column) = @from.axis_owners(sender)
  (to_row, to_column) = @to.axis_owners(receiver)
  rows = Link.between(@rows, @from.rows, from_row, @to.rows, to_row)
  columns = Link.between(@columns, @from.columns, from_column, @to.columns, to_column)
  route = Route { rows, columns }
  proof links_make_route(self, sender, receiver, route)
  route
}

// The claims about plans are written in these terms.

// The row of the source that goes to a row of the target, or -1 if none does.
pub spec fn Plan.old_row(self, row: Int) -> Int { @rows.source_of(row) }
pub spec fn Plan.old_column(self, column: Int) -> Int { @columns.source_of(column) }

// Each row and column of the target's slices comes from its partner in the source's, and no other
// row or column gets anything.
pub spec fn Plan.copies(self, source: Section, target: Section) -> Bool {
  identical(@from, source.division)
    and identical(@to, target.division)
    and are_paired(@rows, source.rows, target.rows)
    and are_paired(@columns, source.columns, target.columns)
}

spec fn are_paired(pairing: Pairing, source: StridedSlice, target: StridedSlice) -> Bool {
  (every index in 0..target.size() {
    pairing.source_of(target.position(index)) == source.position(index)
  })
    and every position: Size {
      pairing.source_of(position) == -1
        or any index in 0..target.size() { target.position(index) == position }
    }
}

// The items are in the same order in the target as in the source.
pub spec fn Plan.is_forward(self) -> Bool { not (@rows.is_backward() or @columns.is_backward()) }

// Who held one of an owner's new items before the copy, and where. The owner is -1 if nothing is
// copied to that place.
pub spec fn Plan.old_owner(self, owner: Size, index: Int) -> Int {
  opaque
  (row, column) = @to.position_of(owner, index)
  @from.owner_of(@old_row(row), @old_column(column))
}

pub spec fn Plan.old_index(self, owner: Size, index: Int) -> Int {
  opaque
  (row, column) = @to.position_of(owner, index)
  @from.index_of(@old_row(row), @old_column(column))
}

// Whether any item goes from the one owner to the other.
pub spec fn Plan.owes(self, sender: Int, receiver: Int) -> Bool {
  sender != receiver
    and sender >= 0
    and 0 <= receiver < @to.owners()
    and any index in 0..@to.local_size(receiver) { @old_owner(receiver, index) == sender }
}

// The parcel holds each item that goes from its sender to its receiver, once, and no other.
pub spec fn Plan.has_parcel(self, parcel: Parcel) -> Bool {
  @is_route(parcel.sender, parcel.receiver, parcel.route)
}

pub spec fn Plan.is_parcel(self, sender: Int, receiver: Size, parcel: Parcel) -> Bool {
  parcel.sender == sender and parcel.receiver == receiver and @has_parcel(parcel)
}

pub spec fn Plan.count_from(self, sender: Int, owner: Size) -> Int {
  opaque
  range_list(0, @to.local_size(owner)).count(index => @old_owner(owner, index) == sender)
}

internal spec fn Plan.is_route(self, sender: Size, receiver: Size, route: Route) -> Bool {
  opaque
  (sources, targets) = (route.indexes(:source), route.indexes(:target))
  route.old_size() == @from.local_size(sender)
    and route.new_size() == @to.local_size(receiver)
    and (is_rising(targets) or not @is_forward())
    and (every n, target in targets {
      @old_owner(receiver, target) == sender and @old_index(receiver, target) == sources[n]
    })
    and every target in 0..@to.local_size(receiver) {
      if @old_owner(receiver, target) == sender { targets.has(target) }
    }
}
