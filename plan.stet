// What has to be sent to change an array from one division to another. A plan holds just the two
// divisions, and works out an owner's parcels when it's asked. So each worker can make the plan for
// itself, and pays only for its own part of it.

import ./axis { Axis, Count }
import ./division { Division }
import ./inbox { Inbox }
import ./problem { Problem }
import ./route { Link, Route }

pub type Plan { pub readonly from: Division, pub readonly to: Division }
  claim @from.shape() == @to.shape()

// Describes all the items that one owner has to send to another. It doesn't hold them.
pub type Parcel { pub readonly sender: Size, pub readonly receiver: Size, route: Route }
  claim @sender != @receiver and @route.size() > 0

// The two divisions need the same shape, but may have different numbers of owners. An owner is the
// same in both if it has the same number.
pub fn Plan.new(take from: Division, take to: Division) -> Plan fails Problem {
  if from.shape() != to.shape() { fail :shapes_differ(from.shape(), to.shape()) }
  Plan { from, to }
}

// How many owners either division has.
pub fn Plan.owners(self) -> Count { max(@from.owners(), @to.owners()) }

// The parcels that an owner has to send, in the order of their receivers.
pub fn Plan.sends(self, owner: Size) -> List<Parcel> {
  claim every parcel in result { parcel.sender == owner }
  claim is_by_receiver(result, @to.owners())

  if @from.local_size(owner) == 0 { return [] }
  (row_owner, column_owner) = @from.axis_owners(owner)
  @parcels_along(
    links_out(@from.rows, row_owner, @to.rows),
    links_out(@from.columns, column_owner, @to.columns),
  )
}

// The parcels that an owner has to receive, in the order of their senders.
pub fn Plan.receives(self, owner: Size) -> List<Parcel> {
  claim every parcel in result { parcel.receiver == owner }
  claim every parcel in result { parcel.receiver_size() == @to.local_size(owner) }
  claim is_by_sender(result, @from.owners())

  if @to.local_size(owner) == 0 { return [] }
  (row_owner, column_owner) = @to.axis_owners(owner)
  @parcels_along(
    links_in(@from.rows, @to.rows, row_owner),
    links_in(@from.columns, @to.columns, column_owner),
  )
}

// The parcel from one owner to another, or none if there is nothing to send.
pub fn Plan.parcel(self, sender: Size, receiver: Size) -> Parcel? {
  Parcel.if_needed(sender, receiver, @route(sender, receiver))
}

// How many of an owner's items stay with it.
pub fn Plan.kept_size(self, owner: Size) -> Size { @route(owner, owner).size() }

// Starts an owner's new list with the items that it keeps, ready for its parcels. It fails if the
// old list is of the wrong size. To fill a list of your own instead, use `keep` and
// `Parcel.unpack`.
pub fn Plan.inbox<T: Copy + Owned>(self, owner: Size, old_items: [T]) -> Inbox<T> fails Problem {
  Inbox.open(self, owner, old_items)
}

// Copies the items that stay with an owner from its old list to its new one. It fails if either
// list isn't of the owner's local size in that division.
pub fn Plan.keep<T: Copy + Owned>(self, owner: Size, old_items: [T], edit new_items: [T])
    fails Problem {
  claim succeeds
    == (old_items.size == @from.local_size(owner) and new_items.size == @to.local_size(owner))
  claim if fails { identical(new_items, old new_items) }

  @route(owner, owner).transfer(old_items, edit new_items)
}

fn Plan.route(self, sender: Size, receiver: Size) -> Route {
  (from_row, from_column) = @from.axis_owners(sender)
  (to_row, to_column) = @to.axis_owners(receiver)
  Route {
    rows: Link.between(@from.rows, from_row, @to.rows, to_row),
    columns: Link.between(@from.columns, from_column, @to.columns, to_column),
  }
}

fn links_out(from: Axis, sender: Size, to: Axis) -> List<Link> {
  require from.size == to.size

  claim receivers_rise(result, to) and every link in result { link.sender == sender }

  to.possible_owners(from.share(sender))
    .map(receiver => Link.between(from, sender, to, receiver))
    .into_filtered(link => link.overlap.size > 0)
}

fn links_in(from: Axis, to: Axis, receiver: Size) -> List<Link> {
  require from.size == to.size

  claim senders_rise(result, from) and every link in result { link.receiver == receiver }
  claim every link in result { link.receiver_size == to.local_size(receiver) }

  from.possible_owners(to.share(receiver))
    .map(sender => Link.between(from, sender, to, receiver))
    .into_filtered(link => link.overlap.size > 0)
}

// The parcels that pair one of these links of rows with one of these links of columns.
fn Plan.parcels_along(self, row_links: [Link], column_links: [Link]) -> List<Parcel> {
  spec outward = receivers_rise(row_links, @to.rows) and receivers_rise(column_links, @to.columns)
  spec inward = senders_rise(row_links, @from.rows) and senders_rise(column_links, @from.columns)

  claim if outward { is_by_receiver(result, @to.owners()) }
  claim if inward { is_by_sender(result, @from.owners()) }
  claim every parcel in result {
    (any rows in row_links { identical(rows, parcel.route.rows) })
      and (any columns in column_links { identical(columns, parcel.route.columns) })
      and parcel.sender
        == parcel.route.rows.sender * @from.columns.owners + parcel.route.columns.sender
      and parcel.receiver
        == parcel.route.rows.receiver * @to.columns.owners + parcel.route.columns.receiver
  }

  var parcels = List<Parcel>()
  for r, rows in row_links {
    invariant if outward {
      is_by_receiver(parcels, past_receivers(row_links, r) * @to.columns.owners)
    }

    invariant if inward {
      is_by_sender(parcels, past_senders(row_links, r) * @from.columns.owners)
    }

    for c, columns in column_links {
      invariant if outward {
        is_by_receiver(
          parcels,
          rows.receiver * @to.columns.owners + past_receivers(column_links, c),
        )
      }

      invariant if inward {
        is_by_sender(parcels, rows.sender * @from.columns.owners + past_senders(column_links, c))
      }

      sender = @from.owner_at(rows.sender, columns.sender)
      receiver = @to.owner_at(rows.receiver, columns.receiver)
      if Parcel.if_needed(sender, receiver, Route { rows, columns }) is some(parcel) {
        parcels.push(parcel)
      }
    }
  }

  parcels
}

fn Parcel.if_needed(sender: Size, receiver: Size, take route: Route) -> Parcel? {
  if sender == receiver or route.size() == 0 { none } else { Parcel { sender, receiver, route } }
}

// How many items the parcel carries, which is at least one.
pub fn Parcel.size(self) -> Size { @route.size() }

// Copies the parcel's items out of the sender's old list. It fails if that list is of the wrong
// size.
pub fn Parcel.pack<T: Copy + Owned>(self, old_items: [T]) -> List<T> fails Problem {
  @route.pack(old_items)
}

// Copies what `pack` returned into the receiver's new list, and leaves the rest of that list alone.
// It fails if either list is of the wrong size.
pub fn Parcel.unpack<T: Copy + Owned>(self, packed: [T], edit new_items: [T]) fails Problem {
  claim if fails { identical(new_items, old new_items) }

  @route.unpack(packed, edit new_items)
}

// Visits the items in the order that they're packed, which is that of their positions. `visit` gets
// an item's index in the sender's old list and in the receiver's new one. It stops at the first
// call that fails.
pub fn Parcel.each<E>(self, visit: fn(Size, Size) fails E) fails E { @route.each(visit) }

// The claims above are written in these terms.

// The size of the list that a parcel is unpacked into.
pub spec fn Parcel.receiver_size(self) -> Int { @route.new_size() }

// The receivers rise, so that none has two parcels, and they're all below `limit`.
pub spec fn is_by_receiver(parcels: [Parcel], limit: Int) -> Bool {
  every j, parcel in parcels {
    parcel.receiver < limit and every i in 0..j { parcels[i].receiver < parcel.receiver }
  }
}

pub spec fn is_by_sender(parcels: [Parcel], limit: Int) -> Bool {
  every j, parcel in parcels {
    parcel.sender < limit and every i in 0..j { parcels[i].sender < parcel.sender }
  }
}

spec fn receivers_rise(links: [Link], to: Axis) -> Bool {
  every j, link in links {
    link.receiver < to.owners and every i in 0..j { links[i].receiver < link.receiver }
  }
}

spec fn senders_rise(links: [Link], from: Axis) -> Bool {
  every j, link in links {
    link.sender < from.owners and every i in 0..j { links[i].sender < link.sender }
  }
}

// The owner after the last receiver of the first `done` links.
spec fn past_receivers(links: [Link], done: Int) -> Int {
  if 0 < done <= links.size { links[done - 1].receiver + 1 } else { 0 }
}

spec fn past_senders(links: [Link], done: Int) -> Int {
  if 0 < done <= links.size { links[done - 1].sender + 1 } else { 0 }
}
