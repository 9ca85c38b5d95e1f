// The items that go from one owner in the old division to one owner in the new division. The two
// may be the same owner, and then these are the items that it keeps.

import ./axis { Axis }
import ./overlap { Overlap }

// A route along one axis. Many routes have the same rows or the same columns, so they share them.
pub data Link {
  sender: Size,
  receiver: Size,
  sender_size: Size,    // The sender's local size along this axis, in the old division.
  receiver_size: Size,  // The receiver's, in the new one.
  overlap: Frozen<Overlap>,
}

pub fn Link.between(from: Axis, sender: Size, to: Axis, receiver: Size) -> Link {
  Link {
    sender,
    receiver,
    sender_size: from.local_size(sender),
    receiver_size: to.local_size(receiver),
    overlap: Frozen.of(Overlap.of(from.share(sender), to.share(receiver))),
  }
}

pub data Route { rows: Link, columns: Link }

pub fn Route.size(self) -> Size { @rows.overlap.size * @columns.overlap.size }

// Visits each item row by row, with its index in the sender's old list and the receiver's new one.
pub fn Route.each<E>(self, visit: fn(Size, Size) fails E) fails E {
  @each_row((source_row, target_row) => {
    @columns.overlap.each((source, target) => visit(source_row + source, target_row + target))
  })
}

// Visits each row, with the indexes at which it starts in those two lists.
inline fn Route.each_row<E>(self, visit: fn(Int, Int) fails E) fails E {
  if @size() == 0 { return }  // There may be any number of rows with no columns.
  @rows.overlap.each((source, target) => {
    visit(source * @columns.sender_size, target * @columns.receiver_size)
  })
}
