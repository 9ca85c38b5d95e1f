// The items that go from one owner in the old division to one owner in the new division. The two
// may be the same owner, and then these are the items that it keeps.

import ./axis { Axis }
import ./copying
import ./overlap { Overlap, Strip, Track }
import ./problem { Mismatch, Problem }

// A route along one axis. Many routes have the same rows or the same columns, so they share them.
pub data Link {
  sender: Size,
  receiver: Size,
  sender_size: Size,    // The sender's local size along this axis, in the old division.
  receiver_size: Size,  // The receiver's, in the new one.
  overlap: Frozen<Overlap>,
}

pub fn Link.between(from: Axis, sender: Size, to: Axis, receiver: Size) -> Link {
  Link {
    sender,
    receiver,
    sender_size: from.local_size(sender),
    receiver_size: to.local_size(receiver),
    overlap: Frozen.of(Overlap.of(from.share(sender), to.share(receiver))),
  }
}

pub data Route { rows: Link, columns: Link }

pub fn Route.size(self) -> Size { @rows.overlap.size * @columns.overlap.size }

pub fn Route.pack<T: Copy + Owned>(self, old_items: [T]) -> List<T> fails Problem {
  @check_old(old_items.size)
  var packed = List<T>()
  packed.reserve_exact(@size())
  @each_row((source_row, _) => {
    row = old_items[source_row..]
    @columns.overlap.each_strip((strip, _) => copying.append(strip, row, edit packed))
  })

  packed
}

pub fn Route.unpack<T: Copy + Owned>(self, packed: [T], edit new_items: [T]) fails Problem {
  @check_packed(packed.size)
  @check_new(new_items.size)
  var done = 0
  @each_row((_, target_row) => {
    @columns.overlap.each_strip((strip, _) => {
      from_packed = Strip { ..strip, source: Track { start: done, step: strip.length } }
      copying.transfer(from_packed, packed, edit new_items[target_row..])
      done += strip.size()
    })
  })
}

// Does what packing and then unpacking would, with no list in between.
pub fn Route.transfer<T: Copy + Owned>(self, old_items: [T], edit new_items: [T]) fails Problem {
  @check_old(old_items.size)
  @check_new(new_items.size)
  @each_row((source_row, target_row) => {
    row = old_items[source_row..]
    @columns.overlap.each_strip(
      (strip, _) => copying.transfer(strip, row, edit new_items[target_row..])
    )
  })
}

fn Route.check_old(self, found: Size) fails Problem {
  expected = @rows.sender_size * @columns.sender_size
  if found != expected { fail :wrong_old_size(Mismatch { expected, found }) }
}

fn Route.check_new(self, found: Size) fails Problem {
  expected = @rows.receiver_size * @columns.receiver_size
  if found != expected { fail :wrong_new_size(Mismatch { expected, found }) }
}

fn Route.check_packed(self, found: Size) fails Problem {
  if found != @size() {
    fail :wrong_parcel_size(Mismatch { expected: @size(), found })
  }
}

// Visits each item row by row, with its index in the sender's old list and the receiver's new one.
pub fn Route.each<E>(self, visit: fn(Size, Size) fails E) fails E {
  @each_row((source_row, target_row) => {
    @columns.overlap.each((source, target, _) => visit(source_row + source, target_row + target))
  })
}

// Visits each row, with the indexes at which it starts in those two lists.
inline fn Route.each_row<E>(self, visit: fn(Int, Int) fails E) fails E {
  if @size() == 0 { return }  // There may be any number of rows with no columns.
  @rows.overlap.each((source, target, _) => {
    visit(source * @columns.sender_size, target * @columns.receiver_size)
  })
}
