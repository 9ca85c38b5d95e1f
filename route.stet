// The items that go from one owner in the old division to one owner in the new division. The two
// may be the same owner, and then these are the items that it keeps.

part proofs/route

import ./axis { Axis, share_indexes }
import ./copying { Moves, copied, gathered }
import ./indexes {
  all_below, crossed, crossed_at, crossed_rises, crossed_stays_inside, is_rising, is_stretch,
  rising_is_few,
}
import ./overlap { Overlap, Side, Strip, Track, run_at, shared, shifted_indexes }
import ./problem { Mismatch, Problem }

// A route along one axis. Many routes have the same rows or the same columns, so they share them.
internal type Link {
  pub readonly sender: Size,
  pub readonly receiver: Size,
  pub readonly sender_size: Size,  // The sender's local size along this axis, in the old division.
  pub readonly receiver_size: Size,  // The receiver's, in the new one.
  pub readonly overlap: Frozen<Overlap>,
}
  claim is_rising(@overlap.indexes(:source)) and all_below(@overlap.indexes(:source), @sender_size)
  claim is_rising(@overlap.indexes(:target))
    and all_below(@overlap.indexes(:target), @receiver_size)

internal fn Link.between(from: Axis, sender: Size, to: Axis, receiver: Size) -> Link {
  claim result.sender == sender and result.sender_size == from.local_size(sender)
  claim result.receiver == receiver and result.receiver_size == to.local_size(receiver)

  (source, target) = (from.share(sender), to.share(receiver))
  overlap = Overlap.of(source, target)
  proof {
    share_indexes(from, sender, source, shared(source, target), overlap.indexes(:source))
    share_indexes(to, receiver, target, shared(source, target), overlap.indexes(:target))
  }

  Link {
    sender,
    receiver,
    sender_size: from.local_size(sender),
    receiver_size: to.local_size(receiver),
    overlap: Frozen.of(overlap),
  }
}

internal data Route { rows: Link, columns: Link }
  where rows.sender_size * columns.sender_size <= 1 << 56
    and rows.receiver_size * columns.receiver_size <= 1 << 56

internal fn Route.size(self) -> Size {
  claim never panics
  claim result == @indexes(:source).size == @indexes(:target).size

  proof size_fits(self)
  @rows.overlap.size * @columns.overlap.size
}

// The sizes of the sender's old list and of the receiver's new one.
internal fn Route.old_size(self) -> Size { @rows.sender_size * @columns.sender_size }
internal fn Route.new_size(self) -> Size { @rows.receiver_size * @columns.receiver_size }

internal fn Route.pack<T: Copy + Owned>(self, old_items: [T]) -> List<T> fails Problem {
  claim succeeds == (old_items.size == @old_size())
  claim if succeeds {
    identical(result, gathered(old_items, @indexes(:source), @size()))
  }

  @check_old(old_items.size)
  var packed = List<T>()
  packed.reserve_exact(@size())
  @each_strip((strip, done) => {
    invariant 0 <= done <= @size()
      and identical(packed, gathered(old_items, @indexes(:source), done))

    proof copying.stretch_gathered(old_items, @indexes(:source), strip, done)
    copying.append(strip, old_items, edit packed)
  })

  packed
}

internal fn Route.unpack<T: Copy + Owned>(self, packed: [T], edit new_items: [T]) fails Problem {
  spec moves = Moves { sources: range_list(0, @size()), targets: @indexes(:target) }
  claim succeeds == (packed.size == @size() and new_items.size == @new_size())
  claim identical(
    new_items,
    if succeeds { copied(old new_items, packed, moves, @size()) } else { old new_items },
  )

  @check_packed(packed.size)
  @check_new(new_items.size)
  @each_strip((strip, done) => {
    invariant 0 <= done <= @size()
      and identical(new_items, copied(old new_items, packed, moves, done))

    from_packed = Strip { ..strip, source: Track { start: done, step: strip.length } }
    proof {
      packed_stretch(self, strip, from_packed, done)
      copying.stretch_copied(old new_items, packed, moves, from_packed, done)
    }

    copying.transfer(from_packed, packed, edit new_items)
  })
}

// Does what packing and then unpacking would, with no list in between.
internal fn Route.transfer<T: Copy + Owned>(self, old_items: [T], edit new_items: [T])
    fails Problem {
  spec moves = Moves { sources: @indexes(:source), targets: @indexes(:target) }
  claim succeeds == (old_items.size == @old_size() and new_items.size == @new_size())
  claim identical(
    new_items,
    if succeeds { copied(old new_items, old_items, moves, @size()) } else { old new_items },
  )

  @check_old(old_items.size)
  @check_new(new_items.size)
  @each_strip((strip, done) => {
    invariant 0 <= done <= @size()
      and identical(new_items, copied(old new_items, old_items, moves, done))

    proof copying.stretch_copied(old new_items, old_items, moves, strip, done)
    copying.transfer(strip, old_items, edit new_items)
  })
}

fn Route.check_old(self, found: Size) fails Problem {
  if found != @old_size() {
    fail :wrong_old_size(Mismatch { expected: @old_size(), found })
  }
}

fn Route.check_new(self, found: Size) fails Problem {
  if found != @new_size() {
    fail :wrong_new_size(Mismatch { expected: @new_size(), found })
  }
}

fn Route.check_packed(self, found: Size) fails Problem {
  if found != @size() {
    fail :wrong_parcel_size(Mismatch { expected: @size(), found })
  }
}

// Visits each item row by row, with its index in the sender's old list and the receiver's new one.
internal fn Route.each<E>(self, visit: fn(Size, Size) fails E) fails E {
  if @size() == 0 { return }  // There may be any number of rows with no columns.
  spec var done = 0
  @rows.overlap.each((source_row, target_row, r) => {
    invariant done == r * @columns.overlap.size

    @columns.overlap.each((source_column, target_column, c) => {
      invariant done == r * @columns.overlap.size + c

      proof {
        item_at(self, r, c, :source)
        item_at(self, r, c, :target)
      }

      source = source_row * @columns.sender_size + source_column
      target = target_row * @columns.receiver_size + target_column

      // No claim can name the calls of `visit`, so this step and the last one say what they are.
      prove done < @size()
        and source == @indexes(:source)[done]
        and target == @indexes(:target)[done]
      visit(source, target)
      spec done += 1
    })
  })

  // None was left out.
  prove done == @size()
}

// Visits the strips of each row, with their tracks moved to that row of the two lists. Each comes
// with the number of items before it.
inline fn Route.each_strip(self, visit: fn(Strip, Int)) {
  if @size() == 0 { return }  // There may be any number of rows with no columns.
  var done = 0
  @rows.overlap.each((source_row, target_row, r) => {
    invariant done == r * @columns.overlap.size

    @columns.overlap.each_strip((in_row, c) => {
      invariant done == r * @columns.overlap.size + c

      proof {
        strip_fits(self, r, in_row, c, :source)
        strip_fits(self, r, in_row, c, :target)
      }

      strip = in_row.shifted(source_row * @columns.sender_size, target_row * @columns.receiver_size)
      proof {
        strip_at(self, r, in_row, c, strip, :source)
        strip_at(self, r, in_row, c, strip, :target)
      }

      prove is_stretch(strip.indexes(:source), @indexes(:source), done)
      prove is_stretch(strip.indexes(:target), @indexes(:target), done)
      visit(strip, done)
      done += strip.size()
    })
  })

  prove done == @size()
}

// The claims about routes are written in these terms.

// The index of each of the route's items in the sender's old list, or in the receiver's new one.
internal spec fn Route.indexes(self, side: Side) -> [Int] {
  opaque

  claim result.size == @rows.overlap.size * @columns.overlap.size
  claim is_rising(result) and all_below(result, @rows.local_size(side) * @columns.local_size(side))

  (rows, columns) = (@rows.overlap.indexes(side), @columns.overlap.indexes(side))
  crossed_rises(rows, columns, @columns.local_size(side))
  crossed_stays_inside(rows, columns, @rows.local_size(side), @columns.local_size(side))
  crossed(rows, columns, @columns.local_size(side))
}

internal spec fn Link.local_size(self, side: Side) -> Int {
  if side is :source { @sender_size } else { @receiver_size }
}
