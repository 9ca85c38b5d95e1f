// Moves a route's items within one list, with no other room.
//
// First the items go to the target places in their own order: the first to the lowest place, and so
// on. No item then overtakes another. So those that go down can be moved from the front, and those
// that go up from the back, and each is read before its place is written. If the copy goes
// backward, pairs of them then swap.

part of route

// The places on one side of a route, with its rows or its columns taken from the last to the first.
data Order { side: Side, flips_rows: Bool = false, flips_columns: Bool = false }

fn Order.reversed(self) -> Order {
  Order { side: @side, flips_rows: not @flips_rows, flips_columns: not @flips_columns }
}

// What's done with each pair of places. A pair that's the other way around is left alone.
type Pass = copy_down | copy_up | swap_down

// Does what `transfer` would from a copy of the list.
internal fn Route.transfer_in_place<T: Copy + Owned>(self, edit items: [T]) fails Problem {
  spec sources = @indexes(:source)
  spec targets = @indexes(:target)
  claim succeeds == (items.size == @old_size() and items.size == @new_size())
  claim if fails { identical(items, old items) }
  claim if succeeds {
    every n, target in targets { identical(items[target], (old items)[sources[n]]) }
  }

  claim every index, item in items { targets.has(index) or identical(item, (old items)[index]) }

  @check_old(items.size)
  @check_new(items.size)
  if @size() == 0 { return }

  own = Order { side: :source }
  rising = Order {
    side: :target,
    flips_rows: @rows.is_backward,
    flips_columns: @columns.is_backward,
  }

  // In a shift, every item goes the same way as the first, so one pass is enough.
  var walk = @walk()
  first = walk.next()
  (pass, other_pass, from, to) = if first.target.start > first.source.start {
    (Pass.copy_up, Pass.copy_down, own.reversed(), rising.reversed())
  } else {
    (Pass.copy_down, Pass.copy_up, own, rising)
  }

  spec before = items
  left_some = @sweep(pass, from, to, edit items)
  if left_some {
    _ = @sweep(other_pass, from.reversed(), to.reversed(), edit items)
  }

  proof items_keep_order(self, pass, other_pass, from, to, rising, left_some, before, items)
  if @rows.is_backward or @columns.is_backward {
    spec in_order = items
    _ = @sweep(:swap_down, rising, Order { side: :target }, edit items)
    proof items_turn_around(self, rising, before, in_order, items)
  }
}

// Makes a pass over the first place of each order, then the second of each, and so on. It returns
// whether it left any pair that's the other way around.
fn Route.sweep<T: Copy + Owned>(self, pass: Pass, from: Order, to: Order, edit items: [T]) -> Bool {
  spec moves = Moves { sources: @places(from), targets: @places(to) }
  proved require items.size == @rows.sender_size * @columns.sender_size
  proved require items.size == @rows.receiver_size * @columns.receiver_size
  proved require @columns.overlap.size > 0
  claim identical(items, swept(old items, pass, moves, @size()))
  claim result or go_one_way(pass, moves, @size())

  var left_some = false
  whole_row = @columns.whole_row(from, to)
  var source_rows = @rows.overlap.side_walk(from.side, from.flips_rows)
  var target_rows = @rows.overlap.side_walk(to.side, to.flips_rows)
  for row in 0..@rows.overlap.size {
    invariant source_rows.is_over(@rows.overlap, from.side, from.flips_rows)
    invariant target_rows.is_over(@rows.overlap, to.side, to.flips_rows)
    invariant source_rows.first <= row <= source_rows.past
    invariant target_rows.first <= row <= target_rows.past
    invariant 0 <= row * @columns.overlap.size <= @size()
    invariant identical(items, swept(old items, pass, moves, row * @columns.overlap.size))
    invariant left_some or go_one_way(pass, moves, row * @columns.overlap.size)

    proof {
      row_of_places(self, from, row)
      row_of_places(self, to, row)
    }

    source_row = source_rows.stretch_after(row).start * @columns.local_size(from.side)
    target_row = target_rows.stretch_after(row).start * @columns.local_size(to.side)
    proof {
      in_row = Moves {
        sources: @columns.places(from, source_row),
        targets: @columns.places(to, target_row),
      }

      stretch_swept(old items, pass, moves, in_row, row * @columns.overlap.size)
    }

    left_in_row = if whole_row is some(strip) {
      proof {
        row_is_shifted(@columns, from, strip, :source, source_row)
        row_is_shifted(@columns, to, strip, :target, target_row)
      }

      in_this_row = strip.shifted(source_row, target_row)
      proof {
        single_items(in_this_row, :source)
        single_items(in_this_row, :target)
      }

      prove in_this_row.indexes(:source) == @columns.places(from, source_row)
      prove in_this_row.indexes(:target) == @columns.places(to, target_row)
      pass.apply(in_this_row, edit items)
    } else {
      @columns.sweep(pass, from, source_row, to, target_row, edit items)
    }

    left_some = left_some or left_in_row
  }

  left_some
}

// The places of a row as one strip, if they are one. Short rows are then not slowed by walks.
fn Link.whole_row(self, from: Order, to: Order) -> Strip? {
  proved require @overlap.size > 0
  claim if result is some(strip) {
    strip.length == 1
      and strip.indexes(:source) == @places(from, 0)
      and strip.indexes(:target) == @places(to, 0)
  }

  var sources = @overlap.side_walk(from.side, from.flips_columns)
  var targets = @overlap.side_walk(to.side, to.flips_columns)
  strip = sources.stretch_after(0).beside(targets.stretch_after(0))
  proof {
    single_items(strip, :source)
    single_items(strip, :target)
  }

  if strip.count == @overlap.size { strip } else { none }
}

// The same for one row of each order, which start at these indexes of the list.
inline fn Link.sweep<T: Copy + Owned>(
  self,
  pass: Pass,
  from: Order,
  source_row: Size,
  to: Order,
  target_row: Size,
  edit items: [T],
) -> Bool {
  spec moves = Moves { sources: @places(from, source_row), targets: @places(to, target_row) }
  proved require moves.fit(items.size, items.size)
  claim identical(items, swept(old items, pass, moves, @overlap.size))
  claim result or go_one_way(pass, moves, @overlap.size)

  var sources = @overlap.side_walk(from.side, from.flips_columns)
  var targets = @overlap.side_walk(to.side, to.flips_columns)
  var done: Size = 0, left_some = false
  while done < @overlap.size {
    invariant sources.is_over(@overlap, from.side, from.flips_columns)
    invariant targets.is_over(@overlap, to.side, to.flips_columns)
    invariant sources.first <= done <= sources.past and targets.first <= done <= targets.past
    invariant done <= @overlap.size and identical(items, swept(old items, pass, moves, done))
    invariant left_some or go_one_way(pass, moves, done)
    decreases @overlap.size - done

    (source, target) = (sources.stretch_after(done), targets.stretch_after(done))
    prove moves.sources[done] == source_row + source.start
    prove moves.targets[done] == target_row + target.start
    strip = source.beside(target).shifted(source_row, target_row)
    proof {
      stretch = Moves { sources: strip.indexes(:source), targets: strip.indexes(:target) }
      single_items(strip, :source)
      single_items(strip, :target)
      stretch_swept(old items, pass, moves, stretch, done)
    }

    if pass.apply(strip, edit items) { left_some = true }
    done += strip.count
  }

  left_some
}

inline fn Pass.apply<T: Copy + Owned>(self, strip: Strip, edit items: [T]) -> Bool {
  spec moves = Moves { sources: strip.indexes(:source), targets: strip.indexes(:target) }
  proved require strip.length == 1 and moves.fit(items.size, items.size)
  claim identical(items, swept(old items, self, moves, strip.count))
  claim result or go_one_way(self, moves, strip.count)

  Strip { count, source: from, target: to, .. } = strip
  proof {
    single_items(strip, :source)
    single_items(strip, :target)
  }

  if from.step == to.step and not @acts(from.start, to.start) {
    proof nothing_swept(items, self, moves, count)
    return from.start != to.start
  }

  var left_some = false
  for n in 0..count {
    // The pass is over the first n pairs.
    invariant identical(items, swept(old items, self, moves, n))
    invariant left_some or go_one_way(self, moves, n)

    prove moves.sources[n] == from.start + n * from.step
      and moves.targets[n] == to.start + n * to.step
    (source, target) = (from.run_start(n), to.run_start(n))
    if not @acts(source, target) {
      if source != target { left_some = true }
    } else if self is :swap_down {
      items.swap(source, target)
    } else {
      items[target] = items[source]
    }
  }

  left_some
}

inline fn Pass.acts(self, source: Size, target: Size) -> Bool {
  if self is :copy_up { target > source } else { target < source }
}

// The claims about passes are written in these terms.

spec fn Route.places(self, order: Order) -> [Int] {
  opaque

  claim result.size == @rows.overlap.size * @columns.overlap.size
  claim all_below(result, @rows.local_size(order.side) * @columns.local_size(order.side))

  rows = facing(@rows.overlap.indexes(order.side), order.flips_rows)
  columns = facing(@columns.overlap.indexes(order.side), order.flips_columns)
  crossed_stays_inside(rows, columns, @rows.local_size(order.side), @columns.local_size(order.side))
  crossed(rows, columns, @columns.local_size(order.side))
}

spec fn Link.places(self, order: Order, row_start: Int) -> [Int] {
  moved(facing(@overlap.indexes(order.side), order.flips_columns), row_start)
}

// The list, after a pass over the first `count` of these pairs of places.
spec fn swept<T: Exact>(items: [T], pass: Pass, moves: Moves, count: Int) -> [T] {
  require 0 <= count <= moves.targets.size, moves.fit(items.size, items.size)
  claim result.size == items.size

  if count == 0 { return items }
  earlier = swept(items, pass, moves, count - 1)
  (source, target) = (moves.sources[count - 1], moves.targets[count - 1])
  if not comes_first(pass, target, source) { return earlier }
  written = earlier.with_item_at(target, earlier[source])
  if pass is :swap_down { written.with_item_at(source, earlier[target]) } else { written }
}

// None of the first `count` pairs is the other way around.
spec fn go_one_way(pass: Pass, moves: Moves, count: Int) -> Bool {
  require count <= moves.sources.size, count <= moves.targets.size

  every n in 0..count { not comes_first(pass, moves.sources[n], moves.targets[n]) }
}

// A pass that copies up goes from the back of the list, and the others from the front.
spec fn comes_first(pass: Pass, index: Int, other: Int) -> Bool {
  if pass is :copy_up { index > other } else { index < other }
}
