// Moves a route's items within one list, with no other room.
//
// First the items go to the target places in their own order: the first to the lowest place, and so
// on. No item then overtakes another. So those that go down can be moved from the front, and those
// that go up from the back, and each is read before its place is written. If the copy goes
// backward, pairs of them then swap.

part of route

// The places on one side of a route, with its rows or its columns taken from the last to the first.
data Order { side: Side, flips_rows: Bool = false, flips_columns: Bool = false }

fn Order.reversed(self) -> Order {
  Order { side: @side, flips_rows: not @flips_rows, flips_columns: not @flips_columns }
}

// What's done with each pair of places. A pair that's the other way around is left alone.
type Pass = copy_down | copy_up | swap_down

// Does what `transfer` would from a copy of the list.
internal fn Route.transfer_in_place<T: Copy + Owned>(self, edit items: [T]) fails Problem {
  spec sources = @indexes(:source)
  spec targets = @indexes(:target)
  claim succeeds == (items.size == @old_size() and items.size == @new_size())
  claim if fails { identical(items, old items) }
  claim if succeeds {
    every n, target in targets { identical(items[target], (old items)[sources[n]]) }
  }

  claim every index, item in items { targets.has(index) or identical(item, (old items)[index]) }

  @check_old(items.size)
  @check_new(items.size)
  if @size() == 0 { return }

  from = Order { side: :source }
  rising = Order {
    side: :target,
    flips_rows: @rows.is_backward,
    flips_columns: @columns.is_backward,
  }

  @sweep(:copy_down, from, rising, edit items)
  @sweep(:copy_up, from.reversed(), rising.reversed(), edit items)
  if @rows.is_backward or @columns.is_backward {
    @sweep(:swap_down, rising, Order { side: :target }, edit items)
  }
}

// Makes a pass over the first place of each order, then the second of each, and so on.
fn Route.sweep<T: Copy + Owned>(self, pass: Pass, from: Order, to: Order, edit items: [T]) {
  var source_rows = @rows.overlap.side_walk(from.side, from.flips_rows)
  var target_rows = @rows.overlap.side_walk(to.side, to.flips_rows)
  for row in 0..@rows.overlap.size {
    source_row = source_rows.stretch_after(row).start * @columns.local_size(from.side)
    target_row = target_rows.stretch_after(row).start * @columns.local_size(to.side)
    var sources = @columns.overlap.side_walk(from.side, from.flips_columns)
    var targets = @columns.overlap.side_walk(to.side, to.flips_columns)
    var done: Size = 0
    while done < @columns.overlap.size {
      decreases @columns.overlap.size - done

      (source, target) = (sources.stretch_after(done), targets.stretch_after(done))
      count = min(source.count, target.count)
      pass.apply(
        Track { start: source_row + source.start, step: source.step },
        Track { start: target_row + target.start, step: target.step },
        count,
        edit items,
      )
      done += count
    }
  }
}

inline fn Pass.apply<T: Copy + Owned>(self, from: Track, to: Track, count: Count, edit items: [T]) {
  // In a shift, all the items go the same way, so one of the passes has nothing to do.
  if from.step == to.step and not @acts(from.start, to.start) { return }
  for n in 0..count {
    (source, target) = (from.run_start(n), to.run_start(n))
    if not @acts(source, target) { continue }
    if self is :swap_down { items.swap(source, target) } else { items[target] = items[source] }
  }
}

inline fn Pass.acts(self, source: Int, target: Int) -> Bool {
  if self is :copy_up { target > source } else { target < source }
}
