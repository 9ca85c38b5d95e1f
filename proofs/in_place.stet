// Why the passes over one list do what a copy between two would.

part of route

proof fn single_items(strip: Strip, side: Side) {
  spec track = strip.track(side)

  require strip.length == 1

  claim every n in 0..strip.count { strip.indexes(side)[n] == track.start + n * track.step } by {
    strip_item(strip, n, 0, side)
  }
}

proof fn row_of_places(route: Route, order: Order, r: Int) {
  spec rows = facing(route.rows.overlap.indexes(order.side), order.flips_rows)
  spec (width, count) = (route.columns.local_size(order.side), route.columns.overlap.size)

  require 0 <= r < route.rows.overlap.size, count > 0

  claim 0 <= rows[r] * width < 1 << 56
  claim is_stretch(route.columns.places(order, rows[r] * width), route.places(order), r * count)

  columns = facing(route.columns.overlap.indexes(order.side), order.flips_columns)
  unfold route.places(order)
  crossed_at(rows, columns, width, r, 0)
  crossed_at(rows, columns, width, r, count - 1)
  prove every c in 0..count {
    route.places(order)[r * count + c] == rows[r] * width + columns[c]
  } by {
    crossed_at(rows, columns, width, r, c)
  }
}

// A pass can be made a stretch at a time.
proof fn stretch_swept<T: Exact>(items: [T], pass: Pass, moves: Moves, stretch: Moves, done: Int) {
  spec before = swept(items, pass, moves, done)

  require moves.fit(items.size, items.size), stretch.sources.size == stretch.targets.size
  require is_stretch(stretch.sources, moves.sources, done)
  require is_stretch(stretch.targets, moves.targets, done)

  claim stretch.fit(items.size, items.size)
  claim every n in 0..stretch.targets.size + 1 {
    identical(swept(items, pass, moves, done + n), swept(before, pass, stretch, n))
  }
}

proof fn nothing_swept<T: Exact>(items: [T], pass: Pass, moves: Moves, count: Int) {
  require 0 <= count <= moves.targets.size, moves.fit(items.size, items.size)
  require every n in 0..count { not comes_first(pass, moves.targets[n], moves.sources[n]) }
  claim identical(swept(items, pass, moves, count), items)

  if count > 0 { nothing_swept(items, pass, moves, count - 1) }
}

spec fn is_in_order(pass: Pass, indexes: [Int]) -> Bool {
  every j in 0..indexes.size {
    every i in 0..j { comes_first(pass, indexes[i], indexes[j]) }
  }
}

// A pass that copies reads each item before it writes that item's place.
proof fn copies_arrive<T: Exact>(items: [T], pass: Pass, moves: Moves, count: Int) {
  spec (after, sources, targets) = (swept(items, pass, moves, count), moves.sources, moves.targets)

  require 0 <= count <= targets.size, moves.fit(items.size, items.size), pass is not :swap_down
  require is_in_order(pass, sources), is_in_order(pass, targets)

  claim every n, target in targets {
    identical(
      after[target],
      items[if n < count and comes_first(pass, target, sources[n]) { sources[n] } else { target }],
    )
  }

  claim every n, source in sources {
    if n >= count or not comes_first(pass, targets[n], source) {
      identical(after[source], items[source])
    }
  }

  claim every index, item in items { targets.has(index) or identical(after[index], item) }

  if count > 0 { copies_arrive(items, pass, moves, count - 1) }
}

// Each item is at its target, and every other place is as it was.
spec fn have_moved<T: Exact>(before: [T], after: [T], moves: Moves) -> Bool {
  moves.fit(before.size, before.size)
    and after.size == before.size
    and (every n, target in moves.targets { identical(after[target], before[moves.sources[n]]) })
    and every index, item in before { moves.targets.has(index) or identical(after[index], item) }
}

proof fn down_then_up<T: Exact>(items: [T], down: Moves, up: Moves) {
  spec (size, last) = (down.targets.size, down.targets.size - 1)

  require down.fit(items.size, items.size), up.fit(items.size, items.size), up.targets.size == size
  require is_rising(down.sources), is_rising(down.targets)
  require every n in 0..size {
    up.sources[n] == down.sources[last - n] and up.targets[n] == down.targets[last - n]
  }

  claim have_moved(items, swept(swept(items, :copy_down, down, size), :copy_up, up, size), down)

  halfway = swept(items, :copy_down, down, size)
  after = swept(halfway, :copy_up, up, size)
  copies_arrive(items, :copy_down, down, size)
  copies_arrive(halfway, :copy_up, up, size)
  prove every n, target in down.targets { identical(after[target], items[down.sources[n]]) } by {
    prove up.targets[last - n] == target and up.sources[last - n] == down.sources[n]
  }

  prove every target in up.targets { down.targets.has(target) }
}

// The place that the nth of a route's places has in an order that's flipped like this one.
spec fn Route.flipped(self, order: Order, n: Int) -> Int {
  opaque
  (height, width) = (@rows.overlap.size, max(@columns.overlap.size, 1))
  row = if order.flips_rows { height - 1 - n / width } else { n / width }
  row * width + if order.flips_columns { width - 1 - n % width } else { n % width }
}

proof fn flipped_twice(route: Route, order: Order, n: Int) {
  spec (size, other) =
    (route.rows.overlap.size * route.columns.overlap.size, route.flipped(order, n))

  require 0 <= n < size

  claim 0 <= other < size and route.flipped(order, other) == n
  claim route.places(order)[other] == route.indexes(order.side)[n]
  claim route.flipped(order.reversed(), size - 1 - n) == other

  (height, width) = (route.rows.overlap.size, route.columns.overlap.size)
  (rows, columns) =
    (route.rows.overlap.indexes(order.side), route.columns.overlap.indexes(order.side))
  crossed_from(rows, columns, route.columns.local_size(order.side), n)
  (r, c) = (n / width, n % width)
  row = if order.flips_rows { height - 1 - r } else { r }
  column = if order.flips_columns { width - 1 - c } else { c }
  prove other == row * width + column by { unfold route.flipped(order, n) }
  index_splits(row, column, width)
  crossed_at(
    facing(rows, order.flips_rows),
    facing(columns, order.flips_columns),
    route.columns.local_size(order.side),
    row,
    column,
  )
  prove route.flipped(order, other) == n by { unfold route.flipped(order, other) }
  prove size - 1 - n == (height - 1 - r) * width + (width - 1 - c)
  index_splits(height - 1 - r, width - 1 - c, width)
  prove route.flipped(order.reversed(), size - 1 - n) == other by {
    unfold route.flipped(order.reversed(), size - 1 - n)
  }

  unfold route.places(order)
  unfold route.indexes(order.side)
}

proof fn reversed_places(route: Route, order: Order) {
  spec (places, size) = (route.places(order), route.rows.overlap.size * route.columns.overlap.size)

  claim every n in 0..size { route.places(order.reversed())[n] == places[size - 1 - n] } by {
    flipped_twice(route, order, size - 1 - n)
    flipped_twice(route, order, route.flipped(order, size - 1 - n))
    flipped_twice(route, order.reversed(), n)
    flipped_twice(route, order.reversed(), route.flipped(order.reversed(), n))
  }
}

// The order in which the route's target places rise.
spec fn Route.is_rising_order(self, order: Order) -> Bool {
  order.side is :target
    and order.flips_rows == @rows.is_backward
    and order.flips_columns == @columns.is_backward
}

proof fn places_rise(route: Route, order: Order) {
  require route.is_rising_order(order)
  claim is_rising(route.places(order))

  rows = facing(route.rows.overlap.indexes(:target), order.flips_rows)
  columns = facing(route.columns.overlap.indexes(:target), order.flips_columns)
  crossed_rises(rows, columns, route.columns.receiver_size)
  unfold route.places(order)
}

proof fn unflipped_places(route: Route, order: Order) {
  claim order.flips_rows or order.flips_columns or route.places(order) == route.indexes(order.side)

  unfold route.places(order)
  unfold route.indexes(order.side)
}

proof fn items_keep_order<T: Exact>(
  route: Route,
  from: Order,
  rising: Order,
  before: [T],
  after: [T],
) {
  spec down = Moves { sources: route.places(from), targets: route.places(rising) }
  spec up = Moves {
    sources: route.places(from.reversed()),
    targets: route.places(rising.reversed()),
  }

  spec size = route.rows.overlap.size * route.columns.overlap.size

  require from == Order { side: :source }, route.is_rising_order(rising)
  require before.size == route.old_size(), before.size == route.new_size()
  require identical(after, swept(swept(before, :copy_down, down, size), :copy_up, up, size))

  claim have_moved(before, after, Moves {
    sources: route.indexes(:source),
    targets: route.places(rising),
  })

  claim rising.flips_rows or rising.flips_columns or route.places(rising) == route.indexes(:target)

  unflipped_places(route, from)
  unflipped_places(route, rising)
  places_rise(route, rising)
  reversed_places(route, from)
  reversed_places(route, rising)
  down_then_up(before, down, up)
}

// The nth target is the source of the nth partner, whose own partner is n.
spec fn are_partners(moves: Moves, partners: [Int]) -> Bool {
  partners.size == moves.targets.size
    and partners.size == moves.sources.size
    and every n, other in partners {
      0 <= other < partners.size
        and partners[other] == n
        and moves.targets[n] == moves.sources[other]
    }
}

// A pair swaps when the pass comes to the later of the two.
proof fn swaps_arrive<T: Exact>(items: [T], moves: Moves, partners: [Int], count: Int) {
  spec after = swept(items, :swap_down, moves, count)

  require 0 <= count <= moves.targets.size, moves.fit(items.size, items.size)
  require is_rising(moves.sources), are_partners(moves, partners)

  claim every n, source in moves.sources {
    identical(
      after[source],
      items[if max(n, partners[n]) < count { moves.targets[n] } else { source }],
    )
  }

  claim every index, item in items { moves.sources.has(index) or identical(after[index], item) }

  if count > 0 {
    swaps_arrive(items, moves, partners, count - 1)
    (last, other) = (count - 1, partners[count - 1])
    prove partners[other] == last
      and moves.targets[last] == moves.sources[other]
      and moves.targets[other] == moves.sources[last]
    prove (moves.targets[last] < moves.sources[last]) == (other < last)
  }
}

proof fn items_turn_around<T: Exact>(
  route: Route,
  rising: Order,
  before: [T],
  in_order: [T],
  after: [T],
) {
  spec (sources, targets, places) =
    (route.indexes(:source), route.indexes(:target), route.places(rising))
  spec swaps = Moves { sources: places, targets: route.places(Order { side: :target }) }

  require route.is_rising_order(rising), before.size == route.new_size()
  require have_moved(before, in_order, Moves { sources, targets: places })
  require identical(after, swept(in_order, :swap_down, swaps, places.size))

  claim have_moved(before, after, Moves { sources, targets })

  unflipped_places(route, Order { side: :target })
  places_rise(route, rising)
  partners = range_list(0, places.size).map(n => route.flipped(rising, n))
  prove every n, other in partners {
    0 <= other < partners.size and partners[other] == n and targets[n] == places[other]
  } by {
    flipped_twice(route, rising, n)
  }

  swaps_arrive(in_order, swaps, partners, places.size)
  prove every n, target in targets { identical(after[target], before[sources[n]]) } by {
    prove target == places[partners[n]] and targets[partners[n]] == places[n]
  }

  prove every n, place in places { targets.has(place) } by { prove targets[partners[n]] == place }
}
