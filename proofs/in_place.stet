// Why the passes over one list do what a copy between two would.

part of route

proof fn single_items(strip: Strip, side: Side) {
  spec track = strip.track(side)

  require strip.length == 1

  claim every n in 0..strip.count { strip.indexes(side)[n] == track.start + n * track.step } by {
    strip_item(strip, n, 0, side)
  }
}

proof fn row_of_places(route: Route, order: Order, r: Int) {
  spec rows = facing(route.rows.overlap.indexes(order.side), order.flips_rows)
  spec (width, count) = (route.columns.local_size(order.side), route.columns.overlap.size)

  require 0 <= r < route.rows.overlap.size, count > 0

  claim 0 <= rows[r] * width < 1 << 56
  claim is_stretch(route.columns.places(order, rows[r] * width), route.places(order), r * count)

  columns = facing(route.columns.overlap.indexes(order.side), order.flips_columns)
  unfold route.places(order)
  prove every c in 0..count {
    route.places(order)[r * count + c] == rows[r] * width + columns[c]
  } by {
    crossed_at(rows, columns, width, r, c)
  }
}

proof fn row_is_shifted(columns: Link, order: Order, strip: Strip, side: Side, row_start: Int) {
  spec (places, track) = (columns.places(order, row_start), strip.track(side))

  require strip.length == 1, strip.indexes(side) == columns.places(order, 0)

  claim places.size == strip.count and places[0] == track.start + row_start
  claim every n in 0..strip.count { places[n] == track.start + row_start + n * track.step }

  single_items(strip, side)
}

// A pass can be made a stretch at a time.
proof fn stretch_swept<T: Exact>(items: [T], pass: Pass, moves: Moves, stretch: Moves, done: Int) {
  spec before = swept(items, pass, moves, done)

  require moves.fit(items.size, items.size), stretch.sources.size == stretch.targets.size
  require is_stretch(stretch.sources, moves.sources, done)
  require is_stretch(stretch.targets, moves.targets, done)

  claim stretch.fit(items.size, items.size)
  claim every n in 0..stretch.targets.size + 1 {
    identical(swept(items, pass, moves, done + n), swept(before, pass, stretch, n))
  }
}

proof fn nothing_swept<T: Exact>(items: [T], pass: Pass, moves: Moves, count: Int) {
  require 0 <= count <= moves.targets.size, moves.fit(items.size, items.size)
  require every n in 0..count { not comes_first(pass, moves.targets[n], moves.sources[n]) }
  claim identical(swept(items, pass, moves, count), items)

  if count > 0 { nothing_swept(items, pass, moves, count - 1) }
}

spec fn is_in_order(pass: Pass, indexes: [Int]) -> Bool {
  every j in 0..indexes.size {
    every i in 0..j { comes_first(pass, indexes[i], indexes[j]) }
  }
}

// A pass that copies reads each item before it writes that item's place.
proof fn copies_arrive<T: Exact>(items: [T], pass: Pass, moves: Moves, count: Int) {
  spec (after, sources, targets) = (swept(items, pass, moves, count), moves.sources, moves.targets)

  require 0 <= count <= targets.size, moves.fit(items.size, items.size), pass is not :swap_down
  require is_in_order(pass, sources), is_in_order(pass, targets)

  claim every n, target in targets {
    identical(
      after[target],
      items[if n < count and comes_first(pass, target, sources[n]) { sources[n] } else { target }],
    )
  }

  claim every n, source in sources {
    if n >= count or not comes_first(pass, targets[n], source) {
      identical(after[source], items[source])
    }
  }

  claim every index, item in items { targets.has(index) or identical(after[index], item) }

  if count > 0 { copies_arrive(items, pass, moves, count - 1) }
}

// Each item is at its target, and every other place is as it was.
spec fn have_moved<T: Exact>(before: [T], after: [T], moves: Moves) -> Bool {
  moves.fit(before.size, before.size)
    and after.size == before.size
    and (every n, target in moves.targets { identical(after[target], before[moves.sources[n]]) })
    and every index, item in before { moves.targets.has(index) or identical(after[index], item) }
}

spec fn are_opposite(pass: Pass, other: Pass) -> Bool {
  (pass is :copy_down and other is :copy_up) or (pass is :copy_up and other is :copy_down)
}

spec fn are_reversed(there: Moves, back: Moves) -> Bool {
  last = there.targets.size - 1
  there.sources.size == there.targets.size
    and back.sources.size == there.targets.size
    and back.targets.size == there.targets.size
    and every n in 0..there.targets.size {
      back.sources[n] == there.sources[last - n] and back.targets[n] == there.targets[last - n]
    }
}

// The second pass changes nothing if the first left no pair for it.
proof fn there_and_back<T: Exact>(
  items: [T],
  pass: Pass,
  there: Moves,
  other_pass: Pass,
  back: Moves,
) {
  spec (size, last) = (there.targets.size, there.targets.size - 1)
  spec halfway = swept(items, pass, there, size)
  spec after = swept(halfway, other_pass, back, size)

  require there.fit(items.size, items.size), back.fit(items.size, items.size)
  require are_opposite(pass, other_pass), are_reversed(there, back)
  require is_in_order(pass, there.sources), is_in_order(pass, there.targets)

  claim have_moved(items, after, there) and have_moved(items, after, back)
  claim if go_one_way(pass, there, size) { identical(after, halfway) }

  copies_arrive(items, pass, there, size)
  copies_arrive(halfway, other_pass, back, size)
  prove every n, target in there.targets { identical(after[target], items[there.sources[n]]) } by {
    prove back.targets[last - n] == target and back.sources[last - n] == there.sources[n]
  }
}

// The place that the nth of a route's places has in an order that's flipped like this one.
spec fn Route.flipped(self, order: Order, n: Int) -> Int {
  opaque
  (height, width) = (@rows.overlap.size, max(@columns.overlap.size, 1))
  row = if order.flips_rows { height - 1 - n / width } else { n / width }
  row * width + if order.flips_columns { width - 1 - n % width } else { n % width }
}

proof fn flipped_twice(route: Route, order: Order, n: Int) {
  spec (size, other) =
    (route.rows.overlap.size * route.columns.overlap.size, route.flipped(order, n))

  require 0 <= n < size

  claim 0 <= other < size and route.flipped(order, other) == n
  claim route.places(order)[other] == route.indexes(order.side)[n]
  claim route.flipped(order.reversed(), size - 1 - n) == other

  (height, width) = (route.rows.overlap.size, route.columns.overlap.size)
  (rows, columns) =
    (route.rows.overlap.indexes(order.side), route.columns.overlap.indexes(order.side))
  crossed_from(rows, columns, route.columns.local_size(order.side), n)
  (r, c) = (n / width, n % width)
  row = if order.flips_rows { height - 1 - r } else { r }
  column = if order.flips_columns { width - 1 - c } else { c }
  index_splits(row, column, width)
  crossed_at(
    facing(rows, order.flips_rows),
    facing(columns, order.flips_columns),
    route.columns.local_size(order.side),
    row,
    column,
  )
  prove size - 1 - n == (height - 1 - r) * width + (width - 1 - c)
  index_splits(height - 1 - r, width - 1 - c, width)
}

proof fn reversed_places(route: Route, order: Order) {
  spec (places, size) = (route.places(order), route.rows.overlap.size * route.columns.overlap.size)

  claim every n in 0..size { route.places(order.reversed())[n] == places[size - 1 - n] } by {
    flipped_twice(route, order, size - 1 - n)
    flipped_twice(route, order, route.flipped(order, size - 1 - n))
    flipped_twice(route, order.reversed(), route.flipped(order.reversed(), n))
  }
}

// The order in which the route's target places rise.
spec fn Route.is_rising_order(self, order: Order) -> Bool {
  order.side is :target
    and order.flips_rows == @rows.is_backward
    and order.flips_columns == @columns.is_backward
}

proof fn places_rise(route: Route, order: Order) {
  require route.is_rising_order(order)
  claim is_rising(route.places(order))

  rows = facing(route.rows.overlap.indexes(:target), order.flips_rows)
  columns = facing(route.columns.overlap.indexes(:target), order.flips_columns)
  crossed_rises(rows, columns, route.columns.receiver_size)
}

proof fn unflipped_places(route: Route, order: Order) {
  claim order.flips_rows or order.flips_columns or route.places(order) == route.indexes(order.side)
}

proof fn items_keep_order<T: Exact>(
  route: Route,
  pass: Pass,
  other_pass: Pass,
  from: Order,
  to: Order,
  rising: Order,
  left_some: Bool,
  before: [T],
  after: [T],
) {
  spec there = Moves { sources: route.places(from), targets: route.places(to) }
  spec back = Moves { sources: route.places(from.reversed()), targets: route.places(to.reversed()) }
  spec (own, size) = (Order { side: :source }, route.rows.overlap.size * route.columns.overlap.size)

  require route.is_rising_order(rising), are_opposite(pass, other_pass)
  require if pass is :copy_down {
    from == own and to == rising
  } else {
    from == own.reversed() and to == rising.reversed()
  }

  require before.size == route.old_size(), before.size == route.new_size()
  require if left_some {
    identical(after, swept(swept(before, pass, there, size), other_pass, back, size))
  } else {
    identical(after, swept(before, pass, there, size)) and go_one_way(pass, there, size)
  }

  claim have_moved(before, after, Moves {
    sources: route.indexes(:source),
    targets: route.places(rising),
  })

  claim rising.flips_rows or rising.flips_columns or route.places(rising) == route.indexes(:target)

  unflipped_places(route, own)
  places_rise(route, rising)
  reversed_places(route, own)
  reversed_places(route, rising)
  prove are_reversed(there, back)
  there_and_back(before, pass, there, other_pass, back)
}

// The nth target is the source of the nth partner, whose own partner is n.
spec fn are_partners(moves: Moves, partners: [Int]) -> Bool {
  partners.size == moves.targets.size
    and partners.size == moves.sources.size
    and every n, other in partners {
      0 <= other < partners.size
        and partners[other] == n
        and moves.targets[n] == moves.sources[other]
    }
}

// A pair swaps when the pass comes to the later of the two.
proof fn swaps_arrive<T: Exact>(items: [T], moves: Moves, partners: [Int], count: Int) {
  spec after = swept(items, :swap_down, moves, count)

  require 0 <= count <= moves.targets.size, moves.fit(items.size, items.size)
  require is_rising(moves.sources), are_partners(moves, partners)

  claim every n, source in moves.sources {
    identical(
      after[source],
      items[if max(n, partners[n]) < count { moves.targets[n] } else { source }],
    )
  }

  claim every index, item in items { moves.sources.has(index) or identical(after[index], item) }

  if count > 0 { swaps_arrive(items, moves, partners, count - 1) }
}

proof fn items_turn_around<T: Exact>(
  route: Route,
  rising: Order,
  before: [T],
  in_order: [T],
  after: [T],
) {
  spec (sources, targets, places) =
    (route.indexes(:source), route.indexes(:target), route.places(rising))
  spec swaps = Moves { sources: places, targets: route.places(Order { side: :target }) }

  require route.is_rising_order(rising), before.size == route.new_size()
  require have_moved(before, in_order, Moves { sources, targets: places })
  require identical(after, swept(in_order, :swap_down, swaps, places.size))

  claim have_moved(before, after, Moves { sources, targets })

  places_rise(route, rising)
  partners = range_list(0, places.size).map(n => route.flipped(rising, n))
  prove every n, other in partners {
    0 <= other < partners.size and partners[other] == n and targets[n] == places[other]
  } by {
    flipped_twice(route, rising, n)
  }

  swaps_arrive(in_order, swaps, partners, places.size)
  prove every n, target in targets { identical(after[target], before[sources[n]]) }

  prove every n, place in places { targets.has(place) } by { prove targets[partners[n]] == place }
}
