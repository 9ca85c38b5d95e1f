// Why a route's strips, taken row by row, are its items.

part of route

proof fn overlap_joins(
  link: Link,
  pairing: Pairing,
  from: Axis,
  source: Comb,
  to: Axis,
  target: Comb,
) {
  require from.is_share(link.sender, source), link.sender_size == from.local_size(link.sender)
  require to.is_share(link.receiver, target), link.receiver_size == to.local_size(link.receiver)
  require pairing.is_overlap(source, target, link.overlap),
    link.is_backward == pairing.is_backward()
  claim link.joins(pairing, from, to)

  ranks = pairing.ranks_in(source, target)
  (sources, targets) = (link.overlap.indexes(:source), link.overlap.indexes(:target))
  ranked_indexes(from, link.sender, source, pairing.source, ranks, sources)
  ranked_indexes(to, link.receiver, target, pairing.target, ranks, targets)
  prove every n, index in targets {
    pairing.source_of(to.position_of(link.receiver, index)) == pairing.source.at(ranks[n])
  } by {
    rank_is_paired(pairing, ranks[n])
  }

  prove every index in 0..link.receiver_size {
    if from.owner_of(pairing.source_of(to.position_of(link.receiver, index))) == link.sender {
      targets.has(index)
    }
  } by {
    is_placed(to, link.receiver, index)
    position = to.position_of(link.receiver, index)
    rank = pairing.rank_of(position)
    if ranks.find(rank) is some(n) { prove targets[n] == index }
  }
}

proof fn size_fits(route: Route) {
  claim route.rows.overlap.size * route.columns.overlap.size <= 1 << 56

  rising_is_few(route.indexes(:source), route.rows.sender_size * route.columns.sender_size)
}

proof fn item_at(route: Route, r: Int, c: Int, side: Side) {
  spec (rows, columns) = (route.rows.overlap.indexes(side), route.columns.overlap.indexes(side))
  spec (n, width) = (r * route.columns.overlap.size + c, route.columns.local_size(side))

  require 0 <= r < route.rows.overlap.size, 0 <= c < route.columns.overlap.size

  claim 0 <= n < route.indexes(side).size and route.indexes(side)[n] == rows[r] * width + columns[c]
  claim 0 <= rows[r] * width and rows[r] * width + columns[c] < 1 << 56

  crossed_at(rows, columns, width, r, c)
}

proof fn strip_fits(route: Route, r: Int, in_row: Strip, c: Int, side: Side) {
  spec distance = route.row_start(r, side)

  require 0 <= r < route.rows.overlap.size, route.columns.overlap.has_strip(in_row, c)

  claim 0 <= distance and in_row.track(side).start + distance < 1 << 56

  run_at(in_row, 0, side)
}

proof fn strip_at(route: Route, r: Int, in_row: Strip, c: Int, strip: Strip, side: Side) {
  spec distance = route.row_start(r, side)
  spec done = r * route.columns.overlap.size + c

  require 0 <= r < route.rows.overlap.size, route.columns.overlap.has_strip(in_row, c)
  require strip.is_shifted(in_row, distance, side)

  claim is_stretch(strip.indexes(side), route.indexes(side), done)

  size = in_row.indexes(side).size
  shifted_indexes(in_row, strip, distance, side)
  item_at(route, r, c + size - 1, side)
  prove every i in 0..size { route.indexes(side)[done + i] == strip.indexes(side)[i] } by {
    item_at(route, r, c + i, side)
  }
}

// In a packed list, a strip's items come straight after those of the one before.
proof fn packed_stretch(route: Route, strip: Strip, from_packed: Strip, done: Size) {
  require is_stretch(strip.indexes(:target), route.indexes(:target), done)
  require from_packed == Strip { ..strip, source: Track { start: done, step: strip.length } }
  claim from_packed.indexes(:target) == strip.indexes(:target)
  claim is_stretch(from_packed.indexes(:source), range_list(0, route.indexes(:target).size), done)

  copying.runs_touch(from_packed, :source)
}
