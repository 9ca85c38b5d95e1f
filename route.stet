// The items that go from one owner in the old division to one owner in the new division. The two
// may be the same owner, and then these are the items that it keeps.

part in_place, proofs/in_place, proofs/route

import ./axis { Axis, Count, is_located, is_placed, owner_may_hold, ranked_indexes }
import ./comb { Comb }
import ./copying { Moves, copied, gathered }
import ./indexes {
  all_below, are_distinct, crossed, crossed_at, crossed_from, crossed_is_distinct, crossed_rises,
  crossed_stays_inside, facing, facing_is_distinct, moved, is_rising, is_stretch, rising_is_few,
}
import ./overlap {
  ItemWalk, Overlap, Side, Strip, StripWalk, Track, run_at, shifted_indexes, strip_item,
}
import ./pairing { Pairing, has_rank, rank_is_paired }
import ./problem { Mismatch, Problem }
import ./survey { Leads }

// A route along one axis. Many routes have the same rows or the same columns, so they share them.
internal type Link {
  pub readonly sender: Size,
  pub readonly receiver: Size,
  pub readonly sender_size: Size,  // The sender's local size along this axis, in the old division.
  pub readonly receiver_size: Size,  // The receiver's, in the new one.
  pub readonly overlap: Frozen<Overlap>,
  pub readonly is_backward: Bool,  // Whether the receiver's indexes fall as the sender's rise.
}
  claim is_rising(@overlap.indexes(:source)) and all_below(@overlap.indexes(:source), @sender_size)
  claim is_rising(facing(@overlap.indexes(:target), @is_backward))
    and all_below(@overlap.indexes(:target), @receiver_size)

internal fn Link.between(
  pairing: Pairing,
  from: Axis,
  sender: Size,
  to: Axis,
  receiver: Size,
  leads: Leads? = none,
) -> Link {
  proved require leads is not some(known) or every rank in 0..pairing.source.size {
    if from.may_hold(sender, pairing.source.at(rank))
        and to.may_hold(receiver, pairing.target.at(rank)) {
      known.has(rank)
    }
  }

  claim result.sender == sender and result.receiver == receiver and result.joins(pairing, from, to)
  claim result.sender_size <= from.size and result.receiver_size <= to.size

  (source, target) = (from.share(sender), to.share(receiver))
  prove every rank in 0..pairing.source.size {
    if pairing.joins(source, target, rank) {
      from.may_hold(sender, pairing.source.at(rank))
        and to.may_hold(receiver, pairing.target.at(rank))
    }
  } by {
    owner_may_hold(from, pairing.source, sender, rank)
    owner_may_hold(to, pairing.target, receiver, rank)
  }

  overlap = pairing.overlap(source, target, leads)
  proof {
    ranks = pairing.ranks_in(source, target)
    ranked_indexes(from, sender, source, pairing.source, ranks, overlap.indexes(:source))
    ranked_indexes(to, receiver, target, pairing.target, ranks, overlap.indexes(:target))
  }

  link = Link {
    sender,
    receiver,
    sender_size: from.local_size(sender),
    receiver_size: to.local_size(receiver),
    overlap: Frozen.of(overlap),
    is_backward: pairing.is_backward(),
  }

  proof overlap_joins(link, pairing, from, source, to, target)
  link
}

internal fn Link.local_size(self, side: Side) -> Size {
  if side is :source { @sender_size } else { @receiver_size }
}

// A strip is six 8-byte numbers. The figure for a link is a rough allowance for all that isn't its
// strips: the link and its overlap, its entry in a map, and their spare room.
const bytes_per_strip = 48
const bytes_per_link = 400

// Roughly how many bytes it takes to keep the link.
internal fn Link.footprint(self) -> Int {
  bytes_per_link + bytes_per_strip * @overlap.strip_count()
}

internal data Route { rows: Link, columns: Link }
  where rows.sender_size * columns.sender_size <= 1 << 56
    and rows.receiver_size * columns.receiver_size <= 1 << 56

internal fn Route.size(self) -> Size {
  claim never panics
  claim result == @indexes(:source).size == @indexes(:target).size

  proof size_fits(self)
  @rows.overlap.size * @columns.overlap.size
}

// The sizes of the sender's old list and of the receiver's new one.
internal fn Route.old_size(self) -> Size { @rows.sender_size * @columns.sender_size }
internal fn Route.new_size(self) -> Size { @rows.receiver_size * @columns.receiver_size }

internal fn Route.pack<T: Copy + Owned>(self, old_items: [T]) -> List<T> fails Problem {
  claim succeeds == (old_items.size == @old_size())
  claim if succeeds {
    identical(result, gathered(old_items, @indexes(:source), @size()))
  }

  @check_old(old_items.size)
  var packed = List<T>()
  packed.reserve_exact(@size())
  var walk = @walk()
  while walk.done < walk.size {
    invariant identical(walk.route, self)
    invariant identical(packed, gathered(old_items, @indexes(:source), walk.done))
    decreases walk.size - walk.done

    spec done = walk.done
    strip = walk.next()
    proof copying.stretch_gathered(old_items, @indexes(:source), strip, done)
    copying.append(strip, old_items, edit packed)
  }

  packed
}

internal fn Route.unpack<T: Copy + Owned>(self, packed: [T], edit new_items: [T]) fails Problem {
  spec moves = Moves { sources: range_list(0, @size()), targets: @indexes(:target) }
  claim succeeds == (packed.size == @size() and new_items.size == @new_size())
  claim identical(
    new_items,
    if succeeds { copied(old new_items, packed, moves, @size()) } else { old new_items },
  )

  @check_packed(packed.size)
  @check_new(new_items.size)
  var walk = @walk()
  while walk.done < walk.size {
    invariant identical(walk.route, self)
    invariant identical(new_items, copied(old new_items, packed, moves, walk.done))
    decreases walk.size - walk.done

    done = walk.done
    strip = walk.next()
    from_packed = Strip { ..strip, source: Track { start: done, step: strip.length } }
    proof {
      packed_stretch(self, strip, from_packed, done)
      copying.stretch_copied(old new_items, packed, moves, from_packed, done)
    }

    copying.transfer(from_packed, packed, edit new_items)
  }
}

// Does what packing and then unpacking would, with no list in between.
internal fn Route.transfer<T: Copy + Owned>(self, old_items: [T], edit new_items: [T])
    fails Problem {
  spec moves = Moves { sources: @indexes(:source), targets: @indexes(:target) }
  claim succeeds == (old_items.size == @old_size() and new_items.size == @new_size())
  claim identical(
    new_items,
    if succeeds { copied(old new_items, old_items, moves, @size()) } else { old new_items },
  )

  @check_old(old_items.size)
  @check_new(new_items.size)
  var walk = @walk()
  while walk.done < walk.size {
    invariant identical(walk.route, self)
    invariant identical(new_items, copied(old new_items, old_items, moves, walk.done))
    decreases walk.size - walk.done

    spec done = walk.done
    strip = walk.next()
    proof copying.stretch_copied(old new_items, old_items, moves, strip, done)
    copying.transfer(strip, old_items, edit new_items)
  }
}

fn Route.check_old(self, found: Size) fails Problem {
  if found != @old_size() {
    fail :wrong_old_size(Mismatch { expected: @old_size(), found })
  }
}

internal fn Route.check_new(self, found: Size) fails Problem {
  if found != @new_size() {
    fail :wrong_new_size(Mismatch { expected: @new_size(), found })
  }
}

internal fn Route.check_packed(self, found: Size) fails Problem {
  if found != @size() {
    fail :wrong_parcel_size(Mismatch { expected: @size(), found })
  }
}

// Visits each item row by row, with its index in the sender's old list and the receiver's new one.
// It runs a user's closure, so it mustn't have guards (see NOTES.md).
internal fn Route.each<E>(self, visit: fn(Size, Size) fails E) fails E {
  claim if succeeds { visit_item.calls.size == @size() } except [visit]
  claim before visit_item(source, target, _) {
    @indexes(:source).get(visit_item.calls.size) == source
      and @indexes(:target).get(visit_item.calls.size) == target
  } except [visit]

  var walk = @walk()
  while walk.done < walk.size {
    invariant identical(walk.route, self) and visit_item.calls.size == walk.done
    decreases walk.size - walk.done

    spec done = walk.done
    span = walk.next_span()
    for run in 0..span.strip.count {
      invariant visit_item.calls.size == done + run * span.strip.length

      for i in 0..span.strip.length {
        invariant visit_item.calls.size == done + run * span.strip.length + i

        (source, target) = span.item(run, i)
        visit_item(source, target, visit)
      }
    }
  }
}

// A claim can count the calls of this, and can't count those of a closure.
fn visit_item<E>(source: Size, target: Size, visit: fn(Size, Size) fails E) fails E {
  visit(source, target)
}

// A strip whose indexes are known to be in range.
type Span { strip: Strip }
  claim all_below(@strip.indexes(:source), 1 << 56) and all_below(@strip.indexes(:target), 1 << 56)

fn Span.item(self, run: Int, i: Int) -> (Size, Size) {
  spec n = run * @strip.length + i
  require 0 <= run < @strip.count, 0 <= i < @strip.length
  claim result.0 == @strip.indexes(:source)[n] and result.1 == @strip.indexes(:target)[n]

  proof {
    strip_item(@strip, run, i, :source)
    strip_item(@strip, run, i, :target)
  }

  (@strip.source.run_start(run) + i, @strip.target.run_start(run) + i)
}

// Gives the strips of each row in turn, with their tracks moved to that row of the two lists.
type RouteWalk {
  route: read Route,
  size: Size,
  done: Size = 0,
  rows: ItemWalk,
  columns: StripWalk,
  source_row: Size = 0,  // Where the latest row starts in the old list.
  target_row: Size = 0,
}
  claim @size == @route.rows.overlap.size * @route.columns.overlap.size and @done <= @size
  claim identical(@rows.strips.overlap, @route.rows.overlap.value)
  claim identical(@columns.overlap, @route.columns.overlap.value)
  claim if @done == 0 {
    @rows.done == 0
  } else {
    @rows.done > 0
      and @done == (@rows.done - 1) * @route.columns.overlap.size + @columns.done
      and @source_row == @route.row_start(@rows.done - 1, :source)
      and @target_row == @route.row_start(@rows.done - 1, :target)
  }

fn Route.walk(self) -> RouteWalk {
  claim identical(result.route, self) and result.done == 0

  RouteWalk {
    route: self,
    size: @size(),
    rows: @rows.overlap.items(),
    columns: @columns.overlap.strips(),
  }
}

inline fn RouteWalk.next(edit self) -> Strip {
  proved require @done < @size
  claim identical(@route, old @route) and @size == old @size
  claim is_stretch(result.indexes(:source), @route.indexes(:source), old @done)
  claim is_stretch(result.indexes(:target), @route.indexes(:target), old @done)
  claim @done == old @done + result.count * result.length
  claim @done > old @done

  if @done == 0 or @columns.done == @columns.overlap.size {
    prove @done == @rows.done * @route.columns.overlap.size
    prove @route.columns.overlap.size > 0 and @rows.done < @route.rows.overlap.size
    proof {
      item_at(@route, @rows.done, 0, :source)
      item_at(@route, @rows.done, 0, :target)
    }

    (source, target) = @rows.next()
    @source_row = source * @route.columns.sender_size
    @target_row = target * @route.columns.receiver_size
    @columns = @route.columns.overlap.strips()
  }

  spec (r, c) = (@rows.done - 1, @columns.done)
  in_row = @columns.next()
  proof {
    strip_fits(@route, r, in_row, c, :source)
    strip_fits(@route, r, in_row, c, :target)
  }

  strip = in_row.shifted(@source_row, @target_row)
  proof {
    strip_at(@route, r, in_row, c, strip, :source)
    strip_at(@route, r, in_row, c, strip, :target)
  }

  @done += strip.size()
  strip
}

fn RouteWalk.next_span(edit self) -> Span {
  require @done < @size
  claim identical(@route, old @route) and @size == old @size and @done > old @done
  claim @done == old @done + result.strip.count * result.strip.length
  claim is_stretch(result.strip.indexes(:source), @route.indexes(:source), old @done)
  claim is_stretch(result.strip.indexes(:target), @route.indexes(:target), old @done)

  Span { strip: @next() }
}

// The claims about routes are written in these terms.

// The index of each of the route's items in the sender's old list, or in the receiver's new one.
internal spec fn Route.indexes(self, side: Side) -> [Int] {
  opaque

  claim result.size == @rows.overlap.size * @columns.overlap.size
  claim are_distinct(result)
    and all_below(result, @rows.local_size(side) * @columns.local_size(side))
  claim if side is :source or not (@rows.is_backward or @columns.is_backward) { is_rising(result) }

  (rows, columns) = (@rows.overlap.indexes(side), @columns.overlap.indexes(side))
  if side is :source or not (@rows.is_backward or @columns.is_backward) {
    crossed_rises(rows, columns, @columns.local_size(side))
  } else {
    facing_is_distinct(rows, @rows.is_backward)
    facing_is_distinct(columns, @columns.is_backward)
    crossed_is_distinct(rows, columns, @columns.local_size(side))
  }

  crossed_stays_inside(rows, columns, @rows.local_size(side), @columns.local_size(side))
  crossed(rows, columns, @columns.local_size(side))
}

// The link has just those of the receiver's items that were the sender's, and their old indexes.
internal spec fn Link.joins(self, pairing: Pairing, from: Axis, to: Axis) -> Bool {
  opaque
  @sender_size == from.local_size(@sender)
    and @receiver_size == to.local_size(@receiver)
    and @is_backward == pairing.is_backward()
    and (every n, target in @overlap.indexes(:target) {
      position = pairing.source_of(to.position_of(@receiver, target))
      from.owner_of(position) == @sender and from.index_of(position) == @overlap.indexes(:source)[n]
    })
    and every target in 0..@receiver_size {
      if from.owner_of(pairing.source_of(to.position_of(@receiver, target))) == @sender {
        @overlap.indexes(:target).has(target)
      }
    }
}

spec fn Route.row_start(self, r: Int, side: Side) -> Int {
  require 0 <= r < @rows.overlap.size

  @rows.overlap.indexes(side)[r] * @columns.local_size(side)
}
