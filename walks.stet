// Walks through an overlap in the order of its positions, a strip or an item at a time. A walk
// counts the items that it has given, and is over when that is the overlap's size.

part of overlap

internal type StripWalk {
  pub readonly overlap: read Overlap,
  pub readonly done: Size = 0,
  turn: Size = 0,  // After the last turn of the cycle, the walk is in the overlap's `rest`.
  at: Size = 0,
}
  claim @done <= @overlap.size and @overlap.is_place(@turn, @at, @done)

internal fn Overlap.strips(self) -> StripWalk {
  claim identical(result.overlap, self) and result.done == 0

  StripWalk { overlap: self }
}

internal inline fn StripWalk.next(edit self) -> Strip {
  proved require @done < @overlap.size
  claim identical(@overlap, old @overlap) and @overlap.has_strip(result, old @done)
  claim @done == old @done + result.count * result.length
  claim @done > old @done

  if @turn == @overlap.cycles {
    proof {
      rest_strip_at(@overlap, @at, :source)
      rest_strip_at(@overlap, @at, :target)
    }

    strip = @overlap.rest[@at]
    @at += 1
    @done += strip.size()
    return strip
  }

  proof {
    cycle_strip_fits(@overlap, @turn, @at, :source)
    cycle_strip_fits(@overlap, @turn, @at, :target)
  }

  strip = @overlap.cycle[@at].shifted(@turn * @overlap.source_shift, @turn * @overlap.target_shift)
  proof {
    cycle_strip_at(@overlap, @turn, @at, strip, :source)
    cycle_strip_at(@overlap, @turn, @at, strip, :target)
  }

  @at += 1
  @done += strip.size()
  if @at == @overlap.cycle.size { (@turn, @at) = (@turn + 1, 0) }
  strip
}

internal type ItemWalk {
  pub readonly strips: StripWalk,
  pub readonly done: Size = 0,

  // The place in the latest strip. There's none while `done` is as far as the strips have come.
  strip: Strip = no_strip,
  run: Size = 0,
  at: Size = 0,
}
  claim @done <= @strips.done
  claim if @done < @strips.done {
    first = @strips.done - @strip.count * @strip.length
    @strips.overlap.has_strip(@strip, first)
      and @run < @strip.count
      and @at < @strip.length
      and @done == first + @run * @strip.length + @at
  }

const no_track = Track { start: 0, step: 1 }
const no_strip = Strip { length: 1, count: 1, source: no_track, target: no_track }

internal fn Overlap.items(self) -> ItemWalk {
  claim identical(result.strips.overlap, self) and result.done == 0

  ItemWalk { strips: @strips() }
}

// Returns the next position's index in the source and in the target.
internal inline fn ItemWalk.next(edit self) -> (Size, Size) {
  proved require @done < @strips.overlap.size
  claim identical(@strips.overlap, old @strips.overlap) and @done == old @done + 1
  claim @strips.overlap.has_item(result.0, result.1, old @done)

  if @done == @strips.done { (@strip, @run, @at) = (@strips.next(), 0, 0) }
  proof {
    first = @strips.done - @strip.count * @strip.length
    item_at(@strips.overlap, @strip, first, @run, @at, :source)
    item_at(@strips.overlap, @strip, first, @run, @at, :target)
  }

  source: Size = @strip.source.run_start(@run) + @at
  target: Size = @strip.target.run_start(@run) + @at
  @done += 1
  @at += 1
  if @at == @strip.length { (@run, @at) = (@run + 1, 0) }
  (source, target)
}

// A walk that has come to this strip on this turn has given this many items.
spec fn Overlap.is_place(self, turn: Int, at: Int, done: Int) -> Bool {
  if turn < @cycles {
    0 <= at < @cycle.size and done == @done_before(turn, at)
  } else {
    turn == @cycles
      and 0 <= at <= @rest.size
      and done == @done_before(turn, 0) + listed(@rest[..at], :source).size
  }
}
