// Walks through an overlap in the order of its positions, a strip or an item at a time. A walk
// counts the items that it has given, and is over when that is the overlap's size.

part of overlap

internal type StripWalk {
  pub readonly overlap: read Overlap,
  pub readonly done: Size = 0,
  cycle: Size = 0,  // After the last cycle, the walk is in the overlap's `rest`.
  turn: Size = 0,
  at: Size = 0,
}
  claim @done <= @overlap.size and @overlap.is_place(@cycle, @turn, @at, @done)

internal fn Overlap.strips(self) -> StripWalk {
  claim identical(result.overlap, self) and result.done == 0

  StripWalk { overlap: self }
}

internal inline fn StripWalk.next(edit self) -> Strip {
  proved require @done < @overlap.size
  claim identical(@overlap, old @overlap) and @overlap.has_strip(result, old @done)
  claim @done == old @done + result.count * result.length
  claim @done > old @done

  if @cycle == @overlap.cycles.size {
    proof {
      rest_strip_at(@overlap, @at, :source)
      rest_strip_at(@overlap, @at, :target)
    }

    strip = @overlap.rest[@at]
    @at += 1
    @done += strip.size()
    return strip
  }

  cycle = @overlap.cycles[@cycle]
  strip = @overlap.cycle_strip(@cycle, @turn, @at)
  @at += 1
  @done += strip.size()
  if @at == cycle.strips.size {
    (@turn, @at) = (@turn + 1, 0)
    if @turn == cycle.turns { (@cycle, @turn) = (@cycle + 1, 0) }
  }

  strip
}

// A walk that has given every strip, so that it can go back over them.
fn Overlap.strips_from_end(self) -> StripWalk {
  claim identical(result.overlap, self) and result.done == @size

  StripWalk { overlap: self, done: @size, cycle: @cycles.size, at: @rest.size }
}

// Takes back the latest strip, and returns it.
fn StripWalk.previous(edit self) -> Strip {
  proved require @done > 0
  claim identical(@overlap, old @overlap) and @overlap.has_strip(result, @done)
  claim @done == old @done - result.count * result.length

  if @cycle == @overlap.cycles.size and @at > 0 {
    proof {
      rest_strip_at(@overlap, @at - 1, :source)
      rest_strip_at(@overlap, @at - 1, :target)
    }

    @at -= 1
    strip = @overlap.rest[@at]
    @done -= strip.size()
    return strip
  }

  if @at == 0 {
    if @turn == 0 {
      proof unrolled_at(@overlap.cycles, @cycle - 1, :source)
      @cycle -= 1
      @turn = @overlap.cycles[@cycle].turns
    }

    (@turn, @at) = (@turn - 1, @overlap.cycles[@cycle].strips.size)
  }

  @at -= 1
  strip = @overlap.cycle_strip(@cycle, @turn, @at)
  @done -= strip.size()
  strip
}

// One of a cycle's strips, as it is on one of its turns.
inline fn Overlap.cycle_strip(self, number: Size, turn: Size, at: Size) -> Strip {
  spec before = unrolled(@cycles[..number], :source).size
  proved require number < @cycles.size
  proved require turn < @cycles[number].turns and at < @cycles[number].strips.size
  claim @has_strip(result, before + @cycles[number].done_before(turn, at))
  claim @cycles[number].done_before(turn, at + 1)
    == @cycles[number].done_before(turn, at) + result.count * result.length

  cycle = @cycles[number]
  proof {
    cycle_strip_fits(self, number, turn, at, :source)
    cycle_strip_fits(self, number, turn, at, :target)
  }

  strip = cycle.strips[at].shifted(turn * cycle.source_shift, turn * cycle.target_shift)
  proof {
    cycle_strip_at(self, number, turn, at, strip, :source)
    cycle_strip_at(self, number, turn, at, strip, :target)
  }

  strip
}

internal type ItemWalk {
  pub readonly strips: StripWalk,
  pub readonly done: Size = 0,

  // The place in the latest strip. There's none while `done` is as far as the strips have come.
  strip: Strip = no_strip,
  run: Size = 0,
  at: Size = 0,
}
  claim @done <= @strips.done
  claim if @done < @strips.done {
    first = @strips.done - @strip.count * @strip.length
    @strips.overlap.has_strip(@strip, first)
      and @run < @strip.count
      and @at < @strip.length
      and @done == first + @run * @strip.length + @at
  }

const no_track = Track { start: 0, step: 1 }
const no_strip = Strip { length: 1, count: 1, source: no_track, target: no_track }

internal fn Overlap.items(self) -> ItemWalk {
  claim identical(result.strips.overlap, self) and result.done == 0

  ItemWalk { strips: @strips() }
}

// Returns the next position's index in the source and in the target.
internal inline fn ItemWalk.next(edit self) -> (Size, Size) {
  proved require @done < @strips.overlap.size
  claim identical(@strips.overlap, old @strips.overlap) and @done == old @done + 1
  claim @strips.overlap.has_item(result.0, result.1, old @done)

  if @done == @strips.done { (@strip, @run, @at) = (@strips.next(), 0, 0) }
  proof {
    first = @strips.done - @strip.count * @strip.length
    item_at(@strips.overlap, @strip, first, @run, @at, :source)
    item_at(@strips.overlap, @strip, first, @run, @at, :target)
  }

  source: Size = @strip.source.run_start(@run) + @at
  target: Size = @strip.target.run_start(@run) + @at
  @done += 1
  @at += 1
  if @at == @strip.length { (@run, @at) = (@run + 1, 0) }
  (source, target)
}

// A walk that has come to this strip, on this turn of this cycle, has given this many items.
spec fn Overlap.is_place(self, number: Int, turn: Int, at: Int, done: Int) -> Bool {
  if 0 <= number < @cycles.size {
    cycle = @cycles[number]
    0 <= turn < cycle.turns
      and 0 <= at < cycle.strips.size
      and done == unrolled(@cycles[..number], :source).size + cycle.done_before(turn, at)
  } else {
    number == @cycles.size
      and turn == 0
      and 0 <= at <= @rest.size
      and done == unrolled(@cycles, :source).size + listed(@rest[..at], :source).size
  }
}
