// Walks through one side of an overlap, forward or backward, in stretches of evenly spaced indexes.
// Two such walks can go in step even if their strips don't line up.

part of overlap

internal data Stretch { start: Size, step: Distance, count: Count }

// Pairs the indexes of two stretches, for as long as both last.
internal inline fn Stretch.beside(self, target: Stretch) -> Strip {
  Strip {
    length: 1,
    count: min(@count, target.count),
    source: Track { start: @start, step: @step },
    target: Track { start: target.start, step: target.step },
  }
}

internal type SideWalk {
  pub readonly strips: StripWalk,
  pub readonly side: Side,
  pub readonly is_backward: Bool,

  // The latest strip has the walk's indexes from `first` up to `past`.
  strip: Strip = no_strip,
  pub readonly first: Size = 0,
  pub readonly past: Size = 0,
}
  claim @strips.done == if @is_backward { @strips.overlap.size - @past } else { @past }
  claim @first == @past
    or (@past == @first + @strip.count * @strip.length
      and @strips.overlap.has_strip(@strip, if @is_backward { @strips.done } else { @first }))

internal fn Overlap.side_walk(self, side: Side, is_backward: Bool) -> SideWalk {
  claim result.is_over(self, side, is_backward) and result.first == 0 and result.past == 0

  SideWalk { strips: if is_backward { @strips_from_end() } else { @strips() }, side, is_backward }
}

// The stretch that begins after `done` of the walk's indexes. Each call has to begin within the
// stretch before it, or just past that.
internal inline fn SideWalk.stretch_after(edit self, done: Size) -> Stretch {
  spec indexes = facing((old self).strips.overlap.indexes(old @side), old @is_backward)
  proved require @first <= done <= @past and done < @strips.overlap.size
  claim @is_over((old self).strips.overlap, old @side, old @is_backward)
  claim @first <= done and done + result.count <= @past <= @strips.overlap.size
  claim result.start == indexes[done]
  claim every i in 0..result.count { indexes[done + i] == result.start + i * result.step }

  if done == @past {
    @strip = if @is_backward { @strips.previous() } else { @strips.next() }
    (@first, @past) = (done, done + @strip.size())
  }

  n = if @is_backward { @past - 1 - done } else { done - @first }
  @strip.stretch_from(n, @side, @is_backward)
}

// The longest stretch from the strip's nth item, in one direction.
inline fn Strip.stretch_from(self, n: Int, side: Side, is_backward: Bool) -> Stretch {
  spec indexes = @indexes(side)
  proved require 0 <= n < @count * @length <= 1 << 56 and all_below(indexes, 1 << 56)
  claim result.count <= if is_backward { n + 1 } else { @count * @length - n }
  claim every i in 0..result.count {
    indexes[if is_backward { n - i } else { n + i }] == result.start + i * result.step
  }

  // The whole stretch that the item is in, and its place there.
  track = if side is :source { @source } else { @target }
  proof run_at(self, n / @length, side)

  (whole, at) = if @length == 1 {
    (Stretch { start: track.start, step: track.step, count: @count }, n)
  } else if track.step == @length {
    (Stretch { start: track.start, step: 1, count: @size() }, n)
  } else {
    (Stretch { start: track.run_start(n / @length), step: 1, count: @length }, n % @length)
  }

  prove every i in n - at..n - at + whole.count {
    indexes[i] == whole.start + (i - n + at) * whole.step
  } by {
    item_of_strip(self, i, side)
  }

  start = whole.start + at * whole.step
  if is_backward {
    Stretch { start, step: -whole.step, count: at + 1 }
  } else {
    Stretch { start, step: whole.step, count: whole.count - at }
  }
}

internal spec fn SideWalk.is_over(self, overlap: Overlap, side: Side, is_backward: Bool) -> Bool {
  identical(@strips.overlap, overlap) and @side == side and @is_backward == is_backward
}
