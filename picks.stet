// Walks through an owner's part of a slice, row by row and a strip at a time.

part of slice

type PickWalk {
  whole: read SlicePart,
  size: Size,
  done: Size = 0,
  rows: ItemWalk,
  columns: StripWalk,
  local_row: Size = 0,  // The latest row, in the owner's list and in the slice's rising order.
  row: Size = 0,
}
  claim @size == @whole.rows.overlap.size * @whole.columns.overlap.size and @done <= @size
  claim identical(@rows.strips.overlap, @whole.rows.overlap)
  claim identical(@columns.overlap, @whole.columns.overlap)
  claim if @done == 0 {
    @rows.done == 0
  } else {
    @whole.rows.overlap.has_item(@local_row, @row, @rows.done - 1)
      and @done == (@rows.done - 1) * @whole.columns.overlap.size + @columns.done
  }

fn SlicePart.walk(self) -> PickWalk {
  claim identical(result.whole, self) and result.done == 0

  PickWalk {
    whole: self,
    size: @size(),
    rows: @rows.overlap.items(),
    columns: @columns.overlap.strips(),
  }
}

fn PickWalk.next(edit self) -> PickSpan {
  require @done < @size
  claim identical(@whole, old @whole)
  claim @size == old @size and @done > old @done
  claim @done == old @done + result.strip.count * result.strip.length
  claim every n in 0..result.strip.count * result.strip.length {
    result.local(n) == @whole.locals()[old @done + n]
      and result.in_slice(n) == @whole.in_slices()[old @done + n]
  }

  if @done == 0 or @columns.done == @columns.overlap.size {
    prove @done == @rows.done * @whole.columns.overlap.size
    prove @whole.columns.overlap.size > 0 and @rows.done < @whole.rows.overlap.size
    (@local_row, @row) = @rows.next()
    @columns = @whole.columns.overlap.strips()
  }

  spec (r, c) = (@rows.done - 1, @columns.done)
  strip = @columns.next()
  proof pick_at(@whole, r, c + strip.count * strip.length - 1)
  span = PickSpan { whole: @whole, local_row: @local_row, row: @row, strip }
  prove every n in 0..strip.count * strip.length {
    span.local(n) == @whole.locals()[@done + n]
      and span.in_slice(n) == @whole.in_slices()[@done + n]
  } by {
    pick_at(@whole, r, c + n)
  }

  @done += strip.size()
  span
}

// One strip of one row, whose indexes are known to be in range.
type PickSpan { whole: read SlicePart, local_row: Size, row: Size, strip: Strip }
  claim @local_row < @whole.rows.local_size and @row < @whole.rows.slice_size
  claim all_below(@strip.indexes(:source), @whole.columns.local_size)
  claim all_below(@strip.indexes(:target), @whole.columns.slice_size)

fn PickSpan.pick(self, run: Int, i: Int) -> Pick {
  spec n = run * @strip.length + i
  require 0 <= run < @strip.count, 0 <= i < @strip.length
  claim result.local == @local(n) and result.in_slice == @in_slice(n)

  (rows, columns) = (@whole.rows, @whole.columns)
  proof {
    strip_item(@strip, run, i, :source)
    strip_item(@strip, run, i, :target)
    mul_monotonic(@local_row + 1, rows.local_size, columns.local_size)
    mul_monotonic(rows.in_slice(@row) + 1, rows.slice_size, columns.slice_size)
  }

  local_column: Size = @strip.source.run_start(run) + i
  column: Size = @strip.target.run_start(run) + i
  Pick {
    local: @local_row * columns.local_size + local_column,
    in_slice: rows.in_slice(@row) * columns.slice_size + columns.in_slice(column),
  }
}

fn AxisPart.in_slice(self, rising_index: Size) -> Int {
  if @is_backward { @slice_size - 1 - rising_index } else { rising_index }
}

// The two halves of the span's nth pick.
spec fn PickSpan.local(self, n: Int) -> Int {
  require 0 <= n < @strip.count * @strip.length

  @local_row * @whole.columns.local_size + @strip.indexes(:source)[n]
}

spec fn PickSpan.in_slice(self, n: Int) -> Int {
  require 0 <= n < @strip.count * @strip.length

  (rows, columns) = (@whole.rows, @whole.columns)
  rows.in_slice(@row) * columns.slice_size + columns.in_slice(Size(@strip.indexes(:target)[n]))
}
