// Strided slices, and each owner's part of one. A `StridedSlice` is what a user wrote, and checking
// it against an axis gives a `Progression`. To find an owner's part, that's made into a `Comb`,
// which can be overlapped with the owner's share.

part picks, proofs/slice

import ./axis { Axis, share_indexes }
import ./comb { Comb }
import ./indexes {
  all_below, crossed, crossed_at, crossed_from, crossed_stays_inside, is_rising, rising_is_few,
}
import ./lane { Progression }
import ./overlap { ItemWalk, Overlap, Strip, StripWalk, shared, strip_item }
import ./problem { Problem }

// The positions `start`, `start + step` and so on, stopping before `stop`. A negative step goes
// backward. A negative position doesn't count from the end, so a `stop` of -1 goes down to 0, and
// a slice that a negative end leaves empty, such as from 1 up to -1, is refused as outside the
// array.
pub data StridedSlice { start: Int, stop: Int, step: Int = 1 }

// One of an owner's items that's in a slice: its index in the owner's list, and in the whole slice.
// A two-dimensional slice counts its items row by row.
pub data Pick { local: Size, in_slice: Size }

// An owner's part of a slice along one axis. The overlap's target is the slice in rising order.
internal type AxisPart {
  overlap: Overlap,
  pub readonly local_size: Size,
  pub readonly slice_size: Size,
  is_backward: Bool,
}
  claim is_rising(@overlap.indexes(:source)) and all_below(@overlap.indexes(:source), @local_size)
  claim all_below(@overlap.indexes(:target), @slice_size)

// The items of a slice that one owner holds.
pub type SlicePart { rows: AxisPart, columns: AxisPart }
  claim @rows.local_size * @columns.local_size <= 1 << 56
  claim @rows.slice_size * @columns.slice_size <= 1 << 56

// The part of the slice that one owner of an axis holds.
internal fn StridedSlice.part_in(self, axis: Axis, owner: Size) -> AxisPart fails Problem {
  claim succeeds == @fits(axis.size)
  claim if succeeds {
    result.local_size == axis.local_size(owner)
      and result.slice_size == @size() <= axis.size
      and @is_part(axis, owner, result.locals(), result.in_slices())
  }

  along = @progression(axis.size)
  picked = rising_comb(along)
  share = axis.share(owner)
  overlap = Overlap.of(share, picked)
  prove @is_comb(picked) by {
    if along.size > 0 {
      prove along.at(0) == @position(0) and along.at(along.size - 1) == @position(along.size - 1)
      prove along.size == 1 or along.at(1) == @position(1)
      slice_is_comb(self, picked)
    }
  }

  proof {
    share_indexes(axis, owner, share, shared(share, picked), overlap.indexes(:source))
    overlap_is_in_slice(self, overlap, share, picked)
  }

  found = AxisPart {
    overlap,
    local_size: axis.local_size(owner),
    slice_size: along.size,
    is_backward: @step < 0,
  }

  proof overlap_is_part(self, axis, owner, share, picked, found)
  found
}

// Checks the slice against an axis, and gives its positions in its own order.
internal fn StridedSlice.progression(self, axis_size: Size) -> Progression fails Problem {
  claim succeeds == @fits(axis_size)
  claim if succeeds {
    result.size == @size() <= axis_size and result.fits(axis_size)
  }

  claim if succeeds {
    every index in 0..@size() { result.at(index) == @position(index) }
  }

  if @step == 0 { fail :zero_step }
  is_empty = if @step < 0 { @stop >= @start } else { @stop <= @start }
  if is_empty {
    // Whoever wrote 1:-1 meant to count from the end, and wouldn't notice that they got nothing.
    if @start != @stop and axis_size > 0 {
      if @start < 0 { fail :slice_outside(@start) }
      if @stop < 0 { fail :slice_outside(@stop) }
    }

    return Progression { first: 0, step: 1, size: 0 }
  }

  // The slice's numbers can be any Ints, so their differences may not fit in one.
  steps = (i128(@stop) - @step.sign() - @start) / @step
  prove steps == @size() - 1
  proof ends_bound_slice(self, axis_size)
  last = Int(@start + steps * @step)
  if not (0 <= @start < axis_size) { fail :slice_outside(@start) }
  if not (0 <= last < axis_size) { fail :slice_outside(last) }

  // A step that's never taken may be any number.
  Progression { first: @start, step: if steps > 0 { @step } else { 1 }, size: Int(steps) + 1 }
}

// A slice's positions in rising order, whichever way it goes.
fn rising_comb(along: Progression) -> Comb {
  if along.size == 0 { return Comb.solid(0, 0) }
  last = along.position(along.size - 1)
  (start, end) = (min(along.first, last), max(along.first, last) + 1)
  if end - start == along.size {
    Comb.solid(start, end)
  } else {
    Comb { start, end, width: 1, period: along.stride() }
  }
}

internal fn SlicePart.of_grid(take rows: AxisPart, take columns: AxisPart) -> SlicePart {
  proved require rows.local_size * columns.local_size <= 1 << 56
  proved require rows.slice_size * columns.slice_size <= 1 << 56
  claim result.slice_size() == rows.slice_size * columns.slice_size
  claim result.locals() == crossed(rows.locals(), columns.locals(), columns.local_size)
  claim result.in_slices() == crossed(rows.in_slices(), columns.in_slices(), columns.slice_size)

  SlicePart { rows, columns }
}

internal fn SlicePart.of_line(take columns: AxisPart) -> SlicePart {
  claim result.slice_size() == columns.slice_size
  claim result.locals() == columns.locals() and result.in_slices() == columns.in_slices()

  only_row = Comb.solid(0, 1)
  overlap = Overlap.of(only_row, only_row)
  proof one_row_shared(only_row)
  rows = AxisPart { overlap, local_size: 1, slice_size: 1, is_backward: false }
  prove rows.locals() == [0] and rows.in_slices() == [0]
  proof {
    one_row_crossed(columns.locals(), columns.local_size)
    one_row_crossed(columns.in_slices(), columns.slice_size)
  }

  SlicePart { rows, columns }
}

// How many of the slice's items the owner holds.
pub fn SlicePart.size(self) -> Size {
  claim never panics
  claim result == @locals().size == @in_slices().size

  proof {
    rising_is_few(@rows.locals(), @rows.local_size)
    rising_is_few(@columns.locals(), @columns.local_size)
    product_grows(@rows.overlap.size, @columns.overlap.size, @rows.local_size, @columns.local_size)
  }

  @rows.overlap.size * @columns.overlap.size
}

// How many items the whole slice has.
pub fn SlicePart.slice_size(self) -> Size { @rows.slice_size * @columns.slice_size }

// Visits the owner's items in the order of its own list, even if the slice goes backward. It stops
// at the first call that fails.
pub fn SlicePart.each<E>(self, visit: fn(Pick) fails E) fails E {
  // The nth call gets the nth item, and there's a call for each.
  claim before visit_pick(pick, _) {
    n = visit_pick.calls.size
    @locals().get(n) == pick.local and @in_slices().get(n) == pick.in_slice
  } except [visit]

  claim if succeeds { visit_pick.calls.size == @size() } except [visit]

  // This is the loop of `list`. It runs a user's closure, so it mustn't have guards (see NOTES.md).
  var walk = @walk()
  while walk.done < walk.size {
    invariant identical(walk.whole, self) and visit_pick.calls.size == walk.done
    decreases walk.size - walk.done

    spec done = walk.done
    span = walk.next()
    for run in 0..span.strip.count {
      invariant visit_pick.calls.size == done + run * span.strip.length

      for i in 0..span.strip.length {
        invariant visit_pick.calls.size == done + run * span.strip.length + i

        visit_pick(span.pick(run, i), visit)
      }
    }
  }
}

// A claim can count the calls of this, and can't count those of a closure.
fn visit_pick<E>(pick: Pick, visit: fn(Pick) fails E) fails E { visit(pick) }

// The items that `each` visits.
pub fn SlicePart.list(self) -> List<Pick> {
  claim result.size == @size() and @begins_with(result)

  var picks = List<Pick>(), walk = @walk()
  while walk.done < walk.size {
    invariant identical(walk.whole, self) and picks.size == walk.done and @begins_with(picks)
    decreases walk.size - walk.done

    spec done = walk.done
    span = walk.next()
    for run in 0..span.strip.count {
      invariant picks.size == done + run * span.strip.length and @begins_with(picks)

      for i in 0..span.strip.length {
        invariant picks.size == done + run * span.strip.length + i and @begins_with(picks)

        proof strip_item(span.strip, run, i, :source)
        picks.push(span.pick(run, i))
      }
    }
  }

  picks
}

// The claims about slices are written in these terms.

pub spec fn StridedSlice.position(self, index: Int) -> Int { @start + index * @step }

// How many positions come before `stop`.
pub spec fn StridedSlice.size(self) -> Int {
  claim result >= 0
  claim if @step > 0 {
    @position(result) >= @stop and (result == 0 or @position(result - 1) < @stop)
  }

  claim if @step < 0 {
    @position(result) <= @stop and (result == 0 or @position(result - 1) > @stop)
  }

  if @step > 0 and @start < @stop { return (@stop - 1 - @start) / @step + 1 }
  if @step < 0 and @start > @stop { (@start - 1 - @stop) / -@step + 1 } else { 0 }
}

// It has a step, it isn't empty by a negative end, and all of its positions are inside an axis of
// this size.
pub spec fn StridedSlice.fits(self, axis_size: Int) -> Bool {
  @step != 0
    and not (@size() == 0 and @start != @stop and (@start < 0 or @stop < 0) and axis_size > 0)
    and every index in 0..@size() { 0 <= @position(index) < axis_size }
}

// These are an owner's items that are in the slice, by their indexes in its list and in the slice.
// They're in the order of its list, so none is there twice, and none is left out.
pub spec fn StridedSlice.is_part(
  self,
  axis: Axis,
  owner: Int,
  locals: [Int],
  in_slices: [Int],
) -> Bool {
  is_rising(locals)
    and locals.size == in_slices.size
    and all_below(in_slices, @size())
    and (every n, index in in_slices {
      axis.owner_of(@position(index)) == owner and axis.index_of(@position(index)) == locals[n]
    })
    and every index in 0..@size() {
      if axis.owner_of(@position(index)) == owner { in_slices.has(index) }
    }
}

// The `local` of each of the part's picks, and its `in_slice`.
pub spec fn SlicePart.locals(self) -> [Int] {
  crossed(@rows.locals(), @columns.locals(), @columns.local_size)
}

pub spec fn SlicePart.in_slices(self) -> [Int] {
  crossed(@rows.in_slices(), @columns.in_slices(), @columns.slice_size)
}

// These are the part's first picks, in order.
pub spec fn SlicePart.begins_with(self, picks: [Pick]) -> Bool {
  picks.size <= @size() and every n, pick in picks {
    pick.local == @locals()[n] and pick.in_slice == @in_slices()[n]
  }
}

internal spec fn AxisPart.locals(self) -> [Int] {
  claim all_below(result, @local_size)

  @overlap.indexes(:source)
}

internal spec fn AxisPart.in_slices(self) -> [Int] {
  claim result.size == @overlap.size and all_below(result, @slice_size)

  @overlap.indexes(:target).map(index => if @is_backward { @slice_size - 1 - index } else { index })
}

// An index in the slice, as it's counted from the lowest position. It also converts back.
spec fn StridedSlice.rising(self, index: Int) -> Int {
  if @step < 0 { @size() - 1 - index } else { index }
}

// The comb has just the slice's positions.
spec fn StridedSlice.is_comb(self, comb: Comb) -> Bool {
  (every index in 0..@size() {
    comb.has(@position(index)) and comb.index(@position(index)) == @rising(index)
  })
    and every position: Size {
      if comb.has(position) {
        0 <= comb.index(position) < @size() and @position(@rising(comb.index(position))) == position
      }
    }
}
