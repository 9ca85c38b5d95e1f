// Strided slices, and each owner's part of one.

import ./comb { Comb }
import ./overlap { Overlap }
import ./problem { Problem }

// The positions `start`, `start + step` and so on, stopping before `stop`. A negative step goes
// backward. A negative position doesn't count from the end, so a `stop` of -1 goes down to 0.
pub data StridedSlice { start: Int, stop: Int, step: Int = 1 }

// One of an owner's items that's in a slice: its index in the owner's list, and in the whole slice.
// A two-dimensional slice counts its items row by row.
pub data Pick { local: Size, in_slice: Size }

// An owner's part of a slice along one axis. The overlap's target is the slice in rising order.
internal type AxisPart { overlap: Overlap, slice_size: Size, is_backward: Bool }

// The items of a slice that one owner holds.
pub type SlicePart { rows: AxisPart, columns: AxisPart, local_width: Size }

// The part of the slice that's in `share`, which is one owner's share of an axis of this size.
internal fn StridedSlice.part_in(self, share: Comb, axis_size: Size) -> AxisPart fails Problem {
  if @step == 0 { fail :zero_step }
  is_backward = @step < 0
  is_empty = if is_backward { @stop >= @start } else { @stop <= @start }
  if is_empty {
    return AxisPart { overlap: Overlap.of(share, Comb.solid(0, 0)), slice_size: 0, is_backward }
  }

  // The slice's numbers can be any Ints, so their differences may not fit in one.
  steps = (i128(@stop) - @step.sign() - @start) / @step
  last = Int(@start + steps * @step)
  for position in [@start, last] {
    if not (0 <= position < axis_size) { fail :slice_outside(position) }
  }

  start = min(@start, last)
  end = max(@start, last) + 1
  picked = if end - start == steps + 1 {
    Comb.solid(start, end)
  } else {
    Comb { start, end, width: 1, period: @step.abs() }
  }

  AxisPart { overlap: Overlap.of(share, picked), slice_size: Int(steps + 1), is_backward }
}

fn AxisPart.in_slice(self, rising_index: Int) -> Int {
  if @is_backward { @slice_size - 1 - rising_index } else { rising_index }
}

internal fn SlicePart.of_grid(
  take rows: AxisPart,
  take columns: AxisPart,
  local_width: Size,
) -> SlicePart {
  SlicePart { rows, columns, local_width }
}

internal fn SlicePart.of_line(take columns: AxisPart) -> SlicePart {
  only_row = Comb.solid(0, 1)
  rows = AxisPart { overlap: Overlap.of(only_row, only_row), slice_size: 1, is_backward: false }
  SlicePart { rows, columns, local_width: 0 }
}

// How many of the slice's items the owner holds.
pub fn SlicePart.size(self) -> Size { @rows.overlap.size * @columns.overlap.size }

// How many items the whole slice has.
pub fn SlicePart.slice_size(self) -> Size { @rows.slice_size * @columns.slice_size }

// Visits the owner's items in the order of its own list, even if the slice goes backward. It stops
// at the first call that fails.
pub fn SlicePart.each<E>(self, visit: fn(Pick) fails E) fails E {
  if @size() == 0 { return }  // There may be any number of rows with no columns.
  @rows.overlap.each((local_row, row, _) => {
    local_start = local_row * @local_width
    slice_start = @rows.in_slice(row) * @columns.slice_size
    @columns.overlap.each((local_column, column, _) => {
      visit(Pick {
        local: local_start + local_column,
        in_slice: slice_start + @columns.in_slice(column),
      })
    })
  })
}

// The items that `each` visits.
pub fn SlicePart.list(self) -> List<Pick> {
  var picks = List<Pick>()
  @each(pick => picks.push(pick))
  picks
}
