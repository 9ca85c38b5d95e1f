// The ends of a copy, each built both as a section and by the slow model.

import ./division { Shape }
import ./helpers { strided }
import ./model { Dealing, Grid, LargeDealing, walked }
import ./section { Section }
import ./slice { StridedSlice }

// One end of a copy in the model: each owner's items, and the slice's items in the slice's order.
// An item is named by its position.
pub data Dealt { section: Section, hands: List<List<Int>>, picked: List<Int> }

pub type PaddedStride = Int where 1 <= it <= 7
pub type Margin = Int where 0 <= it <= 9

// A slice of any number of items, and an axis that leaves a margin on each side of it.
pub data PaddedSlice { front: Margin, back: Margin, stride: PaddedStride, is_backward: Bool }

pub fn PaddedSlice.axis_size(self, count: Int) -> Int {
  @front + max(count - 1, 0) * @stride + 1 + @back
}

pub fn PaddedSlice.slice(self, count: Int) -> StridedSlice {
  last = @front + (count - 1) * @stride
  if count == 0 { return strided(@front, @front, @stride) }
  if @is_backward {
    strided(last, @front - 1, -@stride)
  } else {
    strided(@front, last + 1, @stride)
  }
}

pub fn dealt_line(dealing: Dealing, size: Int, slice: StridedSlice) -> Dealt {
  Dealt {
    section: Section.line(model.built(dealing, size), slice),
    hands: model.hands(dealing, size),
    picked: walked(slice),
  }
}

pub data PaddedGrid { grid: Grid, rows: PaddedSlice, columns: PaddedSlice }

pub fn dealt_grid(grid: Grid, shape: Shape, rows: StridedSlice, columns: StridedSlice) -> Dealt {
  Dealt {
    section: Section.grid(model.built_grid(grid, shape.rows, shape.columns), rows, columns),
    hands: model.grid_hands(grid, shape.rows, shape.columns),
    picked: walked(rows)
      .flat_map(row => walked(columns).map(column => row * shape.columns + column)),
  }
}

pub fn PaddedGrid.dealt(self, rows: Int, columns: Int) -> Dealt {
  shape = Shape { rows: @rows.axis_size(rows), columns: @columns.axis_size(columns) }
  dealt_grid(@grid, shape, @rows.slice(rows), @columns.slice(columns))
}

pub fn dealt_large(dealing: LargeDealing, padded: PaddedSlice, count: Int) -> Dealt {
  Dealt {
    section: Section.line(model.built_large(dealing, padded.axis_size(count)), padded.slice(count)),
    hands: model.large_hands(dealing, padded.axis_size(count)),
    picked: walked(padded.slice(count)),
  }
}
