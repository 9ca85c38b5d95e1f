// How a whole array is dealt. Its rows and its columns are each dealt along an axis, which puts the
// owners in a grid. Owners are numbered row by row, and each keeps its own items row by row in one
// list. A one-dimensional array is a single row.

part proofs/division

import ./axis { Axis, Count, Place, product }
import ./indexes {
  all_below, crossed, crossed_from, crossed_has, crossed_rises, crossed_stays_inside, is_rising,
}
import ./lane { Progression }
import ./problem { Problem }
import ./slice { AxisPart, SlicePart, StridedSlice }

pub data Shape { rows: Size, columns: Size }

// A position in the whole array.
pub data Cell { row: Size, column: Size }

pub type Division { pub readonly rows: Axis, pub readonly columns: Axis }
  claim @rows.size * @columns.size <= 1 << 56 and @rows.owners * @columns.owners <= 1 << 56

// A one-dimensional array. Its owners and local indexes are those of the axis, and its row is 0.
pub fn Division.line(take axis: Axis) -> Division {
  claim result.rows.size == 1 and result.rows.owners == 1 and identical(result.columns, axis)

  Division { rows: Axis.single(), columns: axis }
}

// A two-dimensional array, with `rows.owners * columns.owners` owners.
pub fn Division.grid(take rows: Axis, take columns: Axis) -> Division fails Problem {
  claim succeeds
    == (old (rows.size * columns.size) <= 1 << 56 and old (rows.owners * columns.owners) <= 1 << 56)
  claim if succeeds {
    identical(result.rows, rows) and identical(result.columns, columns)
  }

  if product(rows.size, columns.size) is none or product(rows.owners, columns.owners) is none {
    fail :too_large
  }

  Division { rows, columns }
}

pub fn Division.shape(self) -> Shape { Shape { rows: @rows.size, columns: @columns.size } }

pub fn Division.owners(self) -> Count { @rows.owners * @columns.owners }

// The number of the owner that has these two owners' shares of the rows and of the columns.
internal fn Division.owner_at(self, row_owner: Size, column_owner: Size) -> Size {
  require row_owner < @rows.owners, column_owner < @columns.owners

  row_owner * @columns.owners + column_owner
}

// Which owner of the rows, and which owner of the columns, an owner is.
internal fn Division.axis_owners(self, owner: Size) -> (Size, Size) {
  claim result.0 * @columns.owners + result.1 == owner and result.1 < @columns.owners

  (owner / @columns.owners, owner % @columns.owners)
}

// How many rows and columns an owner holds. One that the division doesn't have holds no rows.
pub fn Division.local_shape(self, owner: Size) -> Shape {
  claim result.rows == @rows.local_size(owner / @columns.owners)
  claim result.columns == @columns.local_size(owner % @columns.owners)

  (row_owner, column_owner) = @axis_owners(owner)
  Shape { rows: @rows.local_size(row_owner), columns: @columns.local_size(column_owner) }
}

// How many items an owner holds. One that the division doesn't have holds none.
pub fn Division.local_size(self, owner: Size) -> Size {
  claim never panics
  claim terminates
  claim if owner >= @owners() { result == 0 }

  shape = @local_shape(owner)
  shape.rows * shape.columns
}

// Whether the owner holds any item that's in one of these rows and one of these columns.
internal fn Division.holds_any(self, owner: Size, rows: Progression, columns: Progression) -> Bool {
  claim if @holds(owner, rows, columns) { result }

  (row_owner, column_owner) = @axis_owners(owner)
  @rows.holds_any(row_owner, rows) and @columns.holds_any(column_owner, columns)
}

// Where the item at a position is kept, or none if the position is outside the array.
pub fn Division.locate(self, row: Int, column: Int) -> Place? {
  claim never panics
  claim terminates
  claim (result is not none) == (0 <= row < @rows.size and 0 <= column < @columns.size)
  claim if result is some(place) {
    place.owner < @owners() and @position(place.owner, place.index) == Cell { row, column }
  }

  down = try @rows.locate(row)
  across = try @columns.locate(column)
  width = @columns.local_size(across.owner)
  proof product_grows(down.index + 1, width, @rows.size, @columns.size)
  Place { owner: @owner_at(down.owner, across.owner), index: down.index * width + across.index }
}

// The position of an owner's item, or none if the owner has no item with that index.
pub fn Division.position(self, owner: Size, index: Int) -> Cell? {
  claim never panics
  claim terminates
  claim (result is not none) == (0 <= index < @local_size(owner))
  claim if result is some(cell) { cell.row < @rows.size and cell.column < @columns.size }
  claim if result is some(cell) { @position_of(owner, index) == (cell.row, cell.column) }

  (row_owner, column_owner) = @axis_owners(owner)
  width = @columns.local_size(column_owner)
  if index < 0 or width == 0 { return none }
  Cell {
    row: try @rows.position(row_owner, index / width),
    column: try @columns.position(column_owner, index % width),
  }
}

// An owner's part of the items that are in both a slice of the rows and a slice of the columns. It
// fails if either has no step, or is outside the array.
pub fn Division.part_of(self, owner: Size, rows: StridedSlice, columns: StridedSlice) -> SlicePart
    fails Problem {
  claim succeeds == (rows.fits(@rows.size) and columns.fits(@columns.size))
  claim if succeeds {
    result.slice_size() == rows.size() * columns.size()
      and @is_part(owner, rows, columns, result.locals(), result.in_slices())
  }

  (row_owner, column_owner) = @axis_owners(owner)
  down = rows.part_in(@rows, row_owner)
  across = columns.part_in(@columns, column_owner)
  proof {
    product_grows(down.local_size, across.local_size, @rows.size, @columns.size)
    product_grows(down.slice_size, across.slice_size, @rows.size, @columns.size)
    parts_cross(self, owner, rows, columns, down, across)
  }

  SlicePart.of_grid(down, across)
}

// No position is kept in two places, since an item's position leads back to that item.
pub proof fn position_leads_back(division: Division, owner: Size, index: Size) {
  claim if division.position(owner, index) is some(cell) {
    division.locate(cell.row, cell.column) == Place { owner, index }
  }

  (row_owner, column_owner) = division.axis_owners(owner)
  width = division.columns.local_size(column_owner)
  if width > 0 {
    axis.position_leads_back(division.rows, row_owner, index / width)
    axis.position_leads_back(division.columns, column_owner, index % width)
  }
}

// The claims about divisions are written in these terms.

// The two halves of what `locate` returns, or -1 for a position that's outside the array.
pub spec fn Division.owner_of(self, row: Int, column: Int) -> Int {
  opaque

  claim -1 <= result < @owners()
  claim (result >= 0) == (0 <= row < @rows.size and 0 <= column < @columns.size)

  if not (0 <= row < @rows.size and 0 <= column < @columns.size) { return -1 }
  if @locate(row, column) is some(place) { place.owner } else { -1 }
}

pub spec fn Division.index_of(self, row: Int, column: Int) -> Int {
  opaque
  if not (0 <= row < @rows.size and 0 <= column < @columns.size) { return -1 }
  if @locate(row, column) is some(place) { place.index } else { -1 }
}

internal spec fn Division.holds(self, owner: Int, rows: Progression, columns: Progression) -> Bool {
  @rows.holds(owner / @columns.owners, rows) and @columns.holds(owner % @columns.owners, columns)
}

// What `position` returns, for an item that the owner has.
pub spec fn Division.position_of(self, owner: Size, index: Int) -> (Int, Int) {
  (row_owner, column_owner) = @axis_owners(owner)
  width = max(@columns.local_size(column_owner), 1)
  (@rows.position_of(row_owner, index / width), @columns.position_of(column_owner, index % width))
}

// These are an owner's items that are in both slices, by their indexes in its list and in the whole
// slice. They're in the order of its list, so none is there twice, and none is left out.
pub spec fn Division.is_part(
  self,
  owner: Int,
  rows: StridedSlice,
  columns: StridedSlice,
  locals: [Int],
  in_slices: [Int],
) -> Bool {
  is_rising(locals)
    and locals.size == in_slices.size
    and all_below(in_slices, rows.size() * columns.size())
    and (every n, index in in_slices {
      (row, column) = picked(rows, columns, index)
      @owner_of(row, column) == owner and @index_of(row, column) == locals[n]
    })
    and every index in 0..rows.size() * columns.size() {
      (row, column) = picked(rows, columns, index)
      if @owner_of(row, column) == owner { in_slices.has(index) }
    }
}

// The row and column of one of a slice's items, which are counted row by row.
pub spec fn picked(rows: StridedSlice, columns: StridedSlice, index: Int) -> (Int, Int) {
  width = max(columns.size(), 1)
  (rows.position(index / width), columns.position(index % width))
}
