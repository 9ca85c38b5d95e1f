// Why what's true along each axis is true of the grid.

part of division

// Who holds a position and where, by its row and its column.
pub proof fn is_located(whole: Division, row: Int, column: Int) {
  spec (owner, index) = (whole.owner_of(row, column), whole.index_of(row, column))
  spec (row_owner, column_owner) = (whole.rows.owner_of(row), whole.columns.owner_of(column))

  require 0 <= row < whole.rows.size, 0 <= column < whole.columns.size

  claim 0 <= owner < whole.owners() and owner == row_owner * whole.columns.owners + column_owner
  claim owner / whole.columns.owners == row_owner and owner % whole.columns.owners == column_owner
  claim index
    == whole.rows.index_of(row) * whole.columns.local_size(Size(column_owner))
      + whole.columns.index_of(column)
  claim whole.locate(row, column) is some(place) and place.owner == owner and place.index == index

  axis.is_located(whole.rows, Size(row))
  axis.is_located(whole.columns, Size(column))
  index_splits(row_owner, column_owner, whole.columns.owners)
  unfold whole.owner_of(row, column)
  unfold whole.index_of(row, column)
}

pub proof fn leads_back(whole: Division, row: Int, column: Int) {
  spec (owner, index) = (whole.owner_of(row, column), whole.index_of(row, column))

  require 0 <= row < whole.rows.size, 0 <= column < whole.columns.size

  claim 0 <= index < whole.local_size(Size(owner))
  claim whole.position_of(Size(owner), index) == (row, column)

  is_located(whole, row, column)
  prove whole.position(Size(owner), index) is some(cell)
    and cell.row == row
    and cell.column == column
}

proof fn parts_cross(
  whole: Division,
  owner: Size,
  rows: StridedSlice,
  columns: StridedSlice,
  down: AxisPart,
  across: AxisPart,
) {
  spec (row_owner, column_owner) = (owner / whole.columns.owners, owner % whole.columns.owners)
  spec locals = crossed(down.locals(), across.locals(), across.local_size)
  spec in_slices = crossed(down.in_slices(), across.in_slices(), columns.size())

  require rows.fits(whole.rows.size), columns.fits(whole.columns.size)
  require rows.is_part(whole.rows, row_owner, down.locals(), down.in_slices())
  require columns.is_part(whole.columns, column_owner, across.locals(), across.in_slices())
  require across.local_size == whole.columns.local_size(column_owner)

  claim whole.is_part(owner, rows, columns, locals, in_slices)

  crossed_rises(down.locals(), across.locals(), across.local_size)
  crossed_stays_inside(down.in_slices(), across.in_slices(), rows.size(), columns.size())
  prove every n, index in in_slices {
    (row, column) = picked(rows, columns, index)
    whole.owner_of(row, column) == owner and whole.index_of(row, column) == locals[n]
  } by {
    crossed_from(down.locals(), across.locals(), across.local_size, n)
    crossed_from(down.in_slices(), across.in_slices(), columns.size(), n)
    r = down.in_slices()[n / across.locals().size]
    c = across.in_slices()[n % across.locals().size]
    index_splits(r, c, columns.size())
    is_located(whole, rows.position(r), columns.position(c))
  }

  prove every index in 0..rows.size() * columns.size() {
    (row, column) = picked(rows, columns, index)
    if whole.owner_of(row, column) == owner { in_slices.has(index) }
  } by {
    prove columns.size() > 0
    (r, c) = (index / columns.size(), index % columns.size())
    quotient_bound(index, columns.size(), rows.size())
    is_located(whole, rows.position(r), columns.position(c))
    prove down.in_slices().has(r) and across.in_slices().has(c)
    crossed_has(down.in_slices(), across.in_slices(), columns.size(), r, c)
  }
}
