// One end of a copy: an array's division, with a slice of its rows and a slice of its columns.

import ./axis { Axis }
import ./division { Division, Shape }
import ./slice { StridedSlice }

// Its slices are only checked when a plan is made.
pub type Section {
  pub readonly division: Division,
  pub readonly rows: StridedSlice,
  pub readonly columns: StridedSlice,
}

// A slice of a one-dimensional array, which counts as a single row.
pub fn Section.line(take axis: Axis, slice: StridedSlice) -> Section {
  claim identical(result.division, Division.line(axis)) and result.columns == slice
  claim result.rows == StridedSlice { start: 0, stop: 1 }

  Section.grid(Division.line(axis), StridedSlice { start: 0, stop: 1 }, slice)
}

// The items that are in both a slice of the rows and a slice of the columns.
pub fn Section.grid(take division: Division, rows: StridedSlice, columns: StridedSlice) -> Section {
  claim identical(result.division, division) and result.rows == rows and result.columns == columns

  Section { division, rows, columns }
}

// The claims about sections are written in these terms.

// Both slices have a step and stay inside the array, and neither is left empty by a negative end.
// `StridedSlice.fits` has the exact rule.
pub spec fn Section.fits(self) -> Bool {
  @rows.fits(@division.rows.size) and @columns.fits(@division.columns.size)
}

pub spec fn Section.has_shape(self, shape: Shape) -> Bool {
  shape.rows == @rows.size() and shape.columns == @columns.size()
}
