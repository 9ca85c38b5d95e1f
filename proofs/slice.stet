// Why the overlap of a share and a slice is the owner's part of that slice.

part of slice

// All of a slice's positions are between its first and its last.
proof fn ends_bound_slice(slice: StridedSlice, axis_size: Int) {
  spec (first, last) = (slice.position(0), slice.position(slice.size() - 1))

  require slice.size() > 0

  claim every index in 0..slice.size() {
    min(first, last) <= slice.position(index) <= max(first, last)
  }

  claim slice.fits(axis_size) == (0 <= first < axis_size and 0 <= last < axis_size)
  claim slice.size() - 1 <= max(first, last) - min(first, last)
}

proof fn slice_is_comb(slice: StridedSlice, comb: Comb) {
  spec last = slice.position(slice.size() - 1)
  spec stride = max(slice.step, -slice.step)

  require slice.size() > 0
  require 0 <= comb.start == min(slice.start, last), comb.end == max(slice.start, last) + 1
  require if comb.end - comb.start == slice.size() {
    comb.width == 1 << 56
  } else {
    comb.width == 1 and comb.period == stride
  }

  claim slice.is_comb(comb) and comb.index(comb.end - 1) == slice.size() - 1

  prove comb.end - 1 == comb.start + (slice.size() - 1) * stride
  prove every index in 0..slice.size() {
    comb.has(slice.position(index)) and comb.index(slice.position(index)) == slice.rising(index)
  } by {
    prove slice.position(index) == comb.start + slice.rising(index) * stride
    mul_monotonic(slice.rising(index), slice.size() - 1, stride)
    if comb.width == 1 { index_splits(slice.rising(index), 0, stride) }
  }

  prove every position: Size {
    if comb.has(position) {
      0 <= comb.index(position) < slice.size()
        and slice.position(slice.rising(comb.index(position))) == position
    }
  } by {
    prove position == comb.start + comb.index(position) * stride
  }

  index_splits(slice.size() - 1, 0, stride)
}

proof fn overlap_is_in_slice(slice: StridedSlice, overlap: Overlap, share: Comb, picked: Comb) {
  require slice.is_comb(picked), overlap.is_of(share, picked)
  claim all_below(overlap.indexes(:target), slice.size())
}

proof fn overlap_is_part(
  slice: StridedSlice,
  axis: Axis,
  owner: Size,
  share: Comb,
  picked: Comb,
  found: AxisPart,
) {
  require axis.is_share(owner, share), slice.is_comb(picked), found.overlap.is_of(share, picked)
  require found.slice_size == slice.size(), found.is_backward == (slice.step < 0)
  claim slice.is_part(axis, owner, found.locals(), found.in_slices())

  positions = shared(share, picked)
  share_indexes(axis, owner, share, positions, found.locals())
  prove every n, index in found.in_slices() { slice.position(index) == positions[n] } by {
    prove picked.has(positions[n]) and index == slice.rising(picked.index(positions[n]))
  }

  prove every index in 0..slice.size() {
    if axis.owner_of(slice.position(index)) == owner { found.in_slices().has(index) }
  } by {
    prove positions.has(slice.position(index))
    if positions.find(slice.position(index)) is some(n) { prove found.in_slices()[n] == index }
  }
}

proof fn one_row_shared(only_row: Comb) {
  require only_row.start == 0, only_row.end == 1
  claim shared(only_row, only_row) == [0]

  prove shared(only_row, only_row).has(0)

  rising_is_few(shared(only_row, only_row), 1)
}

proof fn one_row_crossed(columns: [Int], width: Int) {
  claim crossed([0], columns, width) == columns

  prove every c in 0..columns.size { crossed([0], columns, width)[c] == columns[c] } by {
    crossed_at([0], columns, width, 0, c)
  }
}

proof fn pick_at(picks: SlicePart, r: Int, c: Int) {
  spec (rows, columns) = (picks.rows, picks.columns)
  spec n = r * columns.overlap.size + c

  require 0 <= r < rows.overlap.size, 0 <= c < columns.overlap.size

  claim 0 <= n < rows.overlap.size * columns.overlap.size
  claim picks.locals()[n] == rows.locals()[r] * columns.local_size + columns.locals()[c]
  claim picks.in_slices()[n] == rows.in_slices()[r] * columns.slice_size + columns.in_slices()[c]

  crossed_at(rows.locals(), columns.locals(), columns.local_size, r, c)
  crossed_at(rows.in_slices(), columns.in_slices(), columns.slice_size, r, c)
}
