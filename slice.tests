import ./axis { Axis }
import ./division { Division }
import ./helpers { Enough, strided }
import ./model { Dealing, Grid, LargeDealing, LongLength, ShortLength, walked }

// The picks that `each` visits, which have to be those that `list` gives.
fn pairs(part: SlicePart) -> List<(Int, Int)> {
  var visited = List<Pick>()
  part.each(pick => visited.push(pick))
  expect visited == part.list()
  visited.map(pick => (Int(pick.local), Int(pick.in_slice)))
}

// Owner 1 holds 2, 3, 6, 7, 10 and 11.
expect pairs(Axis.rotating(12, 2, 2).part_of(1, strided(1, 12, 3))) == [(3, 2), (4, 3)]
expect pairs(Axis.rotating(12, 2, 2).part_of(1, strided(10, -1, -3))) == [(3, 1), (4, 0)]

fn expect_picks(part: SlicePart, hand: [Int], in_slice: [Int]) {
  var expected = List<Pick>()
  for local, item in hand {
    if in_slice.find(item) is some(index) { expected.push(Pick { local, in_slice: index }) }
  }

  expect pairs(part) == expected.map(pick => (Int(pick.local), Int(pick.in_slice)))
  expect part.size() == expected.size and part.slice_size() == in_slice.size
}

fn expect_like_model(dealing: Dealing, size: Int, slice: StridedSlice) {
  along = model.built(dealing, size)
  positions = walked(slice)
  if positions.any(position => not (0 <= position < size)) {
    expect along.part_of(0, slice) fails :slice_outside(_)
    return
  }

  if positions.is_empty()
      and slice.start != slice.stop
      and size > 0
      and [slice.start, slice.stop].first_where(end => end < 0) is some(negative) {
    expect along.part_of(0, slice) fails :slice_outside(named) and named == negative
    return
  }

  for owner, hand in model.hands(dealing, size) + [[]] {
    expect_picks(along.part_of(owner, slice), hand, positions)
  }
}

test "slices of a small axis have the model's parts, or are refused if they leave it" {
  for dealing in model.samples() {
    for start in [-1, 0, 1, 5, 38, 39, 40] {
      for stop in [-3, -1, 0, 5, 33, 40, 42] {
        for step in [-7, -2, -1, 1, 2, 3, 4, 6, 50] {
          expect_like_model(dealing, 40, strided(start, stop, step))
        }
      }
    }
  }
}

test "every slice of a tiny axis is refused just when the model's is" {
  for size in 0..4 {
    for start in -5..=5 {
      for stop in -5..=5 {
        for step in [-3, -1, 1, 2] {
          expect_like_model(:even(2), size, strided(start, stop, step))
        }
      }
    }
  }
}

type InsetStride = Int where 1 <= it <= 12
data Inset { front: ShortLength, back: ShortLength, stride: InsetStride, is_backward: Bool }

// A slice that leaves out a few positions at each end of an axis.
fn inside(inset: Inset, size: Int) -> StridedSlice {
  first = inset.front % (size / 3 + 1)
  last = size - 1 - inset.back % (size / 3 + 1)
  if inset.is_backward {
    strided(last, first - 1, -inset.stride)
  } else {
    strided(first, last + 1, inset.stride)
  }
}

test "a slice of any axis has the model's parts" (dealing: Dealing, size: u8, inset: Inset) {
  expect_like_model(dealing, size, inside(inset, size))
}

test "a slice of a grid has the model's parts" (
  grid: Grid,
  rows: ShortLength,
  columns: ShortLength,
  down: Inset,
  across: Inset,
) {
  whole = model.built_grid(grid, rows, columns)
  (row_slice, column_slice) = (inside(down, rows), inside(across, columns))
  items =
    walked(row_slice).flat_map(row => walked(column_slice).map(column => row * columns + column))
  for owner, hand in model.grid_hands(grid, rows, columns) + [[]] {
    expect_picks(whole.part_of(owner, row_slice, column_slice), hand, items)
  }
}

fn expect_long_like_model(dealing: LargeDealing, size: Int, slice: StridedSlice) {
  var indexes = Map<Int, Int>()
  for index, position in walked(slice) { indexes[position] = index }
  along = model.built_large(dealing, size)
  for owner, hand in model.large_hands(dealing, size) {
    var expected = List<(Int, Int)>()
    for local, item in hand {
      if indexes.get(item) is some(index) { expected.push((local, index)) }
    }

    expect pairs(along.part_of(owner, slice)) == expected
  }
}

test "a slice of thousands of items has the model's parts, either way" {
  for slice in [
    strided(2, 9000, 1),
    strided(2, 9000, 7),
    strided(8998, 0, -1),
    strided(8998, 0, -7),
  ] {
    expect_long_like_model(:even(12), 9001, slice)
    expect_long_like_model(:rotating(12, 5), 9001, slice)
  }
}

test "a slice among dozens of owners has the model's parts" (
  dealing: LargeDealing,
  size: LongLength,
  inset: Inset,
) {
  expect_long_like_model(dealing, size, inside(inset, size))
}

test "a slice that leaves a grid by its rows or by its columns is refused" {
  whole = Division.grid(Axis.even(4, 2), Axis.rotating(6, 2))
  (all_rows, all_columns) = (strided(0, 4, 1), strided(0, 6, 1))
  for owner in 0..=whole.owners() {
    expect whole.part_of(owner, all_rows, all_columns).size() == whole.local_size(owner)
    expect whole.part_of(owner, strided(0, 5, 1), all_columns) fails :slice_outside(4)
    expect whole.part_of(owner, strided(3, -2, -1), all_columns) fails :slice_outside(-1)
    expect whole.part_of(owner, all_rows, strided(0, 7, 1)) fails :slice_outside(6)
    expect whole.part_of(owner, all_rows, strided(-1, 3, 1)) fails :slice_outside(-1)
    expect whole.part_of(owner, strided(0, 0, 1), strided(6, 0, -1)) fails :slice_outside(6)
    expect whole.part_of(owner, all_rows, strided(0, 6, 0)) fails :zero_step
  }
}

test "a slice that a negative end leaves empty is refused, for any owner" {
  along = Axis.even(10, 3)
  for owner in [1, 7] {
    expect along.part_of(owner, strided(1, -1, 1)) fails problem
      and "{problem}" == "the slice has position -1, which is outside the array"
    expect along.part_of(owner, strided(0, -3, 2)) fails :slice_outside(-3)
    expect along.part_of(owner, strided(-2, 0, -1)) fails :slice_outside(-2)
    expect along.part_of(owner, strided(-2, -5, 1)) fails :slice_outside(-2)
    expect along.part_of(owner, strided(1, -1, 0)) fails :zero_step
  }
}

test "a negative end of a grid's rows is refused before one of its columns" {
  whole = Division.grid(Axis.even(4, 2), Axis.even(6, 2))
  expect whole.part_of(0, strided(1, -1, 1), strided(2, -2, 1)) fails :slice_outside(-1)
  expect whole.part_of(0, strided(0, 0, 1), strided(2, -2, 1)) fails :slice_outside(-2)
}

test "a grid with no rows accepts a negative end of its rows, but not of its columns" {
  whole = Division.grid(Axis.even(0, 2), Axis.even(6, 2))
  none_picked = whole.part_of(0, strided(1, -1, 1), strided(0, 6, 1))
  expect pairs(none_picked) == [] and none_picked.slice_size() == 0
  expect whole.part_of(0, strided(1, -1, 1), strided(2, -2, 1)) fails problem
    and "{problem}" == "the slice has position -2, which is outside the array"
}

test "other empty slices, and other negative ends, are accepted" {
  along = Axis.even(10, 3)
  for (start, stop, step) in [(1, 0, 1), (20, 12, 1), (3, 7, -1), (-5, -5, 1), (-1, -1, -1)] {
    expect along.part_of(1, strided(start, stop, step)).slice_size() == 0
  }

  expect along.part_of(1, strided(9, -1, -1)).slice_size() == 10
  for owner, hand in model.hands(:even(3), 10) {
    expect_picks(along.part_of(owner, strided(9, -3, -3)), hand, [9, 6, 3, 0])
  }

  expect Axis.even(0, 3).part_of(1, strided(0, -1, 1)).slice_size() == 0
}

test "a slice may be written with any numbers" {
  along = Axis.even(10, 1)
  (least, most) = (Int.min_value(), Int.max_value())
  expect pairs(along.part_of(0, strided(3, most, most))) == [(3, 0)]
  expect pairs(along.part_of(0, strided(3, -1, least))) == [(3, 0)]
  expect pairs(along.part_of(0, strided(most, 0, 1))) == []
  expect pairs(along.part_of(0, strided(least, least, 1))) == []
  expect along.part_of(0, strided(most, least, 1)) fails :slice_outside(named) and named == least
  expect along.part_of(0, strided(least, most, 1)) fails :slice_outside(_)
  expect along.part_of(0, strided(3, least, least)) fails :slice_outside(_)
  expect along.part_of(0, strided(0, 12, 5)) fails :slice_outside(10)
  expect along.part_of(0, strided(0, 10, 0)) fails :zero_step
}

test "the parts of a huge slice add up to it" {
  along = Axis.rotating(1 << 56, 7, 1000)
  parts = List.filled_by(7, owner => along.part_of(owner, strided(5, 1 << 56, 13)))
  expect parts.sum(part => Int(part.size())) == ((1 << 56) - 5).ceil_div(13)
}

test "each stops at the first call that fails, and passes its failure on" {
  var seen = List<Int>()
  expect Axis.even(12, 1).part_of(0, strided(1, 12, 2)).each(pick => {
    seen.push(pick.local)
    if seen.size == 2 { fail Enough {} }
  }) fails Enough {}

  expect seen == [1, 3]
}

test "the first picks of a huge slice are at the slice's positions" {
  size = 1 << 56
  for along in [Axis.even(size, 7), Axis.rotating(size, 7, 1000)] {
    for slice in [strided(5, size, 13), strided(size - 5, -1, -13)] {
      for owner in 0..7 {
        var seen = 0
        along.part_of(owner, slice).each(pick => {
          expect along.position(owner, pick.local) == slice.start + pick.in_slice * slice.step
          seen += 1
          if seen == 200 { fail Enough {} }
        }) catch Enough(_) {}

        expect seen == 200
      }
    }
  }
}

test "a slice with many rows and no columns is visited at once" {
  tall = Division.grid(Axis.even(1 << 50, 1), Axis.even(4, 2))
  expect pairs(tall.part_of(1, strided(0, 1 << 50, 1), strided(0, 2, 1))) == []
}
