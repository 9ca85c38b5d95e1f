import ./axis { Axis }
import ./division { Division }
import ./model { Dealing, Grid, Side }

fn strided(start: Int, stop: Int, step: Int) -> StridedSlice { StridedSlice { start, stop, step } }

fn pairs(part: SlicePart) -> List<(Int, Int)> {
  part.list().map(pick => (Int(pick.local), Int(pick.in_slice)))
}

// Owner 1 holds 2, 3, 6, 7, 10 and 11.
expect pairs(Axis.rotating(12, 2, 2).part_of(1, strided(1, 12, 3))) == [(3, 2), (4, 3)]
expect pairs(Axis.rotating(12, 2, 2).part_of(1, strided(10, -1, -3))) == [(3, 1), (4, 0)]

fn walked(slice: StridedSlice) -> List<Int> {
  var positions = List<Int>(), at = slice.start
  while if slice.step > 0 { at < slice.stop } else { at > slice.stop } {
    positions.push(at)
    at += slice.step
  }

  positions
}

fn expect_picks(part: SlicePart, hand: [Int], in_slice: [Int]) {
  var expected = List<Pick>()
  for local, item in hand {
    if in_slice.find(item) is some(index) { expected.push(Pick { local, in_slice: index }) }
  }

  expect part.list() == expected
  expect part.size() == expected.size and part.slice_size() == in_slice.size
}

fn expect_like_model(dealing: Dealing, size: Int, slice: StridedSlice) {
  along = model.built(dealing, size)
  positions = walked(slice)
  if positions.any(position => not (0 <= position < size)) {
    expect along.part_of(0, slice) fails :slice_outside(_)
    return
  }

  for owner, hand in model.hands(dealing, size) + [[]] {
    expect_picks(along.part_of(owner, slice), hand, positions)
  }
}

test "slices of a small axis have the model's parts, or are refused if they leave it" {
  for dealing in model.samples() {
    for start in [-1, 0, 1, 5, 38, 39, 40] {
      for stop in [-3, -1, 0, 5, 33, 40, 42] {
        for step in [-7, -2, -1, 1, 2, 3, 4, 6, 50] {
          expect_like_model(dealing, 40, strided(start, stop, step))
        }
      }
    }
  }
}

type Step = Int where 1 <= it <= 12
data Sketch { front: Side, back: Side, step: Step, is_backward: Bool }

// A slice that leaves out a few positions at each end of an axis.
fn inside(sketch: Sketch, size: Int) -> StridedSlice {
  first = sketch.front % (size / 3 + 1)
  last = size - 1 - sketch.back % (size / 3 + 1)
  if sketch.is_backward {
    strided(last, first - 1, -sketch.step)
  } else {
    strided(first, last + 1, sketch.step)
  }
}

test "a slice of any axis has the model's parts" (dealing: Dealing, size: u8, sketch: Sketch) {
  expect_like_model(dealing, size, inside(sketch, size))
}

test "a slice of a grid has the model's parts" (
  grid: Grid,
  rows: Side,
  columns: Side,
  down: Sketch,
  across: Sketch,
) {
  whole = model.built_grid(grid, rows, columns)
  (row_slice, column_slice) = (inside(down, rows), inside(across, columns))
  items =
    walked(row_slice).flat_map(row => walked(column_slice).map(column => row * columns + column))
  for owner, hand in model.grid_hands(grid, rows, columns) + [[]] {
    expect_picks(whole.part_of(owner, row_slice, column_slice), hand, items)
  }
}

test "a slice may be written with any numbers" {
  along = Axis.even(10, 1)
  (least, most) = (Int.min_value(), Int.max_value())
  expect pairs(along.part_of(0, strided(3, most, most))) == [(3, 0)]
  expect pairs(along.part_of(0, strided(3, -1, least))) == [(3, 0)]
  expect pairs(along.part_of(0, strided(most, least, 1))) == []
  expect along.part_of(0, strided(least, most, 1)) fails :slice_outside(_)
  expect along.part_of(0, strided(3, least, least)) fails :slice_outside(_)
  expect along.part_of(0, strided(0, 12, 5)) fails :slice_outside(10)
  expect along.part_of(0, strided(0, 10, 0)) fails :zero_step
}

test "the parts of a huge slice add up to it" {
  along = Axis.rotating(1 << 56, 7, 1000)
  parts = List.filled_by(7, owner => along.part_of(owner, strided(5, 1 << 56, 13)))
  expect parts.sum(part => Int(part.size())) == ((1 << 56) - 5).ceil_div(13)
}

test "a slice with many rows and no columns is visited at once" {
  tall = Division.grid(Axis.even(1 << 50, 1), Axis.even(4, 2))
  expect tall.part_of(1, strided(0, 1 << 50, 1), strided(0, 2, 1)).list() == []
}
