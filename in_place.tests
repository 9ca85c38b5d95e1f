// Copies within one array, where each owner has just one list.

import sim
import ./division { Division, Shape }
import ./helpers { manifest, post, strided }
import ./model { Dealing, Grid, ShortLength }
import ./plan { Plan }
import ./samples { letters, odd_letters, ten_in_blocks, ten_letters }
import ./section { Section }
import ./section_model { Dealt, Margin, PaddedGrid, PaddedSlice, dealt_grid, dealt_line }
import ./slice { StridedSlice }

// Each owner's one list after a copy within its array.
fn copied_in_place<T: Copy + Owned>(plan: Plan, before: [List<T>]) -> List<List<T>> {
  var lists = copy before
  parcels = post(plan, lists)
  for owner, edit items in lists { plan.keep_in_place(owner, edit items) }
  for (sender, receiver, packed) in reverse parcels {
    parcel = plan.parcel(sender, receiver) else panic("it was sent")
    parcel.unpack(packed, edit lists[receiver])
  }

  lists
}

test "a line is shifted in place, either way" {
  (front, back) = (ten_in_blocks(strided(0, 9, 1)), ten_in_blocks(strided(1, 10, 1)))
  expect post(Plan.of_slices(front, back), ten_letters()) == [(0, 1, ['d']), (1, 2, ['g'])]
  expect copied_in_place(Plan.of_slices(front, back), ten_letters()) == letters("aabc def ghi")
  expect copied_in_place(Plan.of_slices(back, front), ten_letters()) == letters("bcde fgh ijj")
}

test "a line is reversed in place, whichever slice goes backward" {
  (forward, backward) = (ten_in_blocks(strided(0, 10, 1)), ten_in_blocks(strided(9, -1, -1)))
  for plan in [Plan.of_slices(backward, forward), Plan.of_slices(forward, backward)] {
    expect post(plan, ten_letters())
      == [(0, 1, ['d']), (0, 2, ['a', 'b', 'c']), (1, 0, ['g']), (2, 0, ['h', 'i', 'j'])]
    expect manifest(try plan.parcel(0, 2)).moves == [(0, 2), (1, 1), (2, 0)]
    expect plan.kept_size(1) == 2
    expect copied_in_place(plan, ten_letters()) == letters("jihg fed cba")
  }
}

test "a list that isn't the size of both ends isn't moved in place" {
  var two = ['e', 'f'], three = ['h', 'i', 'j']
  expect odd_letters().keep_in_place(1, edit two) fails :wrong_old_size(Mismatch {
    expected: 3,
    found: 2,
  })

  expect odd_letters().keep_in_place(2, edit three) fails :wrong_new_size(Mismatch {
    expected: 0,
    found: 3,
  })

  expect two == ['e', 'f'] and three == ['h', 'i', 'j']
}

// The two ends are slices of the same array.
fn expect_in_place_like_model(source: Dealt, target: Dealt) {
  var partners = Map<Int, Int>()
  for n, item in target.picked { partners[item] = source.picked[n] }
  expect copied_in_place(Plan.of_slices(source.section, target.section), source.hands)
    == source.hands.map(hand => hand.map(item => partners.get(item) else item))
}

test "every copy of six items within a small line is like the model's" {
  var slices = List<StridedSlice>()
  for step in [-3, -2, -1, 1, 2, 3] {
    for start in 0..17 {
      if 0 <= start + 5 * step < 17 { slices.push(strided(start, start + 6 * step, step)) }
    }
  }

  dealings: List<Dealing> = [:even(1), :even(2), :rotating(2, 1), :rotating(2, 3)]
  for dealing in dealings {
    ends = slices.map(slice => dealt_line(dealing, 17, slice))
    for source in ends {
      for target in ends { expect_in_place_like_model(source, target) }
    }
  }
}

test "any copy within a line is like the model's" (
  dealing: Dealing,
  source: PaddedSlice,
  target: PaddedSlice,
  count: u8,
) {
  size = max(source.axis_size(count), target.axis_size(count))
  expect_in_place_like_model(
    dealt_line(dealing, size, source.slice(count)),
    dealt_line(dealing, size, target.slice(count)),
  )
}

test "any copy within a grid is like the model's" (
  source: PaddedGrid,
  down: PaddedSlice,
  across: PaddedSlice,
  rows: Margin,
  columns: ShortLength,
) {
  shape = Shape {
    rows: max(source.rows.axis_size(rows), down.axis_size(rows)),
    columns: max(source.columns.axis_size(columns), across.axis_size(columns)),
  }

  expect_in_place_like_model(
    dealt_grid(source.grid, shape, source.rows.slice(rows), source.columns.slice(columns)),
    dealt_grid(source.grid, shape, down.slice(rows), across.slice(columns)),
  )
}

test "a matrix is shifted and flipped in place, every way" {
  slices = [strided(0, 11, 1), strided(2, 13, 1), strided(11, 0, -1), strided(12, 1, -1)]
  for dealing in [Dealing.even(1), Dealing.rotating(2, 3)] {
    (grid, shape) = (Grid { rows: dealing, columns: dealing }, Shape { rows: 13, columns: 13 })
    ends = slices.flat_map(rows => slices.map(columns => dealt_grid(grid, shape, rows, columns)))
    for source in ends {
      for target in ends { expect_in_place_like_model(source, target) }
    }
  }
}

test "moving what stays in place makes no copy of the list" {
  count = 100_000
  whole = Axis.even(count + 1, 1)
  for target in [strided(1, count + 1, 1), strided(count, 0, -1)] {
    plan = Plan.of_slices(Section.line(whole, strided(0, count, 1)), Section.line(whole, target))
    var items = List.filled_by(count + 1, index => index)
    expect sim.bytes_allocated(() => plan.keep_in_place(0, edit items)) < 4000
    expect items[target.start] == 0 and items[target.stop - target.step] == count - 1
  }
}

test "a copy with many rows and no columns is over at once" {
  tall = Division.grid(Axis.even(1 << 50, 1), Axis.even(0, 1))
  all = Section.grid(tall, strided(0, 1 << 50, 1), strided(0, 0, 1))
  expect copied_in_place(Plan.of_slices(all, all), [List<Int>()]) == [[]]
}
