import ./model { Dealing, Grid, ShortLength }

test "owners and their items are both numbered row by row" {
  division = Division.grid(Axis.even(5, 2), Axis.rotating(7, 3, 2))
  expect division.owners() == 6 and division.shape() == Shape { rows: 5, columns: 7 }
  expect division.local_shape(3) == Shape { rows: 2, columns: 3 }
  expect division.locate(4, 6) == Place { owner: 3, index: 5 }
  expect division.position(1, 3) == Cell { row: 1, column: 3 }
}

test "a grid is dealt as the model deals it" (grid: Grid, rows: ShortLength, columns: ShortLength) {
  division = model.built_grid(grid, rows, columns)
  hands = model.grid_hands(grid, rows, columns)
  expect division.owners() == hands.size and division.local_size(hands.size) == 0
  for owner, hand in hands {
    expect division.local_size(owner) == hand.size
    expect division.position(owner, -1) is none and division.position(owner, hand.size) is none
    for index, item in hand {
      expect division.locate(item / columns, item % columns) == Place { owner, index }
      expect division.position(owner, index) == Cell { row: item / columns, column: item % columns }
    }
  }

  expect division.locate(rows, 0) is none and division.locate(0, columns) is none
}

test "a line has the places of its axis" (dealing: Dealing, size: ShortLength) {
  along = model.built(dealing, size)
  division = Division.line(along)
  expect division.owners() == along.owners and division.locate(1, 0) is none
  for position in 0..=size {
    expect division.locate(0, position) == along.locate(position)
  }
}

test "a grid with too many items or owners to count is refused" {
  side = 1 << 28
  expect Division.grid(Axis.even(side, side), Axis.even(side, side)).owners() == 1 << 56
  expect Division.grid(Axis.even(side + 1, 1), Axis.even(side, 1)) fails :too_large
  expect Division.grid(Axis.even(1, 1 << 40), Axis.even(1, 1 << 40)) fails :too_large
}
