import ./model { Dealing }

fn hands_of(axis: Axis) -> List<List<Int>> {
  List.filled_by(axis.owners, owner => {
    List.filled_by(axis.local_size(owner), index => Int(axis.position(owner, index) else -1))
  })
}

expect hands_of(Axis.even(10, 4)) == [[0, 1, 2], [3, 4, 5], [6, 7], [8, 9]]
expect hands_of(Axis.even(2, 3)) == [[0], [1], []]
expect hands_of(Axis.of_lengths([0, 2, 0, 0, 1, 0])) == [[], [0, 1], [], [], [2], []]
expect hands_of(Axis.rotating(5, 2)) == [[0, 2, 4], [1, 3]]
expect hands_of(Axis.rotating(9, 3, 2)) == [[0, 1, 6, 7], [2, 3, 8], [4, 5]]

fn expect_like_model(dealing: Dealing, size: Int) {
  axis = model.built(dealing, size)
  hands = model.hands(dealing, size)
  expect axis.size == size and hands_of(axis) == hands
  for owner, hand in hands {
    for index, position in hand { expect axis.locate(position) == Place { owner, index } }
    expect axis.position(owner, -1) is none and axis.position(owner, hand.size) is none
  }

  expect axis.locate(-1) is none and axis.locate(size) is none
  expect axis.local_size(axis.owners) == 0 and axis.position(axis.owners, 0) is none
}

test "every small axis is dealt as the model deals it" {
  for dealing in model.samples() {
    for size in 0..32 { expect_like_model(dealing, size) }
  }
}

test "any axis is dealt as the model deals it" (dealing: Dealing, size: u8) {
  expect_like_model(dealing, size)
}

test "the ends of the largest axes translate there and back" {
  most = 1 << 56
  for axis in [
    Axis.even(most, 1),
    Axis.even(most, most - 1),
    Axis.of_lengths([most - 1, 0, 1]),
    Axis.rotating(most, most, most),
    Axis.rotating(most, most, 1),
    Axis.rotating(most, 3, most - 1),
  ] {
    for position in [0, 1, most / 2, most - 2, most - 1] {
      place = try axis.locate(position)
      expect axis.position(place.owner, place.index) == position
    }
  }
}

test "an axis that makes no sense is refused" {
  expect Axis.even(-1, 2) fails :negative_size(-1)
  expect Axis.even(4, 0) fails :too_few_owners(0)
  expect Axis.even(Int.max_value(), 2) fails :too_large
  expect Axis.of_lengths([]) fails :too_few_owners(0)
  expect Axis.of_lengths([3, -2]) fails :negative_size(-2)
  expect Axis.of_lengths([1 << 56, 1]) fails :too_large
  expect Axis.of_lengths([1, Int.max_value()]) fails :too_large
  expect Axis.rotating(4, 2, 0) fails :block_too_small(0)
  expect Axis.rotating(4, -2) fails :too_few_owners(-2)
}
