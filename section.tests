// Copies from one section to another, as a worker makes them.

import sim
import ./division { Shape }
import ./helpers { Manifest, copied, manifest, post, strided }
import ./model { Dealing, Grid, LargeDealing, LongLength, ShortLength, walked }
import ./plan { Plan }
import ./problem { Mismatch }
import ./samples {
  letters, matrix, matrix_items, odd_letters, seven_capitals, seven_in_turns, ten_in_blocks,
  ten_letters,
}
import ./section_model { Dealt, Margin, PaddedGrid, PaddedSlice, dealt_large, dealt_line }

test "every second item goes to a shorter line" {
  plan = odd_letters()
  expect post(plan, ten_letters()) == [(0, 1, ['b']), (2, 0, ['h']), (2, 1, ['j'])]
  expect plan.kept_size(0) == 1 and plan.kept_size(1) == 1 and plan.kept_size(2) == 0
  expect copied(plan, ten_letters(), seven_capitals()) == letters("AdhG bfj")
  expect plan.inbox_over(2, ten_letters()[2], []).finish().is_empty()
}

test "part of a matrix goes upside down into another" {
  target = Division.grid(Axis.even(4, 2), Axis.even(4, 1))
  plan = Plan.of_slices(
    matrix(strided(1, 4, 1), strided(0, 6, 2)),
    Section.grid(target, strided(3, 0, -1), strided(1, 4, 1)),
  )

  expect post(plan, matrix_items())
    == [(0, 1, [20, 22]), (2, 0, [30, 32]), (2, 1, [10, 12]), (3, 0, [34]), (3, 1, [14])]
  expect copied(plan, matrix_items(), List.filled(2, List.filled(8, -1)))
    == [[-1, -1, -1, -1, -1, 30, 32, 34], [-1, 20, 22, 24, -1, 10, 12, 14]]
}

test "a matrix's row goes into a line" {
  plan =
    Plan.of_slices(matrix(strided(2, 3, 1), strided(0, 6, 1)), seven_in_turns(strided(0, 6, 1)))
  sources = matrix_items().map(items => items.map(item => "{item}"))
  targets = seven_capitals().map(items => items.map(item => "{item}"))
  expect copied(plan, sources, targets) == [["20", "22", "24", "G"], ["21", "23", "25"]]
}

test "empty slices copy nothing" {
  plan = Plan.of_slices(ten_in_blocks(strided(50, 50, 1)), seven_in_turns(strided(3, 3, 1)))
  expect post(plan, ten_letters()).is_empty()
    and copied(plan, ten_letters(), seven_capitals()) == seven_capitals()
}

test "a copy of a whole line has the parcels of a change of division" {
  (all, turns) = (strided(0, 10, 1), Axis.rotating(10, 3, 2))
  change = Plan(ten_in_blocks(all).division, Division.line(turns))
  plan = Plan.of_slices(ten_in_blocks(all), Section.line(turns, all))
  expect post(plan, ten_letters()) == post(change, ten_letters())
  for owner in 0..3 {
    expect plan.sends(owner).map(manifest) == change.sends(owner).map(manifest)
  }
}

test "slices of different shapes are refused, even empty ones" {
  expect Plan.of_slices(
    matrix(strided(0, 4, 1), strided(2, 3, 1)),
    seven_in_turns(strided(0, 4, 1)),
  ) fails :shapes_differ(Shape { rows: 4, columns: 1 }, Shape { rows: 1, columns: 4 })
  no_rows = strided(0, 0, 1)
  expect Plan.of_slices(
    matrix(no_rows, strided(0, 3, 1)),
    matrix(no_rows, strided(0, 4, 1)),
  ) fails :shapes_differ(Shape { rows: 0, columns: 3 }, Shape { rows: 0, columns: 4 })
}

test "the first bad slice is refused, before any difference in shape" {
  expect Plan.of_slices(
    ten_in_blocks(strided(0, 11, 1)),
    seven_in_turns(strided(0, 4, 0)),
  ) fails :slice_outside(10)
  expect Plan.of_slices(
    ten_in_blocks(strided(0, 4, 1)),
    seven_in_turns(strided(3, 8, 1)),
  ) fails :slice_outside(7)
  expect Plan.of_slices(
    ten_in_blocks(strided(0, 4, 1)),
    seven_in_turns(strided(0, 4, 0)),
  ) fails :zero_step

  // Each slice from the nth on is outside, by a position that tells which it is.
  for n in 0..4 {
    slices = List.filled_by(4, i => if i < n { strided(0, i, 1) } else { strided(10 + i, 0, -1) })
    expect Plan.of_slices(
      matrix(slices[0], slices[1]),
      matrix(slices[2], slices[3]),
    ) fails :slice_outside(position) and position == 10 + n
  }
}

test "a slice that a negative end leaves empty is refused, at either end of a copy" {
  expect Plan.of_slices(
    ten_in_blocks(strided(1, -1, 1)),
    ten_in_blocks(strided(2, -2, 1)),
  ) fails :slice_outside(-1)
  expect Plan.of_slices(
    ten_in_blocks(strided(0, 0, 1)),
    ten_in_blocks(strided(2, -2, 1)),
  ) fails :slice_outside(-2)
  expect Plan.of_slices(
    ten_in_blocks(strided(0, -1, 1)),
    ten_in_blocks(strided(1, 10, 1)),
  ) fails :slice_outside(-1)
}

test "a line of no items can be shifted by one" {
  empty = Axis.even(0, 3)
  plan =
    Plan.of_slices(Section.line(empty, strided(0, -1, 1)), Section.line(empty, strided(1, 0, 1)))
  expect plan.kept_size(0) == 0 and plan.sends(0).is_empty()
}

test "a slice of one item or none may be written with extreme numbers" {
  (least, most) = (Int.min_value(), Int.max_value())
  one = Plan.of_slices(ten_in_blocks(strided(9, -1, least)), seven_in_turns(strided(1, most, most)))
  expect copied(one, ten_letters(), seven_capitals()) == letters("ACEG jDF")
  for (source, target) in [
    (strided(most, 0, 1), strided(0, most, least)),
    (strided(least, least, 1), strided(most, most, least)),
  ] {
    plan = Plan.of_slices(ten_in_blocks(source), seven_in_turns(target))
    expect copied(plan, ten_letters(), seven_capitals()) == seven_capitals()
  }

  for negative in [strided(most, least, 1), strided(least, most, least)] {
    (source, target) = (ten_in_blocks(negative), seven_in_turns(negative))
    expect Plan.of_slices(source, target) fails :slice_outside(named) and named == least
  }
}

test "a list that's only the size of the slice's part is refused, and nothing is written" {
  plan = odd_letters()
  parcel = try plan.parcel(0, 1)
  var short = ['B', 'D']
  expect plan.keep(1, ten_letters()[1], edit short) fails :wrong_new_size(Mismatch {
    expected: 3,
    found: 2,
  })

  expect parcel.unpack(['b'], edit short) fails :wrong_new_size(Mismatch { expected: 3, found: 2 })
  expect parcel.pack(['b', 'd']) fails :wrong_old_size(Mismatch { expected: 4, found: 2 })
  expect plan.inbox_over(1, ten_letters()[1], short) fails :wrong_new_size(Mismatch {
    expected: 3,
    found: 2,
  })

  expect plan.inbox_over(1, ['f'], short) fails :wrong_old_size(Mismatch { expected: 3, found: 1 })
  expect short == ['B', 'D']
}

test "a copy's inbox refuses a stray, wrongly sized, repeated or missing parcel" {
  var inbox = odd_letters().inbox_over(1, ten_letters()[1], seven_capitals()[1])
  expect inbox.awaited_senders() == [0, 2]
  expect inbox.unpack(-1, ['b']) fails :unexpected_parcel(-1)
  expect inbox.unpack(0, ['b', 'b']) fails :wrong_parcel_size(Mismatch { expected: 1, found: 2 })
  expect inbox.awaited_senders() == [0, 2]
  inbox.unpack(2, ['j'])
  expect inbox.unpack(2, ['j']) fails :unexpected_parcel(2)
  expect inbox.finish() fails :missing_parcel(0)
  inbox.unpack(0, ['b'])
  expect inbox.finish() == ['b', 'f', 'j']
}

test "an inbox only does without its target list if the whole target array is filled" {
  expect odd_letters().inbox(0, ten_letters()[0]) fails :wrong_new_size(Mismatch {
    expected: 4,
    found: 0,
  })

  filling = Plan.of_slices(ten_in_blocks(strided(2, 9, 1)), seven_in_turns(strided(6, -1, -1)))
  var inbox = filling.inbox(1, ten_letters()[1])
  inbox.unpack(0, ['d'])
  inbox.unpack(2, ['h'])
  expect inbox.finish() == ['h', 'f', 'd']

  // A list that's given is checked all the same.
  expect filling.inbox_over(1, ten_letters()[1], []) fails :wrong_new_size(_)
}

// Where each item is, as its owner and its index.
fn places(hands: [List<Int>]) -> Map<Int, (Int, Int)> {
  var found = Map<Int, (Int, Int)>()
  for owner, hand in hands {
    for index, item in hand { found[item] = (owner, index) }
  }

  found
}

fn expect_like_model(source: Dealt, target: Dealt) {
  plan = Plan.of_slices(source.section, target.section)
  (from, to) = (places(source.hands), places(target.hands))

  // The last of these owners is in neither division.
  owners = max(source.hands.size, target.hands.size) + 1
  var moves = List.filled(owners, List.filled(owners, List<(Int, Int)>()))
  before = target.hands.map(hand => hand.map(item => -1 - item))
  var after = copy before
  for n, item in source.picked {
    (sender, old_index) = from.get(item) else panic("the slice is inside the source")
    (receiver, new_index) = to.get(target.picked[n]) else panic("the slice is inside the target")
    moves[sender][receiver].push((old_index, new_index))
    after[receiver][new_index] = item
  }

  var all = List<Manifest>()
  for sender in 0..owners {
    expect plan.kept_size(sender) == moves[sender][sender].size
    for receiver, between in moves[sender] {
      if sender == receiver or between.is_empty() {
        expect plan.parcel(sender, receiver) is none
      } else {
        hand = source.hands[sender]
        expected = Manifest { sender, receiver, moves: between.sorted() }
        expect plan.parcel(sender, receiver) is some(parcel)
          and manifest(parcel) == expected
          and parcel.pack(hand) == between.map(move => hand[move.0]).sorted()
        all.push(expected)
      }
    }
  }

  for owner in 0..owners {
    expect plan.sends(owner).map(manifest) == all.filter(parcel => parcel.sender == owner)
    expect plan.receives(owner).map(manifest) == all.filter(parcel => parcel.receiver == owner)
  }

  expect copied(plan, source.hands, before) == after
}

test "every copy between small lines is like the model's" {
  dealings: List<Dealing> = [
    :even(3),
    :cut_at([0, 9, 9]),
    :rotating(2, 1),
    :rotating(3, 2),
    :rotating(2, 9),
  ]
  slices = [strided(3, 33, 1), strided(36, 6, -1), strided(1, 61, 2), strided(89, -1, -3)]
  ends = dealings.flat_map(dealing => slices.map(slice => dealt_line(dealing, 90, slice)))
  for source in ends {
    for target in ends { expect_like_model(source, target) }
  }
}

test "any copy between lines is like the model's" (
  from: Dealing,
  to: Dealing,
  source: PaddedSlice,
  target: PaddedSlice,
  count: u8,
) {
  expect_like_model(
    dealt_line(from, source.axis_size(count), source.slice(count)),
    dealt_line(to, target.axis_size(count), target.slice(count)),
  )
}

test "any copy between grids is like the model's" (
  source: PaddedGrid,
  target: PaddedGrid,
  rows: Margin,
  columns: ShortLength,
) {
  expect_like_model(source.dealt(rows, columns), target.dealt(rows, columns))
}

test "any copy among dozens of owners is like the model's" (
  from: LargeDealing,
  to: LargeDealing,
  source: PaddedSlice,
  target: PaddedSlice,
  count: LongLength,
) {
  expect_like_model(dealt_large(from, source, count), dealt_large(to, target, count))
}

test "a small copy between long lists takes little memory, even through an inbox" {
  size = 100_000
  plan = Plan.of_slices(
    Section.line(Axis.even(2 * size, 2), strided(size - 3, size + 3, 1)),
    Section.line(Axis.even(size, 1), strided(5, -1, -1)),
  )

  source = List.filled_by(size, index => index)
  var target = List.filled(size, -1)
  used = sim.bytes_allocated(() => {
    var inbox = plan.inbox_over(0, source, replace(edit target, []))
    for parcel in plan.receives(0) { inbox.unpack(parcel.sender, parcel.pack(source)) }
    target = inbox.finish()
  })

  expect used < 10_000 and target[..7] == [2, 1, 0, size - 1, size - 2, size - 3, -1]
}
