import ./helpers { Enough, Manifest, copied, manifest, post }
import ./model { Block, Dealing, Grid, LargeDealing, LongLength, Owners, ShortLength }
import ./problem { Mismatch }

fn line_plan(from: Axis, to: Axis) -> Plan { Plan(Division.line(from), Division.line(to)) }

test "from blocks to a rotation, an owner sends what it doesn't keep" {
  plan = line_plan(Axis.even(12, 3), Axis.rotating(12, 3))
  expect plan.kept_size(1) == 2
  expect plan.sends(1).map(manifest) == [
    Manifest { sender: 1, receiver: 0, moves: [(2, 2)] },
    Manifest { sender: 1, receiver: 2, moves: [(1, 1)] },
  ]
}

test "an owner whose tile is elsewhere in the new grid keeps nothing" {
  (from, to) =
    (Grid { rows: :even(2), columns: :even(3) }, Grid { rows: :even(3), columns: :even(2) })
  plan = Plan(model.built_grid(from, 6, 6), model.built_grid(to, 6, 6))
  before = model.grid_hands(from, 6, 6).map(hand => hand.map(item => item / 6 * 10 + item % 6))
  expect plan.kept_size(2) == 0
  expect post(plan, before).filter(sent => sent.0 == 2)
    == [(2, 1, [4, 5, 14, 15]), (2, 3, [24, 25])]
  expect plan.receives(2).map(parcel => (Int(parcel.sender), parcel.pack(before[parcel.sender])))
    == [(0, [20, 21]), (1, [22]), (3, [30, 31]), (4, [32])]
  expect copied(plan, before, List.filled(6, List.filled(6, -1)))[2] == [20, 21, 22, 30, 31, 32]
}

test "a line changes to a grid of one row, whose first owners hold no rows" {
  grid = Division.grid(Axis.of_lengths([0, 1]), Axis.rotating(6, 2))
  plan = Plan(Division.line(Axis.even(6, 2)), grid)
  before: List<List<Int>> = [[0, 1, 2], [3, 4, 5]]
  expect post(plan, before) == [(0, 2, [0, 2]), (0, 3, [1]), (1, 2, [4]), (1, 3, [3, 5])]
  blank = List.filled_by(4, owner => List.filled(grid.local_size(owner), -1))
  expect copied(plan, before, blank) == [[], [], [0, 2, 4], [1, 3, 5]]
}

fn expect_like_model(plan: Plan, before: [List<Int>], after: [List<Int>]) {
  expect plan.owners() == max(before.size, after.size)

  // The last of these owners is in neither division.
  owners = plan.owners() + 1
  var all = List<Manifest>()
  for sender in 0..owners {
    for receiver in 0..owners {
      var moves = List<(Int, Int)>()
      if before.get(sender) is some(old_hand) and after.get(receiver) is some(new_hand) {
        for source, item in old_hand {
          if new_hand.find(item) is some(target) { moves.push((source, target)) }
        }
      }

      if sender == receiver { expect plan.kept_size(sender) == moves.size }
      if sender == receiver or moves.is_empty() {
        expect plan.parcel(sender, receiver) is none
      } else {
        expected = Manifest { sender, receiver, moves }
        expect plan.parcel(sender, receiver).map(manifest) == expected
        all.push(expected)
      }
    }
  }

  for owner in 0..owners {
    expect plan.sends(owner).map(manifest) == all.filter(parcel => parcel.sender == owner)
    expect plan.receives(owner).map(manifest) == all.filter(parcel => parcel.receiver == owner)
    expect_new_list(plan, owner, before, after.get(owner) else [])
  }
}

// The owner's kept items and each of its parcels have to fill their own places and leave all others
// alone, whatever is there. Then no order of unpacking can give another result.
fn expect_new_list(plan: Plan, owner: Int, before: [List<Int>], new_hand: [Int]) {
  blank = List.filled_by(new_hand.size, index => -1 - index)
  var together = copy blank
  for sender, old_hand in before {
    var alone = copy blank
    if sender == owner {
      plan.keep(owner, old_hand, edit alone)
      plan.keep(owner, old_hand, edit together)
    } else if plan.parcel(sender, owner) is some(parcel) {
      packed = parcel.pack(old_hand)
      expect packed == old_hand.filter(item => new_hand.has(item))
      parcel.unpack(packed, edit alone)
      parcel.unpack(packed, edit together)
    }

    expect alone == List.filled_by(blank.size, i => if old_hand.has(new_hand[i]) {
      new_hand[i]
    } else {
      blank[i]
    })
  }

  expect together == new_hand
}

fn expect_line_like_model(from: Dealing, to: Dealing, size: Int) {
  plan = line_plan(model.built(from, size), model.built(to, size))
  expect_like_model(plan, model.hands(from, size), model.hands(to, size))
}

test "every change of a small line has the model's parcels" {
  for from in model.samples() {
    for to in model.samples() {
      for size in [0, 1, 2, 5, 12, 29, 85] { expect_line_like_model(from, to, size) }
    }
  }
}

test "any change of a line has the model's parcels" (from: Dealing, to: Dealing, size: u8) {
  expect_line_like_model(from, to, size)
}

test "any change of a grid has the model's parcels" (
  from: Grid,
  to: Grid,
  rows: ShortLength,
  columns: ShortLength,
) {
  plan = Plan(model.built_grid(from, rows, columns), model.built_grid(to, rows, columns))
  expect_like_model(
    plan,
    model.grid_hands(from, rows, columns),
    model.grid_hands(to, rows, columns),
  )
}

test "an owner with many partners has a parcel for each" {
  plan = line_plan(Axis.even(144, 12), Axis.rotating(144, 12))
  others = List.filled_by(11, n => n + 1)
  expect plan.sends(0).map(parcel => Int(parcel.receiver)) == others
  expect plan.receives(0).map(parcel => Int(parcel.sender)) == others
}

// Makes the whole change, in a time that follows the number of items.
fn expect_large_like_model(from: LargeDealing, to: LargeDealing, size: Int) {
  plan = line_plan(model.built_large(from, size), model.built_large(to, size))
  (before, after) = (model.large_hands(from, size), model.large_hands(to, size))
  var new_owners = List.filled(size, 0)
  for owner, hand in after {
    for item in hand { new_owners[item] = owner }
  }

  var arrived = List.filled_by(plan.owners(), owner => List.filled(plan.to.local_size(owner), -1))
  var senders = List.filled(plan.owners(), List<Int>())
  for sender, hand in before {
    plan.keep(sender, hand, edit arrived[sender])
    var sent = List.filled(after.size, List<Int>()), expected = copy sent
    for item in hand {
      if new_owners[item] != sender { expected[new_owners[item]].push(item) }
    }

    for parcel in plan.sends(sender) {
      sent[parcel.receiver] = parcel.pack(hand)
      parcel.unpack(sent[parcel.receiver], edit arrived[parcel.receiver])
      senders[parcel.receiver].push(sender)
      moves = manifest(parcel).moves
      expect moves.map(move => hand[move.0]) == sent[parcel.receiver]
      expect moves.map(move => after[parcel.receiver][move.1]) == sent[parcel.receiver]
    }

    expect sent == expected
  }

  for owner, items in arrived {
    expect items == (after.get(owner) else [])
    expect plan.receives(owner).map(parcel => Int(parcel.sender)) == senders[owner]
  }
}

test "long runs of odd lengths are kept, packed and unpacked whole" {
  dealings: List<LargeDealing> = [
    :even(1),
    :even(3),
    :rotating(2, 1),
    :rotating(2, 1031),
    :rotating(3, 1099),
  ]
  for from in dealings {
    for to in dealings { expect_large_like_model(from, to, 20_011) }
  }
}

test "any change among dozens of owners moves the model's items" (
  from: LargeDealing,
  to: LargeDealing,
  size: LongLength,
) {
  expect_large_like_model(from, to, size)
}

test "nothing is sent between two ways of writing the same division" {
  plan = line_plan(Axis.even(12, 3), Axis.rotating(12, 5, 4))
  for owner in 0..5 {
    expect plan.sends(owner).is_empty() and plan.receives(owner).is_empty()
  }
}

test "a huge plan accounts for every item" {
  size = 1 << 56
  axes = [
    Axis.even(size, 5),
    Axis.of_lengths([1, size - 3, 0, 2]),
    Axis.rotating(size, 4),
    Axis.rotating(size, 3, 100),
    Axis.rotating(size, 2, (1 << 50) + 1),
  ]

  for from in axes {
    for to in axes {
      plan = line_plan(from, to)
      for owner in 0..plan.owners() {
        kept = plan.kept_size(owner)
        expect kept + plan.sends(owner).sum(parcel => Int(parcel.size())) == from.local_size(owner)
        expect kept + plan.receives(owner).sum(parcel => Int(parcel.size())) == to.local_size(owner)
      }
    }
  }
}

test "each stops at the first call that fails, and passes its failure on" {
  parcel = try line_plan(Axis.even(12, 1), Axis.rotating(12, 2)).parcel(0, 1)
  var seen = List<Int>()
  expect parcel.each((source, _) => {
    seen.push(source)
    if seen.size == 2 { fail Enough {} }
  }) fails Enough {}

  expect seen == [1, 3]
}

// Blocks that are either tiny or a large part of the axis, so that the patterns stay small.
type Vast = Int where 1 << 48 <= it <= 1 << 56
type VastDealing = even(Owners) | fine(Owners, Block) | coarse(Owners, Vast)

fn vast_axis(dealing: VastDealing, size: Int) -> Axis {
  match dealing {
    :even(owners) => Axis.even(size, owners)
    :fine(owners, block) => Axis.rotating(size, owners, block)
    :coarse(owners, block) => Axis.rotating(size, owners, block)
  }
}

test "a huge parcel's first items have the same positions at both ends" (
  from: VastDealing,
  to: VastDealing,
  size: Vast,
) {
  (before, after) = (vast_axis(from, size), vast_axis(to, size))
  plan = line_plan(before, after)
  for owner in 0..plan.owners() {
    parcels = plan.sends(owner)
    expect plan.kept_size(owner) + parcels.sum(parcel => Int(parcel.size()))
      == before.local_size(owner)
    for parcel in parcels {
      var seen = 0
      parcel.each((source, target) => {
        expect before.position(owner, source) is some(at)
          and after.position(parcel.receiver, target) == at
        seen += 1
        if seen == 20 { fail Enough {} }
      }) catch Enough(_) {}
    }
  }
}

test "an owner with few partners doesn't look at all the owners" {
  (size, owners) = (1 << 56, 1 << 28)
  blocks = line_plan(Axis.even(size, owners), Axis.even(size, owners / 2))
  expect blocks.receives(9).map(parcel => Int(parcel.sender)) == [18, 19]
  rotations = line_plan(Axis.rotating(size, owners, 1), Axis.rotating(size, owners, 2))
  expect rotations.sends(9).map(parcel => Int(parcel.receiver)) == [4, owners / 2 + 4]
}

test "an owner with no columns doesn't look at the owners of its rows" {
  (size, owners) = (1 << 50, 1 << 40)
  plan = Plan(
    Division.grid(Axis.even(size, 1), Axis.of_lengths([0, 4])),
    Division.grid(Axis.even(size, owners), Axis.even(4, 1)),
  )

  expect plan.sends(0).is_empty()
}

fn parcel_size(plan: Plan, sender: Int, receiver: Int) -> Size? {
  plan.parcel(sender, receiver)?.size()
}

test "a line has no parcel from or to a number that's out of range" {
  plan = line_plan(Axis.even(10, 3), Axis.rotating(10, 3, 2))
  expect parcel_size(plan, 1, 0) == 1 and parcel_size(plan, 0, 1) == 2
  for (sender, receiver) in [(-1, 0), (0, -1), (-1, -1), ((1 << 56) + 1, 0), (0, Int.max_value())] {
    expect parcel_size(plan, sender, receiver) is none
  }
}

test "a negative number isn't taken for one of a grid's owners" {
  plan = Plan(
    Division.grid(Axis.even(4, 2), Axis.even(4, 2)),
    Division.grid(Axis.even(4, 4), Axis.even(4, 1)),
  )

  expect parcel_size(plan, 1, 0) == 2 and parcel_size(plan, 3, 2) == 2
  for (sender, receiver) in [(-1, 0), (-3, 0), (-1, 2), (1, -4)] {
    expect parcel_size(plan, sender, receiver) is none
  }
}

test "divisions of different shapes have no plan" {
  tall = Division.grid(Axis.even(3, 1), Axis.even(2, 1))
  wide = Division.grid(Axis.even(2, 1), Axis.even(3, 1))
  expect Plan(tall, wide) fails :shapes_differ(_, _)
}

test "a refused plan names the old shape, and then the new one" {
  tall = Division.grid(Axis.even(3, 1), Axis.even(2, 1))
  expect Plan(tall, Division.line(Axis.even(6, 1))) fails problem
    and "{problem}" == "3 x 2 items can't be copied to 1 x 6 places"
}

test "a list of the wrong size is refused, and nothing is written" {
  plan = line_plan(Axis.even(6, 2), Axis.of_lengths([1, 5]))
  parcel = try plan.parcel(0, 1)
  var five = [0; 5], four = [0; 4]
  expect parcel.pack([1, 2]) fails :wrong_old_size(Mismatch { expected: 3, found: 2 })
  expect parcel.unpack([1], edit five) fails :wrong_parcel_size(Mismatch { expected: 2, found: 1 })
  expect parcel.unpack([1, 2, 3], edit five) fails :wrong_parcel_size(_)
  expect parcel.unpack([1, 2], edit four) fails :wrong_new_size(Mismatch { expected: 5, found: 4 })
  expect plan.keep(1, [1, 2, 3, 4], edit five) fails :wrong_old_size(_)
  expect plan.keep(1, [1, 2, 3], edit four) fails :wrong_new_size(_)
  expect five == [0; 5] and four == [0; 4]
}
