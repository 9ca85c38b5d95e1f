// Copies between rotations with long steps, whose axes are too long for the model to deal out.

import sim
import ./helpers { Manifest, manifest }
import ./plan { Plan }
import ./section { Section }
import ./slice { StridedSlice }

type Few = Int where 1 <= it <= 20

// A slice over a rotation. If it's vast, its step and its blocks are both 2^30 times as long.
data SlicedRotation {
  owners: Few,
  block: Few,
  stride: Few,
  front: u8,
  is_backward: Bool,
  is_vast: Bool,
}

fn SlicedRotation.unit(self) -> Int {
  if @is_vast { 1 << 30 } else { 1 }
}

fn SlicedRotation.slice(self, count: Int) -> StridedSlice {
  stride = @stride * @unit()
  last = @front + (count - 1) * stride
  if @is_backward {
    StridedSlice { start: last, stop: Int(@front) - 1, step: -stride }
  } else {
    StridedSlice { start: @front, stop: last + 1, step: stride }
  }
}

fn SlicedRotation.section(self, count: Int) -> Section {
  size = @front + count * @stride * @unit()
  Section.line(Axis.rotating(size, @owners, @block * @unit()), @slice(count))
}

// The owner and the local index of the slice's nth item.
fn SlicedRotation.place(self, count: Int, n: Int) -> (Int, Int) {
  (position, block) = (@slice(count).start + n * @slice(count).step, @block * @unit())
  (position / block % @owners, position / (block * @owners) * block + position % block)
}

// Every parcel of the copy, worked out an item at a time, by sender and then by receiver.
fn expected_manifests(
  source: SlicedRotation,
  target: SlicedRotation,
  count: Int,
) -> List<Manifest> {
  var between = Map<(Int, Int), List<(Int, Int)>>()
  for n in 0..count {
    (from, to) = (source.place(count, n), target.place(count, n))
    if from.0 != to.0 {
      between.get_or_insert((from.0, to.0), []).push((from.1, to.1))
    }
  }

  between
    .map(((sender, receiver), moves) => Manifest { sender, receiver, moves: moves.sorted() })
    .sorted_by(parcel => (parcel.sender, parcel.receiver))
}

fn expect_item_by_item(source: SlicedRotation, target: SlicedRotation, count: Int) {
  all = expected_manifests(source, target, count)
  plan = Plan.of_slices(source.section(count), target.section(count))
  for owner in 0..plan.owners() {
    expect plan.sends(owner).map(manifest) == all.filter(parcel => parcel.sender == owner)
    expect plan.receives(owner).map(manifest) == all.filter(parcel => parcel.receiver == owner)

    // A parcel's pattern is just as short as when it's searched for alone.
    for parcel in plan.sends(owner) + plan.receives(owner) {
      expect plan.parcel(parcel.sender, parcel.receiver) == parcel
    }
  }
}

test "any copy between rotations moves each item to its partner's place" (
  source: SlicedRotation,
  target: SlicedRotation,
  count: u8,
) {
  expect_item_by_item(source, target, 1 + Int(count))
  expect_item_by_item(source, target, 1000 + Int(count))
}

test "so do copies whose runs repeat, or are of several lengths" {
  var rotations = List<SlicedRotation>()
  for (owners, block, stride) in [(5, 1, 2), (9, 2, 5), (10, 3, 8), (9, 5, 2)] {
    for (is_backward, is_vast) in [(false, false), (true, false), (false, true), (true, true)] {
      rotations.push(SlicedRotation { owners, block, stride, front: 7, is_backward, is_vast })
    }
  }

  for source in rotations {
    for target in rotations { expect_item_by_item(source, target, 450) }
  }
}

test "a long step takes little memory if its runs soon repeat, or are in long blocks" {
  count = 1_000_000_000_000
  sparse = Section.line(Axis.rotating(1001 * count, 16, 5), StridedSlice {
    start: 0,
    stop: 1001 * count,
    step: 1001,
  })

  size = 1003 * count
  for axis in [
    Axis.rotating(size, 12, 3),
    Axis.rotating(size, 12, size / 50),
    Axis.even(size, 12),
  ] {
    other = Section.line(axis, StridedSlice { start: 0, stop: size, step: 1003 })
    for plan in [Plan.of_slices(sparse, other), Plan.of_slices(other, sparse)] {
      var parcels = 0
      used = sim.bytes_allocated(() => { parcels = plan.sends(1).size + plan.receives(1).size })
      expect parcels == 26 and used < 250_000
    }
  }
}
