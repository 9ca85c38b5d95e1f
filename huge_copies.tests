// Copies that are far too large to carry out, and so are only planned.

import ./axis { Axis }
import ./division { Division }
import ./helpers { Enough, strided }
import ./plan { Plan }
import ./section { Section }

test "a copy of a trillion items is planned at once" {
  count = 1_000_000_000_000
  plan = Plan.of_slices(
    Section.line(Axis.rotating(3 * count, 16, 64), strided(0, 3 * count, 3)),
    Section.line(Axis.rotating(count, 12, 100), strided(count - 1, -1, -1)),
  )

  expect plan.sends(1).size == 11 and plan.receives(1).size == 15
  expect plan.kept_size(1) == 5_208_333_285
  parcel = try plan.parcel(1, 3)
  expect parcel.size() == 5_208_333_304
  expect parcel.each((source, target) => {
    expect source == 2 and target == 83_333_333_377
    fail Enough {}
  }) fails Enough {}
}

test "a huge copy accounts for every item" {
  (size, count) = (1 << 56, 1 << 53)
  axes = [
    Axis.even(size, 5),
    Axis.of_lengths([1, size - 3, 0, 2]),
    Axis.rotating(size, 4),
    Axis.rotating(size, 3, 10),
    Axis.rotating(size, 2, (1 << 52) + 1),
  ]

  slices = [strided(5, count + 5, 1), strided(size - 1, size - 1 - 7 * count, -7)]
  sections = axes.flat_map(axis => slices.map(slice => Section.line(axis, slice)))
  for source in sections {
    for target in sections {
      plan = Plan.of_slices(source, target)
      for owner in 0..plan.owners() {
        kept = plan.kept_size(owner)
        expect kept + plan.sends(owner).sum(parcel => Int(parcel.size()))
          == source.division.part_of(owner, source.rows, source.columns).size()
        expect kept + plan.receives(owner).sum(parcel => Int(parcel.size()))
          == target.division.part_of(owner, target.rows, target.columns).size()
      }
    }
  }
}

test "an owner with few partners in a copy doesn't look at all the owners" {
  (size, owners) = (1 << 56, 1 << 40)
  (blocks, turns) = (Axis.even(size, owners), Axis.rotating(size, owners))
  (odd, back) = (strided(1, size, 2), strided(size / 2 - 1, -1, -1))
  halved = Plan.of_slices(Section.line(blocks, odd), Section.line(blocks, back))
  expect halved.receives(0).map(parcel => Int(parcel.sender)) == [owners - 2, owners - 1]

  // This step only ever lands on two of the rotation's owners.
  gathered = Plan.of_slices(
    Section.line(turns, strided(3, size, owners / 2)),
    Section.line(Axis.even(1 << 17, 1), strided(0, 1 << 17, 1)),
  )

  expect gathered.receives(0).map(parcel => Int(parcel.sender)) == [3, owners / 2 + 3]
}

test "an owner that's outside one of the slices doesn't look at the owners along the other" {
  (long, first) = (strided(0, 1 << 50, 1), strided(0, 1, 1))
  (whole, crowd, two) = (Axis.even(1 << 50, 1), Axis.even(1 << 50, 1 << 40), Axis.even(2, 2))
  for (few, many) in [
    (
      Section.grid(Division.grid(whole, two), long, first),
      Section.grid(Division.grid(crowd, two), long, first),
    ),
    (
      Section.grid(Division.grid(two, whole), first, long),
      Section.grid(Division.grid(two, crowd), first, long),
    ),
  ] {
    expect Plan.of_slices(few, many).sends(1).is_empty()
    expect Plan.of_slices(many, few).receives(1).is_empty()
  }
}
