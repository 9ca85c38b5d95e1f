// Plans large copies with long steps, and checks that the time follows an owner's items plus its
// partners.

import shards { Axis, Parcel, Plan, Section, StridedSlice }

// About ten times what it should take, for each item and each partner.
const allowance = 2us

// A slice of `count` items that spans a rotation.
fn spread(count: Int, step: Int, owners: Int, block: Int) -> Section {
  size = count * step.abs()
  slice = if step > 0 {
    StridedSlice { start: 0, stop: size, step }
  } else {
    StridedSlice { start: size - 1, stop: -1, step }
  }

  Section.line(Axis.rotating(size, owners, block), slice)
}

// How many items the parcels have, and how many parcels there are. A busy machine can make any one
// try slow, so it gets three.
fn listed_in_time(name: Str, kept: Int, list: fn() -> List<Parcel>) -> (Int, Int) {
  for _ in 0..3 {
    start = Clock.monotonic()
    parcels = list()
    spent = Clock.monotonic() - start
    items = parcels.sum(parcel => Int(parcel.size()))
    if spent <= 20ms + allowance * (kept + items + parcels.size) { return (items, parcels.size) }
    Log.line("{name}: {spent.ms()} ms for {items} items in {parcels.size} parcels")
  }

  panic("planning is too slow")
}

fn plan_a_million(source_step: Int, target_step: Int, sent: Int) {
  count = 1_000_000_000
  plan = Plan.of_slices(spread(count, source_step, 1000, 512), spread(count, target_step, 1001, 1))
  name = "steps of {source_step} and {target_step}"
  if plan.kept_size(1) != 998
      or listed_in_time(name, 998, () => plan.sends(1)) != (sent, 1000)
      or listed_in_time(name, 998, () => plan.receives(1)) != (998_003, 999) {
    panic("the parcels are wrong")
  }
}

fn main() {
  plan_a_million(101, 103, sent: 999_004)
  plan_a_million(1001, 1003, sent: 999_003)
}
