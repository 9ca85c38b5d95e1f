// Plans large copies with long steps, and checks that the time follows an owner's items plus its
// partners.

import random
import shards { Axis, Parcel, Plan, Section, StridedSlice }
import ./draws { any_up_to }

// About ten times what it should take, for each item and each partner.
const allowance = 2us

// A slice of `count` items that spans a rotation.
fn sliced_rotation(count: Int, step: Int, owners: Int, block: Int) -> Section {
  size = count * step.abs()
  slice = if step > 0 {
    StridedSlice { start: 0, stop: size, step }
  } else {
    StridedSlice { start: size - 1, stop: -1, step }
  }

  Section.line(Axis.rotating(size, owners, block), slice)
}

// How many items the parcels have, and how many parcels there are. A busy machine can make any one
// try slow, so it gets three.
fn listed_in_time(name: Str, kept: Int, list: fn() -> List<Parcel>) -> (Int, Int) {
  for _ in 0..3 {
    start = Clock.monotonic()
    parcels = list()
    spent = Clock.monotonic() - start
    items = parcels.sum(parcel => Int(parcel.size()))
    if spent <= 20ms + allowance * (kept + items + parcels.size) { return (items, parcels.size) }
    Log.line("{name}: {spent.ms()} ms for {items} items in {parcels.size} parcels")
  }

  panic("planning is too slow")
}

fn plan_a_million(source_step: Int, target_step: Int, sent: Int) {
  count = 1_000_000_000
  plan = Plan.of_slices(
    sliced_rotation(count, source_step, 1000, 512),
    sliced_rotation(count, target_step, 1001, 1),
  )
  name = "steps of {source_step} and {target_step}"
  if plan.kept_size(1) != 998
      or listed_in_time(name, 998, () => plan.sends(1)) != (sent, 1000)
      or listed_in_time(name, 998, () => plan.receives(1)) != (998_003, 999) {
    panic("the parcels are wrong")
  }
}

fn any_sliced_rotation(count: Int, edit rng: random.Rng) -> (Section, Text) {
  stride = any_up_to(22, edit rng)
  step = if rng.chance(0.5) { stride } else { -stride }
  owners = 500 + rng.below(1500)
  block = any_up_to(24, edit rng)
  (
    sliced_rotation(count, step, owners, block),
    "a step of {step} over a rotation by {block} among {owners}",
  )
}

// The parcels also have to add up to the owner's part, which is worked out in another way.
fn plan_any(edit rng: random.Rng) {
  count = 30_000_000
  (source, from) = any_sliced_rotation(count, edit rng)
  (target, to) = any_sliced_rotation(count, edit rng)
  plan = Plan.of_slices(source, target)
  kept = plan.kept_size(0)
  (sent, _) = listed_in_time("sends, {from} to {to}", kept, () => plan.sends(0))
  (received, _) = listed_in_time("receives, {from} to {to}", kept, () => plan.receives(0))
  if kept + sent != source.division.part_of(0, source.rows, source.columns).size()
      or kept + received != target.division.part_of(0, target.rows, target.columns).size() {
    panic("the parcels don't add up")
  }
}

fn main() {
  var rng = random.new(1)
  for _ in 0..1000 { plan_any(edit rng) }

  plan_a_million(101, 103, sent: 999_004)
  plan_a_million(1001, 1003, sent: 999_003)
}
