// Unpacks large batches in grids, and checks that each takes at most three times as long as a loop
// over `plan.receives`.

import random
import shards { Axis, Division, Message, Parcel, Plan, Section, StridedSlice }
import ./draws { any_up_to }

// One axis of a copy, which has every `step`th position.
data SteppedAxis { axis: Axis, step: Int = 1 }

fn rotation(count: Int, step: Int, owners: Int, block: Int) -> SteppedAxis {
  SteppedAxis { axis: Axis.rotating(count * step, owners, block), step }
}

fn blocks(count: Int, owners: Int) -> SteppedAxis { SteppedAxis { axis: Axis.even(count, owners) } }

fn SteppedAxis.slice(self) -> StridedSlice {
  StridedSlice { start: 0, stop: @axis.size, step: @step }
}

fn grid(rows: SteppedAxis, columns: SteppedAxis) -> Section {
  Section.grid(Division.grid(rows.axis, columns.axis), rows.slice(), columns.slice())
}

fn timed<E>(job: fn() fails E) -> Duration fails E {
  start = Clock.monotonic()
  job()
  Clock.monotonic() - start
}

fn message_for(parcel: Parcel) -> Message<u8> {
  Message { sender: parcel.sender, packed: List.filled(parcel.size(), u8(parcel.sender % 251)) }
}

// Unpacks all of owner 1's messages, in order and shuffled, and gives each result to `check`. The
// list starts full of 255.
fn unpack_in_time(name: Str, plan: Plan, check: fn([u8]) -> Bool) {
  in_order = plan.receives(1).map(message_for)
  var shuffled = copy in_order, rng = random.new(1)
  rng.shuffle(edit shuffled)
  for batch in [in_order[..], shuffled[..]] {
    var items = List.filled(plan.to.local_size(1), u8(255)), tries = 0
    loop {
      batched = timed(() => plan.unpack_batch(1, batch, edit items))
      if not check(items) { panic("an item isn't at its place") }
      looped = timed(() => {
        for n, parcel in plan.receives(1) { parcel.unpack(in_order[n].packed, edit items) }
      })

      if batched <= looped * 3 + 20ms { break }

      // A busy machine can make any one try slow.
      Log.line("{name}: the batch took {batched.ms()} ms, and the loop {looped.ms()} ms")
      tries += 1
      if tries == 5 or batched > looped * 30 + 1s { panic("the batch is too slow") }
    }
  }
}

fn from_many_senders(source_step: Int, target_step: Int) -> Plan {
  Plan.of_slices(
    grid(rotation(4_000_000, source_step, 255, 1), blocks(256, 256)),
    grid(rotation(4_000_000, target_step, 256, 64), blocks(256, 1)),
  )
}

// Both ends of one axis of a copy, along which a receiver gets about `held` positions.
fn any_ends(held: Int, edit rng: random.Rng) -> (SteppedAxis, SteppedAxis) {
  receivers = 1 + any_up_to(10, edit rng)
  count = held * receivers
  senders = 1 << rng.below(10)
  source = if rng.chance(0.2) {
    blocks(count, senders)
  } else {
    rotation(count, any_up_to(7, edit rng), senders + 1, any_up_to(6, edit rng))
  }

  (source, rotation(count, any_up_to(3, edit rng), receivers, min(held, any_up_to(8, edit rng))))
}

// Its shape is anything from very tall to very wide.
fn unpack_any(number: Int, edit rng: random.Rng) {
  rows = 2 << rng.below(19)
  (down, across) = (any_ends(rows, edit rng), any_ends((1 << 20) / rows, edit rng))
  plan = Plan.of_slices(grid(down.0, across.0), grid(down.1, across.1))
  unpack_like_a_loop("grid {number}", plan)
}

fn unpack_like_a_loop(name: Str, plan: Plan) {
  var expected = List.filled(plan.to.local_size(1), u8(255))
  for parcel in plan.receives(1) { parcel.unpack(message_for(parcel).packed, edit expected) }
  unpack_in_time(name, plan, items => items == expected)
}

fn main() {
  var rng = random.new(1)
  for number in 0..100 { unpack_any(number, edit rng) }

  plan = from_many_senders(101, 103)
  sizes = plan.receives(1).map(parcel => Int(parcel.size()))
  if sizes.size != 65_279 or sizes.sum() != 3_999_939 { panic("the parcels are wrong") }
  unpack_in_time("long steps", plan, items => {
    items.size == 412_008_448
      and [items[0], items[9984], items[9985], items[24_576]] == [255, 3, 4, 224]
  })

  unpack_in_time("steps of 1", from_many_senders(1, 1), items => items[0] == 64 * 256 % 251)
  unpack_like_a_loop(
    "many senders of rows, and few of columns",
    Plan.of_slices(
      grid(rotation(16_000_000, 101, 1023, 1), blocks(4, 4)),
      grid(rotation(16_000_000, 103, 256, 64), blocks(4, 1)),
    ),
  )
}
