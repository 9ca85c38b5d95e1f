// Times changes of division on one core: every owner's planning, packing, keeping and unpacking,
// with nothing sent. Afterward it checks that each item arrived at its place. Then it does the same
// for copies from one slice to another, and compares batches with loops.

import shards { Axis, Division, Message, Plan, Section, StridedSlice }

const side = 4096
const size = side * side

// An owner's items, each of which is its own position, counted row by row.
fn numbered(division: Division, owner: Size) -> List<Int> {
  List.filled_by(division.local_size(owner), index => {
    cell = division.position(owner, index) else panic("the index is below the local size")
    cell.row * division.columns.size + cell.column
  })
}

fn time_change(name: Str, from: Division, to: Division) {
  plan = Plan(from, to)
  before = List.filled_by(plan.owners(), owner => numbered(from, owner))
  var after = List.filled_by(plan.owners(), owner => List.filled(to.local_size(owner), -1))

  start = Clock.monotonic()
  for owner, items in before {
    plan.keep(owner, items, edit after[owner])
    for parcel in plan.sends(owner) {
      parcel.unpack(parcel.pack(items), edit after[parcel.receiver])
    }
  }

  spent = Clock.monotonic() - start
  for owner, items in after {
    if items != numbered(to, owner) { panic("an item isn't at its place") }
  }

  Console.print("{name.pad_end(40)}{spent.ms()} ms, or {time_inboxes(plan, before, after).ms()} ms")
}

// The same change through inboxes, which also have to allocate the new lists.
fn time_inboxes(plan: Plan, before: [List<Int>], expected: [List<Int>]) -> Duration {
  start = Clock.monotonic()
  after = List.filled_by(plan.owners(), owner => {
    var inbox = plan.inbox(owner, before[owner])
    for parcel in plan.receives(owner) {
      inbox.unpack(parcel.sender, parcel.pack(before[parcel.sender]))
    }

    inbox.finish()
  })

  spent = Clock.monotonic() - start
  if after != expected { panic("an item isn't at its place") }
  spent
}

fn time_planning(name: Str, from: Axis, to: Axis) {
  time_parcels(name, Plan(Division.line(from), Division.line(to)))
}

fn time_parcels(name: Str, plan: Plan) {
  start = Clock.monotonic()
  parcels = plan.sends(1).size + plan.receives(1).size
  spent = Clock.monotonic() - start
  Console.print("{name.pad_end(40)}{spent.micros()} us for {parcels} parcels")
}

// A copy within one array, first into other lists and then in place, which have to agree.
fn time_copy(name: Str, source: Section, target: Section) {
  plan = Plan.of_slices(source, target)
  var lists = List.filled_by(plan.owners(), owner => numbered(plan.from, owner))
  var others = copy lists
  start = Clock.monotonic()
  for owner, items in lists {
    plan.keep(owner, items, edit others[owner])
    for parcel in plan.sends(owner) {
      parcel.unpack(parcel.pack(items), edit others[parcel.receiver])
    }
  }

  middle = Clock.monotonic()
  parcels = List.filled_by(lists.size, owner => plan.sends(owner)).flatten()
  packed = parcels.map(parcel => parcel.pack(lists[parcel.sender]))
  for owner, edit items in lists { plan.keep_in_place(owner, edit items) }
  for n, parcel in parcels { parcel.unpack(packed[n], edit lists[parcel.receiver]) }
  in_place = Clock.monotonic() - middle
  if lists != others { panic("the two copies differ") }
  Console.print("{name.pad_end(40)}{(middle - start).ms()} ms, or {in_place.ms()} ms")
}

fn strided(start: Int, stop: Int, step: Int = 1) -> StridedSlice {
  StridedSlice { start, stop, step }
}

fn time_copies() {
  Console.print("Copying within {size.with_commas()} Ints, into other lists or in place")
  (all, front, back) = (strided(0, side), strided(0, side - 1), strided(1, side))
  (near, far, even) = (strided(0, side / 2), strided(side / 2, side), strided(0, side, 2))
  backward = strided(side - 1, -1, -1)
  for (kind, whole) in [("blocks", tiles(4, 4, side / 4)), ("tiles", tiles(4, 4, 32))] {
    for (name, rows, columns, to_rows, to_columns) in [
      ("shift by a row", front, all, back, all),
      ("shift by a column", all, back, all, front),
      ("a corner", far, far, near, near),
      ("every second point", even, even, near, near),
      ("a half turn", all, all, backward, backward),
    ] {
      time_copy(
        "{name}, in {kind}",
        Section.grid(whole, rows, columns),
        Section.grid(whole, to_rows, to_columns),
      )
    }
  }
}

// Every third item of one line goes backward into the other.
fn time_strided(name: Str, from: Axis, to: Axis) {
  source = Section.line(from, strided(0, from.size, 3))
  time_parcels(name, Plan.of_slices(source, Section.line(to, strided(to.size - 1, -1, -1))))
}

fn time_strided_planning(count: Int) {
  Console.print("The same for every third item, copied backward")
  time_strided("blocks to blocks", Axis.even(3 * count, 1_000_000), Axis.even(count, 300_000))
  time_strided("blocks to rotation", Axis.even(3 * count, 1000), Axis.rotating(count, 1000, 64))
  for (name, owners, block, to_owners, to_block) in [
    ("rotation by 64 to rotation by 100", 1000, 64, 999, 100),
    ("rotations that never line up", 16, 62_501, 16, 62_503),
    ("rotation with one more owner", 10_000, 1, 10_001, 1),
  ] {
    time_strided(
      name,
      Axis.rotating(3 * count, owners, block),
      Axis.rotating(count, to_owners, to_block),
    )
  }
}

// The worst case, where the owners never repeat and no two items are in one run.
fn time_long_steps() {
  count = 1_000_000_000
  Console.print("The same for {count.with_commas()} items, with steps of 1,001 and 1,003")
  source = Section.line(Axis.rotating(1001 * count, 16, 4096), strided(0, 1001 * count, 1001))
  target = Section.line(Axis.rotating(1003 * count, 17, 4099), strided(0, 1003 * count, 1003))
  time_parcels("rotation by 4096 to rotation by 4099", Plan.of_slices(source, target))
  time_parcels("a million items, 1,000 partners", long_steps(count, 1000))
  time_parcels("a million items, 4,000 partners", long_steps(4 * count, 4000))
  one_parcel = timed(() => { _ = long_steps(count, 1000).parcel(0, 1) })
  Console.print("{"just one of the 1,000".pad_end(40)}{one_parcel.trim()}")
}

// Both steps are longer than their blocks.
fn long_steps(count: Int, owners: Int) -> Plan {
  Plan.of_slices(
    Section.line(Axis.rotating(1001 * count, owners, 512), strided(0, 1001 * count, 1001)),
    Section.line(Axis.rotating(1003 * count, owners + 1), strided(0, 1003 * count, 1003)),
  )
}

fn timed<E>(job: fn() fails E) -> Text fails E {
  start = Clock.monotonic()
  job()
  "{(Clock.monotonic() - start).ms()} ms".pad_start(9)
}

// Owner 1 unpacks all of its parcels in five ways, which have to agree.
fn time_batch(name: Str, plan: Plan) {
  batch = plan.receives(1).map(parcel => {
    Message { sender: parcel.sender, packed: List.filled(parcel.size(), Int(parcel.sender)) }
  })

  old_items = List.filled(plan.from.local_size(1), -1)
  var looped = List.filled(plan.to.local_size(1), -1), listed = copy looped, batched = copy looped
  by_receives = timed(() => {
    for n, parcel in plan.receives(1) { parcel.unpack(batch[n].packed, edit listed) }
  })

  own_loop = timed(() => {
    for message in batch {
      if plan.parcel(message.sender, 1) is some(parcel) {
        parcel.unpack(message.packed, edit looped)
      }
    }
  })

  own_batch = timed(() => plan.unpack_batch(1, batch, edit batched))
  var singly = plan.inbox_over(1, old_items, List.filled(looped.size, -1)), at_once = copy singly
  inbox_loop = timed(() => {
    for message in batch { singly.unpack(message.sender, message.packed) }
  })

  inbox_batch = timed(() => at_once.unpack_batch(batch))
  if listed != looped
      or batched != looped
      or singly.finish() != looped
      or at_once.finish() != looped {
    panic("a batch differs from a loop")
  }

  Console.print("{name.pad_end(40)}{by_receives}{own_loop}{own_batch}{inbox_loop}{inbox_batch}")
}

fn time_batches() {
  Console.print("Unpacking by receives, by parcel and by a batch, then an inbox's loop and batch")
  for (name, from, to) in [
    ("16 blocks to 2", blocks(16), blocks(2)),
    ("rotation by 3 to rotation by 5", rotation(16, 3), rotation(2, 5)),
    ("500,000 parcels of 2 items", rotation(1 << 19, 1), blocks(16)),
    ("rotation by 1 to rotation by 4096", rotation(4097, 1), rotation(2, 4096)),
  ] {
    time_batch(name, Plan(from, to))
  }

  count = 20_000_000
  source = Section.line(Axis.rotating(1001 * count, 1000, 4096), strided(0, 1001 * count, 1001))
  target = Section.line(Axis.rotating(count, 1001, 1), strided(count - 1, -1, -1))
  time_batch("a step of 1,001", Plan.of_slices(source, target))
  time_batch("a grid of 255 x 256 senders", from_a_grid(1, 1))
  time_batch("the same, with steps of 11 and 13", from_a_grid(11, 13))
}

fn from_a_grid(source_step: Int, target_step: Int) -> Plan {
  (from, to, all) = (4_000_000 * source_step, 4_000_000 * target_step, strided(0, 256))
  source = Division.grid(Axis.rotating(from, 255), Axis.even(256, 256))
  target = Division.grid(Axis.rotating(to, 256, 64), Axis.even(256, 1))
  Plan.of_slices(
    Section.grid(source, strided(0, from, source_step), all),
    Section.grid(target, strided(0, to, target_step), all),
  )
}

fn blocks(owners: Int) -> Division { Division.line(Axis.even(size, owners)) }

fn rotation(owners: Int, block: Int) -> Division {
  Division.line(Axis.rotating(size, owners, block))
}

fn tiles(down: Int, across: Int, block: Int) -> Division {
  Division.grid(Axis.rotating(side, down, block), Axis.rotating(side, across, block))
}

fn main() {
  Console.print("Moving {size.with_commas()} Ints into lists of your own, or through inboxes")
  time_change("no change", blocks(16), blocks(16))
  time_change("16 blocks to 12", blocks(16), blocks(12))
  time_change("blocks to rotation by 1", blocks(16), rotation(16, 1))
  time_change("rotation by 1 to blocks", rotation(16, 1), blocks(16))
  time_change("rotation by 3 to rotation by 5", rotation(16, 3), rotation(16, 5))
  time_change("rotation by 64 to rotation by 100", rotation(16, 64), rotation(12, 100))
  time_change("bands of rows to bands of columns", tiles(16, 1, 256), tiles(1, 16, 256))
  time_change("4 x 4 tiles to 2 x 8", tiles(4, 4, 32), tiles(2, 8, 48))
  time_copies()
  time_batches()

  vast = 1_000_000_000_000
  Console.print("Planning one owner's parcels for {vast.with_commas()} items")
  time_planning("blocks to blocks", Axis.even(vast, 1_000_000), Axis.even(vast, 300_000))
  time_planning("blocks to rotation", Axis.even(vast, 1000), Axis.rotating(vast, 1000, 64))
  time_planning(
    "rotation by 64 to rotation by 100",
    Axis.rotating(vast, 1000, 64),
    Axis.rotating(vast, 999, 100),
  )
  time_planning(
    "rotations that never line up",
    Axis.rotating(vast, 16, 62_501),
    Axis.rotating(vast, 16, 62_503),
  )
  time_planning(
    "rotation with one more owner",
    Axis.rotating(vast, 10_000),
    Axis.rotating(vast, 10_001),
  )
  time_planning("a million partners", Axis.even(vast, 1_000_000), Axis.rotating(vast, 1_000_000))
  time_planning(
    "rotation by 4096 to rotation by 1",
    Axis.rotating(vast, 16, 4096),
    Axis.rotating(vast, 4097),
  )
  time_strided_planning(vast)
  time_long_steps()
}
