// Times changes of division on one core: every owner's planning, packing, keeping and unpacking,
// with nothing sent. Afterward it checks that each item arrived at its place.

import shards { Axis, Division, Plan }

const side = 4096
const size = side * side

// An owner's items, each of which is its own position, counted row by row.
fn numbered(division: Division, owner: Size) -> List<Int> {
  List.filled_by(division.local_size(owner), index => {
    cell = division.position(owner, index) else panic("the index is below the local size")
    cell.row * division.columns.size + cell.column
  })
}

fn time_change(name: Str, from: Division, to: Division) {
  plan = Plan(from, to)
  before = List.filled_by(plan.owners(), owner => numbered(from, owner))
  var after = List.filled_by(plan.owners(), owner => List.filled(to.local_size(owner), -1))

  start = Clock.monotonic()
  for owner, items in before {
    plan.keep(owner, items, edit after[owner])
    for parcel in plan.sends(owner) {
      parcel.unpack(parcel.pack(items), edit after[parcel.receiver])
    }
  }

  spent = Clock.monotonic() - start
  for owner, items in after {
    if items != numbered(to, owner) { panic("an item isn't at its place") }
  }

  Console.print("{name.pad_end(40)}{spent.ms()} ms, or {time_inboxes(plan, before, after).ms()} ms")
}

// The same change through inboxes, which also have to allocate the new lists.
fn time_inboxes(plan: Plan, before: [List<Int>], expected: [List<Int>]) -> Duration {
  start = Clock.monotonic()
  after = List.filled_by(plan.owners(), owner => {
    var inbox = plan.inbox(owner, before[owner])
    for parcel in plan.receives(owner) {
      inbox.unpack(parcel.sender, parcel.pack(before[parcel.sender]))
    }

    inbox.finish()
  })

  spent = Clock.monotonic() - start
  if after != expected { panic("an item isn't at its place") }
  spent
}

fn time_planning(name: Str, from: Axis, to: Axis) {
  plan = Plan(Division.line(from), Division.line(to))
  start = Clock.monotonic()
  parcels = plan.sends(1).size + plan.receives(1).size
  spent = Clock.monotonic() - start
  Console.print("{name.pad_end(40)}{spent.micros()} us for {parcels} parcels")
}

fn blocks(owners: Int) -> Division { Division.line(Axis.even(size, owners)) }

fn rotation(owners: Int, block: Int) -> Division {
  Division.line(Axis.rotating(size, owners, block))
}

fn tiles(down: Int, across: Int, block: Int) -> Division {
  Division.grid(Axis.rotating(side, down, block), Axis.rotating(side, across, block))
}

fn main() {
  Console.print("Moving {size.with_commas()} Ints into lists of your own, or through inboxes")
  time_change("no change", blocks(16), blocks(16))
  time_change("16 blocks to 12", blocks(16), blocks(12))
  time_change("blocks to rotation by 1", blocks(16), rotation(16, 1))
  time_change("rotation by 1 to blocks", rotation(16, 1), blocks(16))
  time_change("rotation by 3 to rotation by 5", rotation(16, 3), rotation(16, 5))
  time_change("rotation by 64 to rotation by 100", rotation(16, 64), rotation(12, 100))
  time_change("bands of rows to bands of columns", tiles(16, 1, 256), tiles(1, 16, 256))
  time_change("4 x 4 tiles to 2 x 8", tiles(4, 4, 32), tiles(2, 8, 48))

  vast = 1_000_000_000_000
  Console.print("Planning one owner's parcels for {vast.with_commas()} items")
  time_planning("blocks to blocks", Axis.even(vast, 1_000_000), Axis.even(vast, 300_000))
  time_planning("blocks to rotation", Axis.even(vast, 1000), Axis.rotating(vast, 1000, 64))
  time_planning(
    "rotation by 64 to rotation by 100",
    Axis.rotating(vast, 1000, 64),
    Axis.rotating(vast, 999, 100),
  )
  time_planning(
    "rotations that never line up",
    Axis.rotating(vast, 16, 62_501),
    Axis.rotating(vast, 16, 62_503),
  )
  time_planning(
    "rotation with one more owner",
    Axis.rotating(vast, 10_000),
    Axis.rotating(vast, 10_001),
  )
  time_planning("a million partners", Axis.even(vast, 1_000_000), Axis.rotating(vast, 1_000_000))
  time_planning(
    "rotation by 4096 to rotation by 1",
    Axis.rotating(vast, 16, 4096),
    Axis.rotating(vast, 4097),
  )
}
