// Four workers hold a matrix in bands of rows, and the next stage wants it in rotating tiles.

import parallel
import shards { Axis, Division, Message, Plan, StridedSlice }

const rows = 6
const columns = 8

// What a real program would send over a channel or a network.
data Envelope { receiver: Size, message: Message<Int> }

// A worker's items. Each is made from its position, so 25 is in row 2 and column 5.
fn make_items(division: Division, owner: Size) -> List<Int> {
  List.filled_by(division.local_size(owner), index => {
    cell = division.position(owner, index) else panic("the index is below the local size")
    10 * cell.row + cell.column
  })
}

fn owners_in_row(division: Division, row: Int) -> Text {
  owners = List.filled_by(columns, column => {
    place = division.locate(row, column) else panic("the position is inside the matrix")
    "{place.owner}"
  })

  owners.join(" ")
}

fn pack_messages(plan: Plan, owner: Size, items: [Int]) -> List<Envelope> {
  plan.sends(owner).map(parcel => {
    message = Message { sender: owner, packed: parcel.pack(items) }
    Envelope { receiver: parcel.receiver, message }
  })
}

fn unpack_messages(plan: Plan, owner: Size, items: [Int], post: [Envelope]) -> List<Int> {
  var inbox = plan.inbox(owner, items)
  for Envelope { receiver, message } in post {
    if receiver == owner { inbox.unpack(message.sender, message.packed) }
  }

  inbox.finish()
}

fn main() {
  bands = Division.grid(Axis.even(rows, 4), Axis.even(columns, 1))
  tiles = Division.grid(Axis.rotating(rows, 2, block: 2), Axis.rotating(columns, 2, block: 2))
  Console.print("Owners before     Owners after")
  for row in 0..rows {
    Console.print("{owners_in_row(bands, row)}   {owners_in_row(tiles, row)}")
  }

  plan = Plan(bands, tiles)
  before = List.filled_by(plan.owners(), owner => make_items(bands, owner))
  post =
    parallel.filled_by(before.size, owner => pack_messages(plan, owner, before[owner])).flatten()
  Console.print("")
  for Envelope { receiver, message } in post {
    Console.print("{message.sender} sends {receiver} {message.packed}")
  }

  after =
    parallel.filled_by(before.size, owner => unpack_messages(plan, owner, before[owner], post))
  Console.print("")
  for owner, items in after { Console.print("{owner} now has {items}") }

  Console.print("\nEvery third column of the odd rows:")
  odd_rows = StridedSlice { start: 1, stop: rows, step: 2 }
  third_columns = StridedSlice { start: 0, stop: columns, step: 3 }
  for owner, items in after {
    picks = tiles.part_of(owner, odd_rows, third_columns).list()
    Console.print("{owner} has {picks.map(pick => items[pick.local])}")
  }
}
