import random
import sim
import ./axis { Axis }
import ./division { Division }
import ./helpers { refusal_text }
import ./model { Grid, ShortLength }
import ./problem { Mismatch }

data Sent { sender: Size, receiver: Size, packed: List<Int> }

test "parcels that arrive in any order give each owner its new items" (
  from: Grid,
  to: Grid,
  rows: ShortLength,
  columns: ShortLength,
  seed: u64,
) {
  change = Plan(model.built_grid(from, rows, columns), model.built_grid(to, rows, columns))
  before = model.grid_hands(from, rows, columns)
  after = model.grid_hands(to, rows, columns)
  var post = List<Sent>(), inboxes = List<Inbox<Int>>()
  for owner in 0..change.owners() {
    old_items = before.get(owner) else []
    inboxes.push(change.inbox(owner, old_items))
    for parcel in change.sends(owner) {
      post.push(Sent { sender: owner, receiver: parcel.receiver, packed: parcel.pack(old_items) })
    }
  }

  var rng = random.new(seed)
  rng.shuffle(edit post)
  for sent in post {
    expect not inboxes[sent.receiver].is_complete()
    inboxes[sent.receiver].unpack(sent.sender, sent.packed)
  }

  for owner, arrived in inboxes {
    expect arrived.is_complete() and arrived.finish() == (after.get(owner) else [])
  }
}

// Owner 3 starts with nothing, and gets two items from each of the others.
fn gathering() -> Plan {
  Plan(Division.line(Axis.rotating(6, 3)), Division.line(Axis.of_lengths([0, 0, 0, 6])))
}

test "a stray, repeated or damaged parcel is refused, and spoils nothing" {
  var letters = gathering().inbox(3, List<Text>())
  expect letters.unpack(3, ["x", "x"]) fails :unexpected_parcel(3)
  expect letters.unpack(0, []) fails :wrong_parcel_size(Mismatch { expected: 2, found: 0 })
  letters.unpack(0, ["a", "d"])
  expect letters.unpack(0, ["x", "x"]) fails :unexpected_parcel(0)
  expect letters.unpack(2, ["x", "x", "x"]) fails :wrong_parcel_size(_)
  expect letters.awaited_senders() == [1, 2]
  letters.unpack(2, ["c", "f"])
  letters.unpack(1, ["b", "e"])
  expect letters.finish() == ["a", "b", "c", "d", "e", "f"]
}

test "a list isn't finished while a parcel is missing" {
  var numbers = gathering().inbox(3, List<Int>())
  numbers.unpack(0, [0, 3])
  numbers.unpack(2, [2, 5])
  expect numbers.finish() fails :missing_parcel(1)
}

test "an old list of the wrong size is refused, even an empty one" {
  expect gathering().inbox(0, List<Int>()) fails :wrong_old_size(Mismatch { expected: 2, found: 0 })
  expect gathering().inbox(3, [1]) fails :wrong_old_size(Mismatch { expected: 0, found: 1 })
}

test "one large item among many small ones isn't copied for each of them" {
  whole = Division.line(Axis.even(1000, 1))
  var pages = List.filled(1000, Text("small"))
  pages[0] = "x".repeat(100_000)
  used = sim.bytes_allocated(() => { expect Plan(whole, whole).inbox(0, pages).finish() == pages })
  expect used < 1_000_000
}

// What an owner's inbox allocates, from its start to its finish.
fn inbox_bytes(change: Plan, owner: Size, before: [List<Text>]) -> Int {
  post = change.receives(owner).map(parcel => (parcel.sender, parcel.pack(before[parcel.sender])))
  sim.bytes_allocated(() => {
    var arriving = change.inbox(owner, before[owner])
    for (sender, packed) in post { arriving.unpack(sender, packed) }
    _ = arriving.finish()
  })
}

test "a large item costs its new owner a few copies, and the others nothing" (
  from: Grid,
  to: Grid,
  rows: ShortLength,
  columns: ShortLength,
  large: u8,
) {
  change = Plan(model.built_grid(from, rows, columns), model.built_grid(to, rows, columns))
  var hands = model.grid_hands(from, rows, columns)
  hands.grow_to(change.owners(), [])
  weight = 10_000
  plain = hands.map(hand => List.filled(hand.size, Text("x")))
  mixed = hands.map(hand => hand.map(item => "x".repeat(if item == large { weight } else { 1 })))
  for owner, hand in model.grid_hands(to, rows, columns) {
    extra = inbox_bytes(change, owner, mixed) - inbox_bytes(change, owner, plain)
    expect extra <= if hand.has(large) { 4 * weight } else { 0 }
  }
}

// Owner 0's inbox, as the items a to j go from blocks to turns. It awaits [g] from owner 1 and [h]
// from owner 2.
fn first_inbox() -> Inbox<Char> {
  change = Plan(Division.line(Axis.even(10, 3)), Division.line(Axis.rotating(10, 3, 2)))
  change.inbox(0, ['a', 'b', 'c', 'd'])
}

test "a parcel from a negative sender is refused, and the inbox goes on" {
  var letters = first_inbox()
  expect refusal_text(() => letters.unpack(-1, ['g'])) == "no parcel is awaited from owner -1"
  expect letters.awaited_senders() == [1, 2]
  letters.unpack(2, ['h'])
  letters.unpack(1, ['g'])
  expect letters.finish() == ['a', 'b', 'g', 'h']
}

test "a sender that's far out of range is named just as it was given" {
  var letters = first_inbox()
  for (sender, digits) in [
    ((1 << 56) + 1, "72057594037927937"),
    (Int.max_value(), "9223372036854775807"),
    (Int.min_value() + 1, "-9223372036854775807"),
    (Int.min_value(), "-9223372036854775808"),
  ] {
    expect refusal_text(() => letters.unpack(sender, ['g']))
      == "no parcel is awaited from owner {digits}"
    expect letters.awaited_senders() == [1, 2]
  }
}

test "a stray parcel is refused for its sender, whatever its size" {
  var letters = first_inbox()
  expect refusal_text(() => letters.unpack(-2, ['x', 'y', 'z']))
    == "no parcel is awaited from owner -2"
  expect refusal_text(() => letters.unpack(-2, [])) == "no parcel is awaited from owner -2"
  expect refusal_text(() => letters.unpack(1, ['x', 'y', 'z']))
    == "the parcel has 3 items, but should have 1"
}

test "an inbox that was refused its finish can still be finished" {
  var letters = first_inbox()
  letters.unpack(1, ['g'])
  expect letters.finish() fails :missing_parcel(2)
  letters.unpack(2, ['h'])
  expect letters.finish() == ['a', 'b', 'g', 'h']
}

test "an owner's wrong lists are refused, and its new inbox awaits both senders" {
  change = Plan(Division.line(Axis.even(10, 3)), Division.line(Axis.rotating(10, 3, 2)))
  var five = [0; 5]
  expect refusal_text(() => change.keep(1, [4, 5], edit five))
    == "the owner's old list has 2 items, but should have 3"
  parcel = try change.parcel(0, 1)
  expect refusal_text(() => parcel.unpack([1, 2, 3], edit five))
    == "the parcel has 3 items, but should have 2"
  expect five == [0; 5]

  numbers = change.inbox(1, [4, 5, 6])
  expect numbers.awaited_senders() == [0, 2]
  expect numbers.finish() fails why and "{why}" == "the parcel from owner 0 hasn't been unpacked"
}
