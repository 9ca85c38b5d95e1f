import sim
import ./axis { Axis }
import ./division { Division }
import ./inbox { Inbox }
import ./helpers { refusal, refusal_text, strided }
import ./model { Grid, ShortLength }
import ./plan { Plan }
import ./problem { Mismatch }
import ./samples { odd_letters, ten_in_blocks }
import ./section { Section }

fn from(sender: Int, letters: Str) -> Message<Char> {
  Message { sender, packed: letters.char_list() }
}

// Owner 0 gets g from owner 1 and h from owner 2. Owner 1 gets cd from owner 0 and ij from owner 2.
fn to_turns() -> Plan {
  Plan(Division.line(Axis.even(10, 3)), Division.line(Axis.rotating(10, 3, 2)))
}

test "one batch brings all of an owner's parcels" {
  batch = [from(2, "ij"), from(0, "cd")]
  var inbox = to_turns().inbox(1, ['e', 'f', 'g'])
  inbox.unpack_batch(batch)
  expect inbox.is_complete() and inbox.finish() == ['c', 'd', 'i', 'j']

  var items = ['x', 'x', 'x', 'x']
  to_turns().unpack_batch(1, batch, edit items)
  expect items == ['c', 'd', 'i', 'j']
}

test "an inbox takes an empty batch, a short one and a single parcel" {
  var inbox = to_turns().inbox(0, ['a', 'b', 'c', 'd'])
  inbox.unpack_batch([])
  expect inbox.awaited_senders() == [1, 2]
  inbox.unpack_batch([from(2, "h")])
  expect inbox.awaited_senders() == [1]
  inbox.unpack(1, ['g'])
  expect inbox.finish() == ['a', 'b', 'g', 'h']
}

test "an inbox refuses a parcel that it already has, however either came" {
  var inbox = to_turns().inbox(0, ['a', 'b', 'c', 'd'])
  inbox.unpack(1, ['g'])
  expect inbox.unpack_batch([from(2, "x"), from(1, "x")]) fails :unexpected_parcel(1)
  inbox.unpack_batch([from(2, "h")])
  expect inbox.unpack_batch([from(2, "x")]) fails :unexpected_parcel(2)
  expect inbox.unpack(2, ['x']) fails :unexpected_parcel(2)
  expect inbox.finish() == ['a', 'b', 'g', 'h']
}

test "a batch of a copy leaves the other places alone" {
  plan = odd_letters()
  batch = [from(0, "b"), from(2, "j")]
  var inbox = plan.inbox_over(1, ['e', 'f', 'g'], ['B', 'D', 'F'])
  inbox.unpack_batch(batch)
  expect inbox.finish() == ['b', 'f', 'j']

  var items = ['B', 'D', 'F']
  plan.unpack_batch(1, batch, edit items)
  expect items == ['b', 'D', 'j']
  plan.keep(1, ['e', 'f', 'g'], edit items)
  expect items == ['b', 'f', 'j']
  plan.unpack_batch(1, batch, edit items)
  expect items == ['b', 'f', 'j']
}

test "a batch finishes a reversal in place" {
  plan = Plan.of_slices(ten_in_blocks(strided(9, -1, -1)), ten_in_blocks(strided(0, 10, 1)))
  var items = ['a', 'b', 'c', 'd']
  plan.keep_in_place(0, edit items)
  plan.unpack_batch(0, [from(2, "hij"), from(1, "g")], edit items)
  expect items == ['j', 'i', 'h', 'g']
}

test "a batch goes upside down into a matrix" {
  source = Division.grid(Axis.rotating(4, 2), Axis.even(6, 2))
  target = Division.grid(Axis.even(4, 2), Axis.even(4, 1))
  plan = Plan.of_slices(
    Section.grid(source, strided(1, 4, 1), strided(0, 6, 2)),
    Section.grid(target, strided(3, 0, -1), strided(1, 4, 1)),
  )

  batch: List<Message<Int>> = [
    Message { sender: 3, packed: [14] },
    Message { sender: 0, packed: [20, 22] },
    Message { sender: 2, packed: [10, 12] },
  ]

  var items = List.filled(8, -1)
  plan.unpack_batch(1, batch, edit items)
  expect items == [-1, 20, 22, -1, -1, 10, 12, 14]
}

// Owner 1 is refused in the same way by an inbox and with a list of its own, and neither changes.
fn expect_refused(batch: [Message<Char>], why: Problem) {
  var inbox = to_turns().inbox(1, ['e', 'f', 'g'])
  expect refusal(() => inbox.unpack_batch(batch)) == why
  expect inbox.awaited_senders() == [0, 2]
  inbox.unpack_batch([from(0, "CD"), from(2, "IJ")])
  expect inbox.finish() == ['C', 'D', 'I', 'J']

  var items = ['x', 'x', 'x', 'x']
  expect refusal(() => to_turns().unpack_batch(1, batch, edit items)) == why
  expect items == ['x', 'x', 'x', 'x']
}

test "a stray sender is refused by its number" {
  for sender in [-1, 1, 3, 4_294_967_296, (1 << 56) + 1, Int.min_value(), Int.max_value()] {
    expect_refused([from(sender, "cd")], :unexpected_parcel(sender))
  }
}

test "a batch fails at its first bad message" {
  expect_refused([from(0, "c"), from(7, "x")], :wrong_parcel_size(Mismatch {
    expected: 2,
    found: 1,
  }))

  expect_refused([from(7, "x"), from(0, "c")], :unexpected_parcel(7))
}

test "a sender's second message is unexpected, whatever its size" {
  for again in ["cd", "c", ""] {
    expect_refused([from(0, "cd"), from(2, "ij"), from(0, again)], :unexpected_parcel(0))
  }
}

test "the good messages of a refused batch aren't unpacked" {
  expect_refused([from(0, "cd"), from(7, "x"), from(2, "ij")], :unexpected_parcel(7))
  expect_refused([from(0, "cd"), from(2, "ijk")], :wrong_parcel_size(Mismatch {
    expected: 2,
    found: 3,
  }))
}

test "a list of the wrong size is refused before any message" {
  var short = ['x', 'x', 'x']
  batches: List<List<Message<Char>>> = [[], [from(7, "x")], [from(0, "c")], [from(0, "cd")]]
  for batch in batches {
    expect refusal(() => to_turns().unpack_batch(1, batch, edit short))
      == :wrong_new_size(Mismatch { expected: 4, found: 3 })
  }

  expect short == ['x', 'x', 'x']
}

test "an owner that the plan doesn't have takes only an empty batch" {
  var items = List<Char>()
  to_turns().unpack_batch(5, [], edit items)
  expect to_turns().unpack_batch(5, [from(0, "")], edit items) fails :unexpected_parcel(0)
}

fn numbers_from(sender: Int, packed: [Int]) -> Message<Int> { Message { sender, packed } }

test "a wide matrix and a tall one refuse the same message of a batch" {
  (rows, columns, expected) =
    each((2, 4, [-1, -1, 3, 4, 5, 6, 7, 8]), (4, 2, [-1, 3, -1, 4, 5, 7, 6, 8]))

  plan = Plan(
    Division.grid(Axis.even(rows, 2), Axis.even(columns, 2)),
    Division.grid(Axis.even(rows, 1), Axis.even(columns, 1)),
  )

  var items = List.filled(8, -1)
  (good, empty) = (numbers_from(3, [7, 8]), numbers_from(1, []))
  damaged = [numbers_from(3, [7]), numbers_from(2, [5, 6, 9]), empty]
  expect refusal_text(() => plan.unpack_batch(0, damaged, edit items))
    == "the parcel has 1 item, but should have 2"
  expect refusal_text(() => plan.unpack_batch(0, [good, good, empty], edit items))
    == "no parcel is awaited from owner 3"
  expect items == List.filled(8, -1)
  plan.unpack_batch(0, [good, numbers_from(1, [3, 4]), numbers_from(2, [5, 6])], edit items)
  expect items == expected
}

test "a copy with long steps ends the same by one batch as by batches of one" {
  plan = Plan.of_slices(
    Section.line(Axis.rotating(140, 9), strided(0, 140, 7)),
    Section.line(Axis.rotating(60, 5, 2), strided(57, -1, -3)),
  )

  before = model.large_hands(:rotating(9, 1), 140)
  expect plan.kept_size(1) == 0
  expect plan.sends(1).map(parcel => (Int(parcel.receiver), parcel.pack(before[1])))
    == [(2, [28]), (4, [91])]
  batch =
    plan.receives(1).map(parcel => numbers_from(parcel.sender, parcel.pack(before[parcel.sender])))
  expect batch.map(message => (message.sender, message.packed))
    == [(0, [126]), (2, [56]), (6, [105]), (8, [35])]

  var at_once = List.filled(12, -1), singly = List.filled(12, -1)
  plan.unpack_batch(1, batch.reversed(), edit at_once)
  for message in batch { plan.unpack_batch(1, [message], edit singly) }
  expect at_once == [-1, 126, 105, -1, -1, -1, -1, 56, 35, -1, -1, -1] and singly == at_once
}

// The numbers choose among the owner's parcels, so a sender is often repeated.
type Arrival = whole(u8) | short(u8) | stray(i8)

test "any batches are like their messages one at a time, unless they're refused" (
  source: Grid,
  target: Grid,
  rows: ShortLength,
  columns: ShortLength,
  rounds: List<List<Arrival>>,
) {
  plan = Plan(model.built_grid(source, rows, columns), model.built_grid(target, rows, columns))
  before = model.grid_hands(source, rows, columns)
  for owner, hand in model.grid_hands(target, rows, columns) {
    post = plan.receives(owner).map(parcel => {
      Message { sender: parcel.sender, packed: parcel.pack(before[parcel.sender]) }
    })

    var inbox = plan.inbox(owner, before.get(owner) else []), items = List.filled(hand.size, -1)
    for round in rounds {
      expect_like_a_loop(
        plan,
        owner,
        round.filter_map(arrival => arrival.among(post)),
        edit inbox,
        edit items,
      )
    }

    rest = post.filter(message => inbox.awaited_senders().has(message.sender)).reversed()
    expect_like_a_loop(plan, owner, rest, edit inbox, edit items)
    plan.keep(owner, before.get(owner) else [], edit items)
    expect inbox.finish() == hand and items == hand
  }
}

fn Arrival.among(self, post: [Message<Int>]) -> Message<Int>? {
  match self {
    :stray(sender) => Message { sender, packed: [] }
    :whole(_) | :short(_) if post.is_empty() => none
    :whole(n) => post[n % post.size]
    :short(n) => Message { ..post[n % post.size], packed: post[n % post.size].packed[1..] }
  }
}

// The loops work on copies, which are thrown away if they fail.
fn expect_like_a_loop(
  plan: Plan,
  owner: Size,
  batch: [Message<Int>],
  edit inbox: Inbox<Int>,
  edit items: [Int],
) {
  var singly = copy inbox
  why = refusal(() => {
    for message in batch { singly.unpack(message.sender, message.packed) }
  })

  if why is not none { singly = inbox }
  expect refusal(() => inbox.unpack_batch(batch)) == why and inbox == singly

  var looped = copy items
  why_not = refusal(() => {
    for n, message in batch {
      stray = Problem.unexpected_parcel(message.sender)
      if batch[..n].any(earlier => earlier.sender == message.sender) { fail stray }
      parcel = plan.parcel(message.sender, owner) else fail stray
      parcel.unpack(message.packed, edit looped)
    }
  })

  if why_not is not none { looped = items }
  expect refusal(() => plan.unpack_batch(owner, batch, edit items)) == why_not and items == looped
}

test "a batch that fills a long list makes no copy of it" {
  size = 100_000
  plan = Plan(
    Division.line(Axis.rotating(2 * size, 2)),
    Division.line(Axis.of_lengths([0, 0, 2 * size])),
  )
  batch = List.filled_by(2, sender => Message { sender, packed: List.filled(size, Int(sender)) })
  var items = List.filled(2 * size, -1)
  expect sim.bytes_allocated(() => plan.unpack_batch(2, batch, edit items)) < 10_000
  expect items == List.filled_by(2 * size, index => index % 2)
}

test "a batch with too many links to keep is still all or nothing" {
  senders = 20_000
  plan = Plan(
    Division.line(Axis.rotating(2 * senders, senders)),
    Division.line(Axis.even(2 * senders, 1)),
  )
  batch =
    List.filled_by(senders - 1, n => Message { sender: n + 1, packed: [n + 1, senders + n + 1] })
  var items = List.filled(2 * senders, -1)
  expect plan.unpack_batch(0, batch + batch.last_items(1), edit items) fails :unexpected_parcel(
    19_999
  )
  expect items.all(item => item == -1)
  plan.unpack_batch(0, batch.reversed(), edit items)
  plan.keep(0, [0, senders], edit items)
  expect items == List.filled_by(2 * senders, index => index)
}

// Owner 1 gets messages from a grid of 63 x 16 senders, or of 16 x 63.
fn from_a_grid(is_wide: Bool) -> Plan {
  count = 100_000
  ends = [(11, 63, 1, 16), (13, 64, 8, 1)].map(((step, owners, block, across)) => {
    (long, slice) = (Axis.rotating(step * count, owners, block), strided(0, step * count, step))
    if is_wide {
      Section.grid(Division.grid(Axis.even(16, across), long), strided(0, 16, 1), slice)
    } else {
      Section.grid(Division.grid(long, Axis.even(16, across)), slice, strided(0, 16, 1))
    }
  })

  Plan.of_slices(ends[0], ends[1])
}

test "a batch in a grid plans about as much as receives does, and a short batch far less" {
  plan = from_a_grid(each(false, true))
  batch = plan.receives(1).map(parcel => {
    Message { sender: parcel.sender, packed: List.filled(parcel.size(), true) }
  })

  var items = List.filled(plan.to.local_size(1), false)
  all = sim.bytes_allocated(() => { _ = plan.receives(1) })
  expect sim.bytes_allocated(() => plan.unpack_batch(1, batch[..2], edit items)) < all / 10
  expect sim.bytes_allocated(() => plan.unpack_batch(1, batch, edit items)) < 3 * all
}

test "a batch in a grid with too many links to keep still fails at its first bad message" {
  (rows, columns) = each((2, 20_000), (20_000, 2))
  plan = Plan(
    Division.grid(Axis.even(rows, rows), Axis.even(columns, columns)),
    Division.grid(Axis.even(rows, 1), Axis.even(columns, 1)),
  )

  batch = List.filled_by(39_999, n => Message { sender: 39_999 - n, packed: [39_999 - n] })
  var items = List.filled(40_000, 0), bad = copy batch
  bad[5].packed = []
  bad[6].sender = -1
  bad[7].sender = 39_999
  expect plan.unpack_batch(0, bad, edit items) fails :wrong_parcel_size(Mismatch {
    expected: 1,
    found: 0,
  })

  expect items.all(item => item == 0)
  plan.unpack_batch(0, batch, edit items)
  expect items == List.filled_by(40_000, index => index)
}
