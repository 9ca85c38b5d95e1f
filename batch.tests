import ./axis { Axis }
import ./division { Division }
import ./plan { Plan }
import ./problem { Mismatch }
import ./section { Section }
import ./slice { StridedSlice }

fn strided(start: Int, stop: Int, step: Int) -> StridedSlice { StridedSlice { start, stop, step } }

fn from(sender: Int, letters: Str) -> Message<Char> {
  Message { sender, packed: letters.char_list() }
}

// The line a to j, which is held as abcd, efg and hij.
fn p(slice: StridedSlice) -> Section { Section.line(Axis.even(10, 3), slice) }

// Owner 0 gets g from owner 1 and h from owner 2. Owner 1 gets cd from owner 0 and ij from owner 2.
fn to_turns() -> Plan {
  Plan(Division.line(Axis.even(10, 3)), Division.line(Axis.rotating(10, 3, 2)))
}

test "one batch brings all of an owner's parcels" {
  batch = [from(2, "ij"), from(0, "cd")]
  var inbox = to_turns().inbox(1, ['e', 'f', 'g'])
  inbox.unpack_batch(batch)
  expect inbox.is_complete() and inbox.finish() == ['c', 'd', 'i', 'j']
}

test "an inbox takes an empty batch, a short one and a single parcel" {
  var inbox = to_turns().inbox(0, ['a', 'b', 'c', 'd'])
  inbox.unpack_batch([])
  expect inbox.awaited_senders() == [1, 2]
  inbox.unpack_batch([from(2, "h")])
  expect inbox.awaited_senders() == [1]
  inbox.unpack(1, ['g'])
  expect inbox.finish() == ['a', 'b', 'g', 'h']
}

test "an inbox refuses a parcel that it already has, however either came" {
  var inbox = to_turns().inbox(0, ['a', 'b', 'c', 'd'])
  inbox.unpack(1, ['g'])
  expect inbox.unpack_batch([from(2, "x"), from(1, "x")]) fails :unexpected_parcel(1)
  inbox.unpack_batch([from(2, "h")])
  expect inbox.unpack_batch([from(2, "x")]) fails :unexpected_parcel(2)
  expect inbox.unpack(2, ['x']) fails :unexpected_parcel(2)
  expect inbox.finish() == ['a', 'b', 'g', 'h']
}

test "a batch of a copy leaves the other places alone" {
  plan = Plan.of_slices(p(strided(1, 10, 2)), Section.line(Axis.rotating(7, 2), strided(1, 6, 1)))
  batch = [from(0, "b"), from(2, "j")]
  var inbox = plan.inbox_over(1, ['e', 'f', 'g'], ['B', 'D', 'F'])
  inbox.unpack_batch(batch)
  expect inbox.finish() == ['b', 'f', 'j']
}

// Why owner 1's inbox refuses a batch. It has to be as good as new afterward.
fn refusal(batch: [Message<Char>]) -> Problem? {
  var inbox = to_turns().inbox(1, ['e', 'f', 'g'])
  inbox.unpack_batch(batch) catch problem {
    expect inbox.awaited_senders() == [0, 2]
    inbox.unpack_batch([from(0, "CD"), from(2, "IJ")])
    expect inbox.finish() == ['C', 'D', 'I', 'J']
    return problem
  }

  none
}

test "a stray sender is refused by its number" {
  for sender in [-1, 1, 3, 4_294_967_296, (1 << 56) + 1, Int.min_value(), Int.max_value()] {
    expect refusal([from(sender, "cd")]) == :unexpected_parcel(sender)
  }
}

test "a batch fails at its first bad message" {
  expect refusal([from(0, "c"), from(7, "x")])
    == :wrong_parcel_size(Mismatch { expected: 2, found: 1 })
  expect refusal([from(7, "x"), from(0, "c")]) == :unexpected_parcel(7)
}

test "a sender's second message is unexpected, whatever its size" {
  for again in ["cd", "c", ""] {
    expect refusal([from(0, "cd"), from(2, "ij"), from(0, again)]) == :unexpected_parcel(0)
  }
}

test "the good messages of a refused batch aren't unpacked" {
  expect refusal([from(0, "cd"), from(7, "x"), from(2, "ij")]) == :unexpected_parcel(7)
  expect refusal([from(0, "cd"), from(2, "ijk")])
    == :wrong_parcel_size(Mismatch { expected: 2, found: 3 })
}
