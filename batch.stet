// A batch is a list of messages for one owner. A refused call changes nothing, so all of a batch is
// checked before any of it is unpacked.

import ./parcel { Parcel }
import ./problem { Problem }

// What a sender packed, and its number, which may be any number at all.
pub data Message<T: Copy + Owned> { sender: Int, packed: List<T> }

// Checks a message against its sender's parcel, and adds that sender to those `seen` in the batch.
internal fn Message.check(self, parcel: Parcel, edit seen: Set<Int>) fails Problem {
  spec is_repeat = (old seen).has(@sender)
  claim succeeds == (not is_repeat and @packed.size == parcel.size())
  claim every sender: Int {
    seen.has(sender) == (sender == @sender or (old seen).has(sender))
  }

  if not seen.add(@sender) { fail :unexpected_parcel(@sender) }
  parcel.route.check_packed(@packed.size)
}

// The index of the first message that's its sender's second, or the batch's size if there's none.
internal fn first_repeat<T: Copy + Owned>(batch: [Message<T>]) -> Size {
  claim result <= batch.size
  claim every n, message in batch[..result] { not has_message_from(batch[..n], message.sender) }
  claim if batch.get(result) is some(repeat) { has_message_from(batch[..result], repeat.sender) }

  var seen = Set<Int>()
  for n, message in batch {
    invariant every sender: Int { seen.has(sender) == has_message_from(batch[..n], sender) }

    if not seen.add(message.sender) { return n }
  }

  batch.size
}

// Starts loading the messages that are soon to be read. If small ones are read out of order,
// waiting for memory would otherwise take most of the time.
internal inline fn prefetch<T: Copy + Owned>(batch: [Message<T>], coming: [Size]) {
  if coming.get(8) is some(n) { batch.prefetch(n) }
  if coming.get(4) is some(n) and batch.get(n) is some(message) { message.packed.prefetch(0) }
}

// The claims about batches are written in these terms.

pub spec fn has_message_from<T: Copy + Owned>(batch: [Message<T>], sender: Int) -> Bool {
  any message in batch { message.sender == sender }
}
