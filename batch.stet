// A batch is a list of messages for one owner. A refused call changes nothing, so all of a batch is
// checked before any of it is unpacked.

import ./plan { Parcel }
import ./problem { Problem }

// What a sender packed, and its number, which may be any number at all.
pub data Message<T: Copy + Owned> { sender: Int, packed: List<T> }

// Checks a message against its sender's parcel, and adds that sender to those `seen` in the batch.
internal fn Message.check(self, parcel: Parcel, edit seen: Set<Int>) fails Problem {
  spec is_repeat = (old seen).has(@sender)
  claim succeeds == (not is_repeat and @packed.size == parcel.size())
  claim every sender: Int {
    seen.has(sender) == (sender == @sender or (old seen).has(sender))
  }

  if not seen.add(@sender) { fail :unexpected_parcel(@sender) }
  parcel.route.check_packed(@packed.size)
}

// The claims about batches are written in these terms.

pub spec fn has_message_from<T: Copy + Owned>(batch: [Message<T>], sender: Int) -> Bool {
  any message in batch { message.sender == sender }
}
