// Small helpers that several test files share.

import ./plan { Parcel }
import ./problem { Problem }
import ./slice { StridedSlice }

pub fn strided(start: Int, stop: Int, step: Int) -> StridedSlice {
  StridedSlice { start, stop, step }
}

// A closure fails with this to stop an `each` early.
pub data Enough {}

// What a parcel carries: each item's old and new index, in the order that they're packed.
pub data Manifest { sender: Int, receiver: Int, moves: List<(Int, Int)> }

pub fn manifest(parcel: Parcel) -> Manifest {
  var moves = List<(Int, Int)>()
  parcel.each((source, target) => moves.push((source, target)))
  expect parcel.size() == moves.size
  Manifest { sender: parcel.sender, receiver: parcel.receiver, moves }
}

// Why a call is refused, or none if it's accepted.
pub fn refusal(call: fn() fails Problem) -> Problem? {
  call() catch problem { return problem }
  none
}

pub fn refusal_text(call: fn() fails Problem) -> Text? { refusal(call).map(problem => "{problem}") }
