// Small helpers that several test files share.

import ./parcel { Parcel }
import ./plan { Plan }
import ./problem { Problem }
import ./slice { StridedSlice }

pub fn strided(start: Int, stop: Int, step: Int) -> StridedSlice {
  StridedSlice { start, stop, step }
}

// A closure fails with this to stop an `each` early.
pub data Enough {}

// What a parcel carries: each item's old and new index, in the order that they're packed.
pub data Manifest { sender: Int, receiver: Int, moves: List<(Int, Int)> }

pub fn manifest(parcel: Parcel) -> Manifest {
  var moves = List<(Int, Int)>()
  parcel.each((source, target) => moves.push((source, target)))
  expect parcel.size() == moves.size
  Manifest { sender: parcel.sender, receiver: parcel.receiver, moves }
}

// Why a call is refused, or none if it's accepted.
pub fn refusal(call: fn() fails Problem) -> Problem? {
  call() catch problem { return problem }
  none
}

pub fn refusal_text(call: fn() fails Problem) -> Text? { refusal(call).map(problem => "{problem}") }

// Every parcel, with its sender, its receiver and its items.
pub fn post<T: Copy + Owned>(plan: Plan, sources: [List<T>]) -> List<(Int, Int, List<T>)> {
  var all = List<(Int, Int, List<T>)>()
  for sender, items in sources {
    for parcel in plan.sends(sender) { all.push((sender, parcel.receiver, parcel.pack(items))) }
  }

  all
}

// Each owner's target list after the copy, which has to be the same through an inbox.
pub fn copied<T: Copy + Owned + Equal>(
  plan: Plan,
  sources: [List<T>],
  targets: [List<T>],
) -> List<List<T>> {
  var lists = copy targets
  for owner, edit items in lists {
    var inbox = plan.inbox_over(owner, sources.get(owner) else [], items)
    plan.keep(owner, sources.get(owner) else [], edit items)
    parcels = plan.receives(owner)
    for parcel in parcels {
      parcel.unpack(parcel.pack(sources[parcel.sender]), edit items)
    }

    for parcel in reverse parcels {
      inbox.unpack(parcel.sender, parcel.pack(sources[parcel.sender]))
    }

    expect inbox.finish() == items
  }

  lists
}
