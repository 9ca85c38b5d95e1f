// Which position of the source array goes to which of the target, along one axis. The pairs are
// ranked by their source positions, so only the target's may go backward.

part proofs/pairing

import ./comb { Comb }
import ./lane { Lane, Progression, ends_bound }
import ./overlap { Overlap, shared, shared_ranks }

pub data Pairing { source: Progression, target: Progression }
  where source.size == target.size and source.step > 0

// Pairs the first positions of two slices, and then their second ones, and so on.
pub fn Pairing.new(source: Progression, target: Progression) -> Pairing {
  require source.size == target.size
  claim result.source.size == source.size

  if source.step > 0 { return Pairing { source, target } }
  Pairing { source: source.reversed(), target: target.reversed() }
}

// Pairs each position of an axis with itself.
pub fn Pairing.whole(size: Size) -> Pairing {
  claim result.fits(size, size) and result.source.size == size and not result.is_backward()
  claim every position in 0..size { result.source_of(position) == position }

  all = Progression { first: 0, step: 1, size }
  Pairing { source: all, target: all }
}

pub fn Pairing.is_backward(self) -> Bool { @target.step < 0 }

// The pairs that go from one share of the source's axis to one share of the target's.
pub fn Pairing.overlap(self, from: Comb, to: Comb) -> Overlap {
  require from.start >= 0, to.start >= 0

  // Only with steps of 1 are a run's items neighbors at both ends, so that it's copied at once.
  if @source.step == 1 and @target.step == 1 {
    Overlap.of(by_rank(from, @source), by_rank(to, @target))
  } else {
    Overlap.of_lanes(Lane(@source, from), Lane(@target, to))
  }
}

// A share's positions in a slice whose step is 1, counted from that slice's first.
fn by_rank(share: Comb, along: Progression) -> Comb {
  require share.start >= 0

  end = (share.end - along.first).clamp(0, along.size)
  Comb { ..share, start: share.start - along.first, end }
}

// The claims about pairings are written in these terms.

pub spec fn Pairing.fits(self, source_size: Int, target_size: Int) -> Bool {
  @source.fits(source_size) and @target.fits(target_size)
}

// The source position that goes to a position of the target, or -1 if none does.
pub spec fn Pairing.source_of(self, position: Int) -> Int {
  opaque
  rank = @rank_of(position)
  if 0 <= rank < @target.size and @target.at(rank) == position { @source.at(rank) } else { -1 }
}

pub spec fn Pairing.rank_of(self, position: Int) -> Int {
  opaque
  max(position - @target.first, @target.first - position) / @target.stride()
}
