// Which position of the source array goes to which of the target, along one axis. The pairs are
// ranked by their source positions, so only the target's may go backward.

part proofs/pairing

import ./comb { Comb }
import ./indexes { is_rising }
import ./lane { Lane, Progression, ends_bound, held_is_inside }
import ./overlap { Overlap, Side, shared, shared_ranks }
import ./survey { Leads }

pub data Pairing { source: Progression, target: Progression }
  where source.size == target.size and source.step > 0

// Pairs the first positions of two slices, and then their second ones, and so on.
pub fn Pairing.new(source: Progression, target: Progression) -> Pairing {
  require source.size == target.size
  claim result.source.size == source.size and result.pairs(source, target)
  claim every source_size: Size {
    every target_size: Size {
      if source.fits(source_size) and target.fits(target_size) {
        result.fits(source_size, target_size)
      }
    }
  }

  pairing = if source.step > 0 {
    Pairing { source, target }
  } else {
    Pairing { source: source.reversed(), target: target.reversed() }
  }

  proof either_way_pairs(pairing, source, target)
  pairing
}

// Pairs each position of an axis with itself.
pub fn Pairing.whole(size: Size) -> Pairing {
  claim result.fits(size, size) and result.source.size == size and not result.is_backward()
  claim every position in 0..size { result.source_of(position) == position }

  all = Progression { first: 0, step: 1, size }
  Pairing { source: all, target: all }
}

pub fn Pairing.positions(self, side: Side) -> Progression {
  if side is :source { @source } else { @target }
}

pub fn Pairing.is_backward(self) -> Bool { @target.step < 0 }

// The pairs that go from one share of the source's axis to one share of the target's.
pub fn Pairing.overlap(self, from: Comb, to: Comb, leads: Leads?) -> Overlap {
  require from.start >= 0, to.start >= 0
  proved require leads is not some(known) or every rank in 0..@source.size {
    if @joins(from, to, rank) { known.has(rank) }
  }

  claim @is_overlap(from, to, result)

  // Lanes would do for any steps, and combs are kept for speed. With steps of 1, a run's items are
  // neighbors at both ends, so one strip can have all the fine teeth within a coarse one, and each
  // is copied at once. Lanes give strips of single items.
  if @source.step == 1 and @target.step == 1 {
    (source, target) = (by_rank(from, @source), by_rank(to, @target))
    found = Overlap.of(source, target)
    proof combs_overlap(self, from, to, source, target, found)
    found
  } else {
    (source, target) = (Lane(@source, from), Lane(@target, to))
    found = Overlap.of_lanes(source, target, leads)
    proof lanes_overlap(self, source, target, found)
    found
  }
}

// A share's positions in a slice whose step is 1, counted from that slice's first.
fn by_rank(share: Comb, along: Progression) -> Comb {
  require share.start >= 0
  claim along.step != 1 or is_by_rank(result, share, along)

  end = (share.end - along.first).clamp(0, along.size)
  Comb { ..share, start: share.start - along.first, end }
}

// The claims about pairings are written in these terms.

pub spec fn Pairing.fits(self, source_size: Int, target_size: Int) -> Bool {
  @source.fits(source_size) and @target.fits(target_size)
}

// The source position that goes to a position of the target, or -1 if none does.
pub spec fn Pairing.source_of(self, position: Int) -> Int {
  opaque
  rank = @rank_of(position)
  if 0 <= rank < @target.size and @target.at(rank) == position { @source.at(rank) } else { -1 }
}

pub spec fn Pairing.rank_of(self, position: Int) -> Int {
  opaque
  max(position - @target.first, @target.first - position) / @target.stride()
}

// Each position of the target slice gets its partner in the source slice, and no other gets any.
pub spec fn Pairing.pairs(self, source: Progression, target: Progression) -> Bool {
  (every index in 0..target.size { @source_of(target.at(index)) == source.at(index) })
    and every position: Size {
      @source_of(position) == -1 or any index in 0..target.size { target.at(index) == position }
    }
}

// The ranks whose positions are in both shares, in order.
pub spec fn Pairing.ranks_in(self, from: Comb, to: Comb) -> [Int] {
  opaque

  claim is_rising(result)
  claim every rank in result { 0 <= rank < @source.size and @joins(from, to, rank) }
  claim every rank in 0..@source.size {
    if @joins(from, to, rank) { result.has(rank) }
  }

  @ranks_below(from, to, @source.size)
}

spec fn Pairing.ranks_below(self, from: Comb, to: Comb, end: Int) -> [Int] {
  claim is_rising(result)
  claim every rank in result { 0 <= rank < end and @joins(from, to, rank) }
  claim every rank in 0..end {
    if @joins(from, to, rank) { result.has(rank) }
  }

  if end <= 0 { return [] }
  earlier = @ranks_below(from, to, end - 1)
  if @joins(from, to, end - 1) { earlier + [end - 1] } else { earlier }
}

pub spec fn Pairing.joins(self, from: Comb, to: Comb, rank: Int) -> Bool {
  from.has(@source.at(rank)) and to.has(@target.at(rank))
}

// The overlap has those ranks, each given by its index in both shares.
pub spec fn Pairing.is_overlap(self, from: Comb, to: Comb, found: Overlap) -> Bool {
  ranks = @ranks_in(from, to)
  found.size == ranks.size and every n, rank in ranks {
    found.indexes(:source)[n] == from.index(@source.at(rank))
      and found.indexes(:target)[n] == to.index(@target.at(rank))
  }
}

spec fn is_by_rank(ranks: Comb, share: Comb, along: Progression) -> Bool {
  ranks.end <= along.size and every rank in 0..along.size {
    ranks.has(rank) == share.has(along.at(rank))
      and ranks.index(rank) == share.index(along.at(rank))
  }
}
