// An owner's share of an axis, as a slice passes over it. A slice's positions are numbered by their
// ranks, from 0, and a lane says which of those ranks the owner holds.

part proofs/lane

import ./axis { Count, product }
import ./comb { Comb, Distance, common_period }

// A slice that has been checked, so that its positions are inside its axis.
pub data Progression { first: Size, step: Distance, size: Size }
  where step != 0 and (size == 0 or (first < 1 << 56 and 0 <= first + (size - 1) * step < 1 << 56))

pub fn Progression.position(self, rank: Size) -> Size {
  require rank < @size
  claim result == @at(rank)

  @first + rank * @step
}

// The length of a step, whichever way it goes.
pub fn Progression.stride(self) -> Count { @step.abs() }

// The same positions, from the last to the first.
pub fn Progression.reversed(self) -> Progression {
  claim result.size == @size and result.step == -@step
  claim @size == 0 or result.first == @at(@size - 1)

  Progression {
    first: if @size == 0 { 0 } else { @position(@size - 1) },
    step: -@step,
    size: @size,
  }
}

// How many ranks it takes to come back to the same place in a comb's period.
pub fn Progression.period_in(self, comb: Comb) -> Count {
  claim result * @stride() % comb.period == 0

  comb.period / comb.period.gcd(@stride())
}

// How many ranks, from one that's in a share, would stay on the same tooth.
pub fn Progression.run_in(self, share: Comb, rank: Size) -> Count {
  proved require rank < @size and share.start >= 0 and share.has(@at(rank))
  claim every later in rank..rank + result {
    share.has(@at(later))
      and share.index(@at(later)) == share.index(@at(rank)) + (later - rank) * @step
  }

  position = @position(rank)
  room = if @step > 0 { share.tooth_end(position) - 1 - position } else { share.offset(position) }
  room / @stride() + 1
}

pub type Lane {
  pub readonly along: Progression,
  pub readonly share: Comb,

  // The ranks whose positions are between the share's start and its end.
  pub readonly start: Size,
  pub readonly end: Size,

  // After this many ranks, the lane holds the same ones again.
  pub readonly period: Count,

  // The share's teeth, by the distance that the slice has gone. They never end.
  teeth: Comb,
}
  claim @end <= @along.size and @share.start >= 0
  claim @period * @along.stride() % @share.period == 0
  claim -@teeth.period <= @teeth.start <= 0
  claim @along.is_window(@share, @start, @end) and @along.sees(@share, @teeth)

pub fn Lane.new(along: Progression, share: Comb) -> Lane {
  require share.start >= 0
  claim result.along == along and result.share == share

  // How far the slice has to go to enter the share and to leave it, and to enter some tooth.
  (enter, leave, tooth) = if along.step > 0 {
    (share.start - along.first, share.end - along.first, share.start - along.first)
  } else {
    behind = along.first + 1
    (behind - share.end, behind - share.start, behind - share.start - share.width)
  }

  (start, end) = (along.ranks_before(enter), along.ranks_before(leave))
  teeth = Comb { ..share, start: tooth.floor_mod(share.period) - share.period, end: 0 }
  prove along.is_window(share, start, end) by { unfold along.is_window(share, start, end) }
  prove along.sees(share, teeth) by {
    prove every rank in 0..along.size {
      if along.at(rank) >= share.start {
        share.is_on_tooth(along.at(rank)) == teeth.is_on_tooth(rank * along.stride())
      }
    } by {
      rank_is_seen(along, share, tooth, teeth, rank)
    }

    unfold along.sees(share, teeth)
  }

  Lane { along, share, start, end, period: along.period_in(share), teeth }
}

// How many ranks come before the slice has gone this far.
fn Progression.ranks_before(self, distance: Int) -> Size {
  claim result <= @size
  claim every rank in 0..@size { (rank < result) == (rank * @stride() < distance) }

  distance.ceil_div(@stride()).clamp(0, @size)
}

// The first rank that the owner holds, at or after this one. It's the lane's end if there's none.
pub fn Lane.first_from(self, rank: Size) -> Size {
  claim min(rank, @end) <= result <= @end
  claim result == @end or @has(result)
  claim every skipped in rank..result { not @has(skipped) }

  from = max(rank, @start)
  if from >= @end { return @end }
  stride = @along.stride()
  steps = @teeth.steps_to_tooth(from * stride, stride)
  found = if steps is some(fewest) { min(from + fewest, @end) } else { @end }
  prove every skipped in rank..found { not @has(skipped) }

  found
}

pub fn Lane.is_empty(self) -> Bool {
  claim if result {
    every rank: Size { not @has(rank) }
  }

  @first_from(0) == @end
}

// Where the run of ranks ends that are on the same tooth as this one.
pub fn Lane.run_end(self, rank: Size) -> Size {
  proved require @has(rank)
  claim rank < result <= @end and @is_run(rank, result)

  min(rank + @along.run_in(@share, rank), @end)
}

// The index of one of the lane's ranks in its owner's list.
pub fn Lane.index_of(self, rank: Size) -> Size {
  proved require @has(rank)
  claim result == @index(rank)

  @share.index_of(@along.position(rank))
}

// How far the indexes move in this many ranks, which are a whole number of the lane's periods.
pub fn Lane.shift_over(self, ranks: Count) -> Distance {
  proved require ranks % @period == 0 and ranks < @along.size
  claim @repeats(@start, @end, ranks, result)

  proof periods_repeat(self, ranks)
  ranks * @along.step / @share.period * @share.width
}

// From the rank that this returns, the lane only has ranks that are a whole number of rounds past
// earlier ones.
pub fn Lane.end_of_phases(self, round: Count) -> Size {
  claim result <= @end
  claim every rank in result..@end {
    if @has(rank) {
      any earlier in 0..result { @has(earlier) and (rank - earlier) % round == 0 }
    }
  }

  first = @first_from(0)
  if first == @end { return @end }
  period = if @run_end(first) - first >= round {
    round
  } else {
    common_period(@period, round) else return @end
  }

  prove every rank in first + period..@end {
    if @has(rank) {
      any earlier in 0..first + period { @has(earlier) and (rank - earlier) % round == 0 }
    }
  } by {
    phase_seen_earlier(self, first, period, round, rank)
  }

  min(first + period, @end)
}

// The share's teeth on a scale where each rank takes `factor` strides, if that fits in a comb.
pub fn Lane.scaled_teeth(self, factor: Count) -> Comb? {
  claim if result is some(scaled) {
    scaled.start <= 0 and every rank: Size {
      if @has(rank) { scaled.is_on_tooth(rank * (@along.stride() * factor)) }
    }
  }

  period = try product(@teeth.period, factor)
  scaled = Comb {
    start: @teeth.start * factor,
    end: 0,
    width: (@teeth.width - 1) * factor + 1,
    period,
  }

  prove every rank: Size {
    if @has(rank) { scaled.is_on_tooth(rank * (@along.stride() * factor)) }
  } by {
    tooth_scales(@teeth, scaled, factor, rank * @along.stride())
  }

  scaled
}

// About how many ranks the slice stays on a whole tooth.
pub fn Lane.run_length(self) -> Size { @share.width / @along.stride() }

// Whether it takes only a few of this lane's runs to meet another lane. Its runs either last for
// the other's whole period, or for a quarter of the usual distance between the other's ranks.
pub fn Lane.soon_meets(self, other: Lane) -> Bool {
  length = max(@run_length(), 1)
  length >= other.period or 4 * length >= other.share.period / other.share.width
}

// The claims about lanes are written in these terms.

pub spec fn Progression.at(self, rank: Int) -> Int { @first + rank * @step }

// All of its positions are inside an axis of this size.
pub spec fn Progression.fits(self, axis_size: Int) -> Bool {
  @size == 0 or (@first < axis_size and @at(@size - 1) < axis_size)
}

pub spec fn Lane.has(self, rank: Int) -> Bool {
  opaque
  0 <= rank < @along.size and @share.has(@along.at(rank))
}

pub spec fn Lane.index(self, rank: Int) -> Int {
  opaque
  @share.index(@along.at(rank))
}

// The lane has all of these ranks, and their indexes go in the slice's own steps.
pub spec fn Lane.is_run(self, start: Int, end: Int) -> Bool {
  every rank in start..end {
    @has(rank) and @index(rank) == @index(start) + (rank - start) * @along.step
  }
}

spec fn Progression.is_window(self, share: Comb, start: Int, end: Int) -> Bool {
  opaque
  every rank in 0..@size {
    (start <= rank < end) == (share.start <= @at(rank) < share.end)
  }
}

// The slice is on one of the share's teeth just when the distance that it has gone is on `teeth`.
spec fn Progression.sees(self, share: Comb, teeth: Comb) -> Bool {
  opaque
  every rank in 0..@size {
    if @at(rank) >= share.start {
      share.is_on_tooth(@at(rank)) == teeth.is_on_tooth(rank * @stride())
    }
  }
}

// Between these ranks, the lane is the same `period` ranks later, but for a shift of its indexes.
pub spec fn Lane.repeats(self, start: Int, end: Int, period: Int, shift: Int) -> Bool {
  every rank in start..end - period {
    @has(rank + period) == @has(rank)
      and (not @has(rank) or @index(rank + period) == @index(rank) + shift)
  }
}
