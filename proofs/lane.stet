// Why a lane's ranks are the slice's positions in the share.

part of lane

// All of a slice's positions are between its first and its last.
pub proof fn ends_bound(along: Progression, rank: Int) {
  spec last = along.at(along.size - 1)

  require 0 <= rank < along.size

  claim min(along.first, last) <= along.at(rank) <= max(along.first, last)
  claim 0 <= rank * along.stride() < 1 << 56
}

// Two numbers that are a multiple apart have the same remainder, whichever is the larger.
proof fn same_remainder(n: Int, other: Int, times: Int, divisor: Int) {
  require n >= 0, other >= 0, divisor > 0, other == n + times * divisor
  claim other % divisor == n % divisor and other / divisor == n / divisor + times
}

// Going backward, a tooth is entered by its last position.
proof fn rank_is_seen(along: Progression, share: Comb, tooth: Int, teeth: Comb, rank: Int) {
  spec (position, gone) = (along.at(rank), rank * along.stride())

  require along.enters(share, tooth, teeth), rank >= 0, position >= share.start

  claim share.is_on_tooth(position) == teeth.is_on_tooth(gone)

  period = share.period
  laps = tooth.floor_div(period) + 1
  prove teeth.start == tooth - laps * period
  mul_nonnegative(rank, along.stride())
  if along.step < 0 {
    (whole, phase) = ((position - share.start) / period, share.phase(position))
    if phase < share.width {
      division_is_unique(gone - teeth.start, period, laps - whole, share.width - 1 - phase)
    } else {
      division_is_unique(
        gone - teeth.start,
        period,
        laps - whole - 1,
        period + share.width - 1 - phase,
      )
    }
  }
}

spec fn Progression.enters(self, share: Comb, tooth: Int, teeth: Comb) -> Bool {
  teeth.width == share.width
    and teeth.period == share.period
    and teeth.start == tooth - (tooth.floor_div(share.period) + 1) * share.period
    and tooth
      == if @step > 0 { share.start - @first } else { @first + 1 - share.start - share.width }
}

pub proof fn held_is_inside(lane: Lane, rank: Int) {
  require lane.has(rank)
  claim lane.start <= rank < lane.end and lane.share.has(lane.along.at(rank))
  claim lane.index(rank) == lane.share.index(lane.along.at(rank))
  claim 0 <= lane.index(rank) < 1 << 56
}

// A whole number of periods later, the slice has moved by a whole number of the share's.
pub proof fn whole_periods(along: Progression, period: Int, ranks: Int, length: Int) {
  require period > 0, length > 0, period * along.stride() % length == 0
  require ranks >= 0, ranks % period == 0
  claim ranks * along.step / length * length == ranks * along.step

  (times, each) = (ranks / period, period * along.stride() / length)
  prove ranks * along.stride() == times * each * length
}

proof fn rank_repeats(lane: Lane, rank: Int, ranks: Int) {
  spec teeth = ranks * lane.along.step / lane.share.period

  require lane.start <= rank, ranks >= 0, rank + ranks < lane.end, ranks % lane.period == 0

  claim lane.has(rank + ranks) == lane.has(rank)
  claim lane.index(rank + ranks) == lane.index(rank) + teeth * lane.share.width

  (along, share) = (lane.along, lane.share)

  same_remainder(
    along.at(rank) - share.start,
    along.at(rank + ranks) - share.start,
    teeth,
    share.period,
  )
}

proof fn periods_repeat(lane: Lane, ranks: Int) {
  spec teeth = ranks * lane.along.step / lane.share.period

  require 0 < ranks < lane.along.size, ranks % lane.period == 0

  claim -(1 << 56) <= ranks * lane.along.step <= 1 << 56
  claim -(1 << 56) <= teeth * lane.share.width <= 1 << 56
  claim lane.repeats(lane.start, lane.end, ranks, teeth * lane.share.width)

  prove every rank in lane.start..lane.end - ranks {
    lane.has(rank + ranks) == lane.has(rank)
      and lane.index(rank + ranks) == lane.index(rank) + teeth * lane.share.width
  } by {
    rank_repeats(lane, rank, ranks)
  }
}

// A rank that's past the first `period` is at the same place in a round as one that's within it.
pub proof fn phase_seen_earlier(lane: Lane, first: Int, period: Int, round: Int, rank: Int) {
  spec earlier = first + (rank - first) % period

  require round > 0, period > 0, period % round == 0, lane.start <= first <= rank, lane.has(rank)
  require period % lane.period == 0 or lane.is_run(first, first + period)

  claim first <= earlier < first + period and lane.has(earlier) and (rank - earlier) % round == 0

  if period % lane.period == 0 { rank_repeats(lane, earlier, rank - earlier) }
}

proof fn tooth_scales(teeth: Comb, scaled: Comb, factor: Int, position: Int) {
  require factor > 0, scaled.start == teeth.start * factor, scaled.period == teeth.period * factor
  require scaled.width == (teeth.width - 1) * factor + 1, teeth.is_on_tooth(position)
  claim scaled.is_on_tooth(position * factor)

  (tooth, phase) = ((position - teeth.start) / teeth.period, teeth.phase(position))
  mul_monotonic(phase, teeth.width - 1, factor)
}
