// Why a lane's ranks are the slice's positions in the share.

part of lane

// All of a slice's positions are between its first and its last.
pub proof fn ends_bound(along: Progression, rank: Int) {
  spec last = along.at(along.size - 1)

  require 0 <= rank < along.size

  claim min(along.first, last) <= along.at(rank) <= max(along.first, last)
  claim 0 <= rank * along.stride() < 1 << 56

  mul_monotonic(rank, along.size - 1, along.stride())
}

proof fn within_tooth(along: Progression, comb: Comb, rank: Int, later: Int) {
  spec (offset, left) = (comb.phase(along.at(rank)), comb.end - 1 - along.at(rank))
  spec room = if along.step > 0 { min(comb.width - 1 - offset, left) } else { offset }

  require comb.start >= 0, comb.has(along.at(rank)), 0 <= later - rank <= room / along.stride()

  claim comb.has(along.at(later))
  claim comb.index(along.at(later)) == comb.index(along.at(rank)) + (later - rank) * along.step

  quotient_bound(room, along.stride(), later - rank)
  mul_nonnegative(later - rank, along.stride())
  same_period(comb, along.at(rank), along.at(later))
}

// Two numbers that are a multiple apart have the same remainder, whichever is the larger.
proof fn same_remainder(n: Int, other: Int, times: Int, divisor: Int) {
  require n >= 0, other >= 0, divisor > 0, other == n + times * divisor
  claim other % divisor == n % divisor and other / divisor == n / divisor + times

  division_is_unique(other, divisor, n / divisor + times, n % divisor)
}

// Going backward, a tooth is entered by its last position.
proof fn rank_is_seen(along: Progression, share: Comb, tooth: Int, teeth: Comb, rank: Int) {
  spec (position, gone) = (along.at(rank), rank * along.stride())

  require along.enters(share, tooth, teeth), rank >= 0, position >= share.start

  claim share.is_on_tooth(position) == teeth.is_on_tooth(gone)

  period = share.period
  laps = tooth.floor_div(period) + 1
  prove teeth.start == tooth - laps * period
  mul_nonnegative(rank, along.stride())
  if along.step > 0 {
    same_remainder(position - share.start, gone - teeth.start, laps, period)
  } else {
    (whole, phase) = ((position - share.start) / period, share.phase(position))
    prove gone - teeth.start == (laps - whole) * period + share.width - 1 - phase
    if phase < share.width {
      division_is_unique(gone - teeth.start, period, laps - whole, share.width - 1 - phase)
    } else {
      division_is_unique(
        gone - teeth.start,
        period,
        laps - whole - 1,
        period + share.width - 1 - phase,
      )
    }
  }
}

spec fn Progression.enters(self, share: Comb, tooth: Int, teeth: Comb) -> Bool {
  teeth.width == share.width
    and teeth.period == share.period
    and teeth.start == tooth - (tooth.floor_div(share.period) + 1) * share.period
    and tooth
      == if @step > 0 { share.start - @first } else { @first + 1 - share.start - share.width }
}

proof fn on_teeth(lane: Lane, rank: Int) {
  claim lane.has(rank)
    == (lane.start <= rank < lane.end and lane.teeth.is_on_tooth(rank * lane.along.stride()))

  unfold lane.has(rank)
  unfold lane.along.is_window(lane.share, lane.start, lane.end)
  unfold lane.along.sees(lane.share, lane.teeth)
}

pub proof fn held_is_inside(lane: Lane, rank: Int) {
  require lane.has(rank)
  claim lane.start <= rank < lane.end and lane.share.has(lane.along.at(rank))
  claim lane.index(rank) == lane.share.index(lane.along.at(rank))
  claim 0 <= lane.index(rank) < 1 << 56

  on_teeth(lane, rank)
  unfold lane.has(rank)
  unfold lane.index(rank)
  teeth = (lane.along.at(rank) - lane.share.start) / lane.share.period
  product_grows(teeth, lane.share.width, teeth, lane.share.period)
}

// A whole number of periods later, the slice has moved by a whole number of the share's.
pub proof fn whole_periods(along: Progression, period: Int, ranks: Int, length: Int) {
  require period > 0, length > 0, period * along.stride() % length == 0
  require ranks >= 0, ranks % period == 0
  claim ranks * along.step / length * length == ranks * along.step

  (times, each) = (ranks / period, period * along.stride() / length)
  prove ranks == times * period
  prove each * length == period * along.stride()
  prove ranks * along.stride() == times * each * length
  mul_nonnegative(ranks, along.stride())
  division_is_unique(ranks * along.stride(), length, times * each, 0)
}

proof fn rank_repeats(lane: Lane, rank: Int, ranks: Int) {
  spec teeth = ranks * lane.along.step / lane.share.period

  require lane.start <= rank, ranks >= 0, rank + ranks < lane.end, ranks % lane.period == 0

  claim lane.has(rank + ranks) == lane.has(rank)
  claim lane.index(rank + ranks) == lane.index(rank) + teeth * lane.share.width

  (along, share) = (lane.along, lane.share)
  whole_periods(along, lane.period, ranks, share.period)
  prove share.start <= along.at(rank) < share.end
      and share.start <= along.at(rank + ranks) < share.end by {
    unfold along.is_window(share, lane.start, lane.end)
  }

  same_remainder(
    along.at(rank) - share.start,
    along.at(rank + ranks) - share.start,
    teeth,
    share.period,
  )
  unfold lane.has(rank)
  unfold lane.has(rank + ranks)
  unfold lane.index(rank)
  unfold lane.index(rank + ranks)
}

proof fn periods_repeat(lane: Lane, ranks: Int) {
  spec teeth = ranks * lane.along.step / lane.share.period

  require 0 < ranks < lane.along.size, ranks % lane.period == 0

  claim -(1 << 56) <= ranks * lane.along.step <= 1 << 56
  claim -(1 << 56) <= teeth * lane.share.width <= 1 << 56
  claim lane.repeats(lane.start, lane.end, ranks, teeth * lane.share.width)

  ends_bound(lane.along, ranks)
  whole_periods(lane.along, lane.period, ranks, lane.share.period)
  mul_monotonic(lane.share.width, lane.share.period, max(teeth, -teeth))
  prove every rank in lane.start..lane.end - ranks {
    lane.has(rank + ranks) == lane.has(rank)
      and lane.index(rank + ranks) == lane.index(rank) + teeth * lane.share.width
  } by {
    rank_repeats(lane, rank, ranks)
  }
}

// A rank that's past the first `period` is at the same place in a round as one that's within it.
proof fn phase_seen_earlier(lane: Lane, first: Int, period: Int, round: Int, rank: Int) {
  spec earlier = first + (rank - first) % period

  require round > 0, period > 0, period % round == 0, lane.start <= first <= rank, lane.has(rank)
  require period % lane.period == 0 or lane.is_run(first, first + period)

  claim first <= earlier < first + period and lane.has(earlier) and (rank - earlier) % round == 0

  times = (rank - first) / period
  prove rank - earlier == times * period
  multiple_of_multiple(times, period, round)
  if period % lane.period == 0 {
    held_is_inside(lane, rank)
    multiple_of_multiple(times, period, lane.period)
    rank_repeats(lane, earlier, rank - earlier)
  }
}

proof fn multiple_of_multiple(times: Int, n: Int, divisor: Int) {
  require times >= 0, n >= 0, divisor > 0, n % divisor == 0
  claim times * n >= 0 and times * n % divisor == 0

  prove n == n / divisor * divisor

  mul_nonnegative(times, n)
  division_is_unique(times * n, divisor, times * (n / divisor), 0)
}

proof fn tooth_scales(teeth: Comb, scaled: Comb, factor: Int, position: Int) {
  require factor > 0, scaled.start == teeth.start * factor, scaled.period == teeth.period * factor
  require scaled.width == (teeth.width - 1) * factor + 1, teeth.is_on_tooth(position)
  claim scaled.is_on_tooth(position * factor)

  (tooth, phase) = ((position - teeth.start) / teeth.period, teeth.phase(position))
  mul_monotonic(phase, teeth.width - 1, factor)
  mul_nonnegative(phase, factor)
  prove position * factor - scaled.start == tooth * scaled.period + phase * factor
  division_is_unique(position * factor - scaled.start, scaled.period, tooth, phase * factor)
}
