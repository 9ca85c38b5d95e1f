// Why a lane's ranks are the slice's positions in the share.

part of lane

// All of a slice's positions are between its first and its last.
pub proof fn ends_bound(along: Progression, rank: Int) {
  spec last = along.at(along.size - 1)

  require 0 <= rank < along.size

  claim min(along.first, last) <= along.at(rank) <= max(along.first, last)
  claim 0 <= rank * along.stride() < 1 << 56

  mul_monotonic(rank, along.size - 1, along.stride())
}

proof fn within_tooth(along: Progression, comb: Comb, rank: Int, later: Int) {
  spec (offset, left) = (comb.phase(along.at(rank)), comb.end - 1 - along.at(rank))
  spec room = if along.step > 0 { min(comb.width - 1 - offset, left) } else { offset }

  require comb.start >= 0, comb.has(along.at(rank)), 0 <= later - rank <= room / along.stride()

  claim comb.has(along.at(later))
  claim comb.index(along.at(later)) == comb.index(along.at(rank)) + (later - rank) * along.step

  quotient_bound(room, along.stride(), later - rank)
  mul_nonnegative(later - rank, along.stride())
  same_period(comb, along.at(rank), along.at(later))
}

proof fn teeth_are_seen(along: Progression, share: Comb, tooth: Int, teeth: Comb) {
  require teeth.width == share.width, teeth.period == share.period
  claim along.sees(share, teeth)
}

proof fn on_teeth(lane: Lane, rank: Int) {
  claim lane.has(rank)
    == (lane.start <= rank < lane.end and lane.teeth.is_on_tooth(rank * lane.along.stride()))
}

pub proof fn held_is_inside(lane: Lane, rank: Int) {
  require lane.has(rank)
  claim lane.start <= rank < lane.end and lane.share.has(lane.along.at(rank))
  claim lane.index(rank) == lane.share.index(lane.along.at(rank))
  claim 0 <= lane.index(rank) < 1 << 56
}

proof fn periods_repeat(lane: Lane, ranks: Int) {
  spec shift = ranks * lane.along.step / lane.share.period * lane.share.width

  require 0 < ranks < lane.along.size, ranks % lane.period == 0

  claim -(1 << 56) <= shift <= 1 << 56 and lane.repeats(lane.start, lane.end, ranks, shift)
}

proof fn tooth_scales(teeth: Comb, scaled: Comb, factor: Int, position: Int) {
  require factor > 0, scaled.start == teeth.start * factor, scaled.period == teeth.period * factor
  require scaled.width == (teeth.width - 1) * factor + 1, teeth.is_on_tooth(position)
  claim scaled.is_on_tooth(position * factor)

  (tooth, phase) = ((position - teeth.start) / teeth.period, teeth.phase(position))
  mul_monotonic(phase, teeth.width - 1, factor)
  mul_nonnegative(phase, factor)
  prove position * factor - scaled.start == tooth * scaled.period + phase * factor
  division_is_unique(position * factor - scaled.start, scaled.period, tooth, phase * factor)
}
