// Why the runs and cycles of two lanes are the ranks that they share.

part of overlap

proof fn indexes_are_of_ranks(lane: Lane, other: Lane, start: Int, end: Int) {
  spec (ranks, found) =
    (ranks_between(lane, other, start, end), indexes_along(lane, other, start, end))

  decreases end - start

  claim ranks == ranks_between(other, lane, start, end) and found.size == ranks.size
  claim every i in 0..ranks.size { found[i] == lane.index(ranks[i]) }

  if start < end { indexes_are_of_ranks(lane, other, start, end - 1) }
}

proof fn ranks_are_shared(overlap: Overlap, source: Lane, target: Lane) {
  spec (start, end) = (max(source.start, target.start), min(source.end, target.end))

  require overlap.has_ranks(source, target, start, end)

  claim overlap.is_along(source, target, shared_ranks(source, target))

  indexes_are_of_ranks(source, target, start, end)
  indexes_are_of_ranks(target, source, start, end)
}

proof fn ranks_join(source: Lane, target: Lane, start: Int, middle: Int, end: Int) {
  require start <= middle <= end
  decreases end - middle
  claim indexes_along(source, target, start, end)
    == indexes_along(source, target, start, middle) + indexes_along(source, target, middle, end)
  claim indexes_along(target, source, start, end)
    == indexes_along(target, source, start, middle) + indexes_along(target, source, middle, end)

  if middle < end { ranks_join(source, target, start, middle, end - 1) }
}

proof fn no_ranks_between(source: Lane, target: Lane, start: Int, middle: Int, end: Int) {
  require middle <= end, every rank in middle..end { not (source.has(rank) and target.has(rank)) }
  decreases end - middle
  claim indexes_along(source, target, start, end) == indexes_along(source, target, start, middle)
  claim indexes_along(target, source, start, end) == indexes_along(target, source, start, middle)

  if middle < end { no_ranks_between(source, target, start, middle, end - 1) }
}

proof fn run_along(lane: Lane, other: Lane, at: Int, count: Int) {
  spec found = indexes_along(lane, other, at, at + count)

  require count >= 0, every rank in at..at + count { lane.has(rank) and other.has(rank) }
  decreases count

  claim found.size == count and every n in 0..count { found[n] == lane.index(at + n) }

  if count > 0 { run_along(lane, other, at, count - 1) }
}

proof fn run_is_strip(lane: Lane, other: Lane, at: Int, run: Strip, side: Side) {
  require run.length == 1, lane.is_run(at, at + run.count), other.is_run(at, at + run.count)
  require run.track(side).start == lane.index(at), run.track(side).step == lane.along.step
  claim run.indexes(side) == indexes_along(lane, other, at, at + run.count)

  run_along(lane, other, at, run.count)
  prove every n in 0..run.count { run.indexes(side)[n] == lane.index(at + n) } by {
    strip_item(run, n, 0, side)
  }
}

// Within a run, a lane repeats with any period.
proof fn run_repeats(lane: Lane, start: Int, end: Int, period: Int) {
  require lane.is_run(start, end), 0 < period < end - start
  claim lane.repeats(start, end, period, period * lane.along.step)
  claim period < lane.along.size and -(1 << 56) <= period * lane.along.step <= 1 << 56

  held_is_inside(lane, start)
}

proof fn ranks_later(
  lane: Lane,
  other: Lane,
  start: Int,
  end: Int,
  period: Int,
  shift: Int,
  other_shift: Int,
) {
  require lane.repeats(start, end + period, period, shift)
  require other.repeats(start, end + period, period, other_shift)
  decreases end - start
  claim indexes_along(lane, other, start + period, end + period)
    == moved(indexes_along(lane, other, start, end), shift)

  if start < end {
    ranks_later(lane, other, start, end - 1, period, shift, other_shift)
  }
}

proof fn turn_repeats(
  lane: Lane,
  other: Lane,
  start: Int,
  end: Int,
  period: Int,
  turn: Int,
  shift: Int,
  other_shift: Int,
) {
  spec first = start + turn * period

  require period > 0, turn >= 0, first + period <= end
  require lane.repeats(start, end, period, shift), other.repeats(start, end, period, other_shift)
  decreases turn

  claim indexes_along(lane, other, first, first + period)
    == moved(indexes_along(lane, other, start, start + period), turn * shift)

  if turn > 0 {
    turn_repeats(lane, other, start, end, period, turn - 1, shift, other_shift)
    ranks_later(lane, other, first - period, first, period, shift, other_shift)
  }
}

proof fn turns_repeat(
  lane: Lane,
  other: Lane,
  start: Int,
  end: Int,
  period: Int,
  turns: Int,
  shift: Int,
  other_shift: Int,
) {
  require period > 0, turns >= 0, start + turns * period <= end
  require lane.repeats(start, end, period, shift), other.repeats(start, end, period, other_shift)
  decreases turns
  claim indexes_along(lane, other, start, start + turns * period)
    == repeated(indexes_along(lane, other, start, start + period), shift, turns)

  if turns > 0 {
    last = start + (turns - 1) * period
    turns_repeat(lane, other, start, end, period, turns - 1, shift, other_shift)
    turn_repeats(lane, other, start, end, period, turns - 1, shift, other_shift)
    ranks_join(lane, other, start, last, last + period)
  }
}

proof fn one_turn(cycle: Cycle, side: Side) {
  require cycle.turns == 1
  claim cycle.indexes(side) == listed(cycle.strips, side)
}
