// Why an overlap's strips are the positions that its combs share.

part of overlap

proof fn indexes_are_of_positions(comb: Comb, other: Comb, start: Int, end: Int) {
  spec positions = positions_between(comb, other, start, end)
  spec found = indexes_between(comb, other, start, end)

  decreases end - start

  claim positions == positions_between(other, comb, start, end)
  claim found.size == positions.size
  claim every i in 0..positions.size { found[i] == comb.index(positions[i]) }

  if start < end { indexes_are_of_positions(comb, other, start, end - 1) }
}

proof fn indexes_fit(comb: Comb, other: Comb, start: Int, end: Int) {
  require end <= comb.end
  decreases end - start
  claim all_below(indexes_between(comb, other, start, end), 1 << 56)

  if start < end { indexes_fit(comb, other, start, end - 1) }
}

proof fn indexes_split(comb: Comb, other: Comb, start: Int, middle: Int, end: Int) {
  require start <= middle <= end
  decreases end - middle
  claim indexes_between(comb, other, start, end)
    == indexes_between(comb, other, start, middle) + indexes_between(comb, other, middle, end)

  if middle < end { indexes_split(comb, other, start, middle, end - 1) }
}

proof fn gap_adds_nothing(comb: Comb, other: Comb, start: Int, middle: Int, end: Int) {
  require middle <= end, every position in middle..end { not meet_at(comb, other, position) }
  decreases end - middle
  claim indexes_between(comb, other, start, end) == indexes_between(comb, other, start, middle)

  if middle < end { gap_adds_nothing(comb, other, start, middle, end - 1) }
}

proof fn nothing_covered(source: Comb, target: Comb, start: Int, end: Int) {
  require end <= start
  claim covers([], source, target, start, end)
}

proof fn over_gap(strips: [Strip], source: Comb, target: Comb, start: Int, from: Int, to: Int) {
  require covers(strips, source, target, start, from), from <= to
  require every position in from..to { not meet_at(source, target, position) }
  claim covers(strips, source, target, start, to)

  gap_adds_nothing(source, target, start, from, to)
  gap_adds_nothing(target, source, start, from, to)
}

// Just past a tooth is a gap, or else the start of the next one.
proof fn past_tooth(comb: Comb, position: Int) {
  spec past = position - comb.phase(position) + comb.width

  require position >= comb.start

  claim not comb.is_on_tooth(past) or comb.phase(past) == 0
}

// Positions that are within one tooth of each comb have neighboring indexes.
proof fn run_indexes(comb: Comb, other: Comb, at: Int, length: Int) {
  require at >= comb.start, at >= other.start, length >= 0
  require comb.phase(at) + length <= comb.width, other.phase(at) + length <= other.width
  claim indexes_between(comb, other, at, at + length)
    == range_list(comb.index(at), comb.index(at) + length)

  if length > 0 { run_indexes(comb, other, at, length - 1) }
}

// These runs are within one coarse tooth, and if there are several, each is a whole fine tooth.
spec fn runs_fit(coarse: Comb, fine: Comb, at: Int, length: Int, count: Int) -> Bool {
  at >= max(coarse.start, fine.start)
    and length >= 1
    and (count == 1 or (count > 1 and length == fine.width))
    and fine.phase(at) + length <= fine.width
    and coarse.phase(at) + (count - 1) * fine.period + length <= coarse.width
}

proof fn runs_indexes(coarse: Comb, fine: Comb, at: Int, length: Int, count: Int) {
  spec last = at + (count - 1) * fine.period
  spec in_coarse = range_list(coarse.index(at), coarse.index(at) + length)
  spec in_fine = range_list(fine.index(at), fine.index(at) + length)

  require runs_fit(coarse, fine, at, length, count)
  decreases count

  claim indexes_between(coarse, fine, at, last + length) == repeated(in_coarse, fine.period, count)
  claim indexes_between(fine, coarse, at, last + length) == repeated(in_fine, fine.width, count)

  same_period(coarse, at, last)
  teeth_later(fine, at, count - 1)
  run_indexes(coarse, fine, last, length)
  run_indexes(fine, coarse, last, length)
  prove indexes_between(coarse, fine, last, last + length)
    == moved(in_coarse, (count - 1) * fine.period)
  prove indexes_between(fine, coarse, last, last + length)
    == moved(in_fine, (count - 1) * fine.width)
  if count > 1 {
    previous = at + (count - 2) * fine.period
    runs_indexes(coarse, fine, at, length, count - 1)

    gap_adds_nothing(coarse, fine, at, previous + length, last)
    gap_adds_nothing(fine, coarse, at, previous + length, last)
    indexes_split(coarse, fine, at, last, last + length)
    indexes_split(fine, coarse, at, last, last + length)
  }
}

proof fn over_strip(strips: [Strip], strip: Strip, coarse: Comb, fine: Comb, start: Int, at: Int) {
  spec past = at + (strip.count - 1) * fine.period + strip.length

  require start <= at, covers(strips, coarse, fine, start, at)
  require runs_fit(coarse, fine, at, strip.length, strip.count)
  require strip.source.start == coarse.index(at), strip.source.step == fine.period
  require strip.target.start == fine.index(at), strip.target.step == fine.width

  claim covers(strips + [strip], coarse, fine, start, past)

  runs_indexes(coarse, fine, at, strip.length, strip.count)
  indexes_split(coarse, fine, start, at, past)
  indexes_split(fine, coarse, start, at, past)
  unfold strip.indexes(:source)
  unfold strip.indexes(:target)
}

proof fn sides_swap(strips: [Strip], swapped: [Strip]) {
  require strips.size == swapped.size
  require every i, strip in strips {
    swapped[i] == Strip { ..strip, source: strip.target, target: strip.source }
  }

  claim listed(swapped, :source) == listed(strips, :target)
  claim listed(swapped, :target) == listed(strips, :source)

  if strips.size > 0 {
    last = strips.size - 1
    sides_swap(strips[..last], swapped[..last])
  }
}

// A joint period later, the combs share the same positions again.
proof fn indexes_later(comb: Comb, other: Comb, start: Int, end: Int, teeth: Int, others: Int) {
  spec distance = teeth * comb.period

  require start >= max(comb.start, other.start), teeth >= 0, others >= 0
  require distance == others * other.period
  decreases end - start

  claim indexes_between(comb, other, start + distance, end + distance)
    == moved(indexes_between(comb, other, start, end), teeth * comb.width)

  if start < end {
    indexes_later(comb, other, start, end - 1, teeth, others)
    teeth_later(other, end - 1, others)
  }
}

proof fn cycles_then_rest(comb: Comb, other: Comb, start: Int, end: Int, period: Int, cycles: Int) {
  spec cycle = indexes_between(comb, other, start, start + period)
  spec shift = period / comb.period * comb.width

  require start >= max(comb.start, other.start), cycles >= 0, start + cycles * period <= end
  require period > 0, period % comb.period == 0, period % other.period == 0
  decreases cycles

  claim 1 <= shift <= period
  claim indexes_between(comb, other, start, end)
    == repeated(cycle, shift, cycles) + indexes_between(comb, other, start + cycles * period, end)

  teeth = period / comb.period
  others = period / other.period
  if cycles > 0 {
    last = start + (cycles - 1) * period
    cycles_then_rest(comb, other, start, end, period, cycles - 1)
    indexes_split(comb, other, last, last + period, end)
    indexes_later(comb, other, start, start + period, (cycles - 1) * teeth, (cycles - 1) * others)
  }
}

proof fn listed_joins(first: [Strip], second: [Strip], side: Side) {
  claim listed(first + second, side) == listed(first, side) + listed(second, side)

  if second.size > 0 { listed_joins(first, second[..second.size - 1], side) }
}

proof fn listed_at(strips: [Strip], i: Int, side: Side) {
  spec earlier = listed(strips[..i], side)

  require 0 <= i < strips.size

  claim listed(strips[..i + 1], side) == earlier + strips[i].indexes(side)
  claim is_stretch(strips[i].indexes(side), listed(strips, side), earlier.size)
}

proof fn run_as_cycle(run: Strip, strip: Strip, side: Side) {
  require run.count == 1,
    strip.length == run.length,
    strip.track(side).start == run.track(side).start
  claim strip.indexes(side) == repeated(listed([run], side), strip.track(side).step, strip.count)

  start = run.track(side).start
  prove run.indexes(side) == range_list(start, start + run.length)
}

// A strip's runs, and their items, by their places among its indexes.
pub proof fn run_at(strip: Strip, run: Int, side: Side) {
  spec (track, before) = (strip.track(side), run * strip.length)
  spec first = track.start + run * track.step

  require 0 <= run < strip.count

  claim 0 <= before and before + strip.length <= strip.count * strip.length
  claim every n in before..before + strip.length {
    strip.indexes(side)[n] == first + n - before
  } by {
    repeated_at(
      range_list(track.start, track.start + strip.length),
      track.step,
      strip.count,
      run,
      n - before,
    )
  }

  claim strip.indexes(side)[before] == first
  claim strip.indexes(side)[before + strip.length - 1] == first + strip.length - 1
}

pub proof fn strip_item(strip: Strip, run: Int, i: Int, side: Side) {
  spec (track, n) = (strip.track(side), run * strip.length + i)

  require 0 <= run < strip.count, 0 <= i < strip.length

  claim 0 <= n < strip.count * strip.length
  claim strip.indexes(side)[n] == track.start + run * track.step + i

  run_at(strip, run, side)
}

// The same, starting from a place among the strip's indexes.
proof fn item_of_strip(strip: Strip, n: Int, side: Side) {
  spec (track, run) = (strip.track(side), n / strip.length)

  require 0 <= n < strip.count * strip.length

  claim 0 <= run < strip.count
  claim strip.indexes(side)[n] == track.start + run * track.step + n % strip.length

  strip_item(strip, run, n % strip.length, side)
}

proof fn item_at(overlap: Overlap, strip: Strip, done: Int, run: Int, i: Int, side: Side) {
  spec (track, nth) = (strip.track(side), done + run * strip.length + i)

  require is_stretch(strip.indexes(side), overlap.indexes(side), done)
  require 0 <= run < strip.count, 0 <= i < strip.length

  claim 0 <= nth < overlap.size
  claim overlap.indexes(side)[nth] == track.start + run * track.step + i
  claim 0 <= track.start + run * track.step and track.start + run * track.step + i < 1 << 56

  run_at(strip, run, side)
}

proof fn unrolled_at(cycles: [Cycle], i: Int, side: Side) {
  spec earlier = unrolled(cycles[..i], side)

  require 0 <= i < cycles.size

  claim unrolled(cycles[..i + 1], side) == earlier + cycles[i].indexes(side)
  claim is_stretch(cycles[i].indexes(side), unrolled(cycles, side), earlier.size)
}

proof fn turn_stretch(cycle: Cycle, turn: Int, i: Int, side: Side) {
  spec shifted = moved(cycle.strips[i].indexes(side), turn * cycle.shift(side))

  require 0 <= turn < cycle.turns, 0 <= i < cycle.strips.size

  claim is_stretch(shifted, cycle.indexes(side), cycle.done_before(turn, i))

  once = listed(cycle.strips, side)
  before = listed(cycle.strips[..i], side).size
  listed_at(cycle.strips, i, side)
  prove every n in 0..shifted.size {
    cycle.indexes(side)[turn * once.size + before + n] == shifted[n]
  } by {
    repeated_at(once, cycle.shift(side), cycle.turns, turn, before + n)
  }
}

proof fn cycle_stretch(overlap: Overlap, number: Int, turn: Int, i: Int, side: Side) {
  spec (cycle, before) = (overlap.cycles[number], unrolled(overlap.cycles[..number], :source).size)
  spec shifted = moved(cycle.strips[i].indexes(side), turn * cycle.shift(side))

  require 0 <= number < overlap.cycles.size, 0 <= turn < cycle.turns, 0 <= i < cycle.strips.size

  claim is_stretch(shifted, overlap.indexes(side), before + cycle.done_before(turn, i))

  turn_stretch(cycle, turn, i, side)
  unrolled_at(overlap.cycles, number, side)
}

proof fn cycle_strip_fits(overlap: Overlap, number: Int, turn: Int, i: Int, side: Side) {
  spec cycle = overlap.cycles[number]

  require 0 <= number < overlap.cycles.size, 0 <= turn < cycle.turns, 0 <= i < cycle.strips.size

  claim 0 <= cycle.strips[i].track(side).start + turn * cycle.shift(side) < 1 << 56

  cycle_stretch(overlap, number, turn, i, side)
  run_at(cycle.strips[i], 0, side)
}

proof fn cycle_strip_at(
  overlap: Overlap,
  number: Int,
  turn: Int,
  i: Int,
  strip: Strip,
  side: Side,
) {
  spec (cycle, before) = (overlap.cycles[number], unrolled(overlap.cycles[..number], :source).size)
  spec (unshifted, distance) = (cycle.strips[i], turn * cycle.shift(side))

  require 0 <= number < overlap.cycles.size, 0 <= turn < cycle.turns, 0 <= i < cycle.strips.size
  require strip.is_shifted(unshifted, distance, side)

  claim is_stretch(strip.indexes(side), overlap.indexes(side), before + cycle.done_before(turn, i))
  claim cycle.done_before(turn, i + 1) == cycle.done_before(turn, i) + strip.count * strip.length

  cycle_stretch(overlap, number, turn, i, side)
  shifted_indexes(unshifted, strip, distance, side)
}

pub proof fn shifted_indexes(unshifted: Strip, strip: Strip, distance: Int, side: Side) {
  spec (before, after) = (unshifted.track(side), strip.track(side))

  require strip.is_shifted(unshifted, distance, side)

  claim strip.indexes(side) == moved(unshifted.indexes(side), distance)

  run = range_list(before.start, before.start + strip.length)
  repeated_moves(run, before.step, strip.count, distance)
  prove moved(run, distance) == range_list(after.start, after.start + strip.length)
}

proof fn rest_strip_at(overlap: Overlap, i: Int, side: Side) {
  spec (strip, before) = (overlap.rest[i], listed(overlap.rest[..i], :source).size)

  require 0 <= i < overlap.rest.size

  claim is_stretch(
    strip.indexes(side),
    overlap.indexes(side),
    unrolled(overlap.cycles, :source).size + before,
  )
  claim listed(overlap.rest[..i + 1], :source).size == before + strip.count * strip.length

  listed_at(overlap.rest, i, side)
}

// Every strip has at least one item.
proof fn strips_are_few(overlap: Overlap) {
  claim overlap.cycles.sum(cycle => cycle.strips.size) + overlap.rest.size <= overlap.size

  prove every cycle in overlap.cycles { cycle.strips.size <= cycle.indexes(:source).size }
}
