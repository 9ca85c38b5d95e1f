// The items that two combs or two lanes share, each given by its index in both of them. The two are
// called the source and the target. This file finds the overlap of combs, and lane_overlap.stet
// that of lanes. `Pairing.overlap` chooses between them, and says why both are needed.
//
// An overlap is described and not listed, so its cost doesn't follow its size. For two combs, it
// takes at most three strips if either is solid. Otherwise it takes up to three for each tooth of
// the coarser comb that meets the finer one, in one joint period and in what's left after the last
// whole one. That is on the order of the square root of the axis's size at worst, and usually a
// handful.

part stretches, lane_overlap, walks, proofs/overlap, proofs/lane_overlap

import ./axis { Count, product }
import ./comb { Comb, Distance, common_period, teeth_later, same_period }
import ./indexes {
  all_below, facing, is_rising, is_stretch, moved, repeated, repeated_at, repeated_moves,
}
import ./lane { Lane, ends_bound, held_is_inside }
import ./survey { Leads }

// One end of a copy.
pub type Side = source | target

pub fn Side.opposite(self) -> Side {
  if self is :source { :target } else { :source }
}

// Where a strip's first run starts on one side, and how far apart its runs start.
pub data Track { start: Size, step: Distance }

// `count` runs of `length` items. The items of a run are neighbors on both sides.
pub data Strip { length: Count, count: Count, source: Track, target: Track }

// Strips that are repeated for a number of turns, and shifted on each.
type Cycle { strips: List<Strip>, turns: Count, source_shift: Distance, target_shift: Distance }
  claim @strips.size > 0

// The strips of each cycle, and then those of `rest`.
pub type Overlap { pub readonly size: Size, cycles: List<Cycle> = [], rest: List<Strip> }
  claim @indexes(:source).size == @size and all_below(@indexes(:source), 1 << 56)
  claim @indexes(:target).size == @size and all_below(@indexes(:target), 1 << 56)

// Every position that the combs share is there once, in order, and there are no others.
pub fn Overlap.of(source: Comb, target: Comb) -> Overlap {
  claim result.is_of(source, target)

  start = max(max(source.start, target.start), 0)
  end = min(source.end, target.end)
  proof {
    unfold shared(source, target)
    indexes_are_of_positions(source, target, start, end)
    indexes_are_of_positions(target, source, start, end)
    indexes_fit(source, target, start, end)
    indexes_fit(target, source, start, end)
  }

  period = common_period(source.period, target.period)
    else return Overlap.listing(strips_between(source, target, start, end))

  turns = (end - start) / period
  if turns < 2 {
    return Overlap.listing(strips_between(source, target, start, end))
  }

  proof {
    cycles_then_rest(source, target, start, end, period, turns)
    cycles_then_rest(target, source, start, end, period, turns)
  }

  strips = strips_between(source, target, start, start + period)
  rest = strips_between(source, target, start + turns * period, end)
  if strips.is_empty() { return Overlap.listing(rest) }

  source_shift = period / source.period * source.width
  target_shift = period / target.period * target.width
  Overlap.repeating(Cycle { strips, turns, source_shift, target_shift }, rest)
}

fn Overlap.repeating(take cycle: Cycle, take rest: List<Strip>) -> Overlap {
  spec sources = old (cycle.indexes(:source) + listed(rest, :source))
  spec targets = old (cycle.indexes(:target) + listed(rest, :target))
  proved require sources.size == targets.size <= 1 << 56
  proved require all_below(sources, 1 << 56) and all_below(targets, 1 << 56)
  claim result.indexes(:source) == sources and result.indexes(:target) == targets

  if cycle.as_strip() is some(strip) {
    proof {
      listed_joins([strip], rest, :source)
      listed_joins([strip], rest, :target)
    }

    return Overlap.listing([strip] + rest)
  }

  Overlap { size: cycle.size() + size_of(rest), cycles: [cycle], rest }
}

fn Overlap.listing(take strips: List<Strip>) -> Overlap {
  proved require listed(strips, :source).size == listed(strips, :target).size <= 1 << 56
  proved require all_below(listed(strips, :source), 1 << 56)
  proved require all_below(listed(strips, :target), 1 << 56)
  claim result.size == listed(strips, :source).size
  claim result.indexes(:source) == listed(strips, :source)
  claim result.indexes(:target) == listed(strips, :target)

  Overlap { size: size_of(strips), rest: strips }
}

// How many strips are stored, which counts a cycle's only once.
internal fn Overlap.strip_count(self) -> Int {
  claim never panics
  claim 0 <= result <= @size

  proof strips_are_few(self)
  @cycles.sum(cycle => cycle.strips.size) + @rest.size
}

fn size_of(strips: [Strip]) -> Size {
  proved require listed(strips, :source).size <= 1 << 56
  claim result == listed(strips, :source).size

  var size: Size = 0
  for i, strip in strips {
    invariant size == listed(strips[..i], :source).size

    proof listed_at(strips, i, :source)
    size += strip.size()
  }

  size
}

internal inline fn Strip.size(self) -> Int {
  proved require @length * @count <= 1 << 56

  @length * @count
}

internal inline fn Track.run_start(self, run: Int) -> Int {
  proved require run >= 0 and 0 <= @start + run * @step <= 1 << 56

  @start + run * @step
}

internal inline fn Strip.shifted(self, source_by: Int, target_by: Int) -> Strip {
  proved require 0 <= @source.start + source_by <= 1 << 56
  proved require 0 <= @target.start + target_by <= 1 << 56

  Strip {
    ..self,
    source: Track { start: @source.start + source_by, step: @source.step },
    target: Track { start: @target.start + target_by, step: @target.step },
  }
}

// How many items it has in all of its turns.
fn Cycle.size(self) -> Size {
  proved require @indexes(:source).size <= 1 << 56
  claim result == @indexes(:source).size

  size_of(@strips) * @turns
}

// A cycle of one run is itself a strip, which is much faster to copy. It's none for any other
// cycle.
fn Cycle.as_strip(self) -> Strip? {
  claim if result is some(strip) {
    strip.indexes(:source) == @indexes(:source) and strip.indexes(:target) == @indexes(:target)
  }

  [run] = @strips else return none
  if run.count > 1 { return none }
  whole = Strip {
    length: run.length,
    count: @turns,
    source: Track { start: run.source.start, step: @source_shift },
    target: Track { start: run.target.start, step: @target_shift },
  }

  proof {
    run_as_cycle(run, whole, :source)
    run_as_cycle(run, whole, :target)
  }

  whole
}

// The shared positions from `start` up to `end`.
fn strips_between(source: Comb, target: Comb, start: Size, end: Size) -> List<Strip> {
  require start >= max(source.start, target.start), end <= min(source.end, target.end)
  claim covers(result, source, target, start, end)

  if source.period >= target.period { return strips_by_tooth(source, target, start, end) }
  opposite = strips_by_tooth(target, source, start, end)
  strips = opposite.map(strip => Strip { ..strip, source: strip.target, target: strip.source })
  proof sides_swap(opposite, strips)
  strips
}

// The same, with the coarse comb as the source. Each of its teeth may hold the end of one fine
// tooth, then any number of whole ones, and then the beginning of another.
fn strips_by_tooth(coarse: Comb, fine: Comb, start: Size, end: Size) -> List<Strip> {
  require start >= max(coarse.start, fine.start), end <= min(coarse.end, fine.end)
  claim covers(result, coarse, fine, start, end)

  var strips = List<Strip>(), tooth = coarse.first_from(start)
  proof {
    nothing_covered(coarse, fine, start, min(start, end))
    over_gap(strips, coarse, fine, start, min(start, end), min(tooth, end))
  }

  while tooth < end {
    invariant tooth >= start and coarse.is_on_tooth(tooth)
    invariant covers(strips, coarse, fine, start, min(tooth, end))
    decreases end - tooth

    stop = min(coarse.tooth_end(tooth), end)
    var at = fine.first_from(tooth)
    proof over_gap(strips, coarse, fine, start, tooth, min(at, stop))
    while at < stop {
      invariant at >= tooth and fine.is_on_tooth(at)
      invariant covers(strips, coarse, fine, start, min(at, stop))
      decreases stop - at

      length = min(fine.tooth_end(at), stop) - at
      count = if length == fine.width { (stop - at - length) / fine.period + 1 } else { 1 }
      past = at + (count - 1) * fine.period + length
      prove at < past <= stop
      proof same_period(coarse, tooth, at)
      strip = Strip {
        length,
        count,
        source: Track { start: coarse.index_of(at), step: fine.period },
        target: Track { start: fine.index_of(at), step: fine.width },
      }

      proof over_strip(strips, strip, coarse, fine, start, at)
      strips.push(strip)
      at = fine.first_from(past)
      proof over_gap(strips, coarse, fine, start, past, min(at, stop))
    }

    next = coarse.first_from(stop)
    meeting = coarse.next_meeting(fine, next, end)
    proof {
      if stop < end { past_tooth(coarse, tooth) }
      over_gap(strips, coarse, fine, start, stop, meeting else end)
    }

    tooth = meeting else break
  }

  strips
}

// The claims about overlaps are written in these terms.

// The positions that are in both combs, in order.
pub spec fn shared(comb: Comb, other: Comb) -> [Int] {
  opaque

  claim is_rising(result)
  claim every position in result { comb.has(position) and other.has(position) }
  claim every position: Size {
    if comb.has(position) and other.has(position) { result.has(position) }
  }

  positions_between(comb, other, max(max(comb.start, other.start), 0), min(comb.end, other.end))
}

// The overlap has those positions, each given by its index in both combs.
pub spec fn Overlap.is_of(self, source: Comb, target: Comb) -> Bool {
  positions = shared(source, target)
  @size == positions.size
    and @indexes(:source).size == @size
    and @indexes(:target).size == @size
    and every n, position in positions {
      @indexes(:source)[n] == source.index(position)
        and @indexes(:target)[n] == target.index(position)
    }
}

spec fn positions_between(comb: Comb, other: Comb, start: Int, end: Int) -> [Int] {
  decreases end - start
  claim is_rising(result)
  claim every position in result { start <= position < end and meet_at(comb, other, position) }
  claim every position in start..end {
    if meet_at(comb, other, position) { result.has(position) }
  }

  if end <= start { return [] }
  earlier = positions_between(comb, other, start, end - 1)
  if meet_at(comb, other, end - 1) { earlier + [end - 1] } else { earlier }
}

// The indexes that those positions have in the first comb.
spec fn indexes_between(comb: Comb, other: Comb, start: Int, end: Int) -> [Int] {
  decreases end - start
  claim result.size <= max(end - start, 0)

  if end <= start { return [] }
  earlier = indexes_between(comb, other, start, end - 1)
  if meet_at(comb, other, end - 1) { earlier + [comb.index(end - 1)] } else { earlier }
}

spec fn meet_at(comb: Comb, other: Comb, position: Int) -> Bool {
  comb.is_on_tooth(position) and other.is_on_tooth(position)
}

// The index of each of the overlap's items on one of its sides.
pub spec fn Overlap.indexes(self, side: Side) -> [Int] {
  opaque
  unrolled(@cycles, side) + listed(@rest, side)
}

spec fn Cycle.indexes(self, side: Side) -> [Int] {
  opaque

  claim result.size == @turns * listed(@strips, :source).size

  repeated(listed(@strips, side), @shift(side), @turns)
}

spec fn unrolled(cycles: [Cycle], side: Side) -> [Int] {
  claim result.size == cycles.sum(cycle => cycle.indexes(:source).size)

  last = cycles.last() else return []
  unrolled(cycles[..cycles.size - 1], side) + last.indexes(side)
}

// The strip is the stretch of the overlap that has `done` items before it.
pub spec fn Overlap.has_strip(self, strip: Strip, done: Int) -> Bool {
  is_stretch(strip.indexes(:source), @indexes(:source), done)
    and is_stretch(strip.indexes(:target), @indexes(:target), done)
}

pub spec fn Overlap.has_item(self, source: Int, target: Int, nth: Int) -> Bool {
  0 <= nth < @size and @indexes(:source)[nth] == source and @indexes(:target)[nth] == target
}

// How many of the cycle's items come before one of its strips, on one of its turns.
spec fn Cycle.done_before(self, turn: Int, i: Int) -> Int {
  require 0 <= i <= @strips.size

  turn * listed(@strips, :source).size + listed(@strips[..i], :source).size
}

spec fn Cycle.shift(self, side: Side) -> Int {
  if side is :source { @source_shift } else { @target_shift }
}

pub spec fn Strip.indexes(self, side: Side) -> [Int] {
  opaque

  claim result.size == @count * @length

  track = @track(side)
  repeated(range_list(track.start, track.start + @length), track.step, @count)
}

pub spec fn Strip.track(self, side: Side) -> Track {
  if side is :source { @source } else { @target }
}

pub spec fn Strip.is_shifted(self, from: Strip, distance: Int, side: Side) -> Bool {
  @length == from.length
    and @count == from.count
    and @track(side).start == from.track(side).start + distance
    and @track(side).step == from.track(side).step
}

spec fn listed(strips: [Strip], side: Side) -> [Int] {
  claim result.size == strips.sum(strip => strip.count * strip.length)

  last = strips.last() else return []
  listed(strips[..strips.size - 1], side) + last.indexes(side)
}

// The strips have just the positions that the combs share from `start` up to `end`.
spec fn covers(strips: [Strip], source: Comb, target: Comb, start: Int, end: Int) -> Bool {
  listed(strips, :source) == indexes_between(source, target, start, end)
    and listed(strips, :target) == indexes_between(target, source, start, end)
}
