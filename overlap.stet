// The positions that two combs share, each given by its index in both of them. The two are called
// the source and the target.
//
// An overlap is described and not listed, so its cost doesn't follow its size. Where either comb is
// solid, it takes at most three strips. Otherwise it takes up to three for each tooth of the
// coarser comb that meets the finer one, in one joint period and in what's left after the last
// whole one. That is on the order of the square root of the axis's size at worst, and usually a
// handful.

import ./comb { Comb }

// Where a strip's first run starts in one of the combs, and how far apart its runs start.
pub data Track { start: Int, step: Int }

// `count` runs of `length` items. The items of a run are neighbors in both combs.
pub data Strip { length: Int, count: Int, source: Track, target: Track }

// The strips of `cycle`, repeated `cycles` times and shifted each time, and then those of `rest`.
pub type Overlap {
  pub readonly size: Size,
  cycle: List<Strip> = [],
  cycles: Int = 0,
  source_shift: Int = 0,
  target_shift: Int = 0,
  rest: List<Strip>,
}

pub fn Overlap.of(source: Comb, target: Comb) -> Overlap {
  start = max(source.start, target.start)
  end = min(source.end, target.end)
  period = source.joint_period(target)
    else return Overlap.listing(strips_between(source, target, start, end))

  cycles = (end - start) / period
  if cycles < 2 {
    return Overlap.listing(strips_between(source, target, start, end))
  }

  cycle = strips_between(source, target, start, start + period)
  if cycle.is_empty() { return Overlap.listing([]) }

  rest = strips_between(source, target, start + cycles * period, end)
  source_shift = period / source.period * source.width
  target_shift = period / target.period * target.width

  // A cycle of one run is itself a strip, which is much faster to copy.
  if cycle is [run] and run.count == 1 {
    strip = Strip {
      length: run.length,
      count: cycles,
      source: Track { start: run.source.start, step: source_shift },
      target: Track { start: run.target.start, step: target_shift },
    }

    return Overlap.listing([strip] + rest)
  }

  size = size_of(cycle) * cycles + size_of(rest)
  Overlap { size, cycle, cycles, source_shift, target_shift, rest }
}

fn Overlap.listing(take strips: List<Strip>) -> Overlap {
  Overlap { size: size_of(strips), rest: strips }
}

fn size_of(strips: [Strip]) -> Int { strips.sum(strip => strip.length * strip.count) }

// Visits the strips in the order of their positions.
pub inline fn Overlap.each_strip<E>(self, visit: fn(Strip) fails E) fails E {
  for turn in 0..@cycles {
    for strip in @cycle {
      visit(strip.shifted(turn * @source_shift, turn * @target_shift))
    }
  }

  for strip in @rest { visit(strip) }
}

// Visits each shared position in order, with its index in the source and in the target.
pub inline fn Overlap.each<E>(self, visit: fn(Int, Int) fails E) fails E {
  @each_strip(strip => {
    for run in 0..strip.count {
      source = strip.source.run_start(run)
      target = strip.target.run_start(run)
      for i in 0..strip.length { visit(source + i, target + i) }
    }
  })
}

pub fn Track.run_start(self, run: Int) -> Int { @start + run * @step }

fn Strip.shifted(self, source_by: Int, target_by: Int) -> Strip {
  Strip {
    ..self,
    source: Track { start: @source.start + source_by, step: @source.step },
    target: Track { start: @target.start + target_by, step: @target.step },
  }
}

// The shared positions from `start` up to `end`.
fn strips_between(source: Comb, target: Comb, start: Int, end: Int) -> List<Strip> {
  if source.period >= target.period { return strips_by_tooth(source, target, start, end) }
  strips_by_tooth(target, source, start, end)
    .map(strip => Strip { ..strip, source: strip.target, target: strip.source })
}

// The same, with the coarse comb as the source. Each of its teeth may hold the end of one fine
// tooth, then any number of whole ones, and then the beginning of another.
fn strips_by_tooth(coarse: Comb, fine: Comb, start: Int, end: Int) -> List<Strip> {
  var strips = List<Strip>(), tooth = coarse.first_from(start)
  while tooth < end {
    stop = min(coarse.tooth_end(tooth), end)
    var at = fine.first_from(tooth)
    while at < stop {
      length = min(fine.tooth_end(at), stop) - at
      count = if length == fine.width { (stop - at - length) / fine.period + 1 } else { 1 }
      strips.push(Strip {
        length,
        count,
        source: Track { start: coarse.index_of(at), step: fine.period },
        target: Track { start: fine.index_of(at), step: fine.width },
      })

      at = fine.first_from(at + (count - 1) * fine.period + length)
    }

    tooth = coarse.next_meeting(fine, coarse.first_from(stop), end) else break
  }

  strips
}
