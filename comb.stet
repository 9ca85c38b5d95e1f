// Every set of positions that this package works with is a comb: teeth of equal width at equal
// distances. An owner's block is a comb of one tooth, its share of a rotation has a tooth for each
// round, and a strided slice has teeth that are one position wide.

import ./axis { Count }

// The period of a comb that has no gaps. It's as long as any axis, so there is only one tooth.
const endless = 1 << 56

// The first tooth begins at `start`, and `end` may cut the last one short.
pub data Comb { start: Size, end: Size, width: Count, period: Count } where width <= period

pub fn Comb.solid(start: Size, end: Size) -> Comb {
  Comb { start, end, width: endless, period: endless }
}

// How far a position is from the start of the last tooth that begins at or before it.
pub fn Comb.offset(self, position: Int) -> Int {
  require position >= @start

  (position - @start) % @period
}

// The index of one of the comb's positions among all of them.
pub fn Comb.index_of(self, position: Int) -> Int {
  (position - @start) / @period * @width + @offset(position)
}

// The first position of a tooth that is at or after this one. It may be past the comb's end.
pub fn Comb.first_from(self, position: Int) -> Int {
  offset = @offset(position)
  if offset < @width { position } else { position + @period - offset }
}

// Where the tooth that has this position ends.
pub fn Comb.tooth_end(self, position: Int) -> Int {
  min(position - @offset(position) + @width, @end)
}

// The distance after which two combs line up in the same way again, if any axis is that long.
pub fn Comb.joint_period(self, other: Comb) -> Count? {
  Count.of(try (@period / @period.gcd(other.period)).checked_mul(other.period))
}

// The start of the first tooth, from the one that starts at `tooth`, that meets a tooth of the
// other comb. It's none if no such tooth starts before `end`. Two sparse combs seldom meet, so this
// jumps there and doesn't try each tooth.
pub fn Comb.next_meeting(self, other: Comb, tooth: Int, end: Int) -> Int? {
  if tooth >= end { return none }

  // A tooth meets one of the other comb's if its last position is less than this far from the start
  // of that one.
  reach = @width + other.width - 1
  offset = other.offset(tooth + @width - 1)
  if offset < reach { return tooth }

  low = other.period - offset
  skipped = try steps_to_land(@period % other.period, other.period, low, low + reach - 1)
  if skipped > (end - 1 - tooth) / @period { none } else { tooth + skipped * @period }
}

// The fewest steps from 0 around a ring of this size that land in `low..=high`, if any number does.
fn steps_to_land(step: Int, ring: Int, low: Int, high: Int) -> Int? {
  require 0 <= step < ring, 0 < low <= high < ring
  decreases step

  if step == 0 { return none }
  on_first_lap = low.ceil_div(step)
  if on_first_lap * step <= high { return on_first_lap }

  // The range lies between two multiples of the step. Each lap moves the landing places back by
  // `ring % step`, so counting the laps is the same problem on a ring that's one step around.
  // allow(deep-input): As in Euclid's algorithm, numbers up to 2^56 recurse at most about 80 deep.
  laps = try steps_to_land(ring % step, step, step - high % step, step - low % step)
  Int((i128(laps) * ring + low + step - 1) / step)
}
