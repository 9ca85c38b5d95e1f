// A comb is a set of positions with teeth of equal width at equal distances. An owner's block is a
// comb of one tooth, and its share of a rotation has a tooth for each round. A slice by itself is a
// comb too, but a share as a slice steps over it needn't be one, and is a lane (lane.stet).

part proofs/comb

import ./axis { Count, product }

// The period of a comb that has no gaps. It's as long as any axis, so there is only one tooth.
const endless = 1 << 56

// How far one position or index is past another. It's negative if it's before the other.
pub type Distance = Int where -(1 << 56) <= it <= 1 << 56

// The first tooth begins at `start`, and `end` may cut the last one short. A comb may start before
// position 0, and then its first indexes are taken by positions that it doesn't have.
pub data Comb { start: Distance, end: Size, width: Count, period: Count }
  where width <= period and end - start <= 1 << 56

pub fn Comb.solid(start: Size, end: Size) -> Comb {
  Comb { start, end, width: endless, period: endless }
}

// How far a position is from the start of the last tooth that begins at or before it.
pub fn Comb.offset(self, position: Int) -> Int {
  require @start <= position <= 1 << 57
  claim result == @phase(position)

  (position - @start) % @period
}

// The index of one of the comb's positions among all of them.
pub fn Comb.index_of(self, position: Size) -> Int {
  require position >= @start
  claim result == @index(position)

  (position - @start) / @period * @width + @offset(position)
}

// The first position of a tooth that is at or after this one. It may be past the comb's end.
pub fn Comb.first_from(self, position: Size) -> Int {
  require position >= @start
  claim position <= result < position + @period
  claim @is_on_tooth(result) and (result == position or @phase(result) == 0)
  claim every skipped in position..result { not @is_on_tooth(skipped) }

  offset = @offset(position)
  proof {
    tooth_from(self, position)
    teeth_later(self, position - offset, 1)
  }

  if offset < @width { position } else { position + @period - offset }
}

// Where the tooth that has this position ends.
pub fn Comb.tooth_end(self, position: Size) -> Int {
  require position >= @start
  claim result == min(position - @phase(position) + @width, @end)

  min(position - @offset(position) + @width, @end)
}

// The shortest time in which two periods both come around, if that's a Count.
pub fn common_period(first: Count, second: Count) -> Count? {
  claim if result is some(period) { period % first == 0 and period % second == 0 }

  proof common_multiple(first, second, first.gcd(second))
  Count.of(try product(first / first.gcd(second), second))
}

// The fewest steps of this length from a position that end on a tooth, if any number does.
pub fn Comb.steps_to_tooth(self, position: Size, stride: Count) -> Size? {
  require position >= @start
  claim if result is some(fewest) { @is_on_tooth(position + fewest * stride) }
  claim every steps: Size {
    if @is_on_tooth(position + steps * stride) { result is some(fewest) and fewest <= steps }
  }

  offset = @offset(position)
  if offset < @width { return 0 }

  low = @period - offset
  landing = steps_to_land(stride % @period, @period, low, low + @width - 1)
  prove every steps: Size {
    if @is_on_tooth(position + steps * stride) { landing is some(fewest) and fewest <= steps }
  } by {
    tooth_is_landing(self, position, stride, steps)
  }

  proof if landing is some(fewest) { tooth_is_landing(self, position, stride, fewest) }
  landing
}

// The start of the first tooth, from the one that starts at `tooth`, that meets a tooth of the
// other comb. It's none if no such tooth starts before `end`. Two sparse combs seldom meet, so this
// jumps there and doesn't try each tooth.
pub fn Comb.next_meeting(self, other: Comb, tooth: Int, end: Size) -> Size? {
  require tooth >= 0, tooth >= @start, tooth >= other.start
  claim if result is some(next) { tooth <= next < end }
  claim if @phase(tooth) == 0 {
    (result is not some(next) or @phase(next) == 0) and every skipped in tooth..(result else end) {
      not (@is_on_tooth(skipped) and other.is_on_tooth(skipped))
    }
  }

  if tooth >= end { return none }

  // A tooth meets one of the other comb's if its last position is less than this far from the start
  // of that one.
  reach = @width + other.width - 1
  offset = other.offset(tooth + @width - 1)
  if offset < reach { return tooth }

  low = other.period - offset
  landing = steps_to_land(@period % other.period, other.period, low, low + reach - 1)
  prove every position in tooth..end {
    if @phase(tooth) == 0 and @is_on_tooth(position) and other.is_on_tooth(position) {
      landing is some(steps) and tooth + steps * @period <= position
    }
  } by {
    meeting_is_landing(self, other, tooth, position)
    if landing is some(steps) { quotient_bound(position - tooth, @period, steps) }
  }

  skipped = try landing
  proof {
    quotient_bound(end - 1 - tooth, @period, skipped)
    teeth_later(self, tooth, skipped)
  }

  if skipped > (end - 1 - tooth) / @period { none } else { tooth + skipped * @period }
}

// The fewest steps from 0 around a ring of this size that land in `low..=high`, if any number does.
// As in Euclid's algorithm, each round takes a bit off the numbers, so the recursion is shallow.
fn steps_to_land(step: Size, ring: Size, low: Int, high: Int, bits: u8 = 2 * 57) -> Size? {
  require step < ring, 0 < low <= high < ring
  proved require bit_count(step) + bit_count(ring) <= bits
  decreases bits
  claim if result is some(fewest) { fewest < ring and lands(fewest, step, ring, low, high) }
  claim every steps: Size {
    if lands(steps, step, ring, low, high) { result is some(fewest) and fewest <= steps }
  }

  if step == 0 { return none }
  on_first_lap = low.ceil_div(step)
  if on_first_lap * step <= high {
    prove every steps: Size {
      if lands(steps, step, ring, low, high) { on_first_lap <= steps }
    }

    proof division_is_unique(on_first_lap * step, ring, 0, on_first_lap * step)
    return on_first_lap
  }

  // The range lies between two multiples of the step. Each lap moves the landing places back by
  // `ring % step`, so counting the laps is the same problem on a ring that's one step around.
  proof {
    between_multiples(step, low, high, on_first_lap)
    remainder_is_shorter(ring, step)
  }

  fewest_laps = steps_to_land(ring % step, step, step - high % step, step - low % step, bits - 1)
  prove every steps: Size {
    if lands(steps, step, ring, low, high) {
      fewest_laps is some(laps) and (laps * ring + low + step - 1) / step <= steps
    }
  } by {
    landing_gives_laps(steps, step, ring, low, high)
    if fewest_laps is some(laps) { fewer_laps_fewer_steps(laps, steps, step, ring, low) }
  }

  laps = try fewest_laps
  proof laps_give_landing(laps, step, ring, low, high)
  Int((i128(laps) * ring + low + step - 1) / step)
}

// The claims about combs are written in these terms.

// How far a position is into its period.
pub spec fn Comb.phase(self, position: Int) -> Int { (position - @start) % @period }

// Whether a position would be in the comb if that had no end.
pub spec fn Comb.is_on_tooth(self, position: Int) -> Bool {
  position >= @start and @phase(position) < @width
}

pub spec fn Comb.has(self, position: Int) -> Bool {
  @is_on_tooth(position) and 0 <= position < @end
}

pub spec fn Comb.index(self, position: Int) -> Int {
  (position - @start) / @period * @width + @phase(position)
}

spec fn lands(steps: Int, step: Int, ring: Int, low: Int, high: Int) -> Bool {
  ring > 0 and low <= steps * step % ring <= high
}

spec fn bit_count(n: Int) -> Int {
  claim result >= 0 and (result == 0 or 1 << (result - 1) <= n)
  claim if n <= 1 << 56 { result <= 57 }

  if n <= 0 { 0 } else { bit_count(n / 2) + 1 }
}
