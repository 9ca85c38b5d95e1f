// Every set of positions that this package works with is a comb: teeth of equal width at equal
// distances. An owner's block is a comb of one tooth, its share of a rotation has a tooth for each
// round, and a strided slice has teeth that are one position wide.

import ./axis { Count }

// The period of a comb that has no gaps. It's as long as any axis, so there is only one tooth.
const endless = 1 << 56

// The first tooth begins at `start`, and `end` may cut the last one short.
pub data Comb { start: Size, end: Size, width: Count, period: Count } where width <= period

pub fn Comb.solid(start: Size, end: Size) -> Comb {
  Comb { start, end, width: endless, period: endless }
}

// How far a position is from the start of the last tooth that begins at or before it.
pub fn Comb.offset(self, position: Int) -> Int {
  require position >= @start

  (position - @start) % @period
}

// The index of one of the comb's positions among all of them.
pub fn Comb.index_of(self, position: Int) -> Int {
  (position - @start) / @period * @width + @offset(position)
}

// The first position of a tooth that is at or after this one. It may be past the comb's end.
pub fn Comb.first_from(self, position: Int) -> Int {
  offset = @offset(position)
  if offset < @width { position } else { position + @period - offset }
}

// Where the tooth that has this position ends.
pub fn Comb.tooth_end(self, position: Int) -> Int {
  min(position - @offset(position) + @width, @end)
}

// The distance after which two combs line up in the same way again, if any axis is that long.
pub fn Comb.joint_period(self, other: Comb) -> Count? {
  Count.of(try (@period / @period.gcd(other.period)).checked_mul(other.period))
}
