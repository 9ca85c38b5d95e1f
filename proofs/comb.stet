// Why a comb's jumps pass over nothing.

part of comb

pub proof fn plus_multiple(n: Int, times: Int, divisor: Int) {
  require n >= 0, times >= 0, divisor > 0
  claim (n + times * divisor) % divisor == n % divisor
  claim (n + times * divisor) / divisor == n / divisor + times

  division_is_unique(n + times * divisor, divisor, n / divisor + times, n % divisor)
}

pub proof fn common_multiple(a: Int, b: Int, factor: Int) {
  require a > 0, b > 0, factor > 0, a % factor == 0, b % factor == 0
  claim a / factor * b % a == 0 and a / factor * b % b == 0

  prove a / factor * b == b / factor * a

  plus_multiple(0, a / factor, b)
  plus_multiple(0, b / factor, a)
}

// A comb looks the same a whole number of periods later.
pub proof fn teeth_later(comb: Comb, position: Int, teeth: Int) {
  require position >= comb.start, teeth >= 0
  claim comb.phase(position + teeth * comb.period) == comb.phase(position)
  claim comb.index(position + teeth * comb.period) == comb.index(position) + teeth * comb.width

  plus_multiple(position - comb.start, teeth, comb.period)
}

// Within a period, the phase and the index both go up with the position.
pub proof fn same_period(comb: Comb, position: Int, other: Int) {
  require position >= comb.start, 0 <= comb.phase(position) + other - position < comb.period
  claim other >= comb.start and comb.phase(other) == comb.phase(position) + other - position
  claim comb.index(other) == comb.index(position) + other - position

  division_is_unique(
    other - comb.start,
    comb.period,
    (position - comb.start) / comb.period,
    comb.phase(position) + other - position,
  )
}

pub proof fn tooth_from(comb: Comb, position: Int) {
  require position >= comb.start

  spec first = position - comb.phase(position)
  claim first >= comb.start and comb.phase(first) == 0
  claim every other in first..first + comb.period { comb.phase(other) == other - first } by {
    same_period(comb, position, other)
  }

  same_period(comb, position, first)
}

pub proof fn index_rises(comb: Comb, position: Int, later: Int) {
  require comb.is_on_tooth(position), position < later
  claim 0 <= comb.index(position) < comb.index(later)

  teeth = (position - comb.start) / comb.period
  more = (later - comb.start) / comb.period
  prove teeth <= more
  if teeth < more { mul_monotonic(teeth + 1, more, comb.width) }
}

// If two combs share a position, the number of teeth up to it is one that `next_meeting` looks for.
proof fn meeting_is_landing(comb: Comb, other: Comb, tooth: Int, position: Int) {
  spec reach = comb.width + other.width - 1
  spec offset = other.phase(tooth + comb.width - 1)
  spec low = other.period - offset
  spec teeth = (position - tooth) / comb.period

  require comb.start <= tooth <= position, other.start <= tooth, comb.phase(tooth) == 0
  require offset >= reach, comb.is_on_tooth(position), other.is_on_tooth(position)

  claim 0 <= teeth <= position - tooth
  claim lands(teeth, comb.period % other.period, other.period, low, low + reach - 1)

  first = tooth + teeth * comb.period
  teeth_later(comb, tooth, teeth)
  same_period(comb, first, position)
  last = first + comb.width - 1
  same_period(other, position, last)
  prove other.phase(last) < reach
  moved = teeth * (comb.period % other.period) % other.period
  product_remainder(teeth, comb.period, other.period)
  sum_remainder(tooth + comb.width - 1 - other.start, teeth * comb.period, other.period)
  prove other.phase(last) == offset + moved or other.phase(last) == offset + moved - other.period
}

// From a gap, the steps that end on a tooth are those that `steps_to_tooth` looks for.
proof fn tooth_is_landing(comb: Comb, position: Int, stride: Int, steps: Int) {
  spec low = comb.period - comb.phase(position)

  require position >= comb.start, comb.phase(position) >= comb.width, stride > 0, steps >= 0

  claim comb.is_on_tooth(position + steps * stride)
    == lands(steps, stride % comb.period, comb.period, low, low + comb.width - 1)

  mul_nonnegative(steps, stride)
  product_remainder(steps, stride, comb.period)
  sum_remainder(position - comb.start, steps * stride, comb.period)
}

proof fn product_remainder(a: Int, b: Int, divisor: Int) {
  require a >= 0, b >= 0, divisor > 0
  claim a * (b % divisor) % divisor == a * b % divisor

  prove a * b == a * (b % divisor) + a * (b / divisor) * divisor

  plus_multiple(a * (b % divisor), a * (b / divisor), divisor)
}

proof fn sum_remainder(a: Int, b: Int, divisor: Int) {
  spec sum = a % divisor + b % divisor

  require a >= 0, b >= 0, divisor > 0

  claim (a + b) % divisor == if sum < divisor { sum } else { sum - divisor }

  if sum < divisor {
    division_is_unique(a + b, divisor, a / divisor + b / divisor, sum)
  } else {
    division_is_unique(a + b, divisor, a / divisor + b / divisor + 1, sum - divisor)
  }
}

// No multiple of the step is in `low..=high`.
spec fn is_between_multiples(step: Int, low: Int, high: Int) -> Bool {
  step > 0 and 0 < low <= high and low % step > 0 and high % step - low % step == high - low
}

proof fn between_multiples(step: Int, low: Int, high: Int, next: Int) {
  require step > 0, 0 < low <= high, (next - 1) * step < low, high < next * step
  claim is_between_multiples(step, low, high)

  division_is_unique(low, step, next - 1, low - (next - 1) * step)
  division_is_unique(high, step, next - 1, high - (next - 1) * step)
}

// A walk that lands in the range has made a number of laps that solves the smaller problem.
proof fn landing_gives_laps(steps: Int, step: Int, ring: Int, low: Int, high: Int) {
  spec laps = steps * step / ring

  require steps >= 0, step < ring, is_between_multiples(step, low, high)
  require lands(steps, step, ring, low, high)

  claim 0 <= laps <= steps and lands(laps, ring % step, step, step - high % step, step - low % step)

  place = steps * step % ring
  mul_monotonic(step, ring, steps)
  quotient_bound(steps * step, ring, steps + 1)
  division_is_unique(place, step, low / step, low % step + place - low)
  product_remainder(laps, ring, step)
  sum_remainder(laps * ring, place, step)
  plus_multiple(0, steps, step)
  prove laps * ring + place == steps * step
}

proof fn fewer_laps_fewer_steps(laps: Int, steps: Int, step: Int, ring: Int, low: Int) {
  require steps >= 0, step > 0, ring > 0, low > 0
  require 0 <= laps <= steps * step / ring, low <= steps * step % ring
  claim (laps * ring + low + step - 1) / step <= steps

  mul_monotonic(laps, steps * step / ring, ring)
  quotient_bound(laps * ring + low + step - 1, step, steps + 1)
}

// And a solution of the smaller problem gives a walk that lands in the range.
proof fn laps_give_landing(laps: Int, step: Int, ring: Int, low: Int, high: Int) {
  spec steps = (laps * ring + low + step - 1) / step

  require 0 <= laps < step, high < ring, is_between_multiples(step, low, high)
  require lands(laps, ring % step, step, step - high % step, step - low % step)

  claim 0 <= steps < ring and lands(steps, step, ring, low, high)

  product_remainder(laps, ring, step)
  place = low - low % step + step - laps * ring % step
  prove low <= place <= high
  whole = laps * ring / step + low / step + 1
  prove whole * step == laps * ring + place
  division_is_unique(laps * ring + low + step - 1, step, whole, low + step - 1 - place)
  division_is_unique(steps * step, ring, laps, place)
  mul_monotonic(laps + 1, step, ring)
  prove steps * step < ring * step
}

proof fn remainder_is_shorter(ring: Int, step: Int) {
  require 0 < step < ring
  claim bit_count(ring % step) < bit_count(ring)

  prove ring % step <= ring / 2

  bit_count_grows(ring % step, ring / 2)
}

proof fn bit_count_grows(n: Int, larger: Int) {
  require n <= larger
  claim bit_count(n) <= bit_count(larger)

  if n > 0 { bit_count_grows(n / 2, larger / 2) }
}
