// Where one owner's items of a slice meet each of its partners on the other axis. To search for
// each partner in turn can take a pass over those items for every one. A survey takes one pass for
// all.

import ./axis { Axis, Count, same_owner_each_round }
import ./comb { common_period }
import ./lane { Lane, Progression, ends_bound, held_is_inside, phase_seen_earlier }
import ./overlap { is_slow_to_search }

// A run is some of the owner's ranks, in a row, that are in one block of one partner. The runs
// repeat every `period` ranks from `first`, so only the first period's are listed.
pub type Survey {
  first: Size,
  period: Count,
  longest: Count,
  runs: Size,
  starts: Map<Size, List<Size>>,  // For each partner, how far past `first` its runs start.
}
  claim every _, starts in @starts { are_phases(starts, @period) }

// What a survey found of one partner: the only ranks that are worth searching.
pub type Leads { first: Size, period: Count, longest: Count, starts: [Size] }
  claim are_phases(@starts, @period)

// How large a survey may grow before it's given up.
pub data Limits { partners: Int = Int.max_value(), bytes: Int = Int.max_value() }

// Surveys the ranks that a lane holds, which have these positions on the partners' axis. It's none
// if searching for each partner is quick anyway, or as soon as it's over either of these limits.
pub fn Survey.if_needed(held: Lane, partners: Axis, along: Progression, limits: Limits) -> Survey? {
  proved require along.fits(partners.size) and along.size == held.along.size
  claim if result is some(found) {
    every rank: Size {
      if held.has(rank) { found.has(partners.owner_of(along.at(rank)), rank) }
    }
  }

  if not is_slow_to_search(held, Lane(along, partners.share(0))) { return none }

  round = along.period_in(partners.share(0))
  period = common_period(held.period, round) else (1 << 56)
  (first, end) = (held.start, min(held.start + period, held.end))
  var starts = Map<Size, List<Size>>(), longest: Count = 1, runs: Size = 0
  var at = held.first_from(first)
  while at < end {
    invariant at == held.end or held.has(at)
    invariant at >= min(first, held.end) and runs <= at
    invariant every _, earlier in starts { are_phases(earlier, min(at - first, period)) }
    invariant every rank in first..at {
      if held.has(rank) {
        is_listed(starts, partners.owner_of(along.at(rank)), rank - first, longest)
      }
    }

    decreases end - at

    (partner, length) = partners.run_at(along, at)
    past = min(at + length, held.run_end(at))
    starts.get_or_insert(partner, []).push(at - first)
    longest = max(longest, past - at)
    runs += 1
    if starts.size > limits.partners or bytes_for(starts.size, runs) > limits.bytes { return none }
    at = held.first_from(past)
  }

  found = Survey { first, period, longest, runs, starts }
  prove every rank: Size {
    if held.has(rank) { found.has(partners.owner_of(along.at(rank)), rank) }
  } by {
    held_is_inside(held, rank)
    if rank >= first + period {
      phase_seen_earlier(held, first, period, round, rank)
      same_owner_each_round(partners, along, first + (rank - first) % period, rank)
    }
  }

  found
}

// Roughly how many bytes it takes to keep the survey.
pub fn Survey.footprint(self) -> Int { bytes_for(@starts.size, @runs) }

// A run is kept as its 8-byte start. The figure for a partner is a rough allowance for its entry in
// the map, and for its list apart from the starts.
const bytes_per_run = 8
const bytes_per_partner = 80

fn bytes_for(partners: Size, runs: Size) -> Int {
  bytes_per_partner * partners + bytes_per_run * runs
}

pub fn Survey.leads(self, partner: Size) -> Leads {
  claim every rank: Size { result.has(rank) == @has(partner, rank) }

  Leads { first: @first, period: @period, longest: @longest, starts: @starts.get(partner) else [] }
}

// The first rank from `start` that's worth searching, or `end` if there's none before that.
pub fn Leads.first_from(self, start: Size, end: Size) -> Size {
  require start <= end
  claim start <= result <= end
  claim every skipped in start..result { not @has(skipped) }

  if @starts.is_empty() { return end }
  if start < @first { return start }
  phase = (start - @first) % @period
  passed = @starts.partition_point(run => run + @longest <= phase)
  next = if passed < @starts.size { max(@starts[passed], phase) } else { @period + @starts[0] }
  min(start + next - phase, end)
}

// The claims about surveys are written in these terms.

pub spec fn Survey.has(self, partner: Int, rank: Int) -> Bool {
  rank >= @first and is_listed(@starts, partner, (rank - @first) % @period, @longest)
}

pub spec fn Leads.has(self, rank: Int) -> Bool {
  opaque
  rank >= @first and is_in_run((rank - @first) % @period, @starts, @longest)
}

spec fn is_in_run(phase: Int, starts: [Size], length: Int) -> Bool {
  any start in starts { start <= phase < start + length }
}

spec fn is_listed(starts: Map<Size, List<Size>>, partner: Int, phase: Int, length: Int) -> Bool {
  starts.get(partner) is some(own) and is_in_run(phase, own, length)
}

// They're in order, and within the first period.
spec fn are_phases(starts: [Size], period: Int) -> Bool {
  starts.is_sorted() and every start in starts { start < period }
}
