// The overlap of two lanes, whose slices may have any steps. Each run of ranks that's on one tooth
// of each lane is a strip of single items. Where the runs repeat, only their first turn is listed:
// either both lanes repeat together, or one of them repeats within each long run of the other.

part of overlap

// For `turns` periods, both lanes hold the same ranks again, with their indexes shifted.
data Repeat { period: Count, turns: Count, source_shift: Distance, target_shift: Distance }

// Every rank that the lanes share is there once, in order, and there are no others. Leads only
// shorten the search, and don't change its result.
pub fn Overlap.of_lanes(source: Lane, target: Lane, leads: Leads? = none) -> Overlap {
  proved require leads_to_all(leads, source, target)
  claim result.is_along(source, target, shared_ranks(source, target))

  start = max(source.start, target.start)
  end = min(source.end, target.end)
  var overlap = Overlap.listing([]), from = start
  if joint_repeat(source, target, start, end) is some(repeat) {
    overlap.add_repeat(source, target, leads, start, repeat)
    from = start + repeat.turns * repeat.period
  }

  while from < end {
    invariant from >= start and overlap.has_ranks(source, target, start, min(from, end))
    decreases end - from

    found = first_shared(source, target, leads, from, end)
    proof no_ranks_between(source, target, start, from, found else end)
    at = found else break
    if repeat_in_run(source, target, at, end) is some(repeat) {
      proof ranks_join(source, target, start, at, at + repeat.turns * repeat.period)
      overlap.add_repeat(source, target, leads, at, repeat)
      from = at + repeat.turns * repeat.period
    } else {
      run = run_from(source, target, at, end)
      proof ranks_join(source, target, start, at, at + run.count)
      overlap.add_strip(run)
      from = at + run.count
    }
  }

  proof ranks_are_shared(overlap, source, target)
  overlap
}

// How the lanes repeat together. It's none if one repeats more often within a run of the other,
// since it then takes fewer strips to go by those runs.
fn joint_repeat(source: Lane, target: Lane, start: Size, end: Size) -> Repeat? {
  proved require start >= max(source.start, target.start) and end <= min(source.end, target.end)
  claim if result is some(repeat) { repeat.holds(source, target, start, end) }

  period = try common_period(source.period, target.period)
  turns = (end - start) / period
  turns_in_run = max(source.run_length() / target.period, target.run_length() / source.period)
  if turns < 2 or turns < turns_in_run { return none }
  Repeat {
    period,
    turns,
    source_shift: source.shift_over(period),
    target_shift: target.shift_over(period),
  }
}

// How one lane repeats, from a rank that they share, while the other stays on its tooth.
fn repeat_in_run(source: Lane, target: Lane, at: Size, end: Size) -> Repeat? {
  proved require source.has(at) and target.has(at) and at < end <= min(source.end, target.end)
  claim if result is some(repeat) { repeat.holds(source, target, at, end) }

  (coarse, fine) = if source.period >= target.period { (source, target) } else { (target, source) }
  period = fine.period
  turns = (min(coarse.run_end(at), end) - at) / period
  if turns < 2 { return none }
  prove 2 * period <= turns * period <= min(coarse.run_end(at), end) - at
  proof {
    held_is_inside(fine, at)
    run_repeats(coarse, at, at + turns * period, period)
  }

  (in_coarse, in_fine) = (period * coarse.along.step, fine.shift_over(period))
  if source.period >= target.period {
    Repeat { period, turns, source_shift: in_coarse, target_shift: in_fine }
  } else {
    Repeat { period, turns, source_shift: in_fine, target_shift: in_coarse }
  }
}

// The first rank from `start` up to `end` that both lanes have.
fn first_shared(source: Lane, target: Lane, leads: Leads?, start: Size, end: Size) -> Size? {
  require start <= end <= min(source.end, target.end)
  proved require leads_to_all(leads, source, target)

  // A user is told that the loops may not end unless claims like this one are short, and stand
  // alone.
  claim if result is some(rank) { start <= rank < end }
  claim if result is some(rank) { source.has(rank) and target.has(rank) }
  claim every skipped in start..(result else end) {
    not (source.has(skipped) and target.has(skipped))
  }

  var at = source.first_from(leads?.first_from(start, end) else start)
  while at < end {
    invariant at == source.end or (start <= at < source.end and source.has(at))
    invariant every skipped in start..min(at, end) {
      not (source.has(skipped) and target.has(skipped))
    }

    decreases end - at

    next = target.first_from(at)
    if next == at { return at }
    if next >= end { break }
    at = source.first_from(leads?.first_from(next, end) else next_chance(source, target, next, end))
  }

  none
}

// A rank before which the lanes share none, from `start` on. Two sparse lanes seldom meet, so this
// puts their teeth on one scale, and jumps to where those next touch. It stays at `start` if that's
// on one of the source's teeth, or if the scale is too fine.
fn next_chance(source: Lane, target: Lane, start: Size, end: Size) -> Size {
  require start < end
  claim start <= result <= end
  claim every rank in start..result { not (source.has(rank) and target.has(rank)) }

  (scale, source_teeth, target_teeth) = on_one_scale(source, target, end) else return start
  limit = scale * end
  tooth = source_teeth.first_from(start * scale)
  if tooth == start * scale { return start }
  meeting = source_teeth.next_meeting(target_teeth, tooth, limit) else limit
  prove every rank in start..meeting.ceil_div(scale) { not (source.has(rank) and target.has(rank)) }

  meeting.ceil_div(scale)
}

// How far apart the ranks are on a scale that both lanes' teeth fit, and those teeth.
inline fn on_one_scale(source: Lane, target: Lane, end: Count) -> (Count, Comb, Comb)? {
  (source_stride, target_stride) = (source.along.stride(), target.along.stride())
  scale = try product(source_stride, target_stride)
  if product(scale, end) is none { return none }
  (scale, try source.scaled_teeth(target_stride), try target.scaled_teeth(source_stride))
}

// Whether a search without leads may try many teeth for each run that it finds.
pub fn is_slow_to_search(lane: Lane, other: Lane) -> Bool {
  size = Count.of(lane.along.size) else return false
  if lane.soon_meets(other) or other.soon_meets(lane) { return false }

  // If a step is longer than a tooth, `next_chance` stops at teeth that only touch between ranks.
  lane.run_length() == 0 or other.run_length() == 0 or on_one_scale(lane, other, size) is none
}

// The ranks that are on the same two teeth as one that the lanes share.
fn run_from(source: Lane, target: Lane, at: Size, end: Size) -> Strip {
  proved require source.has(at) and target.has(at) and at < end
  claim result.length == 1 and at + result.count <= end
  claim result.indexes(:source) == indexes_along(source, target, at, at + result.count)
  claim result.indexes(:target) == indexes_along(target, source, at, at + result.count)

  run = Strip {
    length: 1,
    count: min(min(source.run_end(at), target.run_end(at)), end) - at,
    source: Track { start: source.index_of(at), step: source.along.step },
    target: Track { start: target.index_of(at), step: target.along.step },
  }

  proof {
    run_is_strip(source, target, at, run, :source)
    run_is_strip(target, source, at, run, :target)
  }

  run
}

fn runs_between(source: Lane, target: Lane, leads: Leads?, start: Size, end: Size) -> List<Strip> {
  require start <= end <= min(source.end, target.end)
  proved require leads_to_all(leads, source, target)
  claim listed(result, :source) == indexes_along(source, target, start, end)
  claim listed(result, :target) == indexes_along(target, source, start, end)

  var runs = List<Strip>(), from = start
  while from < end {
    invariant start <= from <= end

    // The runs are the ranks that are shared before `from`.
    invariant listed(runs, :source) == indexes_along(source, target, start, from)
    invariant listed(runs, :target) == indexes_along(target, source, start, from)
    decreases end - from

    found = first_shared(source, target, leads, from, end)
    proof no_ranks_between(source, target, start, from, found else end)
    at = found else break
    run = run_from(source, target, at, end)
    proof ranks_join(source, target, start, at, at + run.count)
    runs.push(run)
    from = at + run.count
  }

  runs
}

// Adds the ranks that are shared in all the turns of a repeat.
fn Overlap.add_repeat(
  edit self,
  source: Lane,
  target: Lane,
  leads: Leads?,
  start: Size,
  repeat: Repeat,
) {
  spec past = start + repeat.turns * repeat.period
  proved require repeat.holds(source, target, start, min(source.end, target.end)) and @size <= start
  proved require leads_to_all(leads, source, target)
  claim @indexes(:source)
    == (old self).indexes(:source) + indexes_along(source, target, start, past)
  claim @indexes(:target)
    == (old self).indexes(:target) + indexes_along(target, source, start, past)

  Repeat { period, turns, source_shift, target_shift } = repeat
  proof {
    mul_monotonic(1, turns, period)
    turns_repeat(source, target, start, past, period, turns, source_shift, target_shift)
    turns_repeat(target, source, start, past, period, turns, target_shift, source_shift)
  }

  strips = runs_between(source, target, leads, start, start + period)
  if strips.is_empty() { return }
  cycle = Cycle { strips, turns, source_shift, target_shift }
  if cycle.as_strip() is some(strip) { @add_strip(strip) } else { @add_cycle(cycle) }
}

fn Overlap.add_strip(edit self, strip: Strip) {
  proved require @has_room_for(strip.indexes(:source), strip.indexes(:target))
  claim @indexes(:source) == (old self).indexes(:source) + strip.indexes(:source)
  claim @indexes(:target) == (old self).indexes(:target) + strip.indexes(:target)

  @size += strip.size()
  @rest.push(strip)
}

fn Overlap.add_cycle(edit self, take cycle: Cycle) {
  proved require @has_room_for(cycle.indexes(:source), cycle.indexes(:target))
  claim @indexes(:source) == (old self).indexes(:source) + cycle.indexes(:source)
  claim @indexes(:target) == (old self).indexes(:target) + cycle.indexes(:target)

  @size += cycle.size()
  if not @rest.is_empty() {
    earlier = Cycle { strips: replace(edit @rest, []), turns: 1, source_shift: 0, target_shift: 0 }
    proof {
      one_turn(earlier, :source)
      one_turn(earlier, :target)
    }

    @cycles.push(earlier)
  }

  @cycles.push(cycle)
}

// The claims about the overlaps of lanes are written in these terms.

// The ranks that are in both lanes, in order.
pub spec fn shared_ranks(source: Lane, target: Lane) -> [Int] {
  ranks_between(source, target, max(source.start, target.start), min(source.end, target.end))
}

// These are the ranks that both lanes have, in order, and the overlap has their indexes in each.
pub spec fn Overlap.is_along(self, source: Lane, target: Lane, ranks: [Int]) -> Bool {
  is_rising(ranks)
    and @size == ranks.size
    and (every n, rank in ranks {
      source.has(rank)
        and target.has(rank)
        and @indexes(:source)[n] == source.index(rank)
        and @indexes(:target)[n] == target.index(rank)
    })
    and every rank: Size {
      if source.has(rank) and target.has(rank) { ranks.has(rank) }
    }
}

// Any leads that there are have every rank that the lanes share.
pub spec fn leads_to_all(leads: Leads?, source: Lane, target: Lane) -> Bool {
  leads is not some(known) or every rank: Size {
    if source.has(rank) and target.has(rank) { known.has(rank) }
  }
}

spec fn ranks_between(lane: Lane, other: Lane, start: Int, end: Int) -> [Int] {
  decreases end - start
  claim is_rising(result)
  claim every rank in result { start <= rank < end and lane.has(rank) and other.has(rank) }
  claim every rank in start..end {
    if lane.has(rank) and other.has(rank) { result.has(rank) }
  }

  if end <= start { return [] }
  earlier = ranks_between(lane, other, start, end - 1)
  if lane.has(end - 1) and other.has(end - 1) { earlier + [end - 1] } else { earlier }
}

// The indexes that those ranks have in the first lane.
spec fn indexes_along(lane: Lane, other: Lane, start: Int, end: Int) -> [Int] {
  decreases end - start
  claim result.size <= max(end - start, 0) and all_below(result, 1 << 56)

  if end <= start { return [] }
  earlier = indexes_along(lane, other, start, end - 1)
  if not (lane.has(end - 1) and other.has(end - 1)) { return earlier }
  held_is_inside(lane, end - 1)
  earlier + [lane.index(end - 1)]
}

// The overlap has just the ranks that the lanes share from `start` up to `end`.
spec fn Overlap.has_ranks(self, source: Lane, target: Lane, start: Int, end: Int) -> Bool {
  @indexes(:source) == indexes_along(source, target, start, end)
    and @indexes(:target) == indexes_along(target, source, start, end)
}

spec fn Overlap.has_room_for(self, sources: [Int], targets: [Int]) -> Bool {
  @size + sources.size <= 1 << 56 and all_below(sources, 1 << 56) and all_below(targets, 1 << 56)
}

// Both lanes do repeat in this way from `start`, and the last turn is over by `end`.
spec fn Repeat.holds(self, source: Lane, target: Lane, start: Int, end: Int) -> Bool {
  past = start + @turns * @period
  past <= end
    and source.repeats(start, past, @period, @source_shift)
    and target.repeats(start, past, @period, @target_shift)
}
