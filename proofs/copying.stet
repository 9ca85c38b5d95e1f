// Why copying a run at once is the same as copying its items one at a time.

part of copying

// Runs with no space between them are one long run.
pub proof fn runs_touch(strip: Strip, side: Side) {
  spec (track, size) = (strip.track(side), strip.count * strip.length)

  require track.step == strip.length

  claim every n in 0..size { strip.indexes(side)[n] == track.start + n } by {
    quotient_bound(n, strip.length, strip.count)
    run_at(strip, n / strip.length, side)
  }

  claim size > 0 and strip.indexes(side)[size - 1] == track.start + size - 1
}

proof fn run_gathered<T: Exact>(source: [T], indexes: [Int], done: Int, length: Int, from: Int) {
  require 0 <= done, 0 <= length, done + length <= indexes.size, all_below(indexes, source.size)
  require 0 <= from, from + length <= source.size
  require every n in done..done + length { indexes[n] == from + n - done }
  claim identical(
    gathered(source, indexes, done + length),
    gathered(source, indexes, done) + source[from..from + length],
  )
}

proof fn run_copied<T: Exact>(
  target: [T],
  source: [T],
  moves: Moves,
  done: Int,
  length: Int,
  from: Int,
  to: Int,
) {
  spec before = copied(target, source, moves, done)

  require 0 <= done, 0 <= length, done + length <= moves.targets.size
  require moves.fit(source.size, target.size)
  require 0 <= from, from + length <= source.size, 0 <= to, to + length <= target.size
  require every n in done..done + length { moves.sources[n] == from + n - done }
  require every n in done..done + length { moves.targets[n] == to + n - done }
  decreases length

  claim identical(
    copied(target, source, moves, done + length),
    before[..to] + source[from..from + length] + before[to + length..],
  )

  if length > 0 {
    run_copied(target, source, moves, done, length - 1, from, to)
  }
}

// Copying a list a stretch at a time is the same as copying all of it.
pub proof fn stretch_gathered<T: Exact>(source: [T], indexes: [Int], strip: Strip, done: Int) {
  spec stretch = strip.indexes(:source)

  require is_stretch(stretch, indexes, done), all_below(indexes, source.size)

  claim all_below(stretch, source.size)

  claim identical(
    gathered(source, indexes, done + stretch.size),
    gathered(source, indexes, done) + gathered(source, stretch, stretch.size),
  )
}

pub proof fn stretch_copied<T: Exact>(
  target: [T],
  source: [T],
  moves: Moves,
  strip: Strip,
  done: Int,
) {
  spec stretch = Moves { sources: strip.indexes(:source), targets: strip.indexes(:target) }
  spec before = copied(target, source, moves, done)

  require moves.fit(source.size, target.size)
  require is_stretch(stretch.sources, moves.sources, done),
    is_stretch(stretch.targets, moves.targets, done)

  claim stretch.fit(source.size, target.size)

  claim every n in 0..stretch.targets.size + 1 {
    identical(copied(target, source, moves, done + n), copied(before, source, stretch, n))
  }
}

// If no two items have the same target, each ends up at its own, and nothing else changes.
pub proof fn copied_places<T: Exact>(target: [T], source: [T], moves: Moves, count: Int) {
  spec after = copied(target, source, moves, count)

  require 0 <= count <= moves.targets.size, moves.fit(source.size, target.size)
  require are_distinct(moves.targets)

  claim every n in 0..count { identical(after[moves.targets[n]], source[moves.sources[n]]) }
  claim every index, item in target { moves.targets.has(index) or identical(after[index], item) }

  if count > 0 { copied_places(target, source, moves, count - 1) }
}
