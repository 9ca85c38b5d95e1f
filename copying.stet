// The inner loops, which copy the items of one strip. Each has a loop of its own for runs of one
// item, as in a plain rotation, and copies runs that touch as a single run.

part proofs/copying

import ./indexes { all_below, are_distinct, is_stretch }
import ./overlap { Side, Strip, run_at }

// Adds the items on the strip's source track to the end of `out`.
internal inline fn append<T: Copy + Owned>(strip: Strip, source: [T], edit out: List<T>) {
  spec sources = strip.indexes(:source)
  proved require all_below(sources, source.size)
  claim identical(out, old out + gathered(source, sources, sources.size))

  Strip { length, count, source: from, .. } = strip
  if from.step == length {
    proof {
      runs_touch(strip, :source)
      run_gathered(source, sources, 0, count * length, from.start)
    }

    out.extend(source[from.start..from.start + count * length])
  } else if length == 1 {
    for run in 0..count {
      invariant identical(out, old out + gathered(source, sources, run))

      proof run_at(strip, run, :source)
      out.push(source[from.run_start(run)])
    }
  } else {
    for run in 0..count {
      invariant identical(out, old out + gathered(source, sources, run * length))

      proof {
        run_at(strip, run, :source)
        run_gathered(source, sources, run * length, length, from.start + run * from.step)
      }

      out.extend(source[from.run_start(run)..from.run_start(run) + length])
    }
  }
}

// Copies the items on the strip's source track to its target track.
internal inline fn transfer<T: Copy + Owned>(strip: Strip, source: [T], edit target: [T]) {
  spec moves = Moves { sources: strip.indexes(:source), targets: strip.indexes(:target) }
  proved require moves.fit(source.size, target.size)
  claim identical(target, copied(old target, source, moves, moves.targets.size))

  Strip { length, count, source: from, target: to } = strip
  if from.step == length and to.step == length {
    proof {
      runs_touch(strip, :source)
      runs_touch(strip, :target)
      run_copied(target, source, moves, 0, count * length, from.start, to.start)
    }

    copy_run(source[from.start..], edit target[to.start..], count * length)
  } else if length == 1 {
    for run in 0..count {
      invariant identical(target, copied(old target, source, moves, run))

      proof {
        run_at(strip, run, :source)
        run_at(strip, run, :target)
      }

      target[to.run_start(run)] = source[from.run_start(run)]
    }
  } else {
    for run in 0..count {
      invariant identical(target, copied(old target, source, moves, run * length))

      proof {
        run_at(strip, run, :source)
        run_at(strip, run, :target)
        (first, place) = (from.start + run * from.step, to.start + run * to.step)
        run_copied(old target, source, moves, run * length, length, first, place)
      }

      copy_run(source[from.run_start(run)..], edit target[to.run_start(run)..], length)
    }
  }
}

inline fn copy_run<T: Copy + Owned>(source: [T], edit target: [T], length: Int) {
  proved require 0 <= length <= min(source.size, target.size)
  claim identical(target, source[..length] + (old target)[length..])

  from = source[..length]
  for i, edit item in target[..length] { item = from[i] }
}

// The claims about copying are written in these terms, which take one item at a time.

// Items to copy, by their indexes in the list that they come from and in the one that they go to.
pub spec data Moves { sources: List<Int>, targets: List<Int> }

pub spec fn Moves.fit(self, source_size: Int, target_size: Int) -> Bool {
  @sources.size == @targets.size
    and all_below(@sources, source_size)
    and all_below(@targets, target_size)
}

// The items at the first `count` of these indexes.
pub spec fn gathered<T: Exact>(source: [T], indexes: [Int], count: Int) -> [T] {
  require 0 <= count <= indexes.size, all_below(indexes, source.size)
  claim result.size == count
  claim every n in 0..count { identical(result[n], source[indexes[n]]) }

  if count == 0 {
    []
  } else {
    gathered(source, indexes, count - 1) + [source[indexes[count - 1]]]
  }
}

// The target, after the first `count` of these moves.
pub spec fn copied<T: Exact>(target: [T], source: [T], moves: Moves, count: Int) -> [T] {
  require 0 <= count <= moves.targets.size, moves.fit(source.size, target.size)
  claim result.size == target.size

  if count == 0 { return target }
  copied(target, source, moves, count - 1)
    .with_item_at(moves.targets[count - 1], source[moves.sources[count - 1]])
}
