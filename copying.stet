// The inner loops, which copy the items of one strip. Each has a loop of its own for runs of one
// item, as in a plain rotation, and copies runs that touch as a single run.

import ./overlap { Strip }

// Adds the items on the strip's source track to the end of `out`.
pub inline fn append<T: Copy + Owned>(strip: Strip, source: [T], edit out: List<T>) {
  Strip { length, count, source: from, .. } = strip
  if from.step == length {
    out.extend(source[from.start..from.start + count * length])
  } else if length == 1 {
    for run in 0..count { out.push(source[from.run_start(run)]) }
  } else {
    for run in 0..count {
      out.extend(source[from.run_start(run)..from.run_start(run) + length])
    }
  }
}

// Copies the items on the strip's source track to its target track.
pub inline fn transfer<T: Copy + Owned>(strip: Strip, source: [T], edit target: [T]) {
  Strip { length, count, source: from, target: to } = strip
  if from.step == length and to.step == length {
    copy_run(source[from.start..], edit target[to.start..], count * length)
  } else if length == 1 {
    for run in 0..count { target[to.run_start(run)] = source[from.run_start(run)] }
  } else {
    for run in 0..count {
      copy_run(source[from.run_start(run)..], edit target[to.run_start(run)..], length)
    }
  }
}

inline fn copy_run<T: Copy + Owned>(source: [T], edit target: [T], length: Int) {
  from = source[..length]
  for i, edit item in target[..length] { item = from[i] }
}
