// A share and a slice, on an axis of 256 positions. A width of 0 stands for a solid share.
data Sketch { start: u8, end: u8, width: Small, gap: Small, first: u8, step: Step }
type Small = Int where 0 <= it <= 12
type Step = Int where -15 <= it <= 15

// A lane with as many ranks as fit in the axis.
fn lane_of(sketch: Sketch) -> Lane {
  Sketch { start, end, width, gap, first, .. } = sketch
  step = if sketch.step == 0 { 1 } else { sketch.step }
  size = (if step > 0 { 255 - first } else { first }) / step.abs() + 1
  share = if width == 0 {
    Comb.solid(start, end)
  } else {
    Comb { start, end, width, period: width + gap }
  }

  Lane(Progression { first, step, size }, share)
}

// The index of each rank's position among the share's positions, if it's one of them.
fn searched(lane: Lane) -> List<Int?> {
  Comb { start, end, width, period } = lane.share
  var held = List<Int>()
  for position in start..end {
    if (position - start) % period < width { held.push(position) }
  }

  List.filled_by(lane.along.size, rank => held.find(lane.along.first + rank * lane.along.step))
}

test "a lane has the ranks that a search finds, in runs" (sketch: Sketch) {
  lane = lane_of(sketch)
  var found: List<Int?> = List.filled_by(lane.along.size, _ => none), rank = lane.first_from(0)
  while rank < lane.end {
    for later in rank..lane.run_end(rank) {
      found[later] = lane.index_of(rank) + (later - rank) * lane.along.step
    }

    rank = lane.first_from(lane.run_end(rank))
  }

  expect found == searched(lane)
  expect lane.is_empty() == found.all(index => index is none)
}

test "a lane has the same ranks a period later" (sketch: Sketch) {
  lane = lane_of(sketch)
  found = searched(lane)
  for rank in lane.start..lane.end - lane.period {
    expect (found[rank] is none) == (found[rank + lane.period] is none)
  }
}

test "a slice that seldom or never lands on a tooth isn't followed step by step" {
  sparse = Comb { start: 1, end: 1 << 56, width: 1, period: 1 << 40 }
  expect Lane(Progression { first: 0, step: 2, size: 1 << 55 }, sparse).is_empty()
  expect Lane(Progression { first: 0, step: 3, size: 1 << 54 }, sparse).first_from(0)
    == ((1 << 41) + 1) / 3
}
