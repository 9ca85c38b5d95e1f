// Lanes for tests, and a plain search to compare them with.

import ./comb { Comb }
import ./lane { Lane, Progression }

// A share and a slice, on an axis of 256 positions. A width of 0 stands for a solid share.
pub data LaneSketch { start: u8, end: u8, width: Small, gap: Small, first: u8, step: SignedStep }
pub type Small = Int where 0 <= it <= 12
pub type SignedStep = Int where -15 <= it <= 15

// A lane with as many ranks as fit in the axis.
pub fn lane_of(sketch: LaneSketch) -> Lane {
  LaneSketch { start, end, width, gap, first, .. } = sketch
  step = if sketch.step == 0 { 1 } else { sketch.step }
  size = (if step > 0 { 255 - first } else { first }) / step.abs() + 1
  share = if width == 0 {
    Comb.solid(start, end)
  } else {
    Comb { start, end, width, period: width + gap }
  }

  Lane(Progression { first, step, size }, share)
}

// The index of each rank's position among the share's positions, if it's one of them.
pub fn searched(lane: Lane) -> List<Int?> {
  Comb { start, end, width, period } = lane.share
  var held = List<Int>()
  for position in start..end {
    if (position - start) % period < width { held.push(position) }
  }

  List.filled_by(lane.along.size, rank => held.find(lane.along.first + rank * lane.along.step))
}
