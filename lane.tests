import ./lane_model { LaneSketch, lane_of, searched }

test "a lane has the ranks that a search finds, in runs" (sketch: LaneSketch) {
  lane = lane_of(sketch)
  var found: List<Int?> = List.filled_by(lane.along.size, _ => none), rank = lane.first_from(0)
  while rank < lane.end {
    for later in rank..lane.run_end(rank) {
      found[later] = lane.index_of(rank) + (later - rank) * lane.along.step
    }

    rank = lane.first_from(lane.run_end(rank))
  }

  expect found == searched(lane)
  expect lane.is_empty() == found.all(index => index is none)
}

test "a lane has the same ranks a period later" (sketch: LaneSketch) {
  lane = lane_of(sketch)
  found = searched(lane)
  for rank in lane.start..lane.end - lane.period {
    expect (found[rank] is none) == (found[rank + lane.period] is none)
  }
}

test "a slice that seldom or never lands on a tooth isn't followed step by step" {
  sparse = Comb { start: 1, end: 1 << 56, width: 1, period: 1 << 40 }
  expect Lane(Progression { first: 0, step: 2, size: 1 << 55 }, sparse).is_empty()
  expect Lane(Progression { first: 0, step: 3, size: 1 << 54 }, sparse).first_from(0)
    == ((1 << 41) + 1) / 3
}
