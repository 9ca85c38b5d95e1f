import ./lane { Progression }
import ./lane_model { LaneSketch, SignedStep, Small, lane_of, searched }

data CombSketch { start: Small, length: u8, width: Small, gap: Small }

fn comb_of(sketch: CombSketch) -> Comb {
  end = sketch.start + sketch.length
  if sketch.width == 0 { return Comb.solid(sketch.start, end) }
  Comb { start: sketch.start, end, width: sketch.width, period: sketch.width + sketch.gap }
}

fn positions(teeth: Comb) -> List<Int> {
  var all = List<Int>()
  for position in teeth.start..teeth.end {
    if (position - teeth.start) % teeth.period < teeth.width { all.push(position) }
  }

  all
}

fn pairs(overlap: Overlap) -> List<(Int, Int)> {
  var found = List<(Int, Int)>(), walk = overlap.items()
  for _ in 0..overlap.size {
    (source, target) = walk.next()
    found.push((source, target))
  }

  expect walk.strips.done == overlap.size
  for side in Side.all {
    indexes = found.map(pair => if side is :source { pair.0 } else { pair.1 })
    for most in [1, 3, 1000] {
      expect side_indexes(overlap, side, false, most) == indexes
      expect side_indexes(overlap, side, true, most) == indexes.reversed()
    }
  }

  found
}

// The indexes of a side's walk that takes at most this many from each stretch.
fn side_indexes(overlap: Overlap, side: Side, is_backward: Bool, most: Int) -> List<Int> {
  var found = List<Int>(), walk = overlap.side_walk(side, is_backward)
  while found.size < overlap.size {
    stretch = walk.stretch_after(found.size)
    for i in 0..min(stretch.count, most) { found.push(stretch.start + i * stretch.step) }
  }

  found
}

fn strip_count(overlap: Overlap) -> Int {
  overlap.cycles.sum(cycle => cycle.strips.size) + overlap.rest.size
}

test "a walk goes through each cycle in turn, and either side may go backward" {
  pair = Strip {
    length: 1,
    count: 2,
    source: Track { start: 0, step: 1 },
    target: Track { start: 20, step: -2 },
  }

  cycles: List<Cycle> = [
    Cycle { strips: [pair], turns: 2, source_shift: 3, target_shift: -5 },
    Cycle { strips: [pair.shifted(6, -10)], turns: 1, source_shift: 0, target_shift: 0 },
  ]

  expect pairs(Overlap { size: 8, cycles, rest: [pair.shifted(9, -18)] })
    == [(0, 20), (1, 18), (3, 15), (4, 13), (6, 10), (7, 8), (9, 2), (10, 0)]
}

fn expect_like_a_search(source: Comb, target: Comb) {
  var expected = List<(Int, Int)>()
  in_target = positions(target)
  for index, position in positions(source) {
    if in_target.find(position) is some(other) { expected.push((index, other)) }
  }

  overlap = Overlap.of(source, target)
  expect pairs(overlap) == expected and overlap.size == expected.size
}

test "any two combs share what a search finds" (source: CombSketch, target: CombSketch) {
  expect_like_a_search(comb_of(source), comb_of(target))
}

test "every two fine combs share what a search finds" {
  var combs = List<Comb>()
  for period in 1..=6 {
    for width in 1..=period {
      for start in 0..3 {
        combs.push(Comb { start, end: 67 + 2 * start, width, period })
      }
    }
  }

  for source in combs {
    for target in combs { expect_like_a_search(source, target) }
  }
}

test "a huge overlap takes only a few strips" {
  end = 1 << 56
  evens = Comb { start: 0, end, width: 1, period: 2 }
  for (other, size) in [
    (Comb.solid(1, end), end / 2 - 1),
    (Comb { start: 1, end, width: 1, period: 2 }, 0),
    (Comb { start: 0, end, width: 1, period: 3 }, end / 6 + 1),
    (Comb { start: 0, end, width: 1 << 30, period: 1 << 32 }, end / 8),
  ] {
    for overlap in [Overlap.of(evens, other), Overlap.of(other, evens)] {
      expect overlap.size == size and strip_count(overlap) <= 3
    }
  }
}

type Width = Int where 1 <= it <= 4
data Sparse { start: u8, width: Width, gap: u8 }

fn sparse_comb(sparse: Sparse) -> Comb {
  Comb {
    start: sparse.start,
    end: 9000,
    width: sparse.width,
    period: sparse.width + sparse.gap + 8,
  }
}

test "sparse combs share what a search finds" (source: Sparse, target: Sparse) {
  expect_like_a_search(sparse_comb(source), sparse_comb(target))
}

test "combs that meet once in a hundred million teeth aren't searched tooth by tooth" {
  (end, period) = (1 << 56, 100_000_000)
  overlap = Overlap.of(
    Comb { start: 0, end, width: 1, period },
    Comb { start: 1, end, width: 1, period: period + 1 },
  )

  expect pairs(overlap)
    == List.filled_by(7, n => (period + n * (period + 1), period - 1 + n * period))
}

fn expect_lanes_like_a_search(source: Lane, target: Lane) {
  var expected = List<(Int, Int)>()
  in_target = searched(target)
  for rank, in_source in searched(source) {
    if in_source is some(index) and in_target.get(rank) is some(some(other)) {
      expected.push((index, other))
    }
  }

  expect pairs(Overlap.of_lanes(source, target)) == expected
}

test "any two lanes share what a search finds" (source: LaneSketch, target: LaneSketch) {
  expect_lanes_like_a_search(lane_of(source), lane_of(target))
}

fn lane_over(share: Comb, step: Int, size: Size) -> Lane {
  Lane(Progression { first: if step > 0 { 1 } else { 1 - (size - 1) * step }, step, size }, share)
}

test "lanes that repeat together, or within each other's runs, share what a search finds" {
  var lanes = List<Lane>()
  for (width, period) in [(1, 2), (1, 6), (2, 4), (2, 7), (4, 5), (70, 101), (1 << 56, 1 << 56)] {
    for step in [-3, -1, 1, 2, 5] {
      lanes.push(lane_over(Comb { start: 2, end: 900, width, period }, step, 200))
    }
  }

  for source in lanes {
    for target in lanes { expect_lanes_like_a_search(source, target) }
  }
}

test "huge lanes take only a few strips" {
  (end, size) = (1 << 56, 1 << 50)
  fine = lane_over(Comb { start: 0, end, width: 64, period: 1024 }, 3, size)
  for (share, shared_size, most_strips) in [
    (Comb.solid(0, end), size / 16, 8),
    (Comb { start: 0, end, width: 1, period: 3 }, size / 48, 200),
    (Comb { start: 0, end, width: 1 << 48, period: 1 << 49 }, size / 32, 20),
  ] {
    for step in [1, -1] {
      other = lane_over(share, step, size)
      for overlap in [Overlap.of_lanes(fine, other), Overlap.of_lanes(other, fine)] {
        expect (overlap.size - shared_size).abs() < 64 and strip_count(overlap) <= most_strips
      }
    }
  }
}

test "huge lanes that never meet are only searched for one joint period" {
  evens = lane_over(Comb { start: 0, end: 1 << 56, width: 1, period: 2 }, 3, 1 << 50)
  odds = lane_over(Comb { start: 1, end: 1 << 56, width: 1, period: 2 }, 1, 1 << 50)
  expect Overlap.of_lanes(evens, odds).size == 0
}

fn sparse_lane(sparse: Sparse, step: SignedStep) -> Lane {
  lane_over(sparse_comb(sparse), if step == 0 { 1 } else { step }, 9000 / max(step.abs(), 1))
}

test "sparse lanes share what a search finds" (
  source: Sparse,
  target: Sparse,
  first: SignedStep,
  second: SignedStep,
) {
  expect_lanes_like_a_search(sparse_lane(source, first), sparse_lane(target, second))
}

test "lanes that meet once in a hundred million teeth aren't searched tooth by tooth" {
  (end, period, size) = (1 << 56, 200_000_000, 1 << 54)
  source = Lane(
    Progression { first: 0, step: 3, size },
    Comb { start: 3 * (1 << 53) % period, end, width: 1, period },
  )
  target = Lane(
    Progression { first: size - 1, step: -1, size },
    Comb { start: (size - 1 - (1 << 53)) % (period + 1), end, width: 1, period: period + 1 },
  )
  expect pairs(Overlap.of_lanes(source, target))
    == [(3 * (1 << 53) / period, (size - 1 - (1 << 53)) / (period + 1))]
}
