// Lists of indexes, for claims. The code only keeps the patterns that these spell out.

// Each index, moved along by the same distance.
pub spec fn moved(indexes: [Int], distance: Int) -> [Int] {
  opaque

  claim result.size == indexes.size
  claim every i in 0..indexes.size { result[i] == indexes[i] + distance }

  indexes.map(index => index + distance)
}

// The indexes a number of times over, and `shift` further along each time.
pub spec fn repeated(indexes: [Int], shift: Int, times: Int) -> [Int] {
  claim result.size == max(times, 0) * indexes.size

  if times <= 0 { return [] }
  repeated(indexes, shift, times - 1) + moved(indexes, (times - 1) * shift)
}

// Whether `part` is a stretch of `whole` that begins at this place.
pub spec fn is_stretch(part: [Int], whole: [Int], at: Int) -> Bool {
  0 <= at and at + part.size <= whole.size and every i in 0..part.size { whole[at + i] == part[i] }
}

pub spec fn is_rising(indexes: [Int]) -> Bool {
  every j in 0..indexes.size {
    every i in 0..j { indexes[i] < indexes[j] }
  }
}
