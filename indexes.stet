// Lists of indexes, for claims. The code only keeps the patterns that these spell out.

// Each index, moved along by the same distance.
pub spec fn moved(indexes: [Int], distance: Int) -> [Int] {
  opaque

  claim result.size == indexes.size
  claim every i in 0..indexes.size { result[i] == indexes[i] + distance }

  indexes.map(index => index + distance)
}

// The indexes a number of times over, and `shift` further along each time.
pub spec fn repeated(indexes: [Int], shift: Int, times: Int) -> [Int] {
  claim result.size == max(times, 0) * indexes.size

  if times <= 0 { return [] }
  repeated(indexes, shift, times - 1) + moved(indexes, (times - 1) * shift)
}

pub proof fn repeated_at(indexes: [Int], shift: Int, times: Int, turn: Int, i: Int) {
  require 0 <= turn < times, 0 <= i < indexes.size
  claim 0 <= turn * indexes.size + i < repeated(indexes, shift, times).size
  claim repeated(indexes, shift, times)[turn * indexes.size + i] == indexes[i] + turn * shift

  if turn < times - 1 { repeated_at(indexes, shift, times - 1, turn, i) }
}

pub proof fn repeated_moves(indexes: [Int], shift: Int, times: Int, distance: Int) {
  claim repeated(moved(indexes, distance), shift, times)
    == moved(repeated(indexes, shift, times), distance)

  if times > 0 { repeated_moves(indexes, shift, times - 1, distance) }
}

// Whether `part` is a stretch of `whole` that begins at this place.
pub spec fn is_stretch(part: [Int], whole: [Int], at: Int) -> Bool {
  0 <= at and at + part.size <= whole.size and every i in 0..part.size { whole[at + i] == part[i] }
}

pub spec fn is_rising(indexes: [Int]) -> Bool {
  every j in 0..indexes.size {
    every i in 0..j { indexes[i] < indexes[j] }
  }
}

pub spec fn all_below(indexes: [Int], limit: Int) -> Bool {
  every index in indexes { 0 <= index < limit }
}
