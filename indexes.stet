// Lists of indexes, for claims. The code only keeps the patterns that these spell out.

// Each index, moved along by the same distance.
pub spec fn moved(indexes: [Int], distance: Int) -> [Int] {
  opaque

  claim result.size == indexes.size
  claim every i in 0..indexes.size { result[i] == indexes[i] + distance }

  indexes.map(index => index + distance)
}

// The indexes a number of times over, and `shift` further along each time.
pub spec fn repeated(indexes: [Int], shift: Int, times: Int) -> [Int] {
  claim result.size == max(times, 0) * indexes.size

  if times <= 0 { return [] }
  repeated(indexes, shift, times - 1) + moved(indexes, (times - 1) * shift)
}

pub proof fn repeated_at(indexes: [Int], shift: Int, times: Int, turn: Int, i: Int) {
  require 0 <= turn < times, 0 <= i < indexes.size
  claim 0 <= turn * indexes.size + i < repeated(indexes, shift, times).size
  claim repeated(indexes, shift, times)[turn * indexes.size + i] == indexes[i] + turn * shift

  if turn < times - 1 { repeated_at(indexes, shift, times - 1, turn, i) }
}

pub proof fn repeated_moves(indexes: [Int], shift: Int, times: Int, distance: Int) {
  claim repeated(moved(indexes, distance), shift, times)
    == moved(repeated(indexes, shift, times), distance)

  if times > 0 { repeated_moves(indexes, shift, times - 1, distance) }
}

// Whether `part` is a stretch of `whole` that begins at this place.
pub spec fn is_stretch(part: [Int], whole: [Int], at: Int) -> Bool {
  0 <= at and at + part.size <= whole.size and every i in 0..part.size { whole[at + i] == part[i] }
}

pub spec fn is_rising(indexes: [Int]) -> Bool {
  every j in 0..indexes.size {
    every i in 0..j { indexes[i] < indexes[j] }
  }
}

pub spec fn are_distinct(indexes: [Int]) -> Bool {
  every j in 0..indexes.size {
    every i in 0..j { indexes[i] != indexes[j] }
  }
}

// The indexes in their own order, or from the last to the first.
pub spec fn facing(indexes: [Int], is_backward: Bool) -> [Int] {
  opaque

  claim result.size == indexes.size and (is_backward or result == indexes)
  claim every i in 0..indexes.size {
    result[i] == indexes[if is_backward { indexes.size - 1 - i } else { i }]
  }

  if is_backward { indexes.reversed() } else { indexes }
}

pub spec fn all_below(indexes: [Int], limit: Int) -> Bool {
  every index in indexes { 0 <= index < limit }
}

// Where these rows and columns cross, row by row, in a table of this width.
pub spec fn crossed(rows: [Int], columns: [Int], width: Int) -> [Int] {
  opaque

  claim result.size == rows.size * columns.size

  range_list(0, rows.size * columns.size).map(n => cell_at(rows, columns, width, n))
}

spec fn cell_at(rows: [Int], columns: [Int], width: Int, n: Int) -> Int {
  if columns.is_empty() { return 0 }
  (rows.get(n / columns.size) else 0) * width + (columns.get(n % columns.size) else 0)
}

pub proof fn crossed_at(rows: [Int], columns: [Int], width: Int, r: Int, c: Int) {
  require 0 <= r < rows.size, 0 <= c < columns.size
  claim 0 <= r * columns.size + c < rows.size * columns.size
  claim crossed(rows, columns, width)[r * columns.size + c] == rows[r] * width + columns[c]
}

// The same, starting from a place in the crossing.
pub proof fn crossed_from(rows: [Int], columns: [Int], width: Int, n: Int) {
  spec (r, c) = (n / columns.size, n % columns.size)

  require 0 <= n < rows.size * columns.size

  claim columns.size > 0 and 0 <= r < rows.size and 0 <= c < columns.size
  claim crossed(rows, columns, width)[n] == rows[r] * width + columns[c]
}

pub proof fn crossed_has(rows: [Int], columns: [Int], width: Int, row: Int, column: Int) {
  require rows.has(row), columns.has(column)
  claim crossed(rows, columns, width).has(row * width + column)

  if rows.find(row) is some(r) and columns.find(column) is some(c) {
    crossed_at(rows, columns, width, r, c)
  }
}

pub proof fn crossed_stays_inside(rows: [Int], columns: [Int], height: Int, width: Int) {
  spec cells = crossed(rows, columns, width)

  require all_below(rows, height), all_below(columns, width)

  claim all_below(cells, height * width)
}

pub proof fn crossed_rises(rows: [Int], columns: [Int], width: Int) {
  spec cells = crossed(rows, columns, width)

  require is_rising(rows), is_rising(columns), all_below(columns, width)

  claim is_rising(cells)
}

pub proof fn facing_is_distinct(indexes: [Int], is_backward: Bool) {
  require is_rising(facing(indexes, is_backward))
  claim are_distinct(indexes)
}

pub proof fn crossed_is_distinct(rows: [Int], columns: [Int], width: Int) {
  spec cells = crossed(rows, columns, width)

  require are_distinct(rows), are_distinct(columns), all_below(columns, width)

  claim are_distinct(cells)
}

pub proof fn rising_is_few(indexes: [Int], limit: Int) {
  require is_rising(indexes), all_below(indexes, limit), limit >= 0
  claim indexes.size <= limit

  if indexes.last() is some(last) { rising_is_few(indexes[..indexes.size - 1], last) }
}
