// Three small arrays for the tests of copies. Each has a function that makes a section of it, and
// one that gives every owner's list.

import ./axis { Axis }
import ./division { Division }
import ./helpers { strided }
import ./plan { Plan }
import ./section { Section }
import ./slice { StridedSlice }

// One owner's list for each word.
pub fn letters(lists: Str) -> List<List<Char>> { lists.split(' ').map(list => list.char_list()) }

// The line a to j, in even blocks among 3 owners.
pub fn ten_in_blocks(slice: StridedSlice) -> Section { Section.line(Axis.even(10, 3), slice) }
pub fn ten_letters() -> List<List<Char>> { letters("abcd efg hij") }

// The line A to G, in a rotation between 2 owners.
pub fn seven_in_turns(slice: StridedSlice) -> Section { Section.line(Axis.rotating(7, 2), slice) }
pub fn seven_capitals() -> List<List<Char>> { letters("ACEG BDF") }

// A 4 x 6 matrix among 2 x 2 owners. Each item is 10 times its row plus its column.
pub fn matrix(rows: StridedSlice, columns: StridedSlice) -> Section {
  Section.grid(Division.grid(Axis.rotating(4, 2), Axis.even(6, 2)), rows, columns)
}

pub fn matrix_items() -> List<List<Int>> {
  [[0, 1, 2, 20, 21, 22], [3, 4, 5, 23, 24, 25], [10, 11, 12, 30, 31, 32], [13, 14, 15, 33, 34, 35]]
}

// Copies b, d, f, h and j over B to F.
pub fn odd_letters() -> Plan {
  Plan.of_slices(ten_in_blocks(strided(1, 10, 2)), seven_in_turns(strided(1, 6, 1)))
}
