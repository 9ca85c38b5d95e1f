// A slow model, written from the spec's words. It deals the items out one at a time, and calls
// nothing of the package's. Only the `built` functions do, to make the real thing to compare.

import ./axis { Axis }
import ./division { Division }
import ./slice { StridedSlice }

pub type Owners = Int where 1 <= it <= 5
pub type Block = Int where 1 <= it <= 9
pub type Cut = Int where 0 <= it <= 200
pub type Cuts = List<Cut> where it.size <= 4

// A way to deal an axis of any size. `cut_at` ends a block at each of its positions that's in
// range.
pub type Dealing = even(Owners) | cut_at(Cuts) | rotating(Owners, Block)

pub fn built(dealing: Dealing, size: Int) -> Axis {
  match dealing {
    :even(owners) => Axis.even(size, owners)
    :cut_at(cuts) => Axis.of_lengths(lengths_between(cuts, size))
    :rotating(owners, block) => Axis.rotating(size, owners, block)
  }
}

// The positions that each owner holds, in order.
pub fn hands(dealing: Dealing, size: Int) -> List<List<Int>> {
  match dealing {
    :even(owners) => in_even_blocks(size, owners)
    :cut_at(cuts) => in_blocks(lengths_between(cuts, size))
    :rotating(owners, block) => in_rotation(size, owners, block)
  }
}

pub type ShortLength = Int where 0 <= it <= 24
pub data Grid { rows: Dealing, columns: Dealing }

pub fn built_grid(grid: Grid, rows: Int, columns: Int) -> Division {
  Division.grid(built(grid.rows, rows), built(grid.columns, columns))
}

// The items that each owner holds, in order. Each item is named by `row * columns + column`.
pub fn grid_hands(grid: Grid, rows: Int, columns: Int) -> List<List<Int>> {
  var dealt = List<List<Int>>()
  for own_rows in hands(grid.rows, rows) {
    for own_columns in hands(grid.columns, columns) {
      dealt.push(own_rows.flat_map(row => own_columns.map(column => row * columns + column)))
    }
  }

  dealt
}

pub type Crowd = Int where 1 <= it <= 40
pub type LongBlock = Int where 1 <= it <= 1500
pub type LongLength = Int where 0 <= it <= 6000

// A dealing with the numbers of a real program: dozens of owners, or blocks of many items.
pub type LargeDealing = even(Crowd) | rotating(Crowd, LongBlock)

pub fn built_large(dealing: LargeDealing, size: Int) -> Axis {
  match dealing {
    :even(owners) => Axis.even(size, owners)
    :rotating(owners, block) => Axis.rotating(size, owners, block)
  }
}

pub fn large_hands(dealing: LargeDealing, size: Int) -> List<List<Int>> {
  match dealing {
    :even(owners) => in_even_blocks(size, owners)
    :rotating(owners, block) => in_rotation(size, owners, block)
  }
}

// A dealing of each kind, with a few numbers of owners and sizes of block.
pub fn samples() -> List<Dealing> {
  var all: List<Dealing> = [:cut_at([]), :cut_at([0, 3, 3]), :cut_at([1, 7, 200])]
  for owners in 1..=4 {
    all.push(:even(owners))
    for block in [1, 2, 3, 7] { all.push(:rotating(owners, block)) }
  }

  all
}

fn lengths_between(cuts: [Cut], size: Int) -> List<Int> {
  var ends = cuts.map(cut => min(Int(cut), size)).sorted()
  ends.push(size)
  List.filled_by(ends.size, i => if i == 0 { ends[0] } else { ends[i] - ends[i - 1] })
}

fn in_even_blocks(size: Int, owners: Int) -> List<List<Int>> {
  in_blocks(in_rotation(size, owners, 1).map(hand => Int(hand.size)))
}

fn in_blocks(lengths: [Int]) -> List<List<Int>> {
  var dealt = List<List<Int>>(), next = 0
  for length in lengths {
    dealt.push(List.filled_by(length, i => next + i))
    next += length
  }

  dealt
}

fn in_rotation(size: Int, owners: Int, block: Int) -> List<List<Int>> {
  var dealt = List.filled(owners, List<Int>()), turn = 0, given = 0
  for position in 0..size {
    dealt[turn].push(position)
    given += 1
    if given == block {
      given = 0
      turn = if turn == owners - 1 { 0 } else { turn + 1 }
    }
  }

  dealt
}

// The positions of a slice, in its own order.
pub fn walked(slice: StridedSlice) -> List<Int> {
  var positions = List<Int>(), at = slice.start
  while if slice.step > 0 { at < slice.stop } else { at > slice.stop } {
    positions.push(at)
    at += slice.step
  }

  positions
}
