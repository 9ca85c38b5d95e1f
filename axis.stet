// How the positions along one axis are dealt to its owners. Positions, owners and local indexes all
// count from 0, and an owner keeps its items in the order of their positions.

import ./comb { Comb }
import ./problem { Problem }
import ./slice { SlicePart, StridedSlice }

pub type Count = Int where 1 <= it <= 1 << 56

// Where an item is kept: who owns it, and its index in that owner's own list.
pub data Place { owner: Size, index: Size }

type Rule =
  | even
  | bounds(List<Size>)  // Where each owner's block starts, and then where the last one ends.
  | rotating(Count)     // The size of a block.

pub type Axis { pub readonly size: Size, pub readonly owners: Count, rule: Rule }
  claim if @rule is :bounds(bounds) {
    bounds.size == @owners + 1
      and bounds[0] == 0
      and bounds[@owners] == @size
      and bounds.is_sorted()
  }

// Gives each owner one block. If they can't be equal, the first owners get one more item each.
pub fn Axis.even(size: Int, owners: Int) -> Axis fails Problem {
  claim succeeds == (0 <= size <= 1 << 56 and 1 <= owners <= 1 << 56)
  claim if succeeds { result.size == size and result.owners == owners }
  claim if succeeds {
    every owner in 0..owners {
      size / owners <= result.local_size(owner) <= size.ceil_div(owners)
    }
  }

  Axis { size: checked_size(size), owners: checked_owners(owners), rule: :even }
}

// Gives each owner one block of the length that's listed for it, which may be 0.
pub fn Axis.of_lengths(lengths: [Int]) -> Axis fails Problem {
  claim succeeds
    == (lengths.size > 0 and lengths.all(length => length >= 0) and lengths.sum() <= 1 << 56)
  claim if succeeds { result.size == lengths.sum() }
  claim if succeeds {
    result.owners == lengths.size
      and every owner, length in lengths { result.local_size(owner) == length }
  }

  owners = checked_owners(lengths.size)
  var bounds: List<Size> = [0], size: Size = 0
  for length in lengths {
    size = checked_size(size + checked_size(length))
    bounds.push(size)
  }

  Axis { size, owners, rule: :bounds(bounds) }
}

// Hands out blocks of `block` items to the owners in turn, starting with owner 0. The last block
// may be short.
pub fn Axis.rotating(size: Int, owners: Int, block: Int = 1) -> Axis fails Problem {
  claim succeeds == (0 <= size <= 1 << 56 and 1 <= owners <= 1 << 56 and 1 <= block <= 1 << 56)
  claim if succeeds { result.size == size and result.owners == owners }
  claim if succeeds {
    every position in 0..size { result.locate(position)?.owner == position / block % owners }
  }

  if block < 1 { fail :block_too_small(block) }
  Axis {
    size: checked_size(size),
    owners: checked_owners(owners),
    rule: :rotating(checked_size(block)),
  }
}

// One item with one owner, which is how the rows of a one-dimensional array are dealt.
internal fn Axis.single() -> Axis { Axis { size: 1, owners: 1, rule: :even } }

fn checked_size(size: Int) -> Size fails Problem {
  if size < 0 { fail :negative_size(size) }
  Size.of(size) else fail :too_large
}

fn checked_owners(owners: Int) -> Count fails Problem {
  if owners < 1 { fail :too_few_owners(owners) }
  checked_size(owners)
}

// How many items an owner holds. One that the axis doesn't have holds none.
pub fn Axis.local_size(self, owner: Size) -> Size {
  claim never panics
  claim result <= @size

  if owner >= @owners { return 0 }
  match @rule {
    :even => @size / @owners + Int(owner < @size % @owners)
    :bounds(bounds) => bounds[owner + 1] - bounds[owner]
    :rotating(block) => {
      full_blocks = @size / block
      in_full_rounds = full_blocks / @owners * block
      next_owner = full_blocks % @owners
      if owner < next_owner { return in_full_rounds + block }
      if owner == next_owner { in_full_rounds + @size % block } else { in_full_rounds }
    }
  }
}

// Where the item at a position is kept, or none if the position is outside the axis.
pub fn Axis.locate(self, position: Int) -> Place? {
  claim never panics
  claim (result is not none) == (0 <= position < @size)
  claim if result is some(place) {
    place.owner < @owners and @position(place.owner, place.index) == position
  }

  if not (0 <= position < @size) { return none }
  match @rule {
    :even => {
      short = @size / @owners
      long_blocks = @size % @owners
      past_long = position - long_blocks * (short + 1)
      if past_long < 0 {
        Place { owner: position / (short + 1), index: position % (short + 1) }
      } else {
        Place { owner: long_blocks + past_long / short, index: past_long % short }
      }
    }
    :bounds(bounds) => {
      owner = bounds.partition_point(bound => bound <= position) - 1
      Place { owner, index: position - bounds[owner] }
    }
    :rotating(block) => {
      number = position / block
      Place { owner: number % @owners, index: number / @owners * block + position % block }
    }
  }
}

// The position of an owner's item, or none if the owner has no item with that index.
pub fn Axis.position(self, owner: Size, index: Int) -> Size? {
  claim never panics
  claim (result is not none) == (0 <= index < @local_size(owner))
  claim if result is some(position) { position < @size }

  if not (0 <= index < @local_size(owner)) { return none }
  match @rule {
    :even => owner * (@size / @owners) + min(owner, @size % @owners) + index
    :bounds(bounds) => bounds[owner] + index
    :rotating(block) => (index / block * @owners + owner) * block + index % block
  }
}

// An owner's part of a strided slice. It fails if the slice has a position outside the axis.
pub fn Axis.part_of(self, owner: Size, strided: StridedSlice) -> SlicePart fails Problem {
  SlicePart.of_line(strided.part_in(@share(owner), @size))
}

// All of an owner's positions. Their indexes in the comb are their local indexes.
internal fn Axis.share(self, owner: Size) -> Comb {
  start = @position(owner, 0) else return Comb.solid(0, 0)
  held = @local_size(owner)
  if @rule is :rotating(block) and @owners > 1 and held > block {
    Comb { start, end: @size, width: block, period: block * @owners }
  } else {
    Comb.solid(start, start + held)
  }
}

// The owners that may hold any of these positions, in order. It steps from block to block, so that
// few positions or few blocks cost little however many owners there are. If that takes as many
// steps as there are owners, it returns them all.
internal fn Axis.possible_owners(self, positions: Comb) -> List<Size> {
  require positions.end <= @size

  claim every owner in result { owner < @owners }
  claim every j in 0..result.size {
    every i in 0..j { result[i] < result[j] }
  }

  // After one joint period, a rotation only comes back to the same owners.
  end = match @share(0).joint_period(positions) {
    some(period) => min(positions.end, positions.start + period)
    none => positions.end
  }

  var found = List<Size>(), at: Int = positions.start
  while at < end {
    if found.size == @owners { return List.filled_by(@owners, owner => owner) }
    place = @locate(at) else panic("the positions are inside the axis")
    found.push(place.owner)
    at = positions.first_from(@share(place.owner).tooth_end(at))
  }

  found.sort()
  found.dedup()
  found
}

// No position is kept in two places, since an item's position leads back to that item.
pub proof fn position_leads_back(axis: Axis, owner: Size, index: Size) {
  claim if axis.position(owner, index) is some(position) {
    axis.locate(position) == Place { owner, index }
  }

  if axis.rule is :rotating(block) and owner < axis.owners {
    index_splits(index / block, owner, axis.owners)
    index_splits(index / block * axis.owners + owner, index % block, block)
  }
}
