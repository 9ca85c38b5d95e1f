// How the positions along one axis are dealt to its owners. Positions, owners and local indexes all
// count from 0, and an owner keeps its items in the order of their positions.

part proofs/axis

import ./comb { Comb, index_rises, plus_multiple, same_period, teeth_later }
import ./indexes { all_below, facing, is_rising }
import ./lane { Lane, Progression, ends_bound, held_is_inside, whole_periods }
import ./problem { Problem }
import ./slice { SlicePart, StridedSlice }

pub type Count = Int where 1 <= it <= 1 << 56

// The product of two sizes, if that's a Size too.
internal fn product(first: Size, second: Size) -> Size? { Size.of(try first.checked_mul(second)) }

// Where an item is kept: who owns it, and its index in that owner's own list.
pub data Place { owner: Size, index: Size }

type Rule =
  | even
  | bounds(List<Size>)  // Where each owner's block starts, and then where the last one ends.
  | rotating(Count)     // The size of a block.

pub type Axis { pub readonly size: Size, pub readonly owners: Count, rule: Rule }
  claim if @rule is :bounds(bounds) {
    bounds.size == @owners + 1
      and bounds[0] == 0
      and bounds[@owners] == @size
      and bounds.is_sorted()
  }

// Gives each owner one block. If they can't be equal, the first owners get one more item each.
pub fn Axis.even(size: Int, owners: Int) -> Axis fails Problem {
  claim succeeds == (0 <= size <= 1 << 56 and 1 <= owners <= 1 << 56)
  claim if succeeds { result.size == size and result.owners == owners }
  claim if succeeds {
    every owner in 0..owners {
      size / owners <= result.local_size(owner) <= size.ceil_div(owners)
    }
  }

  claim if succeeds {
    every owner in 1..owners { result.local_size(owner) <= result.local_size(owner - 1) }
  }

  claim if succeeds { result.is_in_blocks() }

  axis = Axis { size: checked_size(size), owners: checked_owners(owners), rule: :even }
  proof blocks_are_in_order(axis)
  axis
}

// Gives each owner one block of the length that's listed for it, which may be 0.
pub fn Axis.of_lengths(lengths: [Int]) -> Axis fails Problem {
  claim succeeds
    == (lengths.size > 0 and lengths.all(length => length >= 0) and lengths.sum() <= 1 << 56)
  claim if succeeds { result.size == lengths.sum() }
  claim if succeeds {
    result.owners == lengths.size
      and every owner, length in lengths { result.local_size(owner) == length }
  }

  claim if succeeds { result.is_in_blocks() }

  owners = checked_owners(lengths.size)
  var bounds: List<Size> = [0], size: Size = 0
  for length in lengths {
    size = checked_size(size + checked_size(length))
    bounds.push(size)
  }

  axis = Axis { size, owners, rule: :bounds(bounds) }
  proof blocks_are_in_order(axis)
  axis
}

// Hands out blocks of `block` items to the owners in turn, starting with owner 0. The last block
// may be short.
pub fn Axis.rotating(size: Int, owners: Int, block: Int = 1) -> Axis fails Problem {
  claim succeeds == (0 <= size <= 1 << 56 and 1 <= owners <= 1 << 56 and 1 <= block <= 1 << 56)
  claim if succeeds { result.size == size and result.owners == owners }
  claim if succeeds {
    every position in 0..size { result.locate(position)?.owner == position / block % owners }
  }

  if block < 1 { fail :block_too_small(block) }
  Axis {
    size: checked_size(size),
    owners: checked_owners(owners),
    rule: :rotating(checked_size(block)),
  }
}

// One item with one owner, which is how the rows of a one-dimensional array are dealt.
internal fn Axis.single() -> Axis { Axis { size: 1, owners: 1, rule: :even } }

internal fn Axis.rotates(self) -> Bool { @rule is :rotating(_) }

fn checked_size(size: Int) -> Size fails Problem {
  if size < 0 { fail :negative_size(size) }
  Size.of(size) else fail :too_large
}

fn checked_owners(owners: Int) -> Count fails Problem {
  if owners < 1 { fail :too_few_owners(owners) }
  checked_size(owners)
}

// How many items an owner holds. One that the axis doesn't have holds none.
pub fn Axis.local_size(self, owner: Size) -> Size {
  claim never panics
  claim terminates
  claim result <= @size

  if owner >= @owners { return 0 }
  match @rule {
    :even => @size / @owners + Int(owner < @size % @owners)
    :bounds(bounds) => bounds[owner + 1] - bounds[owner]
    :rotating(block) => {
      full_blocks = @size / block
      in_full_rounds = full_blocks / @owners * block
      next_owner = full_blocks % @owners
      if owner < next_owner { return in_full_rounds + block }
      if owner == next_owner { in_full_rounds + @size % block } else { in_full_rounds }
    }
  }
}

// Where the item at a position is kept, or none if the position is outside the axis.
pub fn Axis.locate(self, position: Int) -> Place? {
  claim never panics
  claim terminates
  claim (result is not none) == (0 <= position < @size)
  claim if result is some(place) {
    place.owner < @owners and @position(place.owner, place.index) == position
  }

  if not (0 <= position < @size) { return none }
  match @rule {
    :even => {
      short = @size / @owners
      long_blocks = @size % @owners
      past_long = position - long_blocks * (short + 1)
      if past_long < 0 {
        Place { owner: position / (short + 1), index: position % (short + 1) }
      } else {
        Place { owner: long_blocks + past_long / short, index: past_long % short }
      }
    }
    :bounds(bounds) => {
      owner = bounds.partition_point(bound => bound <= position) - 1
      Place { owner, index: position - bounds[owner] }
    }
    :rotating(block) => {
      number = position / block
      Place { owner: number % @owners, index: number / @owners * block + position % block }
    }
  }
}

// The position of an owner's item, or none if the owner has no item with that index.
pub fn Axis.position(self, owner: Size, index: Int) -> Size? {
  claim never panics
  claim terminates
  claim (result is not none) == (0 <= index < @local_size(owner))
  claim if result is some(position) { position < @size }

  if not (0 <= index < @local_size(owner)) { return none }
  match @rule {
    :even => owner * (@size / @owners) + min(owner, @size % @owners) + index
    :bounds(bounds) => bounds[owner] + index
    :rotating(block) => (index / block * @owners + owner) * block + index % block
  }
}

// An owner's part of a strided slice. It fails if the slice has no step, or is outside the axis.
pub fn Axis.part_of(self, owner: Size, strided: StridedSlice) -> SlicePart fails Problem {
  claim succeeds == strided.fits(@size)
  claim if succeeds {
    result.slice_size() == strided.size()
      and strided.is_part(self, owner, result.locals(), result.in_slices())
  }

  SlicePart.of_line(strided.part_in(self, owner))
}

// All of an owner's positions. Their indexes in the comb are their local indexes.
internal fn Axis.share(self, owner: Size) -> Comb {
  claim never panics
  claim terminates
  claim @is_share(owner, result)
  claim result.period == 1 << 56 or @is_round(result.period)

  start = @position(owner, 0) else {
    proof empty_share(self, owner, Comb.solid(0, 0))
    return Comb.solid(0, 0)
  }

  held = @local_size(owner)
  if @rule is :rotating(block) and @owners > 1 and held > block {
    proof second_round_fits(self, owner, block)
    teeth = Comb { start, end: @size, width: block, period: block * @owners }
    proof rotating_share(self, owner, block, teeth)
    teeth
  } else {
    proof block_is_unbroken(self, owner, start, held - 1)
    whole = Comb.solid(start, start + held)
    proof solid_share(self, owner, whole)
    whole
  }
}

// Whether the owner holds any of these positions.
internal fn Axis.holds_any(self, owner: Size, along: Progression) -> Bool {
  claim if @holds(owner, along) { result }

  held = Lane(along, @share(owner))
  proof lane_is_held(self, owner, held)
  not held.is_empty()
}

// Who holds the position of a rank, and for how many ranks the slice would stay in that block.
internal fn Axis.run_at(self, along: Progression, rank: Size) -> (Size, Count) {
  proved require along.fits(@size) and rank < along.size
  claim result.0 < @owners
  claim every later in rank..rank + result.1 { @owner_of(along.at(later)) == result.0 }

  place = @locate(along.position(rank)) else panic("the positions are inside the axis")
  (place.owner, along.run_in(@share(place.owner), rank))
}

// The owners that may hold the positions of a lane's ranks, in order. It steps from block to block,
// so that few positions or few blocks cost little however many owners there are. If that takes as
// many steps as there are owners, it returns them all.
internal fn Axis.possible_owners(self, along: Progression, ranks: Lane) -> List<Size> {
  proved require along.fits(@size) and along.size == ranks.along.size

  claim every owner in result { owner < @owners }
  claim every j in 0..result.size {
    every i in 0..j { result[i] < result[j] }
  }

  claim every rank: Size {
    if ranks.has(rank) { result.has(@owner_of(along.at(rank))) }
  }

  // After each round, a rotation only comes back to the same owners.
  round = along.period_in(@share(0))
  end = ranks.end_of_phases(round)
  var found = List<Size>(), at = ranks.first_from(0)
  while at < end and found.size < @owners {
    invariant at == ranks.end or ranks.has(at)
    invariant found.size <= @owners and every owner in found { owner < @owners }
    invariant every rank in 0..at {
      if ranks.has(rank) { found.has(@owner_of(along.at(rank))) }
    }

    decreases @owners - found.size

    (owner, length) = @run_at(along, at)
    found.push(owner)
    at = ranks.first_from(min(at + length, ranks.end))
  }

  if found.size == @owners {
    everyone = List.filled_by(@owners, owner => Size(owner))
    prove every rank: Size {
      if ranks.has(rank) {
        everyone.get(@owner_of(along.at(rank))) == @owner_of(along.at(rank))
      }
    } by {
      held_is_inside(ranks, rank)
      ends_bound(along, rank)
    }

    return everyone
  }

  prove every rank: Size {
    if ranks.has(rank) { found.has(@owner_of(along.at(rank))) }
  } by {
    held_is_inside(ranks, rank)
    prove every earlier in 0..min(end, rank + 1) {
      if (rank - earlier) % round == 0 { @owner_of(along.at(earlier)) == @owner_of(along.at(rank)) }
    } by {
      owner_seen_earlier(self, along, @share(0).period, round, earlier, rank)
    }
  }

  found.sort()
  found.dedup()
  found
}

// No position is kept in two places, since an item's position leads back to that item.
pub proof fn position_leads_back(axis: Axis, owner: Size, index: Size) {
  claim if axis.position(owner, index) is some(position) {
    axis.locate(position) == Place { owner, index }
  }

  if axis.rule is :rotating(block) and owner < axis.owners {
    index_splits(index / block, owner, axis.owners)
    index_splits(index / block * axis.owners + owner, index % block, block)
  }
}

// An owner's items are in the order of their positions.
pub proof fn items_are_in_order(axis: Axis, owner: Size, index: Size, later: Size) {
  claim if index < later and axis.position(owner, later) is some(last) {
    axis.position(owner, index) is some(first) and first < last
  }

  if index < later
      and axis.position(owner, later) is some(last)
      and axis.position(owner, index) is some(first) {
    position_leads_back(axis, owner, index)
    position_leads_back(axis, owner, later)
    prove axis.owner_of(first) == owner and axis.index_of(first) == index
    prove axis.owner_of(last) == owner and axis.index_of(last) == later
    share = axis.share(owner)
    prove share.has(first) and share.has(last)
    if last < first { index_rises(share, last, first) }
  }
}

// The claims about axes are written in these terms.

// The two halves of what `locate` returns, or -1 for a position that's outside the axis.
pub spec fn Axis.owner_of(self, position: Int) -> Int {
  opaque

  claim -1 <= result < @owners and (result >= 0) == (0 <= position < @size)

  if 0 <= position < @size and @locate(position) is some(place) { place.owner } else { -1 }
}

pub spec fn Axis.index_of(self, position: Int) -> Int {
  opaque
  if 0 <= position < @size and @locate(position) is some(place) { place.index } else { -1 }
}

// What `position` returns, or -1 if the owner has no such item.
pub spec fn Axis.position_of(self, owner: Size, index: Int) -> Int {
  opaque

  claim -1 <= result < @size and (result >= 0) == (0 <= index < @local_size(owner))

  if not (0 <= index < @local_size(owner)) { return -1 }
  prove @position(owner, index) returns _
  @position(owner, index) else -1
}

// In a rotation, whether it's this owner's position. A `proved require` can ask this, and can't ask
// `owner_of`, which calls code (see NOTES.md).
internal spec fn Axis.may_hold(self, owner: Int, position: Int) -> Bool {
  opaque
  @rule is not :rotating(block) or position / block % @owners == owner
}

internal spec fn Axis.holds(self, owner: Int, along: Progression) -> Bool {
  any rank in 0..along.size { @owner_of(along.at(rank)) == owner }
}

// Each owner has one block, and the blocks are in the order of their owners.
pub spec fn Axis.is_in_blocks(self) -> Bool {
  every position in 1..@size { @owner_of(position - 1) <= @owner_of(position) }
}

// The comb has just this owner's positions, and numbers them as the owner's list does.
internal spec fn Axis.is_share(self, owner: Int, share: Comb) -> Bool {
  share.start >= 0 and share.end <= @size and every position: Size {
    share.has(position) == (@owner_of(position) == owner)
      and (not share.has(position) or share.index(position) == @index_of(position))
  }
}

// Whether this is the length of one round of a rotation.
spec fn Axis.is_round(self, length: Int) -> Bool {
  @rule is :rotating(block) and length == block * @owners
}
