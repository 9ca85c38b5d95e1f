// Why an owner's share is a comb.

part of axis

// What `locate` says of a position, in the terms that claims use.
pub proof fn is_located(axis: Axis, position: Size) {
  spec (owner, index) = (axis.owner_of(position), axis.index_of(position))

  require position < axis.size

  claim 0 <= owner < axis.owners and 0 <= index < axis.local_size(Size(owner))
  claim axis.locate(position) is some(place) and place.owner == owner and place.index == index
  claim axis.position(Size(owner), index) == position
  claim axis.position_of(Size(owner), index) == position

  unfold axis.owner_of(position)
  unfold axis.index_of(position)
}

// And what it says of an item's position.
pub proof fn is_placed(axis: Axis, owner: Size, index: Size) {
  require index < axis.local_size(owner)
  claim axis.position(owner, index) is some(position)
    and axis.owner_of(position) == owner
    and axis.index_of(position) == index
    and axis.position_of(owner, index) == position

  position_leads_back(axis, owner, index)
  if axis.position(owner, index) is some(position) { is_located(axis, position) }
}

proof fn blocks_are_in_order(axis: Axis) {
  require axis.rule is not :rotating(_)
  claim axis.is_in_blocks()

  prove every position in 1..axis.size {
    axis.owner_of(position - 1) <= axis.owner_of(position)
  } by {
    is_located(axis, position - 1)
    is_located(axis, position)
  }
}

proof fn empty_share(axis: Axis, owner: Size, share: Comb) {
  require axis.local_size(owner) == 0, share.start == 0, share.end == 0
  claim axis.is_share(owner, share)

  prove every position: Size { axis.owner_of(position) != owner } by {
    if position < axis.size { is_located(axis, position) }
  }
}

spec fn has_one_block(axis: Axis, owner: Size) -> Bool {
  axis.rule is not :rotating(block) or axis.owners == 1 or axis.local_size(owner) <= block
}

proof fn block_is_unbroken(axis: Axis, owner: Size, start: Size, index: Size) {
  require has_one_block(axis, owner), axis.position(owner, 0) == start
  require index < axis.local_size(owner)
  claim axis.position(owner, index) == start + index
}

proof fn solid_share(axis: Axis, owner: Size, share: Comb) {
  require has_one_block(axis, owner), axis.position(owner, 0) == share.start
  require share.end == share.start + axis.local_size(owner), share.end <= axis.size
  require share.width == 1 << 56
  claim axis.is_share(owner, share)

  prove every position: Size {
    if share.has(position) {
      axis.owner_of(position) == owner and axis.index_of(position) == share.index(position)
    }
  } by {
    block_is_unbroken(axis, owner, share.start, position - share.start)
    is_placed(axis, owner, position - share.start)
  }

  prove every position: Size {
    if axis.owner_of(position) == owner { share.has(position) }
  } by {
    is_located(axis, position)
    block_is_unbroken(axis, owner, share.start, axis.index_of(position))
  }
}

proof fn second_round_fits(axis: Axis, owner: Size, block: Count) {
  require axis.rule == :rotating(block), axis.local_size(owner) > block
  claim block <= block * axis.owners < axis.size
  claim owner < axis.owners and axis.position(owner, 0) == owner * block

  prove axis.position(owner, block) == (axis.owners + owner) * block
}

proof fn rotating_places(axis: Axis, block: Count, position: Size) {
  require axis.rule == :rotating(block), position < axis.size
  claim axis.owner_of(position) == position / block % axis.owners
  claim axis.index_of(position) == position / block / axis.owners * block + position % block

  is_located(axis, position)
}

proof fn rotating_share(axis: Axis, owner: Size, block: Count, share: Comb) {
  require axis.rule == :rotating(block), owner < axis.owners
  require share.start == owner * block, share.end == axis.size
  require share.width == block, share.period == block * axis.owners
  claim axis.is_share(owner, share)

  prove every position: Size {
    if share.has(position) {
      axis.owner_of(position) == owner and axis.index_of(position) == share.index(position)
    }
  } by {
    round = (position - share.start) / share.period
    rotating_places(axis, block, position)
    division_is_unique(position, block, round * axis.owners + owner, share.phase(position))
    index_splits(round, owner, axis.owners)
  }

  prove every position: Size {
    if axis.owner_of(position) == owner { share.has(position) }
  } by {
    round = position / block / axis.owners
    rotating_places(axis, block, position)
    prove position / block == round * axis.owners + owner
    prove position - share.start == round * share.period + position % block
    division_is_unique(position - share.start, share.period, round, position % block)
  }
}

// Ranks that are a whole number of rounds apart have the same owner.
proof fn owner_seen_earlier(
  axis: Axis,
  along: Progression,
  length: Int,
  round: Int,
  earlier: Int,
  rank: Int,
) {
  require along.fits(axis.size), 0 <= earlier <= rank < along.size
  require length == 1 << 56 or axis.is_round(length), length > 0
  require round > 0, round * along.stride() % length == 0, (rank - earlier) % round == 0
  claim axis.owner_of(along.at(earlier)) == axis.owner_of(along.at(rank))

  ends_bound(along, earlier)
  ends_bound(along, rank)
  whole_periods(along, round, rank - earlier, length)
  rounds = (rank - earlier) * along.step / length
  prove along.at(rank) == along.at(earlier) + rounds * length
  if length != 1 << 56 and axis.rule is :rotating(block) {
    (low, high) = (min(along.at(earlier), along.at(rank)), max(along.at(earlier), along.at(rank)))
    times = max(rounds, -rounds)
    prove high == low + times * axis.owners * block
    rotating_places(axis, block, Size(low))
    rotating_places(axis, block, Size(high))
    plus_multiple(low, times * axis.owners, block)
    plus_multiple(low / block, times, axis.owners)
  }
}

internal proof fn same_owner_each_round(axis: Axis, along: Progression, earlier: Int, rank: Int) {
  spec round = along.period_in(axis.share(0))

  require along.fits(axis.size), 0 <= earlier <= rank < along.size, (rank - earlier) % round == 0

  claim axis.owner_of(along.at(earlier)) == axis.owner_of(along.at(rank))

  owner_seen_earlier(axis, along, axis.share(0).period, round, earlier, rank)
}

internal proof fn owner_may_hold(axis: Axis, along: Progression, owner: Size, rank: Int) {
  spec position = along.at(rank)

  require 0 <= rank < along.size

  claim if axis.owner_of(position) == owner { axis.may_hold(owner, position) }
  claim if axis.rotates() and along.fits(axis.size) and axis.may_hold(owner, position) {
    axis.owner_of(position) == owner
  }
}

// The lane of an owner's share has the ranks whose positions are that owner's.
internal proof fn lane_is_held(axis: Axis, owner: Size, held: Lane) {
  require axis.is_share(owner, held.share)
  claim every rank in 0..held.along.size {
    held.has(rank) == (axis.owner_of(held.along.at(rank)) == owner)
  } by {
    ends_bound(held.along, rank)
    unfold held.has(rank)
  }
}

// Some of an owner's positions, in order, have local indexes that are in order too.
internal proof fn share_indexes(
  axis: Axis,
  owner: Size,
  share: Comb,
  positions: [Int],
  locals: [Int],
) {
  require axis.is_share(owner, share), is_rising(positions), positions.size == locals.size
  require every n, position in positions {
    share.has(position) and locals[n] == share.index(position)
  }

  claim every n, position in positions {
    axis.owner_of(position) == owner and axis.index_of(position) == locals[n]
  }

  claim all_below(locals, axis.local_size(owner)) by {
    prove every n, position in positions { 0 <= locals[n] < axis.local_size(owner) } by {
      is_located(axis, Size(position))
    }
  }

  claim is_rising(locals) by {
    prove every j in 0..locals.size {
      every i in 0..j { locals[i] < locals[j] }
    } by {
      index_rises(share, positions[i], positions[j])
    }
  }
}

// The same for some of a slice's ranks, whose local indexes fall if the slice goes backward.
internal proof fn ranked_indexes(
  axis: Axis,
  owner: Size,
  share: Comb,
  along: Progression,
  ranks: [Int],
  locals: [Int],
) {
  spec rising = facing(locals, along.step < 0)

  require axis.is_share(owner, share), is_rising(ranks), ranks.size == locals.size
  require every n, rank in ranks {
    share.has(along.at(rank)) and locals[n] == share.index(along.at(rank))
  }

  claim every n, rank in ranks {
    axis.owner_of(along.at(rank)) == owner and axis.index_of(along.at(rank)) == locals[n]
  }

  claim all_below(locals, axis.local_size(owner)) by {
    prove every n, rank in ranks { 0 <= locals[n] < axis.local_size(owner) } by {
      is_located(axis, Size(along.at(rank)))
    }
  }

  claim is_rising(rising) by {
    prove every j in 0..locals.size {
      every i in 0..j {
        if along.step < 0 { locals[j] < locals[i] } else { locals[i] < locals[j] }
      }
    } by {
      mul_monotonic(ranks[i] + 1, ranks[j], along.stride())
      (first, second) = (along.at(ranks[i]), along.at(ranks[j]))
      if along.step < 0 {
        index_rises(share, second, first)
      } else {
        index_rises(share, first, second)
      }
    }
  }
}
