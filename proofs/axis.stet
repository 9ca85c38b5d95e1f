// Why an owner's share is a comb.

part of axis

// What `locate` says of a position, in the terms that claims use.
pub proof fn is_located(axis: Axis, position: Size) {
  spec (owner, index) = (axis.owner_of(position), axis.index_of(position))

  require position < axis.size

  claim 0 <= owner < axis.owners and 0 <= index < axis.local_size(Size(owner))
  claim axis.locate(position) is some(place) and place.owner == owner and place.index == index
  claim axis.position(Size(owner), index) == position
  claim axis.position_of(Size(owner), index) == position

  unfold axis.owner_of(position)
  unfold axis.index_of(position)
}

// And what it says of an item's position.
pub proof fn is_placed(axis: Axis, owner: Size, index: Size) {
  require index < axis.local_size(owner)
  claim axis.position(owner, index) is some(position)
    and axis.owner_of(position) == owner
    and axis.index_of(position) == index
    and axis.position_of(owner, index) == position

  position_leads_back(axis, owner, index)
  if axis.position(owner, index) is some(position) { is_located(axis, position) }
}

proof fn blocks_are_in_order(axis: Axis) {
  require axis.rule is not :rotating(_)
  claim axis.is_in_blocks()

  prove every position in 1..axis.size {
    axis.owner_of(position - 1) <= axis.owner_of(position)
  } by {
    is_located(axis, position - 1)
    is_located(axis, position)
  }
}

proof fn empty_share(axis: Axis, owner: Size, share: Comb) {
  require axis.local_size(owner) == 0, share.end == 0
  claim axis.is_share(owner, share)

  prove every position: Size { axis.owner_of(position) != owner } by {
    if position < axis.size { is_located(axis, position) }
  }
}

spec fn has_one_block(axis: Axis, owner: Size) -> Bool {
  axis.rule is not :rotating(block) or axis.owners == 1 or axis.local_size(owner) <= block
}

proof fn block_is_unbroken(axis: Axis, owner: Size, start: Size, index: Size) {
  require has_one_block(axis, owner), axis.position(owner, 0) == start
  require index < axis.local_size(owner)
  claim axis.position(owner, index) == start + index
}

proof fn solid_share(axis: Axis, owner: Size, share: Comb) {
  require has_one_block(axis, owner), axis.position(owner, 0) == share.start
  require share.end == share.start + axis.local_size(owner), share.end <= axis.size
  require share.width == 1 << 56
  claim axis.is_share(owner, share)

  prove every position: Size {
    if share.has(position) {
      axis.owner_of(position) == owner and axis.index_of(position) == share.index(position)
    }
  } by {
    block_is_unbroken(axis, owner, share.start, position - share.start)
    is_placed(axis, owner, position - share.start)
  }

  prove every position: Size {
    if axis.owner_of(position) == owner { share.has(position) }
  } by {
    is_located(axis, position)
    block_is_unbroken(axis, owner, share.start, axis.index_of(position))
  }
}

proof fn second_round_fits(axis: Axis, owner: Size, block: Count) {
  require axis.rule == :rotating(block), axis.local_size(owner) > block
  claim block <= block * axis.owners < axis.size
  claim owner < axis.owners and axis.position(owner, 0) == owner * block

  prove axis.position(owner, block) == (axis.owners + owner) * block
}

proof fn rotating_places(axis: Axis, block: Count, position: Size) {
  require axis.rule == :rotating(block), position < axis.size
  claim axis.owner_of(position) == position / block % axis.owners
  claim axis.index_of(position) == position / block / axis.owners * block + position % block

  is_located(axis, position)
}

proof fn rotating_share(axis: Axis, owner: Size, block: Count, share: Comb) {
  require axis.rule == :rotating(block), owner < axis.owners
  require share.start == owner * block, share.end == axis.size
  require share.width == block, share.period == block * axis.owners
  claim axis.is_share(owner, share)

  prove every position: Size {
    if share.has(position) {
      axis.owner_of(position) == owner and axis.index_of(position) == share.index(position)
    }
  } by {
    round = (position - share.start) / share.period
    rotating_places(axis, block, position)
    division_is_unique(position, block, round * axis.owners + owner, share.phase(position))
    index_splits(round, owner, axis.owners)
  }

  prove every position: Size {
    if axis.owner_of(position) == owner { share.has(position) }
  } by {
    round = position / block / axis.owners
    rotating_places(axis, block, position)
    prove position / block == round * axis.owners + owner
    prove position - share.start == round * share.period + position % block
    division_is_unique(position - share.start, share.period, round, position % block)
  }
}

// A position that's past the first joint period has the same owner as one that's within it.
proof fn owner_seen_earlier(
  axis: Axis,
  positions: Comb,
  round: Int,
  period: Count,
  position: Size,
) {
  spec earlier = positions.start + (position - positions.start) % period

  require positions.has(position), positions.start + period <= position < axis.size
  require round == 1 << 56 or axis.is_round(round), round > 0
  require period % round == 0, period % positions.period == 0

  claim positions.start <= earlier < positions.start + period
  claim positions.is_on_tooth(earlier) and axis.owner_of(earlier) == axis.owner_of(position)

  times = (position - positions.start) / period
  prove position == earlier + times * period
  teeth = period / positions.period
  prove teeth * positions.period == period
  teeth_later(positions, earlier, times * teeth)
  if axis.rule is :rotating(block) {
    rounds = period / round
    prove rounds * block * axis.owners == period
    rotating_places(axis, block, position)
    rotating_places(axis, block, earlier)
    plus_multiple(earlier, times * rounds * axis.owners, block)
    plus_multiple(earlier / block, times * rounds, axis.owners)
  }
}

// Some of an owner's positions, in order, have local indexes that are in order too.
internal proof fn share_indexes(
  axis: Axis,
  owner: Size,
  share: Comb,
  positions: [Int],
  locals: [Int],
) {
  require axis.is_share(owner, share), is_rising(positions), positions.size == locals.size
  require every n, position in positions {
    share.has(position) and locals[n] == share.index(position)
  }

  claim every n, position in positions {
    axis.owner_of(position) == owner and axis.index_of(position) == locals[n]
  }

  claim all_below(locals, axis.local_size(owner)) by {
    prove every n, position in positions { 0 <= locals[n] < axis.local_size(owner) } by {
      is_located(axis, Size(position))
    }
  }

  claim is_rising(locals) by {
    prove every j in 0..locals.size {
      every i in 0..j { locals[i] < locals[j] }
    } by {
      index_rises(share, positions[i], positions[j])
    }
  }
}
