// Why the links along the two axes add up to the parcels of the whole array.

part of plan

// Where one of an owner's new items was, by its row and its column.
pub proof fn old_place(change: Plan, owner: Size, index: Int) {
  spec (from, to) = (change.from, change.to)
  spec (row_owner, column_owner) = (owner / to.columns.owners, owner % to.columns.owners)
  spec (row, column) =
    (change.to.position_of(owner, index).0, change.to.position_of(owner, index).1)
  spec width = to.columns.local_size(column_owner)

  require 0 <= index < to.local_size(owner)

  claim width > 0 and index / width < to.rows.local_size(row_owner)
  claim 0 <= row < to.rows.size and to.rows.owner_of(row) == row_owner
  claim 0 <= column < to.columns.size and to.columns.owner_of(column) == column_owner
  claim change.old_owner(owner, index)
    == from.owner_of(change.old_row(row), change.old_column(column))
  claim change.old_index(owner, index)
    == from.index_of(change.old_row(row), change.old_column(column))

  prove width > 0
  is_placed(to.rows, row_owner, index / width)
}

spec fn Plan.old_cell(self, owner: Size, index: Int) -> (Int, Int) {
  (row, column) = @to.position_of(owner, index)
  (@old_row(row), @old_column(column))
}

proof fn links_fit(change: Plan, rows: Link, columns: Link) {
  spec (from, to) = (change.from, change.to)

  require rows.sender_size <= from.rows.size, columns.sender_size <= from.columns.size
  require rows.receiver_size <= to.rows.size, columns.receiver_size <= to.columns.size

  claim rows.sender_size * columns.sender_size <= 1 << 56
  claim rows.receiver_size * columns.receiver_size <= 1 << 56
}

proof fn links_make_route(change: Plan, sender: Size, receiver: Size, route: Route) {
  spec (from, to, rows, columns) = (change.from, change.to, route.rows, route.columns)

  require rows.joins(change.rows, from.rows, to.rows)
  require columns.joins(change.columns, from.columns, to.columns)
  require from.axis_owners(sender) == (rows.sender, columns.sender)
  require to.axis_owners(receiver) == (rows.receiver, columns.receiver)

  claim change.is_route(sender, receiver, route)

  (sources, targets) = (route.indexes(:source), route.indexes(:target))
  (row_sources, row_targets) = (rows.overlap.indexes(:source), rows.overlap.indexes(:target))
  (column_sources, column_targets) =
    (columns.overlap.indexes(:source), columns.overlap.indexes(:target))
  width = columns.receiver_size
  prove sources == crossed(row_sources, column_sources, columns.sender_size) by {
    unfold route.indexes(:source)
  }

  prove targets == crossed(row_targets, column_targets, width) by { unfold route.indexes(:target) }
  prove rows.is_backward == change.rows.is_backward()
    and columns.is_backward == change.columns.is_backward()
  prove route.old_size() == from.local_size(sender) and route.new_size() == to.local_size(receiver)
  prove every n, target in targets {
    change.old_owner(receiver, target) == sender
      and change.old_index(receiver, target) == sources[n]
  } by {
    crossed_from(row_sources, column_sources, columns.sender_size, n)
    crossed_from(row_targets, column_targets, width, n)
    (r, c) = (n / column_targets.size, n % column_targets.size)
    index_splits(row_targets[r], column_targets[c], width)
    old_place(change, receiver, target)
    (row, column) = change.old_cell(receiver, target)
    prove from.rows.owner_of(row) == rows.sender and from.rows.index_of(row) == row_sources[r]
    prove from.columns.owner_of(column) == columns.sender
      and from.columns.index_of(column) == column_sources[c]
    is_located(from, row, column)
  }

  prove every target in 0..to.local_size(receiver) {
    if change.old_owner(receiver, target) == sender { targets.has(target) }
  } by {
    old_place(change, receiver, target)
    (row, column) = change.old_cell(receiver, target)
    is_located(from, row, column)
    prove row_targets.has(target / width) and column_targets.has(target % width)
    crossed_has(row_targets, column_targets, width, target / width, target % width)
  }

  unfold change.is_route(sender, receiver, route)
}

// Whether any position goes from the one owner of an axis to the other.
spec fn have_in_common(pairing: Pairing, from: Axis, sender: Int, to: Axis, receiver: Int) -> Bool {
  any rank in 0..pairing.source.size {
    from.owner_of(pairing.source.at(rank)) == sender
      and to.owner_of(pairing.target.at(rank)) == receiver
  }
}

// If one owner owes another, they have both a row and a column in common.
proof fn owed_by_axes(change: Plan, sender: Size, receiver: Size) {
  spec (from, to, rows, columns) = (change.from, change.to, change.rows, change.columns)
  claim if change.owes(sender, receiver) {
    from.holds(sender, rows.source, columns.source)
      and to.holds(receiver, rows.target, columns.target)
      and have_in_common(
        rows,
        from.rows,
        sender / from.columns.owners,
        to.rows,
        receiver / to.columns.owners,
      )
      and have_in_common(
        columns,
        from.columns,
        sender % from.columns.owners,
        to.columns,
        receiver % to.columns.owners,
      )
  }

  if range_list(0, to.local_size(receiver))
        .find_where(index => change.old_owner(receiver, index) == sender)
      is some(index) {
    old_place(change, receiver, index)
    (row, column) = change.to.position_of(receiver, index)
    is_located(from, change.old_row(row), change.old_column(column))
  }
}

proof fn owed_is_paired(
  change: Plan,
  parcels: [Parcel],
  row_links: [Link],
  column_links: [Link],
  sender: Size,
  receiver: Size,
) {
  spec (old_width, new_width) = (change.from.columns.owners, change.to.columns.owners)

  require every rows in row_links { change.pairs_row(parcels, rows, column_links) }
  require sender != receiver, has_link(row_links, sender / old_width, receiver / new_width)
  require has_link(column_links, sender % old_width, receiver % new_width)

  claim has_pair(parcels, sender, receiver)
}

proof fn one_more_parcel(
  change: Plan,
  parcels: [Parcel],
  parcel: Parcel,
  row_links: [Link],
  column_links: [Link],
) {
  require every rows in row_links { change.pairs_row(parcels, rows, column_links) }
  claim every rows in row_links { change.pairs_row(parcels + [parcel], rows, column_links) }
}

// Each place of the target slice gets an item that was somewhere in the source.
pub proof fn was_held(change: Plan, owner: Size, index: Int) {
  spec sender = change.old_owner(owner, index)
  spec (row, column) =
    (change.to.position_of(owner, index).0, change.to.position_of(owner, index).1)

  require 0 <= index < change.to.local_size(owner)

  claim -1 <= sender < change.from.owners() and (sender >= 0 or not change.fills_target())
  claim (sender >= 0) == (change.old_row(row) >= 0 and change.old_column(column) >= 0)
  claim if sender >= 0 {
    0 <= change.old_index(owner, index) < change.from.local_size(Size(sender))
  }

  source_is_inside(change.rows, change.from.rows.size, change.to.rows.size, row)
  source_is_inside(change.columns, change.from.columns.size, change.to.columns.size, column)
  if sender >= 0 {
    division.leads_back(change.from, change.old_row(row), change.old_column(column))
  }
}

// No item is copied to two positions.
pub proof fn one_partner(change: Plan, row: Int, column: Int, other_row: Int, other_column: Int) {
  require 0 <= change.old_row(row) == change.old_row(other_row)
  require 0 <= change.old_column(column) == change.old_column(other_column)
  claim row == other_row and column == other_column
}

pub proof fn parcel_is_owed(change: Plan, parcel: Parcel) {
  require change.has_parcel(parcel)
  claim change.owes(parcel.sender, parcel.receiver)

  prove change.old_owner(parcel.receiver, parcel.targets()[0]) == parcel.sender
}

// What `has_parcel` says, in the terms that other modules have.
pub proof fn parcel_places(change: Plan, parcel: Parcel) {
  spec (sender, receiver) = (parcel.sender, parcel.receiver)

  require change.has_parcel(parcel)

  claim parcel.sender_size() == change.from.local_size(sender)
  claim parcel.receiver_size() == change.to.local_size(receiver)
  claim if change.is_forward() { is_rising(parcel.targets()) }
  claim every n, target in parcel.targets() {
    change.old_owner(receiver, target) == sender
      and change.old_index(receiver, target) == parcel.sources()[n]
  }

  claim every target in 0..change.to.local_size(receiver) {
    if change.old_owner(receiver, target) == sender { parcel.targets().has(target) }
  }
}

// A sender and a receiver each work out their parcel for themselves, and they agree on it.
pub proof fn same_route(change: Plan, sent: Parcel, awaited: Parcel) {
  require change.has_parcel(sent), change.has_parcel(awaited)
  require sent.sender == awaited.sender, sent.receiver == awaited.receiver
  claim sent.targets() == awaited.targets()

  parcel_places(change, sent)
  parcel_places(change, awaited)
  has_sources_of(change, sent, awaited)
  has_sources_of(change, awaited, sent)
  same_members_sorted(sent.sources(), awaited.sources(), (a, b) => a < b)
}

// A parcel's size and places follow from its two owners, however it was worked out.
pub proof fn parcel_facts(change: Plan, parcel: Parcel) {
  spec (sender, receiver) = (parcel.sender, parcel.receiver)

  require change.has_parcel(parcel)

  claim parcel.size() == change.count_from(sender, receiver)
  claim parcel.receiver_size() == change.to.local_size(receiver)
  claim every target in parcel.targets() { change.old_owner(receiver, target) == sender }
  claim every other: Parcel {
    if change.is_parcel(sender, receiver, other) { other.targets() == parcel.targets() }
  } by {
    same_route(change, other, parcel)
  }

  route_counts(change, sender, receiver, parcel.route)
}

proof fn has_sources_of(change: Plan, parcel: Parcel, other: Parcel) {
  require change.has_parcel(parcel), change.has_parcel(other)
  require parcel.sender == other.sender, parcel.receiver == other.receiver
  claim every source in other.sources() { parcel.sources().has(source) }

  parcel_places(change, parcel)
  parcel_places(change, other)
}

// What `is_route` says.
internal proof fn route_places(change: Plan, sender: Size, receiver: Size, route: Route) {
  spec (sources, targets) = (route.indexes(:source), route.indexes(:target))

  require change.is_route(sender, receiver, route)

  claim route.old_size() == change.from.local_size(sender)
  claim route.new_size() == change.to.local_size(receiver)
  claim every n, target in targets {
    change.old_owner(receiver, target) == sender
      and change.old_index(receiver, target) == sources[n]
  }

  claim every target in 0..change.to.local_size(receiver) {
    if change.old_owner(receiver, target) == sender { targets.has(target) }
  }
}

// A route has as many items as the receiver gets from the sender.
proof fn route_counts(change: Plan, sender: Size, receiver: Size, route: Route) {
  spec places = range_list(0, change.to.local_size(receiver))

  require change.is_route(sender, receiver, route)

  claim route.size() == places.count(index => change.old_owner(receiver, index) == sender)

  route_places(change, sender, receiver, route)
  filled = places.filter(index => change.old_owner(receiver, index) == sender)
  prove every target in route.indexes(:target) { filled.has(target) } by {
    prove places[target] == target
  }

  pigeonhole(route.indexes(:target), index => index, filled)
  pigeonhole(filled, index => index, route.indexes(:target))
}

// What an owner keeps and what it receives fill each of its places once.
internal proof fn sizes_add_up(change: Plan, owner: Size, staying: Route, parcels: [Parcel]) {
  spec size = change.to.local_size(owner)

  require change.fills_target()
  require change.is_route(owner, owner, staying), is_by_sender(parcels, change.from.owners())
  require every parcel in parcels { parcel.receiver == owner and change.has_parcel(parcel) }
  require every sender: Size {
    if change.owes(sender, owner) { has_pair(parcels, sender, owner) }
  }

  claim staying.size() + parcels.sum(parcel => parcel.targets().size) == size

  received_places(change, owner, parcels)
  places = staying.indexes(:target) + targets_of(parcels)
  prove every index in 0..size { places.has(index) } by { was_held(change, owner, index) }

  pigeonhole_in_range(places, index => index, 0, size)
  pigeonhole(range_list(0, size), index => index, places)
}

spec fn targets_of(parcels: [Parcel]) -> [Int] {
  claim result.size == parcels.sum(parcel => parcel.targets().size)

  last = parcels.last() else return []
  targets_of(parcels[..parcels.size - 1]) + last.targets()
}

// Parcels from different senders fill just the places of those senders' items, each once.
proof fn received_places(change: Plan, owner: Size, parcels: [Parcel]) {
  spec places = targets_of(parcels)

  require is_by_sender(parcels, change.from.owners())
  require every parcel in parcels { parcel.receiver == owner and change.has_parcel(parcel) }

  claim places.all_distinct(index => index) and all_below(places, change.to.local_size(owner))
  claim every index in places { has_pair(parcels, change.old_owner(owner, index), owner) }
  claim every index in 0..change.to.local_size(owner) {
    if has_pair(parcels, change.old_owner(owner, index), owner) { places.has(index) }
  }

  if parcels.last() is some(last) {
    received_places(change, owner, parcels[..parcels.size - 1])
    parcel_places(change, last)
  }
}
