// Why the links along the two axes add up to the parcels of the whole array.

part of plan

// Where one of an owner's new items was, by its row and its column.
pub proof fn old_place(change: Plan, owner: Size, index: Int) {
  spec (from, to) = (change.from, change.to)
  spec (row_owner, column_owner) = (owner / to.columns.owners, owner % to.columns.owners)
  spec (row, column) =
    (change.to.position_of(owner, index).0, change.to.position_of(owner, index).1)
  spec width = to.columns.local_size(column_owner)

  require 0 <= index < to.local_size(owner)

  claim width > 0 and index / width < to.rows.local_size(row_owner)
  claim 0 <= row < to.rows.size and to.rows.owner_of(row) == row_owner
  claim 0 <= column < to.columns.size and to.columns.owner_of(column) == column_owner
  claim change.old_owner(owner, index) == from.owner_of(row, column)
  claim change.old_index(owner, index) == from.index_of(row, column)

  prove width > 0
  quotient_bound(index, width, to.rows.local_size(row_owner))
  is_placed(to.rows, row_owner, index / width)
  is_placed(to.columns, column_owner, index % width)
  unfold change.old_owner(owner, index)
  unfold change.old_index(owner, index)
}

proof fn links_fit(change: Plan, rows: Link, columns: Link) {
  spec (from, to) = (change.from, change.to)

  require rows.sender_size <= from.rows.size, columns.sender_size <= from.columns.size
  require rows.receiver_size <= to.rows.size, columns.receiver_size <= to.columns.size

  claim rows.sender_size * columns.sender_size <= 1 << 56
  claim rows.receiver_size * columns.receiver_size <= 1 << 56

  product_grows(rows.sender_size, columns.sender_size, from.rows.size, from.columns.size)
  product_grows(rows.receiver_size, columns.receiver_size, to.rows.size, to.columns.size)
}

proof fn links_make_route(change: Plan, sender: Size, receiver: Size, route: Route) {
  spec (from, to, rows, columns) = (change.from, change.to, route.rows, route.columns)

  require rows.joins(change.rows, from.rows, to.rows)
  require columns.joins(change.columns, from.columns, to.columns)
  require from.axis_owners(sender) == (rows.sender, columns.sender)
  require to.axis_owners(receiver) == (rows.receiver, columns.receiver)

  claim change.is_route(sender, receiver, route)

  (sources, targets) = (route.indexes(:source), route.indexes(:target))
  (row_sources, row_targets) = (rows.overlap.indexes(:source), rows.overlap.indexes(:target))
  (column_sources, column_targets) =
    (columns.overlap.indexes(:source), columns.overlap.indexes(:target))
  width = columns.receiver_size
  prove sources == crossed(row_sources, column_sources, columns.sender_size) by {
    unfold route.indexes(:source)
  }

  prove targets == crossed(row_targets, column_targets, width) by { unfold route.indexes(:target) }
  prove route.old_size() == from.local_size(sender) and route.new_size() == to.local_size(receiver)
  prove every n, target in targets {
    change.old_owner(receiver, target) == sender
      and change.old_index(receiver, target) == sources[n]
  } by {
    crossed_from(row_sources, column_sources, columns.sender_size, n)
    crossed_from(row_targets, column_targets, width, n)
    (r, c) = (n / column_targets.size, n % column_targets.size)
    index_splits(row_targets[r], column_targets[c], width)
    old_place(change, receiver, target)
    (row, column) = change.to.position_of(receiver, target)
    prove from.rows.owner_of(row) == rows.sender and from.rows.index_of(row) == row_sources[r]
    prove from.columns.owner_of(column) == columns.sender
      and from.columns.index_of(column) == column_sources[c]
    is_located(from, row, column)
  }

  prove every target in 0..to.local_size(receiver) {
    if change.old_owner(receiver, target) == sender { targets.has(target) }
  } by {
    old_place(change, receiver, target)
    (row, column) = change.to.position_of(receiver, target)
    is_located(from, row, column)
    prove row_targets.has(target / width) and column_targets.has(target % width)
    crossed_has(row_targets, column_targets, width, target / width, target % width)
  }

  unfold change.is_route(sender, receiver, route)
}

proof fn link_has_position(link: Link, pairing: Pairing, from: Axis, to: Axis, position: Size) {
  require link.joins(pairing, from, to)
  require from.owner_of(position) == link.sender, to.owner_of(position) == link.receiver
  claim link.overlap.size > 0

  axis.is_located(to, position)
  prove link.overlap.indexes(:target).has(to.index_of(position))
}

// Whether these two owners of an axis have a position in common.
spec fn have_in_common(from: Axis, sender: Int, to: Axis, receiver: Int) -> Bool {
  any position in 0..to.size {
    from.owner_of(position) == sender and to.owner_of(position) == receiver
  }
}

// If one owner owes another, they have both a row and a column in common.
proof fn owed_by_axes(change: Plan, sender: Size, receiver: Size) {
  spec (from, to) = (change.from, change.to)
  claim if change.owes(sender, receiver) {
    from.local_size(sender) > 0
      and have_in_common(
        from.rows,
        sender / from.columns.owners,
        to.rows,
        receiver / to.columns.owners,
      )
      and have_in_common(
        from.columns,
        sender % from.columns.owners,
        to.columns,
        receiver % to.columns.owners,
      )
  }

  if range_list(0, to.local_size(receiver))
        .find_where(index => change.old_owner(receiver, index) == sender)
      is some(index) {
    old_place(change, receiver, index)
    (row, column) = change.to.position_of(receiver, index)
    is_located(from, row, column)
  }
}

proof fn owed_is_paired(
  change: Plan,
  parcels: [Parcel],
  row_links: [Link],
  column_links: [Link],
  sender: Size,
  receiver: Size,
) {
  spec (old_width, new_width) = (change.from.columns.owners, change.to.columns.owners)

  require every rows in row_links { change.pairs_row(parcels, rows, column_links) }
  require sender != receiver, has_link(row_links, sender / old_width, receiver / new_width)
  require has_link(column_links, sender % old_width, receiver % new_width)

  claim has_pair(parcels, sender, receiver)
}

proof fn one_more_parcel(
  change: Plan,
  parcels: [Parcel],
  parcel: Parcel,
  row_links: [Link],
  column_links: [Link],
) {
  require every rows in row_links { change.pairs_row(parcels, rows, column_links) }
  claim every rows in row_links { change.pairs_row(parcels + [parcel], rows, column_links) }
}

// Each of an owner's new items was somewhere in the old division.
pub proof fn was_held(change: Plan, owner: Size, index: Int) {
  spec sender = change.old_owner(owner, index)

  require 0 <= index < change.to.local_size(owner)

  claim 0 <= sender < change.from.owners()
  claim 0 <= change.old_index(owner, index) < change.from.local_size(Size(sender))

  old_place(change, owner, index)
  (row, column) = change.to.position_of(owner, index)
  is_located(change.from, row, column)
}

pub proof fn parcel_is_owed(change: Plan, parcel: Parcel) {
  require change.has_parcel(parcel)
  claim change.owes(parcel.sender, parcel.receiver)

  unfold change.is_route(parcel.sender, parcel.receiver, parcel.route)
  prove change.old_owner(parcel.receiver, parcel.targets()[0]) == parcel.sender
}

// What `has_parcel` says, in the terms that other modules have.
pub proof fn parcel_places(change: Plan, parcel: Parcel) {
  spec (sender, receiver) = (parcel.sender, parcel.receiver)

  require change.has_parcel(parcel)

  claim parcel.sender_size() == change.from.local_size(sender)
  claim parcel.receiver_size() == change.to.local_size(receiver)
  claim every n, target in parcel.targets() {
    change.old_owner(receiver, target) == sender
      and change.old_index(receiver, target) == parcel.sources()[n]
  }

  claim every target in 0..change.to.local_size(receiver) {
    if change.old_owner(receiver, target) == sender { parcel.targets().has(target) }
  }
}

// A sender and a receiver each work out their parcel for themselves, and they agree on it.
pub proof fn same_route(change: Plan, sent: Parcel, awaited: Parcel) {
  require change.has_parcel(sent), change.has_parcel(awaited)
  require sent.sender == awaited.sender, sent.receiver == awaited.receiver
  claim sent.targets() == awaited.targets()

  parcel_places(change, sent)
  parcel_places(change, awaited)
  same_members_sorted(sent.targets(), awaited.targets(), (a, b) => a < b)
}

// What `is_route` says.
internal proof fn route_places(change: Plan, sender: Size, receiver: Size, route: Route) {
  spec (sources, targets) = (route.indexes(:source), route.indexes(:target))

  require change.is_route(sender, receiver, route)

  claim route.old_size() == change.from.local_size(sender)
  claim route.new_size() == change.to.local_size(receiver)
  claim every n, target in targets {
    change.old_owner(receiver, target) == sender
      and change.old_index(receiver, target) == sources[n]
  }

  claim every target in 0..change.to.local_size(receiver) {
    if change.old_owner(receiver, target) == sender { targets.has(target) }
  }
}

// A route has as many items as the receiver gets from the sender.
proof fn route_counts(change: Plan, sender: Size, receiver: Size, route: Route) {
  spec places = range_list(0, change.to.local_size(receiver))

  require change.is_route(sender, receiver, route)

  claim route.size() == places.count(index => change.old_owner(receiver, index) == sender)

  route_places(change, sender, receiver, route)
  filled = places.filter(index => change.old_owner(receiver, index) == sender)
  prove every target in route.indexes(:target) { filled.has(target) } by {
    prove places[target] == target
  }

  same_members_sorted(route.indexes(:target), filled, (a, b) => a < b)
}

// What an owner keeps and what it receives fill each of its places once.
internal proof fn sizes_add_up(change: Plan, owner: Size, staying: Route, parcels: [Parcel]) {
  spec size = change.to.local_size(owner)

  require change.is_route(owner, owner, staying), is_by_sender(parcels, change.from.owners())
  require every parcel in parcels { parcel.receiver == owner and change.has_parcel(parcel) }
  require every sender: Size {
    if change.owes(sender, owner) { has_pair(parcels, sender, owner) }
  }

  claim staying.size() + parcels.sum(parcel => parcel.targets().size) == size

  received_places(change, owner, parcels)
  places = staying.indexes(:target) + targets_of(parcels)
  prove every index in 0..size { places.has(index) } by { was_held(change, owner, index) }

  pigeonhole_in_range(places, index => index, 0, size)
  pigeonhole(range_list(0, size), index => index, places)
}

spec fn targets_of(parcels: [Parcel]) -> [Int] {
  claim result.size == parcels.sum(parcel => parcel.targets().size)

  last = parcels.last() else return []
  targets_of(parcels[..parcels.size - 1]) + last.targets()
}

// Parcels from different senders fill just the places of those senders' items, each once.
proof fn received_places(change: Plan, owner: Size, parcels: [Parcel]) {
  spec places = targets_of(parcels)

  require is_by_sender(parcels, change.from.owners())
  require every parcel in parcels { parcel.receiver == owner and change.has_parcel(parcel) }

  claim places.all_distinct(index => index) and all_below(places, change.to.local_size(owner))
  claim every index in places { has_pair(parcels, change.old_owner(owner, index), owner) }
  claim every index in 0..change.to.local_size(owner) {
    if has_pair(parcels, change.old_owner(owner, index), owner) { places.has(index) }
  }

  if parcels.last() is some(last) {
    received_places(change, owner, parcels[..parcels.size - 1])
    parcel_places(change, last)
  }
}
