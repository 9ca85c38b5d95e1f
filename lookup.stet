// Looks up one owner's parcels by their senders, for a batch. In a grid, many parcels have the same
// rows or the same columns, so the links along each axis are kept as they're worked out.

part of plan

// How many bytes of links are kept for an axis. Any others are worked out again. That can take
// longer than unpacking their items, but keeping all can outweigh the list itself.
const link_room = 8 << 20

type ParcelLookup { plan: read Plan, owner: Size, rows: LinkCache, columns: LinkCache }
  claim @rows.is_for(@plan.rows, @plan.from.rows, @plan.to.rows, @owner / @plan.to.columns.owners)
  claim @columns.is_for(
    @plan.columns,
    @plan.from.columns,
    @plan.to.columns,
    @owner % @plan.to.columns.owners,
  )

fn Plan.lookup(self, owner: Size) -> ParcelLookup {
  claim identical(result.plan, self) and result.owner == owner

  (row_owner, column_owner) = @to.axis_owners(owner)
  ParcelLookup {
    plan: self,
    owner,
    rows: LinkCache { pairing: @rows, from: @from.rows, to: @to.rows, receiver: row_owner },
    columns: LinkCache {
      pairing: @columns,
      from: @from.columns,
      to: @to.columns,
      receiver: column_owner,
    },
  }
}

fn ParcelLookup.parcel(edit self, sender: Int) -> Parcel fails Problem {
  claim identical(@plan, old @plan) and @owner == old @owner
  claim succeeds == @plan.owes(sender, @owner)
  claim if succeeds { @plan.is_parcel(sender, @owner, result) }

  if not (0 <= sender < @plan.from.owners() and @owner < @plan.to.owners()) {
    fail :unexpected_parcel(sender)
  }

  (row_owner, column_owner) = @plan.from.axis_owners(sender)
  route = Route { rows: @rows.link(row_owner), columns: @columns.link(column_owner) }
  proof links_make_route(@plan, sender, @owner, route)
  Parcel.if_needed(sender, @owner, route) else fail :unexpected_parcel(sender)
}

fn ParcelLookup.check<T: Copy + Owned>(edit self, message: Message<T>) fails Problem {
  claim identical(@plan, old @plan) and @owner == old @owner
  claim succeeds == @plan.is_due(@owner, message)

  parcel = @parcel(message.sender)
  proof parcel_facts(@plan, parcel)
  parcel.route.check_packed(message.packed.size)
}

// The links to one receiver along one axis. Once its room is used up, it only adds the latest.
type LinkCache {
  pairing: Pairing,
  from: read Axis,
  to: read Axis,
  receiver: Size,
  room: Int = link_room,
  kept: Map<Size, Link> = Map(),  // By their senders.
  latest: Link? = none,
}
  claim every sender, link in @kept {
    link.sender == sender and is_link_to(link, @pairing, @from, @to, @receiver)
  }
  claim if @latest is some(link) { is_link_to(link, @pairing, @from, @to, @receiver) }

fn LinkCache.link(edit self, sender: Size) -> Link {
  claim @is_for(old @pairing, old @from, old @to, old @receiver)
  claim result.sender == sender and is_link_to(result, @pairing, @from, @to, @receiver)

  if @latest is some(link) and link.sender == sender { return link }
  if @kept.get(sender) is some(link) { return link }
  link = Link.between(@pairing, @from, sender, @to, @receiver)
  if @room > 0 {
    @room -= link.footprint()
    @kept[sender] = link
  } else {
    @latest = link
  }

  link
}

fn LinkCache.has_kept_all(self) -> Bool { @latest is none }

// The claims about lookups are written in these terms.

spec fn LinkCache.is_for(self, pairing: Pairing, from: Axis, to: Axis, receiver: Int) -> Bool {
  @pairing == pairing and identical(@from, from) and identical(@to, to) and @receiver == receiver
}

spec fn is_link_to(link: Link, pairing: Pairing, from: Axis, to: Axis, receiver: Int) -> Bool {
  link.receiver == receiver and link.joins(pairing, from, to)
}
