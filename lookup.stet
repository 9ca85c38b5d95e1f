// Looks up one owner's parcels by their senders, for a batch. In a grid, many parcels have the same
// rows or the same columns, so the links along each axis are kept as they're worked out.

part of plan

// How many bytes are kept of an axis's survey and links. Any other links are worked out again. That
// can take longer than unpacking their items, but keeping all can outweigh the list itself.
const link_room = 8 << 20

type ParcelLookup { plan: read Plan, owner: Size, rows: LinkCache, columns: LinkCache }
  claim @rows.is_for(@plan.rows, @plan.from.rows, @plan.to.rows, @owner / @plan.to.columns.owners)
  claim @columns.is_for(
    @plan.columns,
    @plan.from.columns,
    @plan.to.columns,
    @owner % @plan.to.columns.owners,
  )

fn Plan.lookup(self, owner: Size, messages: Size) -> ParcelLookup {
  claim identical(result.plan, self) and result.owner == owner

  (row_owner, column_owner) = @to.axis_owners(owner)
  ParcelLookup {
    plan: self,
    owner,
    rows: LinkCache(@rows, @from.rows, @to.rows, row_owner, messages),
    columns: LinkCache(@columns, @from.columns, @to.columns, column_owner, messages),
  }
}

fn ParcelLookup.parcel(edit self, sender: Int) -> Parcel fails Problem {
  claim identical(@plan, old @plan) and @owner == old @owner
  claim succeeds == @plan.owes(sender, @owner)
  claim if succeeds { @plan.is_parcel(sender, @owner, result) }

  if not (0 <= sender < @plan.from.owners() and @owner < @plan.to.owners()) {
    fail :unexpected_parcel(sender)
  }

  (row_owner, column_owner) = @plan.from.axis_owners(sender)
  route = Route { rows: @rows.link(row_owner), columns: @columns.link(column_owner) }
  proof links_make_route(@plan, sender, @owner, route)
  Parcel.if_needed(sender, @owner, route) else fail :unexpected_parcel(sender)
}

fn ParcelLookup.check<T: Copy + Owned>(edit self, message: Message<T>) fails Problem {
  claim identical(@plan, old @plan) and @owner == old @owner
  claim succeeds == @plan.is_due(@owner, message)

  parcel = @parcel(message.sender)
  proof parcel_facts(@plan, parcel)
  parcel.route.check_packed(message.packed.size)
}

// The links to one receiver along one axis. Once its room is used up, it only adds the latest.
type LinkCache {
  pairing: Pairing,
  from: read Axis,
  to: read Axis,
  receiver: Size,
  surveyed: Survey?,
  room: Int,
  kept: Map<Size, Link> = Map(),  // By their senders.
  latest: Link? = none,
}
  claim every sender, link in @kept {
    link.sender == sender and is_link_to(link, @pairing, @from, @to, @receiver)
  }
  claim if @latest is some(link) { is_link_to(link, @pairing, @from, @to, @receiver) }
  claim if @surveyed is some(found) {
    every rank in 0..@pairing.source.size {
      if @to.owner_of(@pairing.target.at(rank)) == @receiver {
        found.has(@from.owner_of(@pairing.source.at(rank)), rank)
      }
    }
  }

fn LinkCache.new(
  pairing: Pairing,
  from: Axis,
  to: Axis,
  receiver: Size,
  messages: Size,
) -> LinkCache {
  proved require pairing.fits(from.size, to.size)
  claim result.is_for(pairing, from, to, receiver)

  // A survey is of all the receiver's partners, so it's given up if there are far fewer messages.
  held = Lane(pairing.target, to.share(receiver))
  surveyed =
    Survey.if_needed(held, from, pairing.source, most_partners: 2 * messages, most_bytes: link_room)
  proof lane_is_held(to, receiver, held)
  LinkCache {
    pairing,
    from,
    to,
    receiver,
    surveyed,
    room: link_room - (surveyed?.footprint() else 0),
  }
}

fn LinkCache.link(edit self, sender: Size) -> Link {
  claim @is_for(old @pairing, old @from, old @to, old @receiver)
  claim result.sender == sender and is_link_to(result, @pairing, @from, @to, @receiver)

  if @latest is some(link) and link.sender == sender { return link }
  if @kept.get(sender) is some(link) { return link }
  link = Link.between(@pairing, @from, sender, @to, @receiver, @surveyed?.leads(sender))
  if @room > 0 {
    @room -= link.footprint()
    @kept[sender] = link
  } else {
    @latest = link
  }

  link
}

fn LinkCache.has_kept_all(self) -> Bool { @latest is none }

// The claims about lookups are written in these terms.

spec fn LinkCache.is_for(self, pairing: Pairing, from: Axis, to: Axis, receiver: Int) -> Bool {
  @pairing == pairing and identical(@from, from) and identical(@to, to) and @receiver == receiver
}

spec fn is_link_to(link: Link, pairing: Pairing, from: Axis, to: Axis, receiver: Int) -> Bool {
  link.receiver == receiver and link.joins(pairing, from, to)
}
