// Looks up one owner's parcels by their senders, for a batch. In a grid, many parcels have the same
// rows or the same columns, so the links along each axis are kept as they're worked out.

part of plan

// How many bytes are kept of an axis's survey and links. Any other links are worked out again. That
// can take longer than unpacking their items, but keeping all can outweigh the list itself.
const link_room = 8 << 20

type ParcelLookup { plan: read Plan, owner: Size, rows: LinkCache, columns: LinkCache }
  claim @rows.inward.is_for(
    @plan.rows,
    @plan.from.rows,
    @plan.to.rows,
    @owner / @plan.to.columns.owners,
    :target,
  )
  claim @columns.inward.is_for(
    @plan.columns,
    @plan.from.columns,
    @plan.to.columns,
    @owner % @plan.to.columns.owners,
    :target,
  )

fn Plan.lookup(self, owner: Size, messages: Size) -> ParcelLookup {
  claim identical(result.plan, self) and result.owner == owner
  claim result.is_sound()

  // A survey is of all the owner's partners, so it's given up if there are far fewer messages.
  limits = Limits { partners: 2 * messages, bytes: link_room }
  (row_owner, column_owner) = @to.axis_owners(owner)
  rows = LinkFinder(@rows, @from.rows, @to.rows, row_owner, :target, limits)
  columns = LinkFinder(@columns, @from.columns, @to.columns, column_owner, :target, limits)
  ParcelLookup { plan: self, owner, rows: LinkCache(rows), columns: LinkCache(columns) }
}

fn ParcelLookup.parcel(edit self, sender: Int) -> Parcel fails Problem {
  claim identical(@plan, old @plan) and @owner == old @owner
  claim if (old self).is_sound() { @is_sound() and succeeds == @plan.owes(sender, @owner) }
  claim if (old self).is_sound() and succeeds { @plan.is_parcel(sender, @owner, result) }

  if not (0 <= sender < @plan.from.owners() and @owner < @plan.to.owners()) {
    fail :unexpected_parcel(sender)
  }

  (row_owner, column_owner) = @plan.from.axis_owners(sender)
  (rows, columns) = (@rows.link(row_owner), @columns.link(column_owner))
  route = Route { rows, columns }
  proof if (old self).is_sound() { links_make_route(@plan, sender, @owner, route) }
  Parcel.if_needed(sender, @owner, route) else fail :unexpected_parcel(sender)
}

fn ParcelLookup.check<T: Copy + Owned>(edit self, message: Message<T>) fails Problem {
  claim identical(@plan, old @plan) and @owner == old @owner
  claim if (old self).is_sound() { @is_sound() and succeeds == @plan.is_due(@owner, message) }

  parcel = @parcel(message.sender)
  proof if (old self).is_sound() { parcel_facts(@plan, parcel) }
  parcel.route.check_packed(message.packed.size)
}

// The links to one receiver along one axis. Once its room is used up, it only adds the latest.
type LinkCache {
  inward: LinkFinder,
  room: Int,
  kept: Map<Size, Link> = Map(),  // By their senders.
  latest: Link? = none,
}
  claim every _, link in @kept { @inward.has_room_for(link) }
  claim if @latest is some(link) { @inward.has_room_for(link) }

fn LinkCache.new(take inward: LinkFinder) -> LinkCache {
  LinkCache { room: link_room - inward.footprint(), inward }
}

fn LinkCache.link(edit self, sender: Size) -> Link {
  claim identical(@inward, old @inward) and @inward.has_room_for(result)
  claim if (old self).is_sound() { @is_sound() and @inward.is_link(sender, result) }

  if @latest is some(link) and link.sender == sender { return link }
  if @kept.get(sender) is some(link) { return link }
  link = @inward.link(sender)
  if @room > 0 {
    @room -= link.footprint()
    @kept[sender] = link
  } else {
    @latest = link
  }

  link
}

fn LinkCache.has_kept_all(self) -> Bool { @latest is none }

// The claims about lookups are written in these terms.

spec fn ParcelLookup.is_sound(self) -> Bool { @rows.is_sound() and @columns.is_sound() }

// Each link is its sender's. This isn't a claim of the type, since guards rest on those, and
// `is_link` isn't known to return (see NOTES.md).
spec fn LinkCache.is_sound(self) -> Bool {
  @inward.side == :target
    and (every sender, link in @kept { @inward.is_link(sender, link) })
    and (@latest is not some(link) or @inward.is_link(link.sender, link))
}
