// Keeps links as they're worked out, since many parcels of a grid have the same rows or the same
// columns.

import ./finder { LinkFinder }
import ./route { Link }

// How many bytes are kept of an axis's survey and links. Any other links are worked out again. That
// can take longer than unpacking their items, but keeping all can outweigh the list itself.
internal const link_room = 8 << 20

// The links to one receiver along one axis. Once its room is used up, it only adds the latest.
internal type LinkCache {
  pub readonly inward: LinkFinder,
  room: Int,
  kept: Map<Size, Link> = Map(),  // By their senders.
  latest: Link? = none,
}
  claim every _, link in @kept { @inward.has_room_for(link) }
  claim if @latest is some(link) { @inward.has_room_for(link) }

internal fn LinkCache.new(take inward: LinkFinder) -> LinkCache {
  LinkCache { room: link_room - inward.footprint(), inward }
}

internal fn LinkCache.link(edit self, sender: Size) -> Link {
  claim identical(@inward, old @inward) and @inward.has_room_for(result)
  claim if (old self).is_sound() { @is_sound() and @inward.is_link(sender, result) }

  if @latest is some(link) and link.sender == sender { return link }
  if @kept.get(sender) is some(link) { return link }
  link = @inward.link(sender)
  if @room > 0 {
    @room -= link.footprint()
    @kept[sender] = link
  } else {
    @latest = link
  }

  link
}

internal fn LinkCache.has_kept_all(self) -> Bool { @latest is none }

// Each link is its sender's. This isn't a claim of the type, since guards rest on those, and
// `is_link` isn't known to return (see NOTES.md).
internal spec fn LinkCache.is_sound(self) -> Bool {
  @inward.side == :target
    and (every sender, link in @kept { @inward.is_link(sender, link) })
    and (@latest is not some(link) or @inward.is_link(link.sender, link))
}
