// Works out one owner's links along one axis, all at once or a partner at a time. Either way, one
// survey serves for all of them.

part proofs/finder

import ./axis { Axis, owner_may_hold }
import ./lane { Lane }
import ./overlap { Side }
import ./pairing { Pairing, rank_is_paired }
import ./route { Link }
import ./survey { Limits, Survey }

internal type LinkFinder {
  pub readonly pairing: Pairing,
  pub readonly from: read Axis,
  pub readonly to: read Axis,
  pub readonly owner: Size,
  pub readonly side: Side,  // The owner's end of the links.
  surveyed: Survey? = none,
}
  claim @pairing.fits(@from.size, @to.size)
  claim if @surveyed is some(found) {
    has_every_meeting(found, @pairing, @from, @to, @owner, @side)
  }

internal fn LinkFinder.new(
  pairing: Pairing,
  from: Axis,
  to: Axis,
  owner: Size,
  side: Side,
  limits: Limits = Limits {},
) -> LinkFinder {
  proved require pairing.fits(from.size, to.size)
  claim result.is_for(pairing, from, to, owner, side)

  var finder = LinkFinder { pairing, from, to, owner, side }
  if finder.is_between_rotations() { finder.surveyed = finder.survey(finder.lane(), limits) }
  finder
}

// The owner's links that have any items, in the order of its partners.
internal fn all_links(
  pairing: Pairing,
  from: Axis,
  to: Axis,
  owner: Size,
  side: Side,
) -> List<Link> {
  proved require pairing.fits(from.size, to.size)

  claim if side is :source {
    receivers_rise(result, to) and every link in result { link.sender == owner }
  } else {
    senders_rise(result, from) and every link in result { link.receiver == owner }
  }

  claim are_links(result, pairing, from, to)
  claim every rank in 0..pairing.source.size {
    has_link_for(result, pairing, from, to, owner, side, rank)
  }

  // The survey and the partners both come from the owner's lane.
  var finder = LinkFinder { pairing, from, to, owner, side }
  (held, far) = (finder.lane(), side.opposite())
  partners = finder.axis(far).possible_owners(pairing.positions(far), held)
  if finder.is_between_rotations() { finder.surveyed = finder.survey(held, Limits {}) }
  links = finder.links(partners)
  prove every rank in 0..pairing.source.size {
    has_link_for(links, pairing, from, to, owner, side, rank)
  } by {
    partner = finder.axis(far).owner_of(pairing.positions(far).at(rank))
    if held.has(rank) and partners.find(Size(partner)) is some(n) {
      link_has_rank(links[n], pairing, from, to, rank)
    }
  }

  prove every link in links {
    if link.overlap.size > 0 { link.sender < from.owners and link.receiver < to.owners }
  } by {
    link_is_within(link, pairing, from, to)
  }

  links.into_filtered(link => link.overlap.size > 0)
}

// The ranks whose positions the owner holds, at its own end.
fn LinkFinder.lane(self) -> Lane {
  claim @is_lane(result)

  Lane(@pairing.positions(@side), @axis(@side).share(@owner))
}

fn LinkFinder.axis(self, side: Side) -> read Axis {
  if side is :source { @from } else { @to }
}

// Only then can a search be slow enough to need a survey.
fn LinkFinder.is_between_rotations(self) -> Bool { @from.rotates() and @to.rotates() }

// Surveys the owner's lane. The claim's conditions call code, so they mustn't become a
// `proved require` (see NOTES.md).
fn LinkFinder.survey(self, held: Lane, limits: Limits) -> Survey? {
  proved require held.along.size == @pairing.source.size
  claim if @is_between_rotations() and @is_lane(held) and result is some(found) {
    has_every_meeting(found, @pairing, @from, @to, @owner, @side)
  }

  far = @side.opposite()
  surveyed = Survey.if_needed(held, @axis(far), @pairing.positions(far), limits)
  proof if @is_between_rotations() and @is_lane(held) and surveyed is some(found) {
    prove every partner: Size {
      every rank in 0..@pairing.source.size {
        if may_join(@pairing, @from, @to, @owner, @side, partner, rank) { found.has(partner, rank) }
      }
    } by {
      owner_may_hold(@axis(@side), held.along, @owner, rank)
      owner_may_hold(@axis(far), @pairing.positions(far), partner, rank)
    }
  }

  surveyed
}

internal fn LinkFinder.link(self, partner: Size) -> Link {
  claim @is_link(partner, result)
  claim @has_room_for(result)

  (sender, receiver) = if @side is :source { (@owner, partner) } else { (partner, @owner) }
  Link.between(@pairing, @from, sender, @to, receiver, @surveyed?.leads(partner))
}

fn LinkFinder.links(self, partners: [Size]) -> List<Link> {
  claim result.size == partners.size and every n, link in result { @is_link(partners[n], link) }

  // The prover can't prove `map` for this closure.
  var links = List<Link>()
  links.reserve_exact(partners.size)
  for partner in partners { links.push(@link(partner)) }

  links
}

// Roughly how many bytes it takes to keep the finder.
internal fn LinkFinder.footprint(self) -> Int { @surveyed?.footprint() else 0 }

// The claims about finders are written in these terms.

internal spec fn LinkFinder.is_for(
  self,
  pairing: Pairing,
  from: Axis,
  to: Axis,
  owner: Int,
  side: Side,
) -> Bool {
  @pairing == pairing
    and identical(@from, from)
    and identical(@to, to)
    and @owner == owner
    and @side == side
}

// It's the link between the owner and this partner.
internal spec fn LinkFinder.is_link(self, partner: Int, link: Link) -> Bool {
  link.joins(@pairing, @from, @to)
    and if @side is :source {
      link.sender == @owner and link.receiver == partner
    } else {
      link.sender == partner and link.receiver == @owner
    }
}

internal spec fn LinkFinder.has_room_for(self, link: Link) -> Bool {
  link.sender_size <= @from.size and link.receiver_size <= @to.size
}

// The survey has each rank at which the owner may meet a partner.
spec fn has_every_meeting(
  found: Survey,
  pairing: Pairing,
  from: Axis,
  to: Axis,
  owner: Int,
  side: Side,
) -> Bool {
  every partner: Size {
    every rank in 0..pairing.source.size {
      if may_join(pairing, from, to, owner, side, partner, rank) { found.has(partner, rank) }
    }
  }
}

spec fn may_join(
  pairing: Pairing,
  from: Axis,
  to: Axis,
  owner: Int,
  side: Side,
  partner: Int,
  rank: Int,
) -> Bool {
  (sender, receiver) = if side is :source { (owner, partner) } else { (partner, owner) }
  from.may_hold(sender, pairing.source.at(rank)) and to.may_hold(receiver, pairing.target.at(rank))
}

// The lane has just the owner's ranks.
spec fn LinkFinder.is_lane(self, held: Lane) -> Bool {
  held.along == @pairing.positions(@side) and every rank in 0..held.along.size {
    held.has(rank) == (@axis(@side).owner_of(held.along.at(rank)) == @owner)
  }
}

// If the owner is at its end of this rank, there's a link between the rank's two owners.
internal spec fn has_link_for(
  links: [Link],
  pairing: Pairing,
  from: Axis,
  to: Axis,
  owner: Int,
  side: Side,
  rank: Int,
) -> Bool {
  (sender, receiver) =
    (from.owner_of(pairing.source.at(rank)), to.owner_of(pairing.target.at(rank)))
  owner != (if side is :source { sender } else { receiver }) or has_link(links, sender, receiver)
}

internal spec fn are_links(links: [Link], pairing: Pairing, from: Axis, to: Axis) -> Bool {
  are_within(links, from, to) and every link in links { link.joins(pairing, from, to) }
}

// The axes have each link's two owners, and room for their items.
internal spec fn are_within(links: [Link], from: Axis, to: Axis) -> Bool {
  every link in links {
    link.sender < from.owners
      and link.sender_size <= from.size
      and link.receiver < to.owners
      and link.receiver_size <= to.size
  }
}

internal spec fn has_link(links: [Link], sender: Int, receiver: Int) -> Bool {
  any link in links {
    link.sender == sender and link.receiver == receiver and link.overlap.size > 0
  }
}

internal spec fn receivers_rise(links: [Link], to: Axis) -> Bool {
  every j, link in links {
    link.receiver < to.owners and every i in 0..j { links[i].receiver < link.receiver }
  }
}

internal spec fn senders_rise(links: [Link], from: Axis) -> Bool {
  every j, link in links {
    link.sender < from.owners and every i in 0..j { links[i].sender < link.sender }
  }
}
