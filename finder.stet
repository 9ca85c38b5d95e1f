// Works out one owner's links along one axis, a partner at a time, with one survey for all of them.

import ./axis { Axis, lane_is_held, owner_may_hold }
import ./lane { Lane }
import ./overlap { Side }
import ./pairing { Pairing }
import ./route { Link }
import ./survey { Limits, Survey }

internal type LinkFinder {
  pub readonly pairing: Pairing,
  pub readonly from: read Axis,
  pub readonly to: read Axis,
  pub readonly owner: Size,
  pub readonly side: Side,  // The owner's end of the links.
  surveyed: Survey?,
}
  claim if @surveyed is some(found) {
    every partner: Size {
      every rank in 0..@pairing.source.size {
        if may_join(@pairing, @from, @to, @owner, @side, partner, rank) { found.has(partner, rank) }
      }
    }
  }

internal fn LinkFinder.new(
  pairing: Pairing,
  from: Axis,
  to: Axis,
  owner: Size,
  side: Side,
  limits: Limits = Limits {},
) -> LinkFinder {
  proved require pairing.fits(from.size, to.size)
  claim result.is_for(pairing, from, to, owner, side)

  surveyed = if not (from.rotates() and to.rotates()) {
    none
  } else if side is :source {
    held = Lane(pairing.source, from.share(owner))
    proof lane_is_held(from, owner, held)
    Survey.if_needed(held, to, pairing.target, limits)
  } else {
    held = Lane(pairing.target, to.share(owner))
    proof lane_is_held(to, owner, held)
    Survey.if_needed(held, from, pairing.source, limits)
  }

  prove every partner: Size {
    every rank in 0..pairing.source.size {
      if surveyed is some(found) and may_join(pairing, from, to, owner, side, partner, rank) {
        found.has(partner, rank)
      }
    }
  } by {
    owner_may_hold(from, pairing.source, if side is :source { owner } else { partner }, rank)
    owner_may_hold(to, pairing.target, if side is :source { partner } else { owner }, rank)
  }

  LinkFinder { pairing, from, to, owner, side, surveyed }
}

internal fn LinkFinder.link(self, partner: Size) -> Link {
  claim @is_link(partner, result)
  claim @has_room_for(result)

  (sender, receiver) = if @side is :source { (@owner, partner) } else { (partner, @owner) }
  Link.between(@pairing, @from, sender, @to, receiver, @surveyed?.leads(partner))
}

internal fn LinkFinder.links(self, partners: [Size]) -> List<Link> {
  claim result.size == partners.size and every n, link in result { @is_link(partners[n], link) }

  // The prover can't prove `map` for this closure.
  var links = List<Link>()
  links.reserve_exact(partners.size)
  for partner in partners { links.push(@link(partner)) }

  links
}

// Roughly how many bytes it takes to keep the finder.
internal fn LinkFinder.footprint(self) -> Int { @surveyed?.footprint() else 0 }

// The claims about finders are written in these terms.

internal spec fn LinkFinder.is_for(
  self,
  pairing: Pairing,
  from: Axis,
  to: Axis,
  owner: Int,
  side: Side,
) -> Bool {
  @pairing == pairing
    and identical(@from, from)
    and identical(@to, to)
    and @owner == owner
    and @side == side
}

// It's the link between the owner and this partner.
internal spec fn LinkFinder.is_link(self, partner: Int, link: Link) -> Bool {
  link.joins(@pairing, @from, @to)
    and if @side is :source {
      link.sender == @owner and link.receiver == partner
    } else {
      link.sender == partner and link.receiver == @owner
    }
}

internal spec fn LinkFinder.has_room_for(self, link: Link) -> Bool {
  link.sender_size <= @from.size and link.receiver_size <= @to.size
}

spec fn may_join(
  pairing: Pairing,
  from: Axis,
  to: Axis,
  owner: Int,
  side: Side,
  partner: Int,
  rank: Int,
) -> Bool {
  (sender, receiver) = if side is :source { (owner, partner) } else { (partner, owner) }
  from.may_hold(sender, pairing.source.at(rank)) and to.may_hold(receiver, pairing.target.at(rank))
}
