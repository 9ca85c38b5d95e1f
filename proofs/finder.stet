// Why the links that have any items are those between real partners.

part of finder

// Only owners that the axes have can have anything in common.
proof fn link_is_within(link: Link, pairing: Pairing, from: Axis, to: Axis) {
  require link.joins(pairing, from, to), link.overlap.size > 0
  claim link.sender < from.owners and link.receiver < to.owners
}

proof fn link_has_rank(link: Link, pairing: Pairing, from: Axis, to: Axis, rank: Int) {
  require link.joins(pairing, from, to), 0 <= rank < pairing.source.size
  require from.owner_of(pairing.source.at(rank)) == link.sender
  require to.owner_of(pairing.target.at(rank)) == link.receiver
  claim link.overlap.size > 0

  position = pairing.target.at(rank)
  rank_is_paired(pairing, rank)
  axis.is_located(to, Size(position))
}
