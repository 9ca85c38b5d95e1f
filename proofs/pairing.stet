// Why a pairing's ranks match the positions of its two slices.

part of pairing

pub proof fn rank_is_paired(pairing: Pairing, rank: Int) {
  spec (source, target) = (pairing.source.at(rank), pairing.target.at(rank))

  require 0 <= rank < pairing.source.size

  claim pairing.rank_of(target) == rank and pairing.source_of(target) == source
  claim 0 <= source < 1 << 56 and 0 <= target < 1 << 56
}

// A position that gets an item has a rank.
pub proof fn has_rank(pairing: Pairing, position: Int) {
  spec rank = pairing.rank_of(position)

  claim pairing.source_of(position) == -1
    or (0 <= rank < pairing.source.size
      and pairing.target.at(rank) == position
      and pairing.source_of(position) == pairing.source.at(rank))
}

// What a position gets is inside the source, and all get something if the slice is the whole axis.
pub proof fn source_is_inside(pairing: Pairing, source_size: Int, target_size: Int, position: Int) {
  require pairing.fits(source_size, target_size), 0 <= position < target_size, source_size >= 0
  claim -1 <= pairing.source_of(position) < source_size
  claim if pairing.target.size == target_size { pairing.source_of(position) >= 0 }
}

proof fn either_way_pairs(pairing: Pairing, source: Progression, target: Progression) {
  spec last = source.size - 1

  require source.size == target.size, pairing.source.size == source.size
  require source.size == 0
    or if source.step > 0 {
      pairing.source == source and pairing.target == target
    } else {
      pairing.source.first == source.at(last)
        and pairing.source.step == -source.step
        and pairing.target.first == target.at(last)
        and pairing.target.step == -target.step
    }

  claim pairing.pairs(source, target)

  prove every index in 0..target.size {
    pairing.source_of(target.at(index)) == source.at(index)
  } by {
    rank = if source.step > 0 { index } else { last - index }
    rank_is_paired(pairing, rank)
  }

  prove every position: Size {
    pairing.source_of(position) == -1
      or any index in 0..target.size { target.at(index) == position }
  } by {
    rank = pairing.rank_of(position)
    prove pairing.source_of(position) == -1
      or target.at(if source.step > 0 { rank } else { last - rank }) == position
  }
}

proof fn combs_overlap(
  pairing: Pairing,
  from: Comb,
  to: Comb,
  source: Comb,
  target: Comb,
  found: Overlap,
) {
  require is_by_rank(source, from, pairing.source), is_by_rank(target, to, pairing.target)
  require found.is_of(source, target)
  claim pairing.is_overlap(from, to, found)

  (ranks, in_both) = (pairing.ranks_in(from, to), shared(source, target))
  prove every rank in ranks { in_both.has(rank) } by { prove source.has(rank) and target.has(rank) }
  same_members_sorted(ranks, in_both, (a, b) => a < b)
}

proof fn lanes_overlap(pairing: Pairing, source: Lane, target: Lane, found: Overlap) {
  spec (from, to) = (source.share, target.share)

  require source.along == pairing.source, target.along == pairing.target
  require found.is_along(source, target, shared_ranks(source, target))

  claim pairing.is_overlap(from, to, found)

  (ranks, in_both) = (pairing.ranks_in(from, to), shared_ranks(source, target))

  prove every rank in in_both {
    ranks.has(rank)
      and source.index(rank) == from.index(pairing.source.at(rank))
      and target.index(rank) == to.index(pairing.target.at(rank))
  }

  same_members_sorted(ranks, in_both, (a, b) => a < b)
}
