// Leaves the worse mixtures out of a ranking.
part proofs/shortlist

import ./ranking { Ranked }

pub type MixtureCount = Int where it >= 1

// Keeps the manuscripts' readings, and the `best` mixtures or else all of them. A mixture that ties
// with the last of those is kept too, since the order within a tie says nothing about merit.
pub fn of(take full: List<Ranked>, best: MixtureCount?) -> List<Ranked> {
  proved require every i in 1..full.size { full[i - 1].rank <= full[i].rank }
  claim result == (old full).filter(it => is_wanted(it, old full, best))
  claim every kept in result { (old full).has(kept) }
  claim if (old full).all_distinct(it => it.reading.texts()) {
    result.all_distinct(it => it.reading.texts())
  }

  // Whatever is left out is behind every mixture that's kept.
  claim every ranked in old full {
    result.has(ranked) or every kept in result {
      if kept.is_mixture() { kept.rank < ranked.rank }
    }
  }

  // Nobody gets fewer mixtures than they asked for, unless that's all there are.
  claim result == old full or (best is some(count) and mixtures_in(result) >= count)

  wanted = best else return full
  ranks = full.filter_map(it => if it.is_mixture() { it.rank } else { none })
  worst_rank = ranks.get(wanted - 1) else return full

  // The ranks are in order, so fewer than `wanted` are ahead of exactly those up to `worst_rank`.
  proof mixtures_stay_in_order(full)
  prove every it in full { is_wanted(it, full, best) == survives_cut(it, worst_rank) } by {
    counts_by_rank(full, it.rank)
    count_below(ranks, wanted - 1, it.rank)
  }

  proof counts_by_rank(full, worst_rank)
  proof count_below(ranks, wanted - 1, worst_rank + 1)

  full.retain(it => survives_cut(it, worst_rank))
  full
}

fn survives_cut(ranked: Ranked, worst_rank: Int) -> Bool {
  not ranked.is_mixture() or ranked.rank <= worst_rank
}

// A mixture is wanted unless as many mixtures as were asked for are ahead of it.
pub spec fn is_wanted(ranked: Ranked, full: [Ranked], best: Int?) -> Bool {
  count = best else return true
  not ranked.is_mixture() or full.count(it => it.is_mixture() and it.rank < ranked.rank) < count
}

pub spec fn mixtures_in(listed: [Ranked]) -> Int { listed.count(it => it.is_mixture()) }
