// Why cutting a ranking at one mixture's rank keeps exactly the readings that are wanted.
part of shortlist

spec fn mixture_ranks(full: [Ranked]) -> List<Int> {
  full.filter_map(it => if it.is_mixture() { it.rank } else { none })
}

proof fn mixtures_stay_in_order(full: [Ranked]) {
  require every i in 1..full.size { full[i - 1].rank <= full[i].rank }
  claim mixture_ranks(full).is_sorted()
  claim every rank in mixture_ranks(full) { full.last() is some(last) and rank <= last.rank }

  if not full.is_empty() { mixtures_stay_in_order(full[..full.size - 1]) }
}

proof fn counts_by_rank(full: [Ranked], rank: Int) {
  claim full.count(it => it.is_mixture() and it.rank < rank)
    == mixture_ranks(full).count(other => other < rank)
  claim mixtures_in(full.filter(it => survives_cut(it, rank)))
    == mixture_ranks(full).count(other => other < rank + 1)

  if not full.is_empty() { counts_by_rank(full[..full.size - 1], rank) }
}

proof fn count_below(ranks: [Int], at: Int, rank: Int) {
  require ranks.is_sorted(), 0 <= at < ranks.size
  claim (ranks.count(other => other < rank) <= at) == (rank <= ranks[at])
}
