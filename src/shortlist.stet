// Leaves the worse mixtures out of a ranking.
import ./ranking { Ranked }

pub type MixtureCount = Int where it >= 1

// Keeps the manuscripts' readings, and the `best` mixtures or else all of them. A mixture that ties
// with the last of those is kept too, since the order within a tie says nothing about merit.
pub fn of(take full: List<Ranked>, best: MixtureCount?) -> List<Ranked> {
  wanted = best else return full
  ranks = full.filter_map(it => if it.reading.manuscripts.is_empty() { it.rank } else { none })
  worst_rank = ranks.get(wanted - 1) else return full
  full.retain(it => not it.reading.manuscripts.is_empty() or it.rank <= worst_rank)
  full
}
