// Orders readings by how many rules they break, and by nothing else.
import json { Json }
import ./fit { Fit }

pub data Ranked is Json { rank: Int, reading: Fit }

// A reading's rank is one more than the number that fit better, so ranks go 1, 1, 3. Readings that
// are tied stay in the order they came in.
pub fn rank(take fits: List<Fit>) -> List<Ranked> {
  fits.sort_by(fit => fit.breaches.size)
  counts = fits.map(fit => fit.breaches.size)
  var ranking = List<Ranked>()
  for reading in take fits {
    better = counts.count(count => count < reading.breaches.size)
    ranking.push(Ranked { rank: better + 1, reading })
  }

  ranking
}
