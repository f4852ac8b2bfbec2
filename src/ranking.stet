// Orders readings by how many rules they break, and by nothing else.
import json { Json }
import ./fit { Fit }
import ./readings { Reading }

pub data Ranked is Json { rank: Int, reading: Fit }

pub fn Ranked.is_mixture(self) -> Bool {
  // Claims call this too, so it's proved against a definition that the code doesn't share.
  claim every reading: Reading {
    if @reading.is_about(reading) { result == reading.is_mixture() }
  }

  @reading.manuscripts.is_empty()
}

// A reading's rank is one more than the number that fit better, so ranks go 1, 1, 3. Readings that
// are tied stay in the order they came in.
pub fn rank(take fits: List<Fit>) -> List<Ranked> {
  // No reading is dropped, repeated or altered.
  claim is_permutation(result.map(it => it.reading), old fits)
  claim every it in result {
    it.rank == 1 + (old fits).count(other => other.breaches.size < it.reading.breaches.size)
  }

  // Equal fits are tied, and a better fit has a better rank and is listed earlier.
  claim every a in result {
    every b in result {
      (a.rank == b.rank) == (a.reading.breaches.size == b.reading.breaches.size)
    }
  }

  claim every a in result {
    every b in result {
      (a.rank < b.rank) == (a.reading.breaches.size < b.reading.breaches.size)
    }
  }

  claim every i in 1..result.size { result[i - 1].rank <= result[i].rank }

  fits.sort_by(fit => fit.breaches.size)
  counts = fits.map(fit => fit.breaches.size)
  var ranking = List<Ranked>()
  for reading in take fits {
    better = counts.count(count => count < reading.breaches.size)
    ranking.push(Ranked { rank: better + 1, reading })
  }

  ranking
}
