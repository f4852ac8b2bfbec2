// Lists the ways to make several choices.

pub spec fn is_combination<T: Exact>(picks: [T], options: [List<T>]) -> Bool {
  picks.size == options.size and every i in 0..options.size { options[i].has(picks[i]) }
}

// Returns every way to take one item from each list.
pub fn combinations<T: Equal + Copy>(options: [List<T>]) -> List<List<T>> {
  claim every picks in result { is_combination(picks, options) }
  claim every picks: List<T> {
    if is_combination(picks, options) { result.has(picks) }
  }

  var found: List<List<T>> = [[]]
  for at, items in options {
    invariant every picks: List<T> {
      if is_combination(picks, options) { found.has(picks[..at]) }
    }

    found = extended(found, items)
  }

  found
}

fn extended<T: Equal + Copy>(starts: [List<T>], items: [T]) -> List<List<T>> {
  claim every picks in result {
    any start in starts {
      any item in items { picks == start + [item] }
    }
  }

  claim every start in starts {
    every item in items { result.has(start + [item]) }
  }

  starts.flat_map(start => items.map(item => start + [item]))
}
