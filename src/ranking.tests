import ./breach { Breach }
import ./rules { Name }

type BreachCount = Int where 0 <= it <= 3

// Ranks readings that have so many breaches each, and returns each one's index and rank.
fn ranks(counts: [BreachCount]) -> List<Text> {
  breach = Breach { rule: :rhyme, line: 1, message: "", spans: [] }
  fits = List.filled_by(counts.size, i => Fit {
    manuscripts: [Name("{i}")],
    breaches: List.filled(counts[i], breach),
  })

  rank(fits).map(it => "{it.reading.manuscripts[0]} is {it.rank}")
}

test "equal fits stay tied, in the order they came in" {
  expect ranks([2, 0, 3, 2, 0]) == ["1 is 1", "4 is 1", "0 is 3", "3 is 3", "2 is 5"]
  expect ranks([3, 3]) == ["0 is 1", "1 is 1"]
  expect ranks([]).is_empty()
}
