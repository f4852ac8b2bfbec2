import ./breach { Breach }
import ./rules { Name }
import ./samples { standings }

type BreachCount = Int where 0 <= it <= 3

// Ranks readings that have so many breaches each. Their manuscripts are A, B, C and so on.
fn rank_counts(counts: [BreachCount]) -> List<Ranked> {
  breach = Breach { rule: :rhyme, line: 1, message: "", spans: [] }
  fits = List.filled_by(counts.size, i => Fit {
    manuscripts: [Name("ABCDE"[i..i + 1])],
    breaches: List.filled(counts[i], breach),
  })

  rank(fits)
}

test "equal fits stay tied, in the order they came in" {
  expect standings(rank_counts([2, 0, 3, 2, 0])) == [
    "1 B ()",
    "1 E ()",
    "3 A (1 rhyme, 1 rhyme)",
    "3 D (1 rhyme, 1 rhyme)",
    "5 C (1 rhyme, 1 rhyme, 1 rhyme)",
  ]

  expect rank_counts([3, 3]).map(it => (it.rank, it.reading.manuscripts[0])) == [(1, "A"), (1, "B")]
  expect rank_counts([]).is_empty()
}
