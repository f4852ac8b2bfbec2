// Gives a pair of lines its best hearing, among the scansions that the meter allows.
import ./alliteration
import ./breach { Breach }
import ./freedoms
import ./rhyme { Rhyme }
import ./rhythm
import ./rules { AlliterationRule, LinePattern, Meter, Sounds }
import ./scansion { Scanned, Scansion, Stave }

// One way to scan a line, and what's found in its counted syllables.
pub data Hearing {
  marks: List<Scanned>,
  counted: Scansion,
  rhymes: List<Rhyme>,
  breaches: List<Breach>,
}

fn Hearing.new(line: Scansion, marks: [Scanned], pattern: LinePattern, sounds: Sounds) -> Hearing {
  counted = line.under(marks)
  rhymes = rhyme.find(counted, sounds)
  var breaches = rhythm.breaches(counted, pattern)
  if pattern.rhyme is some(rule) and rhyme.breach(counted, rhymes, rule, sounds) is some(breach) {
    breaches.push(breach)
  }

  Hearing { marks, counted, rhymes, breaches }
}

pub fn best(odd: Scansion, even: Scansion, meter: Meter, sounds: Sounds) -> (Hearing, Hearing) {
  odds = best_first(odd, meter.odd_lines, sounds)
  evens = best_first(even, meter.even_lines, sounds)

  rule = meter.alliteration else return (odds[0], evens[0])

  // Only alliteration joins the lines, so of the pairs that break it, none beats each line's own
  // best. If those two alliterate after all, they're already listed with one breach fewer.
  var pairs = alliterating_pairs(odds, evens, even.staves, rule)
  pairs.push(Pair { odd: 0, even: 0, breaches: odds[0].breaches.size + evens[0].breaches.size + 1 })
  pairs.sort_by(it => (it.breaches, preference(odds[it.odd].marks + evens[it.even].marks)))
  (odds[pairs[0].odd], evens[pairs[0].even])
}

// A hearing of each line, by its index, and how many breaches they have together.
data Pair { odd: Int, even: Int, breaches: Int }

// For each sound that could be the head stave, returns the best pair that alliterates on it.
fn alliterating_pairs(
  odds: [Hearing],
  evens: [Hearing],
  staves: [Stave],
  rule: AlliterationRule,
) -> List<Pair> {
  var pairs = List<Pair>()
  for stave in staves {
    even =
      evens.find_where(it => alliteration.has_head(it.counted, stave.initial, rule)) else continue
    odd = odds.find_where(it => alliteration.has_props(it.counted, stave.initial, rule))
      else continue
    pairs.push(Pair { odd, even, breaches: odds[odd].breaches.size + evens[even].breaches.size })
  }

  pairs
}

fn best_first(line: Scansion, pattern: LinePattern, sounds: Sounds) -> List<Hearing> {
  var hearings = freedoms.choices(line, pattern).map(marks => Hearing(line, marks, pattern, sounds))
  hearings.sort_by(it => (it.breaches.size, preference(it.marks)))
  hearings
}

// Orders scansions that have equally many breaches.
fn preference(marks: [Scanned]) -> (Int, List<Int>) {
  (marks.count(mark => mark is not :counted), marks.map(mark => Int(mark)))
}
