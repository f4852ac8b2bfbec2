// Gives a pair of lines its best hearing, among the scansions that the meter allows.
part proofs/hearing

import ./alliteration
import ./breach { Breach, faults_of }
import ./freedoms
import ./metrics
import ./rhyme { Rhyme }
import ./rhythm
import ./rules { AlliterationRule, LinePattern, Meter, Sounds }
import ./heard_line { Scanned, HeardLine, Stave }

// One way to scan a line, and what's found in its counted syllables.
pub data Hearing {
  marks: List<Scanned>,
  counted: HeardLine,
  rhymes: List<Rhyme>,
  breaches: List<Breach>,
}

fn Hearing.new(line: HeardLine, marks: [Scanned], pattern: LinePattern, sounds: Sounds) -> Hearing {
  require marks.size == line.syllables.size
  claim result.marks == marks and result.counted == metrics.under(line, marks)
  claim faults_of(result.breaches) == metrics.faults_in_line(result.counted, pattern, sounds)

  counted = line.under(marks)
  rhymes = rhyme.find(counted, sounds)
  var breaches = rhythm.breaches(counted, pattern)
  if pattern.rhyme is some(rule) and rhyme.breach(counted, rhymes, rule, sounds) is some(breach) {
    breaches.push(breach)
  }

  Hearing { marks, counted, rhymes, breaches }
}

// Whether it's an allowed scansion of the line, with exactly that scansion's breaches.
pub spec fn Hearing.is_of(self, line: HeardLine, pattern: LinePattern, sounds: Sounds) -> Bool {
  metrics.allows(pattern, line, @marks)
    and @counted == metrics.under(line, @marks)
    and faults_of(@breaches) == metrics.faults_in_line(@counted, pattern, sounds)
}

pub fn best(odd: HeardLine, even: HeardLine, meter: Meter, sounds: Sounds) -> (Hearing, Hearing) {
  claim result.0.is_of(odd, meter.odd_lines, sounds)
    and result.1.is_of(even, meter.even_lines, sounds)
  claim metrics.is_best_hearing(odd, result.0.marks, even, result.1.marks, meter, sounds)

  odds = best_first(odd, meter.odd_lines, sounds)
  evens = best_first(even, meter.even_lines, sounds)
  pair = best_pair(odds, evens, even.staves, meter.alliteration)
  proof best_of_these_is_best(
    odd,
    odds,
    odds[pair.odd],
    even,
    evens,
    evens[pair.even],
    meter,
    sounds,
  )
  (odds[pair.odd], evens[pair.even])
}

fn best_pair(
  odds: [Hearing],
  evens: [Hearing],
  staves: [Stave],
  wanted: AlliterationRule?,
) -> Pair {
  proved require is_best_first(odds) and is_best_first(evens)
  proved require every it in evens { has_initials_of(staves, it.counted) }
  claim 0 <= result.odd < odds.size and 0 <= result.even < evens.size
  claim breaches_in(odds[result.odd], evens[result.even], wanted) <= result.breaches
  claim every a in odds {
    every b in evens { result.breaches <= breaches_in(a, b, wanted) }
  }

  apart = Pair { odd: 0, even: 0, breaches: odds[0].breaches.size + evens[0].breaches.size }
  rule = wanted else return apart

  // Only alliteration joins the lines, so of the pairs that break it, none beats each line's own
  // best. If those two alliterate after all, they're already listed with one breach fewer.
  var pairs = alliterating_pairs(odds, evens, staves, rule)
  pairs.push(Pair { ..apart, breaches: apart.breaches + 1 })
  pairs.sort_by(it => preference(odds[it.odd].marks + evens[it.even].marks))
  pairs.sort_by(it => it.breaches)
  pairs[0]
}

// A hearing of each line, by its index, and how many breaches they have together.
data Pair { odd: Int, even: Int, breaches: Int }

// For each sound that could be the head stave, returns the best pair that alliterates on it.
fn alliterating_pairs(
  odds: [Hearing],
  evens: [Hearing],
  staves: [Stave],
  rule: AlliterationRule,
) -> List<Pair> {
  proved require is_best_first(odds) and is_best_first(evens)
  proved require every it in evens { has_initials_of(staves, it.counted) }
  claim every it in result {
    0 <= it.odd < odds.size
      and 0 <= it.even < evens.size
      and it.breaches == breaches_in(odds[it.odd], evens[it.even], rule)
  }

  claim every a in odds {
    every b in evens {
      if metrics.has_alliteration(a.counted, b.counted, rule) {
        any it in result { it.breaches <= a.breaches.size + b.breaches.size }
      }
    }
  }

  var pairs = List<Pair>()
  for at, stave in staves {
    invariant every done in staves[..at] {
      every i in 0..odds.size {
        every j in 0..evens.size {
          if alliterate_on(odds[i], evens[j], done, rule) {
            any it in pairs {
              it.breaches <= odds[i].breaches.size + evens[j].breaches.size
            }
          }
        }
      }
    }

    even = evens.find_where(it => alliteration.has_head(it.counted, stave, rule)) else continue
    odd = odds.find_where(it => alliteration.has_props(it.counted, stave, rule)) else continue
    pairs.push(Pair { odd, even, breaches: odds[odd].breaches.size + evens[even].breaches.size })
  }

  pairs
}

fn best_first(line: HeardLine, pattern: LinePattern, sounds: Sounds) -> List<Hearing> {
  claim every it in result { it.is_of(line, pattern, sounds) }
  claim is_best_first(result)
  claim stand_for_all(result, line, pattern, sounds)

  var hearings = freedoms.choices(line, pattern).map(marks => Hearing(line, marks, pattern, sounds))
  proof choices_stand_for_all(hearings, line, pattern, sounds)
  hearings.sort_by(it => preference(it.marks))
  hearings.sort_by(it => it.breaches.size)
  hearings
}

// Orders scansions that have equally many breaches.
fn preference(marks: [Scanned]) -> (Int, List<Int>) {
  (marks.count(mark => mark is not :counted), marks.map(mark => Int(mark)))
}
