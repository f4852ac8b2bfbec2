// Finds the best scansions of a pair of lines, among those that the meter allows.
part proofs/best_scansion

import ./alliteration
import ./breach { Breach, faults_of }
import ./freedoms
import ./heard_line { HeardLine, Stave }
import ./metrics
import ./rhyme { Rhyme }
import ./rhythm
import ./rules { AlliterationRule, LinePattern, Meter, Sounds }
import ./scansion { Scansion }

// One scansion of a line, and what's found in its counted syllables.
pub data LineFit {
  scansion: Scansion,
  counted: HeardLine,
  rhymes: List<Rhyme>,
  breaches: List<Breach>,
}

fn LineFit.new(
  line: HeardLine,
  scansion: Scansion,
  pattern: LinePattern,
  sounds: Sounds,
) -> LineFit {
  require scansion.size == line.syllables.size
  claim result.scansion == scansion and result.counted == metrics.under(line, scansion)
  claim faults_of(result.breaches) == metrics.faults_in_line(result.counted, pattern, sounds)

  counted = line.under(scansion)
  rhymes = rhyme.find(counted, sounds)
  var breaches = rhythm.breaches(counted, pattern)
  if pattern.rhyme is some(rule) and rhyme.breach(counted, rhymes, rule, sounds) is some(breach) {
    breaches.push(breach)
  }

  LineFit { scansion, counted, rhymes, breaches }
}

// Whether it's an allowed scansion of the line, with exactly that scansion's breaches.
pub spec fn LineFit.is_of(self, line: HeardLine, pattern: LinePattern, sounds: Sounds) -> Bool {
  metrics.allows(pattern, line, @scansion)
    and @counted == metrics.under(line, @scansion)
    and faults_of(@breaches) == metrics.faults_in_line(@counted, pattern, sounds)
}

pub fn find(odd: HeardLine, even: HeardLine, meter: Meter, sounds: Sounds) -> (LineFit, LineFit) {
  claim result.0.is_of(odd, meter.odd_lines, sounds)
    and result.1.is_of(even, meter.even_lines, sounds)
  claim metrics.are_best_scansions(odd, result.0.scansion, even, result.1.scansion, meter, sounds)

  odds = best_first(odd, meter.odd_lines, sounds)
  evens = best_first(even, meter.even_lines, sounds)
  pair = best_pair(odds, evens, even.staves, meter.alliteration)
  proof best_of_these_is_best(
    odd,
    odds,
    odds[pair.odd],
    even,
    evens,
    evens[pair.even],
    meter,
    sounds,
  )
  (odds[pair.odd], evens[pair.even])
}

fn best_pair(
  odds: [LineFit],
  evens: [LineFit],
  staves: [Stave],
  wanted: AlliterationRule?,
) -> Pair {
  proved require is_best_first(odds) and is_best_first(evens)
  proved require every it in evens { has_initials_of(staves, it.counted) }
  claim 0 <= result.odd < odds.size and 0 <= result.even < evens.size
  claim breaches_in(odds[result.odd], evens[result.even], wanted) <= result.breaches
  claim every a in odds {
    every b in evens { result.breaches <= breaches_in(a, b, wanted) }
  }

  apart = Pair { odd: 0, even: 0, breaches: odds[0].breaches.size + evens[0].breaches.size }
  rule = wanted else return apart

  // Only alliteration joins the lines, so of the pairs that break it, none beats each line's own
  // best. If those two alliterate after all, they're already listed with one breach fewer.
  var pairs = alliterating_pairs(odds, evens, staves, rule)
  pairs.push(Pair { ..apart, breaches: apart.breaches + 1 })
  pairs.sort_by(it => preference(odds[it.odd].scansion + evens[it.even].scansion))
  pairs.sort_by(it => it.breaches)
  pairs[0]
}

// A fit of each line, by its index, and how many breaches they have together.
data Pair { odd: Int, even: Int, breaches: Int }

// For each sound that could be the head stave, returns the best pair that alliterates on it.
fn alliterating_pairs(
  odds: [LineFit],
  evens: [LineFit],
  staves: [Stave],
  rule: AlliterationRule,
) -> List<Pair> {
  proved require is_best_first(odds) and is_best_first(evens)
  proved require every it in evens { has_initials_of(staves, it.counted) }
  claim every it in result {
    0 <= it.odd < odds.size
      and 0 <= it.even < evens.size
      and it.breaches == breaches_in(odds[it.odd], evens[it.even], rule)
  }

  claim every a in odds {
    every b in evens {
      if metrics.has_alliteration(a.counted, b.counted, rule) {
        any it in result { it.breaches <= a.breaches.size + b.breaches.size }
      }
    }
  }

  var pairs = List<Pair>()
  for at, stave in staves {
    invariant every done in staves[..at] {
      every i in 0..odds.size {
        every j in 0..evens.size {
          if alliterate_on(odds[i], evens[j], done, rule) {
            any it in pairs {
              it.breaches <= odds[i].breaches.size + evens[j].breaches.size
            }
          }
        }
      }
    }

    even = evens.find_where(it => alliteration.has_head(it.counted, stave, rule)) else continue
    odd = odds.find_where(it => alliteration.has_props(it.counted, stave, rule)) else continue
    pairs.push(Pair { odd, even, breaches: odds[odd].breaches.size + evens[even].breaches.size })
  }

  pairs
}

fn best_first(line: HeardLine, pattern: LinePattern, sounds: Sounds) -> List<LineFit> {
  claim every it in result { it.is_of(line, pattern, sounds) }
  claim is_best_first(result)
  claim stand_for_all(result, line, pattern, sounds)

  var fits =
    freedoms.choices(line, pattern).map(scansion => LineFit(line, scansion, pattern, sounds))
  proof choices_stand_for_all(fits, line, pattern, sounds)
  fits.sort_by(it => preference(it.scansion))
  fits.sort_by(it => it.breaches.size)
  fits
}

// Orders scansions that have equally many breaches.
fn preference(scansion: Scansion) -> (Int, List<Int>) {
  (scansion.count(it => it is not :counted), scansion.map(it => Int(it)))
}
