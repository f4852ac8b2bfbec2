// Internal rhyme (hending), which is between two syllables of one line.
import json { Json }
import ./breach { Breach }
import ./metrics
import ./phonology { Sound, Syllable }
import ./rules { RhymeConsonants, RhymeKind, RhymeRule, Sounds }
import ./scansion { Scansion }
import ./spelling { Span }

// `first` and `second` are positions, from 1. Each span is a vowel and the consonants that agree.
pub data Rhyme is Json { kind: RhymeKind, first: Int, second: Int, spans: List<Span> }

// Whether `found` has each of the line's rhymes, and nothing else.
pub spec fn are_the_rhymes(found: [Rhyme], scanned: Scansion, sounds: Sounds) -> Bool {
  (every it in found {
    metrics.rhyme_between(scanned, it.first - 1, it.second - 1, sounds) == it.kind
  })
    and every i in 0..scanned.syllables.size {
      every j in 0..scanned.syllables.size {
        metrics.rhyme_between(scanned, i, j, sounds) is none
          or any it in found { it.first == i + 1 and it.second == j + 1 }
      }
    }
}

// Returns every rhyme in the line, whether or not a meter asks for it.
pub fn find(scanned: Scansion, sounds: Sounds) -> List<Rhyme> {
  claim are_the_rhymes(result, scanned, sounds)

  var found = List<Rhyme>()
  for i, first in scanned.syllables {
    if not can_rhyme(first, sounds) { continue }
    for j in i + 1..scanned.syllables.size {
      second = scanned.syllables[j]
      if not can_rhyme(second, sounds) { continue }
      shared = shared_consonants(first.coda, second.coda, sounds.rhyme_consonants) else continue
      found.push(Rhyme {
        kind: if first.vowel.name == second.vowel.name { :full } else { :half },
        first: i + 1,
        second: j + 1,
        spans: [span_of(scanned, first, shared), span_of(scanned, second, shared)],
      })
    }
  }

  found
}

fn can_rhyme(syllable: Syllable, sounds: Sounds) -> Bool {
  syllable.is_stressed or not sounds.rhyme_needs_stress
}

// Returns how many consonants agree, or none if that's too few to rhyme. A syllable with no
// consonant after its vowel rhymes only with another that has none.
fn shared_consonants(a: [Sound], b: [Sound], wanted: RhymeConsonants) -> Size? {
  claim (result is not none) == metrics.consonants_agree(a, b, wanted)

  var shared = 0
  while shared < min(a.size, b.size) and a[shared].name == b[shared].name { shared += 1 }

  needed = match wanted {
    :first => 1
    :shorter => max(min(a.size, b.size), 1)
    :all => max(a.size, b.size)
  }

  if shared >= needed or (a.is_empty() and b.is_empty()) { shared } else { none }
}

fn span_of(scanned: Scansion, syllable: Syllable, consonants: Size) -> Span {
  last = syllable.coda[..consonants].last() else syllable.vowel
  scanned.line.span(syllable.vowel.start, last.end)
}

// A missing rhyme points to the syllables that could have carried it, or else to the whole line.
pub fn breach(scanned: Scansion, found: [Rhyme], rule: RhymeRule, sounds: Sounds) -> Breach? {
  proved require are_the_rhymes(found, scanned, sounds)
  claim (result is none) == metrics.has_rhyme(scanned, rule, sounds)
  claim if result is some(it) { it.rule == :rhyme and it.line == scanned.line.number }

  if found.any(rhyme => satisfies(scanned, rhyme, rule)) { return none }

  var spans = List<Span>()
  for index, syllable in scanned.syllables {
    is_placed = scanned.is_at(index, rule.first) or scanned.is_at(index, rule.second)
    if is_placed and can_rhyme(syllable, sounds) {
      spans.push(span_of(scanned, syllable, syllable.coda.size))
    }
  }

  kinds = RhymeKind.all.filter(kind => rule.kinds.has(kind)).map(kind => kind.name).join(" or ")
  Breach {
    rule: :rhyme,
    line: scanned.line.number,
    message: "The line has no {kinds} rhyme in the positions that the meter allows.",
    spans: scanned.or_whole(spans),
  }
}

fn satisfies(scanned: Scansion, rhyme: Rhyme, rule: RhymeRule) -> Bool {
  rule.kinds.has(rhyme.kind)
    and scanned.is_at(rhyme.first - 1, rule.first)
    and scanned.is_at(rhyme.second - 1, rule.second)
}
