// Internal rhyme (hending), which is between two syllables of one line.
import json { Json }
import ./breach { Breach }
import ./heard_line { HeardLine }
import ./metrics
import ./phonology { Sound, Syllable }
import ./rules { RhymeConsonants, RhymeKind, RhymeRule, Sounds }
import ./spelling { Span }

// `first` and `second` are positions, from 1. Each span is a vowel and the consonants that agree.
pub data Rhyme is Json { kind: RhymeKind, first: Int, second: Int, spans: List<Span> }

// Whether `found` has each of the line's rhymes, and nothing else.
pub spec fn are_the_rhymes(found: [Rhyme], line: HeardLine, sounds: Sounds) -> Bool {
  (every it in found {
    metrics.rhyme_between(line, it.first - 1, it.second - 1, sounds) == it.kind
  })
    and every i in 0..line.syllables.size {
      every j in 0..line.syllables.size {
        metrics.rhyme_between(line, i, j, sounds) is none
          or any it in found { it.first == i + 1 and it.second == j + 1 }
      }
    }
}

// Returns every rhyme in the line, whether or not a meter asks for it.
pub fn find(line: HeardLine, sounds: Sounds) -> List<Rhyme> {
  claim are_the_rhymes(result, line, sounds)

  var found = List<Rhyme>()
  for i, first in line.syllables {
    if not can_rhyme(first, sounds) { continue }
    for j in i + 1..line.syllables.size {
      second = line.syllables[j]
      if not can_rhyme(second, sounds) { continue }
      shared = shared_consonants(first.coda, second.coda, sounds.rhyme_consonants) else continue
      found.push(Rhyme {
        kind: if first.vowel.name == second.vowel.name { :full } else { :half },
        first: i + 1,
        second: j + 1,
        spans: [span_of(line, first, shared), span_of(line, second, shared)],
      })
    }
  }

  found
}

fn can_rhyme(syllable: Syllable, sounds: Sounds) -> Bool {
  syllable.is_stressed or not sounds.rhyme_needs_stress
}

// Returns how many consonants agree, or none if that's too few to rhyme. A syllable with no
// consonant after its vowel rhymes only with another that has none.
fn shared_consonants(a: [Sound], b: [Sound], wanted: RhymeConsonants) -> Size? {
  claim (result is not none) == metrics.consonants_agree(a, b, wanted)

  var shared = 0
  while shared < min(a.size, b.size) and a[shared].name == b[shared].name { shared += 1 }

  needed = match wanted {
    :first => 1
    :shorter => max(min(a.size, b.size), 1)
    :all => max(a.size, b.size)
  }

  if shared >= needed or (a.is_empty() and b.is_empty()) { shared } else { none }
}

fn span_of(line: HeardLine, syllable: Syllable, consonants: Size) -> Span {
  last = syllable.coda[..consonants].last() else syllable.vowel
  line.written.span(syllable.vowel.start, last.end)
}

// A missing rhyme points to the syllables that could have carried it, or else to the whole line.
pub fn breach(line: HeardLine, found: [Rhyme], rule: RhymeRule, sounds: Sounds) -> Breach? {
  proved require are_the_rhymes(found, line, sounds)
  claim (result is none) == metrics.has_rhyme(line, rule, sounds)
  claim if result is some(it) { it.rule == :rhyme and it.line == line.written.number }

  if found.any(rhyme => satisfies(line, rhyme, rule)) { return none }

  var spans = List<Span>()
  for index, syllable in line.syllables {
    is_placed = line.is_at(index, rule.first) or line.is_at(index, rule.second)
    if is_placed and can_rhyme(syllable, sounds) {
      spans.push(span_of(line, syllable, syllable.coda.size))
    }
  }

  kinds = RhymeKind.all.filter(kind => rule.kinds.has(kind)).map(kind => kind.name).join(" or ")
  Breach {
    rule: :rhyme,
    line: line.written.number,
    message: "The line has no {kinds} rhyme in the positions that the meter allows.",
    spans: line.or_whole(spans),
  }
}

fn satisfies(line: HeardLine, rhyme: Rhyme, rule: RhymeRule) -> Bool {
  rule.kinds.has(rhyme.kind)
    and line.is_at(rhyme.first - 1, rule.first)
    and line.is_at(rhyme.second - 1, rule.second)
}
