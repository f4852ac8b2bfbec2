// What it means to keep each of a meter's rules, as README.md and NOTES.md define them. None of
// this runs. The judge is proved to agree with it, so it mustn't call the judge's own helpers.
import ./breach { Rule }
import ./phonology { Sound, Syllable }
import ./rules {
  AlliterationRule, LinePattern, Position, RhymeConsonants, RhymeKind, RhymeRule, Sounds,
}
import ./scansion { Scansion, Stave }

// A position counts from 1 at the start of the line, or from -1 at its end.
pub spec fn stands_at(line: Scansion, index: Int, position: Int) -> Bool {
  0 <= index < line.syllables.size
    and (position == index + 1 or position == index - line.syllables.size)
}

pub spec fn is_placed(line: Scansion, index: Int, positions: [Position]) -> Bool {
  positions.is_empty() or any position in positions { stands_at(line, index, position) }
}

pub spec fn has_syllable(line: Scansion, position: Int, is_stressed: Bool) -> Bool {
  any index, syllable in line.syllables {
    stands_at(line, index, position) and syllable.is_stressed == is_stressed
  }
}

// The rule, if it's broken, and otherwise nothing.
pub spec fn unless(is_kept: Bool, rule: Rule) -> List<Rule> {
  if is_kept { [] } else { [rule] }
}

// A rule of stress is listed once for each position that breaks it.
pub spec fn broken_rhythm(line: Scansion, pattern: LinePattern) -> List<Rule> {
  unless(pattern.syllables.min <= line.syllables.size <= pattern.syllables.max, :syllable_count)
    + pattern.stressed
      .filter(at => not has_syllable(line, at, true))
      .map(_ => Rule.stressed_position)
    + pattern.unstressed
      .filter(at => not has_syllable(line, at, false))
      .map(_ => Rule.unstressed_position)
}

// Whether both runs have at least `count` sounds, and agree in those.
pub spec fn begin_alike(a: [Sound], b: [Sound], count: Int) -> Bool {
  count <= a.size and count <= b.size and every i in 0..count { a[i].name == b[i].name }
}

pub spec fn consonants_agree(a: [Sound], b: [Sound], wanted: RhymeConsonants) -> Bool {
  if a.is_empty() or b.is_empty() { return a.size == b.size }
  match wanted {
    :first => a[0].name == b[0].name
    :shorter => begin_alike(a, b, a.size) or begin_alike(a, b, b.size)
    :all => a.size == b.size and begin_alike(a, b, a.size)
  }
}

// The kind of rhyme from the syllable at one index to a later one, if they rhyme.
pub spec fn rhyme_between(line: Scansion, first: Int, second: Int, sounds: Sounds) -> RhymeKind? {
  if not 0 <= first < second < line.syllables.size { return none }
  (a, b) = (line.syllables[first], line.syllables[second])
  if sounds.rhyme_needs_stress and not (a.is_stressed and b.is_stressed) { return none }
  if not consonants_agree(a.coda, b.coda, sounds.rhyme_consonants) { return none }
  if a.vowel.name == b.vowel.name { :full } else { :half }
}

pub spec fn has_rhyme(line: Scansion, rule: RhymeRule, sounds: Sounds) -> Bool {
  any first in 0..line.syllables.size {
    any second in 0..line.syllables.size {
      rhyme_between(line, first, second, sounds) is some(kind)
        and rule.kinds.has(kind)
        and is_placed(line, first, rule.first)
        and is_placed(line, second, rule.second)
    }
  }
}

pub spec fn prop_count(odd: Scansion, head: Stave, rule: AlliterationRule) -> Int {
  odd.staves.count(
    prop => is_placed(odd, prop.index, rule.prop_positions) and prop.initial == head.initial
  )
}

pub spec fn has_alliteration(odd: Scansion, even: Scansion, rule: AlliterationRule) -> Bool {
  any head in even.staves {
    is_placed(even, head.index, rule.head_positions)
      and rule.props.min <= prop_count(odd, head, rule) <= rule.props.max
  }
}
