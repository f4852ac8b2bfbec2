// What it means to keep each of a meter's rules, as README.md and NOTES.md define them. None of
// this runs. The judge is proved to agree with it, so it mustn't call the judge's own helpers.
import ./breach { Fault, Rule }
import ./phonology { Sound, Syllable }
import ./rules {
  AlliterationRule, LinePattern, Meter, Position, RhymeConsonants, RhymeKind, RhymeRule, Sounds,
}
import ./scansion { Scansion, Stave }

// A position counts from 1 at the start of the line, or from -1 at its end.
pub spec fn stands_at(line: Scansion, index: Int, position: Int) -> Bool {
  0 <= index < line.syllables.size
    and (position == index + 1 or position == index - line.syllables.size)
}

pub spec fn is_placed(line: Scansion, index: Int, positions: [Position]) -> Bool {
  positions.is_empty() or any position in positions { stands_at(line, index, position) }
}

pub spec fn has_syllable(line: Scansion, position: Int, is_stressed: Bool) -> Bool {
  any index, syllable in line.syllables {
    stands_at(line, index, position) and syllable.is_stressed == is_stressed
  }
}

pub spec fn has_long_syllable(line: Scansion, position: Int) -> Bool {
  any index, is_long in line.long { stands_at(line, index, position) and is_long }
}

pub spec fn fault(line: Scansion, rule: Rule) -> Fault { Fault { line: line.line.number, rule } }

pub spec fn unless(is_kept: Bool, line: Scansion, rule: Rule) -> List<Fault> {
  if is_kept { [] } else { [fault(line, rule)] }
}

// A rule of stress or length is listed once for each position that breaks it.
pub spec fn faults_in_rhythm(line: Scansion, pattern: LinePattern) -> List<Fault> {
  has_count = pattern.syllables.min <= line.syllables.size <= pattern.syllables.max
  not_stressed = pattern.stressed.filter(position => not has_syllable(line, position, true))
  not_unstressed = pattern.unstressed.filter(position => not has_syllable(line, position, false))
  not_long = pattern.long.filter(position => not has_long_syllable(line, position))
  unless(has_count, line, :syllable_count)
    + not_stressed.map(_ => fault(line, :stressed_position))
    + not_unstressed.map(_ => fault(line, :unstressed_position))
    + not_long.map(_ => fault(line, :long_position))
}

// Whether both runs have at least `count` sounds, and agree in those.
pub spec fn begin_alike(a: [Sound], b: [Sound], count: Int) -> Bool {
  count <= a.size and count <= b.size and every i in 0..count { a[i].name == b[i].name }
}

pub spec fn consonants_agree(a: [Sound], b: [Sound], wanted: RhymeConsonants) -> Bool {
  if a.is_empty() or b.is_empty() { return a.size == b.size }
  match wanted {
    :first => a[0].name == b[0].name
    :shorter => begin_alike(a, b, a.size) or begin_alike(a, b, b.size)
    :all => a.size == b.size and begin_alike(a, b, a.size)
  }
}

// The kind of rhyme from the syllable at one index to a later one, if they rhyme.
pub spec fn rhyme_between(line: Scansion, first: Int, second: Int, sounds: Sounds) -> RhymeKind? {
  if not 0 <= first < second < line.syllables.size { return none }
  (a, b) = (line.syllables[first], line.syllables[second])
  if sounds.rhyme_needs_stress and not (a.is_stressed and b.is_stressed) { return none }
  if not consonants_agree(a.coda, b.coda, sounds.rhyme_consonants) { return none }
  if a.vowel.name == b.vowel.name { :full } else { :half }
}

pub spec fn has_rhyme(line: Scansion, rule: RhymeRule, sounds: Sounds) -> Bool {
  any first in 0..line.syllables.size {
    any second in 0..line.syllables.size {
      rhyme_between(line, first, second, sounds) is some(kind)
        and rule.kinds.has(kind)
        and is_placed(line, first, rule.first)
        and is_placed(line, second, rule.second)
    }
  }
}

pub spec fn prop_count(odd: Scansion, head: Stave, rule: AlliterationRule) -> Int {
  odd.staves.count(
    prop => is_placed(odd, prop.index, rule.prop_positions) and prop.initial == head.initial
  )
}

pub spec fn has_alliteration(odd: Scansion, even: Scansion, rule: AlliterationRule) -> Bool {
  any head in even.staves {
    is_placed(even, head.index, rule.head_positions)
      and rule.props.min <= prop_count(odd, head, rule) <= rule.props.max
  }
}

pub spec fn faults_in_line(line: Scansion, pattern: LinePattern, sounds: Sounds) -> List<Fault> {
  keeps_rhyme = if pattern.rhyme is some(rule) { has_rhyme(line, rule, sounds) } else { true }
  faults_in_rhythm(line, pattern) + unless(keeps_rhyme, line, :rhyme)
}

pub spec fn faults_in_couplet(
  odd: Scansion,
  even: Scansion,
  meter: Meter,
  sounds: Sounds,
) -> List<Fault> {
  alliterates = if meter.alliteration is some(rule) {
    has_alliteration(odd, even, rule)
  } else {
    true
  }

  faults_in_line(odd, meter.odd_lines, sounds)
    + faults_in_line(even, meter.even_lines, sounds)
    + unless(alliterates, even, :alliteration)
}

pub spec fn faults(lines: [Scansion], meter: Meter, sounds: Sounds) -> List<Fault> {
  range_list(0, lines.size / 2)
    .flat_map(pair => faults_in_couplet(lines[2 * pair], lines[2 * pair + 1], meter, sounds))
}

// A manuscript gains nothing by losing a line: one with no syllables breaks at least as many of a
// pattern's rules as any other does, unless the pattern allows a line to be empty.
pub proof fn a_lost_line_fits_worst(
  lost: Scansion,
  other: Scansion,
  pattern: LinePattern,
  sounds: Sounds,
) {
  require lost.syllables.is_empty(), pattern.syllables.min > 0
  claim faults_in_line(lost, pattern, sounds).size
    >= max(faults_in_line(other, pattern, sounds).size, 1)
}

// Nor does it gain in alliteration, which takes both lines. src/usable.stet requires a prop.
pub proof fn a_lost_line_never_alliterates(odd: Scansion, even: Scansion, rule: AlliterationRule) {
  require odd.staves.is_empty() or even.staves.is_empty(), rule.props.min > 0
  claim not has_alliteration(odd, even, rule)
}
