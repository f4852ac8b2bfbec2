// What it means to keep each of a meter's rules, as README.md and NOTES.md define them. None of
// this runs. The judge is proved to agree with it, so it mustn't call the judge's own helpers.
import ./breach { Fault, Rule }
import ./heard_line { HeardLine, Stave }
import ./phonology { Sound }
import ./rules {
  AlliterationRule, LinePattern, Meter, Position, RhymeConsonants, RhymeKind, RhymeRule, Sounds,
}
import ./scansion { Scanned, Scansion }

// A position counts from 1 at the start of the line, or from -1 at its end.
pub spec fn stands_at(line: HeardLine, index: Int, position: Int) -> Bool {
  0 <= index < line.syllables.size
    and (position == index + 1 or position == index - line.syllables.size)
}

pub spec fn is_placed(line: HeardLine, index: Int, positions: [Position]) -> Bool {
  positions.is_empty() or any position in positions { stands_at(line, index, position) }
}

pub spec fn has_syllable(line: HeardLine, position: Int, is_stressed: Bool) -> Bool {
  any index, syllable in line.syllables {
    stands_at(line, index, position) and syllable.is_stressed == is_stressed
  }
}

pub spec fn has_long_syllable(line: HeardLine, position: Int) -> Bool {
  any index, is_long in line.long { stands_at(line, index, position) and is_long }
}

pub spec fn fault(line: HeardLine, rule: Rule) -> Fault {
  Fault { line: line.written.number, rule }
}

pub spec fn unless(is_kept: Bool, line: HeardLine, rule: Rule) -> List<Fault> {
  if is_kept { [] } else { [fault(line, rule)] }
}

// A rule of stress or length is listed once for each position that breaks it.
pub spec fn faults_in_rhythm(line: HeardLine, pattern: LinePattern) -> List<Fault> {
  has_count = pattern.syllables.min <= line.syllables.size <= pattern.syllables.max
  not_stressed = pattern.stressed.filter(position => not has_syllable(line, position, true))
  not_unstressed = pattern.unstressed.filter(position => not has_syllable(line, position, false))
  not_long = pattern.long.filter(position => not has_long_syllable(line, position))
  unless(has_count, line, :syllable_count)
    + not_stressed.map(_ => fault(line, :stressed_position))
    + not_unstressed.map(_ => fault(line, :unstressed_position))
    + not_long.map(_ => fault(line, :long_position))
}

// Whether both runs have at least `count` sounds, and agree in those.
pub spec fn begin_alike(a: [Sound], b: [Sound], count: Int) -> Bool {
  count <= a.size and count <= b.size and every i in 0..count { a[i].name == b[i].name }
}

pub spec fn consonants_agree(a: [Sound], b: [Sound], wanted: RhymeConsonants) -> Bool {
  if a.is_empty() or b.is_empty() { return a.size == b.size }
  match wanted {
    :first => a[0].name == b[0].name
    :shorter => begin_alike(a, b, a.size) or begin_alike(a, b, b.size)
    :all => a.size == b.size and begin_alike(a, b, a.size)
  }
}

// The kind of rhyme from the syllable at one index to a later one, if they rhyme.
pub spec fn rhyme_between(line: HeardLine, first: Int, second: Int, sounds: Sounds) -> RhymeKind? {
  if not 0 <= first < second < line.syllables.size { return none }
  (a, b) = (line.syllables[first], line.syllables[second])
  if sounds.rhyme_needs_stress and not (a.is_stressed and b.is_stressed) { return none }
  if not consonants_agree(a.coda, b.coda, sounds.rhyme_consonants) { return none }
  if a.vowel.name == b.vowel.name { :full } else { :half }
}

pub spec fn has_rhyme(line: HeardLine, rule: RhymeRule, sounds: Sounds) -> Bool {
  any first in 0..line.syllables.size {
    any second in 0..line.syllables.size {
      rhyme_between(line, first, second, sounds) is some(kind)
        and rule.kinds.has(kind)
        and is_placed(line, first, rule.first)
        and is_placed(line, second, rule.second)
    }
  }
}

pub spec fn prop_count(odd: HeardLine, head: Stave, rule: AlliterationRule) -> Int {
  odd.staves.count(
    prop => is_placed(odd, prop.index, rule.prop_positions) and prop.initial == head.initial
  )
}

pub spec fn has_head_like(even: HeardLine, head: Stave, rule: AlliterationRule) -> Bool {
  any it in even.staves {
    it.initial == head.initial and is_placed(even, it.index, rule.head_positions)
  }
}

pub spec fn has_alliteration(odd: HeardLine, even: HeardLine, rule: AlliterationRule) -> Bool {
  any head in even.staves {
    is_placed(even, head.index, rule.head_positions)
      and rule.props.min <= prop_count(odd, head, rule) <= rule.props.max
  }
}

pub spec fn faults_in_line(line: HeardLine, pattern: LinePattern, sounds: Sounds) -> List<Fault> {
  keeps_rhyme = if pattern.rhyme is some(rule) { has_rhyme(line, rule, sounds) } else { true }
  faults_in_rhythm(line, pattern) + unless(keeps_rhyme, line, :rhyme)
}

pub spec fn faults_in_couplet(
  odd: HeardLine,
  even: HeardLine,
  meter: Meter,
  sounds: Sounds,
) -> List<Fault> {
  alliterates = if meter.alliteration is some(rule) {
    has_alliteration(odd, even, rule)
  } else {
    true
  }

  faults_in_line(odd, meter.odd_lines, sounds)
    + faults_in_line(even, meter.even_lines, sounds)
    + unless(alliterates, even, :alliteration)
}

pub spec fn counted_in(run: [Scanned]) -> Int { run.count(it => it is :counted) }

pub spec fn is_counted(scansion: Scansion, index: Int) -> Bool {
  0 <= index < scansion.size and scansion[index] is :counted
}

pub spec fn is_long(line: HeardLine, scansion: Scansion, index: Int) -> Bool {
  line.long.get(index) is some(true) or scansion.get(index + 1) is some(:resolved)
}

pub spec fn counted_indexes(line: HeardLine, scansion: Scansion) -> List<Int> {
  range_list(0, line.syllables.size).filter(i => is_counted(scansion, i))
}

// What the rules see of a line under a scansion.
pub spec fn under(line: HeardLine, scansion: Scansion) -> HeardLine {
  HeardLine {
    written: line.written,
    syllables: counted_indexes(line, scansion).map(i => line.syllables[i]),
    long: counted_indexes(line, scansion).map(i => is_long(line, scansion, i)),
    staves: line.staves
      .filter(stave => is_counted(scansion, stave.index))
      .map(stave => Stave { ..stave, index: Size(counted_in(scansion[..stave.index])) }),
  }
}

// An uncounted syllable always follows a counted one, so it's never a line's first.
pub spec fn allows_at(
  pattern: LinePattern,
  line: HeardLine,
  scansion: Scansion,
  index: Int,
) -> Bool {
  if is_counted(scansion, index) { return true }
  if index >= min(scansion.size, line.syllables.size) or not is_counted(scansion, index - 1) {
    return false
  }

  if scansion[index] is :elided { return pattern.elision and line.syllables[index].is_elidable }

  absorber = counted_in(scansion[..index - 1])
  line.syllables[index].is_second_in_word
    and line.long.get(index - 1) is some(false)
    and any position in pattern.resolution {
      position == absorber + 1 or position == absorber - counted_in(scansion)
    }
}

pub spec fn allows(pattern: LinePattern, line: HeardLine, scansion: Scansion) -> Bool {
  scansion.size == line.syllables.size
    and every index in 0..scansion.size { allows_at(pattern, line, scansion, index) }
}

pub spec fn faults_under(
  odd: HeardLine,
  odd_scansion: Scansion,
  even: HeardLine,
  even_scansion: Scansion,
  meter: Meter,
  sounds: Sounds,
) -> List<Fault> {
  faults_in_couplet(under(odd, odd_scansion), under(even, even_scansion), meter, sounds)
}

// Whether the meter allows both lines' scansions, and no others that give them fewer breaches.
pub spec fn are_best_scansions(
  odd: HeardLine,
  odd_scansion: Scansion,
  even: HeardLine,
  even_scansion: Scansion,
  meter: Meter,
  sounds: Sounds,
) -> Bool {
  allows(meter.odd_lines, odd, odd_scansion)
    and allows(meter.even_lines, even, even_scansion)
    and every first: Scansion {
      every second: Scansion {
        if allows(meter.odd_lines, odd, first) and allows(meter.even_lines, even, second) {
          faults_under(odd, odd_scansion, even, even_scansion, meter, sounds).size
            <= faults_under(odd, first, even, second, meter, sounds).size
        }
      }
    }
}

// The faults of as many pairs of lines as have scansions.
pub spec fn faults(
  lines: [HeardLine],
  scansions: [Scansion],
  meter: Meter,
  sounds: Sounds,
) -> List<Fault> {
  if not 2 <= scansions.size <= lines.size { return [] }
  at = scansions.size - 2
  faults(lines, scansions[..at], meter, sounds)
    + faults_under(lines[at], scansions[at], lines[at + 1], scansions[at + 1], meter, sounds)
}

pub spec fn is_best_throughout(
  lines: [HeardLine],
  scansions: [Scansion],
  meter: Meter,
  sounds: Sounds,
) -> Bool {
  if not 2 <= scansions.size <= lines.size { return scansions.is_empty() }
  at = scansions.size - 2
  is_best_throughout(lines, scansions[..at], meter, sounds)
    and are_best_scansions(
      lines[at],
      scansions[at],
      lines[at + 1],
      scansions[at + 1],
      meter,
      sounds,
    )
}

// Whether two patterns are the same, except that the first may allow more resolution or elision.
pub spec fn is_freer(freer: LinePattern, pattern: LinePattern) -> Bool {
  freer == LinePattern { ..pattern, resolution: freer.resolution, elision: freer.elision }
    and (freer.elision or not pattern.elision)
    and every position in pattern.resolution { freer.resolution.has(position) }
}

pub spec fn is_freer_meter(freer: Meter, meter: Meter) -> Bool {
  is_freer(freer.odd_lines, meter.odd_lines)
    and is_freer(freer.even_lines, meter.even_lines)
    and freer.alliteration == meter.alliteration
}

// A manuscript gains nothing by losing a line: one with no syllables breaks at least as many of a
// pattern's rules as any other does, unless the pattern allows a line to be empty.
pub proof fn a_lost_line_fits_worst(
  lost: HeardLine,
  other: HeardLine,
  pattern: LinePattern,
  sounds: Sounds,
) {
  require lost.syllables.is_empty(), pattern.syllables.min > 0
  claim faults_in_line(lost, pattern, sounds).size
    >= max(faults_in_line(other, pattern, sounds).size, 1)
}

// Nor does it gain in alliteration, which takes both lines. src/usable.stet requires a prop.
pub proof fn a_lost_line_never_alliterates(
  odd: HeardLine,
  even: HeardLine,
  rule: AlliterationRule,
) {
  require odd.staves.is_empty() or even.staves.is_empty(), rule.props.min > 0
  claim not has_alliteration(odd, even, rule)
}
