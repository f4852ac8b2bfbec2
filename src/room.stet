// Says whether a meter's lines have room for its stresses, its rhymes and its props. Each of those
// is looked at by itself, so a meter that has room for each may still contradict itself.
part proofs/room

import ./heard_line { HeardLine }
import ./metrics
import ./rules {
  max_syllables, AlliterationRule, Count, LinePattern, Meter, Range, RhymeRule, Sounds,
}

pub fn for_stresses(pattern: LinePattern) -> Bool {
  claim every size: Count {
    if fits_line(pattern, size) { result }
  }

  sizes(pattern.syllables).any(size => fits_stresses(pattern, size))
}

pub fn for_rhyme(pattern: LinePattern) -> Bool {
  claim every size: Count {
    if fits_line(pattern, size) { result }
  }

  rule = pattern.rhyme else return true
  sizes(pattern.syllables).any(size => fits_rhyme(rule, size))
}

pub fn for_props(meter: Meter) -> Bool {
  rule = meter.alliteration else return true
  sizes(meter.odd_lines.syllables).any(size => fits_props(rule, size))
}

fn sizes(syllables: Range) -> List<Count> {
  claim every size: Count { result.has(size) == syllables.has(size) }

  List.filled_by(syllables.max - syllables.min + 1, i => Count(syllables.min + i))
}

fn fits_stresses(pattern: LinePattern, size: Count) -> Bool {
  for position in pattern.stressed {
    index = rules.index_of(position, size) else return false
    if pattern.unstressed.any(other => rules.index_of(other, size) == index) { return false }
  }

  pattern.unstressed.all(position => rules.index_of(position, size) is not none)
}

fn fits_rhyme(rule: RhymeRule, size: Count) -> Bool {
  claim every second in 0..size {
    every first in 0..second {
      if rules.is_at(first, size, rule.first) and rules.is_at(second, size, rule.second) { result }
    }
  }

  var has_first = false
  for index in 0..size {
    // It remembers whether any earlier syllable could begin the rhyme.
    invariant has_first == any first in 0..index { rules.is_at(first, size, rule.first) }

    if has_first and rules.is_at(index, size, rule.second) { return true }
    if rules.is_at(index, size, rule.first) { has_first = true }
  }

  false
}

fn fits_props(rule: AlliterationRule, size: Count) -> Bool {
  indexes: List<Size> = List.filled_by(size, index => index)
  indexes.count(index => rules.is_at(index, size, rule.prop_positions)) >= rule.props.min
}

// A meter has room if any pair of lines keeps it, however a scholar hears them.
pub proof fn a_kept_meter_has_room(odd: HeardLine, even: HeardLine, meter: Meter, sounds: Sounds) {
  require has_own_staves(odd), metrics.faults_in_couplet(odd, even, meter, sounds).is_empty()
  claim for_stresses(meter.odd_lines) and for_rhyme(meter.odd_lines)
  claim for_stresses(meter.even_lines) and for_rhyme(meter.even_lines)
  claim for_props(meter)

  a_kept_pattern_fits(odd, meter.odd_lines, sounds)
  a_kept_pattern_fits(even, meter.even_lines, sounds)
  if meter.alliteration is some(rule) { props_have_room(odd, even, rule) }
}
