// Refuses a meter whose lines have no room for its stresses, its rhymes or its props. Each of those
// is looked at by itself, so a meter that passes may still contradict itself.
part proofs/room

import ./heard_line { HeardLine }
import ./invalid
import ./metrics
import ./rules {
  max_syllables, AlliterationRule, Count, LinePattern, Meter, Position, Range, RhymeRule, Sounds,
}

pub fn validate(meter: Meter, path: Str) {
  claim every odd: Count, even: Count {
    if fits_line(meter.odd_lines, odd) and fits_line(meter.even_lines, even) {
      succeeds or (meter.alliteration is some(wanted) and not fits_props(wanted, odd))
    }
  }

  validate_line(meter.odd_lines, "{path}.odd_lines")
  validate_line(meter.even_lines, "{path}.even_lines")

  rule = meter.alliteration else return
  if not sizes(meter.odd_lines.syllables).any(size => fits_props(rule, size)) {
    fail invalid.field(
      "{path}.alliteration.prop_positions",
      "has too few syllables for the props, in any line that's allowed",
    )
  }
}

fn validate_line(pattern: LinePattern, path: Str) {
  claim every size: Count {
    if fits_line(pattern, size) { succeeds }
  }

  allowed = sizes(pattern.syllables)
  if not allowed.any(size => fits_stresses(pattern, size)) {
    fail invalid.field(
      "{path}.unstressed",
      "doesn't fit beside the stressed positions, in any line that's allowed",
    )
  }

  if pattern.rhyme is some(rule) and not allowed.any(size => fits_rhyme(rule, size)) {
    fail invalid.field(
      "{path}.rhyme",
      "has no first position before a second one, in any line that's allowed",
    )
  }
}

fn sizes(syllables: Range) -> List<Count> {
  claim every size: Count { result.has(size) == syllables.has(size) }

  List.filled_by(syllables.max - syllables.min + 1, i => Count(syllables.min + i))
}

// Whether a position names the syllable at `index`, in a line of `size` syllables.
fn is_listed(index: Size, size: Count, positions: [Position]) -> Bool {
  positions.any(position => position == index + 1 or position == index - size)
}

// In a rhyme or in alliteration, an empty list of positions allows any.
fn is_allowed(index: Size, size: Count, positions: [Position]) -> Bool {
  positions.is_empty() or is_listed(index, size, positions)
}

fn fits_stresses(pattern: LinePattern, size: Count) -> Bool {
  for index in 0..size {
    if is_listed(index, size, pattern.stressed) and is_listed(index, size, pattern.unstressed) {
      return false
    }
  }

  pattern.stressed.all(position => position.abs() <= size)
    and pattern.unstressed.all(position => position.abs() <= size)
}

fn fits_rhyme(rule: RhymeRule, size: Count) -> Bool {
  claim every second in 0..size {
    every first in 0..second {
      if is_allowed(first, size, rule.first) and is_allowed(second, size, rule.second) { result }
    }
  }

  var has_first = false
  for index in 0..size {
    // It remembers whether any earlier syllable could begin the rhyme.
    invariant has_first == any first in 0..index { is_allowed(first, size, rule.first) }

    if has_first and is_allowed(index, size, rule.second) { return true }
    if is_allowed(index, size, rule.first) { has_first = true }
  }

  false
}

fn fits_props(rule: AlliterationRule, size: Count) -> Bool {
  indexes: List<Size> = List.filled_by(size, index => index)
  indexes.count(index => is_allowed(index, size, rule.prop_positions)) >= rule.props.min
}

// A meter isn't refused if any pair of lines keeps it, however a scholar hears them.
pub proof fn a_kept_meter_passes(
  odd: HeardLine,
  even: HeardLine,
  meter: Meter,
  sounds: Sounds,
  path: Str,
) {
  require has_own_staves(odd), metrics.faults_in_couplet(odd, even, meter, sounds).is_empty()
  claim not (validate(meter, path) fails)

  a_kept_pattern_fits(odd, meter.odd_lines, sounds)
  a_kept_pattern_fits(even, meter.even_lines, sounds)
  if meter.alliteration is some(rule) { props_have_room(odd, even, rule) }
}
