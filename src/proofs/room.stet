// Why a meter that some pair of lines keeps has room: each line's own size is one that fits.
part of room

// Whether each stave belongs to a different one of the line's syllables.
pub spec fn has_own_staves(line: HeardLine) -> Bool {
  line.staves.all_distinct(stave => stave.index)
    and every stave in line.staves { stave.index < line.syllables.size }
}

spec fn fits_line(pattern: LinePattern, size: Count) -> Bool {
  pattern.syllables.has(size)
    and fits_stresses(pattern, size)
    and if pattern.rhyme is some(rule) { fits_rhyme(rule, size) } else { true }
}

proof fn a_kept_pattern_fits(line: HeardLine, pattern: LinePattern, sounds: Sounds) {
  require metrics.faults_in_line(line, pattern, sounds).is_empty()
  claim line.syllables.size <= max_syllables and fits_line(pattern, Count(line.syllables.size))
}

proof fn props_have_room(odd: HeardLine, even: HeardLine, rule: AlliterationRule) {
  require has_own_staves(odd)
  require odd.syllables.size <= max_syllables, metrics.has_alliteration(odd, even, rule)
  claim fits_props(rule, Count(odd.syllables.size))

  // No two props share a syllable, so there are no more of them than places for them.
  placed = odd.staves.filter(stave => metrics.is_placed(odd, stave.index, rule.prop_positions))
  places = range_list(0, odd.syllables.size)
    .filter(index => metrics.is_placed(odd, index, rule.prop_positions))
  prove every stave in placed {
    range_list(0, odd.syllables.size)[stave.index] == stave.index
  }

  // The code counts the same places. Without this step, the proof needs a long search.
  prove every index in 0..odd.syllables.size {
    rules.is_at(index, odd.syllables.size, rule.prop_positions)
      == metrics.is_placed(odd, index, rule.prop_positions)
  }

  pigeonhole(placed, stave => Int(stave.index), places)
}
