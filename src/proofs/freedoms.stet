part of freedoms

proof fn counts_alike(scansion: Scansion, other: Scansion, end: Int) {
  require stands_for(scansion, other), 0 <= end <= scansion.size
  claim metrics.counted_in(scansion[..end]) == metrics.counted_in(other[..end])

  if end > 0 { counts_alike(scansion, other, end - 1) }
}

proof fn resolving_only_adds_length(line: HeardLine, scansion: Scansion, other: Scansion) {
  require stands_for(scansion, other)
  claim is_longer(metrics.under(line, scansion), metrics.under(line, other))

  prove every i: Int {
    metrics.is_counted(scansion, i) == metrics.is_counted(other, i)
  }

  prove metrics.counted_indexes(line, scansion) == metrics.counted_indexes(line, other)
  prove every end in 0..scansion.size {
    metrics.counted_in(scansion[..end]) == metrics.counted_in(other[..end])
  } by {
    counts_alike(scansion, other, end)
  }

  prove line.staves.filter(stave => metrics.is_counted(scansion, stave.index))
    == line.staves.filter(stave => metrics.is_counted(other, stave.index))
  prove metrics.under(line, scansion).syllables == metrics.under(line, other).syllables
  prove metrics.under(line, scansion).staves == metrics.under(line, other).staves
}

spec fn is_longer(a: HeardLine, b: HeardLine) -> Bool {
  a.syllables == b.syllables
    and a.staves == b.staves
    and a.long.size == b.long.size
    and every i in 0..a.long.size { a.long[i] or not b.long[i] }
}

proof fn length_breaks_nothing(a: HeardLine, b: HeardLine, pattern: LinePattern, sounds: Sounds) {
  require is_longer(a, b)
  claim metrics.faults_in_line(a, pattern, sounds).size
    <= metrics.faults_in_line(b, pattern, sounds).size

  prove every position in pattern.stressed {
    metrics.has_syllable(a, position, true) == metrics.has_syllable(b, position, true)
  }

  prove every position in pattern.unstressed {
    metrics.has_syllable(a, position, false) == metrics.has_syllable(b, position, false)
  }

  prove every position in pattern.long {
    metrics.has_long_syllable(a, position) or not metrics.has_long_syllable(b, position)
  }

  prove metrics.faults_in_rhythm(a, pattern).size <= metrics.faults_in_rhythm(b, pattern).size
  prove every i in 0..a.syllables.size {
    every j in 0..a.syllables.size {
      metrics.rhyme_between(a, i, j, sounds) == metrics.rhyme_between(b, i, j, sounds)
    }
  }

  prove if pattern.rhyme is some(rule) {
    metrics.has_rhyme(a, rule, sounds) == metrics.has_rhyme(b, rule, sounds)
  }
}
