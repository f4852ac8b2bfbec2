part of freedoms

proof fn counts_alike(marks: [Scanned], other: [Scanned], end: Int) {
  require stands_for(marks, other), 0 <= end <= marks.size
  claim metrics.counted_in(marks[..end]) == metrics.counted_in(other[..end])

  if end > 0 { counts_alike(marks, other, end - 1) }
}

proof fn resolving_only_adds_length(line: HeardLine, marks: [Scanned], other: [Scanned]) {
  require stands_for(marks, other)
  claim is_longer(metrics.under(line, marks), metrics.under(line, other))

  prove every i: Int { metrics.is_counted(marks, i) == metrics.is_counted(other, i) }
  prove metrics.counted_indexes(line, marks) == metrics.counted_indexes(line, other)
  prove every end in 0..marks.size {
    metrics.counted_in(marks[..end]) == metrics.counted_in(other[..end])
  } by {
    counts_alike(marks, other, end)
  }

  prove line.staves.filter(stave => metrics.is_counted(marks, stave.index))
    == line.staves.filter(stave => metrics.is_counted(other, stave.index))
  prove metrics.under(line, marks).syllables == metrics.under(line, other).syllables
  prove metrics.under(line, marks).staves == metrics.under(line, other).staves
}

spec fn is_longer(a: HeardLine, b: HeardLine) -> Bool {
  a.syllables == b.syllables
    and a.staves == b.staves
    and a.long.size == b.long.size
    and every i in 0..a.long.size { a.long[i] or not b.long[i] }
}

proof fn length_breaks_nothing(a: HeardLine, b: HeardLine, pattern: LinePattern, sounds: Sounds) {
  require is_longer(a, b)
  claim metrics.faults_in_line(a, pattern, sounds).size
    <= metrics.faults_in_line(b, pattern, sounds).size

  prove every position in pattern.stressed {
    metrics.has_syllable(a, position, true) == metrics.has_syllable(b, position, true)
  }

  prove every position in pattern.unstressed {
    metrics.has_syllable(a, position, false) == metrics.has_syllable(b, position, false)
  }

  prove every position in pattern.long {
    metrics.has_long_syllable(a, position) or not metrics.has_long_syllable(b, position)
  }

  prove metrics.faults_in_rhythm(a, pattern).size <= metrics.faults_in_rhythm(b, pattern).size
  prove every i in 0..a.syllables.size {
    every j in 0..a.syllables.size {
      metrics.rhyme_between(a, i, j, sounds) == metrics.rhyme_between(b, i, j, sounds)
    }
  }

  prove if pattern.rhyme is some(rule) {
    metrics.has_rhyme(a, rule, sounds) == metrics.has_rhyme(b, rule, sounds)
  }
}
