part of best_scansion

spec fn LineFit.is_as_good_as(
  self,
  other: HeardLine,
  pattern: LinePattern,
  sounds: Sounds,
) -> Bool {
  @counted.syllables == other.syllables
    and @counted.staves == other.staves
    and @breaches.size <= metrics.faults_in_line(other, pattern, sounds).size
}

spec fn is_best_first(fits: [LineFit]) -> Bool {
  every j in 0..fits.size {
    every i in 0..j { fits[i].breaches.size <= fits[j].breaches.size }
  }
}

spec fn breaches_in(odd: LineFit, even: LineFit, rule: AlliterationRule?) -> Int {
  is_broken = rule is some(it) and not metrics.has_alliteration(odd.counted, even.counted, it)
  odd.breaches.size + even.breaches.size + Int(is_broken)
}

spec fn has_initials_of(staves: [Stave], line: HeardLine) -> Bool {
  every head in line.staves {
    any stave in staves { stave.initial == head.initial }
  }
}

proof fn as_good_together(
  a: LineFit,
  b: LineFit,
  odd: HeardLine,
  even: HeardLine,
  meter: Meter,
  sounds: Sounds,
) {
  require a.is_as_good_as(odd, meter.odd_lines, sounds),
    b.is_as_good_as(even, meter.even_lines, sounds)
  claim breaches_in(a, b, meter.alliteration)
    <= metrics.faults_in_couplet(odd, even, meter, sounds).size
}

spec fn stand_for_all(
  fits: [LineFit],
  line: HeardLine,
  pattern: LinePattern,
  sounds: Sounds,
) -> Bool {
  every other: Scansion {
    if metrics.allows(pattern, line, other) {
      any it in fits {
        it.is_as_good_as(metrics.under(line, other), pattern, sounds)
      }
    }
  }
}

proof fn best_of_these_is_best(
  odd: HeardLine,
  odds: [LineFit],
  first: LineFit,
  even: HeardLine,
  evens: [LineFit],
  second: LineFit,
  meter: Meter,
  sounds: Sounds,
) {
  require first.is_of(odd, meter.odd_lines, sounds), second.is_of(even, meter.even_lines, sounds)
  require stand_for_all(odds, odd, meter.odd_lines, sounds),
    stand_for_all(evens, even, meter.even_lines, sounds)
  require every a in odds {
    every b in evens {
      breaches_in(first, second, meter.alliteration) <= breaches_in(a, b, meter.alliteration)
    }
  }

  claim metrics.are_best_scansions(odd, first.scansion, even, second.scansion, meter, sounds)

  fewest = breaches_in(first, second, meter.alliteration)
  prove fewest
    == metrics.faults_under(odd, first.scansion, even, second.scansion, meter, sounds).size
  prove every x: Scansion {
    every y: Scansion {
      if metrics.allows(meter.odd_lines, odd, x) and metrics.allows(meter.even_lines, even, y) {
        fewest <= metrics.faults_under(odd, x, even, y, meter, sounds).size
      }
    }
  } by {
    if odds.first_where(it => it.is_as_good_as(metrics.under(odd, x), meter.odd_lines, sounds))
        is some(a) {
      if evens.first_where(it => it.is_as_good_as(metrics.under(even, y), meter.even_lines, sounds))
          is some(b) {
        as_good_together(a, b, metrics.under(odd, x), metrics.under(even, y), meter, sounds)
      }
    }
  }
}

proof fn choices_stand_for_all(
  fits: [LineFit],
  line: HeardLine,
  pattern: LinePattern,
  sounds: Sounds,
) {
  require every it in fits { it.is_of(line, pattern, sounds) }
  require every other: Scansion {
    if metrics.allows(pattern, line, other) {
      any it in fits { freedoms.stands_for(it.scansion, other) }
    }
  }

  claim stand_for_all(fits, line, pattern, sounds)

  prove every other: Scansion {
    if metrics.allows(pattern, line, other) {
      any it in fits {
        it.is_as_good_as(metrics.under(line, other), pattern, sounds)
      }
    }
  } by {
    if fits.first_where(it => freedoms.stands_for(it.scansion, other)) is some(found) {
      freedoms.resolving_fits_no_worse(line, found.scansion, other, pattern, sounds)
      prove found.is_as_good_as(metrics.under(line, other), pattern, sounds)
    }
  }
}

spec fn alliterate_on(odd: LineFit, even: LineFit, stave: Stave, rule: AlliterationRule) -> Bool {
  metrics.has_head_like(even.counted, stave, rule)
    and rule.props.min <= metrics.prop_count(odd.counted, stave, rule) <= rule.props.max
}
