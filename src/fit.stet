// Tests one reading against a meter.
part proofs/fit

import error
import json { Json }
import ./alliteration { Alliteration }
import ./best_scansion { LineFit }
import ./breach { Breach, faults_of }
import ./freedoms
import ./heard_line { HeardLine }
import ./invalid
import ./metrics
import ./phonology { Phonology }
import ./readings { Reading }
import ./rhyme { Rhyme }
import ./rules { max_syllables, LinePattern, Meter, Name, Sounds }
import ./scansion { Scanned, Scansion }
import ./spelling { Line, Span }

pub data SyllableFound is Json { stressed: Bool, long: Bool, scanned: Scanned, span: Span }
pub data LineFound is Json { text: Text, syllables: List<SyllableFound>, rhymes: List<Rhyme> }

// All that was found in a reading. Its breaches are in the order of their lines.
pub data Fit is Json {
  manuscripts: List<Name>,
  breaches: List<Breach> = [],
  lines: List<LineFound> = [],
  alliterations: List<Alliteration> = [],
}

pub spec fn Fit.texts(self) -> List<Text> { @lines.map(line => line.text) }

pub spec fn LineFound.scansion(self) -> Scansion { @syllables.map(it => it.scanned) }
pub spec fn Fit.scansions(self) -> List<Scansion> { @lines.map(line => line.scansion()) }

// Whether it shows exactly that reading's text and manuscripts.
pub spec fn Fit.is_about(self, reading: Reading) -> Bool {
  @manuscripts == reading.manuscripts and @texts() == reading.lines
}

// One of a scholar's meters, with the definitions that go with it.
pub type Judge { sounds: Sounds, phonology: Phonology, meter: Meter }

pub fn Judge.new(sounds: Sounds, meter: Meter) -> Judge {
  claim if succeeds {
    result.sounds == sounds
      and result.meter == meter
      and identical(result.phonology, Phonology(sounds))
  }

  Judge { sounds, phonology: Phonology(sounds), meter }
}

pub fn Judge.fit(self, reading: Reading) -> Fit {
  require reading.lines.size % 2 == 0
  claim if succeeds { result.is_about(reading) }

  // It reports each rule that the scansion shown breaks, and no other.
  claim if succeeds {
    faults_of(result.breaches)
      == metrics.faults(@hear(reading.lines), result.scansions(), @meter, @sounds)
  }

  // That scansion is allowed, and no other that's allowed has fewer breaches.
  claim if succeeds {
    metrics.is_best_throughout(@hear(reading.lines), result.scansions(), @meter, @sounds)
  }

  lines = @hear(reading.lines)
  for line in lines { @refuse_too_free(line) }

  var fit = Fit { manuscripts: reading.manuscripts }
  for pair in 0..lines.size / 2 {
    // Each pair of lines is scanned by itself, so the claims hold of the pairs that are done.
    invariant fit.lines.size == 2 * pair
    invariant faults_of(fit.breaches) == metrics.faults(lines, fit.scansions(), @meter, @sounds)
    invariant metrics.is_best_throughout(lines, fit.scansions(), @meter, @sounds)
    invariant fit.manuscripts == reading.manuscripts and fit.texts() == reading.lines[..2 * pair]

    @add_couplet(edit fit, lines[2 * pair], lines[2 * pair + 1])
  }

  fit
}

pub spec fn Judge.finds(self, fit: Fit, reading: Reading) -> Bool {
  reading.lines.size % 2 == 0 and @fit(reading) returns found and found == fit
}

// Allowing more resolution or elision never gives a reading more breaches.
pub proof fn more_freedom_never_hurts(reading: Reading, strict: Judge, freer: Judge) {
  require reading.lines.size % 2 == 0, metrics.is_freer_meter(freer.meter, strict.meter)
  require identical(freer, Judge { ..strict, meter: freer.meter })
  claim if strict.fit(reading) returns before and freer.fit(reading) returns after {
    after.breaches.size <= before.breaches.size
  }

  if strict.fit(reading) returns before and freer.fit(reading) returns after {
    lines = strict.hear(reading.lines)
    freer_stanza(
      lines,
      before.scansions(),
      after.scansions(),
      strict.meter,
      freer.meter,
      strict.sounds,
    )
  }
}

fn Judge.hear(self, texts: [Text]) -> List<HeardLine> {
  claim if succeeds {
    result.size == texts.size and every i in 0..texts.size {
      result[i] == HeardLine(Line { number: i + 1, text: texts[i] }, @phonology)
    }
  }

  var lines = List<HeardLine>()
  for at, text in texts {
    line = HeardLine(Line { number: at + 1, text }, @phonology)

    // A line's rhymes grow with the square of its length.
    if line.syllables.size > max_syllables {
      fail invalid.field("stanza.lines[{at}]", "can't have over 32 syllables")
    }

    lines.push(line)
  }

  lines
}

fn Judge.refuse_too_free(self, line: HeardLine) {
  number = line.written.number
  pattern = if number % 2 == 1 { @meter.odd_lines } else { @meter.even_lines }
  if freedoms.free(line, pattern).count(it => it) > freedoms.max_free {
    refusal = error.new(
      422,
      "line {number} has over {freedoms.max_free} syllables that could be resolved or elided",
      code: "too_large",
    )
    fail error.with_field(refusal, "stanza.lines[{number - 1}]")
  }
}

fn Judge.add_couplet(self, edit fit: Fit, odd: HeardLine, even: HeardLine) {
  claim fit.manuscripts == old fit.manuscripts
    and fit.texts() == (old fit).texts() + [odd.written.text, even.written.text]
  spec at = (old fit).lines.size
  claim fit.lines.size == at + 2 and fit.scansions()[..at] == (old fit).scansions()
  claim fit.scansions()[at..] is [a, b]
    and metrics.are_best_scansions(odd, a, even, b, @meter, @sounds)
  claim fit.scansions()[at..] is [a, b]
    and faults_of(fit.breaches)
      == faults_of(old fit.breaches) + metrics.faults_under(odd, a, even, b, @meter, @sounds)

  (first, second) = best_scansion.find(odd, even, @meter, @sounds)
  fit.add_line(odd, first)
  fit.add_line(even, second)
  fit.alliterations.append(alliteration.find(first.counted, second.counted))
  if @meter.alliteration is some(rule)
      and alliteration.breach(first.counted, second.counted, rule) is some(breach) {
    fit.breaches.push(breach)
  }
}

fn Fit.add_line(edit self, line: HeardLine, best: LineFit) {
  require best.scansion.size == line.syllables.size
  claim @manuscripts == old @manuscripts and @texts() == (old self).texts() + [line.written.text]
  claim faults_of(@breaches) == faults_of(old @breaches) + faults_of(best.breaches)
  claim @scansions() == (old self).scansions() + [best.scansion]

  syllables = List.filled_by(line.syllables.size, i => SyllableFound {
    stressed: line.syllables[i].is_stressed,
    long: line.is_long_under(best.scansion, i),
    scanned: best.scansion[i],
    span: line.span_of(line.syllables[i]),
  })

  @breaches.extend(best.breaches)
  @lines.push(LineFound { text: line.written.text, syllables, rhymes: best.rhymes })
}
