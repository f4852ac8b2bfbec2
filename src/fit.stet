// Tests one reading against a meter.
import json { Json }
import ./alliteration { Alliteration }
import ./breach { Breach }
import ./invalid
import ./phonology { Phonology }
import ./readings { Reading }
import ./rhyme { Rhyme }
import ./rhythm
import ./rules { max_syllables, LinePattern, Meter, Name, Sounds }
import ./scansion { Scansion }
import ./spelling { Line, Span }

pub data SyllableFound is Json { stressed: Bool, span: Span }
pub data LineFound is Json { text: Text, syllables: List<SyllableFound>, rhymes: List<Rhyme> }

// All that was found in a reading. Its breaches are in the order of their lines.
pub data Fit is Json {
  manuscripts: List<Name>,
  breaches: List<Breach> = [],
  lines: List<LineFound> = [],
  alliterations: List<Alliteration> = [],
}

// Whether it shows exactly that reading's text and manuscripts.
pub spec fn Fit.is_about(self, reading: Reading) -> Bool {
  @manuscripts == reading.manuscripts
    and @lines.size == reading.lines.size
    and every i in 0..@lines.size { @lines[i].text == reading.lines[i] }
}

// One of a scholar's meters, with the definitions that go with it.
pub type Judge { sounds: Sounds, phonology: Phonology, meter: Meter }

pub fn Judge.new(sounds: Sounds, meter: Meter) -> Judge {
  Judge { sounds, phonology: Phonology(sounds), meter }
}

pub fn Judge.fit(self, reading: Reading) -> Fit {
  require reading.lines.size % 2 == 0
  claim if succeeds { result.is_about(reading) }

  var fit = Fit { manuscripts: reading.manuscripts }
  for pair in 0..reading.lines.size / 2 {
    (odd, even) = (@scan(reading, 2 * pair), @scan(reading, 2 * pair + 1))
    @add_line(edit fit, odd, @meter.odd_lines)
    @add_line(edit fit, even, @meter.even_lines)
    fit.alliterations.append(alliteration.find(odd, even))
    if @meter.alliteration is some(rule) and alliteration.breach(odd, even, rule) is some(breach) {
      fit.breaches.push(breach)
    }
  }

  fit
}

fn Judge.scan(self, reading: Reading, at: Size) -> Scansion {
  claim if succeeds { result.line.text == reading.lines[at] }

  scanned = Scansion(Line { number: at + 1, text: reading.lines[at] }, @phonology)

  // A line's rhymes grow with the square of its length.
  if scanned.syllables.size > max_syllables {
    fail invalid.field("stanza.lines[{at}]", "can't have over 32 syllables")
  }

  scanned
}

fn Judge.add_line(self, edit fit: Fit, scanned: Scansion, pattern: LinePattern) {
  claim fit.manuscripts == old fit.manuscripts and fit.lines.size == old fit.lines.size + 1
  claim every i, line in old fit.lines { fit.lines[i].text == line.text }
  claim fit.lines[fit.lines.size - 1].text == scanned.line.text

  rhymes = rhyme.find(scanned, @sounds)
  fit.breaches.append(rhythm.breaches(scanned, pattern))
  if pattern.rhyme is some(rule) and rhyme.breach(scanned, rhymes, rule, @sounds) is some(breach) {
    fit.breaches.push(breach)
  }

  syllables = scanned.syllables.map(it => SyllableFound {
    stressed: it.is_stressed,
    span: scanned.span_of(it),
  })

  fit.lines.push(LineFound { text: scanned.line.text, syllables, rhymes })
}
