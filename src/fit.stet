// Tests one reading against a meter.
import json { Json }
import ./alliteration { Alliteration }
import ./breach { Breach }
import ./invalid
import ./phonology { Phonology }
import ./readings { Reading }
import ./rhyme { Rhyme }
import ./rhythm
import ./rules { max_syllables, LinePattern, Meter, Sounds }
import ./scansion { Scansion }
import ./spelling { Line, Span }

pub data SyllableFound is Json { stressed: Bool, span: Span }
pub data LineFound is Json { text: Text, syllables: List<SyllableFound>, rhymes: List<Rhyme> }

// All that was found in a reading. Its breaches are in the order of their lines.
pub data Fit is Json {
  manuscripts: List<Text>,
  breaches: List<Breach> = [],
  lines: List<LineFound> = [],
  alliterations: List<Alliteration> = [],
}

// One of a scholar's meters, with the definitions that go with it.
pub type Judge { sounds: Sounds, phonology: Phonology, meter: Meter }

pub fn Judge.new(sounds: Sounds, meter: Meter) -> Judge {
  Judge { sounds, phonology: Phonology(sounds), meter }
}

pub fn Judge.fit(self, reading: Reading) -> Fit {
  require reading.lines.size % 2 == 0

  var fit = Fit { manuscripts: reading.manuscripts }
  for at in 0..reading.lines.size by 2 {
    (odd, even) = (@scan(reading, at), @scan(reading, at + 1))
    @add_line(edit fit, odd, @meter.odd_lines)
    @add_line(edit fit, even, @meter.even_lines)
    fit.alliterations.append(alliteration.find(odd, even))
    if @meter.alliteration is some(rule) and alliteration.breach(odd, even, rule) is some(breach) {
      fit.breaches.push(breach)
    }
  }

  fit
}

fn Judge.scan(self, reading: Reading, at: Size) -> Scansion {
  scanned = Scansion(Line { number: at + 1, text: reading.lines[at] }, @phonology)

  // A line's rhymes grow with the square of its length.
  if scanned.syllables.size > max_syllables {
    fail invalid.field("stanza.lines[{at}]", "can't have over 32 syllables")
  }

  scanned
}

fn Judge.add_line(self, edit fit: Fit, scanned: Scansion, pattern: LinePattern) {
  rhymes = rhyme.find(scanned, @sounds)
  fit.breaches.append(rhythm.breaches(scanned, pattern))
  if pattern.rhyme is some(rule) and rhyme.breach(scanned, rhymes, rule, @sounds) is some(breach) {
    fit.breaches.push(breach)
  }

  syllables = scanned.syllables.map(it => SyllableFound {
    stressed: it.is_stressed,
    span: scanned.span_of(it),
  })

  fit.lines.push(LineFound { text: scanned.line.text, syllables, rhymes })
}
