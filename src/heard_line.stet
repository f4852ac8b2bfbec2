// A line as the scholar's definitions hear it: the syllables that a meter's positions refer to.
import ./metrics
import ./phonology { Initial, Phonology, Syllable }
import ./rules { Position }
import ./scansion { Scansion }
import ./spelling { Line, Span }

// The beginning of a stressed syllable, which is what can alliterate.
pub data Stave { index: Size, initial: Initial, span: Span }

// `long` says of each syllable whether it's long.
pub data HeardLine {
  written: Line,
  syllables: List<Frozen<Syllable>>,
  long: List<Bool>,
  staves: List<Stave>,
}

pub fn HeardLine.new(take written: Line, phonology: Phonology) -> HeardLine {
  claim result.written == old written
    and result.syllables == phonology.syllables(result.written.text)
  claim result.long == result.syllables.map(it => phonology.is_long(it))

  // Each stressed syllable has one stave, with that syllable's initial, and no other has any.
  claim result.staves.map(stave => Int(stave.index))
    == range_list(0, result.syllables.size).filter(i => result.syllables[i].is_stressed)
  claim every stave in result.staves {
    stave.index < result.syllables.size
      and stave.initial == phonology.initial(result.syllables[stave.index]).0
  }

  syllables = phonology.syllables(written.text)
  var staves = List<Stave>()
  for index, syllable in syllables {
    if not syllable.is_stressed { continue }
    (initial, end) = phonology.initial(syllable)
    staves.push(Stave { index, initial, span: written.span(syllable.start(), end) })
  }

  long = syllables.map(it => phonology.is_long(it))
  HeardLine { written, syllables, long, staves }
}

// Returns the line as a meter sees it, under a scansion. That has only the counted syllables, and
// one that has absorbed the next is long.
pub fn HeardLine.under(self, scansion: Scansion) -> HeardLine {
  require scansion.size == @syllables.size
  claim result == metrics.under(self, scansion)

  var counted = HeardLine { written: @written, syllables: [], long: [], staves: [] }
  for i, scanned in scansion {
    if scanned is not :counted { continue }
    counted.syllables.push(@syllables[i])
    counted.long.push(@is_long_under(scansion, i))
  }

  for stave in @staves {
    if scansion[stave.index] is not :counted { continue }
    index = scansion[..stave.index].count(it => it is :counted)
    counted.staves.push(Stave { ..stave, index })
  }

  counted
}

pub fn HeardLine.is_long_under(self, scansion: Scansion, index: Int) -> Bool {
  claim result == metrics.is_long(self, scansion, index)

  @long[index] or scansion.get(index + 1) is some(:resolved)
}

pub fn HeardLine.index_of(self, position: Position) -> Size? {
  rules.index_of(position, @syllables.size)
}

pub fn HeardLine.is_at(self, index: Int, positions: [Position]) -> Bool {
  claim result == metrics.is_placed(self, index, positions)

  rules.is_at(index, @syllables.size, positions)
}

pub fn HeardLine.whole(self) -> Span { @written.span(0, @written.text.size) }

pub fn HeardLine.span_of(self, syllable: Syllable) -> Span {
  @written.span(syllable.start(), syllable.end())
}

// A finding that has no syllable to point to is about the whole line.
pub fn HeardLine.or_whole(self, take spans: List<Span>) -> List<Span> {
  if spans.is_empty() { [@whole()] } else { spans }
}
