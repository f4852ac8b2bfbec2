// A line divided into syllables, which a meter's positions refer to.
import ./metrics
import ./phonology { Initial, Phonology, Syllable }
import ./rules { Position }
import ./spelling { Line, Span }

// What a scansion does with a syllable. Where two scansions fit equally, an earlier case is
// preferred.
pub type Scanned = resolved | counted | elided

// The beginning of a stressed syllable, which is what can alliterate.
pub data Stave { index: Size, initial: Initial, span: Span }

// `long` says of each syllable whether it's long.
pub data Scansion {
  line: Line,
  syllables: List<Frozen<Syllable>>,
  long: List<Bool>,
  staves: List<Stave>,
}

pub fn Scansion.new(take line: Line, phonology: Phonology) -> Scansion {
  claim result.line == old line and result.syllables == phonology.syllables(result.line.text)
  claim result.long == result.syllables.map(it => phonology.is_long(it))

  // Each stressed syllable has one stave, with that syllable's initial, and no other has any.
  claim result.staves.map(stave => Int(stave.index))
    == range_list(0, result.syllables.size).filter(i => result.syllables[i].is_stressed)
  claim every stave in result.staves {
    stave.index < result.syllables.size
      and stave.initial == phonology.initial(result.syllables[stave.index]).0
  }

  syllables = phonology.syllables(line.text)
  var staves = List<Stave>()
  for index, syllable in syllables {
    if not syllable.is_stressed { continue }
    (initial, end) = phonology.initial(syllable)
    staves.push(Stave { index, initial, span: line.span(syllable.start(), end) })
  }

  long = syllables.map(it => phonology.is_long(it))
  Scansion { line, syllables, long, staves }
}

// Returns the line as a meter sees it, given a mark for each syllable. That has only the counted
// ones, and one that has absorbed the next is long.
pub fn Scansion.under(self, marks: [Scanned]) -> Scansion {
  require marks.size == @syllables.size
  claim result == metrics.under(self, marks)

  var counted = Scansion { line: @line, syllables: [], long: [], staves: [] }
  for i, mark in marks {
    if mark is not :counted { continue }
    counted.syllables.push(@syllables[i])
    counted.long.push(@is_long_under(marks, i))
  }

  for stave in @staves {
    if marks[stave.index] is not :counted { continue }
    counted.staves.push(Stave { ..stave, index: marks[..stave.index].count(it => it is :counted) })
  }

  counted
}

pub fn Scansion.is_long_under(self, marks: [Scanned], index: Int) -> Bool {
  claim result == metrics.is_long(self, marks, index)

  @long[index] or marks.get(index + 1) is some(:resolved)
}

// Returns the index of the syllable at a position, or none if the line is too short to have it.
pub fn Scansion.index_of(self, position: Position) -> Size? {
  index = if position > 0 { position - 1 } else { @syllables.size + position }
  if 0 <= index < @syllables.size { index } else { none }
}

// An empty list of positions allows any syllable.
pub fn Scansion.is_at(self, index: Int, positions: [Position]) -> Bool {
  claim result == metrics.is_placed(self, index, positions)

  positions.is_empty() or positions.any(position => @index_of(position) is some(at) and at == index)
}

pub fn Scansion.whole(self) -> Span { @line.span(0, @line.text.size) }

pub fn Scansion.span_of(self, syllable: Syllable) -> Span {
  @line.span(syllable.start(), syllable.end())
}

// A finding that has no syllable to point to is about the whole line.
pub fn Scansion.or_whole(self, take spans: List<Span>) -> List<Span> {
  if spans.is_empty() { [@whole()] } else { spans }
}
