// A line divided into syllables, which a meter's positions refer to.
import ./phonology { Phonology, Sound, Syllable }
import ./rules { Position }
import ./spelling { Line, Span }

pub data Scansion { line: Line, syllables: List<Syllable> }

pub fn Scansion.new(take line: Line, phonology: Phonology) -> Scansion {
  syllables = phonology.syllables(line.text)
  Scansion { line, syllables }
}

// Returns the index of the syllable at a position, or none if the line is too short to have it.
pub fn Scansion.index_of(self, position: Position) -> Size? {
  index = if position > 0 { position - 1 } else { @syllables.size + position }
  if 0 <= index < @syllables.size { index } else { none }
}

pub fn Scansion.whole(self) -> Span { @line.span(0, @line.text.size) }

pub fn Scansion.span_of(self, syllable: Syllable) -> Span {
  @line.span(syllable.start(), syllable.end())
}
