// A scholar's rule set, as it's sent, stored and shown.
import json { Json }
import unicode

pub type Name = Text where 1 <= it.char_count() <= 200, "must have 1 to 200 characters"

// One or more letters, such as a vowel or a word.
pub type Spelling = Text where 1 <= it.char_count() <= 40, "must have 1 to 40 characters"

// Which of the consonants after two vowels have to agree in a rhyme: the first of them, all of the
// shorter run, or all of both runs.
pub type RhymeConsonants = first | shorter | all

// How the scholar hears the letters.
pub data Sounds is Json {
  vowels: List<Spelling>,  // Diphthongs are listed too.
  consonants: List<Text> = [],  // Single letters. If there are none, any other letter is one.
  equivalents: List<List<Spelling>> = [],  // The spellings in each group are one sound.
  clusters: List<Spelling> = [],  // Each of these alliterates only with itself, as "st" does.
  long_sounds: List<Text> = [],  // Single vowels or consonants that make a syllable long.
  compounds: List<Text> = [],  // Words that are heard as hyphenated here, such as "sval-búinn".
  unstressed_words: List<Spelling> = [],
  elidable_words: List<Text> = [],  // Unstressed words of one syllable.
  all_vowels_alliterate: Bool = true,
  rhyme_consonants: RhymeConsonants = :shorter,
  rhyme_needs_stress: Bool = true,
}

// The most syllables in a line. Skaldic lines have from three to about ten.
pub const max_syllables = 32

pub type Count = Int where 0 <= it <= max_syllables
pub data Range is Json { min: Count, max: Count } where min <= max, "can't have min over max"

pub fn Range.has(self, count: Int) -> Bool { @min <= count <= @max }

pub fn Range.in_words(self) -> Text {
  if @min == @max { "{@min}" } else { "{@min} to {@max}" }
}

// A syllable's place in a line. 1 is the first, and -1 is the last.
pub type Position = Int
  where -max_syllables <= it <= max_syllables and it != 0,
    "must be 1 to 32, or -1 to -32 to count from the end"

// Returns the index of the syllable at a position, or none if a line of `size` syllables is too
// short to have it.
pub fn index_of(position: Position, size: Size) -> Size? {
  index = if position > 0 { position - 1 } else { size + position }
  if 0 <= index < size { index } else { none }
}

// Whether the positions allow the syllable at `index`, in a line of `size` syllables. An empty list
// allows any.
pub fn is_at(index: Int, size: Size, positions: [Position]) -> Bool {
  // This is `index_of` in reverse. Calling that for each position is slower.
  positions.is_empty()
    or (0 <= index < size
      and positions.any(position => position == index + 1 or position == index - size))
}

// A full rhyme (aðalhending) has the same vowel, and a half rhyme (skothending) has different ones.
pub type RhymeKind = full | half

// The line needs a rhyme of one of these kinds. An empty list of positions allows any.
pub data RhymeRule is Json {
  kinds: List<RhymeKind>,
  first: List<Position> = [],
  second: List<Position> = [],
}

pub data LinePattern is Json {
  syllables: Range,
  stressed: List<Position> = [],
  unstressed: List<Position> = [],
  long: List<Position> = [],
  // Where a short syllable may absorb the next. Empty allows none.
  resolution: List<Position> = [],
  elision: Bool = false,
  rhyme: RhymeRule? = none,
}

// A head stave (hǫfuðstafr) in the even line needs so many props (stuðlar) in the odd line before
// it. An empty list of positions allows any.
pub data AlliterationRule is Json {
  head_positions: List<Position> = [],
  props: Range,
  prop_positions: List<Position> = [],
}

pub data Meter is Json {
  name: Name,
  odd_lines: LinePattern,
  even_lines: LinePattern,
  alliteration: AlliterationRule? = none,
}

pub data Rules is Json { title: Name, sounds: Sounds, meters: List<Meter> }

// Names are compared as people do, so that it doesn't matter how "dróttkvætt" was typed.
pub fn Rules.meter(self, name: Str) -> read Meter? {
  wanted = unicode.name_key(name)
  @meters.first_where(meter => unicode.name_key(meter.name) == wanted)
}
