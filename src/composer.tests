// Makes up verses and meters for model.tests. A verse is written sound by sound, so it's known
// which letters each syllable has without asking the code that's being tested.
import random { Rng }
import ./rules {
  AlliterationRule, Count, LinePattern, Meter, Position, Range, RhymeConsonants, RhymeKind,
  RhymeRule, Sounds,
}
import ./samples

// A sound, and the code points of the verse that spell it.
pub data Heard { name: Text, start: Size, end: Size }

// `word` counts the verse's words, including those that have no syllable.
pub data Beat {
  onset: List<Heard>,
  vowel: Heard,
  coda: List<Heard>,
  is_stressed: Bool,
  word: Int,
  has_absorbed: Bool = false,
}

pub data Verse { number: Int, text: Text = "", beats: List<Beat> = [], words: Int = 0 }

pub fn pick<T: Copy>(edit rng: Rng, choices: [T]) -> T { choices[rng.below(choices.size)] }

// The sound that a spelling has in `samples.norse`.
table sound_of(letters: Str) -> Str {
  "S"               => "s"
  "O"               => "o"
  "c"               => "k"
  "th"              => "þ"
  "Ǫ" or "o\u{308}" => "ǫ"
  else              => letters
}

// Adds some spellings and an editor's marks, which are given with spaces between them.
fn Verse.spell(edit self, spellings: Str) -> List<Heard> {
  var sounds = List<Heard>()
  for letters in spellings.words() {
    start = @text.char_count()
    @text.add(letters)
    if letters is "[" | "]" | "’" { continue }
    sounds.push(Heard { name: sound_of(letters), start, end: @text.char_count() })
  }

  sounds
}

fn Verse.add_beat(edit self, onset: Str, vowel: Str, coda: Str, is_stressed: Bool = false) {
  beat = Beat {
    onset: @spell(onset),
    vowel: @spell(vowel)[0],
    coda: @spell(coda),
    is_stressed,
    word: @words,
  }

  @beats.push(beat)
}

fn Verse.add_word(edit self, edit rng: Rng) {
  @words += 1
  match rng.below(16) {
    0 => _ = @spell("’ s")
    1 => @add_beat("", "o", "k")
    2 => @add_beat("", "O", "c")
    3 => @add_beat("f", "y", "r")
    4 => {  // This is the listed compound, without its hyphen.
      @add_beat("f", pick(edit rng, ["Ǫ", "o\u{308}"]), "n", is_stressed: true)
      @words += 1
      @add_beat(pick(edit rng, ["s k", "[ s ] c"]), "au", "n", is_stressed: true)
    }
    else => {
      @add_beat(
        pick(edit rng, ["", "", "s", "S v", "s k", "[ s ] c r", "th", "þ r", "f"]),
        pick(edit rng, ["au", "Ǫ", "o\u{308}"]),
        pick(edit rng, ["", "n", "n d", "n [ d ] r", "n c", "k"]),
        is_stressed: true,
      )

      for _ in 0..pick(edit rng, [0, 0, 0, 1, 1, 2]) {
        @add_beat("", "i", pick(edit rng, ["n", "n", ""]))
      }
    }
  }
}

pub fn verse(edit rng: Rng, number: Int) -> Verse {
  var made = Verse { number }
  for _ in 0..rng.below(5) {
    made.add_word(edit rng)
    made.text.add(pick(edit rng, [" ", ", ", "-", " — "]))
  }

  if rng.below(3) == 0 { made.add_word(edit rng) }
  made
}

pub fn sounds(edit rng: Rng) -> Sounds {
  Sounds {
    ..samples.norse(),
    long_sounds: some_of<Text>(edit rng, ["au", "ǫ", "k", "s"]),
    compounds: ["fǫn-skaun"],
    elidable_words: pick<List<Text>>(edit rng, [[], ["ok"], ["ok", "fyr"]]),
    all_vowels_alliterate: rng.below(2) == 0,
    rhyme_consonants: pick(edit rng, [RhymeConsonants.first, :shorter, :all]),
    rhyme_needs_stress: rng.below(2) == 0,
  }
}

fn some_of<T: Copy>(edit rng: Rng, all: [T]) -> List<T> { all.filter(_ => rng.below(4) == 0) }

fn positions(edit rng: Rng) -> List<Position> { some_of<Position>(edit rng, [1, 2, 3, -1, -2]) }

fn range(edit rng: Rng) -> Range {
  min = 1 + rng.below(2)
  Range { min: Count(min), max: Count(min + rng.below(3)) }
}

fn usually<T>(edit rng: Rng, take rule: T) -> T? {
  if rng.below(8) == 0 { none } else { rule }
}

fn pattern(edit rng: Rng) -> LinePattern {
  kinds: List<List<RhymeKind>> = [[:full], [:half], [:half, :full]]
  rhyme = RhymeRule {
    kinds: pick(edit rng, kinds),
    first: positions(edit rng),
    second: positions(edit rng),
  }

  LinePattern {
    syllables: range(edit rng),
    stressed: positions(edit rng),
    unstressed: positions(edit rng),
    long: positions(edit rng),
    resolution: positions(edit rng),
    elision: rng.below(2) == 0,
    rhyme: usually(edit rng, rhyme),
  }
}

pub fn meter(edit rng: Rng) -> Meter {
  alliteration = AlliterationRule {
    head_positions: positions(edit rng),
    props: range(edit rng),
    prop_positions: positions(edit rng),
  }

  Meter {
    name: "random",
    odd_lines: pattern(edit rng),
    even_lines: pattern(edit rng),
    alliteration: usually(edit rng, alliteration),
  }
}

// A verse of short words, in which up to six syllables could go uncounted.
pub fn light_verse(edit rng: Rng, number: Int) -> Verse {
  var made = Verse { number }
  for _ in 0..3 + rng.below(4) {
    made.words += 1
    if rng.below(4) == 0 {
      made.add_beat("", "o", "k")
    } else {
      made.add_beat(
        pick(edit rng, ["", "", "f", "s"]),
        pick(edit rng, ["a", "Ǫ"]),
        pick(edit rng, ["n", "n", "k", "n d"]),
        is_stressed: true,
      )
      made.add_beat("", "i", pick(edit rng, ["", "", "n"]))
    }

    made.text.add(" ")
  }

  made
}

fn free_pattern(edit rng: Rng) -> LinePattern {
  min = 3 + rng.below(6)
  LinePattern {
    ..pattern(edit rng),
    syllables: Range { min: Count(min), max: Count(min + rng.below(2)) },
    resolution: pick<List<Position>>(edit rng, [[], [1, 2, 3, 4], [2, 4, -1], [1, -1, -2, -3]]),
    elision: rng.below(4) > 0,
  }
}

// Its staves have few positions, so that alliteration depends on the scansion.
pub fn free_meter(edit rng: Rng) -> Meter {
  alliteration = AlliterationRule {
    head_positions: pick<List<Position>>(edit rng, [[2], [3], [-1], [2, -2]]),
    props: range(edit rng),
    prop_positions: pick<List<Position>>(edit rng, [[2], [2, 3], [4, -1], [1, 2, -2]]),
  }

  Meter {
    name: "random",
    odd_lines: free_pattern(edit rng),
    even_lines: free_pattern(edit rng),
    alliteration,
  }
}
